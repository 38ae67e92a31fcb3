import earthmover {
  CandidateError, CompareError, Fraction, HistogramError, ShapeCandidateError, ShapeError,
}

test "a histogram's errors say what's wrong" {
  expect "{HistogramError.negative_mass(2)}" == "the mass at index 2 is negative"
  expect "{HistogramError.total_too_large}" == "the masses add up to more than 9223372036854775807"
  expect "{HistogramError.nothing_to_scale}" == "an empty histogram can't be scaled up"
}

test "a comparison's errors say what's wrong, and a search's say where" {
  expect "{CompareError.amount_out_of_range(3, 2)}" == "the amount 3 isn't between 0 and 2"
  expect "{CompareError.negative_cost(-1)}" == "a move has the negative cost -1"

  error = CandidateError { index: 4, reason: :unequal_totals(2, 3) }
  expect "{error}" == "candidate 4: the total masses differ: 2 and 3"
}

test "the errors of a comparison by shape say what's wrong" {
  expect "{ShapeError.share_out_of_range(Fraction(3, 2))}" == "the share 3/2 isn't between 0 and 1"
  expect "{ShapeError.empty_source}" == "the source is empty"
  expect "{ShapeError.empty_target}" == "the target is empty"
  expect "{ShapeError.common_total_too_large}" == "the common total is above 9223372036854775807"
  expect "{ShapeError.negative_cost(-1)}" == "a move has the negative cost -1"

  error = ShapeCandidateError { index: 1, reason: :empty_target }
  expect "{error}" == "candidate 1: the target is empty"
}
