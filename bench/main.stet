// Times large comparisons, and searches with and without skipping.

import earthmover {
  Amount, Ground, Histogram, circle, from_counts, line, nearest, nearest_by_shape, plan,
  plan_by_shape,
}
import random

type Point = (Int, Int)

fn blocks_apart(a: Point, b: Point) -> Int { (a.0 - b.0).abs() + (a.1 - b.1).abs() }
fn squared_gap(a: Point, b: Point) -> Int { (a.0 - b.0) * (a.0 - b.0) + (a.1 - b.1) * (a.1 - b.1) }

// Returns uneven masses, whose total only depends on how many there are.
fn masses(edit rng: random.Rng, size: Size) -> List<Int> {
  var result = List.filled_by(size, at => 1 + at * at % 1009)
  rng.shuffle(edit result)
  result
}

// Bins that are scattered over a stretch of the track, which starts anywhere.
fn scatter(edit rng: random.Rng, size: Size) -> Histogram<Int> {
  start = rng.below(1_000_000_000)
  Histogram.of(masses(edit rng, size).map(mass => (start + rng.below(1_000_000_000), mass)))
}

// Points that are scattered over a square, which is anywhere.
fn cloud(edit rng: random.Rng, size: Size) -> Histogram<Point> {
  (x, y) = (rng.below(1000), rng.below(1000))
  Histogram.of(
    masses(edit rng, size).map(mass => ((x + rng.below(1000), y + rng.below(1000)), mass))
  )
}

fn with_peak(points: Histogram<Point>, mass: Int) -> Histogram<Point> {
  pairs = List.filled_by(points.bins.size, at => (points.bins[at], Int(points.masses[at])))
  Histogram.of(pairs + [((500, 500), mass)])
}

// A picture with some mass in every cell, and most of it in two blobs.
fn picture(edit rng: random.Rng, side: Size) -> Histogram<Point> {
  var cells = List.filled_by(side * side, at => ((at % side, at / side), 1))
  for _ in 0..2 {
    (x, y) = (rng.below(side), rng.below(side))
    for _ in 0..4 * cells.size {
      column = (x + rng.below(3) - rng.below(3)).clamp(0, side - 1)
      row = (y + rng.below(3) - rng.below(3)).clamp(0, side - 1)
      cells[row * side + column].1 += 1
    }
  }

  Histogram.of(cells)
}

fn time_plan<Bin: Owned + Copy>(
  name: Str,
  pair: [Histogram<Bin>],
  ground: Ground<Bin>,
  amount: Amount = :all,
) {
  start = Clock.monotonic()
  found = plan(pair[0], pair[1], ground, amount)
  Console.print("{name}: {found.moves.size} moves in {(Clock.monotonic() - start).ms()} ms")
}

// Times a search, which gives its 10 distances and the number skipped, against planning every
// candidate. The first histogram is the query.
fn time_skipping<Bin: Owned + Copy, Distance: Ordered + Plain, E>(
  name: Str,
  histograms: [Histogram<Bin>],
  search: fn(Histogram<Bin>, [Histogram<Bin>]) -> (List<Distance>, Size) fails E,
  distance: fn(Histogram<Bin>, Histogram<Bin>) -> Distance fails E,
) fails E {
  (query, candidates) = (histograms[0], histograms[1..])
  start = Clock.monotonic()
  (found, skipped) = search(query, candidates)
  searched = Clock.monotonic()
  distances = candidates.map(candidate => distance(query, candidate)).sorted()
  scanned = Clock.monotonic()

  if found != distances[..10] { panic("skipping changed the neighbors") }

  times = "{(searched - start).ms()} ms, against {(scanned - searched).ms()} ms for all"
  Console.print("{name}: skipped {skipped} of {candidates.size} in {times}")
}

fn time_search<Bin: Owned + Copy>(name: Str, histograms: [Histogram<Bin>], ground: Ground<Bin>) {
  time_skipping(
    name,
    histograms,
    (query, candidates) => {
      ranking = nearest(query, candidates, 10, ground)
      (ranking.neighbors.map(neighbor => neighbor.plan.distance), ranking.skipped)
    },
    (query, candidate) => plan(query, candidate, ground).distance,
  )
}

// The samples are counts on a line.
fn time_shape_search(name: Str, samples: [List<Int>]) {
  time_skipping(
    name,
    samples.map(counts => from_counts(counts)),
    (query, candidates) => {
      ranking = nearest_by_shape(query, candidates, 10, line())
      (ranking.neighbors.map(neighbor => neighbor.plan.distance), ranking.skipped)
    },
    (query, candidate) => plan_by_shape(query, candidate, line()).distance,
  )
}

fn main() {
  var rng = random.new(1)
  long = List.filled_by(2, _ => scatter(edit rng, 1_000_000))
  time_plan("line, 1,000,000 bins", long, line())
  time_plan("circle, 1,000,000 bins", long, circle(1_000_000_000))

  short = List.filled_by(2, _ => scatter(edit rng, 2000))
  time_plan("line, 2,000 bins, partial", short, line(), :exactly(short[0].total / 2))

  clouds = List.filled_by(2, _ => cloud(edit rng, 2000))
  time_plan("2,000 points", clouds, :custom(squared_gap))
  time_plan("2,000 points, partial", clouds, :custom(squared_gap), :exactly(clouds[0].total / 2))

  peak = with_peak(clouds[0], 9 * clouds[0].total)
  even = Histogram.of(List.filled_by(2000, at => (clouds[1].bins[at], 10 * clouds[1].masses[at])))
  time_plan("2,000 points, from one peak", [peak, even], :custom(squared_gap))
  time_plan("2,000 points, to one peak", [even, peak], :custom(squared_gap))

  many = cloud(edit rng, 20_000)
  few = Histogram.of(cloud(edit rng, 10).bins.map(bin => (bin, many.total / 10)))
  time_plan("20,000 points to 10", [many, few], :custom(squared_gap), :lighter)
  time_plan("10 points to 20,000", [few, many], :custom(squared_gap), :lighter)

  tracks = List.filled_by(10_001, _ => scatter(edit rng, 256))
  time_search("line, 256 bins", tracks, line())
  time_search("circle, 256 bins", tracks, circle(2_000_000_000))

  small_clouds = List.filled_by(2001, _ => cloud(edit rng, 64))
  time_search("64 points", small_clouds, :custom(blocks_apart))
  time_search("64 points, squared cost", small_clouds, :custom(squared_gap))

  pictures = List.filled_by(2001, _ => picture(edit rng, 8))
  time_search("8 by 8 pictures", pictures, :custom(blocks_apart))
  time_search("8 by 8 pictures, squared cost", pictures, :custom(squared_gap))

  samples = List.filled_by(10_001, _ => List.filled_by(256, _ => 1 + rng.below(1000)))
  time_shape_search("by shape, 256 bins", samples)
  time_shape_search(
    "by shape, with a common factor",
    samples.map(counts => counts.map(count => count * 999_999_937)),
  )
  time_shape_search(
    "by shape, with the same mean",
    samples.map(counts => counts[..128] + counts[..128].reversed()),
  )
}
