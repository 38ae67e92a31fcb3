// Turns two histograms and a caller's choices into a transport problem.

import ./histogram { Histogram }
import ./problem { Costs, Problem }
import ./track { Circumference, Track, distance_around }

// What it costs to move one unit of mass between two bins.
pub type Ground<Bin> =
  | custom(fn(Bin, Bin) -> Int)  // Any cost from the first bin to the second, if it isn't negative.
  | line(fn(Bin) -> Int)  // The distance between the bins' positions.
  | circle(fn(Bin) -> Int, Circumference)  // The same, by the shorter way around.

// How much mass has to move. In a partial match, the plan chooses which units those are.
pub type Amount =
  | all      // Everything, so the two totals have to be equal.
  | lighter  // All of whichever histogram has the smaller total.
  | exactly(Int)

pub type CompareError =
  | unequal_totals(Int, Int)
  | amount_out_of_range(Int, Int)
  | negative_cost(Int)

CompareError is Shown {
  fn text(self) -> Text {
    match self {
      :unequal_totals(from, to) => "the total masses differ: {from} and {to}"
      :amount_out_of_range(amount, most) => "the amount {amount} isn't between 0 and {most}"
      :negative_cost(cost) => "a move has the negative cost {cost}"
    }
  }
}

pub fn problem_of<Bin: Owned + Copy>(
  from: Histogram<Bin>,
  to: Histogram<Bin>,
  ground: Ground<Bin>,
  amount: Amount,
) -> Problem fails CompareError {
  claim fails == not can_compare(from, to, ground, amount)
  claim if fails reason { is_true_reason(reason, from, to, ground, amount) }
  claim if succeeds { result.supply == from.masses and result.demand == to.masses }
  claim if succeeds { result.required == amount.mass(from.total, to.total) }
  claim if succeeds { (result.costs is :by_table(_)) == (ground is :custom(_)) }
  claim if succeeds {
    every source in 0..from.bins.size {
      every target in 0..to.bins.size {
        result.unit_cost(source, target) == ground.cost(from.bins[source], to.bins[target])
      }
    }
  }

  required = required_mass(amount, from.total, to.total)
  costs: Costs = match ground {
    :custom(cost) => :by_table(from.bins.map(a => to.bins.map(b => checked(cost(a, b)))))
    :line(position) => :by_track(Track { from: from.bins.map(position), to: to.bins.map(position) })
    :circle(position, lap) =>
      :by_track(Track.circle(from.bins.map(position), to.bins.map(position), lap))
  }

  Problem { supply: from.masses, demand: to.masses, required, costs }
}

fn required_mass(amount: Amount, from_total: Int, to_total: Int) -> Int fails CompareError {
  most = min(from_total, to_total)
  match amount {
    :all if from_total != to_total => fail :unequal_totals(from_total, to_total)
    :all | :lighter => most
    :exactly(mass) if 0 <= mass <= most => mass
    :exactly(mass) => fail :amount_out_of_range(mass, most)
  }
}

fn checked(cost: Int) -> u64 fails CompareError { u64.of(cost) else fail :negative_cost(cost) }

pub spec fn can_compare<Bin: Owned + Copy>(
  from: Histogram<Bin>,
  to: Histogram<Bin>,
  ground: Ground<Bin>,
  amount: Amount,
) -> Bool {
  amount.suits(from.total, to.total) and every a in from.bins {
    every b in to.bins { ground.cost(a, b) >= 0 }
  }
}

// The reason names a fault that's really there. A cost is only blamed if the amount is fine.
pub spec fn is_true_reason<Bin: Owned + Copy>(
  reason: CompareError,
  from: Histogram<Bin>,
  to: Histogram<Bin>,
  ground: Ground<Bin>,
  amount: Amount,
) -> Bool {
  match reason {
    :unequal_totals(a, b) => amount is :all and a == from.total and b == to.total and a != b
    :amount_out_of_range(mass, most) =>
      amount == :exactly(mass) and most == min(from.total, to.total) and not (0 <= mass <= most)
    :negative_cost(cost) => amount.suits(from.total, to.total) and cost < 0 and any a in from.bins {
      any b in to.bins { ground.cost(a, b) == cost }
    }
  }
}

spec fn Amount.suits(self, from_total: Int, to_total: Int) -> Bool {
  (self is not :all or from_total == to_total)
    and 0 <= @mass(from_total, to_total) <= min(from_total, to_total)
}

pub spec fn Amount.mass(self, from_total: Int, to_total: Int) -> Int {
  match self {
    :all => from_total
    :lighter => min(from_total, to_total)
    :exactly(mass) => mass
  }
}

pub spec fn Ground.cost(self, from: Bin, to: Bin) -> Int {
  match self {
    :custom(cost) => cost(from, to)
    :line(position) => max(position(from) - position(to), position(to) - position(from))
    :circle(position, lap) => distance_around(position(from), position(to), lap)
  }
}
