// Finds the shops whose customers keep the most similar hours, and then plans a delivery.

import earthmover { Histogram, circle, nearest, plan }

data Shop { name: Text, visits_by_hour: List<(Int, Int)> }
data Place { name: Text, x: Int, y: Int }

// The moves are printed as whole percentages, so each shop is rounded to a total of 100. Shops of
// different sizes don't need that to be compared, since `nearest_by_shape` does it exactly.
fn busy_hours(visits_by_hour: [(Int, Int)]) -> Histogram<Int> {
  Histogram.of(visits_by_hour).scaled_and_rounded(100)
}

fn find_similar_shops() {
  shops = [
    Shop { name: "Bakery", visits_by_hour: [(7, 90), (8, 150), (12, 60)] },
    Shop { name: "Kebab van", visits_by_hour: [(0, 30), (1, 20)] },
    Shop { name: "Cinema", visits_by_hour: [(19, 400), (22, 400)] },
    Shop { name: "Canteen", visits_by_hour: [(12, 200), (13, 100)] },
  ]

  pub_hours = busy_hours([(22, 80), (23, 120)])
  ranking = nearest(pub_hours, shops.map(shop => busy_hours(shop.visits_by_hour)), 2, circle(24))
  for neighbor in ranking.neighbors {
    Console.print("{shops[neighbor.index].name} is {neighbor.plan.distance} from the pub:")
    for move in neighbor.plan.moves {
      Console.print("  {move.mass}% move from {move.from}:00 to {move.to}:00")
    }
  }

  Console.print("Bounds ruled out {ranking.skipped} shops.")
}

fn blocks_apart(from: Place, to: Place) -> Int { (from.x - to.x).abs() + (from.y - to.y).abs() }

// There's more in stock than has been ordered, so only the lighter side moves in full.
fn plan_delivery() {
  stock = Histogram.of([
    (Place { name: "the dock", x: 0, y: 0 }, 30),
    (Place { name: "the mill", x: 9, y: 4 }, 10),
  ])

  orders = Histogram.of([
    (Place { name: "the bakery", x: 7, y: 4 }, 15),
    (Place { name: "the canteen", x: 1, y: 2 }, 5),
  ])

  delivery = plan(stock, orders, :custom(blocks_apart), :lighter)
  Console.print("The cheapest delivery costs {delivery.distance}:")
  for move in delivery.moves {
    Console.print("  {move.mass} sacks from {move.from.name} to {move.to.name}, for {move.work}")
  }
}

fn main() {
  find_similar_shops()
  plan_delivery()
}
