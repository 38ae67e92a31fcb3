import random

// Equal masses make ties for the edge that leaves, and many pivots that move nothing.
type FewMasses = List<Light> where 1 <= it.size <= 5
type Light = Int where 1 <= it <= 2

// The mass that a node's edges carry, to its parent and its children.
fn Tree.carried_at(self, node: Size) -> Int {
  @nodes[node].edge.flow
    + @nodes.sum(child => if child.parent == node { child.edge.flow } else { 0 })
}

// The solver's check sees a wrong answer, but not a search that never ends. That's ruled out by
// Cunningham's rule, which keeps some mass on every edge that leads away from the root.
test "no pivot loses mass, or empties the edge above a target" (
  a: FewMasses,
  b: FewMasses,
  seed: u64,
) {
  (supply, demand) = (a.map(mass => Mass(mass)), b.map(mass => Mass(mass)))
  var rng = random.new(seed), tree = Tree.new(supply, demand)
  for _ in 0..30 {
    (source, target) = (rng.below(supply.size), supply.size + rng.below(demand.size))
    if tree.nodes[source].parent == target or tree.nodes[target].parent == source { continue }
    tree.pivot(source, target, u64(rng.below(3)))
    for node, mass in supply + demand {
      expect tree.carried_at(node) == mass
      expect tree.nodes[node].edge.flow >= if tree.is_source(node) { 0 } else { 1 }
    }
  }
}

test "the nodes around the end of a chain include a source that's asleep" {
  // The second source carries mass to both targets, and the first is asleep under the first.
  var tree = Tree.new([1, 3], [2, 1])
  tree.pivot(0, 2, 0)
  tree.pivot(1, 2, 0)
  expect tree.pivot(1, 3, 0) == (4, 3)

  var visited = Set<Size>()
  tree.visit_around(1, 8, node => visited.add(node))
  expect visited == Set.of([0, 1, 2, 3])
}
