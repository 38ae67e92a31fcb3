import random

// Equal masses make ties for the edge that leaves, and many pivots that move nothing.
type FewMasses = List<Light> where 1 <= it.size <= 5
type Light = Int where 1 <= it <= 2

// The mass that a node's edges carry, to its parent and its children.
fn Tree.carried_at(self, node: Size) -> Int {
  @nodes[node].edge.flow
    + @nodes.sum(child => if child.parent == node { child.edge.flow } else { 0 })
}

// The solver's check sees a wrong answer, but not a search that never ends. That's ruled out by
// Cunningham's rule, which keeps some mass on every edge that leads away from the root.
test "no pivot loses mass, or empties the edge above a target" (
  a: FewMasses,
  b: FewMasses,
  seed: u64,
) {
  (supply, demand) = (a.map(mass => Mass(mass)), b.map(mass => Mass(mass)))
  var rng = random.new(seed), tree = Tree.new(supply, demand)
  for _ in 0..30 {
    (from, to) = (rng.below(supply.size), rng.below(demand.size))
    (source, target) = (tree.node_of(:source(from)), tree.node_of(:target(to)))
    if tree.nodes[source].parent == target or tree.nodes[target].parent == source { continue }
    tree.pivot(from, to, u64(rng.below(3)))
    for node, mass in supply + demand {
      expect tree.carried_at(node) == mass
      expect tree.nodes[node].edge.flow >= if tree.is_source(node) { 0 } else { 1 }
    }
  }
}

test "the nodes around the end of a chain include a source that's asleep" {
  // The second source carries mass to both targets, and the first is asleep under the first.
  var tree = Tree.new([1, 3], [2, 1])
  tree.pivot(0, 0, 0)
  tree.pivot(1, 0, 0)
  expect tree.pivot(1, 1, 0) == (none, :target(1))

  var visited = Set<End>()
  tree.visit_around(:source(1), 8, end => visited.add(end))
  expect visited == Set.of([End.source(0), :source(1), :target(0), :target(1)])
}
