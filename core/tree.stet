// The spanning tree of the network simplex method.
//
// Its nodes are the sources, then the targets, and last an artificial root. Mass only travels along
// the tree's edges: a source sends mass to its parent, and a target receives mass from its parent.

import ./histogram { Mass }

// Going through the root costs more than any direct move, so no mass is left there in the end.
const root_cost: i128 = 1 << 64

type Node {
  parent: Size,
  flow: Int,  // The mass on the edge to the parent.
  depth: Size,
  first_child: Size? = none,
  next_sibling: Size? = none,
  previous_sibling: Size? = none,
}

// Along each edge, the mass drops in height by exactly that edge's cost.
pub type Tree { source_count: Size, nodes: List<Node>, pub readonly heights: List<i128> }

// Starts with all of the mass going through the root.
pub fn Tree.new(supply: [Mass], demand: [Mass]) -> Tree {
  root = supply.size + demand.size
  var nodes = (supply + demand).map(mass => Node { parent: root, flow: mass, depth: 1 })
  nodes.push(Node { parent: root, flow: 0, depth: 0 })
  heights =
    List.filled_by(root + 1, node => if supply.size <= node < root { -root_cost } else { 0 })

  var tree = Tree { source_count: supply.size, nodes, heights }
  for node in 0..root { tree.attach(node, root) }
  tree
}

// Returns the source and the target that a node's edge joins, and its mass, unless it carries none.
pub fn Tree.edge(self, node: Size) -> (Size, Size, Mass)? {
  mass = try Mass.of(@nodes[node].flow)
  parent = @nodes[node].parent
  if @is_source(node) { (node, parent, mass) } else { (parent, node, mass) }
}

// Adds the edge from `source` to `target`, which saves `saving` for each unit. That closes a cycle,
// so this sends as much as it can around it, and removes an edge that has been emptied.
pub fn Tree.pivot(edit self, source: Size, target: Size, saving: i128) {
  apex = @common_ancestor(source, target)
  (source_side_node, source_side_flow) = @bottleneck(source, apex)
  (target_side_node, target_side_flow) = @bottleneck(target, apex)
  flow = min(source_side_flow, target_side_flow)
  @reroute(source, apex, flow)
  @reroute(target, apex, flow)

  if target_side_node is some(node) and target_side_flow == flow {
    @rehang(target, node, source, flow)
    @lift(target, saving)
  } else {
    node = source_side_node else panic("every cycle has an edge that loses mass")
    @rehang(source, node, target, flow)
    @lift(source, -saving)
  }
}

fn Tree.is_source(self, node: Size) -> Bool { node < @source_count }

fn Tree.common_ancestor(self, first: Size, second: Size) -> Size {
  var a = first, b = second
  while a != b {
    if @nodes[a].depth > @nodes[b].depth { a = @nodes[a].parent } else { b = @nodes[b].parent }
  }

  a
}

// Between one end of the new edge and the apex, the nodes of that end's kind lose mass. This finds
// the one that has least to lose.
//
// Ties go to the edge that's last around the cycle, starting from the apex in the direction of the
// new edge, and `pivot` does the same between the two sides. That's Cunningham's rule, and without
// it pivots that move no mass could repeat forever.
fn Tree.bottleneck(self, end: Size, apex: Size) -> (Size?, Int) {
  var found: Size? = none, least = Int.max_value(), node = end
  while node != apex {
    flow = @nodes[node].flow
    wins_tie = found is none or not @is_source(end)
    if @is_source(node) == @is_source(end) and (flow < least or (flow == least and wins_tie)) {
      (found, least) = (node, flow)
    }

    node = @nodes[node].parent
  }

  (found, least)
}

fn Tree.reroute(edit self, end: Size, apex: Size, flow: Int) {
  var node = end
  while node != apex {
    @nodes[node].flow += if @is_source(node) == @is_source(end) { -flow } else { flow }
    node = @nodes[node].parent
  }
}

// Cuts the edge above `top`, and hangs that subtree from `new_parent` by its node `end`. The path
// from `end` to `top` turns upside down.
fn Tree.rehang(edit self, end: Size, top: Size, new_parent: Size, new_flow: Int) {
  var node = end, parent = new_parent, flow = new_flow
  loop {
    old_parent = @nodes[node].parent
    @detach(node)
    @attach(node, parent)
    flow = replace(edit @nodes[node].flow, flow)
    if node == top { return }
    (node, parent) = (old_parent, node)
  }
}

// Raises a subtree's heights, and brings its depths up to date.
fn Tree.lift(edit self, top: Size, rise: i128) {
  var node = top
  loop {
    @heights[node] += rise
    @nodes[node].depth = @nodes[@nodes[node].parent].depth + 1
    node = @next_below(top, node) else return
  }
}

// The node after this one in a preorder walk of the subtree at `top`.
inline fn Tree.next_below(self, top: Size, current: Size) -> Size? {
  if @nodes[current].first_child is some(child) { return child }

  var node = current
  while node != top {
    if @nodes[node].next_sibling is some(sibling) { return sibling }
    node = @nodes[node].parent
  }

  none
}

fn Tree.attach(edit self, node: Size, parent: Size) {
  next = replace(edit @nodes[parent].first_child, node)
  if next is some(sibling) { @nodes[sibling].previous_sibling = node }
  @nodes[node].parent = parent
  @nodes[node].next_sibling = next
  @nodes[node].previous_sibling = none
}

fn Tree.detach(edit self, node: Size) {
  Node { parent, next_sibling, previous_sibling, .. } = @nodes[node]
  if next_sibling is some(next) { @nodes[next].previous_sibling = previous_sibling }
  if previous_sibling is some(previous) {
    @nodes[previous].next_sibling = next_sibling
  } else {
    @nodes[parent].first_child = next_sibling
  }
}
