// The spanning tree of the network simplex method.
//
// Its nodes are the sources, then the targets, and last an artificial root. Mass only travels along
// the tree's edges: a source sends mass to its parent, and a target receives mass from its parent.
// Node numbers never leave this module. Its callers know a source and a target by their own
// indexes, `from` and `to`, as they do in a problem.
//
// A source with no children is *asleep*. It isn't in its parent's list of children, and its own
// height and depth go stale, so a pivot's time depends on the number of targets and not of sources.

import ./histogram { Mass }
import ./problem { IndexMove }

// Either end of a move, by its index among its own kind.
pub type End = source(Size) | target(Size)

// Going through the root scores more than any direct move, so no mass is left there in the end.
const root_score: i128 = 1 << 96

type Edge { flow: Int, score: i128 }

type Node {
  parent: Size,
  edge: Edge,  // The edge to the parent.
  depth: Size,
  first_child: Size? = none,
  next_sibling: Size? = none,
  previous_sibling: Size? = none,
}

// Along each edge, the mass drops in height by exactly that edge's score.
pub type Tree {
  source_count: Size,
  nodes: List<Node>,
  heights: List<i128>,
  last_asleep: List<Size?>,  // For each node, the last source that fell asleep under it.
}

// Starts with all of the mass going through the root.
pub fn Tree.new(supply: [Mass], demand: [Mass]) -> Tree {
  root = supply.size + demand.size
  nodes = supply.map(mass => Node.new(root, Edge { flow: mass, score: 0 }))
    + demand.map(mass => Node.new(root, Edge { flow: mass, score: root_score }))
    + [Node.new(root, Edge { flow: 0, score: 0 })]

  var tree = Tree {
    source_count: supply.size,
    nodes,
    heights: List.filled(root + 1, i128(0)),
    last_asleep: List.filled(root + 1, none),
  }

  for target in supply.size..root {
    tree.attach(target, root)
    tree.refresh(target)
  }

  tree
}

fn Node.new(parent: Size, edge: Edge) -> Node { Node { parent, edge, depth: 0 } }

fn Tree.node_of(self, end: End) -> Size {
  match end {
    :source(from) => from
    :target(to) => @source_count + to
  }
}

// The root is neither a source nor a target.
fn Tree.end_at(self, node: Size) -> End? {
  if node == @nodes.size - 1 { return none }
  if @is_source(node) { :source(node) } else { :target(node - @source_count) }
}

pub fn Tree.source_height(self, from: Size) -> i128 {
  @heights[@nodes[from].parent] + @nodes[from].edge.score
}

// The target that a source hangs from, or none if it hangs from the root.
pub fn Tree.parent_target(self, from: Size) -> Size? {
  parent = @nodes[from].parent
  if parent == @nodes.size - 1 { none } else { parent - @source_count }
}

pub fn Tree.target_heights(self) -> [i128] { @heights[@source_count..@heights.size - 1] }

// The mass on the edge from a source or a target to its parent.
pub fn Tree.flow_above(self, end: End) -> Int { @nodes[@node_of(end)].edge.flow }

// Visits an end, its parent, and those of the other kind among the first `count` in its subtree.
// The root is left out.
pub fn Tree.visit_around(self, end: End, count: Size, visit: fn(End)) {
  center = @node_of(end)
  @visit_with_sleeper(center, visit)
  @visit_with_sleeper(@nodes[center].parent, visit)

  var node = center
  for _ in 1..count {
    node = @next_below(center, node) else return
    if @is_source(node) != @is_source(center) { @visit_with_sleeper(node, visit) }
  }
}

// A walk of the tree never meets a source that's asleep, though one is often the end of a chain.
fn Tree.visit_with_sleeper(self, node: Size, visit: fn(End)) {
  end = @end_at(node) else return
  visit(end)
  if @last_asleep[node] is some(from) and @nodes[from].parent == node { visit(:source(from)) }
}

// The mass that goes straight from a source to a target, and not through the root.
pub fn Tree.moves(self) -> List<IndexMove> {
  var moves = List<IndexMove>()
  for node, Node { parent, edge, .. } in @nodes {
    mass = Mass.of(edge.flow) else continue
    (sender, receiver) = if @is_source(node) { (node, parent) } else { (parent, node) }
    if @end_at(sender) is some(:source(from)) and @end_at(receiver) is some(:target(to)) {
      moves.push(IndexMove { from, to, mass })
    }
  }

  moves
}

// Adds the edge from a source to a target. That closes a cycle, so this sends as much as it can
// around it, and removes an edge that has been emptied. Returns that edge's two ends, with none for
// the root.
pub fn Tree.pivot(edit self, from: Size, to: Size, score: i128) -> ignorable (End?, End?) {
  (source, target) = (@node_of(:source(from)), @node_of(:target(to)))
  @wake(source)
  apex = @common_ancestor(source, target)
  (source_side_node, source_side_flow) = @bottleneck(source, apex)
  (target_side_node, target_side_flow) = @bottleneck(target, apex)
  flow = min(source_side_flow, target_side_flow)
  @reroute(source, apex, flow)
  @reroute(target, apex, flow)

  edge = Edge { flow, score }
  if target_side_node is some(node) and target_side_flow == flow {
    cut_source = @nodes[node].parent
    @rehang(target, node, source, edge)
    @let_sleep(cut_source)
    (@end_at(cut_source), @end_at(node))
  } else {
    cut_source = source_side_node else panic("every cycle has an edge that loses mass")
    cut_parent = @nodes[cut_source].parent
    @rehang(source, cut_source, target, edge)
    @let_sleep(cut_source)
    (@end_at(cut_source), @end_at(cut_parent))
  }
}

fn Tree.wake(edit self, source: Size) {
  if @nodes[source].first_child is none {
    @attach(source, @nodes[source].parent)
    @refresh(source)
  }
}

fn Tree.let_sleep(edit self, node: Size) {
  if @is_source(node) and @nodes[node].first_child is none {
    @detach(node)
    @last_asleep[@nodes[node].parent] = node
  }
}

fn Tree.is_source(self, node: Size) -> Bool { node < @source_count }

fn Tree.common_ancestor(self, first: Size, second: Size) -> Size {
  var a = first, b = second
  while a != b {
    if @nodes[a].depth > @nodes[b].depth { a = @nodes[a].parent } else { b = @nodes[b].parent }
  }

  a
}

// Between one end of the new edge and the apex, the nodes of that end's kind lose mass. This finds
// the one that has least to lose.
//
// Ties go to the edge that's last around the cycle, starting from the apex in the direction of the
// new edge, and `pivot` does the same between the two sides. That's Cunningham's rule, and without
// it pivots that move no mass could repeat forever.
fn Tree.bottleneck(self, end: Size, apex: Size) -> (Size?, Int) {
  var found: Size? = none, least = Int.max_value(), node = end
  while node != apex {
    flow = @nodes[node].edge.flow
    wins_tie = found is none or not @is_source(end)
    if @is_source(node) == @is_source(end) and (flow < least or (flow == least and wins_tie)) {
      (found, least) = (node, flow)
    }

    node = @nodes[node].parent
  }

  (found, least)
}

fn Tree.reroute(edit self, end: Size, apex: Size, flow: Int) {
  var node = end
  while node != apex {
    @nodes[node].edge.flow += if @is_source(node) == @is_source(end) { -flow } else { flow }
    node = @nodes[node].parent
  }
}

// Cuts the edge above `top`, and hangs that subtree from `new_parent` by its node `end`. The path
// from `end` to `top` turns upside down.
fn Tree.rehang(edit self, end: Size, top: Size, new_parent: Size, new_edge: Edge) {
  var node = end, parent = new_parent, edge = new_edge
  loop {
    old_parent = @nodes[node].parent
    @detach(node)
    @attach(node, parent)
    edge = replace(edit @nodes[node].edge, edge)
    if node == top { break }
    (node, parent) = (old_parent, node)
  }

  @refresh_subtree(end)
}

fn Tree.refresh_subtree(edit self, top: Size) {
  var node = top
  loop {
    @refresh(node)
    node = @next_below(top, node) else return
  }
}

// Works out a node's height and depth from its parent's.
inline fn Tree.refresh(edit self, node: Size) {
  (parent, score) = (@nodes[node].parent, @nodes[node].edge.score)
  @heights[node] = @heights[parent] + if @is_source(node) { score } else { -score }
  @nodes[node].depth = @nodes[parent].depth + 1
}

// The node after this one in a preorder walk of the subtree at `top`.
inline fn Tree.next_below(self, top: Size, current: Size) -> Size? {
  if @nodes[current].first_child is some(child) { return child }

  var node = current
  while node != top {
    if @nodes[node].next_sibling is some(sibling) { return sibling }
    node = @nodes[node].parent
  }

  none
}

fn Tree.attach(edit self, node: Size, parent: Size) {
  next = replace(edit @nodes[parent].first_child, node)
  if next is some(sibling) { @nodes[sibling].previous_sibling = node }
  @nodes[node].parent = parent
  @nodes[node].next_sibling = next
  @nodes[node].previous_sibling = none
}

fn Tree.detach(edit self, node: Size) {
  Node { parent, next_sibling, previous_sibling, .. } = @nodes[node]
  if next_sibling is some(next) { @nodes[next].previous_sibling = previous_sibling }
  if previous_sibling is some(previous) {
    @nodes[previous].next_sibling = next_sibling
  } else {
    @nodes[parent].first_child = next_sibling
  }
}
