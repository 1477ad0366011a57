// The shapes below a node, as a walk of the tree in source order meets them.
fn walk(nodes: [Node], at: Int) -> List<Int> {
  if nodes[at].is_shape { return [at] }
  var shapes = List<Int>()
  for child in at + 1..nodes.size {
    if nodes[child].parent == at { shapes.append(walk(nodes, child)) }
  }

  shapes
}

test "layers follow a walk of the tree, with no gaps" (additions: List<(u8, Bool)>) {
  var nodes: List<Node> = [Node { parent: 0, is_shape: false }], copies: List<Size> = [0]
  for (pick, is_shape) in additions {
    nodes.push(Node { parent: copies[Int(pick) % copies.size], is_shape })
    if not is_shape { copies.push(nodes.size - 1) }
  }

  all = walk(nodes, 0)
  for at, span in spans(nodes) { expect all[span.start..span.end] == walk(nodes, at) }
}
