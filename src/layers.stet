// Works out which shapes go over which. Expansion takes motif copies in any order that it likes,
// and this puts what it made back in source order.
import ./sketch { MotifId }

// A shape, or a part of the drawing that may hold some. Node 0 is the page. Every other node comes
// after its parent, and one parent's children are in source order. Only a motif copy has a `motif`.
pub data Node { parent: Size, is_shape: Bool, motif: MotifId? = none }

// The layers from `start` up to but not including `end`. Layer 0 is at the bottom.
pub data Span { start: Int, end: Int }

// Returns the layers that each node's shapes take up.
pub fn spans(nodes: [Node]) -> List<Span> {
  require nodes.size > 0, every i in 1..nodes.size { nodes[i].parent < i }

  claim result.size == nodes.size

  // A shape has a layer.
  claim every i, node in nodes {
    if node.is_shape { result[i].start < result[i].end }
  }

  // What a motif copy holds stays within that copy's layers.
  claim every i in 1..nodes.size {
    result[nodes[i].parent].start <= result[i].start <= result[i].end <= result[nodes[i].parent].end
  }

  // All of a later child is over all of an earlier one.
  claim every earlier in 1..nodes.size {
    every later in earlier + 1..nodes.size {
      if nodes[earlier].parent == nodes[later].parent { result[earlier].end <= result[later].start }
    }
  }

  // Going backward, count the shapes in each node, and those in the siblings that follow it.
  var inside: List<Int> = nodes.map(node => if node.is_shape { 1 } else { 0 })
  var above = List.filled(nodes.size, 0)
  for i in reverse 1..nodes.size {
    invariant every k in 0..nodes.size {
      inside[k] >= if nodes[k].is_shape { 1 } else { 0 }
    }

    invariant every k in i..nodes.size { 0 <= above[k] <= inside[nodes[k].parent] - inside[k] }
    invariant every k in i..nodes.size {
      every later in k + 1..nodes.size {
        if nodes[k].parent == nodes[later].parent { above[later] + inside[later] <= above[k] }
      }
    }

    above[i] = inside[nodes[i].parent]
    inside[nodes[i].parent] += inside[i]
  }

  var found: List<Span> = [Span { start: 0, end: inside[0] }]
  for i in 1..nodes.size {
    invariant found.size == i
    invariant every k in 0..i { found[k].start == found[k].end - inside[k] }
    invariant every k in 1..i { found[k].end == found[nodes[k].parent].end - above[k] }

    end = found[nodes[i].parent].end - above[i]
    found.push(Span { start: end - inside[i], end })
  }

  found
}
