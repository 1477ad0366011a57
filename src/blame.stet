// Which motif to name for a limit: the one with the most copies around the place where it was
// reached. That's the one that runs away, though the place may be in a harmless motif inside it.
import ./layers { Node }
import ./sketch { MotifId, page }

// The motif copies around a node, from the outermost to the innermost, which may be its own.
spec fn copies_around(nodes: [Node], at: Int) -> [MotifId] {
  decreases max(at, 0)

  if not 0 < at < nodes.size or nodes[at].parent >= at { return [] }
  outer = copies_around(nodes, nodes[at].parent)
  if nodes[at].motif is some(motif) { outer + [motif] } else { outer }
}

spec fn count(copies: [MotifId], motif: MotifId) -> Int { copies.count(each => each == motif) }

// No motif has more of the copies, and none with as many has one that's further in.
spec fn is_most_copied(copies: [MotifId], motif: MotifId) -> Bool {
  (copies.size > 0 or motif == page) and every at, other in copies {
    count(copies, other) < count(copies, motif)
      or (count(copies, other) == count(copies, motif) and copies[at..].has(motif))
  }
}

// The most copied motif around a node, and how many copies it has there.
data Leader { motif: MotifId, copies: Size }

spec fn Leader.leads(self, copies: [MotifId]) -> Bool {
  is_most_copied(copies, @motif) and @copies == count(copies, @motif)
}

// Returns the motif to name for each of the `places`, which are nodes.
//
// There can be millions of places, each a million copies down. So rather than count the copies
// around each, this keeps the counts up to date on one walk of the tree.
pub fn most_copied(nodes: [Node], places: [Size], motif_count: Size) -> List<MotifId> {
  require nodes.size > 0, every i in 1..nodes.size { nodes[i].parent < i }

  claim result.size == places.size
  claim every i, place in places { is_most_copied(copies_around(nodes, place), result[i]) }

  var unvisited = children(nodes, places)
  var leaders = List<Leader?>.filled(nodes.size, none)
  var counts = List<Size>.filled(motif_count, 0), here = 0
  leaders[0] = Leader { motif: page, copies: 0 }

  // Each node is entered and left at most once.
  for _ in 0..2 * nodes.size {
    invariant 0 <= here < nodes.size and leaders.size == nodes.size and counts.size == motif_count
    invariant are_children(unvisited, nodes)
    invariant every motif, copies in counts { copies == count(copies_around(nodes, here), motif) }
    invariant every at, leader in leaders {
      if leader is some(it) { it.leads(copies_around(nodes, at)) }
    }

    if unvisited[here].pop() is some(child) {
      var leader = leaders[here] else panic("the walk has been here")
      if nodes[child].motif is some(motif) {
        counts[motif] += 1
        if counts[motif] >= leader.copies { leader = Leader { motif, copies: counts[motif] } }
      }

      leaders[child] = leader
      here = child
    } else {
      if here == 0 { break }
      if nodes[here].motif is some(motif) { counts[motif] -= 1 }
      here = nodes[here].parent
    }
  }

  places.map(place => leaders[place]?.motif else panic("the walk reaches every place"))
}

spec fn are_children(lists: [List<Size>], nodes: [Node]) -> Bool {
  lists.size == nodes.size and every parent, list in lists {
    every child in list { 0 < child < nodes.size and nodes[child].parent == parent }
  }
}

// For each node, those of its children that are one of the `places` or have one inside.
fn children(nodes: [Node], places: [Size]) -> List<List<Size>> {
  claim are_children(result, nodes)

  var is_place = List.filled(nodes.size, false)
  for place in places { is_place[place] = true }
  var lists = List.filled(nodes.size, List<Size>())
  for at in reverse 1..nodes.size {
    invariant are_children(lists, nodes)

    if is_place[at] or not lists[at].is_empty() { lists[nodes[at].parent].push(at) }
  }

  lists
}
