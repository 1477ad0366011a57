// Which copies of a sample's motifs end, by looking back over every copy around them.
import ./samples { Part, Sample }

// What governs a copy of a motif. It has ended if it has no generations `left`.
pub data Kind { motif: Int = 0, left: Int? = none, has_until: Bool = false }

// A copy's motif, and what its own branch says, with a count picked from its range.
pub data Order { motif: Int, count: Int?, until: F64? }

// The motifs at any depth inside this one, by way of the parts that it `follows`.
pub fn motifs_inside(sample: Sample, outer: Int, follows: fn(Part) -> Bool) -> Set<Int> {
  var found = Set<Int>(), waiting = copy sample.motifs[outer]
  while waiting.pop() is some(part) {
    if not follows(part) { continue }
    waiting.extend(part.inner)
    if part.thing is :call(motif) and not found.has(motif) {
      found.add(motif)
      waiting.extend(sample.motifs[motif])
    }
  }

  found
}

fn contains(sample: Sample, outer: Int, inner: Int) -> Bool {
  motifs_inside(sample, outer, _ => true).has(inner)
}

fn are_family(sample: Sample, a: Int, b: Int) -> Bool {
  a == b or (contains(sample, a, b) and contains(sample, b, a))
}

// What governs the last of these copies, each of which is inside the one before. Its `unit` is that
// many pixels long.
pub fn kind_of_last(sample: Sample, orders: [Order], unit: F64) -> Kind {
  motif = orders[orders.size - 1].motif
  if orders.all(order => order.count is none and order.until is none) { return Kind { motif } }
  family = orders.filter(order => are_family(sample, order.motif, motif))
  var lefts = List<Int>()
  for at, order in family {
    if order.count is some(count) { lefts.push(count - family[at + 1..].size) }
    if order.until is some(pixels) and unit < pixels * (1.0 - 1e-9) { lefts.push(0) }
  }

  Kind { motif, left: lefts.min(), has_until: family.any(order => order.until is not none) }
}

// Every kind of copy that a part could make, whatever its size and its luck.
pub fn kinds_made(sample: Sample, part: Part, holder: Kind) -> List<Kind> {
  :call(motif) = part.thing else return []
  is_governed =
    (holder.left is not none or holder.has_until) and are_family(sample, holder.motif, motif)
  has_until = part.until is not none or (is_governed and holder.has_until)
  inherited: Int? = if is_governed { holder.left.map(left => left - 1) } else { none }
  var lefts: List<Int?> = if has_until { [0] } else { [] }
  if part.count is some((fewest, most)) {
    for count in fewest..=most { lefts.push_unique(min(count, inherited else count)) }
  } else {
    lefts.push_unique(inherited)
  }

  lefts.map(left => Kind { motif, left, has_until })
}

pub fn parts_of(sample: Sample, kind: Kind) -> [Part] {
  if kind.left == 0 { sample.ending(kind.motif) } else { sample.motifs[kind.motif] }
}
