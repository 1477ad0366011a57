import random
import ./parse { parse }

// The sizes of the page, and then of each motif in the order that they're first mentioned.
fn sizes(text: Str) -> List<F64> {
  Prospects(parse(text), :upper_bound).bodies.map(each => each[0].size)
}

test "a size is found through any number of motifs" {
  expect sizes(`a scale 2; motif a { circle; b stretch 1 -3 }; motif b { line 0 0 4 1 pen 1 }`)
    == [30.0, 15.0, 5.0]
}

test "motifs that contain each other share their shapes" {
  expect sizes(`a; motif a { b scale 8 }; motif b { circle; a scale 1/16 }`) == [8.0, 8.0, 1.0]
}

test "a motif that grows still has a finite size" {
  expect sizes(`a; motif a { circle; a scale 2 }`) == [1.0, 1.0]
  expect sizes(`a; motif a { b scale 2 }; motif b { circle; a scale 2 }`) == [2.0, 2.0, 1.0]
}

test "a motif with no shapes has no size" { expect sizes(`a; motif a { a; a }`) == [0.0, 0.0] }

test "a repeat is as large as its largest copy" {
  expect sizes(`repeat 4 scale 2 { { circle } scale 3 }`) == [24.0]
  expect sizes(`repeat 4 scale 0.5 { circle }`) == [1.0]
  expect sizes(`repeat 0 { circle }`) == [0.0]
}

test "a range or a choice is as large as it can turn out" {
  expect sizes(`circle scale -5..2`) == [5.0]
  expect sizes(`repeat 0..3 scale 1..2 { circle }`) == [4.0]
  expect sizes(`choose { circle scale 2; 0.1 circle scale 3; 0 circle scale 9 }`) == [3.0]
}

test "a long chain of motifs, each larger than the last, is measured quickly" {
  var text = `m0; motif m3000 { circle }`
  for n in 0..3000 { text.add("\nmotif m{n} \{ circle; m{n + 1} scale 1.001 }") }
  expect (sizes(text)[0] - 1.001.powi(3000)).abs() < 1e-6
}

test "motifs that enlarge each other both count the other's shapes" {
  expect sizes(`a scale 10; motif a { circle; b scale 4 }; motif b { circle; a scale 2 }`)
    == [40.0, 4.0, 2.0]
}

test "a long loop of motifs that enlarge each other is measured quickly" {
  var text = `m0; motif m1000 { circle; m0 scale 1.001 }`
  for n in 0..1000 { text.add("\nmotif m{n} \{ circle; m{n + 1} scale 1.001 }") }
  expect sizes(text).all(size => (size - 1.001.powi(1000)).abs() < 1e-6)
}

// A motif with one circle, and with other motifs at some scales. They're powers of 2, so the
// products are exact.
data Holder { circle: F64, inner: List<(Int, F64)> }

// Tries every path of at most `length` motifs.
fn largest_on_paths(all: [Holder], path: List<Int>, length: Int, may_loop: Bool) -> F64 {
  holder = all[path[path.size - 1]]
  var size = holder.circle
  for (next, factor) in holder.inner {
    if path.size < length and (may_loop or not path.has(next)) {
      size = max(size, factor * largest_on_paths(all, path + [next], length, may_loop))
    }
  }

  size
}

test "a size covers every path with no loop, and some path reaches it" (seed: u64) {
  var rng = random.new(seed)
  count = rng.between(1, 5)
  all = List.filled_by(count, _ => Holder {
    circle: F64(rng.below(4)),
    inner: List.filled_by(rng.below(4), _ => (rng.below(count), 2.0.powi(rng.between(-3, 3)))),
  })

  var text = List.filled_by(count, id => "m{id}").join("; ")
  for id, holder in all {
    inner = holder.inner.map(((next, factor)) => "m{next} scale {factor}").join("; ")
    text.add("\nmotif m{id} \{ circle scale {holder.circle}; {inner} }")
  }

  for id, size in sizes(text)[1..] {
    expect size >= largest_on_paths(all, [id], count, may_loop: false)
    expect size <= largest_on_paths(all, [id], count, may_loop: true)
  }
}
