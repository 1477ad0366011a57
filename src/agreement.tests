// Compares the SVG, the outline and the warnings with the model's, on generated sketches.
import ./limits { Limits }
import ./model { Element, Seen, visible, visits }
import ./model_ends { Kind }
import ./model_growth { could_lead_to_growth, surely_grows }
import ./model_outline { counted, most_copied, sections }
import ./outputs { identified, output }
import ./samples { Sample, any_looped_sample, any_sample }

type Depth = Int where 0 <= it <= 4

table Detail | min_size: F64 {
  fine       | 0.01
  usual      | 0.5
  coarse     | 2.0
}

test "the SVG has every visible shape within the depth limit, in source order" (
  layout: u64,
  seed: Int,
  depth: Depth,
  detail: Detail,
) {
  sample = any_sample(layout, has_ends: each(false, true))
  got = output(sample.text(), seed, Limits(depth: depth, min_size: detail.min_size))
  all = visible(visits(sample, seed, depth), detail.min_size)
  expect identified(got.elements, all).size == all.size

  // Whatever the limit hides is owned up to, under the name of the motif with the most copies.
  for shape in visible(visits(sample, seed, depth + 1), detail.min_size) {
    if shape.motifs.size > depth {
      motif = most_copied(shape.motifs)
      expect got.warnings.has("motif m{motif} reached the depth limit of {depth} (--max-depth)")
    }
  }
}

// What a ruler would show, from one end of the element to the other.
fn length(element: Element) -> F64 {
  n = element.numbers
  if element.kind == "ellipse" {
    return n[2] + n[4] + (n[2] - n[4]).hypot(2.0 * n[3]) + element.stroke_width
  }

  var longest = 0.0
  for a in n.chunks(2) {
    for b in n.chunks(2) { longest = max(longest, (a[0] - b[0]).hypot(a[1] - b[1])) }
  }

  longest + element.stroke_width
}

// This doesn't use the rule for sizes. Any fair rule is within a factor of 2 of the ruler.
test "nothing plainly too small is drawn, and nothing plainly large enough is left out" (
  layout: u64,
  seed: Int,
) {
  (text, min_size) = (any_sample(layout).text(), each(0.5, 2.0))
  drawn = output(text, seed, Limits(depth: 3, min_size: min_size)).elements
  expect drawn.all(element => length(element) >= min_size / 2.0)

  finest = output(text, seed, Limits(depth: 3, min_size: 0.01)).elements
  expect drawn.filter(element => length(element) >= min_size * 2.0)
    == finest.filter(element => length(element) >= min_size * 2.0)
}

test "where motifs grow, a visible shape is only missed inside a motif that's inside itself" (
  layout: u64,
  seed: Int,
) {
  sample = any_sample(layout, may_grow: true)
  min_size = each(1.0, 2.0, 4.0, 8.0)
  all = visible(visits(sample, seed, 4), min_size)
  drawn =
    identified(output(sample.text(), seed, Limits(depth: 4, min_size: min_size)).elements, all)
  expect drawn.count(has_no_loop) == all.count(has_no_loop)
}

fn has_no_loop(shape: Seen) -> Bool { Set.of(shape.motifs).size == shape.motifs.size }

test "every visible shape of a motif that surely grows is drawn, however small it starts" (
  layout: u64,
  seed: Int,
) {
  sample = any_looped_sample(layout, are_shared: true)
  min_size = each(0.5, 8.0)
  all = visible(visits(sample, seed, 3), min_size)
  drawn =
    identified(output(sample.text(), seed, Limits(depth: 3, min_size: min_size)).elements, all)
  expect drawn.count(shape => is_owed(sample, shape)) == all.count(shape => is_owed(sample, shape))
}

// Below the last motif that surely grows, a shape can still hide in one that only might.
fn is_owed(sample: Sample, shape: Seen) -> Bool {
  last =
    shape.motifs.find_last_where(motif => surely_grows(sample, Kind { motif })) else return false
  has_no_loop(Seen { ..shape, motifs: shape.motifs[last + 1..] })
}

test "a count is exact, however its motifs enlarge each other and however small they start" (
  layout: u64,
  seed: Int,
) {
  (sample, min_size) = (any_sample(layout, may_grow: true, has_ends: true), each(0.5, 4.0, 16.0))
  work = visits(sample, seed, 4)
  all = visible(work, min_size)
  drawn =
    identified(output(sample.text(), seed, Limits(depth: 4, min_size: min_size)).elements, all)

  // Only a motif that's inside itself with no count can hide a shape.
  for shape in all {
    uncounted = work[shape.position].path.kinds.filter(kind => kind.left is none)
    expect drawn.has(shape) or Set.of(uncounted).size < uncounted.size
  }
}

test "a speck is followed to a limit just when it could lead to a motif that surely grows" (
  layout: u64,
) {
  var sample = any_looped_sample(layout, are_shared: true)
  sample.motifs[0] = []
  motif = each(1..4)
  got = output("{sample.text()}m{motif} scale 1e-30", 1, Limits(depth: 0))
  expect got.warnings.has("motif m{motif} reached the depth limit of 0 (--max-depth)")
    == could_lead_to_growth(sample, sample.motifs[motif])
}

test "the outline and the warnings are the model's, down to each row" (
  layout: u64,
  seed: Int,
  depth: Depth,
  detail: Detail,
) {
  check_outline(any_sample(layout), seed, depth, detail)
}

test "the outline is the model's where a motif surely grows, only might, or is scaled to 0" (
  layout: u64,
  seed: Int,
  depth: Depth,
  detail: Detail,
) {
  check_outline(any_looped_sample(layout, are_shared: false), seed, depth, detail)
}

test "the outline is the model's where motifs end" (
  layout: u64,
  seed: Int,
  depth: Depth,
  detail: Detail,
) {
  check_outline(any_sample(layout, has_ends: true), seed, depth, detail)
}

test "the outline is the model's where motifs both end and grow" (
  layout: u64,
  seed: Int,
  depth: Depth,
  detail: Detail,
) {
  set_time_limit(120s)
  check_outline(any_looped_sample(layout, are_shared: false, has_ends: true), seed, depth, detail)
}

fn check_outline(sample: Sample, seed: Int, depth: Depth, detail: Detail) {
  got = output(sample.text(), seed, Limits(depth: depth, min_size: detail.min_size))
  expected = sections(sample, seed, depth, detail.min_size)
  expect got.sections == expected
  expect got.headline
    == "Seed {seed}: {counted(got.elements.size, "shape", "shapes")} on a canvas of 300 by 200"

  var warnings = List<Text>()
  for title, section in expected {
    warnings.append(section.limits.map(what => "{title} {what}"))
  }

  if warnings.is_empty() and got.elements.is_empty() {
    warnings.push(
      "the drawing is empty: nothing on the page has a shape that's large enough to see"
    )
  }

  expect got.warnings.sorted() == warnings.sorted()
}
