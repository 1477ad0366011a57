// Stretches can undo each other, so their largest factors don't tell how large a shape will be.
import ./expand { expand }
import ./limits { Limits }
import ./outline { outline }
import ./parse { parse }

fn outline_of(text: Str, limits: Limits = Limits()) -> Text {
  sketch = parse(text)
  outline(sketch, 1, limits, expand(sketch, 1, limits))
}

// How many shapes are drawn, if no limit is reached.
fn shape_count(text: Str) -> Int? {
  drawing = expand(parse(text), 1, Limits())
  if drawing.reached.is_empty() { drawing.marks.size } else { none }
}

const oval = "stretch 2 1 turn 10 stretch 1/2 1"

fn rings(step: Str) -> Text {
  """
    sun
    ring scale 150
    motif sun \{ circle scale 200 color gold }
    motif bead \{ circle }
    motif ring \{
      repeat 36 {step} \{ bead move 1 0 scale 0.05 }
      repeat 2 mirror \{ ring move 1/2 0 scale 0.4 }
    }
    """
}

test "beads around ovals end by themselves, and the sun is drawn" {
  expect outline_of(rings(oval)) == """
    Seed 1: 525 shapes on a canvas of 800 by 800

    the page: 0 shapes of its own, 525 in all
      sun   1 drawn
      ring  1 drawn

    motif sun: 1 copy down to depth 1, 1 shape of its own, 1 in all
      circle  1 drawn

    motif ring: 15 copies down to depth 4, 0 shapes of its own, 524 in all
      repeat  15 drawn
        bead  524 drawn, 16 too small
      repeat  15 drawn
        ring  14 drawn, 16 too small

    motif bead: 524 copies down to depth 5, 524 shapes of its own, 524 in all
      circle  524 drawn

    """
}

test "a turn can make one stretch undo itself" {
  expect shape_count(rings("turn 90 stretch 1.5 0.6")) == 1 + 36 + 2 * 36 + 4 * 22 + 8 * 4
  expect shape_count(`repeat 1e9 turn 90 stretch 1.1 0.8 { square scale 300 pen 0.01 }`) == 102
}

test "ovals that are made with a count end by themselves" {
  text = """
    ring scale 150
    motif ring \{ beads generations 36; repeat 2 mirror \{ ring move 1/2 0 scale 0.4 } }
    motif beads \{ circle move 1 0 scale 0.05; beads {oval} }
    """

  expect outline_of(text) == """
    Seed 1: 524 shapes on a canvas of 800 by 800

    the page: 0 shapes of its own, 524 in all
      ring  1 drawn

    motif ring: 15 copies down to depth 4, 0 shapes of its own, 524 in all
      beads   15 drawn
      repeat  15 drawn
        ring  14 drawn, 16 too small

    motif beads: 540 copies down to depth 40, 524 shapes of its own, 524 in all
      circle  524 drawn, 16 too small
      beads   525 drawn, 15 ended

    """
}
