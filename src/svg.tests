import ./expand
import ./limits { Limits }
import ./parse

// The lines between the opening and closing tags, on a canvas whose middle is at (50, 50).
fn body(text: Str) -> List<Text> {
  sketch = parse.parse("canvas 100 100\n{text}")
  var document = List<u8>()
  write(sketch.canvas, expand.expand(sketch, 1, Limits()).marks, line => document.extend(line))
  lines = document.utf8_lossy().lines().map(line => "{line}")
  copy lines[1..lines.size - 1]
}

fn elements(text: Str) -> List<Text> { body("background none\n{text}") }

test "y points up, and a turn is counterclockwise" {
  expect elements("circle move 10 20 scale 5")
    == [`<circle cx="60" cy="30" r="2.5" fill="#000000"/>`]
  expect elements("line 0 0 20 0 turn 90")
    == [`<polyline points="50,50 50,30" fill="none" stroke="#000000" stroke-width="1"/>`]
  expect elements("circle turn 30 stretch 20 10")
    == [`<ellipse cx="50" cy="50" rx="10" ry="5" transform="rotate(-30 50 50)" fill="#000000"/>`]
}

test "mirror swaps left and right, and flip swaps top and bottom" {
  expect elements("polygon 0,0 9,0 0,3 mirror")
    == [`<polygon points="50,50 41,50 50,47" fill="#000000"/>`]
  expect elements("polygon 0,0 9,0 0,3 flip")
    == [`<polygon points="50,50 59,50 50,53" fill="#000000"/>`]
}

test "a square's and a triangle's sides are 1 long" {
  expect elements("square scale 10; triangle scale 10") == [
    `<polygon points="45,55 55,55 55,45 45,45" fill="#000000"/>`,
    `<polygon points="45,52.887 55,52.887 50,44.226" fill="#000000"/>`,
  ]
}

test "a pen outlines a shape, and follows the narrower side of a stretch" {
  expect elements("square pen 0.1 stretch 40 20")
    == [`<polygon points="30,60 70,60 70,40 30,40" fill="none" stroke="#000000" stroke-width="2"/>`]
}

test "color and opacity pass down to what's inside" {
  expect elements(`{ circle; circle color #08f opacity 0.5 pen 1 } color teal opacity 0.5`) == [
    `<circle cx="50" cy="50" r="0.5" fill="#008080" opacity="0.5"/>`,
    `<circle cx="50" cy="50" r="0.5" fill="none" stroke="#0088ff" stroke-width="1" opacity="0.25"/>`,
  ]
}

test "each blend goes part of the way that's left" {
  expect body(`background ivory; repeat 3 blend white 0.5 { circle }`) == [
    `<rect width="100" height="100" fill="#fffff0"/>`,
    `<circle cx="50" cy="50" r="0.5" fill="#000000"/>`,
    `<circle cx="50" cy="50" r="0.5" fill="#636363"/>`,
    `<circle cx="50" cy="50" r="0.5" fill="#aeaeae"/>`,
  ]
}

expect number(-0.0001) == "0"
expect number(1e21) == "1000000000000000000000"
