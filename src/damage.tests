// Whatever a student types gives a drawing or a mistake, and never a crash or a broken SVG.
import ./expand { expand }
import ./limits { Limits }
import ./outline { outline }
import ./parse { parse }
import ./svg
import ./tokens { Mistake }

const sample = """
  canvas 90 60 ; background ivory ; top: a scale 20 color teal ; a generations 1..3 until 2 scale 9 ;
  motif a \{ line 0 0 1 1 pen 0.1 ; ring: repeat 2..3 alike turn 360/7 scale 1 \{ a scale 0.2..0.5 } ;
    choose \{ 2 circle stretch 1 2 opacity 0.5 ; b: polygon 0 0 1 0 0 1 blend red 0..1 flip }
  } ending \{ ring: square }
  """

const odd_words: List<Text> = [
  "",
  "0",
  "-1",
  "1e9",
  "1e-320",
  "1e999",
  "-1e9..1e9",
  "1e-300/1e300",
  "é",
  "\n",
  `{`,
  "}",
  ":",
  "//",
  "a",
]

test "a sketch with some of its words changed" (changes: [(u8, u8); 2]) {
  var words = sample.words().map(word => "{word}")
  for (at, pick) in changes {
    word = odd_words.get(Int(pick) % 32) else words[Int(pick) % words.size]
    words[Int(at) % words.size] = word
    draw_or_refuse(words.join(" "))
  }
}

test "a sketch with any one word made odd" {
  var words = sample.words().map(word => "{word}")
  words[each(0..words.size)] = each(odd_words)
  draw_or_refuse(words.join(" "))
}

test "any text at all" (text: Text) { draw_or_refuse(text) }

fn draw_or_refuse(text: Str) {
  sketch = parse(text) catch Mistake(mistake) {
    expect 1 <= mistake.line <= text.count("\n") + 1
    return
  }

  limits = Limits { shapes: 200, depth: 60, steps: 2000 }
  drawing = expand(sketch, 1, limits)
  svg.write(sketch.canvas, drawing.marks, line => {
    expect not line.contains("NaN") and not line.contains("Infinity")
  })

  // A branch is only ever cut off with a warning.
  cut_off = drawing.tallies.map(tally => tally.cut_off + tally.cut_short)
  expect cut_off.all(count => count >= 0) and (cut_off.sum() == 0 or not drawing.reached.is_empty())
  expect outline(sketch, 1, limits, drawing).starts_with("Seed 1: {drawing.marks.size} shape")
}

expect expand(parse(sample), 1, Limits()).marks.size > 10
