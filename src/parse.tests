import ./tokens { Mistake }

// What's wrong with the text, as "line:column: message".
fn mistake_in(text: Str) -> Text {
  _ = parse(text) catch Mistake(e) { return "{e.line}:{e.column}: {e.message}" }
  "no mistake"
}

test "a branch is a shape and its adjustments, in order" {
  sketch = parse("canvas 30 20\ncircle turn 360/8 pen 0.5 move -1 -1/4..0.5 mirror")
  expect sketch.canvas == Canvas { width: 30, height: 20 }
  branch = sketch.motifs[page].branches[0]
  expect branch.content is :shape(shape) and shape.form == :circle and shape.pen == 0.5
  expect branch.adjustments is [:turn(angle), :move(x, y), :mirror]
    and [angle, x, y].map(each => (each.low, each.high))
      == [(45.0, 45.0), (-1.0, -1.0), (-0.25, 0.5)]
}

test "comments, commas, semicolons and a Windows editor's marks are only layout" {
  plain = parse("line 0 0 1 2 scale 1/3\ncircle")
  expect parse("\u{feff}// two\r\n\r\n line 0,0  1,2 scale 1/3// a third\r\ncircle // end") == plain
  expect parse("line 0 0 1 2 scale 1/3;circle;") == plain
}

test "a mistake in a shape, a number or a setting is pointed out" {
  expect mistake_in("circle\n  polygon 0 0 1 1")
    == "2:18: expected the x of point 3, but found the end of the file"
  expect mistake_in("line 0 0 1 1 2\n")
    == "1:15: expected the y of point 3, but found the end of the line"
  expect mistake_in("circle trun 5")
    == "1:8: expected an adjustment, such as move, turn or scale, but found `trun`"
  expect mistake_in("circle scale nan") == "1:14: expected a factor, but found `nan`"
  expect mistake_in("circle scale 1/0") == "1:14: a fraction can't divide by 0"
  expect mistake_in("circle scale -2e9") == "1:14: a number can't be beyond a billion"
  expect mistake_in("circle pen 0") == "1:12: a pen's width has to be more than 0"
  expect mistake_in("canvas 0 5") == "1:8: expected a whole number, 1 or more, but found `0`"
  expect mistake_in("canvas 5 5 5") == "1:12: expected the end of the line, but found `5`"
  expect mistake_in("canvas 5 5; canvas 6 6") == "1:13: the canvas is already set"
}

test "a motif can be used before it's defined, and inside itself" {
  sketch = parse("blüte\nmotif dot \{ circle }\nmotif blüte \{\n  dot\n  blüte scale 0.5\n}")
  expect sketch.motifs.map(motif => motif.name) == ["page", "blüte", "dot"]
  expect sketch.motifs[1].branches.map(branch => branch.content) == [:motif(2), :motif(1)]
}

test "a mistake in a motif is pointed out" {
  expect mistake_in("circle\ncirle\ncirle") == "2:1: there's no shape or motif named `cirle`"
  expect mistake_in(`motif a {}; motif a {}`) == "1:19: there's already a motif named `a`"
  expect mistake_in(`motif line {}`)
    == "1:7: `line` is a word of the notation, so it can't name a motif"
  expect mistake_in(`motif a<b {}`) == "1:7: expected a name for the motif, but found `a<b`"
  expect mistake_in(`motif a { circle; motif b {}`) == "1:9: this `\{` isn't closed"
  expect mistake_in("circle }") == "1:8: expected a shape or a motif, but found `}`"
  expect mistake_in("page") == "1:1: expected a shape or a motif, but found `page`"
  expect mistake_in(`a pen 1; motif a {}`) == "1:3: only a shape can have a pen"
}

test "a mistake in a repeat is pointed out" {
  expect mistake_in(`repeat { circle }`) == "1:8: expected how many copies to draw, but found `\{`"
  expect mistake_in(`repeat 2.5 {}`) == "1:8: expected a whole number, 0 or more, but found `2.5`"
  expect mistake_in(`repeat -1 {}`) == "1:8: expected a whole number, 0 or more, but found `-1`"
  expect mistake_in("repeat 2 turn 5\ncircle")
    == "1:16: expected `\{`, but found the end of the line"
}

test "branches nest 100 deep" {
  expect mistake_in(`{`.repeat(100) + "}".repeat(100)) == "no mistake"
  expect mistake_in(`{`.repeat(100_000)) == "1:101: branches can't nest more than 100 deep"
  expect mistake_in(`choose{`.repeat(100_000)) == "1:701: branches can't nest more than 100 deep"
}

test "a mistake in a color is pointed out" {
  expect mistake_in("circle color bleu")
    == "1:14: expected a color, such as teal or #d94f30, but found `bleu`"
  expect mistake_in("background #0008")
    == "1:12: a color has to be solid; use opacity to see through it"
  expect mistake_in("circle opacity 50") == "1:16: this has to be from 0 to 1"
  expect mistake_in("circle blend red -0.1") == "1:18: this has to be from 0 to 1"
}

test "a mistake in a range or a branch's name is pointed out" {
  expect mistake_in("circle turn 9..1")
    == "1:13: a range goes from its lower number to its higher one"
  expect mistake_in("circle turn 1..") == "1:13: expected an angle in degrees, but found `1..`"
  expect mistake_in("circle opacity 0..2") == "1:16: this has to be from 0 to 1"
  expect mistake_in("2b: circle") == "1:1: expected a name for the branch, but found `2b`"
  expect mistake_in(`a: circle; repeat 2 { a: square }`)
    == "1:23: there's already a branch named `a` in this motif or named branch"
}

test "any word can name a branch, and each scope has its own names" {
  expect mistake_in(`canvas: m; motif m { motif: { motif: circle }; canvas: circle }`)
    == "no mistake"
}

test "an alternative's weight is 1 unless it's given" {
  sketch = parse(`choose { 3 leaf: circle; square; 1/2 nothing; 0 { circle } } scale 2`)
  expect sketch.motifs[page].branches[0].content is :choice(choice)
    and choice.odds.map(odds => odds.weight) == [3.0, 1.0, 0.5, 0.0]
}

test "a mistake in a choice is pointed out" {
  expect mistake_in(each(`choose {}`, `choose { 0 circle }`))
    == "1:8: a choice needs an alternative with a weight above 0"
  expect mistake_in(`choose { -1 circle }`) == "1:10: a weight can't be negative"
  expect mistake_in(`choose { 1..2 circle }`) == "1:10: expected a weight, but found `1..2`"
  expect mistake_in(`choose { 2 }`) == "1:12: expected a shape or a motif, but found `}`"
}

test "a range with three dots isn't read as ending in a decimal" {
  expect mistake_in("circle turn 0...90")
    == "1:13: a range has just two dots, as in 0..90 or 0..0.9"
}

test "a doubled dot or sign in a range is a mistake, and not other numbers" {
  range = "{each("-30", "-.5", "0", "0.25", "-1/3")}..{each("90", "0.5", ".5", "+5", "360/7")}"
  at = each(0..range.size)
  if range[at] is not '.' | '-' | '+' { return }
  expect mistake_in("circle turn {range[..at + 1]}{range[at..]}").starts_with("1:13: ")
}

test "a count can be anywhere among the adjustments of a branch that draws a motif" {
  branch = parse(`a turn 5 generations 0..1000 flip; motif a {}`).motifs[page].branches[0]
  expect branch.ends.count == Count { low: 0, high: 1000 }
  expect branch.adjustments is [:turn(_), :flip]
}

test "a mistake in a count is pointed out" {
  expect mistake_in("a generations {each("1001", "0..1001")}")
    == "1:15: a count can't be over 1,000 generations"
  expect mistake_in("a generations 2.5")
    == "1:15: expected a whole number, 0 or more, but found `2.5`"
  expect mistake_in("a generations -1")
    == "1:15: expected a whole number, 0 or more, but found `-1`"
  expect mistake_in("a generations")
    == "1:14: expected how many generations to draw, but found the end of the file"
  expect mistake_in("a generations 2 flip generations 2")
    == "1:22: this branch already has `generations`"
}

test "a mistake in an until is pointed out" {
  expect mistake_in("a until {each("0", "-1", "1e-999")}") == "1:9: this size has to be more than 0"
  expect mistake_in("a until 1..2") == "1:9: expected a size in pixels, but found `1..2`"
  expect mistake_in("a until 1/2 generations 2 until 3") == "1:27: this branch already has `until`"
}

test "only a branch that draws a motif can say where it ends" {
  before = each("circle", "nothing", `{ a }`, "repeat 2", `repeat 2 { a }`, `choose { a }`)
  word = each("generations", "until")
  expect mistake_in("{before} {word} 2")
    == "1:{before.size + 2}: only a branch that draws a motif can have `{word}`"
}

test "motifs that contain each other as written are a family" {
  way = each("a", `repeat 0 { a }`, `choose { 0 a; circle }`, "a scale 0")
  expect parse("a; motif a \{ b }; motif b \{ c; {way} }; motif c \{ c }").families
      is [top, a, b, c]
    and a == b
    and Set.of([top, a, c]).size == 3
}

test "an ending follows its motif's brace, and has names of its own" {
  expect mistake_in(`x: a; motif a { x: circle } ending { x: b }; motif b {} ending {}`)
    == "no mistake"
  expect mistake_in(`motif a {} ending { x: circle; x: square }`)
    == "1:32: there's already a branch named `x` in this motif or named branch"
  expect mistake_in("motif a \{}\nending \{ circle }")
    == "2:8: an ending has to follow its motif's closing brace, on the same line"
  expect mistake_in(`motif a {} ending circle`) == "1:19: expected `\{`, but found `circle`"
  expect mistake_in(`motif a {} ending {} ending {}`)
    == "1:22: expected the end of the line, but found `ending`"
}

test "an ending can't lead back to its motif, even by a way that's never drawn" {
  way = each("a generations 0", `repeat 0 { a }`, `choose { 0 a; circle }`, "b", "c")
  text =
    "motif b \{ a } ending \{ circle }\nmotif a \{} ending \{ {way} }\nmotif c \{} ending \{ b }"
  expect mistake_in(text) == "2:12: this ending leads back to its own motif, `a`"
}
