// Reads the notation that README.md describes.
part parse_shapes, parse_adjustments, parse_ends

import colors { Color }
import ./chance { Amount, Count, Odds, Tag, Tagger }
import ./geometry { Point }
import ./ink { Ink }
import ./sketch {
  Adjustment, Branch, Canvas, Choice, Content, Ending, Ends, Form, Motif, MotifId, Pixels, Repeat,
  Shape, Sketch, find_families, max_nesting, mentioned, page,
}
import ./tokens { Mistake, Tokens }

const reserved_words: List<Text> = """
  canvas background motif page repeat alike choose nothing
  circle square triangle polygon line pen
  move turn scale stretch mirror flip color blend opacity
  """.words()
  .map(word => "{word}")

// A motif can be used before it's defined, so it gets its id where it's first mentioned.
data Mention { id: MotifId, offset: Size }

// The branches of a motif, or of a named branch. Braces with no name don't start a scope, so a name
// keeps its choices wherever it's moved among them.
type Scope { names: Set<Text> = Set(), unnamed: Tagger = Tagger() }

type Parser {
  tokens: Tokens,
  scope: Scope = Scope {},
  branch_count: Size = 0,
  settings_seen: Set<Text> = Set(),
  mentions: Map<Text, Mention> = Map.of_pairs([("page", Mention { id: page, offset: 0 })]),
  definitions: Map<Text, Motif> = Map(),
  ending_offsets: Map<MotifId, Size> = Map(),
}

// Fails with a Mistake.
pub fn parse(text: Str) -> Sketch {
  var parser = Parser { tokens: Tokens(text) }
  parser.sketch() catch TooDeep(_) {
    fail parser.tokens.mistake("branches can't nest more than {max_nesting} deep")
  }
}

fn Parser.sketch(edit self) -> Sketch {
  var canvas = Canvas {}, branches = List<Branch>()
  @tokens.skip_line_ends()
  while @tokens.peek() != "" {
    if @tokens.is_at_label() {
      branches.push(@branch())
    } else if @eat_setting("canvas") {
      canvas.width = @pixels()
      canvas.height = @pixels()
    } else if @eat_setting("background") {
      canvas.background = if @tokens.eat("none") { none } else { @color() }
    } else if @tokens.eat("motif") {
      @definition()
    } else {
      branches.push(@branch())
    }

    @end_line()
  }

  @definitions["page"] = Motif { name: "page", branches, ending: none }
  motifs = @motifs()
  families = find_families(motifs)
  @check_endings(motifs, families)
  Sketch { canvas, motifs, families, branch_count: @branch_count }
}

fn Parser.motifs(self) -> List<Motif> {
  @mentions.map((name, mention) => {
    @definitions.get(name)
      else fail @tokens.mistake_at(mention.offset, "there's no shape or motif named `{name}`")
  })
}

fn Parser.definition(edit self) {
  name = @tokens.peek()
  if @definitions.has(name) {
    fail @tokens.mistake("there's already a motif named `{name}`")
  }

  if reserved_words.has(name) {
    fail @tokens.mistake("`{name}` is a word of the notation, so it can't name a motif")
  }

  id = @mention("a name for the motif")
  page_scope = replace(edit @scope, Scope {})
  branches = @block()
  ending = @ending(id)
  @scope = page_scope
  @definitions[name] = Motif { name, branches, ending }
}

fn Parser.mention(edit self, what: Str) -> MotifId {
  if not @tokens.is_at_name() or reserved_words.has(@tokens.peek()) { fail @tokens.expected(what) }
  first = Mention { id: @mentions.size, offset: @tokens.offset() }
  name = @tokens.next()
  @mentions.get_or_insert(name, first).id
}

fn Parser.block(edit self) -> List<Branch> {
  var branches = List<Branch>()
  start = @open_block()
  while not @close_block(start) {
    branches.push(@branch())
    @end_line()
  }

  branches
}

// Returns where the brace is.
fn Parser.open_block(edit self) -> Size {
  start = @tokens.offset()
  @tokens.demand(`{`)
  @tokens.skip_line_ends()
  start
}

// Returns false if there's more in the block.
fn Parser.close_block(edit self, start: Size) -> Bool {
  if @tokens.peek() is "" | "motif" and not @tokens.is_at_label() {
    fail @tokens.mistake_at(start, "this `\{` isn't closed")
  }

  @tokens.eat("}")
}

fn Parser.end_line(edit self) {
  if not @tokens.is_at_line_end() { fail @tokens.expected("the end of the line") }
  @tokens.skip_line_ends()
}

fn Parser.eat_setting(edit self, name: Str) -> Bool {
  if @tokens.peek() != name { return false }
  if @settings_seen.has(name) { fail @tokens.mistake("the {name} is already set") }
  @settings_seen.add(name)
  @tokens.eat(name)
}

fn Parser.pixels(edit self) -> Pixels { @tokens.whole_number("a size in pixels", at_least: 1) }

fn Parser.branch(edit self) -> Branch {
  max_depth max_nesting

  // A named branch is known by its name alone, and whatever is in it leaves the tags of the unnamed
  // branches around it as they'd be without it.
  claim if succeeds and result.name is some(text) {
    result.tag == Tag(text) and identical(@scope.unnamed, old @scope.unnamed)
  }

  id = @branch_count
  @branch_count += 1
  name = @branch_name()
  word = @tokens.peek()
  tag = if name is some(text) { Tag(text) } else { @scope.unnamed.next(word) }
  var content = if name is none { @content() } else { @content_in_own_scope() }
  var adjustments = List<Adjustment>(), ends = Ends {}, tagger = Tagger()
  while not @tokens.is_at_line_end() {
    if @tokens.peek() == "pen" {
      @pen(edit content)
    } else if @is_at_count_or_until() {
      @count_or_until(content, edit ends)
    } else {
      adjustments.push(@adjustment(edit tagger))
    }
  }

  Branch {
    id,
    name,
    word: if word == `{` { "group" } else { word },
    tag,
    content,
    adjustments,
    ends,
  }
}

fn Parser.branch_name(edit self) -> Text? {
  if not @tokens.is_at_label() { return none }
  if not @tokens.is_at_name() { fail @tokens.expected("a name for the branch") }
  name = @tokens.peek()
  if @scope.names.has(name) {
    fail @tokens.mistake("there's already a branch named `{name}` in this motif or named branch")
  }

  @scope.names.add(name)
  @tokens.demand(name)
  @tokens.demand(":")
  name
}

fn Parser.content_in_own_scope(edit self) -> Content {
  outer = replace(edit @scope, Scope {})
  content = @content()
  @scope = outer
  content
}

fn Parser.content(edit self) -> Content {
  if @form() is some(form) { return :shape(Frozen.of(Shape(form))) }
  if @tokens.peek() == `{` { return :group(@block()) }
  if @tokens.eat("repeat") { return :repeat(Frozen.of(@repeat())) }
  if @tokens.eat("choose") { return :choice(@choice()) }
  if @tokens.eat("nothing") { return :group([]) }
  is_ending = @tokens.peek() == "ending"
  motif = @mention("a shape or a motif")
  if is_ending and @tokens.peek() == `{` {
    fail @tokens.mistake("an ending has to follow its motif's closing brace, on the same line")
  }

  :motif(motif)
}

fn Parser.repeat(edit self) -> Repeat {
  (low, high) = @tokens.whole_range("how many copies to draw")
  var is_alike = false, step = List<Adjustment>(), tagger = Tagger()
  while @tokens.peek() != `{` and not @tokens.is_at_line_end() {
    if @is_at_count_or_until() { fail @misplaced_count_or_until() }
    if @tokens.eat("alike") { is_alike = true } else { step.push(@adjustment(edit tagger)) }
  }

  Repeat { count: Count { low, high }, is_alike, step, branches: @block() }
}

fn Parser.choice(edit self) -> Choice {
  var odds = List<Odds>(), branches = List<Branch>()
  start = @open_block()
  while not @close_block(start) {
    weight = @weight()
    branch = @branch()
    odds.push(Odds { tag: branch.tag, weight })
    branches.push(branch)
    @end_line()
  }

  if not odds.any(each => each.weight > 0.0) {
    fail @tokens.mistake_at(start, "a choice needs an alternative with a weight above 0")
  }

  Choice { odds, branches }
}

fn Parser.weight(edit self) -> F64 {
  if not @tokens.is_at_number() { return 1.0 }
  start = @tokens.offset()
  weight = @tokens.number("a weight")
  if weight < 0.0 { fail @tokens.mistake_at(start, "a weight can't be negative") }
  weight
}
