// sketchbook SKETCH --out DRAWING [--outline FILE]
//
// The only module that touches files or the terminal.
import cli
import io
import system
import ./expand
import ./limits { Limits }
import ./outline
import ./parse
import ./svg
import ./tokens { Mistake }
import ./warnings

// Expands a sketch of shapes and motifs into an SVG drawing, and prints an outline of it.
data Options {
  sketch: cli.File,
  out: cli.File,  // where to write the SVG drawing
  outline: cli.File?,  // where to save the outline, as well as printing it
  seed: Int = 1,  // which variation to draw
  min_size: limits.MinSize = limits.default_min_size,  // leave out details under this many pixels
  max_shapes: limits.ShapeCount = limits.default_shapes,  // stop at this many shapes
  max_depth: Size = limits.default_depth,  // nest motifs no deeper than this
}

Options is cli.Cli {
  sketch as "SKETCH", out as "-o --out DRAWING", outline as "--outline FILE", seed as "-s --seed"
}

// An output that mustn't be saved where its option says.
type Refusal { option: OutputOption, file: Path, reason: Reason }
type OutputOption = out | outline
type Reason = named_like_a_sketch | is_the_sketch | is_the_drawing

// The only changes to any file are all-or-nothing saves.
claim never uses files except [files.read, io.save_with, io.save]

// The drawing is saved once, and never over the sketch that was read.
claim before io.save_with(path, _, _) {
  not io.save_with called
    and any io.read_text(source, _) returned _ { io.is_same_file(source, path) returned false }
    and parse.parse returned _
}

// The outline is saved once, after the drawing, and never over that or the sketch.
claim before io.save(path, _, _) {
  not io.save called
    and any io.read_text(source, _) returned _ { io.is_same_file(source, path) returned false }
    and io.save_with returned _
    and after io.save_with(out, _, _) returned _ { is_same_place(out, path) returned false }
}

// Nothing is saved under a sketch's name, whichever option it came from.
claim before io.save_with(path, _, _) { not is_sketch_name(path.bytes) }
claim before io.save(path, _, _) { not is_sketch_name(path.bytes) }

// The same sketch, seed and options have to give the same drawing.
claim never uses Random
claim never uses Clock

fn run(options: Options) {
  // Whatever else fails, a drawing that's saved comes with its warnings.
  claim after io.save_with(_, _, _) returned _ { warn called }

  // An outline is only saved where --outline says.
  claim before io.save(path, _, _) {
    options.outline is some(file) and path.bytes == file.path().bytes
  }

  // After a run that succeeds, the saved outline is all that was printed, byte for byte.
  claim if succeeds and options.outline is not none {
    any io.save(_, saved, _) returned _ { io.write_stdout(saved) returned _ }
  }

  claim io.write_stdout.calls.size <= 1
  claim never uses Stdout except [io.write_stdout]

  (source, out) = (options.sketch.path(), options.out.path())
  outline_file = options.outline?.path()
  refuse_sketch_names(out, outline_file)
  sketch = parse.parse(io.read_text(source))
  refuse_overwrites(source, out, outline_file)

  bounds = Limits(options.max_shapes, options.max_depth, options.min_size)
  drawing = expand.expand(sketch, options.seed, bounds)
  io.save_with(out, add => svg.write(sketch.canvas, drawing.marks, add))

  // The warnings come last, so that a long outline doesn't scroll them away.
  lines = warnings.warnings(sketch, bounds, drawing)
  text = outline.outline(sketch, options.seed, bounds, drawing)
  write_outline(text, outline_file, out) catch e {
    warn(lines)
    fail e
  }

  warn(lines)
}

fn is_sketch_name(name: [u8]) -> Bool { name.lower_ascii().ends_with(".sketch") }

fn refuse_sketch_names(out: Path, outline_file: Path?) {
  refuse_sketch_name(:out, out)
  if outline_file is some(file) { refuse_sketch_name(:outline, file) }
}

fn refuse_sketch_name(option: OutputOption, file: Path) {
  claim if succeeds { not is_sketch_name(file.bytes) }

  // `display` would hide the end of a path that isn't valid.
  if is_sketch_name(file.encoded()) { fail Refusal { option, file, reason: :named_like_a_sketch } }
}

fn refuse_overwrites(source: Path, out: Path, outline_file: Path?) {
  refuse_the_sketch(:out, out, source)
  if outline_file is some(file) {
    refuse_the_sketch(:outline, file, source)
    refuse_the_drawing(file, out)
  }
}

fn refuse_the_sketch(option: OutputOption, file: Path, source: Path) {
  if io.is_same_file(source, file) { fail Refusal { option, file, reason: :is_the_sketch } }
}

fn refuse_the_drawing(file: Path, out: Path) {
  if is_same_place(out, file) {
    fail Refusal { option: :outline, file, reason: :is_the_drawing }
  }
}

fn Refusal.message(self) -> Text {
  match @reason {
    :named_like_a_sketch => "--{@option} {@file} ends in .sketch, which is only for sketches"
    :is_the_sketch if @option == :out => "--out names the sketch itself"
    :is_the_sketch => "--{@option} {@file} is the sketch itself"
    :is_the_drawing => "--{@option} {@file} is the drawing itself"
  }
}

// Unlike io.is_same_file, this also knows two names for a file that isn't there yet.
fn is_same_place(first: Path, second: Path) -> Bool {
  // Between two lookups, another run can replace one file, and the disk can give its inode to the
  // other. So a match is confirmed by a second look, which compares sizes and times too.
  if io.is_same_file(first, second) and io.stat(first) == io.stat(second) { return true }

  // A path that can't be followed can't be saved to either, and that save will say why.
  (io.is_within(first, second) and io.is_within(second, first)) catch _ { false }
}

// Saves the outline if that's asked for, and prints it. Each is tried even if the other fails.
fn write_outline(text: Str, outline_file: Path?, out: Path) {
  // The save comes first, since printing can wait for ever on a reader such as a pager.
  if outline_file is some(file) {
    save_outline(text, file, out) catch unsaved {
      io.write_stdout(text) catch unprinted { _ = report(2, "sketchbook: {unprinted}") }
      fail unsaved
    }
  }

  io.write_stdout(text)
}

fn save_outline(text: Str, file: Path, out: Path) {
  // A link, or a name on a disk that ignores case, may lead to the drawing now that it exists.
  refuse_the_drawing(file, out)
  io.save(file, text)
}

fn warn(lines: [Text]) {
  for line in lines { io.print_error("warning: {line}") }
}

// Prints the message on standard error, with any control characters escaped, and returns the code.
fn report(exit_code: u8, message: Str) -> u8 { io.report(exit_code, system.unquoted_line(message)) }

fn main() -> u8 {
  options = cli.read<Options>("sketchbook") catch e { return cli.report(e) }
  run(options) catch failure {
    return match failure {
      Mistake(e) => report(1, "{options.sketch.text()}:{e.line}:{e.column}: {e.message}")
      Refusal(e) => report(2, "sketchbook: {e.message()}")
      io.Error(e) => report(2, "sketchbook: {e}")
    }
  }

  0
}
