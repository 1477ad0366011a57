// sketchbook SKETCH --out DRAWING
//
// The only module that touches files or the terminal.
import cli
import io
import system
import ./expand
import ./limits { Limits }
import ./outline
import ./parse
import ./svg
import ./tokens { Mistake }
import ./warnings

// Expands a sketch of shapes and motifs into an SVG drawing, and prints an outline of it.
data Options {
  sketch: cli.File,
  out: cli.File,  // where to write the SVG drawing
  seed: Int = 1,  // which variation to draw
  min_size: limits.MinSize = limits.default_min_size,  // leave out details under this many pixels
  max_shapes: limits.ShapeCount = limits.default_shapes,  // stop at this many shapes
  max_depth: Size = limits.default_depth,  // nest motifs no deeper than this
}

Options is cli.Cli {
  sketch as "SKETCH", out as "-o --out DRAWING", seed as "-s --seed"
}

type OverwritesSketch {}

// The only change to any file is one all-or-nothing save, and never over the sketch that was read.
claim never uses files except [files.read, io.save_with]

claim before io.save_with(path, _, _) {
  not io.save_with called
    and any io.read_text(source, _) returned _ { io.is_same_file(source, path) returned false }
    and parse.parse returned _
}

// The same sketch, seed and options have to give the same drawing.
claim never uses Random
claim never uses Clock

fn run(options: Options) {
  // Whatever else fails, a drawing that's saved comes with its warnings.
  claim after io.save_with(_, _, _) returned _ { warn called }

  (source, out) = (options.sketch.path(), options.out.path())
  sketch = parse.parse(io.read_text(source))
  if io.is_same_file(source, out) { fail OverwritesSketch {} }
  bounds = Limits(options.max_shapes, options.max_depth, options.min_size)
  drawing = expand.expand(sketch, options.seed, bounds)
  io.save_with(out, add => svg.write(sketch.canvas, drawing.marks, add))

  // The warnings come last, so that a long outline doesn't scroll them away.
  lines = warnings.warnings(sketch, bounds, drawing)
  io.write_stdout(outline.outline(sketch, options.seed, bounds, drawing)) catch e {
    warn(lines)
    fail e
  }

  warn(lines)
}

fn warn(lines: [Text]) {
  for line in lines { io.print_error("warning: {line}") }
}

// Prints the message on standard error, with any control characters escaped, and returns the code.
fn report(exit_code: u8, message: Str) -> u8 { io.report(exit_code, system.unquoted_line(message)) }

fn main() -> u8 {
  options = cli.read<Options>("sketchbook") catch e { return cli.report(e) }
  run(options) catch failure {
    return match failure {
      Mistake(e) => report(1, "{options.sketch.text()}:{e.line}:{e.column}: {e.message}")
      OverwritesSketch(_) => report(2, "sketchbook: --out names the sketch itself")
      io.Error(e) => report(2, "sketchbook: {e}")
    }
  }

  0
}
