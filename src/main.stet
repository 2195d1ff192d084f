// floorplan PLAN [--out FILE] [--paper SIZE] [--orientation WAY]
import cli
import io
import system
import ./drawing
import ./lengths { Units }
import ./plans { Refusal }
import ./reading
import ./sheets { Orientation, Paper, Sheet }

// No drawing is printed or saved unless `draw` accepted the plan, and there's no other way out.
claim before io.save_or_print(_, _) { drawing.draw returned _ }

claim never uses files except [
  io.stat,
  io.read,
  io.reader_or_stdin,
  io.Reader.read_all,
  io.save_or_print,
]

claim never uses Stdout except [io.save_or_print, cli.read, cli.report]

// Draws a dimensioned floor plan as SVG, at the largest standard scale that fits the paper.
data Options {
  plan: cli.FileOrDash,  // the list of rooms, walls, doors and windows, or - for standard input
  out: cli.File?,  // save the drawing here instead of printing it
  paper: Paper?,  // A5 to A0, Letter, Legal, Tabloid or ARCH-C to E (default A4 or Letter)
  orientation: Orientation?,  // by default, whichever allows the larger scale
}

Options is cli.Cli {
  plan as "PLAN", out as "-o --out", paper as "-p --paper SIZE", orientation as "--orientation"
}

fn Options.sheet_choices(self, units: Units) -> List<Sheet> {
  paper = @paper else match units {
    :metric => Paper.a4
    :imperial => Paper.letter
  }

  if @orientation is some(orientation) { return [Sheet { paper, orientation }] }
  Orientation.all.map(orientation => Sheet { paper, orientation })
}

// A plan that came through a pipe has no name to compare, so its file is known by what's in it.
fn file_holds(path: Path, text: Str) -> Bool {
  stat = io.stat(path) else return false
  stat.kind == :file and stat.size == text.size and io.read(path) == text.bytes
}

fn run(options: Options) -> u8 {
  text = io.reader_or_stdin(options.plan.path()).read_all().into_text()
    else fail Refusal { line: none, message: "the plan isn't UTF-8 text" }
  plan = reading.read_plan(text)
  out = options.out?.path()
  if out is some(path) and file_holds(path, text) {
    return cli.report(cli.invalid("floorplan", "--out would overwrite the plan"))
  }

  drawn = drawing.draw(plan, options.sheet_choices(plan.units))
  svg = drawn.svg()
  io.save_or_print(out, add => add(svg))
  for warning in drawn.warnings {
    io.print_error("floorplan: {system.unquoted_line(warning.message())}")
  }

  if out is not none {
    io.print_error("Drawn at {drawn.fit.scale.name()} on {drawn.fit.sheet.name()}.")
  }

  0
}

fn main() -> u8 {
  options = cli.read<Options>("floorplan") catch e { return cli.report(e) }
  run(options) catch failure {
    match failure {
      Refusal(refusal) => {
        place = if refusal.line is some(line) { "line {line}: " } else { "" }
        io.report(1, "floorplan: {system.unquoted_line(place + refusal.message)}")
      }
      io.Error(error) => io.report(2, "floorplan: {error}")
    }
  }
}
