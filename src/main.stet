// floorplan PLAN [--existing PLAN [--list]] [--out FILE] [--paper SIZE] [--orientation WAY]
//   [--round STEP]
import cli
import io
import system
import ./buildings
import ./drawing { Drawing }
import ./layouts { Fit }
import ./lengths { Units }
import ./plans { Plan, Refusal }
import ./reading
import ./remodels { OldPlanMistake }
import ./rounding { Precision, Step }
import ./sheets { Orientation, Paper, Sheet }
import ./warnings
import ./work_list

// Nothing is printed or saved unless the plans were accepted, and there's no other way out.
claim before io.save_or_print(_, _) { drawing.draw returned _ or work_list.write returned _ }

claim never uses files except [
  io.stat,
  io.read,
  io.reader_or_stdin,
  io.Reader.read_all,
  io.save_or_print,
]

claim never uses Stdout except [io.save_or_print, cli.read, cli.report, print_help]

// Draws a dimensioned floor plan as SVG, at the largest standard scale that fits the paper.
data Options {
  plan: cli.FileOrDash,  // the list of rooms, walls, doors and windows, or - for standard input
  existing: cli.FileOrDash?,  // show what a remodel changes from this plan
  list: Bool,  // list the remodel's work instead of drawing it
  out: cli.File?,  // save the drawing or the list here instead of printing it
  paper: Paper?,  // A5 to A0, Letter, Legal, Tabloid or ARCH-C to E (default A4 or Letter)
  orientation: Orientation?,  // by default, whichever allows the larger scale
  round: GivenStep?,  // round the figures in the rows to this, as in 10mm or '1/2"'
}

Options is cli.Cli {
  plan as "PLAN",
  existing as "--existing PLAN",
  out as "-o --out",
  paper as "-p --paper SIZE",
  orientation as "--orientation",
  round as "--round STEP"
}

data GivenStep { step: Step, units: Units }

table largest_step(units: Units) -> Int {
  :metric   => 100
  :imperial => 6 * lengths.inch
}

GivenStep is Shown {
  fn text(self) -> Text { @units.as_typed(@step) }
}

GivenStep is FromText {
  misfit = `has to be 1mm to 100mm in whole millimeters, or 1/16" to 6" in whole sixteenths`

  fn read(text: Str) -> GivenStep? {
    (length, units) = reading.read_lone_length(text) catch _ { return none }
    if length > largest_step(units) { return none }
    GivenStep { step: try Step.of(length), units }
  }
}

fn Options.precision(self) -> Precision {
  if @round is some(given) { :rounded(given.step) } else { :exact }
}

fn Options.sheet_choices(self, units: Units) -> List<Sheet> {
  paper = @paper else match units {
    :metric => Paper.a4
    :imperial => Paper.letter
  }

  if @orientation is some(orientation) { return [Sheet { paper, orientation }] }
  Orientation.all.map(orientation => Sheet { paper, orientation })
}

// A plan that came through a pipe has no name to compare, so its file is known by what's in it.
fn file_holds(path: Path, text: Str) -> Bool {
  stat = io.stat(path) else return false
  stat.kind == :file and stat.size == text.size and io.read(path) == text.bytes
}

data Source { text: Text, plan: Plan }

fn read_source(file: cli.FileOrDash) -> Source {
  text = io.reader_or_stdin(file.path()).read_all().into_text()
    else fail Refusal { line: none, message: "the plan isn't UTF-8 text" }
  Source { plan: reading.read_plan(text), text }
}

fn misuse(message: LogLine) -> cli.Error { cli.invalid("floorplan", message) }

fn Options.check(self) {
  if @list and @existing is none { fail misuse("--list needs --existing") }
  if @existing is some(file) and file.path() is none and @plan.path() is none {
    fail misuse("only one of the plans can be read from standard input")
  }
}

data Sources { proposed: Source, existing: Source? }

// A step in the wrong units is reported before any mistake in the old plan.
fn read_sources(options: Options) -> Sources {
  proposed = read_source(options.plan)
  if options.round is some(given) and given.units != proposed.plan.units {
    fail misuse("--round is {given.units.name}, but the plan is {proposed.plan.units.name}")
  }

  existing = options.existing.map(file => read_source(file)) catch Refusal(refusal) {
    fail OldPlanMistake { refusal }
  }

  Sources { proposed, existing }
}

fn Sources.refuse_to_overwrite(self, out: Path) {
  if file_holds(out, @proposed.text) { fail misuse("--out would overwrite the plan") }
  if @existing is some(source) and file_holds(out, source.text) {
    fail misuse("--out would overwrite the existing plan")
  }
}

fn run(options: Options) {
  claim before io.save_or_print(_, _) { options.list or drawing.draw returned _ }

  options.check()
  sources = read_sources(options)
  out = options.out?.path()
  if out is some(path) { sources.refuse_to_overwrite(path) }
  if options.list and sources.existing is some(existing) {
    list_work(existing.plan, sources.proposed.plan, out)
  } else {
    draw_sheet(sources, options, out)
  }
}

fn list_work(old_plan: Plan, plan: Plan, out: Path?) {
  remodel = remodels.compare(old_plan, plan, buildings.build(plan))
  list = work_list.write(remodel, plan.units)
  io.save_or_print(out, add => add(list))
}

fn draw_sheet(sources: Sources, options: Options, out: Path?) {
  plan = sources.proposed.plan
  choices = options.sheet_choices(plan.units)
  drawn = drawing.draw(plan, choices, sources.existing?.plan, options.precision())
  svg = drawn.svg()
  io.save_or_print(out, add => add(svg))
  report(drawn, is_saved: out is not none)
}

fn report(drawn: Drawing, is_saved: Bool) {
  Fit { scale, sheet } = drawn.fit
  for warning in drawn.warnings { warn(warning.message()) }
  for item in drawn.left_off { warn(warnings.left_off_message(item, scale.units)) }
  if is_saved { io.print_error("Drawn at {scale.name()} on {sheet.name()}.") }
}

fn warn(message: Str) { io.print_error("floorplan: {system.unquoted_line(message)}") }

fn refuse(prefix: Str, refusal: Refusal) -> u8 {
  place = if refusal.line is some(line) { "line {line}: " } else { "" }
  io.report(1, "floorplan: {system.unquoted_line(prefix + place + refusal.message)}")
}

// std/cli says that an option's - is for input or output, but a plan is only read.
fn print_help(lines: [LogLine]) -> u8 {
  for line in lines {
    Console.print("{line}".replace(" input or output", " input"))
  }

  0
}

fn main() -> u8 {
  options = cli.read<Options>("floorplan", prints_help: false) catch e {
    return if e.reason is :help { print_help(e.help) } else { cli.report(e) }
  }

  run(options) catch failure {
    return match failure {
      cli.Error(error) => cli.report(error)
      Refusal(refusal) => refuse("", refusal)
      OldPlanMistake(mistake) => {
        name: Text = if options.existing?.file() is some(file) {
          file.text()
        } else {
          "standard input"
        }

        refuse("{name}: ", mistake.refusal)
      }
      io.Error(error) => io.report(2, "floorplan: {error}")
    }
  }

  0
}
