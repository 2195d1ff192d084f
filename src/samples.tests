// Plans for the other modules' tests.
import random
import ./buildings { Building }
import ./drawing { Drawing }
import ./geometry { Rect, Side, Span }
import ./lengths { Units }
import ./plans { Corner, Plan }
import ./reading
import ./remodels { Remodel }
import ./rounding { Precision }
import ./ruler { Printout, Rule, read_svg }
import ./sheets { Orientation, Paper, Sheet }

pub fn rect(west: Int, north: Int, east: Int, south: Int) -> Rect {
  Rect { x: Span { low: west, high: east }, y: Span { low: north, high: south } }
}

// A plan that has a 4 m by 3 m Hall, and then these lines, from line 3.
pub fn hall_with(lines: [Str]) -> Plan {
  reading.read_plan("walls outside 300mm inside 100mm\nroom Hall 4m x 3m\n{lines.join("\n")}")
}

pub fn compared(old_plan: Plan, plan: Plan) -> Remodel {
  remodels.compare(old_plan, plan, buildings.build(plan))
}

pub fn either_way(paper: Paper) -> List<Sheet> {
  Orientation.all.map(orientation => Sheet { paper, orientation })
}

// A crowded house's figures may not fit this paper at any scale, and then it goes on the largest.
pub fn drawn_on(
  plan: Plan,
  paper: Paper,
  old_plan: Plan? = none,
  precision: Precision = :exact,
) -> Drawing {
  drawing.draw(plan, either_way(paper), old_plan, precision) catch _ {
    drawing.draw(plan, either_way(:arch_e), old_plan, precision)
  }
}

// That sheet as it's read back, and a rule for the scale that it states.
pub fn printed(
  plan: Plan,
  paper: Paper,
  old_plan: Plan? = none,
  precision: Precision = :exact,
) -> (Printout, Rule) {
  sheet = read_svg(drawn_on(plan, paper, old_plan, precision).svg())
  (sheet, Rule { units: plan.units, ratio: sheet.stated_ratio() })
}

// A rambling house with wings, yards and crowded openings.
pub fn random_plan(seed: u32, units: Units) -> Plan { reading.read_plan(grow(seed, units).text) }

pub fn random_building(seed: u32, units: Units) -> Building {
  buildings.build(random_plan(seed, units))
}

// Every plan that was tried on the way to that house, whether or not it was accepted.
pub fn random_attempts(seed: u32, units: Units) -> List<Plan> { grow(seed, units).attempts }

// An old plan and a new one. One of them is the other with some of its lines changed, left out or
// added.
pub fn random_remodel(seed: u32, units: Units) -> (Plan, Plan) {
  var grower = grow(seed, units)
  original = copy grower.text
  lines = original.lines()
  var tries = lines[2..].map(line => grower.altered(line))
  for _ in 0..8 { tries.push(grower.any_opening()) }
  tries.push(grower.any_room())

  var text = "{lines[0]}\n{lines[1]}\n"
  for line in tries {
    _ = buildings.build(reading.read_plan(text + line)) catch _ { continue }
    text += "{line}\n"
  }

  name = grower.any_name()
  corner = Corner.all[grower.rng.below(4)]
  fixed = if text.contains("room {name} ") { "fixed {corner.name} of {name}" } else { "" }
  (first, second) = (reading.read_plan(original + fixed), reading.read_plan(text + fixed))
  if grower.rng.below(2) == 0 { (first, second) } else { (second, first) }
}

fn Grower.altered(edit self, line: Str) -> Text {
  match @rng.below(10) {
    0 => ""
    1 => line.replace("window", "door").replace("opening", "window")
    2 | 3 => line.replace("swing out", "").replace("hinge west", "hinge east")
    4 => line.replace("centered", "{@length(0, 600)} from west")
    5 if line.cut_text(" x ") is (start, some(rest)) =>
      "room {start.words().list()[1]} {@length(600, 1600)} x {rest}"
    6 | 7 if line.cut_text(" hinge ") is (start, some(rest)) => "{start} {rest.cut(' ').1 else ""}"
    else => line
  }
}

// Half of the houses have odd sizes. The others are snug: they're small and lie on a coarse grid,
// so that their walls and openings often line up exactly, or miss by one grain.
type Grower {
  rng: random.Rng,
  units: Units,
  is_snug: Bool,
  text: Text = "",
  room_count: Int = 1,
  attempts: List<Plan> = [],
}

// Adds a few lines at a time, leaving out those that are refused.
fn grow(seed: u32, units: Units) -> Grower {
  var rng = random.new(seed)
  is_snug = rng.below(2) == 0
  var grower = Grower { rng, units, is_snug }
  grower.text = "walls outside {grower.length(150, 400)} inside {grower.length(70, 250)}\n"
    + "room R0 {grower.size()}\n"
  for _ in 0..grower.rng.below(if is_snug { 30 } else { 14 }) {
    if grower.add_if_accepted(grower.any_room()) { grower.room_count += 1 }
  }

  for _ in 0..grower.rng.below(10) { _ = grower.add_if_accepted(grower.any_wall()) }
  for _ in 0..grower.rng.below(50) { _ = grower.add_if_accepted(grower.any_opening()) }
  grower
}

fn Grower.add_if_accepted(edit self, lines: Str) -> Bool {
  // The same wall may come up twice, which is the only mistake that reading should find.
  plan = reading.read_plan(@text + lines) catch refused {
    if refused.message != "that wall already has a thickness" { panic("{refused.message}") }
    return false
  }

  @attempts.push(plan)
  _ = buildings.build(plan) catch _ { return false }
  @text += "{lines}\n"
  true
}

fn Grower.any_room(edit self) -> Text {
  side = @any_side()
  name = "R{@room_count}"
  neighbor = @any_name()
  room = "room {name} {@size()} {side.name} of {neighbor} {@position(side)}"
  match @rng.below(8) {
    0 => "{room}\nwall between {name} and {neighbor} none"
    1 => "{room}\nwall between {name} and {neighbor} {@length(50, 900)}"
    2 => "{room}\nwall {@any_side().name} of {name} {@length(50, 600)}"
    else => room
  }
}

// A thickness for any wall, which may well not be there.
fn Grower.any_wall(edit self) -> Text {
  first = @any_name()
  second = @any_name()
  if first == second or @rng.below(2) == 0 {
    "wall {@any_side().name} of {first} {@length(50, 600)}"
  } else {
    "wall between {first} and {second} {@length(50, 900)}"
  }
}

fn Grower.any_opening(edit self) -> Text {
  side = @any_side()
  width = @length(200, if @is_snug { 700 } else { 1200 })
  rest = "O{@attempts.size} {width} {side.name} of {@any_name()} {@position(side)}"
  hinge = ["", "", "hinge {side.ends()[0].name}", "hinge {side.ends()[1].name}"][@rng.below(4)]
  match @rng.below(6) {
    0 => "door {rest} {hinge}"
    1 => "door {rest} {hinge} swing out"
    2 => "opening {rest}"
    else => "window {rest}"
  }
}

fn Grower.any_side(edit self) -> Side { Side.all[@rng.below(4)] }
fn Grower.any_name(edit self) -> Text { "R{@rng.below(@room_count)}" }

fn Grower.position(edit self, side: Side) -> Text {
  end = side.ends()[@rng.below(2)]
  match @rng.below(9) {
    0 | 1 => "centered"
    2 | 3 => "flush {end.name}"
    4 => "-{@length(0, 1000)} from {end.name}"
    else => "{@length(0, if @is_snug { 800 } else { 3000 })} from {end.name}"
  }
}

fn Grower.size(edit self) -> Text {
  (low, high) = if @is_snug { (200, 1600) } else { (600, 6000) }
  "{@length(low, high)} x {@length(low, high)}"
}

fn Grower.length(edit self, low: Int, high: Int) -> Text {
  var grains = low + @rng.below(high - low)
  if @is_snug {
    grains = max(grains / 100, 1) * 100
    if @rng.below(10) == 0 { grains += 2 * @rng.below(2) - 1 }
  }

  @units.as_typed(grains)
}
