// Plans for the other modules' tests.
import random
import ./geometry { Rect, Side, Span }
import ./houses { House }
import ./lengths { Units }
import ./openings { Cut }
import ./plans { Plan }
import ./reading

pub fn rect(west: Int, north: Int, east: Int, south: Int) -> Rect {
  Rect { x: Span { low: west, high: east }, y: Span { low: north, high: south } }
}

// A plan that has a 4 m by 3 m Hall, and then these lines, from line 3.
pub fn hall_with(lines: [Str]) -> Plan {
  reading.read_plan("walls outside 300mm inside 100mm\nroom Hall 4m x 3m\n{lines.join("\n")}")
}

pub data Sample { plan: Plan, house: House, cuts: List<Cut> }

pub fn built(take plan: Plan) -> Sample {
  house = houses.build(plan)
  cuts = openings.cut_all(plan, house)
  Sample { plan, house, cuts }
}

// A rambling house with odd sizes, wings, yards and crowded openings. It's grown a few lines at a
// time, leaving out those that are refused.
pub fn random_house(seed: u32, units: Units) -> Sample {
  var rng = random.new(seed)
  var text = "walls outside {any_length(edit rng, units, 150, 400)}"
    + " inside {any_length(edit rng, units, 70, 150)}\nroom R0 {any_size(edit rng, units)}\n"
  var room_count = 1
  for _ in 0..rng.below(14) {
    if add_if_accepted(edit text, any_room(edit rng, units, room_count)) { room_count += 1 }
  }

  for _ in 0..rng.below(50) {
    _ = add_if_accepted(edit text, any_opening(edit rng, units, room_count))
  }

  built(reading.read_plan(text))
}

fn add_if_accepted(edit text: Text, lines: Str) -> Bool {
  plan = reading.read_plan(text + lines)
  _ = built(plan) catch _ { return false }
  text += "{lines}\n"
  true
}

fn any_room(edit rng: random.Rng, units: Units, number: Int) -> Text {
  side = Side.all[rng.below(4)]
  neighbor = "R{rng.below(number)}"
  room = "room R{number} {any_size(edit rng, units)} {side.name} of {neighbor} "
    + any_position(edit rng, units, side)
  match rng.below(8) {
    0 => "{room}\nwall between R{number} and {neighbor} none"
    1 => "{room}\nwall between R{number} and {neighbor} {any_length(edit rng, units, 50, 900)}"
    2 => "{room}\nwall {Side.all[rng.below(4)].name} of R{number} {any_length(edit rng, units, 50, 600)}"
    else => room
  }
}

fn any_opening(edit rng: random.Rng, units: Units, room_count: Int) -> Text {
  side = Side.all[rng.below(4)]
  rest = "O {any_length(edit rng, units, 200, 1200)} {side.name} of R{rng.below(room_count)} "
    + any_position(edit rng, units, side)
  match rng.below(6) {
    0 => "door {rest}"
    1 => "door {rest} swing out"
    2 => "opening {rest}"
    else => "window {rest}"
  }
}

fn any_position(edit rng: random.Rng, units: Units, side: Side) -> Text {
  end = side.ends()[rng.below(2)]
  match rng.below(4) {
    0 => "centered"
    1 => "flush {end.name}"
    else => "{any_length(edit rng, units, 0, 3000)} from {end.name}"
  }
}

fn any_size(edit rng: random.Rng, units: Units) -> Text {
  "{any_length(edit rng, units, 600, 6000)} x {any_length(edit rng, units, 600, 6000)}"
}

fn any_length(edit rng: random.Rng, units: Units, low: Int, high: Int) -> Text {
  units.phrase(low + rng.below(high - low)).replace(" mm", "mm")
}
