// Turns a plan's text into a Plan. README.md describes the format.
import unicode
import ./geometry { Side }
import ./lengths { Length, Units }
import ./plans {
  Beside, Corner, Extent, Fixed, Hanging, Kind, Opening, Plan, Position, Refusal, Room, Thickness,
  Wall, Walls,
}
import ./words { Words }

// What the lines so far have said.
type Draft {
  title: Text? = none,
  units: Units? = none,
  usual_walls: Walls? = none,
  exceptions: Map<Wall, Thickness> = Map(),
  rooms: List<Room> = [],
  rooms_by_name: Map<Text, Size> = Map(),
  openings: List<Opening> = [],
  fixed: Fixed? = none,
}

pub fn read_plan(text: Str) -> Plan {
  var draft = Draft {}
  plain = straighten_quotes(text.trim_prefix("\u{feff}")).replace("\r\n", "\n")
  for index, line in unicode.split_where(plain, is_line_break) {
    var words = Words(index + 1, line)
    if words.is_at_end() { continue }
    draft.read_statement(edit words)
    if not words.is_at_end() { fail words.expected("the end of the line") }
  }

  if draft.rooms.is_empty() {
    fail Refusal { line: none, message: "the plan has no rooms" }
  }

  usual = draft.usual_walls else fail Refusal {
    line: none,
    message: "the plan needs its wall thicknesses, as in `walls outside 300mm inside 100mm`",
  }

  Plan {
    title: draft.title else "Floor plan",
    units: draft.units else panic("a room's size sets the units"),
    walls: Walls { ..usual, exceptions: draft.exceptions },
    rooms: draft.rooms,
    openings: draft.openings,
    fixed: draft.fixed else Fixed { line: draft.rooms[0].line, room: 0, corner: :northwest },
  }
}

// A length by itself, written in any way that a plan could have it.
pub fn read_lone_length(text: Str) -> (Length, Units) {
  lengths.parse(unicode.words(straighten_quotes(text)).join(" "))
}

// Text that's pasted from a word processor or a notes app can have any of these.
fn is_line_break(char: Char) -> Bool {
  char is '\n' | '\r' | '\u{b}' | '\u{c}' | '\u{85}' | '\u{2028}' | '\u{2029}'
}

// Many editors curl the quotes that mark names, feet and inches.
fn straighten_quotes(text: Str) -> Text {
  text
    .replace("“", "\"")
    .replace("”", "\"")
    .replace("\u{2033}", "\"")
    .replace("’", "'")
    .replace("′", "'")
}

fn Draft.read_statement(edit self, edit words: Words) {
  keyword = words.next("a keyword")
  match keyword.lower_ascii() {
    "title" => @read_title(edit words)
    "walls" => @read_usual_walls(edit words)
    "wall" => @read_wall(edit words)
    "room" => @read_room(edit words)
    "door" => @read_opening(edit words, :door(Hanging { hinge: none, swings_in: true }))
    "window" => @read_opening(edit words, :window)
    "opening" => @read_opening(edit words, :doorless)
    "fixed" => @read_fixed(edit words)
    else => fail words.refusal(
      "a line begins with title, walls, wall, room, door, window, opening or fixed, not `{keyword}`"
    )
  }
}

fn Draft.read_title(edit self, edit words: Words) {
  if @title is not none { fail words.refusal("the plan already has a title") }
  words.begin_title()
  var title = words.name()
  while not words.is_at_end() { title += " {words.name()}" }
  @title = title
}

fn Draft.read_usual_walls(edit self, edit words: Words) {
  if @usual_walls is not none { fail words.refusal("the plan already has a `walls` line") }
  words.demand("outside")
  outside = @read_extent(edit words)
  words.demand("inside")
  inside = @read_extent(edit words)
  @usual_walls = Walls { outside, inside }
}

fn Draft.read_wall(edit self, edit words: Words) {
  wall = if words.accept("between") {
    first = @read_room_name(edit words)
    words.demand("and")
    second = @read_room_name(edit words)
    if first == second {
      fail words.refusal("a wall goes between two different rooms")
    }

    Wall.between(first, second)
  } else {
    side = read_side(edit words)
    words.demand("of")
    Wall.outer(@read_room_name(edit words), side)
  }

  if @exceptions.has(wall) { fail words.refusal("that wall already has a thickness") }
  is_absent = wall is :shared(_, _) and words.accept("none")
  thickness: Thickness = if is_absent { 0 } else { @read_extent(edit words) }
  @exceptions[wall] = thickness
}

fn Draft.read_room(edit self, edit words: Words) {
  name = words.name()
  key = unicode.name_key(name)
  if @rooms_by_name.has(key) {
    fail words.refusal("there's already a room called \"{name}\"")
  }

  width = @read_extent(edit words)
  if not words.accept("×") { words.demand("x") }
  depth = @read_extent(edit words)
  if @rooms.first() is some(first) and words.is_at_end() {
    fail words.refusal("room \"{name}\" needs a place, such as `east of \"{first.name}\"`")
  }

  beside: Beside? = if words.is_at_end() { none } else { @read_beside(edit words) }
  @rooms_by_name[key] = @rooms.size
  @rooms.push(Room { line: words.line, name, width, depth, beside })
}

fn Draft.read_beside(edit self, edit words: Words) -> Beside {
  side = read_side(edit words)
  words.demand("of")
  room = @read_room_name(edit words)
  flush = Position.from(side.ends()[0], 0)
  position = if words.is_at_end() { flush } else { @read_position(edit words, side) }
  Beside { room, side, position }
}

fn Draft.read_opening(edit self, edit words: Words, take kind: Kind<Hanging>) {
  name = words.name()
  width = @read_extent(edit words)
  side = read_side(edit words)
  words.demand("of")
  room = @read_room_name(edit words)
  position = @read_position(edit words, side)
  if edit kind is :door(hanging) { read_hanging(edit words, side, edit hanging) }
  @openings.push(Opening { line: words.line, name, kind, width, room, side, position })
}

fn read_hanging(edit words: Words, wall: Side, edit hanging: Hanging) {
  if words.accept("hinge") { hanging.hinge = read_end(edit words, wall) }
  if words.accept("swing") {
    hanging.swings_in = words.accept("in")
    if not hanging.swings_in and not words.accept("out") { fail words.expected("`in` or `out`") }
  }
}

fn Draft.read_fixed(edit self, edit words: Words) {
  if @fixed is not none { fail words.refusal("the plan already has a `fixed` line") }
  corner = read_corner(edit words)
  words.demand("of")
  @fixed = Fixed { line: words.line, room: @read_room_name(edit words), corner }
}

fn read_corner(edit words: Words) -> Corner {
  for corner in Corner.all {
    if words.accept(corner.name) { return corner }
  }

  fail words.expected("northwest, northeast, southeast or southwest")
}

fn Draft.read_position(edit self, edit words: Words, wall: Side) -> Position {
  if words.is_at_end() {
    fail words.expected("`centered`, `flush` or a distance from one end")
  }

  if words.accept("centered") or words.accept("centred") { return :centered }
  if words.accept("flush") { return :from(read_end(edit words, wall), 0) }
  distance = @read_length(edit words)
  words.demand("from")
  :from(read_end(edit words, wall), distance)
}

fn read_side(edit words: Words) -> Side {
  for side in Side.all {
    if words.accept(side.name) { return side }
  }

  fail words.expected("north, east, south or west")
}

// Reads one of the two ends of a wall.
fn read_end(edit words: Words, wall: Side) -> Side {
  end = read_side(edit words)
  if end.along == wall.along {
    fail words.refusal("the {wall.name} wall has no {end.name} end")
  }

  end
}

fn Draft.read_room_name(self, edit words: Words) -> Size {
  name = words.name()
  @rooms_by_name.get(unicode.name_key(name))
    else fail words.refusal("no room called \"{name}\" is listed above this line")
}

fn Draft.read_extent(edit self, edit words: Words) -> Extent {
  Extent.of(@read_length(edit words)) else fail words.refusal("a size has to be more than zero")
}

// The first length settles the plan's units, since converting the others would round them.
fn Draft.read_length(edit self, edit words: Words) -> Length {
  var text = words.next("a length")

  // Feet, inches and a fraction may be separate words. Nothing else that starts with a digit can
  // follow a length.
  while words.peek().get(0) is some('0'..='9') { text += " {words.next("a length")}" }

  (length, units) = lengths.parse(text) catch problem {
    fail words.refusal("`{text}` {problem.message}")
  }

  if @units is some(earlier) and earlier != units {
    fail words.refusal("`{text}` is {units.name}, but the lengths before it are {earlier.name}")
  }

  @units = units
  length
}
