// What the homeowner listed, before anything is put in its place.
import ./geometry { Axis, Side, Span }
import ./lengths { Length, Units }

pub type Extent = Length where it > 0
pub type Thickness = Length where it >= 0  // With 0, there's no wall.

// A room is referred to by its index in `rooms`.
pub data Plan {
  title: Text,
  units: Units,
  walls: Walls,
  rooms: List<Room>,
  openings: List<Opening>,
  fixed: Fixed,
}

// The inside corner that a remodel doesn't move. Without a line of its own, `line` is its room's.
pub data Fixed { line: Int, room: Size, corner: Corner }

pub table Corner | side: Side | end: Side {
  northwest      | :north     | :west
  northeast      | :north     | :east
  southeast      | :south     | :east
  southwest      | :south     | :west
}

// The sizes are inside ones. Only the first room isn't beside another.
pub data Room { line: Int, name: Text, width: Extent, depth: Extent, beside: Beside? }

pub data Beside { room: Size, side: Side, position: Position }

pub fn Room.extent(self, axis: Axis) -> Extent {
  if axis == :x { @width } else { @depth }
}

pub data Opening {
  line: Int,
  name: Text,
  kind: Kind<Hanging>,
  width: Extent,
  room: Size,
  side: Side,
  position: Position,
}

// `Door` is what's known of a door: how it was asked to hang, or later where it swings.
pub type Kind<Door> = door(Door) | window | doorless

pub fn Kind.keyword(self) -> Str {
  match self {
    :door(_) => "door"
    :window => "window"
    :doorless => "opening"
  }
}

// With no `hinge`, a door hangs at the end that's nearer a corner.
pub data Hanging { hinge: Side?, swings_in: Bool }

// Where something sits along a wall: at a distance from one end, or in the middle.
pub type Position = from(Side, Length) | centered

pub fn Position.locate(self, width: Extent, wall: Span) -> Span {
  low = match self {
    :from(:north | :west, distance) => wall.low + distance
    :from(:south | :east, distance) => wall.high - distance - width
    :centered => wall.centered(width).low
  }

  Span { low, high: low + width }
}

pub data Walls { outside: Extent, inside: Extent, exceptions: Map<Wall, Thickness> = Map() }

pub type Wall = outer(room: Size, side: Side) | shared(earlier: Size, later: Size)

pub fn Wall.between(a: Size, b: Size) -> Wall { :shared(min(a, b), max(a, b)) }

pub fn Walls.thickness(self, wall: Wall) -> Thickness {
  if @exceptions.get(wall) is some(thickness) { return thickness }
  match wall {
    :outer(_, _) => @outside
    :shared(_, _) => @inside
  }
}

// The thinnest wall that was listed. Where no thickness is listed, as at a corner, there has to be
// at least this much.
pub fn Walls.thinnest(self) -> Extent {
  claim result <= @outside and result <= @inside
  claim every wall: Wall { @thickness(wall) == 0 or result <= @thickness(wall) }
  claim result == @outside or result == @inside or @exceptions.values().has(result)

  var least = min(@outside, @inside)
  for _, thickness in @exceptions {
    if 0 < thickness < least { least = thickness }
  }

  least
}

// Why a plan can't be drawn. There's no line if the trouble is something that the plan lacks.
pub data Refusal { line: Int?, message: Text }
