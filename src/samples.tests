// Plans for the other modules' tests.
import ./geometry { Rect, Span }
import ./plans { Plan }
import ./reading

pub fn rect(west: Int, north: Int, east: Int, south: Int) -> Rect {
  Rect { x: Span { low: west, high: east }, y: Span { low: north, high: south } }
}

// A plan that has a 4 m by 3 m Hall, and then these lines, from line 3.
pub fn hall_with(lines: [Str]) -> Plan {
  reading.read_plan("walls outside 300mm inside 100mm\nroom Hall 4m x 3m\n{lines.join("\n")}")
}
