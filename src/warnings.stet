// Finds the rooms and openings whose text had to stay too small to read.
import ./notes { Board }
import ./plans { Plan }

// `line` is the line of the plan that lists it.
pub data Warning { line: Int, keyword: Text, name: Text }

// There's one for each room or opening, however many of its figures are small.
pub fn hard_to_read(plan: Plan, board: Board) -> List<Warning> {
  (rooms, openings) = (plan.rooms.size, plan.openings.size)
  var found = List<Warning>()
  for i, room in plan.rooms {
    if not board.notes[i].is_legible() {
      found.push(Warning { line: room.line, keyword: "room", name: room.name })
    }
  }

  for i, opening in plan.openings {
    if not board.notes[rooms + i].is_legible()
        or not board.notes[rooms + openings + i].is_legible() {
      found.push(Warning {
        line: opening.line,
        keyword: opening.kind.keyword(),
        name: opening.name,
      })
    }
  }

  found
}

pub fn Warning.message(self) -> Text {
  "line {@line}: the text for {@keyword} \"{@name}\" is hard to read, so try larger paper"
}
