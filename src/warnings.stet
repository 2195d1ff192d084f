// Finds the rooms and openings whose text had to stay too small to read, and the numbers that had
// to be left off.
import ./lengths { Units }
import ./notes { Board, Note }
import ./plans { Plan }
import ./work_list { Item }

// `line` is the line of the plan that lists it.
pub data Warning { line: Int, keyword: Text, name: Text }

spec fn has_small_text(note: Note) -> Bool {
  any line in note.lines { line.font_size < 1500 }
}

spec fn is_for(board: Board, plan: Plan) -> Bool {
  board.room_count == plan.rooms.size and board.opening_count == plan.openings.size
}

// The board has only the rooms' and the openings' notes, and one with text under 1.5 mm is named.
pub spec fn name_all_small_text(warnings: [Warning], plan: Plan, board: Board) -> Bool {
  is_for(board, plan)
    and (every i, room in plan.rooms {
      if has_small_text(board.note(:room(i))) { names(warnings, room.line, room.name) }
    })
    and every i, opening in plan.openings {
      if has_small_text(board.note(:width(i))) or has_small_text(board.note(:place(i))) {
        names(warnings, opening.line, opening.name)
      }
    }
}

spec fn names(warnings: [Warning], line: Int, name: Str) -> Bool {
  any warning in warnings { warning.line == line and warning.name == name }
}

// There's one for each room or opening, however many of its figures are small.
pub fn hard_to_read(plan: Plan, board: Board) -> List<Warning> {
  claim if is_for(board, plan) { name_all_small_text(result, plan, board) }

  claim if every note in board.notes { not has_small_text(note) } { result.is_empty() }

  var found = List<Warning>()
  for i, room in plan.rooms {
    if not board.note(:room(i)).is_legible() {
      found.push(Warning { line: room.line, keyword: "room", name: room.name })
    }
  }

  for i, opening in plan.openings {
    if not board.note(:width(i)).is_legible() or not board.note(:place(i)).is_legible() {
      found.push(Warning {
        line: opening.line,
        keyword: opening.kind.keyword(),
        name: opening.name,
      })
    }
  }

  found
}

pub fn Warning.message(self) -> Text {
  "line {@line}: the text for {@keyword} \"{@name}\" is hard to read, so try larger paper"
}

pub fn left_off(items: [Item], numbers: [Note?]) -> List<Item> {
  proved require numbers.size == items.size
  claim every i, item in items { numbers[i] is not none or result.has(item) }
  claim if every number in numbers { number is not none } { result.is_empty() }

  var found = List<Item>()
  for i, item in items {
    if numbers[i] is none { found.push(item) }
  }

  found
}

pub fn left_off_message(item: Item, units: Units) -> Text {
  "there's no place on the sheet for number {item.numeral()} ({item.work.wording(units)}), so try larger paper"
}
