// Draws the text inside the house, and the lines that go with it.
import markup
import ./lines { Line }
import ./notes { Board, Note }
import ./place_lines { PlaceLine }
import ./svg { Ink, Pen }

pub fn places(place_lines: [PlaceLine?]) -> Html {
  Html.join(place_lines.filter_map(place => place).map(place => svg.group("place", [
    strokes(:fine, [place.line(), place.extension()]),
    strokes(:fine_tick, place.ticks()),
  ])))
}

pub fn labels(board: Board) -> Html {
  var parts = List<Html>()
  for note in board.notes {
    ink: Ink = if note.pointer is none { :black } else { :blue }
    for line in note.lines { parts.push(svg.text(ink, line)) }
    if note.pointer is some(pointer) { parts.push(strokes(:pointer, [pointer])) }
  }

  svg.group("labels", parts)
}

pub fn numbers(circled: [Note?]) -> Html {
  Html.join(circled.filter_map(note => note).map(note => svg.group("number", [
    strokes(:dimension, [note.pointer].filter_map(pointer => pointer)),
    svg.ring(note.patch.center(), note.radius()),
    svg.text(:black, note.lines[0]),
  ])))
}

fn strokes(pen: Pen, lines: [Line]) -> Html {
  svg.polylines(pen, lines.map(line => [line.from, line.to]))
}
