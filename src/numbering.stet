// Puts each item's number on the sheet, after all the other text has its place.
import ./geometry { Rect }
import ./layouts { Layout }
import ./notes { Board, Note }
import ./number_spots { Surroundings }
import ./openings
import ./remodels { Remodel }
import ./scales { Scale }
import ./walls
import ./work_list { Item }

const longest_pointer = 20_000
const text_margin = 200

// There's a note for each item, or none if its number found no place.
pub fn place(
  remodel: Remodel,
  items: [Item],
  layout: Layout,
  inside: Board,
  scale: Scale,
) -> List<Note?> {
  ink = walls.join(remodel.proposed.house, []).pieces
    + remodel.removed
    + openings.swept_squares(remodel.proposed.cuts)
  place_among(items, scale, Surroundings {
    area: layout.bounds,
    texts: (inside.labels() + layout.labels()).map(label => label.bounds().grown(_ => text_margin)),
    rows: layout.tiers.map(tier => Rect.around(tier.boxes(scale))),
    strokes: inside.strokes,
    ink: ink.map(rect => scale.rect(rect)),
  })
}

fn place_among(items: [Item], scale: Scale, take around: Surroundings) -> List<Note?> {
  works = items.map(item => scale.rect(item.work.ground()))
  var numbers = List<Note?>()
  for i, item in items {
    if number_spots.find(item.numeral(), works[i], works, around) is some(note)
        and is_clear(note, around) {
      around.texts.push(note.patch)
      if note.pointer is some(pointer) { around.strokes.push(pointer) }
      numbers.push(note)
    } else {
      numbers.push(none)
    }
  }

  numbers
}

fn is_clear(note: Note, around: Surroundings) -> Bool {
  if not around.area.holds(note.patch) { return false }
  if around.texts.any(text => text.overlaps(note.patch)) { return false }
  if around.strokes.any(stroke => stroke.crosses(note.patch)) { return false }
  pointer = note.pointer else return true
  (east, south) = (pointer.to.x - pointer.from.x, pointer.to.y - pointer.from.y)
  east * east + south * south <= longest_pointer * longest_pointer
    and not around.texts.any(text => pointer.crosses(text))
}
