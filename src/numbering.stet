// Puts each item's number on the sheet, after all the other text has its place.
import ./geometry { Rect }
import ./layouts { Layout }
import ./lettering { Label }
import ./lines { Line }
import ./notes { Board, Note }
import ./number_spots { Surroundings }
import ./openings
import ./remodels { Remodel }
import ./scales { Scale }
import ./walls
import ./work_list { Item }

const longest_pointer = 20_000
const text_margin = 200

// Each says its own item's number, in text of 1.5 mm or more, on a pointer of 20 mm or less.
pub spec fn are_for(numbers: [Note?], items: [Item]) -> Bool {
  numbers.size == items.size and every i, number in numbers {
    if number is some(note) {
      note.says(items[i].numeral()) and note.lines[0].font_size >= 1500 and has_short_pointer(note)
    }
  }
}

spec fn has_short_pointer(note: Note) -> Bool {
  if note.pointer is some(Line { from, to }) {
    (to.x - from.x) * (to.x - from.x) + (to.y - from.y) * (to.y - from.y) <= 20_000 * 20_000
  }
}

spec fn avoids(note: Note, rect: Rect) -> Bool {
  not rect.overlaps(note.patch) and if note.pointer is some(pointer) { pointer.is_clear_of(rect) }
}

// No number is on one of these labels or lines, and no number's pointer runs through a label.
pub spec fn keep_off(numbers: [Note?], labels: [Label], strokes: [Line]) -> Bool {
  every number in numbers {
    if number is some(note) {
      note.is_clear_of(strokes) and every label in labels {
        (every line in note.lines { line.is_clear_of(label) })
          and if note.pointer is some(pointer) { pointer.misses_text(label) }
      }
    }
  }
}

pub spec fn avoid_each_other(numbers: [Note?]) -> Bool {
  every later in 0..numbers.size {
    every earlier in 0..later {
      if numbers[earlier] is some(a) and numbers[later] is some(b) {
        avoids(a, b.patch) and avoids(b, a.patch)
      }
    }
  }
}

// There's a note for each item, or none if its number found no place.
pub fn place(
  remodel: Remodel,
  items: [Item],
  layout: Layout,
  inside: Board,
  scale: Scale,
) -> List<Note?> {
  claim are_for(result, items) and avoid_each_other(result)
  claim keep_off(result, inside.labels() + layout.labels(), inside.strokes)

  ink = walls.join(remodel.proposed.uncut()).pieces
    + remodel.removed
    + openings.swept_squares(remodel.proposed.cuts)
  place_among(items, scale, Surroundings {
    area: layout.bounds,
    texts: (inside.labels() + layout.labels()).map(label => label.bounds().grown(_ => text_margin)),
    rows: layout.tiers.map(tier => Rect.around(tier.boxes(scale))),
    strokes: inside.strokes,
    ink: ink.map(rect => scale.rect(rect)),
  })
}

fn place_among(items: [Item], scale: Scale, take around: Surroundings) -> List<Note?> {
  claim are_for(result, items) and avoid_each_other(result)
  claim every number in result {
    if number is some(note) {
      note.is_clear_of((old around).strokes)
        and every text in (old around).texts { avoids(note, text) }
    }
  }

  works = items.map(item => scale.rect(item.work.ground()))
  var numbers = List<Note?>()
  for i, item in items {
    invariant every number in numbers {
      if number is some(note) {
        around.texts.has(note.patch)
          and if note.pointer is some(pointer) { around.strokes.has(pointer) }
      }
    }

    if number_spots.find(item.numeral(), works[i], works, around) is some(note)
        and is_clear(note, around) {
      around.texts.push(note.patch)
      if note.pointer is some(pointer) { around.strokes.push(pointer) }
      numbers.push(note)
    } else {
      numbers.push(none)
    }
  }

  numbers
}

fn is_clear(note: Note, around: Surroundings) -> Bool {
  claim if result {
    has_short_pointer(note)
      and note.is_clear_of(around.strokes)
      and every text in around.texts { avoids(note, text) }
  }

  if not around.area.holds(note.patch) { return false }
  if around.texts.any(text => text.overlaps(note.patch)) { return false }
  if around.strokes.any(stroke => stroke.crosses(note.patch)) { return false }
  pointer = note.pointer else return true
  (east, south) = (pointer.to.x - pointer.from.x, pointer.to.y - pointer.from.y)
  east * east + south * south <= longest_pointer * longest_pointer
    and not around.texts.any(text => pointer.crosses(text))
}
