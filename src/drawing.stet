// Takes a plan all the way to a finished sheet.
import ./buildings { Building }
import ./geometry { Rect, Side, Span }
import ./house_drawing
import ./houses
import ./label_drawing
import ./labels
import ./layouts { Fit, Layout, Survey }
import ./lengths { Units }
import ./lettering { Label }
import ./notes { Board, Note }
import ./numbering
import ./openings
import ./place_lines { PlaceLine }
import ./plans { Plan, Refusal }
import ./remodel_drawing
import ./remodels { Remodel }
import ./rounding { Precision }
import ./scales { Scale }
import ./sheets { Sheet }
import ./svg
import ./tier_drawing
import ./title_block
import ./warnings { Warning }
import ./work_list { Item }

// What a sheet shows: a house by itself, or the work that turns an old house into it.
type Subject = alone(Building) | remodel(Remodel)

fn Subject.building(self) -> read Building {
  match self {
    :alone(building) => building
    :remodel(remodel) => remodel.proposed
  }
}

fn Subject.survey(self, units: Units, precision: Precision) -> Survey {
  match self {
    :alone(building) => layouts.survey(units, building, precision)
    :remodel(remodel) =>
      layouts.survey(units, remodel.proposed, precision, remodel.existing.house.bounds())
  }
}

// All that goes on the sheet. The subject is in grains, and the rest is on paper.
pub type Drawing {
  title: Text,
  subject: Subject,
  precision: Precision,
  pub readonly fit: Fit,
  layout: Layout,
  places: List<PlaceLine?>,
  inside: Board,
  numbers: List<Note?>,
  page: Rect,
  pub readonly warnings: List<Warning>,
  pub readonly left_off: List<Item>,
}

// With an old plan, it draws the remodel. The numbers in these comments are those of the rules in
// NOTES.md.
pub fn draw(
  plan: Plan,
  choices: [Sheet],
  old_plan: Plan? = none,
  precision: Precision = :exact,
) -> Drawing {
  // 1. Each side has three rows. Each span has its figure, and they add up to the overall length.
  // The first row marks the outside openings. Each figure is a multiple of the step, and less than
  // a step from its span's length. The overall length is the nearest multiple.
  claim if succeeds {
    Building { house, cuts } = result.subject.building()
    result.layout.tiers.size == 12 and every i, tier in result.layout.tiers {
      whole = house.bounds().span(tier.row.side.along)
      tier.row.side == Side.all[i / 3]
        and tier.row.runs_along(whole)
        and tier.figures.are_for(tier.row.spans, result.fit.scale, precision.step())
        and tier.figures.total() == rounding.nearest(whole.high - whole.low, precision.step())
        and if i % 3 == 0 { tier.row.marks_openings(cuts, whole) }
    }
  }

  // 2. The scale is standard, and at it everything is inside the margins of a sheet that was
  //    offered.
  claim if succeeds {
    survey = result.subject.survey(plan.units, precision)
    result.fit.scale.units == plan.units
      and scales.standard_ratios(plan.units).has(result.fit.scale.ratio)
      and choices.has(result.fit.sheet)
      and result.layout == survey.lay_out(result.fit.scale)
      and result.fit.sheet.frames(result.page, result.layout.bounds)
  }

  // At any larger standard scale, none of those sheets has room.
  claim if succeeds {
    survey = result.subject.survey(plan.units, precision)
    every ratio in scales.standard_ratios(plan.units) {
      every sheet in choices {
        if ratio < result.fit.scale.ratio {
          not sheet.has_room_for(survey.lay_out(Scale { units: plan.units, ratio }).bounds)
        }
      }
    }
  }

  // 3. Every opening is cut, and none runs past the end of its wall on either face.
  claim if succeeds {
    Building { house, cuts } = result.subject.building()
    cuts.size == plan.openings.size and every i, opening in plan.openings {
      wall = Span { low: 0, high: plan.rooms[opening.room].extent(opening.side.along) }
      not openings.runs_past_end(opening, wall)
        and cuts[i].is_as_listed(opening, house)
        and cuts[i].comes_out(house)
    }
  }

  // 4. Every room has its listed size. That no two overlap is true of any House.
  claim if succeeds {
    house = result.subject.building().house
    house.rooms.size == plan.rooms.size and every i, room in house.rooms {
      room.floor.x.high - room.floor.x.low == plan.rooms[i].width
        and room.floor.y.high - room.floor.y.low == plan.rooms[i].depth
    }
  }

  // 5. Inside the house, no label is on top of another, has shrunk to nothing, or has a pointer or
  // a place's line through it.
  claim if succeeds {
    inside = result.inside.labels()
    lettering.are_apart(inside) and every label in inside {
      label.font_size > 0 and every stroke in result.inside.strokes { stroke.misses_text(label) }
    }
  }

  // Each room has its label, and each inside opening has figures that say its width and its place.
  claim if succeeds {
    Building { house, cuts } = result.subject.building()
    result.inside.room_count == house.rooms.size
      and result.inside.opening_count == cuts.size
      and (every i in 0..house.rooms.size { result.inside.note(:room(i)).lines.size > 0 })
      and every stroke in place_lines.strokes(result.places) { result.inside.strokes.has(stroke) }
  }

  claim if succeeds {
    every i, cut in result.subject.building().cuts {
      cut.is_outside
        or result.inside.note(:width(i)).says(result.fit.scale.units.figure(cut.span().length()))
    }
  }

  claim if succeeds {
    every i, place in result.places {
      if place is some(line) {
        result.inside.note(:place(i)).says(result.fit.scale.units.figure(line.stretch.length()))
      }
    }
  }

  // Outside the house, each figure has a place in its row.
  claim if succeeds {
    every tier in result.layout.tiers { tier.figures.have_places() }
  }

  // 6. Each room has its listed walls, and no opening cuts into a room or another opening.
  claim if succeeds {
    Building { house, cuts } = result.subject.building()
    house.has_listed_walls(plan) and openings.are_clear(cuts, house)
  }

  // Nor does an opening take away the wall of a room beside it.
  claim if succeeds {
    Building { house, cuts } = result.subject.building()
    every cut in cuts { cut.spares_rooms_beside(house, plan.walls.thinnest()) }
  }

  // 7. No door swings through a wall.
  claim if succeeds {
    Building { house, cuts } = result.subject.building()
    every cut in cuts { cut.can_open(house) }
  }

  // 8. Each inside opening's place is measured to the nearer real corner.
  claim if succeeds {
    place_lines.are_for(result.places, result.subject.building(), result.fit.scale)
  }

  // Its figure never stands, without a pointer, across another place's line from its own.
  claim if succeeds {
    every i, cut in result.subject.building().cuts {
      if result.places[i] is some(line) {
        note = result.inside.note(:place(i))
        labels.is_plainly_for(note, line, cut, result.places, result.fit.scale)
      }
    }
  }

  // 9. No label is under 1.5 mm without a warning that names its room or opening.
  claim if succeeds {
    warnings.name_all_small_text(result.warnings, plan, result.inside)
  }

  // 10 and 11 are true of any Remodel, and `compare` claims what 11 says of doors.
  claim if succeeds { (result.subject is :remodel(_)) == (old_plan is not none) }

  // 12. Every item has its number on the sheet, clear of all other text, or else a warning.
  claim if succeeds and result.subject is :remodel(work) {
    numbering.are_for(result.numbers, work_list.items(work))
      and every i, item in work_list.items(work) {
        result.numbers[i] is not none or result.left_off.has(item)
      }
  }

  claim if succeeds {
    numbering.avoid_each_other(result.numbers)
      and numbering.keep_off(
        result.numbers,
        result.inside.labels() + result.layout.labels(),
        result.inside.strokes,
      )
  }

  // A plan is only refused for its rooms, its openings, its size, a label that has no space, or
  // an old plan that it can't be compared with.
  claim if fails {
    houses.build failed _
      or openings.cut_all failed _
      or remodels.compare failed _
      or Survey.best_fit returned none
      or any labels.inside returned inside {
        any label in inside.labels() { label.font_size <= 0 }
      }
  }

  planned = buildings.build(plan)
  subject: Subject = match old_plan {
    some(existing) => :remodel(remodels.compare(existing, plan, planned))
    none => :alone(planned)
  }

  survey = subject.survey(plan.units, precision)
  spec bounds = subject.building().house.bounds()
  prove every row in survey.rows {
    whole = bounds.span(row.side.along)
    row.spans.sum(span => rounding.between(span, row.spans[0].low, survey.step))
      == rounding.nearest(whole.high - whole.low, survey.step)
  } by {
    row.adds_up_when_rounded(bounds.span(row.side.along), survey.step, row.spans.size)
  }

  fit = survey.best_fit(choices) else fail too_large(choices)
  drawing = arrange(plan, subject, survey, fit, precision)
  if drawing.inside.labels().first_where(label => label.font_size <= 0) is some(label) {
    fail too_small(label, fit)
  }

  drawing
}

fn arrange(
  plan: Plan,
  take subject: Subject,
  survey: Survey,
  fit: Fit,
  precision: Precision = :exact,
) -> Drawing {
  proved require openings.are_clear(subject.building().cuts, subject.building().house)

  layout = survey.lay_out(fit.scale)
  page = fit.sheet.page_around(layout.bounds)
  places = place_lines.lay_out(subject.building(), fit.scale)
  gone: List<Rect> = if subject is :remodel(work) { work.gone() } else { [] }
  inside = labels.inside(subject.building(), places, fit.scale, gone)
  hard_to_read = warnings.hard_to_read(plan, inside)
  var numbers = List<Note?>(), left_off = List<Item>()
  if subject is :remodel(work) {
    items = work_list.items(work)
    numbers = numbering.place(work, items, layout, inside, fit.scale)
    left_off = warnings.left_off(items, numbers)
  }

  Drawing {
    title: plan.title,
    subject,
    precision,
    fit,
    layout,
    places,
    inside,
    numbers,
    page,
    warnings: hard_to_read,
    left_off,
  }
}

pub fn Drawing.svg(self) -> Text {
  svg.document(@title, @page, [
    tier_drawing.extension_lines(@layout.tiers, @fit.scale),
    match @subject {
      :remodel(remodel) => remodel_drawing.draw(remodel, @inside.labels(), @fit.scale)
      :alone(building) => house_drawing.draw(building, @fit.scale)
    },
    label_drawing.places(@places),
    label_drawing.labels(@inside),
    label_drawing.numbers(@numbers),
    tier_drawing.draw(@layout.tiers, @fit.scale),
    title_block.draw(@title, @fit, @page, has_key: @subject is :remodel(_), precision: @precision),
  ])
}

fn too_large(choices: [Sheet]) -> Refusal {
  names = choices.map(sheet => sheet.name()).join(" or ")
  Refusal {
    line: none,
    message: "the plan and its dimensions don't fit {names} at any standard scale",
  }
}

// A label that has shrunk to nothing would be missing from the sheet.
fn too_small(label: Label, fit: Fit) -> Refusal {
  Refusal {
    line: none,
    message: "there's no space to write \"{label.text}\" inside the house at {fit.scale.name()}",
  }
}
