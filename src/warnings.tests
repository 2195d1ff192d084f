import ./lengths { Units }
import ./lettering { Label }
import ./model { model_of }
import ./ruler { read_svg }
import ./samples { drawn_on, random_plan }
import ./sheets { Paper }

test "small text on the sheet is always for something that's warned of" (
  seed: u32,
  units: Units,
  paper: Paper,
) {
  plan = random_plan(seed, units)
  drawn = drawn_on(plan, paper)
  sheet = read_svg(drawn.svg())
  small = sheet.labels().filter(text => text.font_size < 1500)
  model = model_of(plan)
  floors = sheet.house().boxes("floor")

  // Each name is warned of once, and some of the small text is its own.
  var explained = List<Label>()
  expect Set.of(drawn.warnings.map(warning => warning.name)).size == drawn.warnings.size
  for warning in drawn.warnings {
    own = if plan.rooms.find_where(room => room.name == warning.name) is some(i) {
      room = plan.rooms[i]
      label = "{room.name} {units.figure(room.width)} × {units.figure(room.depth)}"
      small.filter(text => floors[i].holds(text.bounds()) and label.contains(text.text))
    } else {
      opening = plan.openings.first_where(opening => opening.name == warning.name)
        else panic("no such name")
      figures = [units.figure(opening.width), units.figure(model.place(opening).length())]
      small.filter(text => figures.has(text.text) and text.along == opening.side.along)
    }

    expect not own.is_empty()
    explained.append(own)
  }

  expect small.all(text => explained.has(text))
}
