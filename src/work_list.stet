// Numbers a remodel's work, and writes it out as a list.
import ./geometry { Rect }
import ./houses { House }
import ./lengths { Units, foot }
import ./opening_changes { Change }
import ./remodels { Remodel }

pub type Work = remove_wall(Rect) | build_wall(Rect) | opening(Change)

pub fn Work.ground(self) -> Rect {
  match self {
    :remove_wall(wall) | :build_wall(wall) => wall
    :opening(change) => change.cut.gap
  }
}

pub data Item { number: Int, work: Work }

pub fn Item.numeral(self) -> Text { "{@number}" }

// The list and the sheet both take their numbers from here.
pub fn items(remodel: Remodel) -> List<Item> {
  claim result.size == remodel.removed.size + remodel.built.size + remodel.changes.size
  claim every i, item in result { item.number == i + 1 }
  claim every i, wall in remodel.removed { result[i].work == :remove_wall(wall) }
  claim every i, wall in remodel.built {
    result[remodel.removed.size + i].work == :build_wall(wall)
  }

  claim every i, change in remodel.changes {
    result[remodel.removed.size + remodel.built.size + i].work == :opening(change)
  }

  works = remodel.removed.map(wall => Work.remove_wall(wall))
    + remodel.built.map(wall => Work.build_wall(wall))
    + remodel.changes.map(change => Work.opening(change))
  List.filled_by(works.size, i => Item { number: i + 1, work: works[i] })
}

pub fn write(remodel: Remodel, units: Units) -> Text {
  var lines = items(remodel).map(item => "{item.numeral()}. {item.work.wording(units)}")
  lines.append(totals(remodel.removed, units).map(total => "Total to remove: {total}"))
  lines.append(totals(remodel.built, units).map(total => "Total to build: {total}"))
  (was, now) =
    (floor_area(remodel.existing.house, units), floor_area(remodel.proposed.house, units))
  lines.push("Floor: {was} before, {now} after")
  lines.join("\n") + "\n"
}

pub fn Work.wording(self, units: Units) -> Text {
  match self {
    :remove_wall(wall) => "Remove wall: {wall_size(length(wall), thickness(wall), units)}"
    :build_wall(wall) => "Build wall: {wall_size(length(wall), thickness(wall), units)}"
    :opening(Change { action, cut }) => {
      width = units.figure(cut.span().length())
      "{action.verb} {cut.fitting.keyword()} \"{cut.name}\": {width} wide"
    }
  }
}

fn length(wall: Rect) -> Int { max(wall.x.length(), wall.y.length()) }
fn thickness(wall: Rect) -> Int { min(wall.x.length(), wall.y.length()) }

fn wall_size(long: Int, thick: Int, units: Units) -> Text {
  "{units.figure(long)} long, {units.figure(thick)} thick"
}

// There's one for each thickness, thinnest first.
fn totals(walls: [Rect], units: Units) -> List<Text> {
  var by_thickness = Map<Int, Int>()
  for wall in walls {
    by_thickness.get_or_insert(thickness(wall), 0) += length(wall)
  }

  by_thickness.keys().sorted().map(thick => wall_size(by_thickness[thick], thick, units))
}

// It has one decimal, and a half is rounded up.
fn floor_area(house: House, units: Units) -> Text {
  (unit, name) = match units {
    :metric => (1000 * 1000, "sq m")
    :imperial => (foot * foot, "sq ft")
  }

  var area: i128 = 0
  for room in house.rooms { area += room.floor.area() }
  tenths = (10 * area + unit / 2) / unit
  "{tenths / 10}.{tenths % 10} {name}"
}
