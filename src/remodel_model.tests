// A slow, plain account of a remodel, written from README.md and NOTES.md. It rules the ground into
// cells, and looks at each one. Keep it apart from the code that it checks: it only borrows their
// types.
import ./geometry { Rect, Side, Span }
import ./lengths { Units }
import ./model { Model, covers, model_of, turned }
import ./plans { Hanging, Opening, Plan }

// A house before or after the work, with a hole for each of its plan's openings.
pub data Stage { model: Model, holes: List<Rect> }

pub fn line_up_models(old_plan: Plan, plan: Plan) -> (Stage, Stage) {
  var was = model_of(old_plan)
  now = model_of(plan)
  ((old_x, old_y), (x, y)) = (fixed_point(was, plan), fixed_point(now, plan))
  was.floors = was.floors.map(rect => moved(rect, x - old_x, y - old_y))
  was.masonry = was.masonry.map(rect => moved(rect, x - old_x, y - old_y))
  (stage_of(was), with_old_hinges(stage_of(now), stage_of(was)))
}

// Writes its old hinge into the line of each door that stays and has none, if the plan allows that.
fn with_old_hinges(take now: Stage, was: Stage) -> Stage {
  for i in 0..now.holes.size {
    door = now.model.plan.openings[i]
    :door(Hanging { hinge: none, swings_in }) = door.kind else continue
    twin = was.twin_of(now, i) else continue
    (hangs_low, _) = was.hanging(twin) else panic("a door's twin is a door")
    hinge = door.side.ends()[if hangs_low { 0 } else { 1 }]
    rewritten = Opening { ..door, kind: :door(Hanging { hinge, swings_in }) }
    if now.model.hole(rewritten) is not none { now.model.plan.openings[i] = rewritten }
  }

  now
}

fn stage_of(model: Model) -> Stage { Stage { model, holes: model.holes().map(hole => hole.rect) } }

fn fixed_point(model: Model, plan: Plan) -> (Int, Int) {
  name = plan.rooms[plan.fixed.room].name
  room = model.plan.rooms.find_where(each => each.name == name) else panic("both plans have it")
  Rect { x, y } = model.floors[room]
  corner = plan.fixed.corner.name
  (
    if corner.ends_with("west") { x.low } else { x.high },
    if corner.starts_with("north") { y.low } else { y.high },
  )
}

fn moved(rect: Rect, east: Int, south: Int) -> Rect {
  Rect {
    x: Span { low: rect.x.low + east, high: rect.x.high + east },
    y: Span { low: rect.y.low + south, high: rect.y.high + south },
  }
}

pub fn Stage.rects(self) -> List<Rect> { @model.floors + @model.masonry + @holes }

pub fn Stage.is_wall(self, x: Int, y: Int) -> Bool {
  @model.masonry.any(rect => covers(rect, x, y))
    and not @model.floors.any(rect => covers(rect, x, y))
}

pub fn Stage.is_solid(self, x: Int, y: Int) -> Bool {
  @is_wall(x, y) and not @holes.any(rect => covers(rect, x, y))
}

fn Stage.is_solid_anywhere_in(self, gap: Rect) -> Bool {
  (xs, ys) = grid(@rects() + [gap])
  xs.any(x => ys.any(y => covers(gap, x, y) and @is_solid(x, y)))
}

// Which of this stage's openings is the same as one of the other's.
fn Stage.twin_of(self, other: Stage, index: Size) -> Size? {
  twin = try @holes.find(other.holes[index])
  (own, others) = (@model.plan.openings[twin], other.model.plan.openings[index])
  is_same = own.kind.keyword() == others.kind.keyword() and own.side.along == others.side.along
  if is_same { twin } else { none }
}

// Whether a door hangs at its north or west end, and which way it swings.
fn Stage.hanging(self, index: Size) -> (Bool, Side)? {
  door = @model.plan.openings[index]
  :door(hanging) = door.kind else return none
  (wall, gap) = (turned(door.side, @model.floors[door.room]).x, turned(door.side, @holes[index]).x)
  hangs_low = match hanging.hinge {
    some(end) => end is :north | :west
    none => gap.low - wall.low <= wall.high - gap.high
  }

  (hangs_low, if hanging.swings_in { door.side.opposite() } else { door.side })
}

// The list's lines, apart from the last.
pub fn list(was: Stage, now: Stage, units: Units) -> List<Text> {
  var items = List<Text>(), totals = List<Text>()
  edges = [was, now].flat_map(stage => stage.model.floors + stage.model.masonry)
  for (verb, has, lacks) in [("Remove", was, now), ("Build", now, was)] {
    sizes = split(edges, (x, y) => has.is_wall(x, y) and not lacks.is_wall(x, y))
      .map(rect => [rect.x.high - rect.x.low, rect.y.high - rect.y.low].sorted())
    for size in sizes {
      items.push("{verb} wall: {units.figure(size[1])} long, {units.figure(size[0])} thick")
    }

    for thick in Set.of(sizes.map(size => size[0])).keys().sorted() {
      long = units.figure(sizes.filter(size => size[0] == thick).sum(size => size[1]))
      totals.push("Total to {verb.lower_ascii()}: {long} long, {units.figure(thick)} thick")
    }
  }

  for i, gap in was.holes {
    if now.twin_of(was, i) is none {
      items.push(was.item(if now.is_solid_anywhere_in(gap) { "Block up" } else { "Remove" }, i))
    }
  }

  for i, gap in now.holes {
    match was.twin_of(now, i) {
      none => items.push(now.item(if was.is_solid_anywhere_in(gap) { "Cut in" } else { "Add" }, i))
      some(twin) => if was.hanging(twin) != now.hanging(i) { items.push(now.item("Rehang", i)) }
    }
  }

  List.filled_by(items.size, i => "{i + 1}. {items[i]}") + totals
}

fn Stage.item(self, verb: Str, index: Size) -> Text {
  opening = @model.plan.openings[index]
  width = @model.plan.units.figure(opening.width)
  "{verb} {opening.kind.keyword()} \"{opening.name}\": {width} wide"
}

// Lines along every edge of some rectangles, so that nothing changes inside a cell.
pub fn grid(rects: [Rect]) -> (List<Int>, List<Int>) {
  (
    Set.of(rects.flat_map(rect => [rect.x.low, rect.x.high])).keys().sorted(),
    Set.of(rects.flat_map(rect => [rect.y.low, rect.y.high])).keys().sorted(),
  )
}

// Splits a shape whose edges are all among those of `rects`. For each piece, it tries every
// rectangle of the cells that are left.
pub fn split(rects: [Rect], is_in_shape: fn(Int, Int) -> Bool) -> List<Rect> {
  (xs, ys) = grid(rects)
  var left = ys.map(y => xs.map(x => is_in_shape(x, y))), pieces = List<Rect>()
  while largest(left, xs, ys) is some((west, north, east, south)) {
    pieces.push(Rect {
      x: Span { low: xs[west], high: xs[east] },
      y: Span { low: ys[north], high: ys[south] },
    })

    for row in north..south {
      for column in west..east { left[row][column] = false }
    }
  }

  pieces
}

// It goes from north to south, west to east and wide to narrow, so the first one wins a tie.
fn largest(cells: [List<Bool>], xs: [Int], ys: [Int]) -> (Int, Int, Int, Int)? {
  var best: (Int, Int, Int, Int)? = none, most = 0
  for north in 0..ys.size {
    for west in 0..xs.size {
      var limit = xs.size - 1
      for south in north + 1..ys.size {
        var east = west
        while east < limit and cells[south - 1][east] { east += 1 }
        if east == west { break }
        limit = east
        area = (xs[east] - xs[west]) * (ys[south] - ys[north])
        if area > most {
          best = (west, north, east, south)
          most = area
        }
      }
    }
  }

  best
}
