// Reads a finished SVG back, so that tests can measure what a builder would see. Every distance is
// in micrometers of paper. It relies on each element having a line to itself.
import ./geometry { Point, Rect, Side, Span }
import ./lengths { Units }
import ./lettering { Label }

// A path, as the points of each of its runs.
pub data Stroke { class: Text, width: Int, runs: List<List<Point>> }
pub data Arc { from: Point, to: Point, radius: Int, is_clockwise: Bool }

// A label inside the house that has moved. Its blue lines of text come just before its pointer.
pub data Callout { texts: List<Label>, from: Point, to: Point }

pub fn Callout.wording(self) -> Text { @texts.map(text => text.text).join(" ") }

// What's directly in one <g>. The house itself is in none, so its class is "".
pub data Group {
  class: Text,
  strokes: List<Stroke> = [],
  arcs: List<Arc> = [],
  circles: List<(Point, Int)> = [],
  texts: List<Label> = [],
  callouts: List<Callout> = [],
}

// The page is in the drawing's own coordinates, and `printed` is how large it comes out.
pub data Printout { page: Rect, printed: (Int, Int), groups: List<Group> }

pub fn read_svg(svg: Str) -> Printout {
  var groups: List<Group> = [Group { class: "" }], open: List<Size> = [0]
  var blue = List<Label>()
  for line in svg.lines() {
    at = open[open.size - 1]
    if groups[at].class == "labels" and line.contains("'#1b4f9c'") {
      if line.starts_with("<text") {
        blue.push(read_text(line))
      } else {
        [from, to] = read_run(attribute(line, "d")[1..]) else panic("a pointer has two ends")
        groups[at].callouts.push(Callout { texts: replace(edit blue, []), from, to })
      }
    }

    match line.cut(' ').0 {
      "<g" => {
        open.push(groups.size)
        groups.push(Group { class: attribute(line, "class") })
      }
      "</g>" => _ = open.pop()
      "<text" => groups[at].texts.push(read_text(line))
      "<circle" => {
        center = Point { x: number(attribute(line, "cx")), y: number(attribute(line, "cy")) }
        groups[at].circles.push((center, number(attribute(line, "r"))))
      }
      "<path" => groups[at].read_path(line)
      else => {}
    }
  }

  [x, y, width, height] = numbers(attribute(svg, "viewBox")) else panic("a viewBox is 4 numbers")
  Printout {
    page: Rect { x: Span { low: x, high: x + width }, y: Span { low: y, high: y + height } },
    printed: (millimeters(attribute(svg, "width")), millimeters(attribute(svg, "height"))),
    groups,
  }
}

fn between(text: Str, open: Str, close: Str) -> Text {
  (text.cut_text(open).1 else panic("there's no {open}")).cut_text(close).0
}

fn attribute(element: Str, name: Str) -> Text { between(element, " {name}='", "'") }

fn number(text: Str) -> Int {
  ((text.to_float() else panic("{text} isn't a number")) * 1000.0).round().to_int()
    else panic("{text} is too large")
}

fn numbers(text: Str) -> List<Int> { text.words().list().map(word => number(word)) }

fn millimeters(text: Str) -> Int {
  number(text.strip_suffix("mm") else panic("{text} isn't mm"))
}

fn point(text: Str) -> Point {
  [x, y] = numbers(text) else panic("{text} isn't a point")
  Point { x, y }
}

// A digit is 0.7 of the font's size high, so its middle is half of that above the baseline.
fn read_text(line: Str) -> Label {
  transform = attribute(line, "transform")
  origin = point(between(transform, "translate(", ")"))
  font_size = number(attribute(line, "font-size"))
  drop = number(attribute(line, "y")) - font_size * 35 / 100
  is_turned = transform.ends_with(" rotate(-90)")
  Label {
    text: between(line, ">", "<").replace("&#39;", "'").replace("&quot;", "\""),
    center: if is_turned {
      Point { ..origin, x: origin.x + drop }
    } else {
      Point { ..origin, y: origin.y + drop }
    },
    font_size,
    along: if is_turned { :y } else { :x },
  }
}

fn Group.read_path(edit self, line: Str) {
  commands = attribute(line, "d")
  if commands.cut('A') is (from, some(rest)) {
    [radius, _, _, _, sweep, x, y] = numbers(rest) else panic("an arc is 7 numbers")
    @arcs.push(Arc { from: point(from[1..]), to: Point { x, y }, radius, is_clockwise: sweep != 0 })
    return
  }

  @strokes.push(Stroke {
    class: attribute(line, "class"),
    width: number(attribute(line, "stroke-width")),
    runs: commands[1..].split('M').list().map(run => read_run(run)),
  })
}

fn read_run(commands: Str) -> List<Point> {
  if not commands.ends_with("Z") { return commands.split('L').list().map(pair => point(pair)) }
  [x, y, east, south, west] = numbers(commands.replace("H", " ").replace("V", " ").replace("Z", ""))
    else panic("a box is 5 numbers")
  [(x, y), (east, y), (east, south), (west, south)].map(((a, b)) => Point { x: a, y: b })
}

pub fn Printout.all(self, class: Str) -> List<Group> {
  @groups.filter(group => group.class == class)
}

pub fn Printout.house(self) -> Group { @groups[0] }
pub fn Printout.rows(self, side: Side) -> List<Group> { @all("row {side.name}") }

// All the text inside the house.
pub fn Printout.labels(self) -> List<Label> { @all("labels")[0].texts }

// What each of a side's rows says, from west to east or from north to south.
pub fn Printout.readings(self, side: Side) -> List<Text> {
  @rows(side).map(row => {
    in_order = row.texts.sorted_by(text => text.bounds().span(side.along).middle())
    in_order.map(text => text.text).join(" ")
  })
}

// What's written at the far end of each pointer that starts in this area.
pub fn Printout.pointed_from(self, area: Rect) -> List<Text> {
  @all("labels")[0].callouts
    .filter(callout => area.holds(around([callout.from])))
    .map(callout => callout.wording())
}

// The text inside the house that isn't on a pointer.
pub fn Printout.unmoved(self) -> List<Label> {
  labels = @all("labels")[0]
  labels.texts.filter(text => not labels.callouts.any(callout => callout.texts.has(text)))
}

pub fn Group.runs(self, class: Str) -> List<List<Point>> {
  @strokes.filter(stroke => stroke.class == class).flat_map(stroke => copy stroke.runs)
}

// The rectangle around each run that's drawn with this class.
pub fn Group.boxes(self, class: Str) -> List<Rect> { @runs(class).map(run => around(run)) }

// The paper that's painted over after the paths of this class are drawn. Every line is upright, and
// has square ends.
pub fn Group.ink_over(self, class: Str) -> List<Rect> {
  last = @strokes.find_last_where(stroke => stroke.class == class) else return []
  @strokes[last + 1..].flat_map(
    stroke => stroke.runs.map(run => around(run).grown(_ => stroke.width / 2))
  )
}

pub fn around(points: [Point]) -> Rect {
  xs = points.map(each => each.x).sorted()
  ys = points.map(each => each.y).sorted()
  Rect {
    x: Span { low: xs[0], high: xs[xs.size - 1] },
    y: Span { low: ys[0], high: ys[ys.size - 1] },
  }
}

// The smallest rectangle around all that shows, apart from the border and the title block. A line
// counts from the middle of its stroke.
pub fn Printout.ink(self) -> Rect {
  var points = List<Point>()
  for group in @groups {
    if group.class is "title-block" | "scale-bar" | "north-arrow" | "key" { continue }
    for stroke in group.strokes {
      if stroke.class != "paper" { points.append(stroke.runs.flat_map(run => copy run)) }
    }

    for arc in group.arcs { points.extend([arc.from, arc.to]) }
    for box in group.texts.map(text => text.bounds()) {
      points.extend([box.corner(:north, :west), box.corner(:south, :east)])
    }
  }

  around(points)
}

// The length that a figure says, in grains.
pub fn says(figure: Str, units: Units) -> Int {
  (grains, _) = lengths.parse(if units == :metric { "{figure}mm" } else { figure }) catch _ {
    panic("{figure} isn't a length")
  }

  grains
}

// Where each of a row's ticks crosses its line.
pub fn Group.ticks(self, side: Side) -> List<Int> {
  @boxes("tick").map(tick => tick.span(side.along).middle())
}

// The figures that belong to the space between two ticks. One either stands in that space, or is
// at the far end of a pointer line that starts there.
pub fn Group.figures_for(self, side: Side, space: Span) -> List<Text> {
  line = @boxes("dimension")[0].span(side.across()).low
  on_line = @texts.filter(
    text => (text.bounds().span(side.across()).middle() - line).abs() <= 2500
      and space.holds(text.bounds().span(side.along))
  )
  tips = @runs("pointer")
    .filter(run => around(run[..1]) == Rect.on(side.along, Span.at(space.middle()), Span.at(line)))
    .map(run => around(run[run.size - 1..]))
  pointed_at = @texts.filter(text => tips.any(tip => text.bounds().grown(_ => 500).holds(tip)))
  (on_line + pointed_at).map(text => text.text)
}

// Whether a distance on paper stands for a length on the ground, to within a micrometer.
pub fn is_to_scale(paper: Int, grains: Int, units: Units, ratio: Int) -> Bool {
  (2 * paper * ratio - grains * half_micrometers_per_grain(units)).abs() < 2 * ratio
}

fn half_micrometers_per_grain(units: Units) -> Int {
  if units == :metric { 2000 } else { 3175 }
}

// The scale that the title block states, as in 1:50 or 1/4" = 1'-0".
pub fn Printout.stated_ratio(self) -> Int {
  scale = between(@all("title-block")[0].texts[1].text, "Scale ", " on ")
  if scale.strip_prefix("1:") is some(ratio) { return number(ratio) / 1000 }
  inches = scale.strip_suffix(`" = 1'-0"`) else panic("{scale} isn't a scale")
  var total = 0.0
  for part in inches.words() {
    (top, bottom) = part.cut('/')
    total += F64(number(top)) / F64(number(bottom else "1"))
  }

  (12.0 / total).to_int() else panic("{scale} isn't a scale")
}

// Measures a place on the paper with a scale rule. It has to fall on a whole grain.
pub data Rule { units: Units, ratio: Int }

pub fn Rule.grains(self, paper: Int) -> Int {
  grain = half_micrometers_per_grain(@units)
  grains = (4 * paper * @ratio + grain).floor_div(2 * grain)
  if not is_to_scale(paper, grains, @units, @ratio) { panic("{paper} falls between two grains") }
  grains
}

pub fn Rule.point(self, paper: Point) -> Point {
  Point { x: @grains(paper.x), y: @grains(paper.y) }
}

pub fn Rule.boxes(self, group: Group, class: Str) -> List<Rect> {
  group.runs(class).map(run => around(run.map(each => @point(each))))
}

// It clips the line to the box, one axis at a time, and sees whether any is left.
pub fn runs_through(from: Point, to: Point, box: Rect) -> Bool {
  var first = 0.0, last = 1.0
  for (start, end, span) in [(from.x, to.x, box.x), (from.y, to.y, box.y)] {
    if start == end {
      if start <= span.low or span.high <= start { return false }
    } else {
      (a, b) = (F64(span.low - start) / F64(end - start), F64(span.high - start) / F64(end - start))
      first = max(first, min(a, b))
      last = min(last, max(a, b))
    }
  }

  from != to and first < last
}
