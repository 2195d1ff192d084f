// Writes shapes and text as SVG. It's given micrometers, and writes millimeters.
import markup
import ./geometry { Point, Rect }
import ./lettering { Label }

// How a path is drawn. Its name is the path's class. A line is unbroken and has square ends, unless
// its pen has `dashes` or `ends` of its own.
pub table Pen  | fill: Literal    | stroke: Literal | width: Int | dashes: Literal? | ends: Literal? {
  paper        | "#fff"           | "none"          | 0          | none             | none
  floor        | "#f7f5f0"        | "none"          | 0          | none             | none
  wall         | "#8b8f94"        | "none"          | 0          | none             | none
  new_wall     | "url(#hatching)" | "none"          | 0          | none             | none
  removed_wall | "none"           | "#000"          | 350        | "1 0.6"          | "butt"
  mask         | "#f7f5f0"        | "none"          | 0          | none             | none
  outline      | "none"           | "#000"          | 350        | none             | none
  leaf         | "none"           | "#000"          | 400        | none             | none
  swing        | "none"           | "#555"          | 150        | none             | none
  window       | "#fff"           | "#000"          | 150        | none             | none
  glass        | "#cfe6f5"        | "#000"          | 150        | none             | none
  threshold    | "none"           | "#999"          | 130        | none             | none
  extension    | "none"           | "#999"          | 130        | none             | none
  dimension    | "none"           | "#000"          | 150        | none             | none
  tick         | "none"           | "#000"          | 300        | none             | none
  fine         | "none"           | "#000"          | 100        | none             | none
  fine_tick    | "none"           | "#000"          | 200        | none             | none
  pointer      | "none"           | "#1b4f9c"       | 150        | none             | none
}

// A sheet that has new wall needs this. The lines are on white, so it never looks like the gray.
pub const hatching: Html = """
  <defs><pattern id='hatching' width='0.8' height='0.8' patternUnits='userSpaceOnUse' patternTransform='rotate(45)'>
  <rect width='0.8' height='0.8' fill='#fff'/>
  <line x1='0.4' y1='0' x2='0.4' y2='0.8' stroke='#000' stroke-width='0.15'/>
  </pattern></defs>

  """

fn number(micrometers: Int) -> Text {
  sign = if micrometers < 0 { "-" } else { "" }
  size = micrometers.abs()
  "{sign}{size / 1000}.{(size % 1000).zero_pad(3)}".without_trailing_zeros()
}

expect [0, 10_000, -50, 215_900].map(number) == ["0", "10", "-0.05", "215.9"]

fn pair(point: Point) -> Text { "{number(point.x)} {number(point.y)}" }

fn path(pen: Pen, commands: Str) -> Html {
  if commands.is_empty() { return "" }
  "<path class='{pen.name}' fill='{pen.fill}' stroke='{pen.stroke}' stroke-width='{number(pen.width)}' stroke-dasharray='{pen.dashes}' stroke-linecap='{pen.ends}' d='{commands}'/>\n"
}

// They're one path, so that no hairline shows where two of them touch.
pub fn boxes(pen: Pen, rects: [Rect]) -> Html {
  commands = rects.map(
    rect => "M{pair(rect.corner(:north, :west))}H{number(rect.x.high)}V{number(rect.y.high)}H{number(rect.x.low)}Z"
  )
  path(pen, commands.join(""))
}

// Each line is a Rect with no thickness.
pub fn lines(pen: Pen, rects: [Rect]) -> Html {
  polylines(pen, rects.map(rect => [rect.corner(:north, :west), rect.corner(:south, :east)]))
}

pub fn polylines(pen: Pen, runs: [List<Point>]) -> Html {
  path(pen, runs.map(points => "M{points.map(pair).join("L")}").join(""))
}

pub fn quarter_circle(pen: Pen, center: Point, from: Point, to: Point) -> Html {
  radius = number((from.x - center.x).abs() + (from.y - center.y).abs())
  is_clockwise = (from.x - center.x) * (to.y - center.y) > (from.y - center.y) * (to.x - center.x)
  path(pen, "M{pair(from)}A{radius} {radius} 0 0 {if is_clockwise { 1 } else { 0 }} {pair(to)}")
}

pub table Ink | color: Literal {
  black       | "#000"
  blue        | "#1b4f9c"
}

pub fn text(ink: Ink, label: Label) -> Html {
  turn = if label.along == :y { " rotate(-90)" } else { "" }
  baseline = label.font_size * 35 / 100  // Half the height of a digit centers it.
  "<text transform='translate({pair(label.center)}){turn}' y='{number(baseline)}' font-size='{number(label.font_size)}' fill='{ink.color}'>{label.text}</text>\n"
}

pub fn dot(ink: Ink, center: Point) -> Html {
  "<circle cx='{number(center.x)}' cy='{number(center.y)}' r='0.3' fill='{ink.color}'/>\n"
}

pub fn ring(center: Point, radius: Int) -> Html {
  "<circle cx='{number(center.x)}' cy='{number(center.y)}' r='{number(radius)}' fill='#fff' stroke='#000' stroke-width='0.15'/>\n"
}

pub fn group(class: Str, content: [Html]) -> Html {
  "<g class='{class}'>\n{Html.join(content)}</g>\n"
}

// The document is as large as the page, so it's true to scale when it's printed at 100%.
pub fn document(title: Str, page: Rect, content: [Html]) -> Text {
  width = number(page.x.length())
  height = number(page.y.length())
  whole: Html = """
    <svg xmlns='http://www.w3.org/2000/svg' width='{width}mm' height='{height}mm'
      viewBox='{pair(page.corner(:north, :west))} {width} {height}'
      font-family='{lettering.fonts}' text-anchor='middle' stroke-linecap='square'>
    <title>{title}</title>
    {boxes(:paper, [page])}{Html.join(content)}</svg>

    """
  whole.xml()
}
