// How much room text takes on paper.
import unicode
import ./geometry { Axis, Point, Rect, Span }

// These fonts all have the same widths.
pub const fonts = "Helvetica, Arial, Liberation Sans, sans-serif"

// One line of text. If it runs along y, it reads upward.
pub data Label { text: Text, center: Point, font_size: Int, along: Axis = :x }

// Where a label starts and stops on an axis. These are for claims, which need exact arithmetic.
pub spec fn Label.low(self, axis: Axis) -> Int {
  (if axis == :x { @center.x } else { @center.y }) + (-@extent(axis)).floor_div(2)
}

pub spec fn Label.high(self, axis: Axis) -> Int { @low(axis) + @extent(axis) }

spec fn Label.extent(self, axis: Axis) -> Int {
  if axis == @along { exact_width(@text, @font_size) } else { @font_size }
}

pub spec fn exact_width(text: Str, font_size: Int) -> Int {
  (thousandths(text) * font_size).ceil_div(1000)
}

pub spec fn Label.is_in(self, rect: Rect) -> Bool {
  rect.x.low <= @low(:x)
    and @high(:x) <= rect.x.high
    and rect.y.low <= @low(:y)
    and @high(:y) <= rect.y.high
}

// No line is on top of another.
pub spec fn are_apart(labels: [Label]) -> Bool {
  every later in 0..labels.size {
    every earlier in 0..later { labels[earlier].is_clear_of(labels[later]) }
  }
}

pub spec fn Label.is_clear_of(self, other: Label) -> Bool {
  @high(:x) <= other.low(:x)
    or other.high(:x) <= @low(:x)
    or @high(:y) <= other.low(:y)
    or other.high(:y) <= @low(:y)
}

pub fn Label.bounds(self) -> Rect {
  claim result.x.low == @low(:x) and result.x.high == @high(:x)
  claim result.y.low == @low(:y) and result.y.high == @high(:y)

  spot = Rect { x: Span.at(@center.x), y: Span.at(@center.y) }
  length = spot.span(@along).centered(width(@text, @font_size))
  Rect.on(@along, length, spot.span(@along.other()).centered(@font_size))
}

pub fn width(text: Str, font_size: Int) -> Int { (thousandths(text) * font_size).ceil_div(1000) }

fn thousandths(text: Str) -> Int {
  claim never panics
  claim result >= 0

  var total = 0
  for char in text.chars { total += char_width(char) }
  total
}

// The largest font size at which the text is no wider than `room`.
pub fn size_to_fit(text: Str, room: Int) -> Int {
  claim if room >= 0 {
    result >= 0 and every size in 0..=result { 0 <= exact_width(text, size) <= room }
  }

  per_thousand = thousandths(text)
  if per_thousand == 0 { Int.max_value() } else { room * 1000 / per_thousand }
}

// In thousandths of the font's size. It's exact for a figure's characters, and generous for others.
fn char_width(char: Char) -> Int {
  match char {
    '\'' => 191
    '"' => 355
    ' ' | '/' | '.' | ',' | ':' | 'f' | 'i' | 'j' | 'l' | 't' | 'I' => 278
    '-' | '(' | ')' | 'r' => 333
    'm' | 'w' | 'M' => 833
    'W' => 944
    '0'..='9' | 'a'..='z' => 556
    'A'..='Z' => 778
    '×' | '=' => 584
    else => if unicode.char_width(char) == 0 { 0 } else { 1015 }
  }
}

expect width("3600", 1000) == 2224
expect width("e\u{301}", 1000) == width("e", 1000)
