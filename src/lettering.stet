// How much room text takes on paper.
import unicode
import ./geometry { Axis, Point, Rect, Span }

// These fonts all have the same widths.
pub const fonts = "Helvetica, Arial, Liberation Sans, sans-serif"

// One line of text. If it runs along y, it reads upward.
pub data Label { text: Text, center: Point, font_size: Int, along: Axis = :x }

pub fn Label.bounds(self) -> Rect {
  spot = Rect { x: Span.at(@center.x), y: Span.at(@center.y) }
  length = spot.span(@along).centered(width(@text, @font_size))
  Rect.on(@along, length, spot.span(@along.other()).centered(@font_size))
}

pub fn width(text: Str, font_size: Int) -> Int {
  var total = 0
  for char in text.chars { total += char_width(char) }
  (total * font_size).ceil_div(1000)
}

// The largest font size at which the text is no wider than `room`.
pub fn size_to_fit(text: Str, room: Int) -> Int {
  per_thousand = width(text, 1000)
  if per_thousand == 0 { Int.max_value() } else { room * 1000 / per_thousand }
}

// In thousandths of the font's size. It's exact for a figure's characters, and generous for others.
fn char_width(char: Char) -> Int {
  match char {
    '\'' => 191
    '"' => 355
    ' ' | '/' | '.' | ',' | ':' | 'f' | 'i' | 'j' | 'l' | 't' | 'I' => 278
    '-' | '(' | ')' | 'r' => 333
    'm' | 'w' | 'M' => 833
    'W' => 944
    '0'..='9' | 'a'..='z' => 556
    'A'..='Z' => 778
    '×' | '=' => 584
    else => if unicode.char_width(char) == 0 { 0 } else { 1015 }
  }
}

expect width("3600", 1000) == 2224
expect width("e\u{301}", 1000) == width("e", 1000)
