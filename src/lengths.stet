// Lengths as people write them. A length is a whole number of grains, and a grain is a millimeter
// or a sixteenth of an inch. Nothing is rounded on the way in or out, so printed figures add up
// exactly when the numbers behind them do.

pub type Units = metric | imperial

// This is 10 km or more, which no paper holds at any standard scale.
const max_grains = 10_000_000

pub type Length = Int where -max_grains <= it <= max_grains

pub table Problem | message: Str {
  malformed       | `isn't a length such as 3.6m, 90cm, 900mm, 12'6" or 4-1/2"`
  too_fine        | "isn't a whole number of millimeters or sixteenths of an inch"
  too_long        | "is too long for any paper"
}

pub const inch = 16
pub const foot = 12 * inch

pub fn parse(text: Str) -> (Length, Units) {
  (grains, units) = parse_unsigned(text.trim_prefix("-"))
  length =
    Length.of(if text.starts_with("-") { -grains } else { grains }) else fail Problem.too_long
  (length, units)
}

fn parse_unsigned(text: Str) -> (Int, Units) {
  if text.strip_suffix("mm") is some(number) { return (parse_decimal(number, 1), :metric) }
  if text.strip_suffix("cm") is some(number) { return (parse_decimal(number, 10), :metric) }
  if text.strip_suffix("m") is some(number) { return (parse_decimal(number, 1000), :metric) }

  marked = text.replace("ft", "'").replace("in", "\"")
  grains = match marked.cut('\'') {
    (inches, none) => parse_inches(inches)
    (feet, some("")) => parse_decimal(feet, foot)
    (feet, some(inches)) => parse_whole(feet) * foot + parse_inches(inches.trim_prefix("-").trim())
  }

  (grains, :imperial)
}

// Reads 6", 6.5", 1/2", 6-1/2" or 6 1/2".
fn parse_inches(text: Str) -> Int {
  number = (text.strip_suffix("\"") else fail Problem.malformed).replace(" ", "-")
  (above, some(below)) = number.cut('/') else return parse_decimal(number, inch)
  match above.cut('-') {
    (top, none) => divide_exactly(parse_whole(top) * inch, parse_whole(below))
    (whole, some(top)) =>
      parse_whole(whole) * inch + divide_exactly(parse_whole(top) * inch, parse_whole(below))
  }
}

fn parse_decimal(text: Str, grains_per_unit: Int) -> Int {
  (whole, some(decimals)) = text.cut('.') else return parse_whole(text) * grains_per_unit
  if not is_digits(decimals) { fail Problem.malformed }

  // Working from the last digit keeps the number small, however many digits there are.
  var fraction = 0
  for digit in reverse decimals.bytes {
    fraction = divide_exactly(fraction + Int(digit - '0') * grains_per_unit, 10)
  }

  parse_whole(whole) * grains_per_unit + fraction
}

fn is_digits(text: Str) -> Bool {
  not text.is_empty() and text.bytes.all(byte => byte.is_digit())
}

fn parse_whole(text: Str) -> Length {
  if not is_digits(text) { fail Problem.malformed }
  Length.of(text.to_int() else fail Problem.too_long) else fail Problem.too_long
}

fn divide_exactly(top: Int, bottom: Int) -> Int {
  if bottom == 0 { fail Problem.malformed }
  if top % bottom != 0 { fail Problem.too_fine }
  top / bottom
}

// Writes a length as it appears on a drawing: 3600, or 12'-6 1/2".
pub fn Units.figure(self, grains: Int) -> Text {
  require grains >= 0

  match self {
    :metric => "{grains}"
    :imperial if grains >= foot => "{grains / foot}'-{inches_figure(grains % foot)}"
    :imperial => inches_figure(grains).trim_prefix("0 ")
  }
}

fn inches_figure(grains: Int) -> Text {
  sixteenths = grains % inch
  if sixteenths == 0 { return "{grains / inch}\"" }
  common = sixteenths.gcd(inch)
  "{grains / inch} {sixteenths / common}/{inch / common}\""
}

// Writes a length for a sentence, where millimeters need their unit.
pub fn Units.phrase(self, grains: Int) -> Text {
  match self {
    :metric => "{@figure(grains)} mm"
    :imperial => @figure(grains)
  }
}

// Writes a length as it would be typed in a plan or an option, so that `parse` reads it back.
pub fn Units.as_typed(self, grains: Int) -> Text {
  match self {
    :metric => "{@figure(grains)}mm"
    :imperial => @figure(grains)
  }
}
