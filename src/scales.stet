// The standard scales. Distances on paper are whole micrometers.
import ./geometry { Rect, Span }
import ./lengths { Units }

pub const mm = 1000

pub type Ratio = Int where 1 <= it <= 1000

// The house is `ratio` times the size of its drawing.
pub data Scale { units: Units, ratio: Ratio }

// The largest scale comes first.
pub fn standard_ratios(units: Units) -> List<Ratio> {
  match units {
    :metric => [1, 2, 5, 10, 20, 50, 100, 200, 500, 1000]
    :imperial => [4, 8, 12, 16, 24, 32, 48, 64, 96, 128, 192, 384]
  }
}

pub fn Scale.name(self) -> Text {
  match @units {
    :metric => "1:{@ratio}"
    :imperial => "{inches_per_foot(@ratio)} = 1'-0\""
  }
}

fn inches_per_foot(ratio: Ratio) -> Text {
  if ratio <= 12 { return Units.imperial.figure(lengths.foot / ratio) }
  common = ratio.gcd(12)
  "{12 / common}/{ratio / common}\""
}

spec fn Scale.exactly(self, grains: Int) -> Int {
  match @units {
    :metric => (grains * 1000).floor_div(@ratio)
    :imperial => (grains * 25_400).floor_div(16 * @ratio)
  }
}

// This piece of paper is inside the picture of that piece of ground.
pub spec fn Scale.is_within(self, paper: Rect, ground: Rect) -> Bool {
  @exactly(ground.x.low) <= paper.x.low
    and paper.x.high <= @exactly(ground.x.high)
    and @exactly(ground.y.low) <= paper.y.low
    and paper.y.high <= @exactly(ground.y.high)
}

// What's apart on the ground stays apart on paper.
pub proof fn Scale.keeps_apart(self, a: Rect, b: Rect, ground_a: Rect, ground_b: Rect) {
  claim if @is_within(a, ground_a) and @is_within(b, ground_b) and a.overlaps(b) {
    ground_a.overlaps(ground_b)
  }

  prove every low: Int, high: Int {
    if low <= high { @exactly(low) <= @exactly(high) }
  }
}

pub fn Scale.on_paper(self, grains: Int) -> Int {
  match @units {
    :metric => (grains * mm).floor_div(@ratio)
    :imperial => (grains * 25_400).floor_div(lengths.inch * @ratio)
  }
}

// The distance on paper is within a micrometer of the length on the ground divided by the ratio.
// A grain is 1,000 micrometers, or 1,587 and a half.
pub spec fn Scale.is_true(self, paper: Int, grains: Int) -> Bool {
  doubled = grains * if @units == :metric { 2000 } else { 3175 }
  2 * (paper - 1) * @ratio < doubled < 2 * (paper + 1) * @ratio
}

pub fn Scale.span(self, ground: Span) -> Span {
  claim @is_true(result.high - result.low, ground.high - ground.low)

  Span { low: @on_paper(ground.low), high: @on_paper(ground.high) }
}

pub fn Scale.rect(self, ground: Rect) -> Rect {
  claim @is_within(result, ground)

  Rect { x: @span(ground.x), y: @span(ground.y) }
}

expect Scale { units: :metric, ratio: 50 }.on_paper(1000) == 20 * mm
expect Scale { units: :imperial, ratio: 48 }.on_paper(4 * lengths.foot) == 25_400

expect standard_ratios(:imperial).map(inches_per_foot).join(", ")
  == `3", 1 1/2", 1", 3/4", 1/2", 3/8", 1/4", 3/16", 1/8", 3/32", 1/16", 1/32"`
