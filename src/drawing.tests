// These tests read the finished SVG as a builder would, with a ruler and a calculator.
import ./geometry { Side }
import ./lengths { Units }
import ./samples { hall_with, random_house }
import ./sheets { Orientation, Paper }

// Each piece of the text that comes after `open`, as far as the next `close`.
fn between(text: Str, open: Str, close: Str) -> List<Text> {
  text.split_text(open).list()[1..].map(rest => "{rest.cut_text(close).0}")
}

fn printed_lengths(row: Str, units: Units) -> List<Int> {
  between(row, "<text", "</text>").map(element => {
    escaped = element.cut('>').1 else panic("the tag isn't closed")
    figure = escaped.replace("&#39;", "'").replace("&quot;", "\"")
    Int(lengths.parse(if units == :metric { "{figure}mm" } else { figure }).0)
  })
}

// The distances between a row's ticks, in millimeters of paper.
fn ruled_lengths(row: Str, side: Side) -> List<F64> {
  steps = between(between(row, "class='dimension'", "/>")[0], " d='M", "'")[0]
  ticks = steps.split('L').map(
    point => point.words().list()[Int(side.along)].to_float() else panic("a point is two numbers")
  )
  List.filled_by(ticks.size - 1, i => ticks[i + 1] - ticks[i])
}

fn either_way(paper: Paper) -> List<Sheet> {
  Orientation.all.map(orientation => Sheet { paper, orientation })
}

test "the printed figures add up, and agree with a ruler" (seed: u32, units: Units) {
  drawn = draw(random_house(seed, units).plan, either_way(:a2))
  step = if units == :metric { 1.0 } else { 25.4 / 16.0 }
  for side in Side.all {
    rows = between(drawn.svg, "<g class='row {side.name}'>", "</g>")
    expect rows.size == 3
    for row in rows {
      printed = printed_lengths(row, units).sorted()
      expect [printed.sum()] == printed_lengths(rows[2], units)

      ruled = ruled_lengths(row, side).sorted_by(length => length)
      expect ruled.size == printed.size
      for i, length in printed {
        expect (ruled[i] - F64(length) * step / F64(drawn.fit.scale.ratio)).abs() < 0.001
      }
    }
  }
}

test "the layout is inside the border and above the title block" (
  seed: u32,
  units: Units,
  paper: Paper,
) {
  sample = random_house(seed, units)
  survey = layouts.survey(units, sample.house, sample.cuts)
  fit = survey.best_fit(either_way(paper)) else return
  bounds = survey.lay_out(fit.scale).bounds
  page = fit.sheet.page_around(bounds)
  expect [page.x.length(), page.y.length()].sorted() == [paper.short, paper.long]
  expect page.grown(side => if side == :south { -22_000 } else { -8000 }).holds(bounds)
}

test "a name can't break the markup" {
  plan = hall_with([`title "<b>"`, `room "Bed & bath" 3m x 3m east of Hall`])
  text = draw(plan, either_way(:a4)).svg
  expect text.contains(">Bed &amp; bath<") and not text.contains("<b>")
}

test "a room and its door's arc are drawn to scale" {
  door = "door D 1m north of Hall flush west hinge"
  expect draw(hall_with([]), either_way(:a4)).svg.contains("d='M0 0H80V60H0Z'")
  expect draw(hall_with(["{door} west"]), either_way(:a4)).svg.contains("M20 0A20 20 0 0 1 0 20")
  expect draw(hall_with(["{door} east"]), either_way(:a4)).svg.contains("M0 0A20 20 0 0 0 20 20")
}
