// Finds a place along a row for each of its figures.
import ./geometry { Span }
import ./lettering
import ./scales { Scale }

pub const font_size = 2600
const padding = 700  // This is kept clear at each end of a figure.

// The figure says `length`, in ground steps. It `measures` one span of the paper and `fills`
// another.
pub data Figure { length: Int, measures: Span, fills: Span }

// A figure that's too wide to go between its ticks is moved out to a lane beside the row.
pub data Figures { between_ticks: List<Figure>, moved_out: List<Figure> }

pub fn place(spans: [Span], scale: Scale) -> Figures {
  var between_ticks = List<Figure>(), cramped = List<Figure>()
  for span in spans {
    figure = centered_figure(span, scale)
    if figure.measures.holds(figure.fills) {
      between_ticks.push(figure)
    } else {
      cramped.push(figure)
    }
  }

  Figures { between_ticks, moved_out: spread(cramped) }
}

fn centered_figure(span: Span, scale: Scale) -> Figure {
  measures = scale.span(span)
  width = lettering.width(scale.units.figure(span.length()), font_size) + 2 * padding
  Figure { length: span.length(), measures, fills: measures.centered(width) }
}

// Moves figures apart, keeping their order so that their pointer lines can't cross. Each goes
// halfway between where pushing them all back and pushing them all forward would leave it, so a
// crowd spreads evenly both ways.
fn spread(figures: [Figure]) -> List<Figure> {
  backward = lows_pushed_back(figures)
  var spread_out = List<Figure>(), forward = 0
  for i, figure in figures {
    forward = if i == 0 {
      figure.fills.low
    } else {
      max(figure.fills.low, forward + figures[i - 1].fills.length())
    }

    low = (backward[i] + forward).floor_div(2)
    spread_out.push(Figure { ..figure, fills: Span { low, high: low + figure.fills.length() } })
  }

  spread_out
}

fn lows_pushed_back(figures: [Figure]) -> List<Int> {
  var lows = figures.map(figure => figure.fills.low)
  for i in reverse 1..lows.size {
    lows[i - 1] = min(lows[i - 1], lows[i] - figures[i - 1].fills.length())
  }

  lows
}
