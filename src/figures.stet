// Finds a place along a row for each of its figures.
import ./geometry { Span }
import ./lettering
import ./rounding { Step, Tape }
import ./scales { Scale }

pub const font_size = 2600
const padding = 700  // This is kept clear at each end of a figure.

// The figure's text says `length`, which is in grains and may be rounded. It `measures` one
// span of the paper and `fills` another.
pub data Figure { length: Int, text: Text, measures: Span, fills: Span }

// A figure that's too wide to go between its ticks is moved out to a lane beside the row.
pub data Figures { between_ticks: List<Figure>, moved_out: List<Figure> }

spec fn filled(figure: Figure) -> Int { figure.fills.high - figure.fills.low }
spec fn total(figures: [Figure]) -> Int { figures.sum(figure => figure.length) }

spec fn are_apart(figures: [Figure]) -> Bool {
  every i in 1..figures.size { figures[i - 1].fills.high <= figures[i].fills.low }
}

spec fn Figure.is_for(self, span: Span, scale: Scale, step: Step) -> Bool {
  rounding.is_near(@length, span.high - span.low, step) and @measures == scale.span(span)
}

pub spec fn Figures.total(self) -> Int { total(@between_ticks) + total(@moved_out) }

// There are as many figures as spans, and each span has one that says its length to within a step,
// and belongs to its own piece of paper.
pub spec fn Figures.are_for(self, spans: [Span], scale: Scale, step: Step) -> Bool {
  @between_ticks.size + @moved_out.size == spans.size and every span in spans {
    (any figure in @between_ticks { figure.is_for(span, scale, step) })
      or (any figure in @moved_out { figure.is_for(span, scale, step) })
  }
}

spec fn hold_their_text(figures: [Figure]) -> Bool {
  every figure in figures {
    filled(figure) >= lettering.exact_width(figure.text, font_size)
  }
}

// A figure's text either fits between its own ticks, or is moved clear of the one before it.
pub spec fn Figures.have_places(self) -> Bool {
  hold_their_text(@between_ticks)
    and hold_their_text(@moved_out)
    and are_apart(@moved_out)
    and every figure in @between_ticks { figure.measures.holds(figure.fills) }
}

pub fn place(spans: [Span], scale: Scale, tape: Tape) -> Figures {
  // Every measurement gets a figure, and together they say the same length.
  claim result.are_for(spans, scale, tape.step)
  claim result.total() == spans.sum(span => rounding.between(span, tape.start, tape.step))

  claim result.have_places()

  var between_ticks = List<Figure>(), cramped = List<Figure>()
  for i, span in spans {
    invariant total(between_ticks) + total(cramped)
      == spans[..i].sum(done => rounding.between(done, tape.start, tape.step))

    figure = centered_figure(span, scale, tape)
    if figure.measures.holds(figure.fills) {
      between_ticks.push(figure)
    } else {
      cramped.push(figure)
    }
  }

  placed = Figures { between_ticks, moved_out: spread(cramped) }
  proof moving_keeps_spans(cramped, placed, spans, scale, tape.step)
  placed
}

// Moving a figure doesn't change which span it's for.
proof fn moving_keeps_spans(
  cramped: [Figure],
  placed: Figures,
  spans: [Span],
  scale: Scale,
  step: Step,
) {
  require placed.moved_out.size == cramped.size and every i, figure in cramped {
    placed.moved_out[i].length == figure.length and placed.moved_out[i].measures == figure.measures
  }

  require placed.between_ticks.size + cramped.size == spans.size and every span in spans {
    (any figure in placed.between_ticks { figure.is_for(span, scale, step) })
      or (any figure in cramped { figure.is_for(span, scale, step) })
  }

  claim placed.are_for(spans, scale, step)
}

fn centered_figure(span: Span, scale: Scale, tape: Tape) -> Figure {
  claim result.is_for(span, scale, tape.step)
  claim filled(result) >= lettering.exact_width(result.text, font_size)

  measures = scale.span(span)
  length = tape.measure(span)
  text = scale.units.figure(length)
  width = lettering.width(text, font_size) + 2 * padding
  Figure { length, text, measures, fills: measures.centered(width) }
}

// Moves figures apart, keeping their order so that their pointer lines can't cross. Each goes
// halfway between where pushing them all back and pushing them all forward would leave it, so a
// crowd spreads evenly both ways.
fn spread(figures: [Figure]) -> List<Figure> {
  claim result.size == figures.size and total(result) == total(figures)
  claim every i, figure in figures {
    result[i].length == figure.length and result[i].measures == figure.measures
  }

  claim are_apart(result)
  claim if hold_their_text(figures) { hold_their_text(result) }

  backward = lows_pushed_back(figures)
  var spread_out = List<Figure>(), forward = 0
  for i, figure in figures {
    // Both ways of pushing keep neighbors apart, so their average does too.
    invariant spread_out.size == i and are_apart(spread_out)
    invariant if i > 0 {
      spread_out[i - 1].fills.high
        == (backward[i - 1] + forward).floor_div(2) + filled(figures[i - 1])
    }

    forward = if i == 0 {
      figure.fills.low
    } else {
      max(figure.fills.low, forward + figures[i - 1].fills.length())
    }

    low = (backward[i] + forward).floor_div(2)
    spread_out.push(Figure { ..figure, fills: Span { low, high: low + figure.fills.length() } })
  }

  spread_out
}

fn lows_pushed_back(figures: [Figure]) -> List<Int> {
  claim result.size == figures.size
  claim every i in 1..result.size { result[i - 1] + filled(figures[i - 1]) <= result[i] }

  var lows = figures.map(figure => figure.fills.low)
  for i in reverse 1..lows.size {
    invariant every done in i..lows.size {
      lows[done - 1] + filled(figures[done - 1]) <= lows[done]
    }

    lows[i - 1] = min(lows[i - 1], lows[i] - figures[i - 1].fills.length())
  }

  lows
}
