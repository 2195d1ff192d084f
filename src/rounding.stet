// Rounds the figures of a row so that they still add up. Everything here is in grains.
import ./geometry { Span }

// Figures are whole multiples of this. With a step of one grain, they're exact.
pub type Step = Int where it > 0

// What was asked for. A sheet that's rounded to one grain has exact figures too, but gives its
// step.
pub type Precision = exact | rounded(Step)

pub fn Precision.step(self) -> Step {
  // The claims on the rows are put in terms of this, so they depend on it.
  claim if self is :rounded(given) { result == given } else { result == 1 }

  match self {
    :exact => 1
    :rounded(step) => step
  }
}

pub spec fn is_near(figure: Int, length: Int, step: Step) -> Bool {
  figure.floor_mod(step) == 0 and -step < figure - length < step
}

pub spec fn nearest(length: Int, step: Step) -> Int {
  // It's a multiple that's within half a step, and halves go up.
  claim result.floor_mod(step) == 0 and -step < 2 * (result - length) <= step

  (length + step / 2).floor_div(step) * step
}

// How far apart a span's ends are, once their distances from the start have been rounded.
pub spec fn between(span: Span, start: Int, step: Step) -> Int {
  nearest(span.high - start, step) - nearest(span.low - start, step)
}

// A tape measure that's hooked on at `start`, and only has a mark at every step.
pub data Tape { start: Int, step: Step }

fn Tape.reading(self, place: Int) -> Int {
  claim result == nearest(place - @start, @step)

  (place - @start + @step / 2).floor_div(@step) * @step
}

// It's the two ends that are rounded, and not the length. So what one span gains the next one
// loses, and errors can't pile up along a row.
pub fn Tape.measure(self, span: Span) -> Int {
  claim is_near(result, span.high - span.low, @step)
  claim result == between(span, @start, @step)

  @reading(span.high) - @reading(span.low)
}
