// A slow, plain account of a remodel, written from the ticket. It rules the ground into cells, and
// looks at each one. Keep it apart from the code that it checks: it only borrows their types.
import ./geometry { Rect, Span }

// Lines along every edge of some rectangles, so that nothing changes inside a cell.
pub fn grid(rects: [Rect]) -> (List<Int>, List<Int>) {
  (
    Set.of(rects.flat_map(rect => [rect.x.low, rect.x.high])).keys().sorted(),
    Set.of(rects.flat_map(rect => [rect.y.low, rect.y.high])).keys().sorted(),
  )
}

// Splits a shape whose edges are all among those of `rects`. For each piece, it tries every
// rectangle of the cells that are left.
pub fn split(rects: [Rect], is_in_shape: fn(Int, Int) -> Bool) -> List<Rect> {
  (xs, ys) = grid(rects)
  var left = ys.map(y => xs.map(x => is_in_shape(x, y))), pieces = List<Rect>()
  while largest(left, xs, ys) is some((west, north, east, south)) {
    pieces.push(Rect {
      x: Span { low: xs[west], high: xs[east] },
      y: Span { low: ys[north], high: ys[south] },
    })

    for row in north..south {
      for column in west..east { left[row][column] = false }
    }
  }

  pieces
}

// It goes from north to south, west to east and wide to narrow, so the first one wins a tie.
fn largest(cells: [List<Bool>], xs: [Int], ys: [Int]) -> (Int, Int, Int, Int)? {
  var best: (Int, Int, Int, Int)? = none, most = 0
  for north in 0..ys.size {
    for west in 0..xs.size {
      var limit = xs.size - 1
      for south in north + 1..ys.size {
        var east = west
        while east < limit and cells[south - 1][east] { east += 1 }
        if east == west { break }
        limit = east
        area = (xs[east] - xs[west]) * (ys[south] - ys[north])
        if area > most {
          best = (west, north, east, south)
          most = area
        }
      }
    }
  }

  best
}
