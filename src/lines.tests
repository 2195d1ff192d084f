import ./samples { rect }

type Small = Int where 0 <= it <= 6

test "a line crosses a box just if some point of it is inside" (
  x: Small,
  y: Small,
  far_x: Small,
  far_y: Small,
) {
  if (x, y) == (far_x, far_y) { return }
  line = Line { from: Point { x, y }, to: Point { x: far_x, y: far_y } }

  // Wherever such a line enters or leaves the box, it has gone a whole number of 60ths of the way.
  var is_inside = false
  for part in 0..=120 {
    (at_x, at_y) = (120 * x + part * (far_x - x), 120 * y + part * (far_y - y))
    if 120 < at_x < 480 and 240 < at_y < 600 { is_inside = true }
  }

  expect line.crosses(rect(1, 2, 4, 5)) == is_inside
}

test "a space keeps its larger side, or a quarter if a line runs right across it" {
  upright = Line { from: Point { x: 3, y: -1 }, to: Point { x: 3, y: 11 } }
  slanted = Line { from: Point { x: -1, y: -1 }, to: Point { x: 11, y: 11 } }
  expect clear_part(rect(0, 0, 10, 10), [upright]) == rect(3, 0, 10, 10)
  expect clear_part(rect(0, 0, 10, 10), [slanted]) == rect(0, 5, 5, 10)
  expect clear_part(rect(4, 0, 10, 2), [upright, slanted]) == rect(4, 0, 10, 2)
}
