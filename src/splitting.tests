import ./model { covers }
import ./remodel_model
import ./samples { rect }

test "the largest rectangle may run through several pieces" {
  expect largest_first([]) == []
  expect largest_first([rect(0, 0, 3, 3), rect(3, 1, 6, 3), rect(5, 1, 9, 4)])
    == [rect(0, 1, 9, 3), rect(5, 3, 9, 4), rect(0, 0, 3, 1)]
}

test "a tie goes to the northmost, then the westmost, then the widest" {
  cross = [rect(0, 1, 3, 2), rect(1, 0, 2, 3)]
  expect largest_first(cross) == [rect(1, 0, 2, 3), rect(0, 1, 1, 2), rect(2, 1, 3, 2)]

  corner = [rect(0, 0, 1, 3), rect(0, 0, 3, 1)]
  expect largest_first(corner) == [rect(0, 0, 3, 1), rect(0, 1, 1, 3)]
}

// The grid is small, so that there are many ties.
test "any shape splits as trying every rectangle does" (corners: List<[u8; 4]>) {
  shape = corners.first_items(14).map(numbers => {
    (x, y) = (Int(numbers[0] % 8) - 4, Int(numbers[1] % 8) - 4)
    rect(x, y, x + numbers[2] % 5, y + numbers[3] % 5)
  })

  expect largest_first(shape)
    == remodel_model.split(shape, (x, y) => shape.any(piece => covers(piece, x, y)))
}
