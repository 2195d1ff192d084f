fn measured(ticks: [Int], step: Step) -> List<Int> {
  tape = Tape { start: ticks[0], step }
  List.filled_by(ticks.size - 1, i => tape.measure(Span { low: ticks[i], high: ticks[i + 1] }))
}

test "a whole row goes to the nearest multiple, halves up, wherever it starts" {
  start = each(0, -305, 7)
  (length, step, figure) =
    each((3604, 10, 3600), (3605, 10, 3610), (3602, 5, 3600), (3603, 5, 3605), (49, 100, 0))
  expect measured([start, start + length], step) == [figure]
}

test "errors don't pile up along a row" {
  expect measured([0, 1004, 2008, 3012, 4016], 10) == [1000, 1010, 1000, 1010]
  expect measured([0, 5, 10, 15, 20], 10) == [10, 0, 10, 0]
}

test "a length that's already a multiple is kept, even between two halves" {
  expect measured([0, 305, 1505, 1810], 10) == [310, 1200, 300]
}
