fn placed(lengths: [Int], scale: Scale) -> Figures {
  var spans = List<Span>(), low = 0
  for length in lengths {
    spans.push(Span { low, high: low + length })
    low += length
  }

  place(spans, scale, Tape { start: 0, step: 1 })
}

test "only a cramped figure is moved out" {
  figures = placed([300, 4000, 100], Scale { units: :metric, ratio: 50 })
  expect figures.between_ticks.map(figure => figure.length) == [300, 4000]
  expect figures.moved_out.map(figure => figure.length) == [100]
}

test "a crowd spreads both ways" {
  moved = placed([100, 100, 100], Scale { units: :metric, ratio: 100 }).moved_out
  expect moved.map(figure => (figure.fills.middle() - figure.measures.middle()) / 100)
    == [-47, 0, 47]
}

test "every figure has a place of its own" (sizes: List<u16>, scale: Scale) {
  lengths = sizes.map(size => Int(size) + 1)
  figures = placed(lengths, scale)
  expect (figures.between_ticks + figures.moved_out).map(figure => figure.length).sorted()
    == lengths.sorted()
  for lane in [figures.between_ticks, figures.moved_out] {
    for i in 1..lane.size {
      expect lane[i - 1].fills.high <= lane[i].fills.low
      expect lane[i - 1].measures.high <= lane[i].measures.low
    }
  }
}
