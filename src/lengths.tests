test "metric lengths are read in millimeters" {
  expect parse(each("3.6m", "360cm", "3600mm", "3.600000000000000000000000m")) == (3600, :metric)
  expect parse("-0.025m") == (-25, :metric)
}

test "feet and inches are read in sixteenths" {
  expect parse(each(`12'6"`, `12'-6"`, `12' 6"`, "12ft6in", "12.5ft", `150"`)) == (2400, :imperial)
  expect parse(each(`4-1/2"`, `4 1/2"`, "4.5in", `9/2"`)) == (72, :imperial)
  expect parse("0.0625in") == (1, :imperial)
}

test "a length is never guessed or rounded" {
  expect parse(
    each("", "12", "m", "1.m", "--1m", "1,5m", "12'6", `1/0"`, `1'2'3"`)
  ) fails :malformed
  expect parse(each("0.5mm", "1.0001m", `1/3"`, `1/32"`, "0.1ft")) fails :too_fine
  expect parse(each("10001m", "99999999999999999999999mm", "60000ft")) fails :too_long
}

test "figures are written as a builder reads them" {
  expect Units.metric.figure(3600) == "3600"
  expect Units.metric.phrase(3600) == "3600 mm"
  expect Units.imperial.figure(2408) == `12'-6 1/2"`
  expect Units.imperial.figure(192) == `1'-0"`
  expect Units.imperial.figure(196) == `1'-0 1/4"`
  expect Units.imperial.figure(168) == `10 1/2"`
  expect Units.imperial.figure(3) == `3/16"`
}

test "a written length reads back exactly" (length: Length, units: Units) {
  expect parse(units.as_typed(length.abs())) == (length.abs(), units)
}

test "every sixteenth up to 20 feet reads back exactly" {
  for grains in 0..=20 * foot {
    expect parse(Units.imperial.figure(grains)) == (grains, :imperial)
  }
}
