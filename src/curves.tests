import ./rainflow { Celsius }

fn point(at: Str, celsius: Celsius) -> Reading {
  Reading { at: time.parse(at) else panic("that's a time"), celsius }
}

fn marked(points: Curve) -> Curve { with_year_ends(none, points, Moment.epoch(), :every_move) }

test "each year that a move runs past ends on the move's line" {
  (from, to) = (point("2027-12-31T00:00:00Z", 568), point("2029-01-02T00:00:00Z", 200))
  expect marked([from, to]) == [
    from,
    point("2027-12-31T23:59:59.999999Z", 567),
    point("2028-12-31T23:59:59.999999Z", 201),
    to,
  ]
}

test "a curve that stays in one year, or says how the year ends, gains no point" {
  start = point("2027-12-31T23:59:59.999999Z", 565)
  expect marked([point("2027-01-01T00:00:00Z", 290), start]).size == 2
  expect marked([start, point("2028-01-01T00:00:00Z", 290)]).size == 2
}

test "the longest and widest move fits, even past the end of the calendar" {
  ends = [point("2027-03-01T00:00:00Z", -100), point("9999-12-31T23:59:59Z", 1_000)]
  beyond = Reading { at: ends[1].at + 23h, celsius: -100 }
  expect marked(ends + [beyond]).size == 3 + 9_999 - 2_027
}

test "the move from the last reading gains just the years' ends that are still to come" {
  (last, first) = (point("2026-12-31T00:00:00Z", 933), point("2029-01-02T00:00:00Z", 200))
  now = point("2027-12-31T23:59:59.999Z", 0).at
  expect with_year_ends(last, [first], now, :every_move)
    == [point("2027-12-31T23:59:59.999999Z", 567), point("2028-12-31T23:59:59.999999Z", 201), first]

  expect with_year_ends(last, [first], now + 1ms, :every_move).size == 2
  expect with_year_ends(none, [first], now, :every_move) == [first]
}
