import ./rainflow { Celsius }

fn point(at: Str, celsius: Celsius) -> Reading {
  Reading { at: time.parse(at) else panic("that's a time"), celsius }
}

test "each year that a move runs past ends on the move's line" {
  (from, to) = (point("2027-12-31T00:00:00Z", 568), point("2029-01-02T00:00:00Z", 200))
  expect with_year_ends([from, to], :every_move) == [
    from,
    point("2027-12-31T23:59:59.999999Z", 567),
    point("2028-12-31T23:59:59.999999Z", 201),
    to,
  ]
}

test "a curve that stays in one year, or says how the year ends, gains no point" {
  start = point("2027-12-31T23:59:59.999999Z", 565)
  expect with_year_ends([point("2027-01-01T00:00:00Z", 290), start], :every_move).size == 2
  expect with_year_ends([start, point("2028-01-01T00:00:00Z", 290)], :every_move).size == 2
}

test "the longest and widest move fits, even past the end of the calendar" {
  ends = [point("2027-03-01T00:00:00Z", -100), point("9999-12-31T23:59:59Z", 1_000)]
  beyond = Reading { at: ends[1].at + 23h, celsius: -100 }
  expect with_year_ends(ends + [beyond], :every_move).size == 3 + 9_999 - 2_027
}
