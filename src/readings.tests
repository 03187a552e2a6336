fn reading(second: u8, celsius: Celsius) -> Reading {
  Reading { at: Moment.from_seconds(second), celsius }
}

test "late readings take their place, and repeats are ignored" {
  var log = DayLog {}
  expect log.merge([reading(3, 300), reading(1, 100), reading(3, 300)]) == 2
  expect log.merge([reading(2, 200), reading(1, 100)]) == 1
  expect log.readings == [reading(1, 100), reading(2, 200), reading(3, 300)]
}

test "a second temperature for one time is refused, with the rest of its batch" {
  var log = DayLog {}
  expect log.merge([reading(1, 100), reading(1, 101)]) fails Disagreement { .. }
  expect log.merge([reading(1, 100)]) == 1
  expect log.merge([reading(0, 50), reading(1, 101)]) fails Disagreement { .. }
  expect log.readings == [reading(1, 100)]
}

test "a removal takes both ends of its span, and nothing outside it" {
  var log = DayLog {}
  _ = log.merge([reading(1, 100), reading(2, 500), reading(3, 200), reading(4, 400)])
  expect log.remove(Moment.from_seconds(2), Moment.from_seconds(3))
    == [reading(2, 500), reading(3, 200)]
  expect log.remove(Moment.from_seconds(4), Moment.from_seconds(1)).is_empty()
  expect log.count().open == [100, 400]
}
