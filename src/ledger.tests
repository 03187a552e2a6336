import ./models { astm_wear, celsius, Level, sample_table }

test "a swing that's open at year's end is charged in two parts, which make one cycle" {
  // The tank cools by 275 degrees in December, and is heated again in January.
  first_fill = Count.of([20, 565])
  years = [Count.of([290]), Count.of([565])]
  expect charge_each(sample_table, first_fill, years) == [20, 20]
}

test "a swing that grows into the next year is charged only the difference there" {
  expect charge_each(sample_table, Count(), [Count.of([565, 400]), Count.of([290])]) == [5, 15]
}

test "each stretch costs what it adds to the standard's count, and never less than nothing" (
  past: List<Level>,
  stretches: List<List<Level>>,
) {
  var history = past.map(celsius)
  counts = stretches.map(stretch => Count.of(stretch.map(celsius)))
  for at, cost in charge_each(sample_table, Count.of(history), counts) {
    was = astm_wear(history)
    history += stretches[at].map(celsius)
    expect cost == astm_wear(history) - was and cost >= 0
  }
}
