import json
import ./models { astm_wear, celsius, Level, sample_table }

test "a swing is priced by the first band that covers it" {
  expect sample_table.full_cycle(50) == 0
  expect sample_table.full_cycle(50.01) == 2
  expect sample_table.full_cycle(300) == 40
  expect sample_table.full_cycle(300.01) == 500
}

test "half of the smallest price is exact" {
  expect LifeTable { bands: [], beyond_ppm: 0.001 }.half_cycle(10) == 0.0005
}

test "a closed cycle uses its price, and an open swing half of its own" {
  expect sample_table.wear(Count.of([290, 500, 400, 565])) == 2 + 20
}

test "a table is refused unless it rises" {
  text = each(
    `{"bands":[{"up_to":9,"life_ppm":1},{"up_to":8,"life_ppm":2}],"beyond_ppm":3}`,
    `{"bands":[{"up_to":9,"life_ppm":1},{"up_to":9,"life_ppm":2}],"beyond_ppm":3}`,
    `{"bands":[{"up_to":8,"life_ppm":2},{"up_to":9,"life_ppm":1}],"beyond_ppm":3}`,
    `{"bands":[{"up_to":8,"life_ppm":4}],"beyond_ppm":3}`,
    `{"bands":[{"up_to":8,"life_ppm":-1}],"beyond_ppm":3}`,
    `{"bands":[{"up_to":8,"life_ppm":1}]}`,
  )

  expect json.try_decode<LifeTable>(text) is none
}

test "wear is what the standard's half cycles add up to" (levels: List<Level>) {
  history = levels.map(celsius)
  expect sample_table.wear(Count.of(history)) == astm_wear(history)
}
