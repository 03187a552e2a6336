test "the costliest year that can be is a share of the smallest allowance" {
  // Every reading of every day makes half a cycle that uses a whole life.
  used: Ppm = Ppm(500_000) * (366 * 100_000)
  expect percent_of(used, Allowance { life_ppm: 1 }) == 1_830_000_000_000_000
}

test "a share is rounded to the nearest hundredth of a percent" {
  expect percent_of(2, Allowance { life_ppm: 3 }) == 66.67
}
