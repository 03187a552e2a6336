import ./models { sample_table }
import ./rainflow { Celsius }

const allowance = Allowance { life_ppm: 100 }

fn planned(year: Year, used_ppm: Ppm, temperatures: [Celsius]) -> PlannedYear {
  PlannedYear { year, allowance, used_ppm, planned: Count.of(temperatures) }
}

test "a plan may reach a limit, but not pass it" {
  expect verdict_for(allowance, 70, 10) == :cleared
  expect verdict_for(allowance, 70, 10.0001) == :warned
  expect verdict_for(allowance, 70, 30) == :warned
  expect verdict_for(allowance, 70, 30.0001) == :refused
}

test "in an overspent year, only a plan that costs nothing is let through" {
  expect verdict_for(allowance, 150, 0) == :warned
  expect verdict_for(allowance, 150, 0.0001) == :refused
}

test "a plan that's harmless alone is refused when it completes a larger cycle" {
  plan = [planned(2027, 0, [530, 570])]
  expect judge(sample_table, Count(), plan).cost_ppm == 0

  // The tank was cooled to 240, and has come most of the way back.
  judgement = judge(sample_table, Count.of([20, 565, 240, 530]), plan)
  expect judgement.verdict == :refused and judgement.largest_cycle_closed == 325
  expect judgement.cost_ppm == 250 - 20
}

test "a plan over New Year has to fit each year, and one can't borrow from the other" {
  history = Count.of([565])
  fits = judge(sample_table, history, [planned(2026, 70, [290]), planned(2027, 0, [565])])
  expect fits.verdict == :warned and fits.cost_ppm == 40
  expect fits.years.map(year => year.verdict) == [:warned, :cleared]

  over = judge(sample_table, history, [planned(2026, 90, [290]), planned(2027, 0, [565])])
  expect over.verdict == :refused
}
