import random
import tasks
import ./life { Band, TablePpm }
import ./models { celsius, Level }
import ./rainflow { Degrees }
import ./sample_state { state_with_tank }

test "the costliest year that can be is a share of the smallest allowance" {
  // Every reading of every day makes half a cycle that uses a whole life.
  used: Ppm = Ppm(500_000) * (366 * 100_000)
  expect percent_of(used, Allowance { life_ppm: 1 }) == 1_830_000_000_000_000
}

test "a share is rounded to the nearest hundredth of a percent" {
  expect percent_of(2, Allowance { life_ppm: 3 }) == 66.67
}

type Run = Int where 0 <= it <= 1_500

// Swings that each get larger, and then ones that each get smaller. That's the shape of every
// history's open points, and none of these closes.
fn open_swings(growing: Run, shrinking: Run) -> List<Celsius> {
  List.filled_by(growing + shrinking, at => {
    inset = Degrees.units((at - growing).abs())
    if at % 2 == 0 { inset } else { 1_000 - inset }
  })
}

const new_year = first_day(2001).start_of_day()

const longest_table = LifeTable {
  bands: List.filled_by(200, at => Band { up_to: Degrees(5 * (at + 1)), life_ppm: TablePpm(at) }),
  beyond_ppm: 999,
}

fn spaced_out(temperatures: [Celsius], first: Moment, step: Duration) -> List<Reading> {
  List.filled_by(temperatures.size, at => Reading {
    at: first + step * at,
    celsius: temperatures[at],
  })
}

// A test's CPU time is counted in steps, so this doesn't depend on the machine.
test "the reports stay cheap, however many swings the earlier years left open" (
  growing: Run,
  shrinking: Run,
  levels: [Level; 4],
) {
  past = spaced_out(open_swings(growing, shrinking), first_day(2000).start_of_day(), 1s)
  daily = List.filled_by(365, day => celsius(levels[day % 4]))
  state = state_with_tank(past + spaced_out(daily, new_year, 24h), life_table: longest_table)
  tasks.isolated(limits: tasks.Limits { cpu: :total(100ms) }, () => {
    expect view_year(state, "hot", 2001, 366, Moment.epoch()).used_in_earlier_years_ppm >= 0
    expect view_cycles(state.history, "hot", Period {}).open.size >= growing + shrinking - 1
  })
}

type Spread = Int where 0 <= it <= 100_000

// All of the days are alike, so the year has no more sizes of swing than two of them do.
test "the reports need the memory for a day's swings, and not for all the year's days at once" (
  spread: Spread,
  seed: u8,
  is_ringing: Bool,
) {
  var rng = random.new(seed), noise = List<Celsius>()
  for _ in 0..96 { noise.push(Degrees.units(rng.between(0, spread))) }
  day = if is_ringing { open_swings(seed % 96, 96 - seed % 96) } else { noise }
  state = state_with_tank(spaced_out(day.repeat(365), new_year, 15m), life_table: longest_table)
  tasks.isolated(limits: tasks.Limits { memory: 256 << 10 }, () => {
    report = view_year(state, "hot", 2001, 366, Moment.epoch())
    expect report.costliest_days.sum(costly => costly.used_ppm) == report.used_ppm
    expect view_year(state, "hot", 2002, 366, Moment.epoch()).used_in_earlier_years_ppm
      == report.used_ppm
    _ = view_cycles(state.history, "hot", Period {})
  })
}
