import tasks
import ./life { Band, TablePpm }
import ./models { celsius, Level }
import ./rainflow { Degrees }
import ./state { TableRevision, Tank }

test "the costliest year that can be is a share of the smallest allowance" {
  // Every reading of every day makes half a cycle that uses a whole life.
  used: Ppm = Ppm(500_000) * (366 * 100_000)
  expect percent_of(used, Allowance { life_ppm: 1 }) == 1_830_000_000_000_000
}

test "a share is rounded to the nearest hundredth of a percent" {
  expect percent_of(2, Allowance { life_ppm: 3 }) == 66.67
}

type Run = Int where 0 <= it <= 1_500

// Swings that each get larger, and then ones that each get smaller. That's the shape of every
// history's open points, and none of these closes.
fn open_swings(growing: Run, shrinking: Run) -> List<Celsius> {
  List.filled_by(growing + shrinking, at => {
    inset = Degrees.units((at - growing).abs())
    if at % 2 == 0 { inset } else { 1_000 - inset }
  })
}

// A tank with the longest table, that went through `past` in 2000, and `daily` in turn in 2001.
fn tank_with(past: [Celsius], daily: [Celsius]) -> State {
  var state = State {}
  (set_by, set_at) = ("eve", first_day(2000).start_of_day())
  bands = List.filled_by(200, at => Band { up_to: Degrees(5 * (at + 1)), life_ppm: TablePpm(at) })
  life_table = LifeTable { bands, beyond_ppm: 999 }
  state.tanks.insert("hot", Tank { added_by: set_by, added_at: set_at })
  state.tables.insert(("hot", 1), TableRevision { life_table, set_by, set_at })

  readings = List.filled_by(past.size, at => Reading { at: set_at + 1s * at, celsius: past[at] })
    + List.filled_by(365, day => Reading {
      at: set_at + 24h * (366 + day),
      celsius: daily[day % daily.size],
    })

  _ = state.history.record("hot", readings) catch _ { panic("no two are at one time") }
  state
}

// A test's CPU time is counted in steps, so this doesn't depend on the machine.
test "the reports stay cheap, however many swings the earlier years left open" (
  growing: Run,
  shrinking: Run,
  levels: [Level; 4],
) {
  state = tank_with(open_swings(growing, shrinking), levels.map(celsius))
  tasks.isolated(limits: tasks.Limits { cpu: :total(100ms) }, () => {
    expect view_year(state, "hot", 2001, 366, Moment.epoch()).used_in_earlier_years_ppm >= 0
    expect view_cycles(state.history, "hot", Period {}).open.size >= growing + shrinking - 1
  })
}
