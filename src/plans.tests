import ./ledger { Allowance }
import ./life { Ppm }
import ./models { astm_wear, celsius, Level, sample_table }
import ./rainflow { Celsius, Degrees }
import ./state { TableRevision, Tank, YearAllowance }

const new_year = first_day(2028).start_of_day()

// The times at which a plan may have a point, or a sensor report. The first five are in 2027.
const offsets = [-6h, -3h, -1h, -1m, -1us, 0s, 1m, 1h, 6h]

// A tank that has been through `past`, with that much allowed in 2027 and 2028.
fn tank_with(past: [Reading], allowed: [Ppm]) -> State {
  var state = State {}
  (set_by, set_at) = ("eve", Moment.epoch())
  state.tanks.insert("hot", Tank { added_by: set_by, added_at: set_at })
  state.tables.insert(("hot", 1), TableRevision { life_table: sample_table, set_by, set_at })
  for at, life_ppm in allowed {
    allowance = Allowance { life_ppm }
    state.allowances.put(("hot", 2027 + at), YearAllowance { allowance, set_by, set_at })
  }

  _ = state.history.record("hot", past) catch _ { panic("no two are at one time") }
  state
}

// What a sensor reports if the tank moves steadily from each point to the next. It catches the
// points themselves, and whichever other times it `samples`.
fn reported(points: [Reading], samples: [Bool]) -> List<Reading> {
  var readings = copy points
  for leg in 1..points.size {
    (from, to) = (points[leg - 1], points[leg])
    for slot, offset in offsets {
      at = new_year + offset
      if not (samples[slot] and from.at < at < to.at) { continue }
      share = (at - from.at).float_seconds() / (to.at - from.at).float_seconds()
      moved = Degrees.from_float(share * F64((to.celsius - from.celsius).units) / 100.0, :half_up)
      readings.push(Reading { at, celsius: from.celsius + (moved else panic("it's finite")) })
    }
  }

  readings.sorted_by(reading => reading.at)
}

// What 2027 and 2028 have used, by the standard's count.
fn used_by_year(readings: [Reading]) -> [Ppm; 2] {
  in_2027 = astm_wear(readings.filter(reading => reading.at < new_year).map(each => each.celsius))
  [in_2027, astm_wear(readings.map(reading => reading.celsius)) - in_2027]
}

fn overspends(past: List<Reading>, then: [Reading], allowed: [Ppm]) -> Bool {
  (was, now) = (used_by_year(past), used_by_year(past + then))
  [0, 1].any(year => now[year] > was[year] and now[year] > allowed[year])
}

type Room = Int where 1 <= it <= 60

test "a plan is refused just if following it could overspend, however often the sensor reports" (
  past_levels: [Level; 3],
  planned: [Level?; 9],
  samples: [Bool; 9],
  room: [Room; 2],
) {
  past = List.filled_by(3, at => Reading {
    at: new_year - 24h + 1h * at,
    celsius: celsius(past_levels[at]),
  })

  var points = List<Reading>()
  for slot, level in planned {
    points.push(Reading { at: new_year + offsets[slot], celsius: celsius(level else continue) })
  }

  if points.is_empty() { return }
  allowed = [used_by_year(past)[0] + Ppm(room[0]), Ppm(room[1])]
  plan = make_plan(tank_with(past, allowed), "hot", points, "omar", new_year - 12h)

  sensors = [[false; 9], samples, [true; 9]]
  expect (plan.judgement.verdict is :refused)
    == sensors.any(sensor => overspends(past, reported(points, sensor), allowed))
}
