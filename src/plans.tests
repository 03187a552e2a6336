import ./ledger { Allowance }
import ./life { Ppm }
import ./models { astm_wear, celsius, Level, sample_table }
import ./rainflow { Celsius, Degrees }
import ./state { TableRevision, Tank, YearAllowance }

const new_year = first_day(2028).start_of_day()

// The times at which a plan may have a point, or a sensor report. The first five are in 2027.
const offsets = [-6h, -3h, -1h, -1m, -1us, 0s, 1m, 1h, 6h]

// A tank that has been through `past`, with that much allowed in each year from 2027.
fn tank_with(past: [Reading], allowed: [Ppm]) -> State {
  var state = State {}
  (set_by, set_at) = ("eve", Moment.epoch())
  state.tanks.insert("hot", Tank { added_by: set_by, added_at: set_at })
  state.tables.insert(("hot", 1), TableRevision { life_table: sample_table, set_by, set_at })
  for at, life_ppm in allowed {
    allowance = Allowance { life_ppm }
    state.allowances.put(("hot", 2027 + at), YearAllowance { allowance, set_by, set_at })
  }

  _ = state.history.record("hot", past) catch _ { panic("no two are at one time") }
  state
}

fn moves(past: [Reading], points: [Reading]) -> List<(Reading, Reading)> {
  line = past.last_items(1) + points
  List.filled_by(line.size - 1, at => (line[at], line[at + 1]))
}

// What a sensor reports if the tank moves steadily from its last reading to each point in turn. It
// catches the points themselves, and whichever other times it `samples`.
fn reported(past: [Reading], points: [Reading], samples: [Moment]) -> List<Reading> {
  var readings = copy points
  for (from, to) in moves(past, points) {
    for at in samples {
      if not (from.at < at < to.at) { continue }
      share = (at - from.at).float_seconds() / (to.at - from.at).float_seconds()
      moved = Degrees.from_float(share * F64((to.celsius - from.celsius).units) / 100.0, :half_up)
      readings.push(Reading { at, celsius: from.celsius + (moved else panic("it's finite")) })
    }
  }

  readings.sorted_by(reading => reading.at)
}

fn start_of(year: Year) -> Moment { first_day(year).start_of_day() }

fn wear_before(readings: [Reading], year: Year) -> Ppm {
  astm_wear(readings.filter(reading => reading.at < start_of(year)).map(each => each.celsius))
}

// What a year has used, by the standard's count.
fn used_by(readings: [Reading], year: Year) -> Ppm {
  wear_before(readings, year + 1) - wear_before(readings, year)
}

fn overspends(past: List<Reading>, then: [Reading], allowed: [Ppm]) -> Bool {
  for at, life_ppm in allowed {
    used = used_by(past + then, 2027 + at)
    if used > used_by(past, 2027 + at) and used > life_ppm { return true }
  }

  false
}

// These are on the morning of 2027's last day.
fn past_of(levels: [Level]) -> List<Reading> {
  List.filled_by(levels.size, at => Reading {
    at: new_year - 24h + 1h * at,
    celsius: celsius(levels[at]),
  })
}

type Room = Int where 1 <= it <= 60

test "a plan is refused just if following it could overspend, however often the sensor reports" (
  past_levels: [Level; 3],
  planned: [Level?; 9],
  samples: [Bool; 9],
  room: [Room; 2],
) {
  past = past_of(past_levels)
  var points = List<Reading>()
  for slot, level in planned {
    points.push(Reading { at: new_year + offsets[slot], celsius: celsius(level else continue) })
  }

  if points.is_empty() { return }
  allowed = [used_by(past, 2027) + Ppm(room[0]), Ppm(room[1])]
  plan = make_plan(tank_with(past, allowed), "hot", points, "omar", new_year - 12h)

  times = offsets.map(offset => new_year + offset)
  var sampled = List<Moment>()
  for slot, at in times {
    if samples[slot] { sampled.push(at) }
  }

  sensors: List<List<Moment>> = [[], sampled, times]
  expect (plan.judgement.verdict is :refused)
    == sensors.any(sensor => overspends(past, reported(past, points, sensor), allowed))
}

// Every choice of which moves the sensor reports during, as the ends of years that it then catches.
// It's too late to catch one that has gone by.
fn every_sensor(past: [Reading], points: [Reading], now: Moment) -> List<List<Moment>> {
  year_ends = [2028, 2029, 2030].map(year => start_of(year) - 1us).filter(at => now < at)
  var sensors: List<List<Moment>> = [[]]
  for (from, to) in moves(past, points) {
    caught = year_ends.filter(at => from.at < at < to.at)
    if not caught.is_empty() { sensors += sensors.map(sensor => sensor + caught) }
  }

  sensors
}

const allowances: [Ppm; 4] = [22, 39, 260, 1_000]
type AllowanceNumber = Int where 0 <= it < 4

test "over several New Years, it's refused just if silence during some moves could overspend" (
  past_levels: [Level; 3],
  has_past: Bool,
  planned: [[Level?; 3]; 3],
  room: [AllowanceNumber; 4],
  is_sent_in_2028: Bool,
) {
  past = past_of(if has_past { past_levels[..] } else { [] })
  now = if is_sent_in_2028 { new_year } else { new_year - 12h }
  var points = List<Reading>()
  for number, levels in planned {
    for slot, level in levels {
      at = start_of(2028 + number) + [-6h, 0s, 6h][slot]
      if now <= at {
        points.push(Reading { at, celsius: celsius(level else continue) })
      }
    }
  }

  if points.is_empty() { return }
  var allowed = room.map(number => allowances[number])
  allowed[0] += used_by(past, 2027)
  plan = make_plan(tank_with(past, allowed), "hot", points, "omar", now)
  expect plan.judgement.years.all(judged => judged.year >= time.date(now).year)

  sensors = every_sensor(past, points, now)
  expect (plan.judgement.verdict is :refused)
    == sensors.any(sensor => overspends(past, reported(past, points, sensor), allowed))
}
