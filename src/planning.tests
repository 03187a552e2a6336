import ./life { Ppm }
import ./models {
  celsius, every_sensor, first_overspent, Level, overspends, reported, start_of, used_by,
}
import ./sample_state { state_with_tank }

const new_year = start_of(2028)

// The times at which a plan may have a point, or a sensor report. The first five are in 2027.
const offsets = [-6h, -3h, -1h, -1m, -1us, 0s, 1m, 1h, 6h]

// These are on the morning of 2027's last day.
fn past_of(levels: [Level]) -> List<Reading> {
  List.filled_by(levels.size, at => Reading {
    at: new_year - 24h + 1h * at,
    celsius: celsius(levels[at]),
  })
}

type Room = Int where 1 <= it <= 60

test "a plan is refused just if following it could overspend, however often the sensor reports" (
  past_levels: [Level; 3],
  planned: [Level?; 9],
  samples: [Bool; 9],
  room: [Room; 2],
) {
  past = past_of(past_levels)
  var points = List<Reading>()
  for slot, level in planned {
    points.push(Reading { at: new_year + offsets[slot], celsius: celsius(level else continue) })
  }

  if points.is_empty() { return }
  allowed = [used_by(past, 2027) + Ppm(room[0]), Ppm(room[1])]
  plan = make_plan(state_with_tank(past, allowed), "hot", points, "omar", new_year - 12h)

  times = offsets.map(offset => new_year + offset)
  var sampled = List<Moment>()
  for slot, at in times {
    if samples[slot] { sampled.push(at) }
  }

  sensors: List<List<Moment>> = [[], sampled, times]
  expect (plan.judgement.verdict is :refused)
    == sensors.any(sensor => overspends(past, reported(past, points, sensor), allowed))
}

const allowances: [Ppm; 4] = [22, 39, 260, 1_000]
type AllowanceNumber = Int where 0 <= it < 4

test "over several New Years, it's refused just if silence during some moves could overspend" (
  past_levels: [Level; 3],
  has_past: Bool,
  planned: [[Level?; 3]; 3],
  room: [AllowanceNumber; 4],
  is_sent_in_2028: Bool,
) {
  past = past_of(if has_past { past_levels[..] } else { [] })
  now = if is_sent_in_2028 { new_year } else { new_year - 12h }
  var points = List<Reading>()
  for number, levels in planned {
    for slot, level in levels {
      at = start_of(2028 + number) + [-6h, 0s, 6h][slot]
      if now <= at {
        points.push(Reading { at, celsius: celsius(level else continue) })
      }
    }
  }

  if points.is_empty() { return }
  var allowed = room.map(number => allowances[number])
  allowed[0] += used_by(past, 2027)
  plan = make_plan(state_with_tank(past, allowed), "hot", points, "omar", now)
  expect plan.judgement.years.all(judged => judged.year >= time.date(now).year)

  over = every_sensor(past, points, now)
    .filter_map(sensor => first_overspent(past, reported(past, points, sensor), allowed))
  expect (plan.judgement.verdict is :refused) == not over.is_empty()

  // The first year that it shows as refused is the first that any sensor could overspend.
  refused = plan.judgement.years.filter(judged => judged.verdict is :refused)
  expect refused.map(judged => Int(judged.year)).first() == over.min()
}
