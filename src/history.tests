import ./models { celsius, Level }
import ./rainflow { Celsius }

// Each name begins with the one before it.
const tanks = ["ho", "hot", "hot-2"]
type TankNumber = Int where 0 <= it < 3

// The ends of the calendar, and some days around a New Year.
const dates = [
  Date { year: 0, month: 1, day: 1 },
  Date { year: 2026, month: 12, day: 31 },
  Date { year: 2027, month: 1, day: 1 },
  Date { year: 2027, month: 2, day: 1 },
  Date { year: 9999, month: 12, day: 31 },
]

// Three times on each of those dates: its first moment, noon and its last.
type Slot = Int where 0 <= it < 15

fn slot_time(slot: Slot) -> Moment {
  dates[slot / 3].start_of_day() + [0s, 12h, 24h - 1us][slot % 3]
}

type Step = record(TankNumber, List<Slot>) | remove(TankNumber, Slot, Slot)

// `known` has a temperature, or none, for each slot.
fn count_of_days(known: [Celsius?], first: Int, end: Int) -> Count {
  Count.of(known[3 * first..3 * end].filter_map(temperature => temperature))
}

fn check_tank(history: History, tank: Str, known: [Celsius?]) {
  last_slot = known.find_last_where(temperature => temperature is not none)
  expect history.last_reading_at(tank) == last_slot.map(slot => slot_time(slot))
  expect history.last_reading(tank)?.celsius == known.filter_map(temperature => temperature).last()

  for last, through in dates {
    expect history.count_before(tank, through) == count_of_days(known, 0, last)
    for first in 0..=last {
      expect history.count_between(tank, dates[first], through)
        == count_of_days(known, first, last + 1)

      var days = List<(Date, Count)>()
      for day in first..=last { days.push((dates[day], count_of_days(known, day, day + 1))) }
      days.retain(((_, count)) => not count.open.is_empty())
      listed = history.dates_between(tank, dates[first], through)
      expect listed.map(date => (date, history.count_on(tank, date))) == days
    }
  }
}

test "every period of every tank is counted as a plain list of its readings is" (
  levels: [[Level; 15]; 3],
  steps: List<Step>,
) {
  var history = History(), known = List.filled(3, List<Celsius?>.filled(15, none))
  for step in steps {
    match step {
      :record(tank, slots) => {
        for slot in slots { known[tank][slot] = celsius(levels[tank][slot]) }
        _ = history.record(tanks[tank], slots.map(slot => Reading {
          at: slot_time(slot),
          celsius: celsius(levels[tank][slot]),
        }))
      }
      :remove(tank, first, other) => {
        last = first / 3 * 3 + other % 3
        _ = history.remove(tanks[tank], slot_time(first), slot_time(last))
        for slot in first..=last { known[tank][slot] = none }
      }
    }
  }

  for tank, name in tanks { check_tank(history, name, known[tank]) }
}
