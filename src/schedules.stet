// A tank's schedule, which is the points of its booked plans that are still ahead, with its verdict
// and its costs. It's worked out each time that it's read, so nothing is stored that a reading or a
// new year could make stale.
import json { Json }
import time { Year }
import ./bookings { Bookings }
import ./curves { Curve, is_curve, with_year_ends, year_of }
import ./judging
import ./ledger
import ./life { LifeTable, Ppm }
import ./readings { count_of, Reading }
import ./state { State }
import ./verdicts { Verdict, YearVerdict }

part schedules_proofs

// The points that one booked plan has in the schedule.
pub data Part { id: Text, points: Curve }

type Line = List<Reading> where it.is_empty() or is_curve(it)

// `points` has those of all the `parts`, and both are in order of time.
pub data Schedule { parts: List<Part>, points: Line }

// The plan whose id is `without` is left out, as if it were withdrawn.
pub fn schedule_of(state: State, tank: Str, now: Moment, without: Text? = none) -> Schedule {
  claim if state.is_valid() {
    state.is_schedule_with(tank, now, [], result.points, without)
  }

  gather(state.bookings, tank, state.history.last_reading_at(tank), now, without)
}

fn gather(
  stored: Bookings,
  tank: Str,
  last_reading_at: Moment?,
  now: Moment,
  without: Text?,
) -> Schedule {
  claim if stored.is_in_step() {
    every point: Reading {
      result.points.has(point)
        == (is_ahead(point, last_reading_at, now)
          and any id: Text { without != id and stored.has_point(tank, id, point) })
    }
  }

  var parts = List<Part>()
  for row in stored.entries.all().under(tank) {
    invariant if stored.is_in_step() {
      every point: Reading {
        are_in(parts, point)
          == (is_ahead(point, last_reading_at, now) and any id: Text {
            without != id
              and stored.has_point(tank, id, point)
              and not _rest.rows_left().has((tank, id))
          })
      }
    }

    if without == row.key().1 { continue }
    entry = row.value()
    if entry.booking.status is :withdrawn or has_passed(entry.last_at, last_reading_at, now) {
      continue
    }

    sent = stored.sent.get(row.key()) else panic("only a plan whose points were kept is booked")
    points = sent.points.filter(point => not has_passed(point.at, last_reading_at, now))
    parts.push(Part { id: row.key().1, points })
  }

  parts.sort_by(part => part.points[0].at)
  Schedule { points: parts.flat_map(part => part.points), parts }
}

// The clock alone only ends a point with its year, so a silent sensor frees nothing before that.
fn has_passed(at: Moment, last_reading_at: Moment?, now: Moment) -> Bool {
  (last_reading_at is some(last) and at <= last) or time.date(at).year < time.date(now).year
}

pub data PlanCost is Json { id: Text, cost_ppm: Ppm }

pub data ScheduleView {
  verdict: Verdict? = none,
  cost_ppm: Ppm = 0,
  years: List<YearVerdict> = [],
  plans: List<PlanCost> = [],
}

pub ScheduleView is Json { writes_null = true }

pub fn judge_schedule(state: State, tank: Str, schedule: Schedule, now: Moment) -> ScheduleView {
  spec is_sound =
    state.is_valid() and state.is_schedule_with(tank, now, [], schedule.points, without: none)
  claim if is_sound and not schedule.points.is_empty() and succeeds {
    result.has_verdict_of(state, tank, schedule.points, now)
  }

  if schedule.points.is_empty() { return ScheduleView {} }
  proof if is_sound {
    judging.plan_comes_last(state.history, tank, schedule.points)
  }

  worst = judging.judge_each_way(state, tank, state.table_in_force(tank), schedule.points, now)
  ScheduleView {
    ..price_schedule(state, tank, schedule),
    verdict: worst.judgement.verdict,
    years: worst.judgement.years,
  }
}

// Just the costs, which need no allowance. A point that's added on a move's line changes which year
// pays for the move, but not what it costs.
pub fn price_schedule(state: State, tank: Str, schedule: Schedule) -> ScheduleView {
  stretches = schedule.parts.map(part => count_of(part.points))
  costs = ledger.charge_each(state.table_in_force(tank), state.history.count_all(tank), stretches)
  ScheduleView {
    cost_ppm: costs.sum(),
    plans: List.filled_by(costs.size, at => PlanCost {
      id: schedule.parts[at].id,
      cost_ppm: costs[at],
    }),
  }
}

// What the schedule costs in `year`, if the sensor reports at the end of every year on the way.
pub fn reserved_in(state: State, tank: Str, life_table: LifeTable, year: Year, now: Moment) -> Ppm {
  spec real = state.history.all_readings(tank)

  claim result >= 0
  claim if state.is_valid() {
    (result == 0 and state.is_schedule_with(tank, now, [], [], without: none))
      or any points: Curve {
        state.is_schedule_with(tank, now, [], points, without: none)
          and result.units == usage.added_in(
            life_table,
            real,
            with_year_ends(real.last(), points, now, :every_move),
            year,
          )
      }
  }

  scheduled = schedule_of(state, tank, now).points
  if scheduled.is_empty() { return 0 }
  marked = with_year_ends(state.history.last_reading(tank), scheduled, now, :every_move)
  sooner = marked.filter(point => year_of(point) < year)
  of_year = marked.filter(point => year_of(point) == year)
  (before, stretch) = (state.history.count_with(tank, sooner), count_of(of_year))
  cost = ledger.charge(life_table, before, stretch)
  proof if state.is_valid() {
    judging.plan_comes_last(state.history, tank, scheduled)
    judging.way_comes_last(real, scheduled, marked)
    year_is_reserved(life_table, real, marked, sooner, of_year, year)
    ledger.cost_is_added_wear(
      life_table,
      before.open,
      stretch,
      temperatures(real + sooner),
      temperatures(of_year),
    )
  }

  cost
}
