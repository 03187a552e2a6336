// Makes a plan from the points that an operator sent, by finding it a place in the schedule and
// judging it there.
import error
import time { Year }
import ./curves { Curve, Reported, with_year_ends }
import ./judging
import ./readings { are_in_order, Reading }
import ./schedules { schedule_of }
import ./state { Plan, State }
import ./verdicts { Judgement }

part planning_proofs

// The plan's points and the schedule's are judged as one, and it keeps the moves to its own. The
// plan that it `replaces` is left out.
pub fn make_plan(
  state: State,
  tank: Str,
  points: Curve,
  by: Str,
  now: Moment,
  replaces: Text? = none,
) -> Plan {
  spec last = state.history.all_readings(tank).last()

  claim if state.is_valid() and succeeds {
    state.is_fair(tank, result) and result.submitted_at == now and result.replaces == replaces
  }

  claim if state.is_valid() and succeeds {
    any merged: Curve, reported: Reported {
      state.is_schedule_with(tank, now, points, merged, replaces)
        and are_own_moves(
          result.points,
          with_year_ends(last, merged, now, reported),
          merged,
          points,
        )
    }
  }

  claim if state.is_valid() and succeeds { not state.bookings.overlaps(tank, points, replaces) }
  claim if succeeds and replaces is some(old_id) { state.bookings.has_booked(tank, old_id) }

  // So a year that has ended is never charged.
  claim if state.is_valid() and succeeds {
    time.date_of(now) <= time.date_of(points[0].at)
      and time.date_of(now) <= time.date_of(result.points[0].at)
  }

  // Whichever way is saved, the verdict holds for them all.
  claim if state.is_valid() and succeeds {
    Judgement { verdict, years, .. } = result.judgement
    state.tables.row((tank, result.table_revision))?.life_table is some(life_table)
      and every merged: Curve {
        if state.is_schedule_with(tank, now, points, merged, replaces) {
          state.refuses_first_unfit_year(verdict, years, tank, life_table, merged, now)
        }
      }
  }

  claim if state.is_valid()
      and can_be_judged(state, tank, points, now, replaces)
      and every merged: Curve {
        if state.is_schedule_with(tank, now, points, merged, replaces) {
          judging.has_allowances_on_the_way(state, tank, last, merged, now)
        }
      } {
    succeeds
  }

  state.check_tank(tank)
  if replaces is some(old_id) { state.check_replaceable(tank, old_id) }
  check_place(state, tank, points, now, without: replaces)
  life_table = state.table_in_force(tank)
  scheduled = schedule_of(state, tank, now, without: replaces).points
  merged = merge(scheduled, points)
  proof if state.is_valid() {
    merge_comes_last(state, tank, now, scheduled, points, merged, replaces)
  }

  whole = judging.judge_each_way(state, tank, life_table, merged, now)
  spec way = whole.points
  (start, end) = find_own_moves(whole.points, scheduled, points)
  proof if state.is_valid() {
    own_span_divides(way, start, end, scheduled, points, merged, now)
  }

  plan = Plan {
    points: whole.points[start..end],
    judgement: if scheduled.is_empty() {
      whole.judgement
    } else {
      judging.reserve_other_moves(state, tank, life_table, whole, start, end)
    },
    table_revision: state.latest_revision(tank),
    last_reading_at: state.history.last_reading_at(tank),
    submitted_by: by,
    submitted_at: now,
    replaces,
  }

  proof if state.is_valid() {
    own_moves_are_fair(state, tank, life_table, plan, scheduled, points, merged, way, start, end)
  }

  plan
}

// Fails unless a plan may be made, or booked, for the times of `points`.
pub fn check_place(state: State, tank: Str, points: Curve, now: Moment, without: Text? = none) {
  claim if state.is_valid() { succeeds == has_a_place(state, tank, points, now, without) }

  check_start(points[0].at, state.history.last_reading_at(tank), now)
  if state.bookings.find_overlap(tank, points, without) is some(booked) {
    fail error.conflict(
      "This overlaps a plan that's booked from {booked.first_at} through {booked.last_at}.",
      code: "overlaps_booking",
    )
  }
}

fn check_start(start: Moment, last_reading_at: Moment?, now: Moment) {
  // If the sensor had been silent, a backdated plan could otherwise draw on last year's allowance.
  if time.date(start) < time.date(now) {
    fail error.conflict("A plan can't begin before today.", code: "in_the_past")
  }

  if last_reading_at is some(last) and start <= last {
    fail error.conflict(
      "A plan has to begin after the last reading, at {last}.",
      code: "overlaps_history",
    )
  }
}

// No scheduled point may be within the span of `points`.
fn merge(scheduled: [Reading], points: Curve) -> Curve {
  claim are_in_order(result) and is_merge_of(result, scheduled, points)

  earlier = scheduled.filter(point => point.at < points[0].at)
  later = scheduled.filter(point => points[0].at <= point.at)
  merged: Curve = earlier + points + later
  proof readings.neighbors_give_order(merged)
  merged
}

// Where the moves that lead to `points` start and end, in a way of judging them with the schedule.
fn find_own_moves(way: Curve, scheduled: [Reading], points: Curve) -> (Int, Int) {
  claim if are_in_order(scheduled) { is_own_span(way, result.0, result.1, scheduled, points) }

  previous = scheduled.last_where(point => point.at < points[0].at)
  start = if previous is some(point) { count_through(way, point) } else { 0 }
  (start, count_through(way, points[points.size - 1]))
}

// How many of a curve's points there are up to and including `last`.
fn count_through(points: Curve, last: Reading) -> Int {
  (points.find(last) else panic("adding points at the ends of years drops none")) + 1
}
