// The routes by which operators submit plans, and anyone looks back at them.
import error
import format
import json { Json }
import time { Year }
import server/http { Created, Reply, Request, Response }
import server/verbs { Verbs }
import ./access { AnyStaff, Operator }
import ./curves { Curve, Reported, with_year_ends, year_of }
import ./ledger { first_day, last_day }
import ./life { LifeTable }
import ./rainflow { Count }
import ./readings
import ./readings { are_in_order, count_of, Reading }
import ./schedules { Booking }
import ./state { database, has_costs_of, is_refused_by, Plan, schedule_is_unique, State }
import ./verdicts { Judgement, PlannedYear }

part plans_proofs

pub fn add_routes(edit router: http.Router<Text>) {
  router.read("GET /tanks/:tank/plans", list_plans)
  router.read("GET /tanks/:tank/plans/:id", show_plan)
  router.with(http.Options { max_body: 1_000_000, cpu: 2s }, group => {
    group.write("POST /tanks/:tank/plans", submit)
  })
}

type SentCurve = Curve where it.size <= 10_000, "can't be more than 10,000"
data NewPlan is Json { points: SentCurve, replaces: Text? }

data PlanView is Json {
  id: Text,
  judgement: format.Flat<Judgement>,
  table_revision: Int,
  last_reading_at: Moment?,
  submitted_by: Text,
  submitted_at: Moment,
  // These two are always shown, though they may be null.
  replaces: Text??,
  booking: Booking??,
  points: List<Reading>? = none,
}

fn summary(state: State, tank: Str, id: Str, plan: Plan) -> PlanView {
  Plan { judgement, table_revision, last_reading_at, submitted_by, submitted_at, .. } = plan
  PlanView {
    id,
    judgement: format.Flat(judgement),
    table_revision,
    last_reading_at,
    submitted_by,
    submitted_at,
    replaces: some(plan.replaces),
    booking: some(state.bookings.latest(tank, id)),
  }
}

// A plan that's refused is saved too, so the status is 201 whatever the verdict.
fn submit(by: Operator, request: Request, tank: Str, new: NewPlan) -> Response {
  database.write(request, by.caller, (state, tx) => {
    plan = make_plan(state, tank, new.points, tx.user_id, tx.now, new.replaces)
    id = tx.new_id()
    state.plans.insert((tank, id), plan)
    state.bookings.keep_sent(tank, id, new.points)
    Created(summary(state, tank, id, plan)).respond()
  })
}

// The plan's points and the schedule's are judged as one, and it keeps the moves to its own. The
// plan that it `replaces` is left out.
fn make_plan(
  state: State,
  tank: Str,
  points: Curve,
  by: Str,
  now: Moment,
  replaces: Text? = none,
) -> Plan {
  spec last = state.history.all_readings(tank).last()

  claim if state.is_valid() and succeeds {
    state.is_fair(tank, result) and result.submitted_at == now and result.replaces == replaces
  }

  claim if state.is_valid() and succeeds {
    any merged: Curve, reported: Reported {
      state.is_schedule_with(tank, now, points, merged, replaces)
        and are_own_moves(
          result.points,
          with_year_ends(last, merged, now, reported),
          merged,
          points,
        )
    }
  }

  claim if state.is_valid() and succeeds { not state.bookings.overlaps(tank, points, replaces) }
  claim if succeeds and replaces is some(old_id) { state.bookings.has_booked(tank, old_id) }

  // So a year that has ended is never charged.
  claim if state.is_valid() and succeeds {
    time.date_of(now) <= time.date_of(points[0].at)
      and time.date_of(now) <= time.date_of(result.points[0].at)
  }

  // Whichever way is saved, a plan that's let through fits them all.
  claim if state.is_valid() and succeeds and result.judgement.verdict is not :refused {
    state.tables.row((tank, result.table_revision))?.life_table is some(life_table)
      and every merged: Curve, reported: Reported {
        if state.is_schedule_with(tank, now, points, merged, replaces) {
          state.has_room_for(tank, life_table, merged)
            and state.has_room_for(tank, life_table, with_year_ends(last, merged, now, reported))
        }
      }
  }

  claim if state.is_valid() and succeeds {
    state.tables.row((tank, result.table_revision))?.life_table is some(life_table)
      and every merged: Curve {
        if state.is_schedule_with(tank, now, points, merged, replaces) {
          state.refuses_first_misfit(result.judgement.years, tank, life_table, merged, now)
        }
      }
  }

  claim if state.is_valid()
      and can_be_judged(state, tank, points, now, replaces)
      and every merged: Curve {
        if state.is_schedule_with(tank, now, points, merged, replaces) {
          has_allowances_on_the_way(state, tank, last, merged, now)
        }
      } {
    succeeds
  }

  state.check_tank(tank)
  if replaces is some(old_id) { state.check_replaceable(tank, old_id) }
  check_place(state, tank, points, now, without: replaces)
  life_table = state.table_in_force(tank)
  scheduled = state.schedule(tank, now, without: replaces).points
  merged = merge(scheduled, points)
  proof if state.is_valid() {
    merge_comes_last(state, tank, now, scheduled, points, merged, replaces)
  }

  whole = judge_each_way(state, tank, life_table, merged, now)
  spec way = whole.points
  (start, end) = find_own_moves(whole.points, scheduled, points)
  proof if state.is_valid() {
    own_span_divides(way, start, end, scheduled, points, merged, now)
  }

  plan = Plan {
    points: whole.points[start..end],
    judgement: if scheduled.is_empty() {
      whole.judgement
    } else {
      share(state, tank, life_table, whole, start, end)
    },
    table_revision: state.latest_revision(tank),
    last_reading_at: state.history.last_reading_at(tank),
    submitted_by: by,
    submitted_at: now,
    replaces,
  }

  proof if state.is_valid() {
    share_is_fair(state, tank, life_table, plan, scheduled, points, merged, way, start, end)
  }

  plan
}

// No scheduled point may be within the span of `points`.
fn merge(scheduled: [Reading], points: Curve) -> Curve {
  claim are_in_order(result) and is_merge_of(result, scheduled, points)

  earlier = scheduled.filter(point => point.at < points[0].at)
  later = scheduled.filter(point => points[0].at <= point.at)
  merged: Curve = earlier + points + later
  proof readings.neighbors_give_order(merged)
  merged
}

// Where the moves that lead to `points` start and end, in a way of judging them with the schedule.
fn find_own_moves(way: Curve, scheduled: [Reading], points: Curve) -> (Int, Int) {
  claim if are_in_order(scheduled) { is_own_span(way, result.0, result.1, scheduled, points) }

  previous = scheduled.last_where(point => point.at < points[0].at)
  start = if previous is some(point) { count_through(way, point) } else { 0 }
  (start, count_through(way, points[points.size - 1]))
}

// How many of a curve's points there are up to and including `last`.
fn count_through(points: Curve, last: Reading) -> Int {
  (points.find(last) else panic("adding points at the ends of years drops none")) + 1
}

// The verdict on the `whole`, with all but the moves from `start` up to `end` counted as reserved.
fn share(
  state: State,
  tank: Str,
  life_table: LifeTable,
  whole: JudgedWay,
  start: Int,
  end: Int,
) -> Judgement {
  require 0 <= start < end <= whole.points.size
  claim result.verdict == whole.judgement.verdict and has_same_years(result, whole.judgement)

  spec real = state.history.all_readings(tank)
  claim if state.is_valid()
      and state.is_judgement_of(whole.judgement, tank, life_table, whole.points) {
    state.is_judgement_of(result, tank, life_table, whole.points)
      and has_costs_of(result, life_table, real + whole.points[..start], whole.points[start..end])
  }

  (earlier, own) = (whole.points[..start], whole.points[start..end])
  history = state.history.count_with(tank, earlier)
  stretches = count_in_years(own, whole.judgement.years.map(judged => judged.year))
  judgement = whole.judgement.share(life_table, history, stretches)
  proof if state.is_valid()
      and state.is_judgement_of(whole.judgement, tank, life_table, whole.points) {
    shares_add_up(life_table, real + earlier, own, history, stretches, judgement)
  }

  judgement
}

// The count of each year's points alone, even if it has none.
fn count_in_years(points: [Reading], years: [Year]) -> List<Count> {
  claim result.size == years.size
  claim every at, year in years {
    result[at].is_count_of(temperatures(during(points, :year, year)))
  }

  by_year = points.group_by(year_of)
  prove every year in years { (by_year.get(year) else []) == during(points, :year, year) } by {
    filter_same(points, point => year_of(point) == year, point => Unit.year.of(point) == year)
  }

  years.map(year => count_of(by_year.get(year) else []))
}

// A curve with the points that one way of judging it adds, and the verdict that it then gets.
pub data JudgedWay { points: Curve, judgement: Judgement }

// Which year pays for a move over New Year depends on when the sensor reports. The old year pays
// most if it reports at that year's last moment, and the new year if it's silent all through the
// move. So the curve is judged each way, and is shown in the first of the worst ways.
pub fn judge_each_way(
  state: State,
  tank: Str,
  life_table: LifeTable,
  points: Curve,
  now: Moment,
) -> JudgedWay {
  spec real = state.history.all_readings(tank)
  spec is_sound = state.is_valid() and are_in_order(real + points)

  claim if is_sound and succeeds {
    state.is_judgement_of(result.judgement, tank, life_table, result.points)
      and has_costs_of(result.judgement, life_table, real, result.points)
      and is_way_of(result.points, points, now)
      and any reported in Reported.all {
        result.points == with_year_ends(real.last(), points, now, reported)
      }
  }

  claim if is_sound and succeeds and result.judgement.verdict is not :refused {
    state.has_room_for(tank, life_table, points) and every reported in Reported.all {
      state.has_room_for(tank, life_table, with_year_ends(real.last(), points, now, reported))
    }
  }

  claim if is_sound and succeeds {
    state.refuses_first_misfit(result.judgement.years, tank, life_table, points, now)
  }

  claim if is_sound and has_allowances_on_the_way(state, tank, real.last(), points, now) {
    succeeds
  }

  start = state.history.last_reading(tank)
  ways = Reported.all.map(reported => with_year_ends(start, points, now, reported))
  prove if is_sound {
    every way in ways { are_in_order(real + way) }
  } by {
    prove every way in ways { are_in_order(real + way) } by { way_comes_last(real, points, way) }
  }

  prove if is_sound and has_allowances_on_the_way(state, tank, real.last(), points, now) {
    every way in ways { has_allowances(state, tank, way) }
  } by {
    prove every way in ways { has_allowances(state, tank, way) } by { ends_bound_the_years(way) }
  }

  worst = judge_worst(state, tank, life_table, ways)
  proof if is_sound {
    verdicts_show_room(state, tank, life_table, worst.points, worst.judgement)
  }

  worst
}

fn judge_worst(state: State, tank: Str, life_table: LifeTable, ways: [Curve]) -> JudgedWay {
  require not ways.is_empty()

  spec is_sound = state.is_valid()
    and every way in ways { are_in_order(state.history.all_readings(tank) + way) }
  claim if succeeds { ways.has(result.points) }
  claim if is_sound and succeeds {
    state.is_judgement_of(result.judgement, tank, life_table, result.points)
      and has_costs_of(
        result.judgement,
        life_table,
        state.history.all_readings(tank),
        result.points,
      )
  }

  claim if is_sound and succeeds and result.judgement.verdict is not :refused {
    every way in ways { state.has_room_for(tank, life_table, way) }
  }

  claim if is_sound and succeeds {
    every way in ways {
      misses_no_year(state, tank, life_table, way, result.judgement)
    }
  }

  claim succeeds == every way in ways { has_allowances(state, tank, way) }

  var worst = JudgedWay { points: ways[0], judgement: judge(state, tank, life_table, ways[0]) }
  proof if is_sound {
    verdicts_show_room(state, tank, life_table, ways[0], worst.judgement)
  }

  for at, way in ways {
    // The worst so far is one of the ways, with its own verdict.
    invariant ways.has(worst.points)
      and if is_sound {
        state.is_judgement_of(worst.judgement, tank, life_table, worst.points)
      }

    invariant if is_sound {
      every done in ways[..max(at, 1)] {
        misses_no_year(state, tank, life_table, done, worst.judgement)
      }
    }

    // Most plans stay in one year, so that all the ways are the same.
    if at == 0 or ways[..at].has(way) { continue }
    judgement = judge(state, tank, life_table, way)

    // This is what turns each year's verdict into room, or the lack of it.
    proof if is_sound { verdicts_show_room(state, tank, life_table, way, judgement) }

    if judgement.is_worse_than(worst.judgement) { worst = JudgedWay { points: way, judgement } }
  }

  worst
}

// Fails unless a plan may be made, or booked, for the times of `points`.
pub fn check_place(state: State, tank: Str, points: Curve, now: Moment, without: Text? = none) {
  claim if state.is_valid() { succeeds == has_a_place(state, tank, points, now, without) }

  check_start(points[0].at, state.history.last_reading_at(tank), now)
  if state.bookings.find_overlap(tank, points, without) is some(booked) {
    fail error.conflict(
      "This overlaps a plan that's booked from {booked.first_at} through {booked.last_at}.",
      code: "overlaps_booking",
    )
  }
}

fn check_start(start: Moment, last_reading_at: Moment?, now: Moment) {
  // If the sensor had been silent, a backdated plan could otherwise draw on last year's allowance.
  if time.date(start) < time.date(now) {
    fail error.conflict("A plan can't begin before today.", code: "in_the_past")
  }

  if last_reading_at is some(last) and start <= last {
    fail error.conflict(
      "A plan has to begin after the last reading, at {last}.",
      code: "overlaps_history",
    )
  }
}

// The years that `points` touch, in order, each counted alone.
fn count_each_year(points: [Reading]) -> List<(Year, Count)> {
  claim are_years_of(result.map(each => each.0), points)
  claim every (year, count) in result {
    count.is_count_of(temperatures(during(points, :year, year)))
  }

  by_year = points.group_by(year_of)
  years = by_year.keys().sorted()
  prove every year in years { by_year.has(year) }
  prove every year in years { by_year[year] == during(points, :year, year) } by {
    filter_same(points, point => year_of(point) == year, point => Unit.year.of(point) == year)
  }

  prove every year in years {
    points.has(by_year[year][0]) and Unit.year.of(by_year[year][0]) == year
  }

  prove every point in points { years.has(year_of(point)) }
  prove are_years_of(years, points)
  years.map(year => (year, count_of(by_year[year])))
}

// Judges `points` as if they were the sensor's next readings. Every real one has to be earlier, so
// only their first year can have any.
fn judge(state: State, tank: Str, life_table: LifeTable, points: Curve) -> Judgement {
  claim if state.is_valid()
      and succeeds
      and are_in_order(state.history.all_readings(tank) + points) {
    state.is_judgement_of(result, tank, life_table, points)
      and has_costs_of(result, life_table, state.history.all_readings(tank), points)
  }

  claim succeeds == has_allowances(state, tank, points)

  first_year = year_of(points[0])
  var history = state.history.count_before(tank, first_day(first_year))
  year_so_far = state.history.count_between(tank, first_day(first_year), last_day(first_year))
  used_so_far = ledger.charge(life_table, history, year_so_far)
  spec earlier_years = history
  history.append(year_so_far)

  var years = List<PlannedYear>()
  counts = count_each_year(points)
  for at, (year, planned) in counts {
    invariant years.size == at
    invariant every done in 0..at {
      years[done].year == counts[done].0
        and is_set_up(years[done], state, tank, points, used_so_far)
    }

    saved = state.allowances.get((tank, year)) else fail error.conflict(
      "An engineer has to set the allowance for {year} first.",
      code: "no_allowance",
    )

    years.push(PlannedYear {
      year,
      allowance: saved.allowance,
      used_ppm: if year == first_year { used_so_far } else { 0 },
      planned,
    })
  }

  prove are_years_of(years.map(each => each.year), points) by {
    prove years.map(each => each.year) == counts.map(each => each.0)
  }

  judgement = verdicts.judge(life_table, history, years)
  proof if state.is_valid() and are_in_order(state.history.all_readings(tank) + points) {
    history_is_whole(life_table, state.history, tank, points, earlier_years, year_so_far, history)
    years_add_up(state, tank, life_table, points, history, used_so_far, years, judgement)
  }

  judgement
}

fn show_plan(_: AnyStaff, request: Request, tank: Str, id: Str) -> PlanView {
  database.read(request, state => {
    plan = error.found(state.plans.get((tank, id)))
    PlanView { ..summary(state, tank, id, plan), points: plan.points }
  })
}

type PageSize = Int where 1 <= it <= 200
data Paging is http.Query { from: Text = "", limit: PageSize = 50 }
data PlanPage is Json { plans: List<PlanView>, next: Text? }

fn list_plans(_: AnyStaff, request: Request, tank: Str, paging: Paging) -> PlanPage {
  database.read(request, state => {
    state.check_tank(tank)
    newest_first = state.plans.all().under(tank).reversed()
    page = newest_first.page(
      paging.from,
      paging.limit,
      ((_, id), plan) => summary(state, tank, id, plan),
    )
    PlanPage { plans: page.items, next: page.next }
  })
}
