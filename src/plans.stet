// The routes by which operators submit plans, and anyone looks back at them.
import error
import format
import json { Json }
import time { Year }
import server/http { Created, Reply, Request, Response }
import server/verbs { Verbs }
import ./access { AnyStaff, Operator }
import ./curves { Curve, Reported, with_year_ends, year_of }
import ./ledger { first_day, last_day }
import ./life { LifeTable }
import ./rainflow { Count }
import ./readings { are_in_order, count_of, Reading }
import ./schedules { Booking }
import ./state { database, Plan, State }
import ./verdicts { Judgement, PlannedYear }

part plans_proofs

pub fn add_routes(edit router: http.Router<Text>) {
  router.read("GET /tanks/:tank/plans", list_plans)
  router.read("GET /tanks/:tank/plans/:id", show_plan)
  router.with(http.Options { max_body: 1_000_000, cpu: 2s }, group => {
    group.write("POST /tanks/:tank/plans", submit)
  })
}

type SentCurve = Curve where it.size <= 10_000, "can't be more than 10,000"
data NewPlan is Json { points: SentCurve }

data PlanView is Json {
  id: Text,
  judgement: format.Flat<Judgement>,
  table_revision: Int,
  last_reading_at: Moment?,
  submitted_by: Text,
  submitted_at: Moment,
  booking: Booking??,  // always shown, though it may be null
  points: List<Reading>? = none,
}

fn summary(state: State, tank: Str, id: Str, plan: Plan) -> PlanView {
  Plan { judgement, table_revision, last_reading_at, submitted_by, submitted_at, .. } = plan
  PlanView {
    id,
    judgement: format.Flat(judgement),
    table_revision,
    last_reading_at,
    submitted_by,
    submitted_at,
    booking: some(state.bookings.latest(tank, id)),
  }
}

// A plan that's refused is saved too, so the status is 201 whatever the verdict.
fn submit(by: Operator, request: Request, tank: Str, new: NewPlan) -> Response {
  database.write(request, by.caller, (state, tx) => {
    plan = make_plan(state, tank, new.points, tx.user_id, tx.now)
    id = tx.new_id()
    state.plans.insert((tank, id), plan)
    state.bookings.keep_sent(tank, id, new.points)
    Created(summary(state, tank, id, plan)).respond()
  })
}

fn make_plan(state: State, tank: Str, points: Curve, by: Str, now: Moment) -> Plan {
  spec last = state.history.all_readings(tank).last()

  claim if state.is_valid() and succeeds {
    state.is_fair(tank, result) and any reported in Reported.all {
      result.points == with_year_ends(last, points, now, reported)
    }
  }

  // So a year that has ended is never charged.
  claim if succeeds {
    time.date_of(now) <= time.date_of(points[0].at)
      and time.date_of(now) <= time.date_of(result.points[0].at)
  }

  // Whichever way is saved, a plan that's let through fits them all.
  claim if state.is_valid() and succeeds and result.judgement.verdict is not :refused {
    state.tables.row((tank, result.table_revision))?.life_table is some(life_table)
      and state.has_room_for(tank, life_table, points)
      and every reported in Reported.all {
        state.has_room_for(tank, life_table, with_year_ends(last, points, now, reported))
      }
  }

  claim if state.is_valid()
      and can_be_judged(state, tank, points, now)
      and has_allowances_on_the_way(state, tank, last, points[0], now) {
    succeeds
  }

  state.check_tank(tank)
  last_reading_at = state.history.last_reading_at(tank)
  check_start(points[0].at, last_reading_at, now)
  proof ends_bound_the_years(points)
  proof if state.is_valid() { plan_comes_last(state.history, tank, points) }
  check_span(state, tank, points)
  scheduled = state.schedule(tank, now).points
  own = judge_among(state, tank, state.table_in_force(tank), scheduled, points, now)
  Plan {
    points: own.points,
    judgement: own.judgement,
    table_revision: state.latest_revision(tank),
    last_reading_at,
    submitted_by: by,
    submitted_at: now,
  }
}

// A curve with the points that one way of judging it adds, and the verdict that it then gets.
pub data JudgedWay { points: Curve, judgement: Judgement }

// Judges `points` and the `scheduled` ones as one plan, and keeps the moves that lead to `points`.
// No scheduled point may be within their span.
fn judge_among(
  state: State,
  tank: Str,
  life_table: LifeTable,
  scheduled: [Reading],
  points: Curve,
  now: Moment,
) -> JudgedWay {
  if scheduled.is_empty() { return judge_each_way(state, tank, life_table, points, now) }
  place = scheduled.partition_point(point => point.at < points[0].at)
  merged = scheduled[..place] + points + scheduled[place..]
  whole = judge_each_way(state, tank, life_table, merged, now)

  start = if place == 0 { 0 } else { count_through(whole.points, scheduled[place - 1]) }
  own = whole.points[start..count_through(whole.points, points[points.size - 1])]
  var history = state.history.count_all(tank)
  history.append(count_of(whole.points[..start]))
  by_year = own.group_by(year_of)
  stretches = whole.judgement.years.map(judged => count_of(by_year.get(judged.year) else []))
  JudgedWay { points: own, judgement: whole.judgement.share(life_table, history, stretches) }
}

// How many of a curve's points there are up to and including `last`.
fn count_through(points: Curve, last: Reading) -> Int {
  (points.find(last) else panic("adding points at the ends of years drops none")) + 1
}

// Which year pays for a move over New Year depends on when the sensor reports. The old year pays
// most if it reports at that year's last moment, and the new year if it's silent all through the
// move. So the curve is judged each way, and gets the first of the worst verdicts.
pub fn judge_each_way(
  state: State,
  tank: Str,
  life_table: LifeTable,
  points: Curve,
  now: Moment,
) -> JudgedWay {
  start = state.history.last_reading(tank)
  ways = Reported.all.map(reported => with_year_ends(start, points, now, reported))
  judge_worst(state, tank, life_table, ways)
}

fn judge_worst(state: State, tank: Str, life_table: LifeTable, ways: [Curve]) -> JudgedWay {
  require not ways.is_empty()

  spec is_sound = state.is_valid()
    and every way in ways { are_in_order(state.history.all_readings(tank) + way) }
  claim if succeeds { ways.has(result.points) }
  claim if is_sound and succeeds {
    state.is_judgement_of(result.judgement, tank, life_table, result.points)
  }

  claim if is_sound and succeeds and result.judgement.verdict is not :refused {
    every way in ways { state.has_room_for(tank, life_table, way) }
  }

  claim succeeds == every way in ways { has_allowances(state, tank, way) }

  var worst = JudgedWay { points: ways[0], judgement: judge(state, tank, life_table, ways[0]) }
  proof if is_sound {
    let_through_has_room(state, tank, life_table, ways[0], worst.judgement)
  }

  for at, way in ways {
    invariant ways.has(worst.points)
      and if is_sound {
        state.is_judgement_of(worst.judgement, tank, life_table, worst.points)
      }

    invariant every done in ways[..max(at, 1)] { has_allowances(state, tank, done) }
    invariant if is_sound and worst.judgement.verdict is not :refused {
      every done in ways[..max(at, 1)] { state.has_room_for(tank, life_table, done) }
    }

    // Most plans stay in one year, so that all the ways are the same.
    if at == 0 or ways[..at].has(way) { continue }
    judgement = judge(state, tank, life_table, way)
    proof if is_sound {
      let_through_has_room(state, tank, life_table, way, judgement)
    }

    if judgement.is_worse_than(worst.judgement) { worst = JudgedWay { points: way, judgement } }
  }

  worst
}

pub fn check_start(start: Moment, last_reading_at: Moment?, now: Moment) {
  // If the sensor had been silent, a backdated plan could otherwise draw on last year's allowance.
  if time.date(start) < time.date(now) {
    fail error.conflict("A plan can't begin before today.", code: "in_the_past")
  }

  if last_reading_at is some(last) and start <= last {
    fail error.conflict(
      "A plan has to begin after the last reading, at {last}.",
      code: "overlaps_history",
    )
  }
}

pub fn check_span(state: State, tank: Str, points: Curve) {
  if state.bookings.find_overlap(tank, points) is some(booked) {
    fail error.conflict(
      "This overlaps a plan that's booked from {booked.first_at} through {booked.last_at}.",
      code: "overlaps_booking",
    )
  }
}

// The years that `points` touch, in order, each counted alone.
fn count_each_year(points: [Reading]) -> List<(Year, Count)> {
  claim are_years_of(result.map(each => each.0), points)
  claim every (year, count) in result {
    count.is_count_of(temperatures(during(points, :year, year)))
  }

  by_year = points.group_by(year_of)
  years = by_year.keys().sorted()
  prove every year in years { by_year.has(year) }
  prove every year in years { by_year[year] == during(points, :year, year) } by {
    filter_same(points, point => year_of(point) == year, point => Unit.year.of(point) == year)
  }

  prove every year in years {
    points.has(by_year[year][0]) and Unit.year.of(by_year[year][0]) == year
  }

  prove every point in points { years.has(year_of(point)) }
  prove are_years_of(years, points)
  years.map(year => (year, count_of(by_year[year])))
}

// Judges `points` as if they were the sensor's next readings. Every real one has to be earlier, so
// only their first year can have any.
fn judge(state: State, tank: Str, life_table: LifeTable, points: Curve) -> Judgement {
  claim if state.is_valid()
      and succeeds
      and are_in_order(state.history.all_readings(tank) + points) {
    state.is_judgement_of(result, tank, life_table, points)
  }

  claim succeeds == has_allowances(state, tank, points)

  first_year = year_of(points[0])
  var history = state.history.count_before(tank, first_day(first_year))
  year_so_far = state.history.count_between(tank, first_day(first_year), last_day(first_year))
  used_so_far = ledger.charge(life_table, history, year_so_far)
  spec earlier_years = history
  history.append(year_so_far)

  var years = List<PlannedYear>()
  counts = count_each_year(points)
  for at, (year, planned) in counts {
    invariant years.size == at
    invariant every done in 0..at {
      years[done].year == counts[done].0
        and is_set_up(years[done], state, tank, points, used_so_far)
    }

    saved = state.allowances.get((tank, year)) else fail error.conflict(
      "An engineer has to set the allowance for {year} first.",
      code: "no_allowance",
    )

    years.push(PlannedYear {
      year,
      allowance: saved.allowance,
      used_ppm: if year == first_year { used_so_far } else { 0 },
      planned,
    })
  }

  prove are_years_of(years.map(each => each.year), points) by {
    prove years.map(each => each.year) == counts.map(each => each.0)
  }

  judgement = verdicts.judge(life_table, history, years)
  proof if state.is_valid() and are_in_order(state.history.all_readings(tank) + points) {
    history_is_whole(life_table, state.history, tank, points, earlier_years, year_so_far, history)
    years_add_up(state, tank, life_table, points, history, used_so_far, years, judgement)
  }

  judgement
}

fn show_plan(_: AnyStaff, request: Request, tank: Str, id: Str) -> PlanView {
  database.read(request, state => {
    plan = error.found(state.plans.get((tank, id)))
    PlanView { ..summary(state, tank, id, plan), points: plan.points }
  })
}

type PageSize = Int where 1 <= it <= 200
data Paging is http.Query { from: Text = "", limit: PageSize = 50 }
data PlanPage is Json { plans: List<PlanView>, next: Text? }

fn list_plans(_: AnyStaff, request: Request, tank: Str, paging: Paging) -> PlanPage {
  database.read(request, state => {
    state.check_tank(tank)
    newest_first = state.plans.all().under(tank).reversed()
    page = newest_first.page(
      paging.from,
      paging.limit,
      ((_, id), plan) => summary(state, tank, id, plan),
    )
    PlanPage { plans: page.items, next: page.next }
  })
}
