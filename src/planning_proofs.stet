// The proof that a plan is judged amid the whole schedule, and is saved with just its own moves.
part of planning

import ./history { end_number, first_number, History }
import ./judging { is_way_of }
import ./life { LifeTable }
import ./state { has_costs_of, schedule_is_unique }
import ./usage { used_in, wear }

// It begins today or later and after the last reading, and overlaps no booked plan but `without`.
spec fn has_a_place(state: State, tank: Str, points: Curve, now: Moment, without: Text?) -> Bool {
  time.date_of(now) <= time.date_of(points[0].at)
    and (every reading: Reading {
      if state.history.has_reading(tank, reading) { reading.at < points[0].at }
    })
    and not state.bookings.overlaps(tank, points, without)
}

spec fn can_be_judged(
  state: State,
  tank: Str,
  points: Curve,
  now: Moment,
  replaces: Text?,
) -> Bool {
  state.tanks.row(tank) is not none
    and state.tables.row((tank, 1)) is not none
    and has_a_place(state, tank, points, now, replaces)
    and if replaces is some(old_id) {
      state.plans.row((tank, old_id)) is not none and state.bookings.has_booked(tank, old_id)
    }
}

// It has just their points, and no scheduled one is within the span of `points`.
spec fn is_merge_of(merged: [Reading], scheduled: [Reading], points: Curve) -> Bool {
  (every point: Reading {
    merged.has(point) == (scheduled.has(point) or points.has(point))
  })
    and every point in scheduled {
      point.at < points[0].at or points[points.size - 1].at < point.at
    }
}

// The next point of `merged`, from this one on, is one of the plan's own.
spec fn leads_to(point: Reading, merged: [Reading], points: Curve) -> Bool {
  point.at <= points[points.size - 1].at
    and every other in merged { other.at < point.at or points[0].at <= other.at }
}

// `saved` is just those points of `way` that are on the moves to the plan's own.
spec fn are_own_moves(saved: [Reading], way: [Reading], merged: [Reading], points: Curve) -> Bool {
  are_in_order(saved) and every point: Reading {
    saved.has(point) == (way.has(point) and leads_to(point, merged, points))
  }
}

spec fn is_own_span(way: Curve, start: Int, end: Int, scheduled: [Reading], points: Curve) -> Bool {
  0 <= start <= way.size
    and 1 <= end <= way.size
    and way[end - 1] == points[points.size - 1]
    and (start == 0 or (scheduled.has(way[start - 1]) and way[start - 1].at < points[0].at))
    and every point in scheduled {
      points[0].at <= point.at or (start > 0 and point.at <= way[start - 1].at)
    }
}

proof fn merge_comes_last(
  state: State,
  tank: Str,
  now: Moment,
  scheduled: [Reading],
  points: Curve,
  merged: Curve,
  without: Text?,
) {
  require state.is_valid(), has_a_place(state, tank, points, now, without)
  require state.is_schedule_with(tank, now, [], scheduled, without)
  require are_in_order(merged), is_merge_of(merged, scheduled, points)

  claim state.is_schedule_with(tank, now, points, merged, without)
  claim every other: Curve {
    if state.is_schedule_with(tank, now, points, other, without) { other == merged }
  }

  claim are_in_order(state.history.all_readings(tank) + merged)

  schedule_is_unique(state, tank, now, points, merged, without)
  prove merged.has(merged[0])
    and (points[0].at <= merged[0].at or state.is_scheduled(tank, now, merged[0], without))
  judging.plan_comes_last(state.history, tank, merged)
}

proof fn own_span_divides(
  way: Curve,
  start: Int,
  end: Int,
  scheduled: [Reading],
  points: Curve,
  merged: Curve,
  now: Moment,
) {
  require is_merge_of(merged, scheduled, points), is_way_of(way, merged, now)
  require is_own_span(way, start, end, scheduled, points), are_in_order(merged)

  claim start < end
  claim every at, point in way { (start <= at < end) == leads_to(point, merged, points) }
  claim every at, point in way {
    if scheduled.has(point) { at < start or end <= at }
  }

  claim every at, point in way {
    if points.has(point) { start <= at < end }
  }

  claim end == way.size or scheduled.has(way[way.size - 1])

  readings.neighbors_give_order(way)
  readings.neighbors_give_order(points)

  prove every other in merged {
    points[0].at <= other.at or (start > 0 and other.at <= way[start - 1].at)
  }
}

proof fn others_are_the_schedule(
  state: State,
  tank: Str,
  now: Moment,
  scheduled: [Reading],
  others: [Reading],
  without: Text?,
) {
  require state.is_schedule_with(tank, now, [], scheduled, without)
  require every point in scheduled { others.has(point) }
  require every point in others { scheduled.has(point) or curves.ends_a_year(point.at) }
  require others.is_empty() or not scheduled.is_empty()
  claim state.are_other_moves(tank, now, others, without)
}

proof fn own_moves_are_fair(
  state: State,
  tank: Str,
  life_table: LifeTable,
  plan: Plan,
  scheduled: [Reading],
  points: Curve,
  merged: Curve,
  way: Curve,
  start: Int,
  end: Int,
) {
  spec (now, real) = (plan.submitted_at, state.history.all_readings(tank))

  require state.is_schedule_with(tank, now, [], scheduled, plan.replaces)
  require is_merge_of(merged, scheduled, points)
  require is_way_of(way, merged, now), is_own_span(way, start, end, scheduled, points)
  require are_in_order(merged), start < end, plan.points == way[start..end]
  require state.is_in_force(tank, plan.table_revision, life_table)
  require state.is_judgement_of(plan.judgement, tank, life_table, way)
  require has_costs_of(plan.judgement, life_table, real + way[..start], plan.points)

  claim state.is_fair(tank, plan)
  claim are_own_moves(plan.points, way, merged, points)
  claim points[0].at <= plan.points[0].at or now <= plan.points[0].at

  readings.neighbors_give_order(way)
  own_span_divides(way, start, end, scheduled, points, merged, now)
  (earlier, later) = (way[..start], way[end..])
  prove earlier + plan.points + later == way
  prove every point in scheduled { (earlier + later).has(point) } by {
    prove way.has(point) and not plan.points.has(point)
  }

  others_are_the_schedule(state, tank, now, scheduled, earlier + later, plan.replaces)
  prove state.is_fair_amid(tank, life_table, plan, earlier, later)
}

// Say that a tank follows a plan to the letter, along with the schedule's moves before and after
// it, so that `later` has all those points as readings. With no schedule there are no such moves.
pub proof fn following_a_plan(
  state: State,
  tank: Str,
  plan: Plan,
  life_table: LifeTable,
  moves_before: [Reading],
  moves_after: [Reading],
  whole: Curve,
  later: History,
) {
  require state.is_valid(), later.is_in_step(), whole == moves_before + plan.points + moves_after
  require state.is_fair_amid(tank, life_table, plan, moves_before, moves_after)
  require every reading: Reading {
    later.has_reading(tank, reading)
      == (state.history.has_reading(tank, reading) or whole.has(reading))
  }

  spec (was, now) = (state.history.all_readings(tank), later.all_readings(tank))

  // Each year is charged just what the plan said that it costs and that the schedule reserves.
  claim every judged in plan.judgement.years {
    used_in(life_table, now, :year, judged.year)
      == used_in(life_table, was, :year, judged.year) + judged.planned()
  }

  claim if every point: Reading {
    not state.is_scheduled(tank, plan.submitted_at, point, plan.replaces)
  } {
    whole == plan.points
      and wear(life_table, now) == wear(life_table, was) + plan.judgement.cost_ppm.units
      and every judged in plan.judgement.years { judged.reserved_ppm == 0 }
  }

  // The harm that must never happen: a plan that was let through takes some year, even one that its
  // verdict doesn't mention, past its allowance or further past it, or spends where there's none.
  claim if plan.judgement.verdict is not :refused {
    every year: Year {
      used = used_in(life_table, now, :year, year)
      used == used_in(life_table, was, :year, year)
        or (state.allowances.row((tank, year)) is some(saved)
          and used <= saved.allowance.life_ppm.units)
    }
  }

  history.period_has_its_readings(state.history, tank, first_number, end_number)
  history.period_has_its_readings(later, tank, first_number, end_number)
  readings.order_is_unique(now, was + whole)
  judging.verdicts_show_fit(state, tank, life_table, whole, plan.judgement)
}
