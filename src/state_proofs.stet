// What it means for the stored data to be valid, and for a plan's verdict to be fair.
part of state

import time { Year }
import ./curves { Curve, ends_a_year, Reported, with_year_ends }
import ./readings { are_in_order }
import ./usage { used_in, wear }
import ./verdicts { Verdict, YearVerdict }

// `life_table` is that revision of the tank's table, and there's no later one.
pub spec fn State.is_in_force(self, tank: Str, revision: Int, life_table: LifeTable) -> Bool {
  @tables.row((tank, revision))?.life_table == life_table and every later: Int {
    if later > revision { @tables.row((tank, later)) is none }
  }
}

// Other proofs start from this. It's true of a new store, and `rules` proves that it stays true.
pub spec fn State.is_valid(self) -> Bool {
  @history.is_in_step() and @bookings.is_in_step() and @revisions_have_no_gap()
}

spec fn State.revisions_have_no_gap(self) -> Bool {
  every tank: Text, revision: Int {
    (@tables.row((tank, revision)) is not none) == (1 <= revision <= @tables.count_in(:under(tank)))
  }
}

pub proof fn new_state_is_valid() { claim State {}.is_valid() }

spec fn State.has_newly_booked(self, before: State, tank: Str, id: Str) -> Bool {
  @bookings.has_booked(tank, id) and not before.bookings.has_booked(tank, id)
}

// It's a booked plan's point, after all of the tank's readings and in a year that hasn't ended.
// Here and below, the plan whose id is `without` doesn't count as booked.
pub spec fn State.is_scheduled(
  self,
  tank: Str,
  now: Moment,
  point: Reading,
  without: Text?,
) -> Bool {
  (any id: Text { without != id and @bookings.has_point(tank, id, point) })
    and time.date_of(now).year <= time.date_of(point.at).year
    and every reading: Reading {
      if @history.has_reading(tank, reading) { reading.at < point.at }
    }
}

// `merged` is the schedule's points and the `new` ones, in order of time.
pub spec fn State.is_schedule_with(
  self,
  tank: Str,
  now: Moment,
  new: [Reading],
  merged: [Reading],
  without: Text?,
) -> Bool {
  are_in_order(merged) and every point: Reading {
    merged.has(point) == (new.has(point) or @is_scheduled(tank, now, point, without))
  }
}

pub proof fn schedule_is_unique(
  state: State,
  tank: Str,
  now: Moment,
  new: [Reading],
  merged: [Reading],
  without: Text?,
) {
  require state.is_schedule_with(tank, now, new, merged, without)
  claim every other: Curve {
    if state.is_schedule_with(tank, now, new, other, without) { other == merged }
  } by {
    readings.order_is_unique(other, merged)
  }
}

// `others` has all of the schedule's points, and if there are any, perhaps some at years' ends.
pub spec fn State.are_other_moves(
  self,
  tank: Str,
  now: Moment,
  others: [Reading],
  without: Text?,
) -> Bool {
  (every point: Reading {
    if @is_scheduled(tank, now, point, without) { others.has(point) }
  })
    and (every point in others {
      @is_scheduled(tank, now, point, without) or ends_a_year(point.at)
    })
    and (others.is_empty() or any point in others { @is_scheduled(tank, now, point, without) })
}

// The plan is judged by what the tank would be charged if all its real readings were followed by
// the plan's points amid the schedule's, by its own table in force and its own allowance for each
// year. Of that, the plan costs what its own points add. The plan that it replaces is left out.
pub spec fn State.is_fair(self, tank: Str, plan: Plan) -> Bool {
  life_table = @tables.row((tank, plan.table_revision))?.life_table else return false
  @is_in_force(tank, plan.table_revision, life_table)
    and any earlier: List<Reading>, later: List<Reading> {
      @is_fair_amid(tank, life_table, plan, earlier, later)
    }
}

pub spec fn State.is_fair_amid(
  self,
  tank: Str,
  life_table: LifeTable,
  plan: Plan,
  earlier: [Reading],
  later: [Reading],
) -> Bool {
  @are_other_moves(tank, plan.submitted_at, earlier + later, plan.replaces)
    and @is_judgement_of(plan.judgement, tank, life_table, earlier + plan.points + later)
    and has_costs_of(plan.judgement, life_table, @history.all_readings(tank) + earlier, plan.points)
}

// `points` are all that was judged, whether they count as the plan's cost or as reserved.
pub spec fn State.is_judgement_of(
  self,
  judgement: Judgement,
  tank: Str,
  life_table: LifeTable,
  points: [Reading],
) -> Bool {
  real = @history.all_readings(tank)
  followed = real + points
  years = judgement.years
  are_in_order(followed)
    and (every at, judged in years {
      every earlier in 0..at { years[earlier].year < judged.year }
    })
    and (every point in points {
      any judged in years { judged.year == usage.Unit.year.of(point) }
    })
    and (every judged in years {
      (any point in points { judged.year == usage.Unit.year.of(point) })
        and @allowances.row((tank, judged.year))?.allowance == judged.allowance
        and judged.used_ppm.units == used_in(life_table, real, :year, judged.year)
        and judged.used_ppm.units + judged.planned()
          == used_in(life_table, followed, :year, judged.year)
    })
    and judgement.follows_allowances()
}

// Its costs are what `points` add after `past`, in all and in each of its years.
pub spec fn has_costs_of(
  judgement: Judgement,
  life_table: LifeTable,
  past: [Reading],
  points: [Reading],
) -> Bool {
  judgement.cost_ppm.units == wear(life_table, past + points) - wear(life_table, past)
    and every judged in judgement.years {
      judged.cost_ppm.units == usage.added_in(life_table, past, points, judged.year)
    }
}

// ## Whether a curve fits the allowances

// If the points of `way` were the tank's next readings, then by that table they wouldn't take
// `year` past its allowance, or further past it, or spend anything there if it has none.
pub spec fn State.year_fits(
  self,
  year: Year,
  tank: Str,
  life_table: LifeTable,
  way: [Reading],
) -> Bool {
  real = @history.all_readings(tank)
  used = used_in(life_table, real + way, :year, year)
  used == used_in(life_table, real, :year, year)
    or (@allowances.row((tank, year)) is some(saved) and used <= saved.allowance.life_ppm.units)
}

// The curve as the tank's sensor would have `reported` it, after its last reading.
pub spec fn State.way_of(self, tank: Str, points: Curve, now: Moment, reported: Reported) -> Curve {
  if reported is :no_move { return points }
  with_year_ends(@history.all_readings(tank).last(), points, now, reported)
}

// The tank has a schedule, and in that way of judging it, every year fits by the table in force.
pub spec fn State.schedule_fits(self, tank: Str, now: Moment, reported: Reported) -> Bool {
  any points: Curve, revision: Int, life_table: LifeTable {
    @is_schedule_with(tank, now, [], points, without: none)
      and @is_in_force(tank, revision, life_table)
      and every year: Year {
        @year_fits(year, tank, life_table, @way_of(tank, points, now, reported))
      }
  }
}

// That year or an earlier one is shown as refused.
pub spec fn is_refused_by(year: Year, years: [YearVerdict]) -> Bool {
  any judged in years { judged.verdict is :refused and judged.year <= year }
}

// The verdict is a refusal just if it shows one of its `years` as refused. The first of those is
// the first year that's unfit in any of the four ways.
pub spec fn State.refuses_first_unfit_year(
  self,
  verdict: Verdict,
  years: [YearVerdict],
  tank: Str,
  life_table: LifeTable,
  points: Curve,
  now: Moment,
) -> Bool {
  (verdict is :refused) == (any judged in years { judged.verdict is :refused })
    and (every judged in years {
      if judged.verdict is :refused {
        any reported: Reported {
          not @year_fits(judged.year, tank, life_table, @way_of(tank, points, now, reported))
        }
      }
    })
    and every year: Year, reported: Reported {
      @year_fits(year, tank, life_table, @way_of(tank, points, now, reported))
        or is_refused_by(year, years)
    }
}

// So a plan or a schedule is let through just if every year fits in every way.
pub proof fn what_is_let_through_fits(
  state: State,
  verdict: Verdict,
  years: [YearVerdict],
  tank: Str,
  life_table: LifeTable,
  points: Curve,
  now: Moment,
) {
  require state.refuses_first_unfit_year(verdict, years, tank, life_table, points, now)
  claim (verdict is not :refused) == every year: Year, reported: Reported {
    state.year_fits(year, tank, life_table, state.way_of(tank, points, now, reported))
  }
}
