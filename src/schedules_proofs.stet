// The terms of the claims on a schedule, and the proofs that it fits and of what a year reserves.
part of schedules

import ./curves { Reported }
import ./readings { temperatures }
import ./usage

spec fn is_ahead(point: Reading, last_reading_at: Moment?, now: Moment) -> Bool {
  time.date_of(now).year <= time.date_of(point.at).year
    and if last_reading_at is some(last) { last < point.at } else { true }
}

spec fn are_in(parts: [Part], point: Reading) -> Bool {
  any part in parts { part.points.has(point) }
}

// It shows the verdict that those points get by the table in force.
pub spec fn ScheduleView.has_verdict_of(
  self,
  state: State,
  tank: Str,
  points: Curve,
  now: Moment,
) -> Bool {
  @verdict is some(verdict) and any revision: Int, life_table: LifeTable {
    state.is_in_force(tank, revision, life_table)
      and state.refuses_first_unfit_year(verdict, @years, tank, life_table, points, now)
  }
}

pub proof fn unrefused_schedule_fits(
  state: State,
  tank: Str,
  now: Moment,
  points: Curve,
  view: ScheduleView,
) {
  require state.is_schedule_with(tank, now, [], points, without: none)
  require view.has_verdict_of(state, tank, points, now), view.verdict != :refused
  claim every reported: Reported { state.schedule_fits(tank, now, reported) }
}

proof fn year_is_reserved(
  life_table: LifeTable,
  real: [Reading],
  points: Curve,
  sooner: [Reading],
  of_year: [Reading],
  year: Year,
) {
  require readings.are_in_order(real + points)
  require sooner == points.filter(point => year_of(point) < year)
  require of_year == points.filter(point => year_of(point) == year)
  claim usage.added_in(life_table, real, points, year)
    == life_table.wear_of(temperatures(real + sooner) + temperatures(of_year))
      - life_table.wear_of(temperatures(real + sooner))

  judging.any_year_if_followed(life_table, real, points, year)
  usage.one_more_unit(points, :year, year)
  filter_same(points, point => year_of(point) < year, point => usage.Unit.year.of(point) < year)
  filter_same(points, point => year_of(point) == year, point => usage.Unit.year.of(point) == year)
  prove temperatures(real + usage.before(points, :year, year + 1))
    == temperatures(real + sooner) + temperatures(of_year)
}
