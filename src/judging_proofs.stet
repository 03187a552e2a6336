// The proof that a curve is judged with all of its tank's real history before it.
part of judging

import ./history { end_number, first_number, History }
import ./life { Ppm }
import ./readings { temperatures }
import ./usage { before, during, Unit, used_in, wear }

spec fn has_allowances(state: State, tank: Str, points: [Reading]) -> Bool {
  every point in points {
    state.allowances.row((tank, Unit.year.of(point))) is not none
  }
}

// Each year from the first point to the last has an allowance, and so has each on the move to the
// first, unless it has ended.
pub spec fn has_allowances_on_the_way(
  state: State,
  tank: Str,
  last: Reading?,
  points: Curve,
  now: Moment,
) -> Bool {
  every year: Year {
    has_begun = Unit.year.of(points[0]) <= year
      or (last is some(start) and max(Unit.year.of(start), time.date_of(now).year) <= year)
    if has_begun and year <= Unit.year.of(points[points.size - 1]) {
      state.allowances.row((tank, year)) is not none
    }
  }
}

// It's the same curve, perhaps with points at the ends of years that are still to come.
pub spec fn is_way_of(way: Curve, points: Curve, now: Moment) -> Bool {
  way[way.size - 1] == points[points.size - 1]
    and (every point in points { way.has(point) })
    and every point in way {
      points.has(point) or (curves.ends_a_year(point.at) and now <= point.at)
    }
}

// They show the same years, and the same verdict for each.
pub spec fn has_same_years(judgement: Judgement, other: Judgement) -> Bool {
  judgement.years.size == other.years.size and every at, judged in other.years {
    judgement.years[at].year == judged.year and judgement.years[at].verdict == judged.verdict
  }
}

// `years` has the year of each point, once and in order, and no others.
spec fn are_years_of(years: [Year], points: [Reading]) -> Bool {
  (every at, year in years {
    every earlier in 0..at { years[earlier] < year }
  })
    and (every year in years {
      any point in points { Unit.year.of(point) == year }
    })
    and every point in points {
      any year in years { Unit.year.of(point) == year }
    }
}

// It has the plan's points in that year, and this tank's allowance for it.
spec fn is_set_up(
  planned: PlannedYear,
  state: State,
  tank: Str,
  points: Curve,
  used_so_far: Ppm,
) -> Bool {
  state.allowances.row((tank, planned.year))?.allowance == planned.allowance
    and planned.used_ppm == (if planned.year == Unit.year.of(points[0]) { used_so_far } else { 0 })
    and planned.planned.is_count_of(temperatures(during(points, :year, planned.year)))
}

pub proof fn plan_comes_last(stored: History, tank: Str, points: Curve) {
  require stored.is_in_step()
  require every reading: Reading {
    if stored.has_reading(tank, reading) { reading.at < points[0].at }
  }

  claim are_in_order(stored.all_readings(tank) + points)

  history.period_has_its_readings(stored, tank, first_number, end_number)
}

pub proof fn way_comes_last(real: [Reading], points: Curve, way: Curve) {
  require are_in_order(real + points)
  require way[0] == points[0] or (real.last() is some(last) and last.at < way[0].at)
  claim are_in_order(real + way)
}

proof fn ends_bound_the_years(points: Curve) {
  claim every point in points {
    Unit.year.of(points[0]) <= Unit.year.of(point) <= Unit.year.of(points[points.size - 1])
  }
}

proof fn ways_can_be_judged(state: State, tank: Str, points: Curve, now: Moment, ways: [Curve]) {
  spec real = state.history.all_readings(tank)

  require are_in_order(real + points)
  require every way in ways {
    way[way.size - 1] == points[points.size - 1]
      and (way[0] == points[0]
        or (real.last() is some(last) and last.at < way[0].at and now <= way[0].at))
  }

  claim every way in ways { are_in_order(real + way) }
  claim if has_allowances_on_the_way(state, tank, real.last(), points, now) {
    every way in ways { has_allowances(state, tank, way) }
  }

  prove every way in ways { are_in_order(real + way) } by { way_comes_last(real, points, way) }
  if not has_allowances_on_the_way(state, tank, real.last(), points, now) { return }
  prove every way in ways { has_allowances(state, tank, way) } by { ends_bound_the_years(way) }
}

// No real reading is in a later year than the plan's first point, and no point is in an earlier
// one.
proof fn first_year_divides(real: [Reading], points: Curve) {
  require are_in_order(real + points)
  claim are_in_order(points)
  claim every reading in real { Unit.year.of(reading) <= Unit.year.of(points[0]) }
  claim every point in points { Unit.year.of(points[0]) <= Unit.year.of(point) }
}

// The years before the plan's first, and that year so far, are all that the tank has been through.
proof fn history_is_whole(
  life_table: LifeTable,
  stored: History,
  tank: Str,
  points: Curve,
  earlier_years: Count,
  year_so_far: Count,
  whole: Count,
) {
  spec (real, year) = (stored.all_readings(tank), time.date_of(points[0].at).year)

  require stored.is_in_step(), are_in_order(real + points)
  require earlier_years.is_count_of(stored.before(tank, first_day(year)))
  require year_so_far.is_count_of(stored.between(tank, first_day(year), last_day(year)))
  require whole.is_join_of(earlier_years, year_so_far)

  claim whole.is_count_of(temperatures(real))
  claim ledger.cost(life_table, earlier_years.open, year_so_far)
    == used_in(life_table, real, :year, year)

  first_year_divides(real, points)
  usage.stored_year(stored, tank, year)
  usage.one_more_unit(real, :year, year)
  filter_all(real, reading => Unit.year.of(reading) < year + 1)
  (earlier, latest) =
    (temperatures(before(real, :year, year)), temperatures(during(real, :year, year)))
  prove temperatures(real) == earlier + latest
  rainflow.pieces_make_the_whole(earlier_years, year_so_far, whole, earlier, latest)
  ledger.cost_is_added_wear(life_table, earlier_years.open, year_so_far, earlier, latest)
}

// Following the plan adds to a year just what that year's points add to the whole.
proof fn year_if_followed(life_table: LifeTable, real: [Reading], points: Curve, year: Int) {
  require are_in_order(real + points), Unit.year.of(points[0]) <= year
  claim used_in(life_table, real + points, :year, year) - used_in(life_table, real, :year, year)
    == wear(life_table, real + before(points, :year, year + 1))
      - wear(life_table, real + before(points, :year, year))
  claim if Unit.year.of(points[0]) < year { used_in(life_table, real, :year, year) == 0 }

  first_year_divides(real, points)
  filter_all(real, reading => Unit.year.of(reading) < year + 1)
  if Unit.year.of(points[0]) < year {
    filter_all(real, reading => Unit.year.of(reading) < year)
  } else {
    filter_none(points, reading => Unit.year.of(reading) < year)
  }
}

// A year in which the plan has no point isn't touched by it.
proof fn other_year_if_followed(life_table: LifeTable, real: [Reading], points: Curve, year: Int) {
  require are_in_order(real + points), every point in points { Unit.year.of(point) != year }
  claim used_in(life_table, real + points, :year, year) == used_in(life_table, real, :year, year)

  first_year_divides(real, points)
  usage.gap_adds_nothing(points, :year, year, year + 1)

  // From the plan's first year on, a year gains what its own points add, and this one has none.
  if Unit.year.of(points[0]) <= year { year_if_followed(life_table, real, points, year) }
}

pub proof fn any_year_if_followed(
  life_table: LifeTable,
  real: [Reading],
  points: Curve,
  year: Int,
) {
  require are_in_order(real + points)
  claim usage.added_in(life_table, real, points, year)
    == wear(life_table, real + before(points, :year, year + 1))
      - wear(life_table, real + before(points, :year, year))

  first_year_divides(real, points)
  if Unit.year.of(points[0]) <= year {
    year_if_followed(life_table, real, points, year)
  } else {
    usage.gap_adds_nothing(points, :year, year, year + 1)
  }
}

// Charging each year's own points behind `past` gives a plan's costs.
proof fn year_costs_add_up(
  life_table: LifeTable,
  past: [Reading],
  points: Curve,
  start: Count,
  stretches: [Count],
  judgement: Judgement,
) {
  spec years = judgement.years
  spec charges = years.map(year => year.cost_ppm)

  require are_in_order(past + points), start.is_count_of(temperatures(past))
  require stretches.size == years.size
  require every at, judged in years {
    stretches[at].is_count_of(temperatures(during(points, :year, judged.year)))
      and every earlier in 0..at { years[earlier].year < judged.year }
  }

  require every point in points {
    any judged in years { judged.year == Unit.year.of(point) }
  }

  require ledger.are_costs(life_table, start.open, stretches, charges)
  require judgement.cost_ppm.units == charges.sum(charged => charged.units)

  claim has_costs_of(judgement, life_table, past, points)

  numbers = years.map(year => Int(year.year))
  filter_none(points, reading => Unit.year.of(reading) < 0)
  filter_all(points, reading => Unit.year.of(reading) < 10_000)
  usage.stretches_add_up(
    life_table,
    past,
    start,
    stretches,
    numbers,
    charges,
    points,
    :year,
    0,
    10_000,
  )
  prove every at, judged in years {
    judged.cost_ppm.units == usage.added_in(life_table, past, points, judged.year)
  } by {
    prove numbers[at] == judged.year and charges[at] == judged.cost_ppm
    any_year_if_followed(life_table, past, points, judged.year)
  }
}

proof fn years_add_up(
  state: State,
  tank: Str,
  life_table: LifeTable,
  points: Curve,
  whole: Count,
  used_so_far: Ppm,
  years: [PlannedYear],
  judgement: Judgement,
) {
  spec real = state.history.all_readings(tank)
  spec (stretches, charges) =
    (years.map(year => year.planned), judgement.years.map(year => year.cost_ppm))

  require are_in_order(real + points), whole.is_count_of(temperatures(real))
  require used_so_far.units == used_in(life_table, real, :year, Unit.year.of(points[0]))
  require judgement.years.size == years.size, judgement.follows_allowances()
  require every at, planned in years {
    judged = judgement.years[at]
    is_set_up(planned, state, tank, points, used_so_far)
      and judged.year == planned.year
      and judged.allowance == planned.allowance
      and judged.used_ppm == planned.used_ppm
      and judged.reserved_ppm == 0
  }

  require are_years_of(years.map(year => year.year), points)

  require ledger.are_costs(life_table, whole.open, stretches, charges)
  require judgement.cost_ppm.units == charges.sum(charged => charged.units)

  claim state.is_judgement_of(judgement, tank, life_table, points)
  claim has_costs_of(judgement, life_table, real, points)

  first_year_divides(real, points)
  year_costs_add_up(life_table, real, points, whole, stretches, judgement)
  prove every judged in judgement.years {
    judged.used_ppm.units == used_in(life_table, real, :year, judged.year)
  } by {
    year_if_followed(life_table, real, points, judged.year)
  }
}

pub proof fn verdicts_show_fit(
  state: State,
  tank: Str,
  life_table: LifeTable,
  points: Curve,
  judgement: Judgement,
) {
  require state.is_judgement_of(judgement, tank, life_table, points)
  claim every year: Year {
    state.year_fits(year, tank, life_table, points)
      == every judged in judgement.years { judged.year != year or judged.verdict is not :refused }
  }

  real = state.history.all_readings(tank)
  prove every year: Year {
    if every point in points { Unit.year.of(point) != year } {
      used_in(life_table, real + points, :year, year) == used_in(life_table, real, :year, year)
    }
  } by {
    other_year_if_followed(life_table, real, points, year)
  }
}
