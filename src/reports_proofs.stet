// What it means for a report to be right.
part of reports

import ./history { day_number, first_number }
import ./rainflow { closed_by_all, open_after_all }
import ./readings { temperatures }

// The totals are from all of this tank's readings, its latest table and its allowance for the year.
spec fn is_year_of(view: YearView, state: State, tank: Str, year: Year) -> Bool {
  life_table = state.tables.row((tank, view.table_revision))?.life_table else return false
  all = state.history.all_readings(tank)
  state.is_in_force(tank, view.table_revision, life_table)
    and view.used_ppm.units == usage.used_in(life_table, all, :year, year)
    and view.used_in_earlier_years_ppm.units
      == usage.wear(life_table, usage.before(all, :year, year))
    and view.allowance == state.allowances.row((tank, year))?.allowance
    and if view.allowance is some(allowed) {
      view.remaining_ppm is some(left)
        and left.units == allowed.life_ppm.units - view.used_ppm.units
    } else {
      view.remaining_ppm is none
    }
}

// It cost more than another day did, or the same and is earlier.
spec fn DayCost.outranks(self, date: Date, used: Int) -> Bool {
  @used_ppm.units > used or (@used_ppm.units == used and @date < date)
}

spec fn are_ranked(days: [DayCost]) -> Bool {
  every at, day in days {
    every earlier in 0..at { days[earlier].outranks(day.date, day.used_ppm.units) }
  }
}

spec fn is_listed_or_outranked(days: [DayCost], top: Int, date: Date, used: Int) -> Bool {
  (any day in days { day.date == date })
    or (days.size == top and every day in days { day.outranks(date, used) })
}

// Each is a day of that year, with what it used. A day that used anything is only left out if the
// list is full of days that outrank it.
spec fn are_costliest(
  days: [DayCost],
  life_table: LifeTable,
  all: [Reading],
  year: Year,
  top: Int,
) -> Bool {
  days.size <= top
    and are_ranked(days)
    and (every day in days {
      day.date.year == year
        and day.used_ppm > 0
        and day.used_ppm.units == usage.used_on(life_table, all, day.date)
    })
    and every date: Date {
      used = usage.used_on(life_table, all, date)
      date.year != year or used == 0 or is_listed_or_outranked(days, top, date, used)
    }
}

spec fn DayCost.is_one_of(self, days: [Date], charges: [Ppm]) -> Bool {
  @used_ppm != 0 and any at, date in days { @date == date and charges.get(at) == @used_ppm }
}

spec fn is_top_of(listed: [DayCost], days: [Date], charges: [Ppm], top: Int) -> Bool {
  listed.size <= top
    and days.size == charges.size
    and (every day in listed { day.is_one_of(days, charges) })
    and if usage.dates_rise(days) {
      are_ranked(listed) and every at, date in days {
        charges[at] == 0 or is_listed_or_outranked(listed, top, date, charges[at].units)
      }
    }
}

proof fn top_is_costliest(
  listed: [DayCost],
  days: [Date],
  charges: [Ppm],
  life_table: LifeTable,
  all: [Reading],
  year: Year,
  top: Int,
) {
  require is_top_of(listed, days, charges, top),
    usage.are_days_of(days, charges, life_table, all, year)
  require every charged in charges { charged >= 0 }
  claim are_costliest(listed, life_table, all, year, top)
}

spec fn shows_open(shown: [OpenView], open: [Celsius]) -> Bool {
  shown.size == max(open.size - 1, 0)
    and every at, swing in shown { swing.from == open[at] and swing.to == open[at + 1] }
}

// It has one row for `swing`, with that many cycles, or none if there are none.
spec fn shows_closed(shown: [ClosedView], swing: Swing, cycles: Int) -> Bool {
  shown.count(row => row.swing == swing) == min(cycles, 1) and every row in shown {
    if row.swing == swing { row.cycles == cycles }
  }
}

// Counting all of the readings in one go, these are the cycles that close during the period, and
// the swings that are open at its end.
spec fn are_cycles_of(view: CyclesView, all: [Reading], period: Period) -> Bool {
  at_start = temperatures(usage.before(all, :day, day_number(period.from)))
  at_end = temperatures(usage.before(all, :day, day_number(period.through) + 1))
  shows_open(view.open, open_after_all([], at_end)) and every swing: Swing {
    shows_closed(
      view.closed,
      swing,
      closed_by_all([], at_end).count_of(swing) - closed_by_all([], at_start).count_of(swing),
    )
  }
}

proof fn period_follows(
  stored: History,
  tank: Str,
  period: Period,
  start: Count,
  alone: Count,
  count: Count,
  view: CyclesView,
) {
  spec (earlier, latest) =
    (stored.before(tank, period.from), stored.between(tank, period.from, period.through))

  require stored.is_in_step(), period.from <= period.through
  require start.open == open_after_all([], earlier), start.closed.is_empty()
  require alone.is_count_of(latest), count.is_join_of(start, alone)
  require shows_open(view.open, count.open),
    every swing: Swing { shows_closed(view.closed, swing, count.times(swing)) }

  claim are_cycles_of(view, stored.all_readings(tank), period)

  (first, end) = (day_number(period.from), day_number(period.through) + 1)
  usage.stored_before(stored, tank, first)
  usage.stored_before(stored, tank, end)
  history.periods_join(stored, tank, first_number, first, end)
  prove temperatures(stored.readings_in(tank, first_number, end)) == earlier + latest
  rainflow.one_after_another([], earlier, latest)
  rainflow.piece_stands_in(start.open, latest, 0)
  prove every swing: Swing {
    count.times(swing) == closed_by_all(start.open, latest).count_of(swing)
  } by {
    rainflow.piece_stands_in(start.open, latest, swing)
  }
}
