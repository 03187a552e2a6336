// What it means for a report to be right.
part of reports

// The totals are from all of this tank's readings, its latest table and its allowance for the year.
spec fn is_year_of(view: YearView, state: State, tank: Str, year: Year) -> Bool {
  life_table = state.tables.row((tank, view.table_revision))?.life_table else return false
  all = state.history.all_readings(tank)
  state.is_in_force(tank, view.table_revision, life_table)
    and view.used_ppm.units == usage.used_in(life_table, all, :year, year)
    and view.used_in_earlier_years_ppm.units
      == usage.wear(life_table, usage.before(all, :year, year))
    and view.allowance == state.allowances.row((tank, year))?.allowance
    and if view.allowance is some(allowed) {
      view.remaining_ppm is some(left)
        and left.units == allowed.life_ppm.units - view.used_ppm.units
    } else {
      view.remaining_ppm is none
    }
}

// It cost more than another day did, or the same and is earlier.
spec fn DayCost.outranks(self, date: Date, used: Int) -> Bool {
  @used_ppm.units > used or (@used_ppm.units == used and @date < date)
}

spec fn are_ranked(days: [DayCost]) -> Bool {
  every at, day in days {
    every earlier in 0..at { days[earlier].outranks(day.date, day.used_ppm.units) }
  }
}

spec fn is_listed_or_outranked(days: [DayCost], top: Int, date: Date, used: Int) -> Bool {
  (any day in days { day.date == date })
    or (days.size == top and every day in days { day.outranks(date, used) })
}

// Each is a day of that year, with what it used. A day that used anything is only left out if the
// list is full of days that outrank it.
spec fn are_costliest(
  days: [DayCost],
  life_table: LifeTable,
  all: [Reading],
  year: Year,
  top: Int,
) -> Bool {
  days.size <= top
    and are_ranked(days)
    and (every day in days {
      day.date.year == year
        and day.used_ppm > 0
        and day.used_ppm.units == usage.used_on(life_table, all, day.date)
    })
    and every date: Date {
      used = usage.used_on(life_table, all, date)
      date.year != year or used == 0 or is_listed_or_outranked(days, top, date, used)
    }
}

spec fn DayCost.is_one_of(self, days: [(Date, Count)], charges: [Ppm]) -> Bool {
  @used_ppm != 0 and any at, (date, _) in days { @date == date and charges.get(at) == @used_ppm }
}

spec fn is_top_of(listed: [DayCost], days: [(Date, Count)], charges: [Ppm], top: Int) -> Bool {
  listed.size <= top
    and days.size == charges.size
    and (every day in listed { day.is_one_of(days, charges) })
    and if usage.dates_rise(days) {
      are_ranked(listed) and every at, (date, _) in days {
        charges[at] == 0 or is_listed_or_outranked(listed, top, date, charges[at].units)
      }
    }
}

proof fn top_is_costliest(
  listed: [DayCost],
  days: [(Date, Count)],
  charges: [Ppm],
  life_table: LifeTable,
  all: [Reading],
  year: Year,
  top: Int,
) {
  require is_top_of(listed, days, charges, top),
    usage.are_days_of(days, charges, life_table, all, year)
  require every charged in charges { charged >= 0 }
  claim are_costliest(listed, life_table, all, year, top)
}
