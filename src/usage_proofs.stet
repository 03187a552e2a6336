// The proof that charging stored counts comes to what `used_in` says.
part of usage

import ./history { day_of, end_number, first_number }

pub proof fn one_more_unit(readings: [Reading], unit: Unit, number: Int) {
  require are_in_order(readings)
  claim before(readings, unit, number + 1)
    == before(readings, unit, number) + during(readings, unit, number)

  last = readings.last() else return
  earlier = readings[..readings.size - 1]
  one_more_unit(earlier, unit, number)
  prove every reading in earlier { unit.of(reading) <= unit.of(last) }
}

pub proof fn gap_adds_nothing(readings: [Reading], unit: Unit, first: Int, end: Int) {
  require first <= end, every reading in readings { not (first <= unit.of(reading) < end) }
  claim before(readings, unit, first) == before(readings, unit, end)
}

// `stretches` has the count of each day or year that's in `numbers`. Those rise, and leave out none
// that has readings from `first` up to `end`.
pub spec fn are_stretches(
  stretches: [Count],
  numbers: [Int],
  readings: [Reading],
  unit: Unit,
  first: Int,
  end: Int,
) -> Bool {
  stretches.size == numbers.size
    and first <= end
    and (every at, number in numbers {
      first <= number < end
        and (every earlier in 0..at { numbers[earlier] < number })
        and stretches[at].is_count_of(temperatures(during(readings, unit, number)))
    })
    and every reading in readings {
      if first <= unit.of(reading) < end { numbers.has(unit.of(reading)) }
    }
}

// Charging those one after another, behind `past`, gives each what it adds to the whole.
pub proof fn stretches_add_up(
  life_table: LifeTable,
  past: [Reading],
  start: Count,
  stretches: [Count],
  numbers: [Int],
  charges: [Ppm],
  readings: [Reading],
  unit: Unit,
  first: Int,
  end: Int,
) {
  require are_in_order(readings), are_stretches(stretches, numbers, readings, unit, first, end)
  require start.is_count_of(temperatures(past + before(readings, unit, first)))
  require ledger.are_costs(life_table, start.open, stretches, charges)
  claim ledger.open_after_stretches(start.open, stretches)
    == rainflow.open_after_all([], temperatures(past + before(readings, unit, end)))
  claim every at, number in numbers {
    charges[at].units
      == wear(life_table, past + before(readings, unit, number + 1))
        - wear(life_table, past + before(readings, unit, number))
  }

  claim charges.sum(charged => charged.units)
    == wear(life_table, past + before(readings, unit, end))
      - wear(life_table, past + before(readings, unit, first))
  decreases numbers.size

  number = numbers.last() else {
    gap_adds_nothing(readings, unit, first, end)
    return
  }

  last = numbers.size - 1
  stretches_add_up(
    life_table,
    past,
    start,
    stretches[..last],
    numbers[..last],
    charges[..last],
    readings,
    unit,
    first,
    number,
  )
  one_more_unit(readings, unit, number)
  gap_adds_nothing(readings, unit, number + 1, end)
  (earlier, latest) = (
    temperatures(past + before(readings, unit, number)),
    temperatures(during(readings, unit, number)),
  )
  prove temperatures(past + before(readings, unit, end)) == earlier + latest
  ledger.cost_is_added_wear(
    life_table,
    ledger.open_after_stretches(start.open, stretches[..last]),
    stretches[last],
    earlier,
    latest,
  )
}

// A stored period is what's left of all the tank's readings when those of other days are dropped.
proof fn period_is_a_filter(stored: History, tank: Str, first: Int, end: Int) {
  require stored.is_in_step(), first_number <= first <= end <= end_number
  claim stored.readings_in(tank, first, end)
    == stored.all_readings(tank).filter(reading => first <= day_of(reading) < end)

  history.periods_join(stored, tank, first_number, first, end_number)
  history.periods_join(stored, tank, first, end, end_number)
  history.period_has_its_readings(stored, tank, first_number, first)
  history.period_has_its_readings(stored, tank, first, end)
  history.period_has_its_readings(stored, tank, end, end_number)
  filter_none(
    stored.readings_in(tank, first_number, first),
    reading => first <= day_of(reading) < end,
  )
  filter_all(stored.readings_in(tank, first, end), reading => first <= day_of(reading) < end)
  filter_none(stored.readings_in(tank, end, end_number), reading => first <= day_of(reading) < end)
}

pub proof fn stored_before(stored: History, tank: Str, end: Int) {
  require stored.is_in_step(), first_number <= end <= end_number

  spec all = stored.all_readings(tank)
  claim stored.readings_in(tank, first_number, end) == before(all, :day, end)

  period_is_a_filter(stored, tank, first_number, end)
}

// `first_day` and `last_day` are where a year begins and ends.
pub proof fn year_has_its_days(year: Year, date: Date) {
  claim (day_number(date) < day_number(first_day(year))) == (date.year < year)
  claim (day_number(date) <= day_number(last_day(year))) == (date.year <= year)
}

pub proof fn stored_year(stored: History, tank: Str, year: Year) {
  require stored.is_in_step()

  spec all = stored.all_readings(tank)
  spec (first, end) = (day_number(first_day(year)), day_number(last_day(year)) + 1)
  claim are_in_order(all) and first <= end
  claim before(all, :day, first) == before(all, :year, year)
  claim before(all, :day, end) == before(all, :year, year + 1)
  claim stored.readings_in(tank, first_number, first) == before(all, :year, year)
  claim stored.readings_in(tank, first, end) == during(all, :year, year)

  history.period_has_its_readings(stored, tank, first_number, end_number)
  year_has_its_days(year, first_day(year))
  prove every reading in all {
    (day_of(reading) < first) == (Unit.year.of(reading) < year)
      and (day_of(reading) < end) == (Unit.year.of(reading) <= year)
  } by {
    year_has_its_days(year, time.date_of(reading.at))
  }

  filter_same(all, reading => Unit.day.of(reading) < first, reading => Unit.year.of(reading) < year)
  filter_same(
    all,
    reading => Unit.day.of(reading) < end,
    reading => Unit.year.of(reading) < year + 1,
  )
  period_is_a_filter(stored, tank, first_number, first)
  filter_same(
    all,
    reading => first_number <= day_of(reading) < first,
    reading => Unit.year.of(reading) < year,
  )
  period_is_a_filter(stored, tank, first, end)
  filter_same(
    all,
    reading => first <= day_of(reading) < end,
    reading => Unit.year.of(reading) == year,
  )
}

proof fn stored_day(stored: History, tank: Str, date: Date) {
  require stored.is_in_step()
  claim stored.readings_on(tank, date) == during(stored.all_readings(tank), :day, day_number(date))

  number = day_number(date)
  period_is_a_filter(stored, tank, number, number + 1)
  filter_same(
    stored.all_readings(tank),
    reading => number <= day_of(reading) < number + 1,
    reading => Unit.day.of(reading) == number,
  )
}

pub proof fn stored_days(stored: History, tank: Str, days: [Date], first: Int, end: Int) {
  require stored.is_in_step(), stored.are_days_in(days, tank, first, end), first <= end
  claim are_stretches(
    stored.stored_counts(tank, days),
    days.map(day => day_number(day)),
    stored.all_readings(tank),
    :day,
    first,
    end,
  )

  history.period_has_its_readings(stored, tank, first_number, end_number)
  date = days.last() else return
  stored_days(stored, tank, days[..days.size - 1], first, day_number(date))
  stored_day(stored, tank, date)
}

pub spec fn dates_rise(days: [Date]) -> Bool {
  every at, date in days {
    every earlier in 0..at { days[earlier] < date }
  }
}

// `days` are in that year, each is charged what it used, and no other day of it used anything.
pub spec fn are_days_of(
  days: [Date],
  charges: [Ppm],
  life_table: LifeTable,
  all: [Reading],
  year: Year,
) -> Bool {
  days.size == charges.size
    and dates_rise(days)
    and (every at, date in days {
      date.year == year and charges[at].units == used_on(life_table, all, date)
    })
    and every date: Date {
      if date.year == year and used_on(life_table, all, date) != 0 {
        any day in days { day == date }
      }
    }
}

// A year's stored days are each charged what they used, and together what the year did.
pub proof fn days_make_the_year(
  life_table: LifeTable,
  stored: History,
  tank: Str,
  year: Year,
  earlier_years: Count,
  days: [Date],
  charges: [Ppm],
) {
  require stored.is_in_step(), earlier_years.is_count_of(stored.before(tank, first_day(year)))
  require stored.are_days_in(
    days,
    tank,
    day_number(first_day(year)),
    day_number(last_day(year)) + 1,
  )
  require ledger.are_costs(
    life_table,
    earlier_years.open,
    stored.stored_counts(tank, days),
    charges,
  )

  spec all = stored.all_readings(tank)
  claim stored.before(tank, first_day(year)) == temperatures(before(all, :year, year))
  claim charges.sum(charged => charged.units) == used_in(life_table, all, :year, year)
  claim are_days_of(days, charges, life_table, all, year)

  (first, end) = (day_number(first_day(year)), day_number(last_day(year)) + 1)
  stored_year(stored, tank, year)
  stored_days(stored, tank, days, first, end)
  stretches_add_up(
    life_table,
    [],
    earlier_years,
    stored.stored_counts(tank, days),
    days.map(day => day_number(day)),
    charges,
    all,
    :day,
    first,
    end,
  )

  prove every day in days { day.year == year } by { year_has_its_days(year, day) }
  prove every date: Date {
    if date.year == year and every day in days { day != date } {
      used_on(life_table, all, date) == 0
    }
  } by {
    year_has_its_days(year, date)
    gap_adds_nothing(all, :day, day_number(date), day_number(date) + 1)
  }
}
