// What a tank's stored history is, and what it means for its days' counts to be right.
part of history

import ./rainflow { Celsius }
import ./readings { are_in_order, temperatures }

pub spec fn History.readings_on(self, tank: Str, date: Date) -> [Reading] {
  log = @logs.row((tank, date)) else return []
  log.readings
}

pub spec fn History.has_reading(self, tank: Str, reading: Reading) -> Bool {
  @readings_on(tank, time.date_of(reading.at)).has(reading)
}

pub spec fn History.was_removed(self, tank: Str, reading: Reading) -> Bool {
  @removed.row((tank, time.date_of(reading.at))) is some(removed) and removed.readings.has(reading)
}

// A day has a row in `days` just if it has readings, and that row is their count.
spec fn is_day_of(day: Day?, date: Date, readings: [Reading]) -> Bool {
  counted = day else return readings.is_empty()
  counted.count.is_count_of(temperatures(readings))
    and readings.last()?.at == counted.last_reading_at
    and every reading in readings { time.date_of(reading.at) == date }
}

pub spec fn History.stored_count(self, tank: Str, date: Date) -> Count {
  @days.row((tank, date))?.count else Count()
}

pub spec fn History.stored_counts(self, tank: Str, days: [Date]) -> [Count] {
  days.map(date => @stored_count(tank, date))
}

// `State.rules` proves that every change keeps this true.
pub spec fn History.is_in_step(self) -> Bool {
  every tank: Text, date: Date {
    is_day_of(@days.row((tank, date)), date, @readings_on(tank, date))
  }
}

// The tank has another temperature for the same time, or one arrived with it.
pub spec fn History.disagrees(self, tank: Str, arrived: [Reading], reading: Reading) -> Bool {
  any other in @readings_on(tank, time.date_of(reading.at)) + arrived {
    other.at == reading.at and other.celsius != reading.celsius
  }
}

// The tank has that reading, and it's at least 72 hours old.
pub spec fn History.has_old(self, tank: Str, reading: Reading, now: Moment) -> Bool {
  @has_reading(tank, reading) and now - reading.at >= 72h
}

// It's new, it's over 72 hours old, and it doesn't carry on from the tank's old readings.
pub spec fn History.is_too_late(self, tank: Str, reading: Reading, now: Moment) -> Bool {
  carries_on = (any had: Reading { @has_old(tank, had, now) }) and every had: Reading {
    if @has_old(tank, had, now) { had.at < reading.at }
  }

  not @has_reading(tank, reading) and now - reading.at > 72h and not carries_on
}

proof fn clash_is_real(
  history: History,
  tank: Str,
  arrived: [Reading],
  date: Date,
  had: [Reading],
  of_day: [Reading],
) {
  require had == history.readings_on(tank, date)
  require every reading in of_day { arrived.has(reading) and time.date_of(reading.at) == date }
  claim if any a in had + of_day {
    any b in had + of_day { a.at == b.at and a.celsius != b.celsius }
  } {
    any reading in arrived { history.disagrees(tank, arrived, reading) }
  }
}

// ## A tank's readings over many days
// These go through the calendar a day at a time, and read only `logs`. So they share nothing with
// the code's walks over `days`.

// Days since 1970.
pub spec fn day_number(date: Date) -> Int {
  opaque

  claim first_number <= result < end_number
  claim result == time.epoch_day(date) and time.date_of_epoch_day(result) == date

  proof time.epoch_day_round_trip(date)

  time.epoch_day(date)
}

// The calendar runs from the year 0 through 9999.
pub const first_number = -719_528
pub const end_number = 2_932_897

proof fn numbers_keep_order(a: Date, b: Date) {
  about day_number(a), day_number(b)
  claim (a < b) == (day_number(a) < day_number(b))
}

// The readings of the days that are numbered from `first` up to, but not including, `end`.
pub spec fn History.readings_in(self, tank: Str, first: Int, end: Int) -> [Reading] {
  decreases max(end - first, 0)

  if end <= max(first, first_number) { return [] }
  earlier = @readings_in(tank, first, end - 1)
  if end > end_number {
    earlier
  } else {
    earlier + @readings_on(tank, time.date_of_epoch_day(end - 1))
  }
}

pub spec fn History.before(self, tank: Str, date: Date) -> [Celsius] {
  temperatures(@readings_in(tank, first_number, day_number(date)))
}

pub spec fn History.between(self, tank: Str, first: Date, last: Date) -> [Celsius] {
  temperatures(@readings_in(tank, day_number(first), day_number(last) + 1))
}

pub proof fn periods_join(history: History, tank: Str, first: Int, middle: Int, end: Int) {
  require first <= middle <= end
  claim history.readings_in(tank, first, end)
    == history.readings_in(tank, first, middle) + history.readings_in(tank, middle, end)
  decreases end - middle

  if middle < end { periods_join(history, tank, first, middle, end - 1) }
}

pub spec fn History.is_silent(self, tank: Str, first: Int, end: Int) -> Bool {
  every date: Date {
    if first <= day_number(date) < end { @readings_on(tank, date).is_empty() }
  }
}

pub proof fn silence_adds_nothing(history: History, tank: Str, first: Int, middle: Int, end: Int) {
  require first <= middle, history.is_silent(tank, middle, end)
  claim if middle <= end {
    history.readings_in(tank, first, end) == history.readings_in(tank, first, middle)
  }

  claim if first == middle { history.readings_in(tank, first, end).is_empty() }
  decreases max(end - middle, 0)

  if middle < end { silence_adds_nothing(history, tank, first, middle, end - 1) }
}

// A walk has dealt with the days up to `next`, and `date` is the first after them that has
// readings.
pub proof fn next_day_follows(history: History, tank: Str, first: Int, next: Int, date: Date) {
  require first <= next <= day_number(date), history.is_silent(tank, next, day_number(date))
  claim temperatures(history.readings_in(tank, first, day_number(date) + 1))
    == temperatures(history.readings_in(tank, first, next))
      + temperatures(history.readings_on(tank, date))

  silence_adds_nothing(history, tank, first, next, day_number(date))
}

// `days` has each of the period's days that has readings, once and in order, with its count.
pub spec fn History.are_days_in(self, days: [Date], tank: Str, first: Int, end: Int) -> Bool {
  date = days.last() else return @is_silent(tank, first, end)
  first <= day_number(date) < end
    and @stored_count(tank, date).is_count_of(temperatures(@readings_on(tank, date)))
    and @is_silent(tank, day_number(date) + 1, end)
    and @are_days_in(days[..days.size - 1], tank, first, day_number(date))
}

spec fn bound(tank: Str, date: Date) -> store.Prefix<(Text, Date)> { (tank, date) }

proof fn bound_covers_its_day(tank: Str, date: Date, other: Date) {
  claim bound(tank, date).covers((tank, other)) == (other == date)
}

// As a walk's bound, `date` comes after just those of the tank's days that are earlier.
spec fn History.splits_at(self, tank: Str, date: Date) -> Bool {
  every other: Date {
    if @days.row((tank, other)) is not none {
      bound(tank, date).follows((tank, other)) == (other < date)
    }
  }
}

// A walk over the tank's days from `first` up to `end` has still to give those from `next` on.
spec fn History.are_days_left(
  self,
  left: SpecMap<(Text, Date), Day>,
  tank: Str,
  first: Int,
  next: Int,
  end: Int,
) -> Bool {
  first <= next <= max(first, end) and every name: Text, date: Date {
    left.has((name, date))
      == (name == tank and next <= day_number(date) < end and @days.row((tank, date)) is not none)
  }
}

// It will give those days' rows, and no others, from first to last.
spec fn History.is_walk_of(self, walk: DayWalk, tank: Str, first: Int, end: Int) -> Bool {
  walk.plan.is_exact
    and not (walk.plan.is_reversed or walk.plan.is_limited or walk.has_started)
    and @are_days_left(walk.rows_left(), tank, first, first, end)
    and @are_days_left(walk.plan.rows, tank, first, first, end)
    and every key: (Text, Date) {
      if walk.plan.rows.has(key) { identical(walk.plan.rows.get(key), @days.row(key)) }
    }
}

spec fn History.is_count_for(self, count: Count, tank: Str, first: Int, end: Int) -> Bool {
  if @is_in_step() {
    count.is_count_of(temperatures(@readings_in(tank, first, end)))
  } else {
    true
  }
}

proof fn no_day_is_left(history: History, tank: Str, first: Int, next: Int, end: Int) {
  require first <= next <= max(first, end)
  require every date: Date {
    if next <= day_number(date) < end { history.days.row((tank, date)) is none }
  }

  claim if history.is_in_step() {
    history.readings_in(tank, first, end) == history.readings_in(tank, first, next)
  }
}

proof fn day_is_joined(
  history: History,
  tank: Str,
  first: Int,
  next: Int,
  date: Date,
  was: Count,
  count: Count,
) {
  require first <= next <= day_number(date)
  require every skipped: Date {
    if next <= day_number(skipped) < day_number(date) { history.days.row((tank, skipped)) is none }
  }

  require history.days.row((tank, date)) is some(day) and count.is_join_of(was, day.count)
  claim if history.is_in_step()
      and was.is_count_of(temperatures(history.readings_in(tank, first, next))) {
    count.is_count_of(temperatures(history.readings_in(tank, first, day_number(date) + 1)))
  }

  day = history.days.row((tank, date)) else return
  if not history.is_in_step() { return }
  next_day_follows(history, tank, first, next, date)
  rainflow.pieces_make_the_whole(
    was,
    day.count,
    count,
    temperatures(history.readings_in(tank, first, next)),
    temperatures(history.readings_on(tank, date)),
  )
}

proof fn silence_lists_nothing(
  history: History,
  days: [Date],
  tank: Str,
  first: Int,
  next: Int,
  end: Int,
) {
  require next <= max(first, end)
  require every date: Date {
    if next <= day_number(date) < end { history.days.row((tank, date)) is none }
  }

  claim if history.is_in_step() and history.are_days_in(days, tank, first, next) {
    history.are_days_in(days, tank, first, end)
  }
}

// A later time is never on an earlier date.
proof fn dates_keep_order(a: Moment, b: Moment) {
  claim if a <= b { day_number(time.date_of(a)) <= day_number(time.date_of(b)) }
}

proof fn last_day_is_latest(history: History, tank: Str, date: Date) {
  require every later: Date {
    if date < later { history.days.row((tank, later)) is none }
  }

  claim if history.is_in_step() and history.days.row((tank, date)) is some(day) {
    every reading: Reading {
      if history.has_reading(tank, reading) { reading.at <= day.last_reading_at }
    }
  }

  if not history.is_in_step() { return }
  readings.neighbors_give_order(history.readings_on(tank, date))
}

// ## A stored history is just a set of readings

pub spec fn History.all_readings(self, tank: Str) -> [Reading] {
  @readings_in(tank, first_number, end_number)
}

pub spec fn day_of(reading: Reading) -> Int { day_number(time.date_of(reading.at)) }

// A period has each of the tank's readings whose time is in it, once and in order, and no others.
pub proof fn period_has_its_readings(history: History, tank: Str, first: Int, end: Int) {
  require history.is_in_step()

  spec period = history.readings_in(tank, first, end)
  claim are_in_order(period)
  claim every reading: Reading {
    period.has(reading) == (history.has_reading(tank, reading) and first <= day_of(reading) < end)
  }

  decreases max(end - first, 0)

  if end <= max(first, first_number) { return }
  period_has_its_readings(history, tank, first, end - 1)
  if end > end_number { return }

  date = time.date_of_epoch_day(end - 1)
  (earlier, latest) = (history.readings_in(tank, first, end - 1), history.readings_on(tank, date))
  time.date_round_trip_from_day(end - 1)
  prove day_number(date) == end - 1
  prove every reading in latest { time.date_of(reading.at) == date }
  readings.neighbors_give_order(latest)
  prove every a in earlier {
    every b in latest { a.at < b.at }
  } by {
    dates_keep_order(b.at, a.at)
  }

  readings.orders_join(earlier, latest)
}

// The history ends with the reading at `last_at`, and so does that day's count.
proof fn history_ends(history: History, tank: Str, last_at: Moment?) {
  require history.is_in_step()
  require every reading: Reading {
    if history.has_reading(tank, reading) { last_at is some(at) and reading.at <= at }
  }

  require if last_at is some(at) { history.readings_on(tank, time.date_of(at)).last()?.at == at }

  spec all = history.all_readings(tank)
  claim all.last()?.at == last_at
  claim if last_at is some(at) {
    history.days.row((tank, time.date_of(at)))?.count.open.last() == all.last()?.celsius
  }

  period_has_its_readings(history, tank, first_number, end_number)
  if all.last() is some(latest) { prove history.has_reading(tank, latest) }
  at = last_at else return
  last = history.readings_on(tank, time.date_of(at)).last() else return
  prove all.has(last)
  prove all.last() == last
}

// Two tanks that have the same readings have the same cycles in every period. So it makes no
// difference how those were cut into batches, in what order they came, or how often.
pub proof fn only_the_readings_matter(
  a: History,
  tank: Str,
  b: History,
  twin: Str,
  first: Date,
  last: Date,
) {
  require a.is_in_step(), b.is_in_step()
  require every reading: Reading { a.has_reading(tank, reading) == b.has_reading(twin, reading) }
  claim if a.count_between(tank, first, last) returns one
      and b.count_between(twin, first, last) returns other {
    one.is_same_as(other)
  }

  claim if a.count_before(tank, first) returns one and b.count_before(twin, first) returns other {
    one.is_same_as(other)
  }

  same_periods(a, tank, b, twin, day_number(first), day_number(last) + 1)
  same_periods(a, tank, b, twin, first_number, day_number(first))
}

proof fn same_periods(a: History, tank: Str, b: History, twin: Str, first: Int, end: Int) {
  require a.is_in_step(), b.is_in_step()
  require every reading: Reading { a.has_reading(tank, reading) == b.has_reading(twin, reading) }
  claim a.readings_in(tank, first, end) == b.readings_in(twin, first, end)

  period_has_its_readings(a, tank, first, end)
  period_has_its_readings(b, twin, first, end)
  readings.order_is_unique(a.readings_in(tank, first, end), b.readings_in(twin, first, end))
}
