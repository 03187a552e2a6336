// The tanks' stored histories. Each day is counted by itself when its readings change, and the days
// are joined when they're read. So a late reading only touches its own day, and no total is stored
// that could go stale. Only this module can edit the tables, which keeps them in step.
import time { Date }
import server/store
import ./rainflow { Count }
import ./readings { DayLog, Disagreement, Reading }

part history_proofs

// There's room for one a second.
pub const max_readings_per_day = 100_000

// An older reading could move this year's cost into the last, so that's for an engineer to import.
const max_sensor_delay = 72h

// The ends of the calendar.
const first_date = Date { year: 0, month: 1, day: 1 }
const last_date = Date { year: 9999, month: 12, day: 31 }

pub data DayIsFull {}
pub data TooLate { at: Moment }

pub data Day { count: Count, last_reading_at: Moment }

// Every reading that was ever removed from a day, even one that an engineer has since put back.
pub data Removals { readings: Set<Reading> = Set() }

pub type History {
  pub readonly logs: store.Table<(Text, Date), DayLog, store.OnDisk> = store.Table(),
  pub readonly days: store.Table<(Text, Date), Day> = store.Table(),
  pub readonly removed: store.Table<(Text, Date), Removals, store.OnDisk> = store.Table(),
}

pub History is store.Tables

pub fn History.new() -> History { History {} }

// Returns how many of the readings were new. If it fails, the caller has to drop the change.
pub fn History.record(edit self, tank: Str, arrived: [Reading]) -> Int {
  claim if (old self).is_in_step() { @is_in_step() }

  // The tank has what it had and what arrived, and no other tank gains or loses anything.
  claim if succeeds and (old self).is_in_step() {
    every name: Text, reading: Reading {
      @has_reading(name, reading)
        == ((old self).has_reading(name, reading) or (name == tank and arrived.has(reading)))
    }
  }

  // It only reports a disagreement if a reading that arrived has one.
  claim if fails Disagreement and (old self).is_in_step() {
    any reading in arrived { (old self).disagrees(tank, arrived, reading) }
  }

  var total = 0
  by_date = arrived.group_by(reading => time.date(reading.at))
  for date, readings in by_date {
    invariant if (old self).is_in_step() { @is_in_step() }
    invariant every other: Date {
      if _rest.has(other) {
        @readings_on(tank, other) == (old self).readings_on(tank, other)
      }
    }

    invariant every name: Text, reading: Reading {
      @has_reading(name, reading)
        == ((old self).has_reading(name, reading)
          or (name == tank and arrived.has(reading) and not _rest.has(time.date_of(reading.at))))
    }

    var log = @logs.get((tank, date)) else DayLog()
    proof clash_is_real(old self, tank, arrived, date, log.readings, readings)
    added = log.merge(readings)
    if log.readings.size > max_readings_per_day { fail DayIsFull {} }
    if added > 0 { @save(tank, date, log) }
    total += added
  }

  total
}

// Like `record`, but it only takes what a sensor may add, and ignores readings that were removed.
pub fn History.record_from_sensor(edit self, tank: Str, arrived: [Reading], now: Moment) -> Int {
  claim if (old self).is_in_step() { @is_in_step() }
  claim identical(@removed, old @removed)
  claim if succeeds and (old self).is_in_step() {
    every name: Text, reading: Reading {
      @has_reading(name, reading)
        == ((old self).has_reading(name, reading)
          or (name == tank and arrived.has(reading) and not @was_removed(tank, reading)))
    }
  }

  // It's refused as too late just if one of its readings is.
  claim if (old self).is_in_step() {
    (fails TooLate) == any reading in arrived {
      (old self).is_too_late(tank, reading, now) and not @was_removed(tank, reading)
    }
  }

  // The harm that must never happen: a sensor rewrites what led up to an old reading.
  claim if succeeds and (old self).is_in_step() {
    every had: Reading, reading: Reading {
      if (old self).has_old(tank, had, now) and reading.at < had.at {
        @has_reading(tank, reading) == (old self).has_reading(tank, reading)
      }
    }
  }

  // A removed reading is never the cause of a disagreement.
  claim if fails Disagreement and (old self).is_in_step() {
    rest = arrived.filter(reading => not @was_removed(tank, reading))
    any reading in rest { (old self).disagrees(tank, rest, reading) }
  }

  wanted = @without_removed(tank, arrived)
  cutoff = now - max_sensor_delay
  var backdated = wanted.filter(reading => reading.at < cutoff)

  // A backlog may carry on from the last reading that's as old, whatever has come in since.
  if not backdated.is_empty() and @last_reading_through(tank, cutoff) is some(last) {
    backdated.retain(reading => reading.at <= last)
  }

  if @find_new(tank, backdated) is some(late) { fail TooLate { at: late.at } }
  @record(tank, wanted)
}

fn History.without_removed(self, tank: Str, readings: [Reading]) -> List<Reading> {
  claim every reading: Reading {
    result.has(reading) == (readings.has(reading) and not @was_removed(tank, reading))
  }

  var rest = List<Reading>()
  by_date = readings.group_by(reading => time.date(reading.at))
  for date, of_day in by_date {
    invariant every reading: Reading {
      rest.has(reading)
        == (readings.has(reading)
          and not @was_removed(tank, reading)
          and not _rest.has(time.date_of(reading.at)))
    }

    removed = @removed.get((tank, date)) else Removals {}
    rest += of_day.filter(reading => not removed.readings.has(reading))
  }

  rest
}

// One of `readings` that the tank doesn't have.
fn History.find_new(self, tank: Str, readings: [Reading]) -> Reading? {
  claim if result is some(new) { readings.has(new) and not @has_reading(tank, new) }
  claim if result is none {
    every reading in readings { @has_reading(tank, reading) }
  }

  for date, of_day in readings.group_by(reading => time.date(reading.at)) {
    had = Set.of((@logs.get((tank, date)) else DayLog()).readings)
    if of_day.first_where(reading => not had.has(reading)) is some(new) { return new }
  }

  none
}

// Removes the readings from `first` through `last`, and returns them.
pub fn History.remove(edit self, tank: Str, first: Moment, last: Moment) -> List<Reading> {
  require time.date(first) == time.date(last)
  claim if (old self).is_in_step() { @is_in_step() }

  // It takes all of that tank's readings in the span, and no others.
  claim every name: Text, reading: Reading {
    @has_reading(name, reading)
      == ((old self).has_reading(name, reading)
        and not (name == tank and first <= reading.at <= last))
  }

  claim if (old self).is_in_step() {
    every reading: Reading {
      result.has(reading) == ((old self).has_reading(tank, reading) and first <= reading.at <= last)
    }
  }

  // It remembers just what it takes, and forgets nothing.
  claim if (old self).is_in_step() {
    every name: Text, reading: Reading {
      @was_removed(name, reading)
        == ((old self).was_removed(name, reading) or (name == tank and result.has(reading)))
    }
  }

  date = time.date(first)
  var log = @logs.get((tank, date)) else return []
  taken = log.remove(first, last)
  @save(tank, date, log)

  var removed = @removed.get((tank, date)) else Removals {}
  removed.readings.extend(taken)
  @removed.put((tank, date), removed)
  taken
}

fn History.save(edit self, tank: Str, date: Date, take log: DayLog) {
  claim every name: Text, other: Date {
    @readings_on(name, other)
      == if name == tank and other == date {
        log.readings
      } else {
        (old self).readings_on(name, other)
      }
  }

  claim if (old self).is_in_step()
      and every reading in log.readings { time.date_of(reading.at) == date } {
    @is_in_step()
  }

  last = log.readings.last() else {
    @days.remove((tank, date))
    @logs.remove((tank, date))
    return
  }

  @days.put((tank, date), Day { count: log.count(), last_reading_at: last.at })
  @logs.put((tank, date), log)
}

// Whether `may_change` is true of each tank whose history differs from what it was `before`. It
// looks at both tables, since a reading that's no peak or valley leaves its day's count alone.
pub fn History.only_changes(self, before: History, may_change: fn(Str) -> Bool) -> Bool {
  @logs.all_changes(before.logs, ((tank, _), _, _) => may_change(tank))
    and @days.all_changes(before.days, ((tank, _), _, _) => may_change(tank))
}

// Whether no removal has been made, undone or forgotten since `before`.
pub fn History.keeps_removals(self, before: History) -> Bool {
  @removed.all_changes(before.removed, (_, _, _) => false)
    and @logs.all_changes(before.logs, (day, was, now) => {
      removed = @removed.get(day) else return true
      put_back(now, removed) == put_back(was, removed)
    })
}

fn put_back(log: DayLog?, removed: Removals) -> List<Reading> {
  (log else return []).readings.filter(reading => removed.readings.has(reading))
}

// The count of all that the tank went through before `date`.
pub fn History.count_before(self, tank: Str, date: Date) -> Count {
  claim if @is_in_step() { result.is_count_of(@before(tank, date)) }

  day_before = date.plus_days(-1) else return Count()
  @count_between(tank, first_date, day_before)
}

// The count of those days alone, as if nothing had come before them.
pub fn History.count_between(self, tank: Str, first: Date, last: Date) -> Count {
  claim if @is_in_step() { result.is_count_of(@between(tank, first, last)) }

  var count = Count()
  spec (start, end) = (day_number(first), day_number(last) + 1)
  spec var next = start
  for row in @days_between(tank, first, last) {
    invariant @are_days_left(_rest.rows_left(), tank, start, next, end)
    invariant @is_count_for(count, tank, start, next)

    spec was = count
    count.append(row.value().count)
    proof day_is_joined(self, tank, start, next, row.key().1, was, count)
    spec next = day_number(row.key().1) + 1
  }

  proof no_day_is_left(self, tank, start, next, end)
  count
}

// The count of all that the tank has been through.
pub fn History.count_all(self, tank: Str) -> Count {
  claim if @is_in_step() { result.is_count_of(temperatures(@all_readings(tank))) }

  @count_between(tank, first_date, last_date)
}

// What that would be if `next` came after it.
pub fn History.count_with(self, tank: Str, next: [Reading]) -> Count {
  claim if @is_in_step() { result.is_count_of(temperatures(@all_readings(tank) + next)) }

  var count = @count_all(tank)
  spec was = count
  added = readings.count_of(next)
  count.append(added)
  spec (first, second) = (temperatures(@all_readings(tank)), temperatures(next))
  proof rainflow.pieces_make_the_whole(was, added, count, first, second)
  count
}

// The count of that day alone.
pub fn History.count_on(self, tank: Str, date: Date) -> Count {
  claim identical(result, @stored_count(tank, date))

  @days.get((tank, date))?.count else Count()
}

// The days from `first` through `last` that have readings, in order.
pub fn History.dates_between(self, tank: Str, first: Date, last: Date) -> List<Date> {
  claim if @is_in_step() {
    @are_days_in(result, tank, day_number(first), day_number(last) + 1)
  }

  var days = List<Date>()
  spec (start, end) = (day_number(first), day_number(last) + 1)
  spec var next = start
  for row in @days_between(tank, first, last) {
    invariant @are_days_left(_rest.rows_left(), tank, start, next, end)

    // Each day before `next` that has readings is listed.
    invariant if @is_in_step() { @are_days_in(days, tank, start, next) }

    (_, date) = row.key()
    proof silence_lists_nothing(self, days, tank, start, next, day_number(date))
    days.push(date)
    spec next = day_number(date) + 1
  }

  proof silence_lists_nothing(self, days, tank, start, next, end)
  days
}

type DayWalk = store.Iter<(Text, Date), Day>

fn History.days_between(self, tank: Str, first: Date, last: Date) -> DayWalk {
  from self
  claim @is_walk_of(result, tank, day_number(first), day_number(last) + 1)

  @check_bound(tank, first)
  @check_bound(tank, last)
  from_first = @days.all().under(tank).from((tank, first))
  prove every name: Text, date: Date {
    from_first.plan.rows.has((name, date))
      == (name == tank and first <= date and @days.row((tank, date)) is not none)
  }

  spec rows = from_first.plan.rows
  walk = from_first.through((tank, last))
  prove every date: Date { bound(tank, last).covers((tank, date)) == (date == last) } by {
    bound_covers_its_day(tank, last, date)
  }

  prove every name: Text, date: Date {
    walk.plan.rows.has((name, date)) == (rows.has((name, date)) and date <= last)
  }

  walk
}

// A proof knows that a walk's bound splits the rows in two, but not where, if the bound has a date
// in it. So this looks at the nearest row on each side.
fn History.check_bound(self, tank: Str, date: Date) {
  claim @splits_at(tank, date)

  var earlier = @days.all().under(tank).before((tank, date)).reversed()
  var later = @days.all().under(tank).from((tank, date))
  if (earlier.next() is some(last) and last.key().1 >= date)
      or (later.next() is some(first) and first.key().1 < date) {
    panic("the store keeps a tank's days in order of date")
  }
}

pub fn History.last_reading_at(self, tank: Str) -> Moment? {
  // It's the time of one of the tank's readings, and none of them is later.
  claim if @is_in_step() {
    every reading: Reading {
      if @has_reading(tank, reading) { result is some(last) and reading.at <= last }
    }
  }

  claim if @is_in_step() and result is some(last) {
    @readings_on(tank, time.date_of(last)).last()?.at == last
  }

  for row in @days.all().under(tank).reversed() {
    invariant every date: Date {
      _rest.rows_left().has((tank, date)) == (@days.row((tank, date)) is not none)
    }

    proof last_day_is_latest(self, tank, row.key().1)
    return row.read(day => day.last_reading_at)
  }

  none
}

// The time of the tank's last reading that's no later than `end`.
fn History.last_reading_through(self, tank: Str, end: Moment) -> Moment? {
  claim if @is_in_step() {
    every reading: Reading {
      if @has_reading(tank, reading) and reading.at <= end {
        result is some(last) and reading.at <= last
      }
    }
  }

  claim if @is_in_step() and result is some(last) {
    last <= end and any reading: Reading { @has_reading(tank, reading) and reading.at == last }
  }

  for row in @days.all().under(tank).reversed() {
    // The days that have been passed over have only later readings.
    invariant if @is_in_step() {
      every reading: Reading {
        if @has_reading(tank, reading) and reading.at <= end {
          _rest.rows_left().has((tank, time.date_of(reading.at)))
        }
      }
    }

    (_, date) = row.key()
    if time.date(end) < date { continue }
    log = @logs.get((tank, date)) else panic("a day with a count has readings")
    last = log.readings.last_where(reading => reading.at <= end) else continue
    prove if @is_in_step() { @has_reading(tank, last) and time.date_of(last.at) == date }
    prove every reading in log.readings { end < reading.at or reading.at <= last.at } by {
      readings.neighbors_give_order(log.readings)
    }

    prove every reading: Reading {
      if time.date_of(reading.at) < time.date_of(last.at) { reading.at < last.at }
    }

    return last.at
  }

  none
}

pub fn History.last_reading(self, tank: Str) -> Reading? {
  claim if @is_in_step() { result == @all_readings(tank).last() }

  last_at = @last_reading_at(tank)
  proof if @is_in_step() { history_ends(self, tank, last_at) }
  at = try last_at

  // The day's count ends on that temperature, so its readings can stay on the disk.
  celsius = @days.get((tank, time.date(at)))?.count.open.last()
    else panic("a day with a reading has a count")
  Reading { at, celsius }
}
