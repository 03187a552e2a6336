// The tanks' stored histories. Each day is counted by itself when its readings change, and the days
// are joined when they're read. So a late reading only touches its own day, and no total is stored
// that could go stale. Only this module can edit the two tables, which keeps them in step.
import time { Date }
import server/store
import ./rainflow { Count }
import ./readings { DayLog, Reading }

part history_proofs

// There's room for one a second.
pub const max_readings_per_day = 100_000

pub data DayIsFull {}

pub data Day { count: Count, last_reading_at: Moment }

pub type History {
  pub readonly logs: store.Table<(Text, Date), DayLog, store.OnDisk> = store.Table(),
  pub readonly days: store.Table<(Text, Date), Day> = store.Table(),
}

pub History is store.Tables

pub fn History.new() -> History { History {} }

// Returns how many of the readings were new. If it fails, the caller has to drop the change.
pub fn History.record(edit self, tank: Str, arrived: [Reading]) -> Int {
  claim if (old self).is_in_step() { @is_in_step() }

  // The tank has what it had and what arrived, and no other tank gains or loses anything.
  claim if succeeds and (old self).is_in_step() {
    every name: Text, reading: Reading {
      @has_reading(name, reading)
        == ((old self).has_reading(name, reading) or (name == tank and arrived.has(reading)))
    }
  }

  var total = 0
  by_date = arrived.group_by(reading => time.date(reading.at))
  for date, readings in by_date {
    invariant if (old self).is_in_step() { @is_in_step() }
    invariant every name: Text, reading: Reading {
      @has_reading(name, reading)
        == ((old self).has_reading(name, reading)
          or (name == tank and arrived.has(reading) and not _rest.has(time.date_of(reading.at))))
    }

    var log = @logs.get((tank, date)) else DayLog()
    added = log.merge(readings)
    if log.readings.size > max_readings_per_day { fail DayIsFull {} }
    if added > 0 { @save(tank, date, log) }
    total += added
  }

  total
}

// Removes the readings from `first` through `last`, and returns them.
pub fn History.remove(edit self, tank: Str, first: Moment, last: Moment) -> List<Reading> {
  require time.date(first) == time.date(last)
  claim if (old self).is_in_step() { @is_in_step() }

  // It takes all of that tank's readings in the span, and no others.
  claim every name: Text, reading: Reading {
    @has_reading(name, reading)
      == ((old self).has_reading(name, reading)
        and not (name == tank and first <= reading.at <= last))
  }

  claim if (old self).is_in_step() {
    every reading: Reading {
      result.has(reading) == ((old self).has_reading(tank, reading) and first <= reading.at <= last)
    }
  }

  date = time.date(first)
  var log = @logs.get((tank, date)) else return []
  removed = log.remove(first, last)
  @save(tank, date, log)
  removed
}

fn History.save(edit self, tank: Str, date: Date, take log: DayLog) {
  claim every name: Text, other: Date {
    @readings_on(name, other)
      == if name == tank and other == date {
        log.readings
      } else {
        (old self).readings_on(name, other)
      }
  }

  claim if (old self).is_in_step()
      and every reading in log.readings { time.date_of(reading.at) == date } {
    @is_in_step()
  }

  last = log.readings.last() else {
    @days.remove((tank, date))
    @logs.remove((tank, date))
    return
  }

  @days.put((tank, date), Day { count: log.count(), last_reading_at: last.at })
  @logs.put((tank, date), log)
}

// Whether `may_change` is true of each tank whose history differs from what it was `before`. It
// looks at both tables, since a reading that's no peak or valley leaves its day's count alone.
pub fn History.only_changes(self, before: History, may_change: fn(Str) -> Bool) -> Bool {
  @logs.all_changes(before.logs, ((tank, _), _, _) => may_change(tank))
    and @days.all_changes(before.days, ((tank, _), _, _) => may_change(tank))
}

// The count of all that the tank went through before `date`.
pub fn History.count_before(self, tank: Str, date: Date) -> Count {
  var count = Count()
  for row in @days.all().under(tank).before((tank, date)) { count.append(row.value().count) }
  count
}

// The count of those days alone, as if nothing had come before them.
pub fn History.count_between(self, tank: Str, first: Date, last: Date) -> Count {
  var count = Count()
  for row in @days.all().from((tank, first)).through((tank, last)) {
    count.append(row.value().count)
  }

  count
}

// The days from `first` through `last` that have readings, in order, each counted alone.
pub fn History.each_day(self, tank: Str, first: Date, last: Date) -> List<(Date, Count)> {
  @days.all().from((tank, first)).through((tank, last)).map(row => (row.key().1, row.value().count))
}

pub fn History.last_reading_at(self, tank: Str) -> Moment? {
  @days.all().under(tank).reversed().limit(1).values().first()?.last_reading_at
}
