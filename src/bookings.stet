// Which plans are booked, and the schedule that their points make. The schedule is worked out each
// time that it's read, so nothing is stored that a reading or a new year could make stale.
import json { Json }
import time
import server/store
import ./curves { Curve, is_curve, year_of }
import ./readings { Reading }

part bookings_proofs

pub type Status = booked | withdrawn
pub Status is Json

// The latest change to a plan's booking.
pub data Booking is Json { status: Status, by: Text, at: Moment }

// The plan's span is here too, so that the points of those that are over can stay on the disk.
pub data Entry { booking: Booking, first_at: Moment, last_at: Moment }

// A plan's points without those that judging it added, which depend on what comes before it.
pub data Sent { points: Curve }

// Both tables have a plan's key. A plan that an earlier release saved is in neither.
pub type Bookings {
  pub readonly sent: store.Table<(Text, Text), Sent, store.OnDisk> = store.Table(),
  pub readonly entries: store.Table<(Text, Text), Entry> = store.Table(),
}

pub Bookings is store.Tables

pub fn Bookings.new() -> Bookings { Bookings {} }

pub fn Bookings.keep_sent(edit self, tank: Str, id: Str, points: Curve) {
  @sent.insert((tank, id), Sent { points })
}

pub fn Bookings.latest(self, tank: Str, id: Str) -> Booking? { @entries.get((tank, id))?.booking }

pub fn Bookings.is_booked(self, tank: Str, id: Str) -> Bool { @latest(tank, id)?.status == :booked }

// The caller has to drop the change unless the schedule then fits.
pub fn Bookings.book(edit self, tank: Str, id: Str, by: Str, at: Moment) {
  Sent { points } = @sent.get((tank, id)) else panic("only a plan whose points were kept is booked")
  @entries.put((tank, id), Entry {
    booking: Booking { status: :booked, by, at },
    first_at: points[0].at,
    last_at: points[points.size - 1].at,
  })
}

pub fn Bookings.withdraw(edit self, tank: Str, id: Str, by: Str, at: Moment) {
  entry = @entries.get((tank, id)) else return
  if entry.booking.status is :withdrawn { return }
  @entries.put((tank, id), Entry { ..entry, booking: Booking { status: :withdrawn, by, at } })
}

// A booked plan, other than `without`, whose span shares a moment with that of `points`.
pub fn Bookings.find_overlap(self, tank: Str, points: Curve, without: Text?) -> Entry? {
  claim if @is_in_step() { (result is not none) == @overlaps(tank, points, without) }

  (first, last) = (points[0], points[points.size - 1])
  for row in @entries.all().under(tank) {
    if without == row.key().1 { continue }
    entry = row.value()
    if entry.booking.status is :booked and entry.first_at <= last.at and first.at <= entry.last_at {
      prove @has_booked(tank, row.key().1) and @entries.row((tank, row.key().1)) == entry
      return entry
    }
  }

  none
}

// The points that one booked plan has in the schedule.
pub data Part { id: Text, points: Curve }

type Line = List<Reading> where it.is_empty() or is_curve(it)

// `points` has those of all the `parts`, and both are in order of time.
pub data Schedule { parts: List<Part>, points: Line }

// The plan whose id is `without` is left out, as if it were withdrawn.
pub fn Bookings.schedule(
  self,
  tank: Str,
  last_reading_at: Moment?,
  now: Moment,
  without: Text?,
) -> Schedule {
  claim if @is_in_step() {
    every point: Reading {
      result.points.has(point)
        == (is_ahead(point, last_reading_at, now)
          and any id: Text { without != id and @has_point(tank, id, point) })
    }
  }

  var parts = List<Part>()
  for row in @entries.all().under(tank) {
    invariant if @is_in_step() {
      every point: Reading {
        are_in(parts, point)
          == (is_ahead(point, last_reading_at, now) and any id: Text {
            without != id and @has_point(tank, id, point) and not _rest.rows_left().has((tank, id))
          })
      }
    }

    if without == row.key().1 { continue }
    entry = row.value()
    if entry.booking.status is :withdrawn or has_passed(entry.last_at, last_reading_at, now) {
      continue
    }

    sent = @sent.get(row.key()) else panic("only a plan whose points were kept is booked")
    points = sent.points.filter(point => not has_passed(point.at, last_reading_at, now))
    parts.push(Part { id: row.key().1, points })
  }

  parts.sort_by(part => part.points[0].at)
  Schedule { points: parts.flat_map(part => part.points), parts }
}

// The clock alone only ends a point with its year, so a silent sensor frees nothing before that.
fn has_passed(at: Moment, last_reading_at: Moment?, now: Moment) -> Bool {
  (last_reading_at is some(last) and at <= last) or time.date(at).year < time.date(now).year
}
