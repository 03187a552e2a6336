// The stored record of which plans are booked, and of the points that each plan was sent with.
import json { Json }
import server/store
import ./curves { Curve }
import ./readings { Reading }

part bookings_proofs

pub type Status = booked | withdrawn
pub Status is Json

// The latest change to a plan's booking.
pub data Booking is Json { status: Status, by: Text, at: Moment }

// The plan's span is here too, so that the points of those that are over can stay on the disk.
pub data Entry { booking: Booking, first_at: Moment, last_at: Moment }

// A plan's points without those that judging it added, which depend on what comes before it.
pub data Sent { points: Curve }

// Both tables have a plan's key. A plan that an earlier release saved is in neither.
pub type Bookings {
  pub readonly sent: store.Table<(Text, Text), Sent, store.OnDisk> = store.Table(),
  pub readonly entries: store.Table<(Text, Text), Entry> = store.Table(),
}

pub Bookings is store.Tables

pub fn Bookings.new() -> Bookings { Bookings {} }

pub fn Bookings.keep_sent(edit self, tank: Str, id: Str, points: Curve) {
  @sent.insert((tank, id), Sent { points })
}

pub fn Bookings.latest(self, tank: Str, id: Str) -> Booking? { @entries.get((tank, id))?.booking }

pub fn Bookings.is_booked(self, tank: Str, id: Str) -> Bool { @latest(tank, id)?.status == :booked }

// The caller has to drop the change unless the schedule then fits.
pub fn Bookings.book(edit self, tank: Str, id: Str, by: Str, at: Moment) {
  Sent { points } = @sent.get((tank, id)) else panic("only a plan whose points were kept is booked")
  @entries.put((tank, id), Entry {
    booking: Booking { status: :booked, by, at },
    first_at: points[0].at,
    last_at: points[points.size - 1].at,
  })
}

pub fn Bookings.withdraw(edit self, tank: Str, id: Str, by: Str, at: Moment) {
  entry = @entries.get((tank, id)) else return
  if entry.booking.status is :withdrawn { return }
  @entries.put((tank, id), Entry { ..entry, booking: Booking { status: :withdrawn, by, at } })
}

// A booked plan, other than `without`, whose span shares a moment with that of `points`.
pub fn Bookings.find_overlap(self, tank: Str, points: Curve, without: Text?) -> Entry? {
  claim if @is_in_step() { (result is not none) == @overlaps(tank, points, without) }

  (first, last) = (points[0], points[points.size - 1])
  for row in @entries.all().under(tank) {
    if without == row.key().1 { continue }
    entry = row.value()
    if entry.booking.status is :booked and entry.first_at <= last.at and first.at <= entry.last_at {
      prove @has_booked(tank, row.key().1) and @entries.row((tank, row.key().1)) == entry
      return entry
    }
  }

  none
}
