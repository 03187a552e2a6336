// What it means for a point to be booked, and for the entries' spans to be right.
part of bookings

pub spec fn Bookings.has_booked(self, tank: Str, id: Str) -> Bool {
  @entries.row((tank, id)) is some(entry) and entry.booking.status is :booked
}

// That plan is booked, and was sent with this point.
pub spec fn Bookings.has_point(self, tank: Str, id: Str, point: Reading) -> Bool {
  @has_booked(tank, id) and @sent.row((tank, id)) is some(sent) and sent.points.has(point)
}

// That plan is booked, and the old one was withdrawn by the same person at the same time.
pub spec fn Bookings.has_replaced(self, tank: Str, id: Str, old_id: Str) -> Bool {
  @entries.row((tank, id))?.booking is some(booking)
    and booking.status is :booked
    and @entries.row((tank, old_id))?.booking == Booking { ..booking, status: :withdrawn }
}

// The span of a booked plan other than `without`, from its first point to its last, shares a moment
// with that of `points`.
pub spec fn Bookings.overlaps(self, tank: Str, points: Curve, without: Text?) -> Bool {
  any id: Text {
    @has_booked(tank, id)
      and without != id
      and @sent.row((tank, id)) is some(sent)
      and max(sent.points[0].at, points[0].at)
        <= min(sent.points[sent.points.size - 1].at, points[points.size - 1].at)
  }
}

// `State.rules` proves that every change keeps this true.
pub spec fn Bookings.is_in_step(self) -> Bool {
  every tank: Text, id: Text {
    if @entries.row((tank, id)) is some(entry) {
      @sent.row((tank, id)) is some(sent)
        and entry.first_at == sent.points[0].at
        and entry.last_at == sent.points[sent.points.size - 1].at
    }
  }
}
