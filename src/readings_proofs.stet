// What it means for readings to be in order of time, and what follows from that.
part of readings

pub spec fn temperatures(readings: [Reading]) -> [Celsius] {
  readings.map(reading => reading.celsius)
}

pub spec fn are_in_order(readings: [Reading]) -> Bool {
  every later in 0..readings.size {
    every earlier in 0..later { readings[earlier].at < readings[later].at }
  }
}

pub proof fn neighbors_give_order(readings: [Reading]) {
  require every at in 1..readings.size { readings[at - 1].at < readings[at].at }
  claim are_in_order(readings)

  if readings.size > 0 { neighbors_give_order(readings[..readings.size - 1]) }
}

// A list that has all of another's readings is either longer or the same.
proof fn nothing_is_dropped(some_of: [Reading], all: [Reading]) {
  require are_in_order(some_of), are_in_order(all), every reading in some_of { all.has(reading) }
  claim some_of.size < all.size or some_of == all

  last = some_of.last() else return
  rest = all[..all.size - 1]
  if last == all[all.size - 1] {
    nothing_is_dropped(some_of[..some_of.size - 1], rest)
  } else {
    nothing_is_dropped(some_of, rest)
  }
}

pub proof fn order_is_unique(a: [Reading], b: [Reading]) {
  require are_in_order(a),
    are_in_order(b),
    every reading: Reading { a.has(reading) == b.has(reading) }
  claim a == b
}

pub proof fn orders_join(earlier: [Reading], later: [Reading]) {
  require are_in_order(earlier), are_in_order(later)
  require every a in earlier {
    every b in later { a.at < b.at }
  }

  claim are_in_order(earlier + later)
}
