// Rainflow counting, by the four-point rule. It pairs a history's peaks with its valleys into
// nested cycles, and keeps the swings that haven't been paired yet, so that counting can go on
// later.
import server/store

part rainflow_proofs

pub type Degrees = Decimal(2)

// Wide enough for any salt tank, yet it refuses the -999 or 9999 of a broken sensor.
pub type Celsius = Degrees where -100 <= it <= 1_000

// The distance between a peak and a valley.
pub type Swing = Degrees where 0 <= it <= 1_100

pub fn swing_between(a: Celsius, b: Celsius) -> Swing {
  if a < b { b - a } else { a - b }
}

fn is_between(middle: Celsius, a: Celsius, b: Celsius) -> Bool {
  a <= middle <= b or b <= middle <= a
}

// All that matters to fatigue in a stretch of history.
pub type Count {
  // How many full cycles have closed, by their swing.
  pub readonly closed: Map<Swing, Int> = Map(),
  // The first temperature, the peaks and valleys that aren't paired yet, and the latest
  // temperature.
  pub readonly open: List<Celsius> = [],
}
  claim is_settled(@open)
  claim every _, cycles in @closed { cycles >= 1 }

pub Count is store.Row

pub fn Count.new() -> Count { Count {} }

pub fn Count.of(temperatures: [Celsius]) -> Count {
  claim result.is_count_of(temperatures)

  var count = Count {}
  count.add_all(temperatures)
  count
}

// Goes on with the stretch that comes next. Its own cycles would have closed whatever came before
// it, so only its open points have to be counted again.
pub fn Count.append(edit self, next: Count) {
  // However a history is cut into pieces, joining their counts gives the count of the whole.
  claim every first: List<Celsius>, second: List<Celsius> {
    if (old self).is_count_of(first) and next.is_count_of(second) { @is_count_of(first + second) }
  } by {
    pieces_make_the_whole(old self, next, self, first, second)
  }

  claim @is_join_of(old self, next)

  @add_all(next.open)
  spec recounted = self
  for swing, cycles in next.closed {
    // Without this, the proof takes a long search.
    invariant @open == recounted.open and every other: Swing {
      @times(other) == recounted.times(other) + if _rest.has(other) { 0 } else { next.times(other) }
    }

    @closed.get_or_insert(swing, 0) += cycles
  }
}

// What the next stretch has to be counted with.
pub fn Count.only_open(self) -> Count { Count { open: @open } }

fn Count.add_all(edit self, temperatures: [Celsius]) {
  claim @open == open_after_all(old @open, temperatures)
  claim every swing: Swing {
    @times(swing)
      == (old self).times(swing) + closed_by_all(old @open, temperatures).count_of(swing)
  }

  for temperature in temperatures { @add(temperature) }
}

fn Count.add(edit self, next: Celsius) {
  claim @open == open_after(old @open, next)
  claim every swing: Swing {
    @times(swing) == (old self).times(swing) + closed_by(old @open, next).count_of(swing)
  }

  loop {
    invariant open_after(@open, next) == open_after(old @open, next)
    invariant every swing: Swing {
      @times(swing) + closed_by(@open, next).count_of(swing)
        == (old self).times(swing) + closed_by(old @open, next).count_of(swing)
    }

    size = @open.size
    if size >= 1 and @open[size - 1] == next { return }

    if size >= 2 and is_between(@open[size - 1], @open[size - 2], next) {
      // The temperature went on the same way, so the last point was no peak or valley.
      @open.truncate(size - 1)
    } else if size >= 3
        and is_between(@open[size - 1], @open[size - 3], next)
        and is_between(@open[size - 2], @open[size - 3], next) {
      // The last swing is nested in the one that `next` makes, so it's a full cycle.
      @closed.get_or_insert(swing_between(@open[size - 2], @open[size - 1]), 0) += 1
      @open.truncate(size - 2)
    } else {
      @open.push(next)
      return
    }
  }
}

// The swings from each open point to the next, oldest first. Each is half of a cycle.
pub fn open_swings(open: [Celsius]) -> List<Swing> {
  claim result == swings_of(open)

  var swings = List<Swing>()
  for at in 1..open.size {
    invariant swings == swings_of(open.first_items(at))

    swings.push(swing_between(open[at - 1], open[at]))
  }

  swings
}
