// Rainflow counting, by the four-point rule. It pairs a history's peaks with its valleys into
// nested cycles, and keeps the swings that haven't been paired yet, so that counting can go on
// later.
import server/store

pub type Degrees = Decimal(2)

// Wide enough for any salt tank, yet it refuses the -999 or 9999 of a broken sensor.
pub type Celsius = Degrees where -100 <= it <= 1_000

// The distance between a peak and a valley.
pub type Swing = Degrees where 0 <= it <= 1_100

pub fn swing_between(a: Celsius, b: Celsius) -> Swing {
  if a < b { b - a } else { a - b }
}

fn is_between(middle: Celsius, a: Celsius, b: Celsius) -> Bool {
  a <= middle <= b or b <= middle <= a
}

// All that matters to fatigue in a stretch of history.
pub type Count {
  // How many full cycles have closed, by their swing.
  pub readonly closed: Map<Swing, Int> = Map(),
  // The first temperature, the peaks and valleys that aren't paired yet, and the latest
  // temperature.
  pub readonly open: List<Celsius> = [],
}

pub Count is store.Row

pub fn Count.new() -> Count { Count {} }

pub fn Count.of(temperatures: [Celsius]) -> Count {
  var count = Count {}
  count.add_all(temperatures)
  count
}

// Goes on with the stretch that comes next. Its own cycles would have closed whatever came before
// it, so only its open points have to be counted again.
pub fn Count.append(edit self, next: Count) {
  @add_all(next.open)
  for swing, cycles in next.closed { @closed.get_or_insert(swing, 0) += cycles }
}

// What the next stretch has to be counted with.
pub fn Count.only_open(self) -> Count { Count { open: @open } }

fn Count.add_all(edit self, temperatures: [Celsius]) {
  for temperature in temperatures { @add(temperature) }
}

fn Count.add(edit self, next: Celsius) {
  loop {
    size = @open.size
    if size >= 1 and @open[size - 1] == next { return }

    if size >= 2 and is_between(@open[size - 1], @open[size - 2], next) {
      // The temperature went on the same way, so the last point was no peak or valley.
      @open.truncate(size - 1)
    } else if size >= 3
        and is_between(@open[size - 1], @open[size - 3], next)
        and is_between(@open[size - 2], @open[size - 3], next) {
      // The last swing is nested in the one that `next` makes, so it's a full cycle.
      @closed.get_or_insert(swing_between(@open[size - 2], @open[size - 1]), 0) += 1
      @open.truncate(size - 2)
    } else {
      @open.push(next)
      return
    }
  }
}

// The swings from each open point to the next, oldest first. Each is half of a cycle.
pub fn Count.open_swings(self) -> List<Swing> {
  var swings = List<Swing>()
  for at in 1..@open.size { swings.push(swing_between(@open[at - 1], @open[at])) }
  swings
}
