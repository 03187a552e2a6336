// What a whole history costs, and the proof that more history never costs less. Prices here are in
// a Ppm's smallest units.
part of life

import ./rainflow {
  closed_by, closed_by_all, closes, distance, goes_on, is_settled, open_after, open_after_all,
  stays, swings_of, within,
}

// Half the price in the first band that covers the swing.
pub spec fn LifeTable.half(self, swing: Swing) -> Int {
  claim result >= 0

  at = @bands.find_where(band => swing <= band.up_to) else return 5 * @beyond_ppm.units
  5 * @bands[at].life_ppm.units
}

pub spec fn LifeTable.halves(self, swings: [Swing]) -> Int { swings.sum(swing => @half(swing)) }

pub spec fn LifeTable.open_price(self, open: [Celsius]) -> Int { @halves(swings_of(open)) }

pub spec fn LifeTable.closed_price(self, closed: [MapEntry<Swing, Int>]) -> Int {
  closed.sum(entry => 2 * entry.value * @half(entry.key))
}

// What going through `history` adds to the wear of a tank whose open points are `open`.
pub spec fn LifeTable.added_wear(self, open: [Celsius], history: [Celsius]) -> Int {
  2 * @halves(closed_by_all(open, history))
    + @open_price(open_after_all(open, history))
    - @open_price(open)
}

// What a whole history costs, counted from start to end: each closed cycle once, and each open
// swing as a half.
pub spec fn LifeTable.wear_of(self, history: [Celsius]) -> Int {
  2 * @halves(closed_by_all([], history)) + @open_price(open_after_all([], history))
}

// A swing for each cycle that's tallied.
spec fn listed(closed: [MapEntry<Swing, Int>]) -> [Swing] {
  last = closed.last() else return []
  listed(closed[..closed.size - 1]) + copies(last.key, last.value)
}

spec fn copies(swing: Swing, times: Int) -> [Swing] {
  if times <= 0 { [] } else { copies(swing, times - 1) + [swing] }
}

proof fn copies_add_up(life_table: LifeTable, swing: Swing, times: Int, other: Swing) {
  require times >= 0
  claim life_table.halves(copies(swing, times)) == times * life_table.half(swing)
  claim copies(swing, times).count_of(other) == if other == swing { times } else { 0 }

  if times > 0 { copies_add_up(life_table, swing, times - 1, other) }
}

proof fn listed_adds_up(life_table: LifeTable, closed: [MapEntry<Swing, Int>], swing: Swing) {
  require every entry in closed { entry.value >= 0 }
  require every later in 0..closed.size {
    every earlier in 0..later { closed[earlier].key != closed[later].key }
  }

  claim 2 * life_table.halves(listed(closed)) == life_table.closed_price(closed)
  claim every entry in closed {
    if entry.key == swing { listed(closed).count_of(swing) == entry.value }
  }

  claim if every entry in closed { entry.key != swing } { listed(closed).count_of(swing) == 0 }

  if closed.last() is some(last) {
    listed_adds_up(life_table, closed[..closed.size - 1], swing)
    copies_add_up(life_table, last.key, last.value, swing)
  }
}

proof fn tally_is_a_list(life_table: LifeTable, count: Count) {
  spec closed = count.closed.entry_list()
  claim 2 * life_table.halves(listed(closed)) == life_table.closed_price(closed)
  claim every swing: Swing { listed(closed).count_of(swing) == count.times(swing) } by {
    listed_adds_up(life_table, closed, swing)
  }

  listed_adds_up(life_table, closed, 0)
}

pub proof fn count_has_the_wear(life_table: LifeTable, count: Count, history: [Celsius]) {
  claim if count.is_count_of(history) {
    life_table.closed_price(count.closed.entry_list())
      == 2 * life_table.halves(closed_by_all([], history))
  }

  tally_is_a_list(life_table, count)
  permutation_sum(
    listed(count.closed.entry_list()),
    closed_by_all([], history),
    swing => life_table.half(swing),
  )
}

pub proof fn join_adds_up(life_table: LifeTable, first: Count, second: Count, joined: Count) {
  require joined.is_join_of(first, second)

  spec (a, b, both) =
    (first.closed.entry_list(), second.closed.entry_list(), joined.closed.entry_list())
  spec between = closed_by_all(first.open, second.open)
  claim life_table.closed_price(both)
    == life_table.closed_price(a) + 2 * life_table.halves(between) + life_table.closed_price(b)

  tally_is_a_list(life_table, first)
  tally_is_a_list(life_table, second)
  tally_is_a_list(life_table, joined)
  prove is_permutation(listed(both), listed(a) + between + listed(b))
}

pub proof fn larger_never_costs_less(life_table: LifeTable, smaller: Swing, larger: Swing) {
  require smaller <= larger
  claim life_table.half(smaller) <= life_table.half(larger)
}

spec fn wear_after(life_table: LifeTable, open: [Celsius], next: Celsius) -> Int {
  2 * life_table.halves(closed_by(open, next)) + life_table.open_price(open_after(open, next))
}

proof fn last_swing_price(life_table: LifeTable, open: [Celsius]) {
  require open.size >= 2
  claim life_table.open_price(open)
    == life_table.open_price(open[..open.size - 1])
      + life_table.half(distance(open[open.size - 2], open[open.size - 1]))
}

// The swings up to a point and those from it on are all of them.
pub proof fn open_price_splits(life_table: LifeTable, open: [Celsius], at: Int) {
  require at == 0 or 0 < at < open.size
  claim life_table.open_price(open)
    == life_table.open_price(open.first_items(at + 1)) + life_table.open_price(open[at..])

  if at + 1 < open.size { open_price_splits(life_table, open[..open.size - 1], at) }
}

// Stretching the last swing never costs less, whatever cycles that closes.
proof fn stretching_costs(life_table: LifeTable, open: [Celsius], next: Celsius) {
  require is_settled(open), goes_on(open, next)
  claim wear_after(life_table, open[..open.size - 1], next) >= life_table.open_price(open)

  size = open.size
  (rest, from, reached) = (open[..size - 1], open[size - 2], open[size - 1])
  last_swing_price(life_table, open)
  if closes(rest, next) {
    stretching_costs(life_table, open[..size - 2], next)

    // The cycle that closes is at least as large as the swing that it replaces.
    larger_never_costs_less(life_table, distance(from, reached), distance(open[size - 3], from))
  } else {
    larger_never_costs_less(life_table, distance(from, reached), distance(from, next))
  }
}

proof fn one_more_costs(life_table: LifeTable, open: [Celsius], next: Celsius) {
  require is_settled(open)
  claim wear_after(life_table, open, next) >= life_table.open_price(open)

  size = open.size
  if stays(open, next) { return }
  if goes_on(open, next) {
    stretching_costs(life_table, open, next)
  } else if closes(open, next) {
    stretching_costs(life_table, open[..size - 1], next)
  }
}

pub proof fn wear_never_falls(life_table: LifeTable, open: [Celsius], history: [Celsius]) {
  require is_settled(open)
  claim life_table.added_wear(open, history) >= 0

  if history.last() is some(last) {
    earlier = history[..history.size - 1]
    wear_never_falls(life_table, open, earlier)
    rainflow.all_settle(open, earlier)
    one_more_costs(life_table, open_after_all(open, earlier), last)
  }
}
