import ./models { astm_half_cycles, celsius, Level }

fn Count.open_swings(self) -> List<Swing> { open_swings(@open) }

fn half_cycles(count: Count) -> List<Degrees> {
  var halves = List<Degrees>()
  for swing in count.open_swings() { halves.push(swing) }
  for swing, cycles in count.closed { halves.grow_by(2 * cycles, swing) }
  halves.sorted()
}

test "the example in ASTM E1049" {
  count = Count.of([-2, 1, -3, 5, -1, 3, -4, 4, -2])
  expect count.closed.entry_list().map(entry => (entry.key, entry.value)) == [(4, 1)]
  expect count.open_swings() == [3, 4, 8, 9, 8, 6]
}

test "a steady temperature makes no swing, and a ramp makes one" {
  expect Count.of([]).open_swings().is_empty()
  expect Count.of([290, 290, 290]).open_swings().is_empty()
  expect Count.of([290, 300, 300, 400, 565.25]).open_swings() == [275.25]
}

test "one reading can close several nested cycles" {
  count = Count.of([20, 565, 290, 500, 400, 570])
  expect count.closed.keys() == [100, 275] and count.open == [20, 570]
}

test "the widest swing fits" { expect Count.of([-100, 1_000]).open_swings() == [1_100] }

test "it finds the same half cycles as the standard's method" (levels: List<Level>) {
  history = levels.map(celsius)
  expect half_cycles(Count.of(history)) == astm_half_cycles(history)
}

test "so it does at any temperatures" (history: List<Celsius>) {
  expect half_cycles(Count.of(history)) == astm_half_cycles(history)
}

test "pieces give the same cycles as the whole" (pieces: List<List<Level>>) {
  var count = Count {}
  for piece in pieces { count.append(Count.of(piece.map(celsius))) }
  expect count == Count.of(pieces.flat_map(piece => piece.map(celsius)))
}
