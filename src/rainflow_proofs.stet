// What rainflow counting means, one temperature at a time, and the proof that counting pieces by
// themselves and joining them comes to the same thing.
part of rainflow

pub spec fn within(middle: Celsius, a: Celsius, b: Celsius) -> Bool {
  min(a, b) <= middle <= max(a, b)
}

pub spec fn distance(a: Celsius, b: Celsius) -> Swing { max(a, b) - min(a, b) }

pub spec fn stays(open: [Celsius], next: Celsius) -> Bool {
  open.size >= 1 and open[open.size - 1] == next
}

pub spec fn goes_on(open: [Celsius], next: Celsius) -> Bool {
  open.size >= 2 and within(open[open.size - 1], open[open.size - 2], next)
}

pub spec fn closes(open: [Celsius], next: Celsius) -> Bool {
  open.size >= 3
    and within(open[open.size - 2], open[open.size - 3], next)
    and within(open[open.size - 1], open[open.size - 3], next)
}

// Peaks and valleys alternate, and no swing is nested in the ones on either side of it.
pub spec fn is_settled(open: [Celsius]) -> Bool {
  (every at in 1..open.size { open[at - 1] != open[at] })
    and (every at in 2..open.size { not within(open[at - 1], open[at - 2], open[at]) })
    and every at in 3..open.size {
      not (within(open[at - 2], open[at - 3], open[at])
        and within(open[at - 1], open[at - 3], open[at]))
    }
}

// The points that are open after one more temperature.
pub spec fn open_after(open: [Celsius], next: Celsius) -> [Celsius] {
  claim stays(result, next)

  if stays(open, next) { return open }
  if goes_on(open, next) { return open_after(open[..open.size - 1], next) }
  if closes(open, next) { open_after(open[..open.size - 2], next) } else { open + [next] }
}

// The cycles that it closes.
pub spec fn closed_by(open: [Celsius], next: Celsius) -> [Swing] {
  if stays(open, next) { return [] }
  if goes_on(open, next) { return closed_by(open[..open.size - 1], next) }
  if not closes(open, next) { return [] }
  [distance(open[open.size - 2], open[open.size - 1])] + closed_by(open[..open.size - 2], next)
}

pub spec fn open_after_all(open: [Celsius], history: [Celsius]) -> [Celsius] {
  last = history.last() else return open
  open_after(open_after_all(open, history[..history.size - 1]), last)
}

pub spec fn closed_by_all(open: [Celsius], history: [Celsius]) -> [Swing] {
  last = history.last() else return []
  earlier = history[..history.size - 1]
  closed_by_all(open, earlier) + closed_by(open_after_all(open, earlier), last)
}

pub spec fn swings_of(open: [Celsius]) -> [Swing] {
  if open.size < 2 { return [] }
  swings_of(open[..open.size - 1]) + [distance(open[open.size - 2], open[open.size - 1])]
}

pub spec fn Count.times(self, swing: Swing) -> Int { @closed.get(swing) else 0 }

// It has exactly the open points and the cycles that `history` gives, counted from start to end.
pub spec fn Count.is_count_of(self, history: [Celsius]) -> Bool {
  @open == open_after_all([], history)
    and every swing: Swing { @times(swing) == closed_by_all([], history).count_of(swing) }
}

pub spec fn Count.is_same_as(self, other: Count) -> Bool {
  @open == other.open and every swing: Swing { @times(swing) == other.times(swing) }
}

// It has the cycles of both, and those that `second`'s open points close when they follow
// `first`'s.
pub spec fn Count.is_join_of(self, first: Count, second: Count) -> Bool {
  @open == open_after_all(first.open, second.open) and every swing: Swing {
    @times(swing)
      == first.times(swing)
        + closed_by_all(first.open, second.open).count_of(swing)
        + second.times(swing)
  }
}

pub proof fn one_settles(open: [Celsius], next: Celsius) {
  require is_settled(open)
  claim is_settled(open_after(open, next))

  if stays(open, next) { return }
  if goes_on(open, next) {
    one_settles(open[..open.size - 1], next)
  } else if closes(open, next) {
    one_settles(open[..open.size - 2], next)
  }
}

pub proof fn all_settle(open: [Celsius], history: [Celsius]) {
  require is_settled(open)
  claim is_settled(open_after_all(open, history))

  if history.last() is some(last) {
    all_settle(open, history[..history.size - 1])
    one_settles(open_after_all(open, history[..history.size - 1]), last)
  }
}

// The swing that ends at `next` reaches back at least as far as the temperature before it.
proof fn last_swing_covers(open: [Celsius], next: Celsius) {
  require open.size >= 1, not stays(open, next)

  spec after = open_after(open, next)
  claim after.size >= 2 and within(open[open.size - 1], after[after.size - 2], next)

  if goes_on(open, next) {
    last_swing_covers(open[..open.size - 1], next)
  } else if closes(open, next) {
    last_swing_covers(open[..open.size - 2], next)
  }
}

// A temperature that's passed on the way to the next makes no difference.
proof fn passing_point(open: [Celsius], passed: Celsius, next: Celsius) {
  require open.size >= 1, within(passed, open[open.size - 1], next)
  claim open_after(open_after(open, passed), next) == open_after(open, next)
  claim closed_by(open, passed) + closed_by(open_after(open, passed), next) == closed_by(open, next)

  if stays(open, passed) or passed == next { return }
  if goes_on(open, passed) {
    passing_point(open[..open.size - 1], passed, next)
  } else if closes(open, passed) {
    passing_point(open[..open.size - 2], passed, next)
  }
}

// Going part of the way back along the last swing, and then on again, adds just that one cycle.
proof fn nested_cycle(open: [Celsius], back: Celsius, next: Celsius) {
  require is_settled(open), open.size >= 2, not stays(open, back)
  require within(back, open[open.size - 2], open[open.size - 1]), goes_on(open, next)
  claim open_after(open_after(open, back), next) == open_after(open, next)
  claim closed_by(open, back) + closed_by(open_after(open, back), next)
    == [distance(open[open.size - 1], back)] + closed_by(open, next)

  size = open.size
  prove open_after(open[..size - 1], open[size - 1]) == open
  if closes(open, back) { prove open_after(open[..size - 2], back) == open[..size - 1] }
}

// Whatever `next` drops from a piece's own open points, it would also drop after `before`.
proof fn piece_step(before: [Celsius], piece: [Celsius], next: Celsius, swing: Swing) {
  require is_settled(before), is_settled(piece)
  claim open_after_all(before, open_after(piece, next))
    == open_after(open_after_all(before, piece), next)
  claim closed_by_all(before, open_after(piece, next)).count_of(swing)
      + closed_by(piece, next).count_of(swing)
    == closed_by_all(before, piece).count_of(swing)
      + closed_by(open_after_all(before, piece), next).count_of(swing)

  size = piece.size
  if stays(piece, next) { return }
  if goes_on(piece, next) {
    piece_step(before, piece[..size - 1], next, swing)
    passing_point(open_after_all(before, piece[..size - 1]), piece[size - 1], next)
  } else if closes(piece, next) {
    (turn, back) = (piece[size - 2], piece[size - 1])
    start = open_after_all(before, piece[..size - 2])
    piece_step(before, piece[..size - 2], next, swing)
    prove stays(start, piece[size - 3])
    prove piece[..size - 1][..size - 2] == piece[..size - 2]
    prove open_after_all(before, piece[..size - 1]) == open_after(start, turn)
    prove closed_by_all(before, piece[..size - 1])
      == closed_by_all(before, piece[..size - 2]) + closed_by(start, turn)
    all_settle(before, piece[..size - 1])
    last_swing_covers(start, turn)
    nested_cycle(open_after(start, turn), back, next)
    passing_point(start, turn, next)
  } else {
    prove (piece + [next])[..size] == piece
  }
}

// A piece's own cycles and its open points stand in for all of its temperatures.
pub proof fn piece_stands_in(before: [Celsius], piece: [Celsius], swing: Swing) {
  require is_settled(before)
  claim open_after_all(before, open_after_all([], piece)) == open_after_all(before, piece)
  claim closed_by_all(before, open_after_all([], piece)).count_of(swing)
      + closed_by_all([], piece).count_of(swing)
    == closed_by_all(before, piece).count_of(swing)

  if piece.last() is some(last) {
    earlier = piece[..piece.size - 1]
    piece_stands_in(before, earlier, swing)
    all_settle([], earlier)
    piece_step(before, open_after_all([], earlier), last, swing)
  }
}

pub proof fn one_after_another(open: [Celsius], first: [Celsius], second: [Celsius]) {
  claim open_after_all(open, first + second) == open_after_all(open_after_all(open, first), second)
  claim closed_by_all(open, first + second)
    == closed_by_all(open, first) + closed_by_all(open_after_all(open, first), second)

  if second.size > 0 { one_after_another(open, first, second[..second.size - 1]) }
}

pub proof fn pieces_make_the_whole(
  a: Count,
  b: Count,
  joined: Count,
  first: [Celsius],
  second: [Celsius],
) {
  claim if joined.is_join_of(a, b) and a.is_count_of(first) and b.is_count_of(second) {
    joined.is_count_of(first + second)
  }

  one_after_another([], first, second)
  prove every swing: Swing {
    closed_by_all(a.open, open_after_all([], second)).count_of(swing)
        + closed_by_all([], second).count_of(swing)
      == closed_by_all(a.open, second).count_of(swing)
  } by {
    piece_stands_in(a.open, second, swing)
  }
}
