// A planned temperature curve, which runs in a straight line from each of its points to the next.
import time { Year }
import ./ledger { first_day }
import ./rainflow { Degrees }
import ./readings { Reading }

pub type Curve = List<Reading>
  where is_curve(it), "must be 1 or more points, each later than the last"

pub fn is_curve(points: [Reading]) -> Bool {
  points.size >= 1 and every at in 1..points.size { points[at - 1].at < points[at].at }
}

pub fn year_of(point: Reading) -> Year { time.date(point.at).year }

pub spec fn ends_a_year(at: Moment) -> Bool {
  any next: Year { at == first_day(next).start_of_day() - 1us }
}

// Which of a curve's moves over New Year the sensor reports during. It's silent during the others.
// A year pays most if it's silent on the way in and reports on the way out, and for each year, one
// of these does that.
pub type Reported = every_move | no_move | odd_moves | even_moves

table is_reported(reported: Reported, is_odd_move: Bool) -> Bool {
  :every_move | _     => true
  :odd_moves  | true  => true
  :even_moves | false => true
  _           | _     => false
}

// The same curve, with a point at the last moment of each year that a reported move runs past,
// unless that has gone by. The first move is from the tank's `last` reading, if it has one.
pub fn with_year_ends(last: Reading?, points: Curve, now: Moment, reported: Reported) -> Curve {
  claim result[0] == points[0]
    or (last is some(start) and start.at < result[0].at and now <= result[0].at)
  claim result[result.size - 1] == points[points.size - 1]
  claim every point in points { result.has(point) }
  claim every point in result {
    points.has(point) or (ends_a_year(point.at) and now <= point.at)
  }

  claim if reported is :no_move { result == points }

  var marked = List<Reading>(), from = last else points[0], is_odd_move = false
  for done, to in points {
    invariant if done == 0 {
      marked.is_empty() and from == (last else points[0])
    } else {
      not marked.is_empty()
    }

    if year_of(from) < year_of(to) { is_odd_move = not is_odd_move }
    if is_reported(reported, is_odd_move) {
      for year in year_of(from)..year_of(to) {
        year_end = first_day(year + 1).start_of_day() - 1us
        if from.at < year_end and now <= year_end { marked.push(on_the_way(from, to, year_end)) }
      }
    }

    marked.push(to)
    from = to
  }

  marked
}

fn on_the_way(from: Reading, to: Reading, at: Moment) -> Reading {
  require from.at < at < to.at

  (done, whole) = ((at - from.at).micros(), (to.at - from.at).micros())
  moved = (to.celsius - from.celsius).units.mul_div(done, whole, :half_up)
    else panic("part of a move is no larger than all of it")
  Reading { at, celsius: from.celsius + Degrees.units(moved) }
}
