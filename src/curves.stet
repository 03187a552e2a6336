// A planned temperature curve, which runs in a straight line from each of its points to the next.
import time { Year }
import ./ledger { first_day }
import ./rainflow { Degrees }
import ./readings { Reading }

pub type Curve = List<Reading>
  where is_curve(it), "must be 1 or more points, each later than the last"

pub fn is_curve(points: [Reading]) -> Bool {
  points.size >= 1 and every at in 1..points.size { points[at - 1].at < points[at].at }
}

pub fn year_of(point: Reading) -> Year { time.date(point.at).year }

// The same curve, with a point at the last moment of each year that it runs past.
pub fn with_year_ends(points: Curve) -> Curve {
  claim result[0] == points[0] and result[result.size - 1] == points[points.size - 1]
  claim every point in points { result.has(point) }

  var marked: List<Reading> = [points[0]]
  for at in 1..points.size {
    (from, to) = (points[at - 1], points[at])
    for year in year_of(from)..year_of(to) {
      year_end = first_day(year + 1).start_of_day() - 1us
      if from.at < year_end { marked.push(on_the_way(from, to, year_end)) }
    }

    marked.push(to)
  }

  marked
}

fn on_the_way(from: Reading, to: Reading, at: Moment) -> Reading {
  require from.at < at < to.at

  (done, whole) = ((at - from.at).micros(), (to.at - from.at).micros())
  moved = (to.celsius - from.celsius).units.mul_div(done, whole, :half_up)
    else panic("part of a move is no larger than all of it")
  Reading { at, celsius: from.celsius + Degrees.units(moved) }
}
