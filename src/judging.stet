// Judges a curve as if it were a tank's next readings, by that tank's history and allowances. Both
// a new plan and the schedule get their verdicts here.
import error
import time { Year }
import ./curves { Curve, Reported, with_year_ends, year_of }
import ./ledger { first_day, last_day }
import ./life { LifeTable }
import ./rainflow { Count }
import ./readings { are_in_order, count_of, Reading }
import ./state { has_costs_of, is_refused_by, State }
import ./verdicts { Judgement, PlannedYear }

part judging_proofs

// A curve with the points that one way of judging it adds, and the verdict that it then gets.
pub data JudgedWay { points: Curve, judgement: Judgement }

// Which year pays for a move over New Year depends on when the sensor reports. The old year pays
// most if it reports at that year's last moment, and the new year if it's silent all through the
// move. So the curve is judged each way, and is shown in the first of the worst ways.
pub fn judge_each_way(
  state: State,
  tank: Str,
  life_table: LifeTable,
  points: Curve,
  now: Moment,
) -> JudgedWay {
  spec real = state.history.all_readings(tank)
  spec is_sound = state.is_valid() and are_in_order(real + points)

  claim if is_sound and succeeds {
    state.is_judgement_of(result.judgement, tank, life_table, result.points)
      and has_costs_of(result.judgement, life_table, real, result.points)
      and is_way_of(result.points, points, now)
      and any reported in Reported.all {
        result.points == with_year_ends(real.last(), points, now, reported)
      }
  }

  claim if is_sound and succeeds {
    Judgement { verdict, years, .. } = result.judgement
    state.refuses_first_unfit_year(verdict, years, tank, life_table, points, now)
  }

  // It needs an allowance for each year of each way, and only fails for the lack of one.
  claim if is_sound and succeeds {
    every reported: Reported {
      has_allowances(state, tank, state.way_of(tank, points, now, reported))
    }
  }

  claim if is_sound and has_allowances_on_the_way(state, tank, real.last(), points, now) {
    succeeds
  }

  start = state.history.last_reading(tank)
  ways = Reported.all.map(reported => with_year_ends(start, points, now, reported))
  proof if is_sound { ways_can_be_judged(state, tank, points, now, ways) }

  var worst = JudgedWay {
    points: ways[0],
    judgement: judge_one_way(state, tank, life_table, ways[0]),
  }

  proof if is_sound {
    verdicts_show_fit(state, tank, life_table, ways[0], worst.judgement)
  }

  for at, way in ways {
    // The worst so far is one of the ways, with its own verdict.
    invariant ways.has(worst.points)
      and if is_sound {
        state.is_judgement_of(worst.judgement, tank, life_table, worst.points)
      }

    // It refuses each year that's unfit in a way so far, or else an earlier one.
    invariant if is_sound {
      every done in ways[..max(at, 1)] {
        every year: Year {
          state.year_fits(year, tank, life_table, done)
            or is_refused_by(year, worst.judgement.years)
        }
      }
    }

    invariant every done in ways[..max(at, 1)] { has_allowances(state, tank, done) }

    // Most plans stay in one year, so that all the ways are the same.
    if at == 0 or ways[..at].has(way) { continue }
    judgement = judge_one_way(state, tank, life_table, way)

    // This is what turns each year's verdict into whether it fits.
    proof if is_sound { verdicts_show_fit(state, tank, life_table, way, judgement) }

    if judgement.is_worse_than(worst.judgement) { worst = JudgedWay { points: way, judgement } }
  }

  worst
}

// Judges `points` as if they were the sensor's next readings. Every real one has to be earlier, so
// only their first year can have any.
fn judge_one_way(state: State, tank: Str, life_table: LifeTable, points: Curve) -> Judgement {
  claim if state.is_valid()
      and succeeds
      and are_in_order(state.history.all_readings(tank) + points) {
    state.is_judgement_of(result, tank, life_table, points)
      and has_costs_of(result, life_table, state.history.all_readings(tank), points)
  }

  claim succeeds == has_allowances(state, tank, points)

  first_year = year_of(points[0])
  var history = state.history.count_before(tank, first_day(first_year))
  year_so_far = state.history.count_between(tank, first_day(first_year), last_day(first_year))
  used_so_far = ledger.charge(life_table, history, year_so_far)
  spec earlier_years = history
  history.append(year_so_far)

  var years = List<PlannedYear>()
  counts = count_by_year(points)
  in_order = counts.keys().sorted()
  for at, year in in_order {
    invariant years.size == at
    invariant every done in 0..at {
      years[done].year == in_order[done]
        and is_set_up(years[done], state, tank, points, used_so_far)
    }

    saved = state.allowances.get((tank, year)) else fail error.conflict(
      "An engineer has to set the allowance for {year} first.",
      code: "no_allowance",
    )

    years.push(PlannedYear {
      year,
      allowance: saved.allowance,
      used_ppm: if year == first_year { used_so_far } else { 0 },
      planned: counts[year],
    })
  }

  prove are_years_of(years.map(each => each.year), points) by {
    prove years.map(each => each.year) == in_order
  }

  judgement = verdicts.judge(life_table, history, years)
  proof if state.is_valid() and are_in_order(state.history.all_readings(tank) + points) {
    history_is_whole(life_table, state.history, tank, points, earlier_years, year_so_far, history)
    years_add_up(state, tank, life_table, points, history, used_so_far, years, judgement)
  }

  judgement
}

// The verdict on the `whole`, with all but the moves from `start` up to `end` counted as reserved.
pub fn reserve_other_moves(
  state: State,
  tank: Str,
  life_table: LifeTable,
  whole: JudgedWay,
  start: Int,
  end: Int,
) -> Judgement {
  require 0 <= start < end <= whole.points.size
  claim result.verdict == whole.judgement.verdict and has_same_years(result, whole.judgement)

  spec real = state.history.all_readings(tank)
  claim if state.is_valid()
      and state.is_judgement_of(whole.judgement, tank, life_table, whole.points) {
    state.is_judgement_of(result, tank, life_table, whole.points)
      and has_costs_of(result, life_table, real + whole.points[..start], whole.points[start..end])
  }

  (earlier, own) = (whole.points[..start], whole.points[start..end])
  history = state.history.count_with(tank, earlier)
  counts = count_by_year(own)
  stretches = whole.judgement.years.map(judged => counts.get(judged.year) else Count())
  judgement = whole.judgement.narrowed_to(life_table, history, stretches)
  proof if state.is_valid()
      and state.is_judgement_of(whole.judgement, tank, life_table, whole.points) {
    year_costs_add_up(life_table, real + earlier, own, history, stretches, judgement)
  }

  judgement
}

// For each year that `points` touch, the count of its points alone.
fn count_by_year(points: [Reading]) -> Map<Year, Count> {
  claim are_years_of(result.keys().sorted(), points)
  claim every year: Year {
    (result.get(year) else Count()).is_count_of(temperatures(during(points, :year, year)))
  }

  by_year = points.group_by(year_of)
  prove every year: Year { (by_year.get(year) else []) == during(points, :year, year) } by {
    filter_same(points, point => year_of(point) == year, point => Unit.year.of(point) == year)
  }

  var counts = Map<Year, Count>()
  for year, of_year in by_year {
    invariant every other: Year {
      counts.has(other) == (by_year.has(other) and not _rest.has(other))
    }

    invariant every other, count in counts {
      count.is_count_of(temperatures(during(points, :year, other)))
    }

    counts[year] = count_of(of_year)
  }

  spec years = counts.keys().sorted()
  prove every year in years { by_year.has(year) }
  prove every year in years {
    points.has(by_year[year][0]) and Unit.year.of(by_year[year][0]) == year
  }

  prove every point in points { years.has(year_of(point)) }
  counts
}
