// A slow, plain version of a tank's schedule for 2027 through 2030, from the rules in README.md
// and NOTES.md.
import time { Year }
import ./life { Ppm }
import ./models { astm_wear, first_overspent, moves, reported, start_of, used_by }
import ./readings { Reading }

pub data ModelPlan { id: Text, points: List<Reading>, replaces: Text?, is_booked: Bool = false }

pub data Model {
  now: Moment,
  allowed: List<Ppm>,  // for each year from 2027
  past: List<Reading> = [],
  plans: List<ModelPlan> = [],
}

fn year_at(at: Moment) -> Year { time.date(at).year }

fn end_of(points: [Reading]) -> Moment { points[points.size - 1].at }

fn Model.is_ahead(self, point: Reading) -> Bool {
  @past.all(reading => reading.at < point.at) and year_at(@now) <= year_at(point.at)
}

// The schedule's points and these, in order of time.
pub fn Model.schedule_with(self, points: [Reading]) -> List<Reading> {
  booked = @plans.filter(plan => plan.is_booked).flat_map(plan => plan.points)
  (booked.filter(point => @is_ahead(point)) + points).sorted_by(point => point.at)
}

// As it would be if that plan were withdrawn.
pub fn Model.without(self, id: Text?) -> Model {
  var model = copy self
  for edit plan in model.plans {
    if id == plan.id { plan.is_booked = false }
  }

  model
}

// Whether `plan` is a revision of that one, directly or through further revisions.
fn Model.descends_from(self, plan: ModelPlan, id: Str) -> Bool {
  old_plan = @plans.first_where(other => plan.replaces == other.id) else return false
  old_plan.id == id or @descends_from(old_plan, id)
}

// The ids of the booked plans that have replaced this one.
pub fn Model.replacements(self, plan: ModelPlan) -> List<Text> {
  if plan.is_booked { return [] }
  @plans.filter(other => other.is_booked and @descends_from(other, plan.id)).map(other => other.id)
}

// The code of the 409 that a plan gets, if it has no verdict.
pub fn Model.fault(self, points: [Reading], replaces: Text?) -> Text? {
  if @plans.any(plan => replaces == plan.id and not plan.is_booked) { return "not_booked" }
  if time.date(points[0].at) < time.date(@now) { return "in_the_past" }
  if @past.any(reading => points[0].at <= reading.at) { return "overlaps_history" }
  overlaps = @without(replaces).plans.any(plan => {
    plan.is_booked
      and max(plan.points[0].at, points[0].at) <= min(end_of(plan.points), end_of(points))
  })

  if overlaps { "overlaps_booking" } else { none }
}

// The curve if the sensor reports during each move over New Year whose number `is_reported`.
fn Model.way(self, points: [Reading], is_reported: fn(Int) -> Bool) -> List<Reading> {
  var samples = List<Moment>()
  crossings = moves(@past, points).filter(((from, to)) => year_at(from.at) < year_at(to.at))
  for at, (from, to) in crossings {
    if not is_reported(at + 1) { continue }
    for year in max(year_at(from.at), year_at(@now))..year_at(to.at) {
      samples.push(start_of(year + 1) - 1us)
    }
  }

  reported(@past, points, samples)
}

// What a year gains as the tank goes from having been through `first` to `second`.
fn Model.gain(self, year: Year, first: [Reading], second: [Reading]) -> Ppm {
  used_by(@past + second, year) - used_by(@past + first, year)
}

pub fn Model.reserved(self, year: Year) -> Ppm {
  points = @schedule_with([])
  if points.is_empty() { 0 } else { @gain(year, [], @way(points, _ => true)) }
}

// 0 is cleared, 1 is warned and 2 is refused.
fn Model.rank(self, way: [Reading]) -> Int {
  ranks = way.map(point => {
    year = year_at(point.at)
    (total, allowed) = (used_by(@past + way, year), @allowed[year - 2027])
    if total > allowed and @gain(year, [], way) > 0 { return 2 }
    if total * 5 > allowed * 4 { 1 } else { 0 }
  })

  ranks.max() else panic("a plan has a point")
}

pub data YearCost { year: Year, cost: Ppm, reserved: Ppm }
pub data Outcome { verdict: Text, years: List<YearCost>, saved: List<Reading> }

// What `own` is told, if it's judged as a part of `whole`.
pub fn Model.judge(self, whole: [Reading], own: [Reading]) -> Outcome {
  ways = [
    @way(whole, _ => true),
    @way(whole, _ => false),
    @way(whole, number => number % 2 == 1),
    @way(whole, number => number % 2 == 0),
  ]

  // It's shown in the first way that refuses the first year which doesn't fit, if there's one.
  first_year = ways.filter_map(each => first_overspent(@past, each, @allowed)).min()
  shown = ways.filter(each => first_overspent(@past, each, @allowed) == first_year)
  way = shown.sorted_by(each => -@rank(each))[0]
  earlier = way.filter(point => whole.any(other => point.at <= other.at < own[0].at))
  through_own = way.filter(point => point.at <= end_of(own))
  years = Set.of(way.map(point => year_at(point.at))).keys().map(year => {
    cost = @gain(year, earlier, through_own)
    YearCost { year, cost, reserved: @gain(year, [], way) - cost }
  })

  verdict = ["cleared", "warned", "refused"][@rank(way)]
  Outcome { verdict, years, saved: through_own[earlier.size..] }
}

// The id of each plan with points in the schedule, and what the moves to those cost.
pub fn Model.listed(self) -> List<(Text, Ppm)> {
  var listed = List<(Text, Ppm)>(), history = @past.map(reading => reading.celsius)
  for plan in @plans.sorted_by(plan => plan.points[0].at) {
    ahead = plan.points.filter(point => plan.is_booked and @is_ahead(point))
    if ahead.is_empty() { continue }
    was = astm_wear(history)
    history += ahead.map(point => point.celsius)
    listed.push((plan.id, astm_wear(history) - was))
  }

  listed
}
