// The routes that show what a tank has been through.
import error
import json { Json }
import time { Date, Year }
import server/api_keys
import server/http { Request }
import server/verbs { Verbs }
import ./access { AnyStaff }
import ./curves { Curve, with_year_ends }
import ./history { History }
import ./ledger { Allowance, first_day, last_day }
import ./life { LifeTable, Ppm }
import ./rainflow { Celsius, Count, Swing }
import ./readings { DayLog, Reading }
import ./schedules
import ./state { database, State }
import ./usage

part reports_proofs

pub fn add_routes(edit router: http.Router<Text>) {
  router.read("GET /tanks", list_tanks)
  router.read("GET /tanks/:tank/readings/:date", show_readings)
  router.read("GET /tanks/:tank/cycles", show_cycles)
  router.read("GET /tanks/:tank/years/:year", show_year)
}

data TankView is Json {
  name: Text,
  last_reading_at: Moment?,
  has_sensor_key: Bool,
  key_issued_by: Text??,  // always shown, though it may be null
}

data TanksView is Json { tanks: List<TankView> }

fn list_tanks(_: AnyStaff, request: Request) -> TanksView {
  staff = database.members()
  database.read(request, state => {
    tanks = state.tanks.all().keys().map(name => {
      key = api_keys.list(staff, :team(name)).first()
      TankView {
        name,
        last_reading_at: state.history.last_reading_at(name),
        has_sensor_key: key is not none,
        key_issued_by: some(key?.creator),
      }
    })

    TanksView { tanks }
  })
}

data DayView is Json { readings: List<Reading> }

fn show_readings(_: AnyStaff, request: Request, tank: Str, date: Date) -> DayView {
  database.read(request, state => {
    state.check_tank(tank)
    log = state.history.logs.get((tank, date)) else DayLog()
    DayView { readings: log.readings }
  })
}

data Period is http.Query { from: Date = first_day(0), through: Date = last_day(9999) }

data ClosedView is Json { swing: Swing, cycles: Int }
data OpenView is Json { from: Celsius, to: Celsius }
data CyclesView is Json { closed: List<ClosedView>, open: List<OpenView> }

// The cycles that closed in a period, wherever they began, and the swings that were open at its
// end.
fn show_cycles(_: AnyStaff, request: Request, tank: Str, period: Period) -> CyclesView {
  error.check(period.from <= period.through, "`from` can't be after `through`.")
  database.read(request, state => {
    state.check_tank(tank)
    view_cycles(state.history, tank, period)
  })
}

fn view_cycles(stored: History, tank: Str, period: Period) -> CyclesView {
  claim if stored.is_in_step() and period.from <= period.through {
    are_cycles_of(result, stored.all_readings(tank), period)
  }

  earlier = stored.count_before(tank, period.from)
  alone = stored.count_between(tank, period.from, period.through)
  var count = earlier.only_open()
  spec start = count
  count.append(alone)
  view = view_count(count)
  proof if stored.is_in_step() and period.from <= period.through {
    period_follows(stored, tank, period, start, alone, count, view)
  }

  view
}

fn view_count(count: Count) -> CyclesView {
  claim shows_open(result.open, count.open)
  claim every swing: Swing { shows_closed(result.closed, swing, count.times(swing)) }

  closed = count.closed.map((swing, cycles) => ClosedView { swing, cycles })
  var open = List<OpenView>()
  for at in 1..count.open.size {
    invariant shows_open(open, count.open.first_items(at))

    open.push(OpenView { from: count.open[at - 1], to: count.open[at] })
  }

  CyclesView { closed: closed.sorted_by(view => -view.swing.units), open }
}

type Percent = Decimal(2)
type DayCount = Int where 1 <= it <= 366

data Top is http.Query { top: DayCount = 10 }
data DayCost is Json { date: Date, used_ppm: Ppm, percent_of_allowance: Percent? }

data YearView {
  table_revision: Int,
  last_reading_at: Moment?,
  allowance: Allowance?,
  used_ppm: Ppm,
  reserved_ppm: Ppm,    // what the schedule costs, which the other figures leave out
  remaining_ppm: Ppm?,  // below 0 if the year is overspent
  percent_of_allowance: Percent?,
  used_in_earlier_years_ppm: Ppm,
  costliest_days: List<DayCost>,
}

YearView is Json { writes_null = true }

fn percent_of(used: Ppm, allowance: Allowance) -> Percent {
  hundredths = used.units.mul_div(10_000, allowance.life_ppm.units, :half_up)
    else panic("an allowance is at least 10,000 units")
  Percent.units(hundredths)
}

fn show_year(_: AnyStaff, request: Request, tank: Str, year: Year, wanted: Top) -> YearView {
  now = Clock.now()
  database.read(request, state => view_year(state, tank, year, wanted.top, now))
}

fn view_year(state: State, tank: Str, year: Year, top: DayCount, now: Moment) -> YearView {
  claim if state.is_valid() and succeeds { is_year_of(result, state, tank, year) }
  claim if state.is_valid() and succeeds {
    state.tables.row((tank, result.table_revision)) is some(saved)
      and are_costliest(
        result.costliest_days,
        saved.life_table,
        state.history.all_readings(tank),
        year,
        top,
      )
  }

  claim if state.is_valid() and succeeds {
    real = state.history.all_readings(tank)
    state.tables.row((tank, result.table_revision)) is some(saved)
      and ((result.reserved_ppm == 0 and state.is_schedule_with(tank, now, [], [], without: none))
        or any points: Curve {
          marked = with_year_ends(real.last(), points, now, :every_move)
          state.is_schedule_with(tank, now, [], points, without: none)
            and result.reserved_ppm.units == usage.added_in(saved.life_table, real, marked, year)
        })
  }

  // Life that was used is never given back.
  claim if succeeds { result.used_ppm >= 0 }

  // It's only refused for a tank that isn't there, or that has no table.
  claim if state.is_valid() {
    succeeds == (state.tanks.row(tank) is not none and state.tables.row((tank, 1)) is not none)
  }

  state.check_tank(tank)
  life_table = state.table_in_force(tank)
  allowance = state.allowances.get((tank, year))?.allowance
  earlier_years = state.history.count_before(tank, first_day(year))
  days = state.history.dates_between(tank, first_day(year), last_day(year))
  charges = ledger.charge_each_by(
    life_table,
    earlier_years,
    days,
    date => state.history.count_on(tank, date),
  )
  costliest_days = costliest(days, charges, allowance, top)
  proof if state.is_valid() {
    usage.days_make_the_year(life_table, state.history, tank, year, earlier_years, days, charges)
    life.count_has_the_wear(life_table, earlier_years, state.history.before(tank, first_day(year)))
    top_is_costliest(
      costliest_days,
      days,
      charges,
      life_table,
      state.history.all_readings(tank),
      year,
      top,
    )
  }

  used_ppm = charges.sum()
  YearView {
    table_revision: state.latest_revision(tank),
    last_reading_at: state.history.last_reading_at(tank),
    allowance,
    used_ppm,
    reserved_ppm: schedules.reserved_in(state, tank, life_table, year, now),
    remaining_ppm: allowance.map(allowed => allowed.life_ppm - used_ppm),
    percent_of_allowance: allowance.map(allowed => percent_of(used_ppm, allowed)),
    used_in_earlier_years_ppm: life_table.wear(earlier_years),
    costliest_days,
  }
}

// `charges` has what each of `days` cost.
fn costliest(days: [Date], charges: [Ppm], allowance: Allowance?, top: DayCount) -> List<DayCost> {
  require days.size == charges.size
  claim is_top_of(result, days, charges, top)

  var costs = List<DayCost>()
  for at, used_ppm in charges {
    invariant every day in costs { day.is_one_of(days[..at], charges) }
    invariant every done in 0..at {
      charges[done] == 0
        or any day in costs { day.date == days[done] and day.used_ppm == charges[done] }
    }

    invariant if usage.dates_rise(days) { costs.all_distinct(day => day.date) }

    if used_ppm == 0 { continue }
    percent_of_allowance = allowance.map(allowed => percent_of(used_ppm, allowed))
    costs.push(DayCost { date: days[at], used_ppm, percent_of_allowance })
  }

  costs.sort_by(day => (-day.used_ppm.units, day.date))
  costs.truncate(top)
  costs
}
