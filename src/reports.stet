// The routes that show what a tank has been through.
import error
import json { Json }
import time { Date }
import server/http { Request }
import server/verbs { Verbs }
import ./access { AnyStaff }
import ./rainflow { Celsius, Swing }
import ./readings { DayLog, Reading }
import ./state { database }

pub fn add_routes(edit router: http.Router<Text>) {
  router.read("GET /tanks/:tank/readings/:date", show_readings)
  router.read("GET /tanks/:tank/cycles", show_cycles)
}

data DayView is Json { readings: List<Reading> }

fn show_readings(_: AnyStaff, request: Request, tank: Str, date: Date) -> DayView {
  database.read(request, state => {
    state.check_tank(tank)
    log = state.history.logs.get((tank, date)) else DayLog()
    DayView { readings: log.readings }
  })
}

data Period is http.Query {
  from: Date = Date { year: 0, month: 1, day: 1 },
  through: Date = Date { year: 9999, month: 12, day: 31 },
}

data ClosedView is Json { swing: Swing, cycles: Int }
data OpenView is Json { from: Celsius, to: Celsius }
data CyclesView is Json { closed: List<ClosedView>, open: List<OpenView> }

// The cycles that closed in a period, wherever they began, and the swings that were open at its
// end.
fn show_cycles(_: AnyStaff, request: Request, tank: Str, period: Period) -> CyclesView {
  error.check(period.from <= period.through, "`from` can't be after `through`.")
  database.read(request, state => {
    state.check_tank(tank)
    var count = state.history.count_before(tank, period.from).only_open()
    count.append(state.history.count_between(tank, period.from, period.through))

    closed = count.closed.map((swing, cycles) => ClosedView { swing, cycles })
    var open = List<OpenView>()
    for at in 1..count.open.size {
      open.push(OpenView { from: count.open[at - 1], to: count.open[at] })
    }

    CyclesView { closed: closed.sorted_by(view => -view.swing.units), open }
  })
}
