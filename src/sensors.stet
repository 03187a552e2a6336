// The routes by which readings come in.
import error
import json { Json }
import server/http { Request, Response }
import server/saved_state { Tx }
import server/verbs { Verbs }
import ./access { Engineer }
import ./history { DayIsFull }
import ./readings { Disagreement, Reading }
import ./state { database, State }

// A time outside these comes from a wrong clock. One in the future would also stand in the way of
// every plan, which has to begin after the last reading.
const earliest = Moment.from_seconds(946_684_800)  // 2000-01-01
const clock_tolerance = 5m

pub fn add_routes(edit router: http.Router<Text>) {
  router.with(http.Options { max_body: 10_000_000, cpu: 2s }, group => {
    group.write("POST /tanks/:tank/readings", import_readings)
  })
}

type Readings = List<Reading> where it.size <= 100_000, "can't be more than 100,000"
data Batch is Json { readings: Readings }
data Receipt is Json { added: Int, ignored: Int }

fn import_readings(by: Engineer, request: Request, tank: Str, batch: Batch) -> Response {
  database.write(request, by.caller, (state, tx) => record(edit state, tx, tank, batch.readings))
}

fn record(edit state: State, tx: Tx, tank: Str, readings: [Reading]) -> Response {
  state.check_tank(tank)
  if readings.find_where(reading => not (earliest <= reading.at <= tx.now + clock_tolerance))
      is some(at) {
    fail error.with_field(
      error.bad_request("is before 2000, or in the future", code: "bad_time"),
      "readings[{at}].at",
    )
  }

  added = state.history.record(tank, readings) catch e {
    match e {
      Disagreement(other) =>
        fail error.conflict("There are two temperatures for {other.at}.", code: "disagreement")
      DayIsFull(_) =>
        fail error.conflict("A day would have too many readings.", code: "day_is_full")
    }
  }

  http.json_of(200, Receipt { added, ignored: readings.size - added })
}
