// The routes by which readings come in, from a tank's sensor or from an engineer.
import error
import json { Json }
import time
import server/account
import server/api_keys
import server/http { Request, Response, SignedIn }
import server/members
import server/saved_state { Tx }
import server/verbs { Verbs }
import ./access { Engineer }
import ./history { DayIsFull, TooLate }
import ./readings { Disagreement, Reading }
import ./state { database, State }

// A time outside these comes from a wrong clock. One in the future would also stand in the way of
// every plan, which has to begin after the last reading.
const earliest = Moment.from_seconds(946_684_800)  // 2000-01-01
const clock_tolerance = 5m

pub fn add_routes(edit router: http.Router<Text>) {
  router.with(http.Options { max_body: 10_000_000, cpu: 2s }, group => {
    group.write("POST /tanks/:tank/readings", import_readings)
    group.with(http.Options { caller_kinds: ["team_key"] }, for_sensors => {
      for_sensors.write("POST /readings", report_readings)
    })
  })

  router.with(members.slow, group => { group.write("POST /tanks/:tank/sensor-key", issue_key) })
  router.write("DELETE /tanks/:tank/sensor-key", revoke_key)
  router.write("DELETE /tanks/:tank/readings", remove_readings)
}

data KeyView is Json { tank: Text }

// A tank has one key at a time, since readings from two sensors would make swings that never
// happened.
fn issue_key(by: Engineer, request: Request, tank: Str) -> Response {
  api_keys.create(
    request,
    by.caller,
    account.password_if_sent(request),
    "sensor",
    database,
    password_grace: 10m,
    (state, tx, key) => {
      state.check_tank(tank)
      for other in api_keys.list(tx.members, :team(tank)) {
        if other.id != key.id { api_keys.revoke(edit tx, :team(tank), other.id) }
      }

      http.json_of(201, KeyView { tank })
    },
    rights: :team(tank),
  )
}

fn revoke_key(by: Engineer, request: Request, tank: Str) -> Response {
  database.write(request, by.caller, (state, tx) => {
    state.check_tank(tank)
    api_keys.revoke_team_keys(edit tx, tank)
    http.empty(204)
  })
}

// Ends each key whose issuer is disabled.
pub fn end_keys_of_disabled(state: State, edit tx: Tx) {
  for tank in state.tanks.all().keys() {
    for key in api_keys.list(tx.members, :team(tank)) {
      if not access.is_from_disabled(tx.members, key) { continue }
      api_keys.revoke(edit tx, :team(tank), key.id)
      tx.log_after_commit("ended the sensor key of {tank}, since its issuer is disabled")
    }
  }
}

type Readings = List<Reading> where it.size <= 100_000, "can't be more than 100,000"
data Batch is Json { readings: Readings }
data Receipt is Json { added: Int, ignored: Int }

fn import_readings(by: Engineer, request: Request, tank: Str, batch: Batch) -> Response {
  database.write(request, by.caller, (state, tx) => {
    record(edit state, tx, :engineer, tank, batch.readings)
  })
}

fn report_readings(sensor: SignedIn<Text>, request: Request, batch: Batch) -> Response {
  database.write(request, sensor, (state, tx) => {
    tank = api_keys.team_of(tx.members, sensor) else fail error.forbidden()
    record(edit state, tx, :sensor, tank, batch.readings)
  })
}

type Sender = engineer | sensor

fn record(edit state: State, tx: Tx, sender: Sender, tank: Str, readings: [Reading]) -> Response {
  state.check_tank(tank)
  if readings.find_where(reading => not (earliest <= reading.at <= tx.now + clock_tolerance))
      is some(at) {
    fail error.with_field(
      error.bad_request("is before 2000, or in the future", code: "bad_time"),
      "readings[{at}].at",
    )
  }

  added = match sender {
    :engineer => state.history.record(tank, readings)
    :sensor => state.history.record_from_sensor(tank, readings, tx.now)
  } catch e {
    match e {
      TooLate(late) => fail error.conflict(
        "The reading at {late.at} is too old for a sensor to add, but an engineer can import it.",
        code: "too_late",
      )
      Disagreement(other) =>
        fail error.conflict("There are two temperatures for {other.at}.", code: "disagreement")
      DayIsFull(_) =>
        fail error.conflict("A day would have too many readings.", code: "day_is_full")
    }
  }

  http.json_of(200, Receipt { added, ignored: readings.size - added })
}

data Span is http.Query { from: Moment, through: Moment }
data Removed is Json { readings: List<Reading> }

// One false spike from a faulty sensor can cost a year's allowance. The reply has the form of a
// batch, so posting it undoes a mistake.
fn remove_readings(by: Engineer, request: Request, tank: Str, span: Span) -> Response {
  is_in_one_day = span.from <= span.through and time.date(span.from) == time.date(span.through)
  error.check(is_in_one_day, "`from` and `through` have to be in order, and on one day.")
  database.write(request, by.caller, (state, tx) => {
    state.check_tank(tank)
    readings = state.history.remove(tank, span.from, span.through)
    tx.log_after_commit("removed {readings.size} readings from {span.from} through {span.through}")
    http.json_of(200, Removed { readings })
  })
}
