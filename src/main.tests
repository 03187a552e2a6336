// These scenes give the server some careless routes, to see that the store's rules hold anyway.
// They need this module's own functions. All other scenes are in scenes/.
import error
import json
import server/scenarios { kill, start }
import server/verbs { Verbs }
import ./readings { Reading }
import ./scenes/steps {
  add_tank, admin_settings, batch, curve, hire, id_of, install_sensor, log_in, remove_at,
  set_up_tank, spiked, upload,
}

with scenarios

data Readings is json.Json { readings: List<Reading> }

// The mistake that the store's rule is there for: it believes the path, whoever is calling.
fn record_for_anyone(
  caller: http.SignedIn<Text>,
  request: http.Request,
  tank: Str,
  sent: Readings,
) -> http.Response {
  database.write(request, caller, (state, _) => {
    _ = state.history.record(tank, sent.readings) catch _ { fail error.conflict() }
    http.empty(204)
  })
}

fn disable_and_leave_keys(admin: access.Admin, request: http.Request, id: Str) -> http.Response {
  database.write(request, admin, (_, tx) => {
    members.disable(edit tx, id, members.allowed_by_app(), database)
    http.empty(204)
  })
}

fn add_careless_routes(edit router: http.Router<Text>) {
  add_routes(edit router)
  router.with(http.Options { caller_kinds: ["_", "team_key"] }, group => {
    group.write("POST /careless/:tank", record_for_anyone)
  })

  router.write("DELETE /careless/:id", disable_and_leave_keys)
}

fn serve_carelessly() {
  with saved_state.Store = saved_state_disk.open(database) {
    members.add_admin_from_env("ADMIN_NAME", "ADMIN_PASSWORD", database, Role.admin.rank)
    http_config = http.Config { staff_role: Role.admin.rank }
    http.serve(
      "127.0.0.1",
      8090,
      http_config,
      sign_in,
      http.coded_errors,
      add_careless_routes,
      store: database.upkeep(),
    )
  }
}

// With any argument, this runs the real server.
fn careless_main() -> u8 {
  if not Env.args().is_empty() { return main() }
  serve_carelessly() catch _ { return 1 }
  0
}

test "even through a careless route, the store lets a sensor change only its own tank" {
  scenarios.run(careless_main, settings: admin_settings, () => {
    engineer = set_up_tank()
    add_tank(engineer, "hot-2", life_table: none)
    (own, other) = (install_sensor(engineer, "hot"), install_sensor(engineer, "hot-2"))
    ramp = batch(curve([("2027-02-01T06:00", 290), ("2027-02-01T18:00", 565)]))
    on_the_ramp = batch(curve([("2027-02-01T12:00", 400)]))  // This one changes no count.

    for readings in [ramp, on_the_ramp] {
      had = engineer.get("/tanks/hot/readings/2027-02-01").body
      expect other.post("/careless/hot", readings).status() == 500
      expect own.post("/careless/hot-2", readings).status() == 500
      expect engineer.get("/tanks/hot/readings/2027-02-01").body == had
      expect own.post("/careless/hot", readings).status() == 204
    }

    expect engineer.get("/tanks/hot/readings/2027-02-01").int_at("readings.size") == 3
    expect engineer.get("/tanks/hot-2/readings/2027-02-01").int_at("readings.size") == 0
    expect hire(:operator).post("/careless/hot-2", ramp).status() == 500
    expect engineer.post("/careless/hot-2", ramp).status() == 204
  })
}

test "even through a careless route, the store lets only an engineer put back a removed reading" {
  scenarios.run(careless_main, settings: admin_settings, () => {
    engineer = set_up_tank()
    sensor = install_sensor(engineer, "hot")
    _ = upload(engineer, spiked)
    removed = remove_at(engineer, "2027-01-07T01:01")
    expect sensor.post("/careless/hot", removed.body).status() == 500
    expect engineer.post("/careless/hot", removed.body).status() == 204

    // A reading that the engineer put back doesn't stand in the sensor's way.
    expect sensor.post("/careless/hot", batch(curve([("2027-01-07T01:03", 565)]))).status() == 204
  })
}

test "a key that outlasted its issuer's account changes nothing, and ends at the next start" {
  scenarios.run(careless_main, settings: admin_settings, () => {
    (admin, engineer) = (log_in("admin"), set_up_tank())
    add_tank(engineer, "cold", life_table: none)
    (left_over, other) = (install_sensor(engineer, "hot"), install_sensor(admin, "cold"))
    expect admin.delete("/careless/{id_of(admin, "engineer")}").status() == 204
    readings = batch(curve([("2027-03-01T09:00", 290)]))
    expect left_over.post("/readings", readings).status() == 500

    kill()
    start(["real"])
    expect left_over.post("/readings", readings).status() == 401
    expect other.post("/readings", readings).int_at("added") == 1
  })
}
