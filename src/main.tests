// These tests run the real server on a simulated network, disk and clock. Each begins on
// 2027-03-01, just after 09:00, unless it sets the clock.
import error
import json
import tasks
import server/access_test { Customer }
import server/request_search
import server/scenarios { Reply, TestClient, anonymous, as_user, kill, move_clock, start, wait }
import server/two_worlds
import server/verbs { Verbs }
import ./readings { Reading }
import ./scenes/steps {
  add_tank, admin_settings, allow, batch, curve, hire, id_of, install_sensor, log_in, plan_body,
  remove_at, send, set_up_tank, spiked, submit, upload, with_server,
}

with scenarios

data Readings is json.Json { readings: List<Reading> }

// The mistake that the store's rule is there for: it believes the path, whoever is calling.
fn record_for_anyone(
  caller: http.SignedIn<Text>,
  request: http.Request,
  tank: Str,
  sent: Readings,
) -> http.Response {
  database.write(request, caller, (state, _) => {
    _ = state.history.record(tank, sent.readings) catch _ { fail error.conflict() }
    http.empty(204)
  })
}

fn disable_and_leave_keys(admin: access.Admin, request: http.Request, id: Str) -> http.Response {
  database.write(request, admin, (_, tx) => {
    members.disable(edit tx, id, members.allowed_by_app(), database)
    http.empty(204)
  })
}

fn add_careless_routes(edit router: http.Router<Text>) {
  add_routes(edit router)
  router.with(http.Options { caller_kinds: ["_", "team_key"] }, group => {
    group.write("POST /careless/:tank", record_for_anyone)
  })

  router.write("DELETE /careless/:id", disable_and_leave_keys)
}

fn serve_carelessly() {
  with saved_state.Store = saved_state_disk.open(database) {
    members.add_admin_from_env("ADMIN_NAME", "ADMIN_PASSWORD", database, Role.admin.rank)
    http_config = http.Config { staff_role: Role.admin.rank }
    http.serve(
      "127.0.0.1",
      8090,
      http_config,
      sign_in,
      http.coded_errors,
      add_careless_routes,
      store: database.upkeep(),
    )
  }
}

// With any argument, this runs the real server.
fn careless_main() -> u8 {
  if not Env.args().is_empty() { return main() }
  serve_carelessly() catch _ { return 1 }
  0
}

test "even through a careless route, the store lets a sensor change only its own tank" {
  scenarios.run(careless_main, settings: admin_settings, () => {
    engineer = set_up_tank()
    add_tank(engineer, "hot-2", life_table: none)
    (own, other) = (install_sensor(engineer, "hot"), install_sensor(engineer, "hot-2"))
    ramp = batch(curve([("2027-02-01T06:00", 290), ("2027-02-01T18:00", 565)]))
    on_the_ramp = batch(curve([("2027-02-01T12:00", 400)]))  // This one changes no count.

    for readings in [ramp, on_the_ramp] {
      had = engineer.get("/tanks/hot/readings/2027-02-01").body
      expect other.post("/careless/hot", readings).status() == 500
      expect own.post("/careless/hot-2", readings).status() == 500
      expect engineer.get("/tanks/hot/readings/2027-02-01").body == had
      expect own.post("/careless/hot", readings).status() == 204
    }

    expect engineer.get("/tanks/hot/readings/2027-02-01").int_at("readings.size") == 3
    expect engineer.get("/tanks/hot-2/readings/2027-02-01").int_at("readings.size") == 0
    expect hire(:operator).post("/careless/hot-2", ramp).status() == 500
    expect engineer.post("/careless/hot-2", ramp).status() == 204
  })
}

test "even through a careless route, the store lets only an engineer put back a removed reading" {
  scenarios.run(careless_main, settings: admin_settings, () => {
    engineer = set_up_tank()
    sensor = install_sensor(engineer, "hot")
    _ = upload(engineer, spiked)
    removed = remove_at(engineer, "2027-01-07T01:01")
    expect sensor.post("/careless/hot", removed.body).status() == 500
    expect engineer.post("/careless/hot", removed.body).status() == 204

    // A reading that the engineer put back doesn't stand in the sensor's way.
    expect sensor.post("/careless/hot", batch(curve([("2027-01-07T01:03", 565)]))).status() == 204
  })
}

test "a key that outlasted its issuer's account changes nothing, and ends at the next start" {
  scenarios.run(careless_main, settings: admin_settings, () => {
    (admin, engineer) = (log_in("admin"), set_up_tank())
    add_tank(engineer, "cold", life_table: none)
    (left_over, other) = (install_sensor(engineer, "hot"), install_sensor(admin, "cold"))
    expect admin.delete("/careless/{id_of(admin, "engineer")}").status() == 204
    readings = batch(curve([("2027-03-01T09:00", 290)]))
    expect left_over.post("/readings", readings).status() == 500

    kill()
    start(["real"])
    expect left_over.post("/readings", readings).status() == 401
    expect other.post("/readings", readings).int_at("added") == 1
  })
}

// The plant is the only customer, so the two that these tests set up are teams that share its
// tanks.
fn set_up_team(name: Str) -> Customer {
  admin = log_in("admin")
  engineer = hire(:engineer, "{name}-engineer")
  (operator, manager) = (hire(:operator, "{name}-operator"), hire(:manager, "{name}-manager"))
  tank = "/tanks/{name}"
  readings = batch(curve([("2027-02-28T06:00", 290), ("2027-02-28T18:00", 565)]))
  add_tank(engineer, name)
  allow(engineer, 2027, 50, tank: name)
  _ = engineer.post("{tank}/readings", readings)
  _ = engineer.delete("{tank}/readings?from=2027-02-28T18:00:00Z&through=2027-02-28T19:00:00Z")
  _ = engineer.delete("{tank}/sensor-key")
  sensor = install_sensor(engineer, name)
  _ = sensor.post("/readings", readings)
  plan = submit(operator, [("2027-12-01T06:00", 290)], tank: name)
  booking = "{tank}/plans/{plan.text_at("id")}/booking"
  _ = operator.delete(booking)
  _ = operator.put(booking, `{}`)
  milder = plan_body(curve([("2027-12-01T06:00", 300)]), replaces: plan.text_at("id"))
  revision = operator.post("{tank}/plans", milder)
  _ = operator.put("{tank}/plans/{revision.text_at("id")}/booking", `{}`)
  _ = manager.get("{tank}/schedule")
  _ = manager.get("{tank}/readings/2027-02-28")
  _ = manager.get("{tank}/years/2027")
  change = json.object()
    .put("old_password", "{name}-newcomer password")
    .put("new_password", "only I know this")
  _ = hire(:manager, "{name}-newcomer").put("/me/password", change.finish())

  Customer {
    people: [admin, engineer, operator, manager, sensor],
    refused: [
      (engineer, "POST PUT DELETE /staff/*"),
      (operator, "POST PUT DELETE /* except /tanks/:tank/plans/* /login /logout /me/*"),
      (manager, "POST PUT DELETE /* except /login /logout /me/*"),
      (sensor, "/* except /readings /login /healthz"),
    ],
  }
}

test "each route refuses strangers, and roles that may not use it" {
  set_time_limit(5m)
  access_test.run(with_server, set_up_team, [:shared("/*")])
}

test "no sequence of requests breaks a rule or gets a 500" (seed: request_search.Seed) {
  set_time_limit(5m)
  request_search.run(with_server, seed, set_up_team)
}

test "short of guessing it at login, nobody can tell which password someone chose" {
  set_time_limit(120s)
  two_worlds.run(
    with_server,
    worlds => {
      (engineer, operator) = (set_up_tank(), hire(:operator))
      outsiders = [log_in("admin"), engineer, install_sensor(engineer, "hot"), anonymous()]
      _ = worlds.secretly_either(
        owner: operator,
        outsiders,
        () => operator.put(
          "/me/password",
          `{"old_password":"operator password","new_password":"only I know this"}`,
        ),
        () => operator.put(
          "/me/password",
          `{"old_password":"operator password","new_password":"a longer one than that"}`,
        ),
      )

      // Each world gets one login that works, since later ids show how many changes there have
      // been.
      for password in ["only+I+know+this", "a+longer+one+than+that"] {
        _ = operator.post("/login", "name=operator&password={password}", :form)
      }

      for outsider in outsiders { _ = submit(outsider, [("2027-03-02T06:00", 290)]) }
    },
    except: ["POST /login"],
  )
}

test "a stranger or another tank's sensor learns nothing of a tank's key or readings" {
  set_time_limit(120s)
  two_worlds.run(with_server, worlds => {
    engineer = set_up_tank()
    add_tank(engineer, "hot-2", life_table: none)
    other = install_sensor(engineer, "hot-2")
    _ = worlds.secretly(owner: engineer, outsiders: [other, anonymous()], () => {
      send(install_sensor(engineer, "hot"), [("2027-02-28T06:00", 565)])
    })

    _ = send(other, [("2027-02-28T06:00", 290)])
    for outsider in [other, anonymous()] { _ = submit(outsider, [("2027-03-02T06:00", 290)]) }
  })
}
