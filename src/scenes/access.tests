// Who may call each route, and what outsiders can learn.
import json
import server/access_test { Customer }
import server/request_search
import server/scenarios { anonymous }
import server/two_worlds
import ./steps {
  add_tank, allow, batch, curve, hire, install_sensor, log_in, plan_body, send, set_up_tank, submit,
  with_server,
}

with scenarios

// The plant is the only customer, so the two that these tests set up are teams that share its
// tanks.
fn set_up_team(name: Str) -> Customer {
  admin = log_in("admin")
  engineer = hire(:engineer, "{name}-engineer")
  (operator, manager) = (hire(:operator, "{name}-operator"), hire(:manager, "{name}-manager"))
  tank = "/tanks/{name}"
  readings = batch(curve([("2027-02-28T06:00", 290), ("2027-02-28T18:00", 565)]))
  add_tank(engineer, name)
  allow(engineer, 2027, 50, tank: name)
  _ = engineer.post("{tank}/readings", readings)
  _ = engineer.delete("{tank}/readings?from=2027-02-28T18:00:00Z&through=2027-02-28T19:00:00Z")
  _ = engineer.delete("{tank}/sensor-key")
  sensor = install_sensor(engineer, name)
  _ = sensor.post("/readings", readings)
  plan = submit(operator, [("2027-12-01T06:00", 290)], tank: name)
  booking = "{tank}/plans/{plan.text_at("id")}/booking"
  _ = operator.delete(booking)
  _ = operator.put(booking, `{}`)
  milder = plan_body(curve([("2027-12-01T06:00", 300)]), replaces: plan.text_at("id"))
  revision = operator.post("{tank}/plans", milder)
  _ = operator.put("{tank}/plans/{revision.text_at("id")}/booking", `{}`)
  _ = manager.get("{tank}/schedule")
  _ = manager.get("{tank}/readings/2027-02-28")
  _ = manager.get("{tank}/years/2027")
  change = json.object()
    .put("old_password", "{name}-newcomer password")
    .put("new_password", "only I know this")
  _ = hire(:manager, "{name}-newcomer").put("/me/password", change.finish())

  Customer {
    people: [admin, engineer, operator, manager, sensor],
    refused: [
      (engineer, "POST PUT DELETE /staff/*"),
      (operator, "POST PUT DELETE /* except /tanks/:tank/plans/* /login /logout /me/*"),
      (manager, "POST PUT DELETE /* except /login /logout /me/*"),
      (sensor, "/* except /readings /login /healthz"),
    ],
  }
}

test "each route refuses strangers, and roles that may not use it" {
  set_time_limit(5m)
  access_test.run(with_server, set_up_team, [:shared("/*")])
}

test "no sequence of requests breaks a rule or gets a 500" (seed: request_search.Seed) {
  set_time_limit(5m)
  request_search.run(with_server, seed, set_up_team)
}

test "short of guessing it at login, nobody can tell which password someone chose" {
  set_time_limit(120s)
  two_worlds.run(
    with_server,
    worlds => {
      (engineer, operator) = (set_up_tank(), hire(:operator))
      outsiders = [log_in("admin"), engineer, install_sensor(engineer, "hot"), anonymous()]
      _ = worlds.secretly_either(
        owner: operator,
        outsiders,
        () => operator.put(
          "/me/password",
          `{"old_password":"operator password","new_password":"only I know this"}`,
        ),
        () => operator.put(
          "/me/password",
          `{"old_password":"operator password","new_password":"a longer one than that"}`,
        ),
      )

      // Each world gets one login that works, since later ids show how many changes there have
      // been.
      for password in ["only+I+know+this", "a+longer+one+than+that"] {
        _ = operator.post("/login", "name=operator&password={password}", :form)
      }

      for outsider in outsiders { _ = submit(outsider, [("2027-03-02T06:00", 290)]) }
    },
    except: ["POST /login"],
  )
}

test "a stranger or another tank's sensor learns nothing of a tank's key or readings" {
  set_time_limit(120s)
  two_worlds.run(with_server, worlds => {
    engineer = set_up_tank()
    add_tank(engineer, "hot-2", life_table: none)
    other = install_sensor(engineer, "hot-2")
    _ = worlds.secretly(owner: engineer, outsiders: [other, anonymous()], () => {
      send(install_sensor(engineer, "hot"), [("2027-02-28T06:00", 565)])
    })

    _ = send(other, [("2027-02-28T06:00", 290)])
    for outsider in [other, anonymous()] { _ = submit(outsider, [("2027-03-02T06:00", 290)]) }
  })
}
