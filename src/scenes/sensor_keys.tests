// Who has a sensor's key, and when it ends.
import json
import tasks
import server/scenarios { TestClient, as_user, move_clock }
import ./steps {
  add_tank, batch, crash, curve, hire, id_of, install_sensor, log_in, OneOfTwo, pair, send,
  set_up_tank, with_server,
}

with scenarios

test "a sensor's key reports for its own tank, and does nothing else" {
  with_server(() => {
    engineer = set_up_tank()
    expect engineer.post("/tanks/cold/sensor-key", `{}`).status() == 404
    add_tank(engineer, "cold", life_table: none)
    sensor = install_sensor(engineer, "cold")
    readings = batch(curve([("2027-03-01T09:00", 290)]))

    expect sensor.post("/readings", readings).int_at("added") == 1
    expect engineer.get("/tanks/cold/readings/2027-03-01").int_at("readings.size") == 1
    expect engineer.get("/tanks/hot/readings/2027-03-01").int_at("readings.size") == 0
    expect sensor.post("/tanks/hot/readings", readings).status() == 401
    expect sensor.get("/tanks/cold/cycles").status() == 401
    expect hire(:operator).post("/readings", readings).status() == 401
  })
}

test "a sensor's key ends when it's replaced or revoked" {
  with_server(() => {
    engineer = set_up_tank()
    (first, second) = (install_sensor(engineer, "hot"), install_sensor(engineer, "hot"))
    expect send(first, []).status() == 401
    expect send(second, []).status() == 200
    expect engineer.delete("/tanks/hot/sensor-key").status() == 204
    expect send(second, []).status() == 401
  })
}

test "ten minutes after logging in, an engineer needs their password to issue a key" {
  with_server(() => {
    engineer = set_up_tank()
    first = install_sensor(engineer, "hot")
    move_clock(11m)
    for body in [`{}`, `{"password":"a wrong password"}`] {
      refused = engineer.post("/tanks/hot/sensor-key", body)
      expect refused.status() == 403 and refused.text_at("error") == "bad_password"
      expect send(first, []).status() == 200
    }

    expect engineer.post("/tanks/hot/sensor-key", `{"password":"engineer password"}`).status()
      == 201
    expect send(first, []).status() == 401
  })
}

// The list of tanks shows that this one's key is from `issuer`, or that it has none.
fn check_key(staff: TestClient, tank: Str, issuer: Str?) {
  list = staff.get("/tanks")
  path = if list.text_at("tanks.0.name") == tank { "tanks.0" } else { "tanks.1" }
  expect list.json_at("{path}.has_sensor_key") == "{issuer is not none}"
  expect list.json_at("{path}.key_issued_by") == (issuer.map(json.quote) else "null")
}

test "disabling an engineer ends the keys that they issued, and no others" {
  with_server(() => {
    admin = log_in("admin")
    (first, second) = (hire(:engineer, "first"), hire(:engineer, "second"))
    for tank in ["hot", "cold"] { add_tank(first, tank, life_table: none) }
    (hot, _) = (install_sensor(first, "hot"), install_sensor(first, "cold"))
    cold = install_sensor(second, "cold")
    expect send(hot, [("2027-03-01T08:00", 565)]).int_at("added") == 1
    expect admin.delete("/staff/{id_of(admin, "first")}").status() == 204

    for at in ["2027-03-01T08:30", "2027-03-01T09:00"] {
      readings = batch(curve([(at, 290)]))
      expect hot.post("/readings", readings).status() == 401
      expect cold.post("/readings", readings).int_at("added") == 1
      expect admin.get("/tanks/hot/readings/2027-03-01").int_at("readings.size") == 1
      check_key(admin, "hot", none)
      check_key(admin, "cold", id_of(admin, "second"))
      crash()
    }
  })
}

test "a key that's issued just as its engineer is disabled doesn't work" {
  with_server(() => {
    (admin, engineer) = (log_in("admin"), set_up_tank())
    id = id_of(admin, "engineer")
    replies = simulate(only: [], () => tasks.map_index(2, at => {
      if at == 0 {
        engineer.post("/tanks/hot/sensor-key", `{}`)
      } else {
        admin.delete("/staff/{id}")
      }
    }))

    expect replies[1].status() == 204
    if replies[0].status() == 401 { return }
    sensor = as_user("sensor").with_header("authorization", "Bearer {replies[0].text_at("key")}")
    expect send(sensor, []).status() == 401
  })
}

type KeyStep = issue(by: OneOfTwo, tank: OneOfTwo) | revoke(OneOfTwo) | disable(OneOfTwo) | crash

data IssuedKey { sensor: TestClient, by: OneOfTwo, tank: OneOfTwo, works: Bool = true }

fn end_keys(edit keys: [IssuedKey], ends: fn(IssuedKey) -> Bool) {
  for edit key in keys {
    if ends(key) { key.works = false }
  }
}

test "a key works just until it's replaced or revoked, or its issuer is disabled" (
  steps: [KeyStep; 10],
) {
  set_time_limit(120s)
  with_server(() => {
    admin = log_in("admin")
    engineers = [hire(:engineer, "first"), hire(:engineer, "second")]
    ids = [id_of(admin, "first"), id_of(admin, "second")]
    for tank in pair { add_tank(admin, tank, life_table: none) }

    var keys = List<IssuedKey>(), is_disabled = [false, false]
    for number, step in steps {
      match step {
        :issue(by, tank) if is_disabled[by] =>
          expect engineers[by].post("/tanks/{pair[tank]}/sensor-key", `{}`).status() == 401
        :issue(by, tank) => {
          end_keys(edit keys, key => key.tank == tank)
          keys.push(IssuedKey { sensor: install_sensor(engineers[by], pair[tank]), by, tank })
        }
        :revoke(tank) => {
          expect admin.delete("/tanks/{pair[tank]}/sensor-key").status() == 204
          end_keys(edit keys, key => key.tank == tank)
        }
        :disable(who) => {
          expect admin.delete("/staff/{ids[who]}").status() == 204
          is_disabled[who] = true
          end_keys(edit keys, key => key.by == who)
        }
        :crash => crash()
      }

      readings = batch(curve([("2027-03-01T08:0{number}", 290)]))
      for key in keys {
        expect key.sensor.post("/readings", readings).status() == if key.works { 200 } else { 401 }
      }

      for tank, name in pair {
        working = keys.first_where(key => key.works and key.tank == tank)
        check_key(admin, name, working.map(key => ids[key.by][..]))
      }
    }
  })
}
