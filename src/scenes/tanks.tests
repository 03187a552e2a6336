// Tanks, and the tables and allowances that engineers give them.
import json
import server/scenarios { TestClient, anonymous }
import ../ledger { Allowance, AllowedPpm, WholePercent }
import ../life { Band }
import ../rainflow { Degrees }
import ./steps {
  add_tank, crash, hire, in_january, log_in, OneOfTwo, outcome, pair, set_up_tank, submit_daily,
  upload, with_server,
}

with scenarios

test "a tank is added once, and outlasts a crash" {
  with_server(() => {
    admin = log_in("admin")
    expect anonymous().post("/tanks", `{"name":"hot"}`).status() == 401
    expect admin.post("/tanks", `{"name":"Hot tank"}`).status() == 400
    expect admin.post("/tanks", `{"name":"hot"}`).status() == 201

    crash()
    expect admin.post("/tanks", `{"name":"hot"}`).text_at("error") == "taken"
  })
}

test "the list of tanks shows when each was last heard from" {
  with_server(() => {
    engineer = set_up_tank()
    add_tank(engineer, "hot-2", life_table: none)
    _ = upload(engineer, [
      ("2027-02-02T07:00", 565),
      ("2027-02-02T06:00", 565),
      ("2027-02-01T08:00", 565),
    ])
    expect engineer.get("/tanks").json_at("tanks")
      == `[{"name":"hot","last_reading_at":"2027-02-02T07:00:00.000Z",`
        + `"has_sensor_key":false,"key_issued_by":null},`
        + `{"name":"hot-2","has_sensor_key":false,"key_issued_by":null}]`
  })
}

test "a table's earlier revisions are kept" {
  with_server(() => {
    engineer = set_up_tank()
    flat = `{"bands":[],"beyond_ppm":7}`
    expect hire(:operator).put("/tanks/hot/table", flat).status() == 403
    expect engineer.put("/tanks/cold/table", flat).status() == 404
    falling = `{"bands":[{"up_to":9,"life_ppm":8}],"beyond_ppm":7}`
    expect engineer.put("/tanks/hot/table", falling).status() == 400
    expect engineer.put("/tanks/hot/table", flat).int_at("revision") == 2

    expect engineer.get("/tanks/hot/table").json_at("beyond_ppm") == "7.000"
    expect engineer.get("/tanks/hot/table?revision=1").json_at("beyond_ppm") == "500.000"
    expect engineer.get("/tanks/hot/table?revision=3").status() == 404
  })
}

test "nothing is rounded to fit, and one more than a limit is refused" {
  with_server(() => {
    engineer = set_up_tank()
    three_places = `{"readings":[{"at":"2027-02-01T06:00:00Z","celsius":290.001}]}`
    expect engineer.post("/tanks/hot/readings", three_places).status() == 400
    expect engineer.put("/tanks/hot/table", `{"bands":[],"beyond_ppm":0.0001}`).status() == 400
    expect engineer.put("/tanks/hot/years/2027/allowance", `{"life_ppm":1000001}`).status() == 400

    bands = List.filled_by(201, at => Band { up_to: Degrees(at + 1), life_ppm: 1 })
    too_long = json.object().put("bands", bands).put("beyond_ppm", 1).finish()
    expect engineer.put("/tanks/hot/table", too_long).status() == 400
  })
}

// Sets an allowance, and returns the warning share that the reply shows.
fn share_after(engineer: TestClient, tank: Str, year: Int, body: Str) -> Int {
  reply = engineer.put("/tanks/{tank}/years/{year}/allowance", body)
  expect reply.status() == 200
  reply.int_at("warn_at_percent")
}

test "an allowance that's changed keeps its warning share, unless another is given" {
  in_january((engineer, operator) => {
    expect share_after(engineer, "hot", 2027, `{"life_ppm":100,"warn_at_percent":30}`) == 30
    crash()
    expect share_after(engineer, "hot", 2027, `{"life_ppm":90}`) == 30
    expect outcome(submit_daily(operator, 8)) == "warned, 40 in 2027"

    add_tank(engineer, "hot-2", life_table: none)
    expect share_after(engineer, "hot", 2028, `{"life_ppm":90}`) == 80
    expect share_after(engineer, "hot-2", 2027, `{"life_ppm":90}`) == 80

    no_share = `{"life_ppm":90,"warn_at_percent":null}`
    expect engineer.put("/tanks/hot/years/2027/allowance", no_share).status() == 400
    expect share_after(engineer, "hot", 2027, `{"life_ppm":90,"warn_at_percent":80}`) == 80
    expect outcome(submit_daily(operator, 8)) == "cleared, 40 in 2027"
  })
}

data AllowanceChange { tank: OneOfTwo, year: OneOfTwo, life_ppm: AllowedPpm, share: WholePercent? }

test "each tank's year has the allowance and the share that were last given for it" (
  changes: [AllowanceChange; 12],
) {
  with_server(() => {
    engineer = hire(:engineer)
    for tank in pair { add_tank(engineer, tank) }

    for done, AllowanceChange { tank, year, life_ppm, share } in changes {
      given = changes[..done + 1].filter(change => change.tank == tank and change.year == year)
      warn_at_percent = given.filter_map(change => change.share).last() else 80
      in_force = json.encode(Allowance { life_ppm, warn_at_percent })

      var body = json.object().put("life_ppm", life_ppm)
      if share is some(percent) { body = body.put("warn_at_percent", percent) }
      path = "/tanks/{pair[tank]}/years/{2027 + year}"
      expect engineer.put("{path}/allowance", body.finish()).body == in_force
      expect engineer.get(path).json_at("allowance") == in_force
    }
  })
}
