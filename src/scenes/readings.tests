// The readings that an engineer imports and removes.
import server/scenarios { Reply, TestClient }
import ../rainflow { Celsius }
import ./steps {
  as_written, batch, curve, hire, in_january, remove_at, set_up_tank, upload, with_server,
}

with scenarios

test "a cycle is found across days, even if its middle arrives last" {
  with_server(() => {
    engineer = set_up_tank()
    ends = upload(engineer, [
      ("2027-02-01T06:00", 290),
      ("2027-02-01T18:00", 500),
      ("2027-02-03T18:00", 565),
    ])
    expect ends.body == `{"added":3,"ignored":0}`
    expect engineer.get("/tanks/hot/cycles").body
      == `{"closed":[],"open":[{"from":290.00,"to":565.00}]}`

    middle = upload(engineer, [("2027-02-02T06:00", 400), ("2027-02-01T18:00", 500)])
    expect middle.body == `{"added":1,"ignored":1}`
    expect engineer.get("/tanks/hot/readings/2027-02-01").int_at("readings.size") == 2
    expect engineer.get("/tanks/hot/cycles?through=2027-02-02").int_at("open.size") == 2
    expect engineer.get("/tanks/hot/cycles?from=2027-02-03").json_at("closed")
      == `[{"swing":100.00,"cycles":1}]`
    expect engineer.get("/tanks/hot/cycles?from=2027-02-04").int_at("closed.size") == 0
    expect engineer.get("/tanks/hot/cycles?from=2027-02-04&through=2027-02-03").status() == 400
  })
}

test "a batch with one bad reading saves nothing" {
  with_server(() => {
    engineer = set_up_tank()
    expect upload(engineer, [("2027-02-02T06:00", 290)]).status() == 200

    good: (Str, Celsius) = ("2027-02-01T06:00", 500)
    clash = upload(engineer, [good, ("2027-02-02T06:00", 291)])
    expect clash.status() == 409 and clash.contains("2027-02-02T06:00")
    expect upload(engineer, [good, ("2027-03-01T09:10", 300)]).text_at("field") == "readings[1].at"
    expect upload(engineer, [good, ("1970-01-01T00:00", 300)]).text_at("error") == "bad_time"
    broken = `{"readings":[{"at":"2027-02-01T06:00:00Z","celsius":-999}]}`
    expect engineer.post("/tanks/hot/readings", broken).status() == 400
    expect upload(engineer, [good], tank: "cold").status() == 404
    expect engineer.get("/tanks/hot/cycles").body == `{"closed":[],"open":[]}`
  })
}

test "a reading with an offset belongs to the day and the year that it has in UTC" {
  with_server(() => {
    engineer = set_up_tank()
    readings = as_written("readings", [
      ("2026-12-31T12:00:00Z", 565),
      ("2027-01-01T00:30:00+01:00", 400),  // 23:30 in the old year
      ("2026-12-31T23:45:00-00:30", 290),  // 00:15 in the new one
      ("2027-01-01T19:00:00-05:00", 565),  // midnight, which begins January 2
    ])
    expect engineer.post("/tanks/hot/readings", readings).int_at("added") == 4
    expect engineer.get("/tanks/hot/years/2026").json_at("costliest_days")
      == `[{"date":"2026-12-31","used_ppm":5.0000}]`
    expect engineer.get("/tanks/hot/years/2027").json_at("costliest_days")
      == `[{"date":"2027-01-02","used_ppm":20.0000},{"date":"2027-01-01","used_ppm":15.0000}]`
    expect engineer.get("/tanks/hot/readings/2027-01-01").json_at("readings")
      == `[{"at":"2027-01-01T00:15:00.000Z","celsius":290.00}]`

    // One moment is one reading, however it's written.
    again = as_written("readings", [("2027-01-01T13:30:00+14:00", 400)])
    expect engineer.post("/tanks/hot/readings", again).body == `{"added":0,"ignored":1}`
    clash = as_written("readings", [("2026-12-31T23:30:00Z", 401)])
    expect engineer.post("/tanks/hot/readings", clash).text_at("error") == "disagreement"

    // A removal has to stay within one of UTC's days, and not a local one.
    local_day = "from=2027-01-01T00:00:00%2B01:00&through=2027-01-01T01:00:00%2B01:00"
    utc_day = "from=2026-12-31T23:00:00%2B01:00&through=2027-01-01T00:59:00%2B01:00"
    expect engineer.delete("/tanks/hot/readings?{local_day}").status() == 400
    expect engineer.delete("/tanks/hot/readings?{utc_day}").json_at("readings")
      == `[{"at":"2026-12-31T23:30:00.000Z","celsius":400.00}]`
    expect engineer.get("/tanks/hot/years/2026").json_at("used_ppm") == "0.0000"
  })
}

fn import_one(engineer: TestClient, at: Str) -> Reply {
  engineer.post("/tanks/hot/readings", as_written("readings", [(at, 290)]))
}

test "the limits on a reading's time go by UTC, and a time has to give its offset" {
  with_server(() => {
    engineer = set_up_tank()
    expect import_one(engineer, "2000-01-01T00:59:59+01:00").text_at("error") == "bad_time"
    expect import_one(engineer, "1999-12-31T23:00:00-01:00").status() == 200
    expect import_one(engineer, "2027-03-01T08:10:00-01:00").text_at("error") == "bad_time"
    expect import_one(engineer, "2027-03-01T10:04:00+01:00").status() == 200
    expect import_one(engineer, "2027-02-01T06:00:00").status() == 400
  })
}

test "an engineer removes a false reading, and can put it back" {
  with_server(() => {
    engineer = set_up_tank()
    _ = upload(engineer, [
      ("2027-02-01T06:00", 565),
      ("2027-02-01T06:01", 0),
      ("2027-02-01T06:02", 565),
    ])
    expect engineer.get("/tanks/hot/years/2027").json_at("used_ppm") == "500.0000"

    spike = "2027-02-01T06:01"
    expect remove_at(hire(:operator), spike).status() == 403
    removed = remove_at(engineer, spike)
    expect removed.int_at("readings.size") == 1
    expect engineer.get("/tanks/hot/years/2027").json_at("used_ppm") == "0.0000"

    expect engineer.post("/tanks/hot/readings", removed.body).int_at("added") == 1
    expect engineer.get("/tanks/hot/years/2027").json_at("used_ppm") == "500.0000"

    from_midnight = "/tanks/hot/readings?from=2027-02-01T00:00:00Z"
    expect engineer.delete("{from_midnight}&through=2027-02-02T00:00:00Z").status() == 400
    expect engineer.delete("{from_midnight}&through=2027-02-01T23:59:59Z").int_at("readings.size")
      == 3
    expect engineer.get("/tanks/hot/years/2027").json_at("last_reading_at") == "null"
  })
}

test "a removal's reply can be had again, but only with the same idempotency key" {
  in_january((engineer, _) => {
    (at, with_key) = ("2027-01-07T11:00", engineer.with_header("idempotency-key", "removal-1"))
    for _ in 0..2 {
      removed = remove_at(with_key, at)
      expect removed.status() == 200 and removed.body == batch(curve([(at, 565)]))
    }

    without_key = remove_at(engineer, at)
    expect without_key.status() == 200 and without_key.body == batch([])
  })
}
