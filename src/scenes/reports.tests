// What a period or a year has been through.
import server/scenarios
import ./steps {
  add_tank, allow, hire, in_january, is_conflict, readme_table, set_up_tank, upload, used_in_2027,
  with_server, with_server_at,
}

with scenarios

test "closed cycles are shown largest first, and then the swings that are open" {
  with_server_at("2027-01-07T12:00", () => {
    engineer = hire(:engineer)
    add_tank(engineer, "hot", readme_table)
    _ = upload(engineer, [
      ("2027-01-06T00:00", 20),
      ("2027-01-06T01:00", 565),
      ("2027-01-06T02:00", 400),
      ("2027-01-06T03:00", 500),
      ("2027-01-06T04:00", 400),
      ("2027-01-06T05:00", 500),
      ("2027-01-06T06:00", 290),
      ("2027-01-06T07:00", 565),
    ])

    cycles = engineer.get("/tanks/hot/cycles")
    expect cycles.json_at("closed") == `[{"swing":275.00,"cycles":1},{"swing":100.00,"cycles":2}]`
    expect cycles.json_at("open") == `[{"from":20.00,"to":565.00}]`
    expect used_in_2027(engineer) == 310
  })
}

test "a tank with no table shows its cycles, but has no report for a year" {
  with_server_at("2027-01-07T12:00", () => {
    engineer = hire(:engineer)
    add_tank(engineer, "hot", life_table: none)
    expect upload(engineer, [("2027-01-07T11:00", 565)]).int_at("added") == 1
    expect engineer.get("/tanks/hot/cycles").status() == 200
    expect engineer.get("/tanks/hot/table").status() == 404
    expect is_conflict(engineer.get("/tanks/hot/years/2027"), "no_table")
  })
}

test "a swing that's open at year's end is shared by the two years" {
  with_server(() => {
    engineer = set_up_tank()
    _ = upload(engineer, [
      ("2026-12-31T12:00", 565),
      ("2026-12-31T23:59", 400),
      ("2027-01-01T00:00", 290),
    ])
    expect engineer.get("/tanks/hot/years/2026").json_at("used_ppm") == "5.0000"

    year = engineer.get("/tanks/hot/years/2027")
    expect year.json_at("used_ppm") == "15.0000" and year.json_at("remaining_ppm") == "null"
    expect year.json_at("used_in_earlier_years_ppm") == "5.0000"
  })
}

test "a manager sees which days used the most, by the table in force" {
  with_server(() => {
    (engineer, manager) = (set_up_tank(), hire(:manager))
    allow(engineer, 2027, 40)
    expect manager.put("/tanks/hot/years/2027/allowance", `{"life_ppm":900}`).status() == 403
    expect engineer.put("/tanks/hot/years/2027/allowance", `{"life_ppm":0}`).status() == 400
    _ = upload(engineer, [
      ("2027-02-01T06:00", 565),
      ("2027-02-02T06:00", 400),
      ("2027-02-03T06:00", 565),
      ("2027-02-04T06:00", 290),
      ("2027-02-04T18:00", 565),
    ])

    year = manager.get("/tanks/hot/years/2027")
    expect year.json_at("used_ppm") == "50.0000" and year.json_at("remaining_ppm") == "-10.0000"
    expect year.json_at("percent_of_allowance") == "125.00"
    expect year.int_at("costliest_days.size") == 3
    expect manager.get("/tanks/hot/years/2027?top=2").json_at("costliest_days")
      == `[{"date":"2027-02-04","used_ppm":40.0000,"percent_of_allowance":100.00},`
        + `{"date":"2027-02-02","used_ppm":5.0000,"percent_of_allowance":12.50}]`

    _ = engineer.put("/tanks/hot/table", `{"bands":[],"beyond_ppm":7}`)
    expect manager.get("/tanks/hot/years/2027").json_at("used_ppm") == "14.0000"
  })
}

test "a year's report may be asked for 1 to 366 of its costliest days" {
  in_january((_, operator) => {
    for (top, status) in [(0, 400), (1, 200), (366, 200), (367, 400)] {
      expect operator.get("/tanks/hot/years/2027?top={top}").status() == status
    }
  })
}
