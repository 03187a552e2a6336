// What a period or a year has been through.
import server/scenarios
import ./steps { allow, hire, set_up_tank, upload, with_server }

with scenarios

test "a swing that's open at year's end is shared by the two years" {
  with_server(() => {
    engineer = set_up_tank()
    _ = upload(engineer, [
      ("2026-12-31T12:00", 565),
      ("2026-12-31T23:59", 400),
      ("2027-01-01T00:00", 290),
    ])
    expect engineer.get("/tanks/hot/years/2026").json_at("used_ppm") == "5.0000"

    year = engineer.get("/tanks/hot/years/2027")
    expect year.json_at("used_ppm") == "15.0000" and year.json_at("remaining_ppm") == "null"
    expect year.json_at("used_in_earlier_years_ppm") == "5.0000"
  })
}

test "a manager sees which days used the most, by the table in force" {
  with_server(() => {
    (engineer, manager) = (set_up_tank(), hire(:manager))
    allow(engineer, 2027, 40)
    expect manager.put("/tanks/hot/years/2027/allowance", `{"life_ppm":900}`).status() == 403
    expect engineer.put("/tanks/hot/years/2027/allowance", `{"life_ppm":0}`).status() == 400
    _ = upload(engineer, [
      ("2027-02-01T06:00", 565),
      ("2027-02-02T06:00", 400),
      ("2027-02-03T06:00", 565),
      ("2027-02-04T06:00", 290),
      ("2027-02-04T18:00", 565),
    ])

    year = manager.get("/tanks/hot/years/2027")
    expect year.json_at("used_ppm") == "50.0000" and year.json_at("remaining_ppm") == "-10.0000"
    expect year.json_at("percent_of_allowance") == "125.00"
    expect year.int_at("costliest_days.size") == 3
    expect manager.get("/tanks/hot/years/2027?top=2").json_at("costliest_days")
      == `[{"date":"2027-02-04","used_ppm":40.0000,"percent_of_allowance":100.00},`
        + `{"date":"2027-02-02","used_ppm":5.0000,"percent_of_allowance":12.50}]`

    _ = engineer.put("/tanks/hot/table", `{"bands":[],"beyond_ppm":7}`)
    expect manager.get("/tanks/hot/years/2027").json_at("used_ppm") == "14.0000"
  })
}
