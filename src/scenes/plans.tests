// The verdicts that plans get, and the list of them. Plans over New Year are in new_year.tests.
import json
import tasks
import server/scenarios { Reply }
import ../models { sample_table }
import ../rainflow { Celsius }
import ./steps {
  add_tank, allow, hire, in_january, remove_at, set_up_tank, submit, submit_daily, upload,
  with_server,
}

with scenarios

test "plans are cleared, warned or refused, and spend nothing" {
  with_server(() => {
    (engineer, operator) = (set_up_tank(), hire(:operator))
    allow(engineer, 2027, 50)
    _ = upload(engineer, [
      ("2026-12-01T06:00", 20),
      ("2026-12-30T06:00", 565),
      ("2027-03-01T09:00", 290),
    ])

    expect submit(operator, [("2027-03-02T18:00", 500)]).text_at("verdict") == "cleared"
    warned = submit(operator, [("2027-03-02T18:00", 565), ("2027-03-02T23:00", 400)])
    expect warned.text_at("verdict") == "warned" and warned.json_at("cost_ppm") == "25.0000"
    expect warned.json_at("largest_cycle_closed") == "275.00"
    expect warned.json_at("years.0.used_ppm") == "20.0000"

    // This is only 30 degrees lower, but it makes a swing of 305 from last year's peak.
    refused = submit(operator, [("2027-03-02T06:00", 260)])
    expect refused.status() == 201 and refused.text_at("verdict") == "refused"
    expect operator.get("/tanks/hot/years/2027").json_at("used_ppm") == "20.0000"

    // A verdict is a record of what the operator was told.
    allow(engineer, 2027, 5_000)
    saved = operator.get("/tanks/hot/plans/{refused.text_at("id")}")
    expect saved.text_at("verdict") == "refused" and saved.int_at("points.size") == 1

    page = operator.get("/tanks/hot/plans?limit=2")
    expect page.text_at("plans.0.verdict") == "refused" and page.int_at("plans.size") == 2
    rest = operator.get("/tanks/hot/plans?from={page.text_at("next")}")
    expect rest.text_at("plans.0.verdict") == "cleared"
  })
}

test "an engineer's warning share is used, and a new table leaves a verdict as it was" {
  with_server(() => {
    engineer = set_up_tank()
    _ = upload(engineer, [("2027-03-01T09:00", 565)])
    cooling: (Str, Celsius) = ("2027-03-02T06:00", 290)
    allowance = "/tanks/hot/years/2027/allowance"
    expect engineer.put(allowance, `{"life_ppm":100,"warn_at_percent":20}`).status() == 200
    expect submit(engineer, [cooling]).text_at("verdict") == "cleared"
    expect engineer.put(allowance, `{"life_ppm":100,"warn_at_percent":19}`).status() == 200
    warned = submit(engineer, [cooling])
    expect warned.text_at("verdict") == "warned" and warned.int_at("table_revision") == 1

    _ = engineer.put("/tanks/hot/table", `{"bands":[],"beyond_ppm":201}`)
    refused = submit(engineer, [cooling])
    expect refused.text_at("verdict") == "refused" and refused.int_at("table_revision") == 2
    saved = engineer.get("/tanks/hot/plans/{warned.text_at("id")}")
    expect saved.text_at("verdict") == "warned" and saved.json_at("cost_ppm") == "20.0000"
  })
}

test "a plan that can't be judged gets no verdict" {
  with_server(() => {
    engineer = hire(:engineer)
    tomorrow: (Str, Celsius) = ("2027-03-02T06:00", 290)
    expect submit(engineer, [tomorrow]).status() == 404
    add_tank(engineer, "hot", life_table: none)
    expect submit(engineer, [tomorrow]).text_at("error") == "no_table"
    _ = engineer.put("/tanks/hot/table", json.encode(sample_table))
    expect submit(engineer, [tomorrow]).text_at("error") == "no_allowance"

    allow(engineer, 2027, 50)
    expect submit(engineer, [tomorrow, ("2028-01-01T00:00", 290)]).text_at("error")
      == "no_allowance"
    expect submit(hire(:manager), [tomorrow]).status() == 403
    expect submit(engineer, []).status() == 400
    expect submit(engineer, [tomorrow, tomorrow]).status() == 400
    expect submit(engineer, [tomorrow, ("2027-03-02T05:00", 290)]).status() == 400
    expect submit(engineer, [("2027-02-28T23:59", 290)]).text_at("error") == "in_the_past"

    _ = upload(engineer, [("2027-03-01T09:00", 290)])
    expect submit(engineer, [("2027-03-01T09:00", 290)]).text_at("error") == "overlaps_history"
    expect engineer.get("/tanks/hot/plans").int_at("plans.size") == 0
  })
}

test "a plan is refused for a peak of 27 years ago, but not for another tank's" {
  with_server(() => {
    engineer = set_up_tank()
    allow(engineer, 2027, 100)
    _ = upload(engineer, [("2000-01-01T00:00", 565), ("2013-06-01T00:00", 290)])

    add_tank(engineer, "hot-2")
    allow(engineer, 2027, 100, tank: "hot-2")
    others: [(Str, Celsius)] = [("2000-01-01T00:00", 400), ("2013-06-01T00:00", 290)]
    expect upload(engineer, others, tank: "hot-2").int_at("added") == 2

    cooling: [(Str, Celsius)] = [("2027-03-02T06:00", 260)]
    refused = submit(engineer, cooling)
    expect refused.text_at("verdict") == "refused" and refused.json_at("cost_ppm") == "230.0000"
    expect submit(engineer, cooling, tank: "hot-2").text_at("verdict") == "cleared"
    expect engineer.get("/tanks/hot/plans").int_at("plans.size") == 1
    expect engineer.get("/tanks/hot-2/plans/{refused.text_at("id")}").status() == 404

    // Removing one tank's reading leaves the other's of the same moment.
    expect remove_at(engineer, "2000-01-01T00:00").int_at("readings.size") == 1
    expect submit(engineer, cooling).text_at("verdict") == "cleared"
    expect engineer.get("/tanks/hot-2/years/2013").json_at("used_ppm") == "5.0000"
  })
}

test "a plan that races a reading is judged by the history that it names" {
  with_server(() => {
    engineer = set_up_tank()
    allow(engineer, 2027, 100)
    _ = upload(engineer, [("2027-03-01T08:00", 565)])
    replies = simulate(only: [], () => tasks.map_index(2, at => {
      if at == 0 {
        submit(engineer, [("2027-03-02T06:00", 565)])
      } else {
        upload(engineer, [("2027-03-01T09:00", 250)])
      }
    }))

    saw_reading = replies[0].text_at("last_reading_at") == "2027-03-01T09:00:00.000Z"
    expect replies[0].text_at("verdict") == if saw_reading { "refused" } else { "cleared" }
  })
}

fn listed_ids(page: Reply) -> List<Text> {
  List.filled_by(page.int_at("plans.size"), at => page.text_at("plans.{at}.id"))
}

test "plans are listed newest first, 50 to a page unless 1 to 200 are asked for" {
  in_january((_, operator) => {
    var ids = List<Text>()
    for _ in 0..51 { ids.push(submit_daily(operator, 8).text_at("id")) }

    page = operator.get("/tanks/hot/plans")
    expect listed_ids(page) == ids[1..].reversed()
    rest = operator.get("/tanks/hot/plans?from={page.text_at("next")}")
    expect listed_ids(rest) == ids[..1] and not rest.body.contains(`"next"`)

    for (limit, status) in [(0, 400), (1, 200), (200, 200), (201, 400)] {
      expect operator.get("/tanks/hot/plans?limit={limit}").status() == status
    }
  })
}
