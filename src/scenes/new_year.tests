// Which year pays for a move over New Year.
import json
import server/scenarios { Reply, move_clock, wait }
import ../models { start_of }
import ../rainflow { Celsius }
import ./steps {
  allow, book, curve, in_january, install_sensor, is_over_in, log_in, on_new_years_eve, outcome,
  path_of, ppm_at, reserved, schedule, send, set_clock, set_up_tank, submit, submit_as_written,
  upload, with_server,
}

with scenarios

// ## A plan alone

test "a plan over New Year is set against each year's own allowance" {
  with_server(() => {
    engineer = set_up_tank()
    allow(engineer, 2027, 100)
    allow(engineer, 2028, 19)
    _ = upload(engineer, [("2027-02-01T06:00", 400), ("2027-03-01T09:00", 565)])
    plan = submit(engineer, [("2027-12-31T23:59", 290), ("2028-01-01T00:00", 565)])
    expect plan.text_at("verdict") == "refused" and plan.text_at("years.0.verdict") == "cleared"
    expect plan.json_at("years.0.used_ppm") == "5.0000"
      and plan.json_at("years.1.used_ppm") == "0.0000"
    expect plan.json_at("years.0.cost_ppm") == "20.0000"
      and plan.json_at("years.1.cost_ppm") == "20.0000"
  })
}

test "a plan for the year's last day is set against that year, though it ends at midnight" {
  with_server(() => {
    engineer = set_up_tank()
    allow(engineer, 2027, 19)
    allow(engineer, 2028, 100)
    plan = submit(engineer, [("2027-12-31T00:00", 565), ("2028-01-01T00:00", 290)])
    expect plan.text_at("verdict") == "refused" and plan.json_at("years.0.cost_ppm") == "20.0000"

    // It's saved with the point that the verdict rests on.
    expect engineer.get("/tanks/hot/plans/{plan.text_at("id")}").json_at("points.1")
      == `{"at":"2027-12-31T23:59:59.999999Z","celsius":290.00}`
  })
}

test "the move to a plan's first point is set against the year in which it happens" {
  on_new_years_eve(engineer => {
    midnight: (Str, Celsius) = ("2028-01-01T00:00", 290)
    unjudged = submit(engineer, [midnight])
    expect unjudged.status() == 409 and unjudged.text_at("error") == "no_allowance"
    allow(engineer, 2027, 19)
    expect outcome(submit(engineer, [midnight])) == "refused, 20 in 2027, 0 in 2028"
    allow(engineer, 2027, 25)
    expect outcome(submit(engineer, [midnight])) == "cleared, 20 in 2027, 0 in 2028"
  })
}

test "a plan's first move is shared by two years, unless the old one has ended" {
  on_new_years_eve(engineer => {
    morning: (Str, Celsius) = ("2028-01-01T06:00", 290)
    allow(engineer, 2027, 19)
    plan = submit(engineer, [morning])
    expect outcome(plan) == "cleared, 5 in 2027, 15 in 2028"
    expect engineer.get("/tanks/hot/plans/{plan.text_at("id")}").json_at("points.0")
      == `{"at":"2027-12-31T23:59:59.999999Z","celsius":427.50}`
    allow(engineer, 2027, 4)
    expect outcome(submit(engineer, [morning])) == "refused, 5 in 2027, 15 in 2028"

    move_clock(7h)
    expect outcome(submit(log_in("engineer"), [morning])) == "cleared, 20 in 2028"
  })
}

test "a plan's first move may be silent though a later one is reported" {
  on_new_years_eve(engineer => {
    for year in 2027..=2029 { allow(engineer, year, 39) }
    plan = submit(engineer, [("2028-01-01T00:00", 290), ("2029-01-01T00:00", 565)])
    expect outcome(plan) == "refused, 40 in 2028, 0 in 2029"
  })
}

test "a year between two moves over New Year has to fit the worst of both" {
  with_server(() => {
    engineer = set_up_tank()
    for year in 2027..=2029 { allow(engineer, year, 39) }

    // If the sensor is silent during the cooling and reports the heating, 2028 pays for both.
    plan = submit(engineer, [
      ("2027-12-31T18:00", 565),
      ("2028-01-01T00:00", 290),
      ("2028-12-31T18:00", 290),
      ("2029-01-01T00:00", 565),
    ])
    expect plan.text_at("verdict") == "refused" and ppm_at(plan, "years.1.cost_ppm") == 40
  })
}

test "a plan can't skip a year that has no allowance" {
  with_server(() => {
    engineer = set_up_tank()
    allow(engineer, 2027, 100)
    allow(engineer, 2029, 100)
    plan = submit(engineer, [("2027-12-31T00:00", 565), ("2029-01-01T00:00", 290)])
    expect plan.text_at("error") == "no_allowance" and plan.contains("2028")
  })
}

test "a plan's offsets can't move its cost to another year, or its start to today" {
  with_server(() => {
    engineer = set_up_tank()
    allow(engineer, 2027, 19)
    allow(engineer, 2028, 100)
    _ = upload(engineer, [("2027-02-28T23:45", 565)])

    still_2027 = submit_as_written(engineer, [("2028-01-01T00:30:00+01:00", 290)])
    expect outcome(still_2027) == "refused, 20 in 2027"
    in_2028 = submit_as_written(engineer, [("2027-12-31T23:30:00-01:00", 290)])
    expect outcome(in_2028) == "refused, 20 in 2027, 0 in 2028"

    expect submit_as_written(engineer, [("2027-03-01T00:50:00+01:00", 565)]).text_at("error")
      == "in_the_past"
    expect submit_as_written(engineer, [("2027-02-28T23:00:00-01:00", 565)]).status() == 201

    // The second of these is half an hour before the first.
    backward = [("2027-03-02T12:00:00Z", Celsius(565)), ("2027-03-02T12:30:00+01:00", 565)]
    expect submit_as_written(engineer, backward).status() == 400
  })
}

test "a sensor that's already in the new year has used that year's allowance" {
  with_server(() => {
    engineer = set_up_tank()
    allow(engineer, 2027, 100)
    allow(engineer, 2028, 30)
    sensor = install_sensor(engineer, "hot")

    wait(start_of(2028) - 2m - Clock.now())
    expect send(sensor, [("2027-12-31T23:57", 565), ("2028-01-01T00:01", 290)]).int_at("added") == 2

    later = log_in("engineer")
    expect submit(later, [("2027-12-31T23:59", 565)]).text_at("error") == "overlaps_history"
    plan = submit(later, [("2028-01-01T06:00", 565)])
    expect plan.text_at("verdict") == "refused" and plan.json_at("years.0.used_ppm") == "20.0000"
  })
}

// ## With the schedule

test "a plan is judged with the schedule's moves over New Year, reported or silent" {
  on_new_years_eve(engineer => {
    allow(engineer, 2027, 25)
    cooling = submit(engineer, [("2028-01-01T06:00", 290)])
    expect outcome(book(engineer, cooling)) == "cleared, 5 in 2027, 15 in 2028"
    expect reserved(engineer, 2027) == 5 and reserved(engineer, 2028) == 15

    afternoon: (Str, Celsius) = ("2028-01-01T16:00", 565)
    heating = submit(engineer, [afternoon])
    expect outcome(heating) == "cleared, 0 and 5 reserved in 2027, 20 and 15 reserved in 2028"
    expect engineer.get(path_of(heating)).json_at("points") == json.encode(curve([afternoon]))

    allow(engineer, 2028, 39)
    expect outcome(submit(engineer, [afternoon])) == "refused, 20 and 20 reserved in 2028"
    expect is_over_in(book(engineer, heating), 2028)
  })
}

test "a point that was added at a year's end is no part of a booked plan" {
  on_new_years_eve(engineer => {
    allow(engineer, 2027, 25)
    cooling = submit(engineer, [("2028-01-01T06:00", 290)])
    expect engineer.get(path_of(cooling)).int_at("points.size") == 2
    _ = book(engineer, cooling)

    holding = submit(engineer, [("2028-01-01T00:00", 565)])
    expect outcome(holding) == "cleared, 0 in 2027, 0 and 20 reserved in 2028"
    expect engineer.get(path_of(holding)).int_at("points.size") == 2
  })
}

test "a year that has ended reserves nothing, though its sensor was silent" {
  on_new_years_eve(engineer => {
    allow(engineer, 2027, 25)
    plan = submit(engineer, [("2027-12-31T22:00", 290), ("2028-01-01T00:00", 400)])
    _ = book(engineer, plan)
    expect reserved(engineer, 2027) == 25 and reserved(engineer, 2028) == 0

    set_clock("2028-01-01T00:00")
    later = log_in("engineer")
    expect reserved(later, 2027) == 0 and reserved(later, 2028) == 5
    expect outcome(schedule(later)) == "cleared, 5 in 2028"
  })
}

// ## The year that a refusal names

fn year_verdicts(plan: Reply) -> List<Text> {
  List.filled_by(plan.int_at("years.size"), at => plan.text_at("years.{at}.verdict"))
}

const cooling_over_new_year: [(Str, Celsius)] = [
  ("2027-12-31T18:00", 565),
  ("2028-01-01T06:00", 290),
]

test "a year after the first that doesn't fit may be shown as cleared, though it doesn't fit" {
  in_january(allowed: 4, (engineer, operator) => {
    allow(engineer, 2028, 19)
    plan = submit(operator, cooling_over_new_year)
    expect outcome(plan) == "refused, 5 in 2027, 15 in 2028"
    expect year_verdicts(plan) == ["refused", "cleared"] and is_over_in(book(operator, plan), 2027)

    allow(engineer, 2027, 5)
    expect is_over_in(book(operator, plan), 2028)
  })
}

test "a refusal names the first year that doesn't fit, and is shown in a way that refuses it" {
  in_january((engineer, operator) => {
    for year in [2028, 2029] { allow(engineer, year, 19) }
    points = cooling_over_new_year + [("2029-06-01T00:00", 290), ("2029-06-02T00:00", 565)]
    plan = submit(operator, points)
    expect is_over_in(book(operator, plan), 2028)
    expect outcome(plan) == "refused, 0 in 2027, 20 in 2028, 20 in 2029"
    expect year_verdicts(plan) == ["cleared", "refused", "refused"]
    expect operator.get(path_of(plan)).json_at("points") == json.encode(curve(points))

    allow(engineer, 2028, 20)
    expect is_over_in(book(operator, plan), 2029)

    allow(engineer, 2029, 20)
    expect book(operator, plan).status() == 200
    for year in [2028, 2029] { allow(engineer, year, 19) }
    expect outcome(schedule(operator)) == outcome(plan)
  })
}
