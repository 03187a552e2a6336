// Booking and withdrawing plans, and the schedule that they make.
import tasks
import server/scenarios { move_clock, wait }
import ../life { Ppm }
import ./steps {
  add_tank, allow, book, check_listed, crash, degrees_at, empty_schedule, hire, id_of, in_january,
  install_sensor, is_conflict, is_over_in, log_in, outcome, path_of, ppm_at, remove_at, reserved,
  schedule, send, set_clock, set_up_tank, submit, submit_as_written, submit_daily, upload,
  used_in_2027, with_server, with_two_days_booked, withdraw,
}

with scenarios

// ## Booking and withdrawing

test "plans are booked until the allowance is taken, and booking one again changes nothing" {
  in_january((_, operator) => {
    daily = [8, 9, 10].map(day => submit_daily(operator, day))
    expect daily.all(plan => outcome(plan) == "cleared, 40 in 2027")
    expect schedule(operator).body == empty_schedule

    manager = hire(:manager)
    expect book(manager, daily[0]).status() == 403
    check_listed(book(operator, daily[0]), [(daily[0], 40)])
    both = book(operator, daily[1])
    expect outcome(both) == "cleared, 80 in 2027"
    check_listed(both, [(daily[0], 40), (daily[1], 40)])

    expect is_over_in(book(operator, daily[2]), 2027)
    expect outcome(operator.get(path_of(daily[2]))) == "cleared, 40 in 2027"
    expect book(operator, daily[0]).body == both.body and schedule(manager).body == both.body

    year = manager.get("/tanks/hot/years/2027")
    expect ppm_at(year, "used_ppm") == 0 and ppm_at(year, "reserved_ppm") == 80
    expect ppm_at(year, "remaining_ppm") == 100 and year.json_at("costliest_days") == "[]"
  })
}

test "a booking gets the 409s that submitting would, and 404 for another tank's plan" {
  in_january((engineer, operator) => {
    (first, twin) = (submit_daily(operator, 9), submit_daily(operator, 9))
    (today, tomorrow) = (submit(operator, [("2027-01-07T11:30", 565)]), submit_daily(operator, 8))
    add_tank(engineer, "hot-2", life_table: none)
    for path in ["hot/plans/nothing", "hot-2/plans/{first.text_at("id")}", "cold/plans/nothing"] {
      expect operator.put("/tanks/{path}/booking", `{}`).status() == 404
      expect operator.delete("/tanks/{path}/booking").status() == 404
    }

    expect book(operator, first).status() == 200
    expect is_conflict(book(operator, twin), "overlaps_booking")
    expect operator.get("/tanks/hot-2/schedule").body == empty_schedule
    expect operator.get("/tanks/cold/schedule").status() == 404

    _ = upload(engineer, [("2027-01-07T11:30", 565)])
    expect is_conflict(book(operator, today), "overlaps_history")
    move_clock(36h)
    expect is_conflict(book(log_in("operator"), tomorrow), "in_the_past")
  })
}

test "a plan shows the latest change to its booking, and a repeat is no change" {
  in_january((_, operator) => {
    (second, plan) = (hire(:operator, "second"), submit_daily(operator, 8))
    expect plan.json_at("booking") == "null"
    expect withdraw(second, plan).status() == 204
    expect operator.get(path_of(plan)).json_at("booking") == "null"

    _ = book(operator, plan)
    booked = operator.get(path_of(plan))
    expect booked.text_at("booking.status") == "booked"
    expect booked.text_at("booking.by") == plan.text_at("submitted_by")
    wait(1m)
    expect book(second, plan).status() == 200 and withdraw(hire(:manager), plan).status() == 403
    expect operator.get(path_of(plan)).body == booked.body

    for client in [second, operator] {
      expect withdraw(client, plan).status() == 204
      shown = operator.get("/tanks/hot/plans")
      expect shown.text_at("plans.0.booking.status") == "withdrawn"
      expect shown.text_at("plans.0.booking.by") == id_of(operator, "second")
      expect shown.text_at("plans.0.booking.at").starts_with("2027-01-07T12:01")
      wait(1m)
    }

    expect schedule(operator).body == empty_schedule
    check_listed(book(second, plan), [(plan, 40)])
  })
}

test "a booking outlasts a new table, a lower allowance, a disabled account and a restart" {
  in_january((engineer, operator) => {
    plan = submit_daily(operator, 8)
    _ = book(operator, plan)
    _ = engineer.put("/tanks/hot/table", `{"bands":[],"beyond_ppm":70}`)
    allow(engineer, 2027, 69)
    expect log_in("admin").delete("/staff/{plan.text_at("submitted_by")}").status() == 204
    expect withdraw(operator, plan).status() == 401
    crash()

    again = book(engineer, plan)
    check_listed(again, [(plan, 70)])
    expect outcome(again) == "refused, 70 in 2027" and schedule(engineer).body == again.body
    expect outcome(engineer.get(path_of(plan))) == "cleared, 40 in 2027"
  })
}

// ## A new plan amid the booked ones

test "a new plan has to fit with the booked ones, until one of those is withdrawn" {
  with_two_days_booked((_, operator, daily) => {
    afresh = submit_daily(operator, 10)
    expect outcome(afresh) == "refused, 40 and 80 reserved in 2027"
    expect ppm_at(afresh, "cost_ppm") == 40

    expect withdraw(hire(:operator, "second"), daily[0]).status() == 204
    expect reserved(operator, 2027) == 40
    expect book(operator, afresh).status() == 200
    expect outcome(operator.get(path_of(afresh))) == "refused, 40 and 80 reserved in 2027"

    crash()
    check_listed(schedule(operator), [(daily[1], 40), (afresh, 40)])
    expect is_conflict(book(operator, daily[0]), "over_allowance")
  })
}

test "a new plan may not share a moment with a booked one" {
  with_two_days_booked((_, operator, _) => {
    for at in ["2027-01-08T04:00", "2027-01-08T10:00", "2027-01-08T16:00"] {
      expect is_conflict(submit(operator, [(at, 565)]), "overlaps_booking")
    }

    around = submit(operator, [("2027-01-08T20:00", 565), ("2027-01-09T20:00", 565)])
    expect is_conflict(around, "overlaps_booking")
    just_after = submit_as_written(operator, [("2027-01-08T16:00:01Z", 565)])
    expect outcome(just_after) == "cleared, 0 and 80 reserved in 2027"

    // The cycles that the booked plans close aren't its own.
    expect not just_after.contains("largest_cycle_closed")
    dip = submit(operator, [("2027-01-08T20:00", 500), ("2027-01-08T21:00", 565)])
    expect degrees_at(dip, "largest_cycle_closed") == 65
  })
}

test "a plan that costs nothing is refused if it makes a later one too dear" {
  in_january(reading: 400, allowed: 19, (engineer, operator) => {
    later = submit(operator, [("2027-01-10T12:00", 600)])
    check_listed(book(operator, later), [(later, 5)])
    earlier = submit(operator, [("2027-01-09T12:00", 350)])
    expect outcome(earlier) == "refused, 0 and 20 reserved in 2027"
    expect is_conflict(book(operator, earlier), "over_allowance")

    allow(engineer, 2027, 25)
    both = book(operator, earlier)
    expect outcome(both) == "cleared, 20 in 2027"
    check_listed(both, [(earlier, 0), (later, 20)])
  })
}

// ## As readings come in

test "a silent sensor frees nothing, and readings move life from reserved to used" {
  with_two_days_booked((engineer, _, daily) => {
    sensor = install_sensor(engineer, "hot")
    set_clock("2027-01-09T10:00")
    operator = log_in("operator")
    expect reserved(operator, 2027) == 80
    expect submit_daily(operator, 10).text_at("verdict") == "refused"

    _ = send(sensor, [("2027-01-08T04:00", 290), ("2027-01-08T10:00", 427.50)])
    expect used_in_2027(operator) == 25 and reserved(operator, 2027) == 55
    check_listed(schedule(operator), [(daily[0], 15), (daily[1], 40)])

    _ = send(sensor, [("2027-01-08T16:00", 565)])
    expect used_in_2027(operator) == 40 and reserved(operator, 2027) == 40
    check_listed(schedule(operator), [(daily[1], 40)])
    expect operator.get(path_of(daily[0])).text_at("booking.status") == "booked"

    // Without that reading, its point is in the schedule again.
    _ = remove_at(log_in("engineer"), "2027-01-08T16:00")
    check_listed(schedule(operator), [(daily[0], 15), (daily[1], 40)])
  })
}

test "a tank that runs late loses its reservation, so the year can end up overbooked" {
  in_january(allowed: 40, (engineer, operator) => {
    today = submit(operator, [("2027-01-07T12:00", 290), ("2027-01-07T23:00", 565)])
    expect book(operator, today).status() == 200 and reserved(operator, 2027) == 40

    _ = upload(engineer, [("2027-01-07T12:00", 565)])
    expect reserved(operator, 2027) == 0
    expect book(operator, submit_daily(operator, 9)).status() == 200

    _ = upload(engineer, [("2027-01-07T12:04", 290)])
    expect used_in_2027(operator) == 20 and reserved(operator, 2027) == 60
    expect schedule(operator).text_at("verdict") == "refused"
  })
}

test "while a schedule doesn't fit, even a plan that costs nothing is refused" {
  with_two_days_booked((engineer, _, daily) => {
    sensor = install_sensor(engineer, "hot")
    set_clock("2027-01-08T05:00")
    operator = log_in("operator")
    _ = send(sensor, [("2027-01-08T04:00", 260)])
    expect used_in_2027(operator) == 250 and reserved(operator, 2027) == 290
    expect schedule(operator).text_at("verdict") == "refused"
    check_listed(schedule(operator), [(daily[0], 250), (daily[1], 40)])
    expect outcome(submit(operator, [("2027-01-10T12:00", 565)]))
      == "refused, 0 and 290 reserved in 2027"

    // The 8th has only one point left in the schedule, but keeps its whole span.
    expect is_conflict(submit(operator, [("2027-01-08T10:00", 260)]), "overlaps_booking")

    for plan in daily[..2] { expect withdraw(operator, plan).status() == 204 }
    expect schedule(operator).body == empty_schedule
    expect outcome(submit(operator, [("2027-01-10T12:00", 260)])) == "warned, 0 in 2027"
    expect is_conflict(book(operator, daily[0]), "overlaps_history")
  })
}

test "a schedule that has come to run through a year with no allowance gets no verdict" {
  with_server(() => {
    engineer = set_up_tank()
    allow(engineer, 2028, 100)
    plan = submit(engineer, [("2028-01-01T00:00", 290)])
    expect outcome(book(engineer, plan)) == "cleared, 0 in 2028"

    _ = upload(engineer, [("2027-03-01T09:00", 565)])
    expect is_conflict(schedule(engineer), "no_allowance")
    expect reserved(engineer, 2027) == 20 and reserved(engineer, 2028) == 0
    again = book(engineer, plan)
    check_listed(again, [(plan, 20)])
    expect again.json_at("verdict") == "null" and again.json_at("years") == "[]"
    expect withdraw(engineer, plan).status() == 204 and schedule(engineer).body == empty_schedule
  })
}

// ## Races and faults

test "of two plans that are booked at once and don't fit together, just one is accepted" {
  in_january(allowed: 50, (_, operator) => {
    operators = [operator, hire(:operator, "second")]
    daily = [8, 9].map(day => submit_daily(operator, day))
    replies = simulate(only: [], () => tasks.map_index(2, at => book(operators[at], daily[at])))
    expect replies.count(reply => reply.status() == 200) == 1
    expect replies.count(reply => is_conflict(reply, "over_allowance")) == 1
    expect reserved(operator, 2027) == 40
  })
}

test "whatever fails, an acknowledged booking is kept, and no more is booked than fits" {
  set_time_limit(5m)
  in_january((_, operator) => {
    daily = [8, 9, 10].map(day => submit_daily(operator, day))
    replies = simulate(() => tasks.map_index(3, at => book(operator, daily[at])))
    are_booked = daily.map(plan => operator.get(path_of(plan)).json_at("booking") != "null")
    for at, reply in replies {
      if reply.end is :status(200) { expect are_booked[at] }
    }

    count = are_booked.count(is_booked => is_booked)
    expect count <= 2 and reserved(operator, 2027) == Ppm(40 * count)
  })
}
