// Revising a booked plan.
import tasks
import server/scenarios { Reply, TestClient, wait }
import ../readings { Reading }
import ./steps {
  add_tank, allow, book, check_listed, crash, curve, dip_on, empty_schedule, hire, id_of,
  in_january, install_sensor, is_conflict, log_in, outcome, path_of, plan_body, ppm_at,
  readme_table, reserved, schedule, send, set_clock, submit, submit_daily, used_in_2027,
  with_two_days_booked, withdraw,
}

with scenarios

fn revise(client: TestClient, old_plan: Reply, points: List<Reading>) -> Reply {
  client.post("/tanks/hot/plans", plan_body(points, replaces: old_plan.text_at("id")))
}

fn booking_of(staff: TestClient, plan: Reply) -> Text {
  staff.get(path_of(plan)).json_at("booking")
}

// The revision is booked, and the old plan was withdrawn by the same person at the same time.
fn check_replaced(staff: TestClient, old_plan: Reply, revision: Reply) {
  expect staff.get(path_of(revision)).text_at("booking.status") == "booked"
  expect booking_of(staff, old_plan) == booking_of(staff, revision).replace("booked", "withdrawn")
}

// The call gets that 409, and changes no plan's booking.
fn check_turned_down(staff: TestClient, code: Str, naming: Str = "", call: fn() -> Reply) {
  listed = staff.get("/tanks/hot/plans").json_at("plans")
  expect is_conflict(call(), code, naming)
  expect staff.get("/tanks/hot/plans").json_at("plans") == listed
}

// ## Submitting and booking a revision

test "a revision is judged without the old plan, and submitting it changes no booking" {
  with_two_days_booked((_, operator, daily) => {
    expect is_conflict(submit_daily(operator, 8, low: 400), "overlaps_booking")
    mild = revise(operator, daily[0], dip_on(8, 400))
    expect mild.status() == 201 and outcome(mild) == "cleared, 10 and 40 reserved in 2027"
    expect ppm_at(mild, "cost_ppm") == 10 and mild.json_at("booking") == "null"
    expect reserved(operator, 2027) == 80
    check_listed(schedule(operator), [(daily[0], 40), (daily[1], 40)])

    (old_id, listed) = (daily[0].text_at("id"), operator.get("/tanks/hot/plans"))
    expect mild.text_at("replaces") == old_id and daily[0].json_at("replaces") == "null"
    expect operator.get(path_of(mild)).text_at("replaces") == old_id
    expect operator.get(path_of(daily[0])).json_at("replaces") == "null"
    expect listed.text_at("plans.0.replaces") == old_id
    expect listed.json_at("plans.1.replaces") == "null"
  })
}

test "a revision has to replace one of its tank's booked plans, and overlap no other" {
  with_two_days_booked((engineer, operator, daily) => {
    add_tank(engineer, "hot-2", readme_table)
    allow(engineer, 2027, 100, tank: "hot-2")
    ordinary = `{"points":[{"at":"2027-01-08T04:00:00Z","celsius":290}],"replaces":null}`
    foreign_id = operator.post("/tanks/hot-2/plans", ordinary).text_at("id")
    expect operator.put("/tanks/hot-2/plans/{foreign_id}/booking", `{}`).status() == 200

    on_the_9th = revise(operator, daily[0], curve([("2027-01-09T04:00", 565)]))
    expect is_conflict(on_the_9th, "overlaps_booking")
    mild = dip_on(10, 400)
    for id in [foreign_id, "nothing", "", "\0", "x".repeat(100_000)] {
      expect operator.post("/tanks/hot/plans", plan_body(mild, replaces: id)).status() == 404
    }

    _ = withdraw(operator, daily[1])
    for plan in daily[1..] {
      expect is_conflict(revise(operator, plan, mild), "not_booked")
    }

    expect operator.get("/tanks/hot/plans").int_at("plans.size") == 3
  })
}

test "booking a revision withdraws the old plan, and withdrawing it doesn't bring that back" {
  with_two_days_booked((_, operator, daily) => {
    (second, mild) = (hire(:operator, "second"), revise(operator, daily[0], dip_on(8, 400)))
    wait(1m)
    booked = book(second, mild)
    expect outcome(booked) == "cleared, 50 in 2027"
    check_listed(booked, [(mild, 10), (daily[1], 40)])
    check_replaced(operator, daily[0], mild)
    expect operator.get(path_of(daily[0])).text_at("booking.by") == id_of(operator, "second")
    expect book(operator, mild).body == booked.body and reserved(operator, 2027) == 50
    check_replaced(operator, daily[0], mild)

    expect withdraw(operator, mild).status() == 204 and reserved(operator, 2027) == 40
    expect operator.get(path_of(daily[0])).text_at("booking.status") == "withdrawn"
    check_turned_down(operator, "not_booked", () => book(operator, mild))

    expect book(operator, daily[0]).status() == 200
    crash()
    expect book(operator, mild).status() == 200 and reserved(operator, 2027) == 50
    check_replaced(operator, daily[0], mild)
  })
}

test "the rest of a plan that's under way can be revised" {
  with_two_days_booked((engineer, _, daily) => {
    sensor = install_sensor(engineer, "hot")
    set_clock("2027-01-08T05:00")
    operator = log_in("operator")
    too_late = revise(operator, daily[0], dip_on(8, 400))
    _ = send(sensor, [("2027-01-08T04:00", 290)])
    check_turned_down(operator, "overlaps_history", () => book(operator, too_late))

    rest = revise(operator, daily[0], curve([("2027-01-08T18:00", 565)]))
    expect outcome(rest) == "cleared, 20 and 40 reserved in 2027"
    expect ppm_at(rest, "years.0.used_ppm") == 20
    check_listed(book(operator, rest), [(rest, 20), (daily[1], 40)])
    expect used_in_2027(operator) == 20 and reserved(operator, 2027) == 60
  })
}

// ## Whether it fits

test "a revision for another day takes over the old plan's share of a full allowance" {
  with_two_days_booked((engineer, operator, daily) => {
    allow(engineer, 2027, 80)
    moved = revise(operator, daily[0], dip_on(10, 290))
    expect outcome(moved) == "warned, 40 and 40 reserved in 2027"
    check_listed(book(operator, moved), [(daily[1], 40), (moved, 40)])
  })
}

test "a dearer revision has to fit, or the old plan stays booked" {
  with_two_days_booked((engineer, operator, daily) => {
    evening = curve([("2027-01-09T20:00", 400), ("2027-01-09T23:00", 565)])
    longer = revise(operator, daily[1], dip_on(9, 290) + evening)
    expect outcome(longer) == "warned, 50 and 40 reserved in 2027"

    allow(engineer, 2027, 89)
    check_turned_down(operator, "over_allowance", () => book(operator, longer))
    expect reserved(operator, 2027) == 80
    allow(engineer, 2027, 90)
    expect book(operator, longer).status() == 200 and reserved(operator, 2027) == 90
  })
}

test "a revision that costs no more is refused if it makes a later plan too dear" {
  in_january(reading: 400, allowed: 19, (_, operator) => {
    steady = submit(operator, [("2027-01-09T12:00", 400)])
    later = submit(operator, [("2027-01-10T12:00", 600)])
    _ = book(operator, steady)
    check_listed(book(operator, later), [(steady, 0), (later, 5)])

    cooler = revise(operator, steady, curve([("2027-01-09T12:00", 350)]))
    expect outcome(cooler) == "refused, 0 and 20 reserved in 2027"
    check_turned_down(operator, "over_allowance", () => book(operator, cooler))
  })
}

test "a revision that costs no more is refused if it moves its cost to a year with no room" {
  with_two_days_booked((engineer, operator, daily) => {
    allow(engineer, 2028, 39)
    next_year = curve([("2028-01-09T04:00", 290), ("2028-01-09T16:00", 565)])
    put_off = revise(operator, daily[1], next_year)
    expect outcome(put_off) == "refused, 0 and 40 reserved in 2027, 40 in 2028"
    check_turned_down(operator, "over_allowance", () => book(operator, put_off))
  })
}

test "while a schedule doesn't fit, a cheaper revision is booked only if that makes it fit" {
  with_two_days_booked((engineer, operator, daily) => {
    allow(engineer, 2027, 49)
    mild = revise(operator, daily[0], dip_on(8, 400))
    expect outcome(mild) == "refused, 10 and 40 reserved in 2027"
    check_turned_down(operator, "over_allowance", () => book(operator, mild))

    allow(engineer, 2027, 50)
    expect outcome(schedule(operator)) == "refused, 80 in 2027"
    expect outcome(book(operator, mild)) == "warned, 50 in 2027"
  })
}

// ## Replaced plans

test "a revision can be revised, and a repeated booking of it changes nothing" {
  with_two_days_booked((_, operator, daily) => {
    first = revise(operator, daily[0], dip_on(10, 400))
    _ = book(operator, first)
    (back, onward) =
      (revise(operator, first, dip_on(8, 400)), revise(operator, first, dip_on(11, 400)))

    newcomer = submit_daily(operator, 8)
    expect book(operator, newcomer).status() == 200
    check_listed(book(operator, first), [(newcomer, 40), (daily[1], 40), (first, 10)])
    check_turned_down(operator, "overlaps_booking", () => book(operator, back))
    check_listed(book(operator, onward), [(newcomer, 40), (daily[1], 40), (onward, 10)])
    check_replaced(operator, first, onward)

    // The first plan now overlaps another too, and the plan that `first` replaces isn't booked.
    onward_id = onward.text_at("id")
    for plan in [daily[0], first] {
      check_turned_down(operator, "replaced", naming: onward_id, () => withdraw(operator, plan))
      check_turned_down(operator, "replaced", naming: onward_id, () => book(operator, plan))
    }
  })
}

test "a plan can be neither booked nor withdrawn just while it's replaced" {
  in_january((_, operator) => {
    eighth = submit_daily(operator, 8)
    _ = book(operator, eighth)
    ninth = revise(operator, eighth, dip_on(9, 400))
    _ = book(operator, ninth)
    ninth_id = ninth.text_at("id")
    check_turned_down(operator, "replaced", naming: ninth_id, () => withdraw(operator, eighth))
    check_turned_down(operator, "replaced", naming: ninth_id, () => book(operator, eighth))
    expect reserved(operator, 2027) == 10
    expect is_conflict(revise(operator, eighth, dip_on(10, 400)), "not_booked")

    tenth = revise(operator, ninth, dip_on(10, 400))
    _ = book(operator, tenth)
    crash()
    (manager, tenth_id) = (hire(:manager), tenth.text_at("id"))
    for plan in [eighth, ninth] {
      check_turned_down(operator, "replaced", naming: tenth_id, () => withdraw(operator, plan))
      check_turned_down(operator, "replaced", naming: tenth_id, () => book(operator, plan))
      expect book(manager, plan).status() == 403 and withdraw(manager, plan).status() == 403
    }

    expect withdraw(operator, tenth).status() == 204 and withdraw(operator, eighth).status() == 204
    expect book(operator, eighth).status() == 200 and reserved(operator, 2027) == 40

    // Another revision of the same plan doesn't replace this one.
    mild = [11, 12].map(day => revise(operator, eighth, dip_on(day, 400)))
    expect book(operator, mild[0]).status() == 200
    check_turned_down(operator, "not_booked", () => book(operator, mild[1]))
    expect withdraw(operator, mild[1]).status() == 204 and reserved(operator, 2027) == 10
  })
}

// ## Races and faults

test "a call that races a revision's booking comes wholly before it, or is told of it" {
  in_january((_, operator) => {
    is_withdrawal = each(false, true)
    plan = submit_daily(operator, 8)
    _ = book(operator, plan)
    moved = revise(operator, plan, dip_on(9, 400))
    replies = simulate(only: [], () => tasks.map_index(2, at => {
      if at == 0 { return book(operator, moved) }
      if is_withdrawal { withdraw(operator, plan) } else { book(operator, plan) }
    }))

    if replies[1].status() == 204 {
      expect is_conflict(replies[0], "not_booked") and schedule(operator).body == empty_schedule
      return
    }

    if not is_conflict(replies[1], "replaced", naming: moved.text_at("id")) {
      check_listed(replies[1], [(plan, 40)])
    }

    check_listed(schedule(operator), [(moved, 10)])
  })
}

test "of two revisions of one plan that are booked at once, just one is accepted" {
  with_two_days_booked((_, operator, daily) => {
    operators = [operator, hire(:operator, "second")]
    mild = [10, 11].map(day => revise(operator, daily[0], dip_on(day, 400)))
    replies = simulate(only: [], () => tasks.map_index(2, at => book(operators[at], mild[at])))
    expect replies.count(reply => reply.status() == 200) == 1
    expect replies.count(reply => is_conflict(reply, "not_booked")) == 1
    expect reserved(operator, 2027) == 50
  })
}

test "whatever fails, booking a revision makes both changes or neither" {
  set_time_limit(5m)
  with_two_days_booked((_, operator, daily) => {
    as_it_was = booking_of(operator, daily[0])
    mild = [10, 11].map(day => revise(operator, daily[0], dip_on(day, 400)))
    replies = simulate(() => tasks.map_index(2, at => book(operator, mild[at])))
    for at, reply in replies {
      if reply.end is :status(200) { check_replaced(operator, daily[0], mild[at]) }
    }

    if mild.first_where(plan => booking_of(operator, plan) != "null") is some(accepted) {
      check_replaced(operator, daily[0], accepted)
      check_listed(schedule(operator), [(daily[1], 40), (accepted, 10)])
    } else {
      expect booking_of(operator, daily[0]) == as_it_was and reserved(operator, 2027) == 80
    }
  })
}
