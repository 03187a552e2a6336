// What a sensor may add to its tank's history.
import tasks
import time
import server/scenarios { Reply, move_clock, wait }
import ../rainflow { Celsius }
import ../readings { Reading }
import ./steps {
  add_tank, allow, as_written, batch, crash, dip_on, in_january, install_sensor, is_conflict,
  log_in, moment, outcome, ppm_at, remove_at, send, set_clock, set_up_tank, spiked, submit,
  submit_daily, upload, used_in_2027, with_server, with_server_at,
}

with scenarios

// ## Late readings

fn is_too_late(reply: Reply, at: Str) -> Bool {
  is_conflict(reply, "too_late", naming: at)
    and reply.text_at("message").contains("engineer can import")
}

const cooled_in_january: [(Str, Celsius); 2] = [
  ("2026-12-30T18:00", 565),
  ("2027-01-02T00:00", 290),
]

test "a sensor can't move this year's cost into last year, though an engineer can" {
  with_server_at("2027-01-07T12:00", () => {
    engineer = set_up_tank()
    allow(engineer, 2027, 30)
    _ = upload(engineer, cooled_in_january)

    late: [(Str, Celsius); 2] = [("2026-12-31T18:00", 290), ("2027-01-07T11:00", 290)]
    expect is_too_late(send(install_sensor(engineer, "hot"), late), "2026-12-31T18:00:00")
    expect used_in_2027(engineer) == 20
    plan = submit(engineer, [("2027-01-08T16:00", 565)])
    expect plan.text_at("verdict") == "refused" and ppm_at(plan, "cost_ppm") == 20

    expect upload(engineer, late).int_at("added") == 2
    expect used_in_2027(engineer) == 0
  })
}

test "a sensor may go back 72 hours, and repeat a reading of any age" {
  with_server_at("2027-01-07T11:50", () => {
    engineer = set_up_tank()
    _ = upload(engineer, cooled_in_january)
    sensor = install_sensor(engineer, "hot")

    if each(false, true) { _ = send(sensor, [("2027-01-07T11:00", 290)]) }
    set_clock("2027-01-07T12:00")
    expect send(sensor, [("2027-01-04T12:00", 290)]).body == `{"added":1,"ignored":0}`
    too_old = as_written("readings", [("2027-01-04T11:59:59Z", 290)])
    expect is_too_late(sensor.post("/readings", too_old), "2027-01-04T11:59:59")
    expect send(sensor, [("2026-12-30T18:00", 565)]).body == `{"added":0,"ignored":1}`
  })
}

test "a tank with no reading that's 72 hours old has only the 72 hours" {
  with_server_at("2027-01-07T11:50", () => {
    engineer = set_up_tank()
    _ = upload(engineer, [("2027-01-07T11:00", 565)])
    sensor = install_sensor(engineer, "hot")
    set_clock("2027-01-07T12:00")
    if each(false, true) {
      expect is_too_late(send(sensor, [("2027-01-04T11:59", 290)]), "2027-01-04T11:59:00")
    } else {
      expect send(sensor, [("2027-01-04T12:00", 290)]).int_at("added") == 1
    }
  })
}

test "a sensor catches up after an outage, unless its tank has no readings" {
  with_server_at("2027-01-07T12:00", () => {
    engineer = set_up_tank()
    _ = upload(engineer, [("2026-12-20T00:00", 565)])
    sensor = install_sensor(engineer, "hot")
    backlog: [(Str, Celsius); 2] = [("2027-01-07T11:00", 290), ("2026-12-21T00:00", 400)]
    expect send(sensor, backlog).int_at("added") == 2
    expect send(sensor, [("2026-12-23T00:00", 400)]).int_at("added") == 1
    expect is_too_late(send(sensor, [("2026-12-22T00:00", 400)]), "2026-12-22T00:00:00")

    add_tank(engineer, "cold", life_table: none)
    expect is_too_late(send(install_sensor(engineer, "cold"), backlog), "2026-12-21T00:00:00")
  })
}

test "a sensor's backlog may follow a fresh reading, oldest batch first" {
  in_january(read_at: "2026-12-31T00:00", allowed: 130, (engineer, _) => {
    sensor = install_sensor(engineer, "hot")
    expect send(sensor, [("2027-01-07T11:00", 565)]).int_at("added") == 1
    for day in 1..=3 {
      expect sensor.post("/readings", batch(dip_on(day, 290))).body == `{"added":2,"ignored":0}`
    }

    expect used_in_2027(engineer) == 120
    expect outcome(submit_daily(engineer, 8)) == "refused, 40 in 2027"
    expect is_too_late(send(sensor, [("2027-01-02T10:00", 400)]), "2027-01-02T10:00:00")
    expect send(sensor, [("2027-01-04T00:00", 565)]).int_at("added") == 1
  })
}

test "a backlog is too late once the fresh reading is 72 hours old" {
  in_january(read_at: "2026-12-31T00:00", (engineer, _) => {
    sensor = install_sensor(engineer, "hot")
    _ = upload(engineer, [("2027-01-07T11:00", 565)])
    set_clock("2027-01-10T10:59")
    expect send(sensor, [("2027-01-01T04:00", 290)]).body == `{"added":1,"ignored":0}`

    set_clock("2027-01-10T11:00")
    afternoon: (Str, Celsius) = ("2027-01-01T16:00", 565)
    expect is_too_late(send(sensor, [afternoon]), "2027-01-01T16:00:00")
    expect upload(log_in("engineer"), [afternoon]).int_at("added") == 1
  })
}

// ## Removed readings

test "a sensor can't put back a removed reading, though an engineer can" {
  with_server_at("2027-01-07T12:00", () => {
    engineer = set_up_tank()
    sensor = install_sensor(engineer, "hot")
    expect send(sensor, spiked).int_at("added") == 3 and used_in_2027(engineer) == 500
    removed = remove_at(engineer, "2027-01-07T01:01")
    expect used_in_2027(engineer) == 0

    crash()
    expect send(sensor, spiked).body == `{"added":0,"ignored":3}` and used_in_2027(engineer) == 0
    expect engineer.post("/tanks/hot/readings", removed.body).int_at("added") == 1
    expect used_in_2027(engineer) == 500

    // It's still ignored once the engineer has corrected it, but another temperature isn't.
    expect remove_at(engineer, "2027-01-07T01:01").int_at("readings.size") == 1
    expect upload(engineer, [("2027-01-07T01:01", 564)]).int_at("added") == 1
    expect send(sensor, spiked + [("2027-01-07T01:03", 565)]).body == `{"added":1,"ignored":3}`
    expect engineer.get("/tanks/hot/readings/2027-01-07").json_at("readings.1.celsius") == "564.00"
    clash = send(sensor, [("2027-01-07T01:01", 1)])
    expect clash.status() == 409 and clash.text_at("error") == "disagreement"
  })
}

test "each reading that was removed from a tank is ignored there, however old, and only there" {
  with_server(() => {
    engineer = set_up_tank()
    at = "2027-02-28T06:00"
    for false_one in [Celsius(0), 1] {
      _ = upload(engineer, [(at, false_one)])
      _ = remove_at(engineer, at)
    }

    add_tank(engineer, "hot-2", life_table: none)
    expect send(install_sensor(engineer, "hot-2"), [(at, 0)]).int_at("added") == 1
    sensor = install_sensor(engineer, "hot")
    expect send(sensor, [(at, 0), (at, 565), (at, 1)]).body == `{"added":1,"ignored":2}`
    wait(30 * 24h)
    expect send(sensor, [(at, 0), (at, 1)]).body == `{"added":0,"ignored":2}`
  })
}

// ## Races and faults

const day_in_pieces: [(Str, Celsius); 3] = [
  ("2027-02-28T06:00", 290),
  ("2027-02-28T12:00", 565),
  ("2027-02-28T18:00", 400),
]

test "pieces of one day that arrive together are all kept, and a repeat is added once" {
  with_server(() => {
    engineer = set_up_tank()
    sensor = install_sensor(engineer, "hot")
    added = simulate(
      only: [],
      () => tasks.map_index(4, at => send(sensor, [day_in_pieces[at % 3]]).int_at("added")),
    )
    expect added.sum() == 3
    expect engineer.get("/tanks/hot/years/2027").json_at("used_ppm") == "25.0000"
  })
}

test "a removal that races two tanks' sensors on one day takes only its own reading" {
  with_server(() => {
    engineer = set_up_tank()
    add_tank(engineer, "hot-2")
    sensors = [install_sensor(engineer, "hot"), install_sensor(engineer, "hot-2")]
    for sensor in sensors { _ = send(sensor, day_in_pieces[..2]) }

    changed = simulate(only: [], () => tasks.map_index(3, at => {
      if at == 2 {
        return remove_at(engineer, "2027-02-28T12:00").int_at("readings.size")
      }

      send(sensors[at], [day_in_pieces[2]]).int_at("added")
    }))

    expect changed == [1, 1, 1]
    expect engineer.get("/tanks/hot/years/2027").json_at("used_ppm") == "5.0000"
    expect engineer.get("/tanks/hot-2/years/2027").json_at("used_ppm") == "25.0000"
  })
}

test "a removal that races a resent batch is final, whichever comes first" {
  with_server_at("2027-01-07T12:00", () => {
    engineer = set_up_tank()
    sensor = install_sensor(engineer, "hot")
    _ = send(sensor, spiked)
    changed = simulate(only: [], () => tasks.map_index(3, at => {
      if at == 1 {
        return remove_at(engineer, "2027-01-07T01:01").int_at("readings.size")
      }

      send(sensor, spiked).int_at("added")
    }))

    expect changed == [0, 1, 0] and used_in_2027(engineer) == 0
  })
}

test "whatever fails, an acknowledged reading is kept, and sending it again charges nothing more" {
  set_time_limit(5m)
  with_server(() => {
    engineer = set_up_tank()
    sensor = install_sensor(engineer, "hot")
    replies = simulate(() => tasks.map_index(3, piece => send(sensor, [day_in_pieces[piece]])))
    for piece, reply in replies {
      again = send(sensor, [day_in_pieces[piece]])
      expect again.status() == 200
      if reply.end is :status(200) { expect again.int_at("added") == 0 }
    }

    expect engineer.get("/tanks/hot/years/2027").json_at("used_ppm") == "25.0000"
  })
}

// ## Against a plain set of readings

// At noon on 2027-01-07, the first three of these are over 72 hours old.
const past_times: [Str; 6] = [
  "2026-12-21T00:00",
  "2026-12-31T18:00",
  "2027-01-04T11:00",
  "2027-01-04T13:00",
  "2027-01-05T13:00",
  "2027-01-07T11:00",
]

type PastTime = Int where 0 <= it < 6

data Sample { at: PastTime, is_hot: Bool }
type Samples = List<Sample> where it.size <= 3

fn Sample.reading(self) -> Reading {
  Reading { at: moment(past_times[@at]), celsius: if @is_hot { 565 } else { 290 } }
}

type Event =
  | from_sensor(Samples, resends_removed: Bool)
  | from_engineer(Samples)
  | remove(PastTime)
  | day_passes
  | restart

// Checks the reply to a batch of `size` readings, which should all be ignored but those in `new`.
// Those are then `kept`, unless the batch had to be refused.
fn check_receipt(reply: Reply, size: Int, new: [Reading], is_late: Bool, edit kept: Set<Reading>) {
  all = kept.keys() + new
  clashes = all.any(a => all.any(b => a.at == b.at and a.celsius != b.celsius))
  if is_late or clashes {
    expect reply.status() == 409
    code = reply.text_at("error")
    expect (is_late and code == "too_late") or (clashes and code == "disagreement")
    return
  }

  added = Set.of(new).size
  expect reply.int_at("added") == added and reply.int_at("ignored") == size - added
  kept.extend(new)
}

test "a history gains just what its sensor may add, and what an engineer imports" (
  events: [Event; 20],
) {
  set_time_limit(120s)
  with_server_at("2027-01-07T12:00", () => {
    var engineer = set_up_tank(), now = moment("2027-01-07T12:00")
    var kept = Set<Reading>(), removed = List<Reading>()
    sensor = install_sensor(engineer, "hot")
    for event in events {
      match event {
        :from_sensor(samples, resends_removed) => {
          var sent = samples.map(sample => sample.reading())
          if resends_removed { sent += removed }
          new = sent.filter(reading => not kept.has(reading) and not removed.has(reading))
          old_ones = kept.keys().filter(had => now - had.at >= 72h)
          is_late = new.any(reading => {
            catches_up = not old_ones.is_empty() and old_ones.all(had => had.at < reading.at)
            now - reading.at > 72h and not catches_up
          })

          check_receipt(sensor.post("/readings", batch(sent)), sent.size, new, is_late, edit kept)
        }
        :from_engineer(samples) => {
          sent = samples.map(sample => sample.reading())
          new = sent.filter(reading => not kept.has(reading))
          reply = engineer.post("/tanks/hot/readings", batch(sent))
          check_receipt(reply, sent.size, new, false, edit kept)
        }
        :remove(at) => {
          taken = kept.keys().filter(reading => reading.at == moment(past_times[at]))
          expect remove_at(engineer, past_times[at]).body == batch(taken)
          kept.retain(reading => not taken.has(reading))
          removed += taken
        }
        :day_passes => {
          move_clock(24h)
          now += 24h
          engineer = log_in("engineer")
        }
        :restart => crash()
      }
    }

    for at in past_times {
      on_that_day = kept.keys().filter(reading => time.date(reading.at) == time.date(moment(at)))
      expect engineer.get("/tanks/hot/readings/{at[..10]}").body
        == batch(on_that_day.sorted_by(reading => reading.at))
    }
  })
}
