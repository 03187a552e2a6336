// Sends the built server a noisy reading for each second of a year, and asks for that year's
// report.
import json { Json }
import random
import settings
import time
import web
import ./driver { check, Degrees, log_in, Point, start, stop }

type Ppm = Decimal(4)

data DayCost is Json { used_ppm: Ppm }
data Report is Json { used_ppm: Ppm, costliest_days: List<DayCost> }
data Closed is Json { swing: Degrees, cycles: Int }
data Open is Json { from: Degrees, to: Degrees }
data Cycles is Json { closed: List<Closed>, open: List<Open> }

const life_table = `
  {"beyond_ppm":500,"bands":[
    {"up_to":50,"life_ppm":0},{"up_to":200,"life_ppm":10},{"up_to":300,"life_ppm":40}]}
  `

fn half_cycle(swing: Degrees) -> Ppm {
  if swing <= 50 { 0 } else if swing <= 200 { 5 } else if swing <= 300 { 20 } else { 250 }
}

// `hundredths` draws a temperature.
fn check_year(api: web.Client, tank: Str, hundredths: fn(edit random.Rng) -> Int) {
  check(api, "POST", "/tanks", json.object().put("name", tank).finish(), 201, tank)
  check(api, "PUT", "/tanks/{tank}/table", life_table, 200, `"revision":1`)

  var rng = random.new(2026)
  for day in 0..365 {
    midnight = time.Date { year: 2026, month: 1, day: 1 }.start_of_day() + 24h * day
    var readings = List<Point>()
    for second in 0..86_400 {
      readings.push(Point {
        at: midnight + 1s * second,
        celsius: Degrees.units(hundredths(edit rng)),
      })
    }

    batch = json.object().put("readings", readings).finish()
    check(api, "POST", "/tanks/{tank}/readings", batch, 200, `"added":86400`)
  }

  check(api, "GET", "/tanks/{tank}/years/2026?top=1", "", 200, "costliest_days")
  report = api.get_json<Report>("/tanks/{tank}/years/2026")
  shown = api.get_json<Cycles>("/tanks/{tank}/cycles?from=2026-01-01&through=2026-12-31")
  price = shown.closed.sum(row => half_cycle(row.swing) * (2 * row.cycles))
    + shown.open.sum(swing => half_cycle((swing.to - swing.from).abs()))
  if report.used_ppm != price or report.costliest_days.size != 10 {
    panic("{tank} used {report.used_ppm} of {price}, with {report.costliest_days.size} days listed")
  }
}

fn main() {
  url = settings.url("URL") else panic("URL isn't set")
  server = start()
  api = log_in(url)
  check_year(api, "normal", rng => 56_500 + (2_000.0 * rng.normal()).round().to_int_clamped())
  check_year(api, "even", rng => rng.between(-10_000, 100_000))
  stop(server)
}
