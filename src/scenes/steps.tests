// The steps that scenes share. A scene runs the real server on a simulated network, disk and clock.
// It begins on 2027-03-01, just after 09:00, unless it sets the clock. A step is about the tank
// "hot", unless it's given another.
import json
import time
import server/scenarios { Reply, TestClient, anonymous, as_user, kill, move_clock, start }
import ../access { Role }
import ../life { Band, LifeTable, Ppm }
import ../main
import ../models { sample_table }
import ../rainflow { Celsius, Degrees }
import ../readings { Reading }

// ## The server and its clock

pub const admin_settings: List<Text> = ["ADMIN_NAME=admin", "ADMIN_PASSWORD=admin password"]

pub fn with_server(scene: fn()) { scenarios.run(main.main, settings: admin_settings, scene) }

pub fn crash() {
  kill()
  start([])
}

// Takes a time such as "2027-02-01T06:00".
pub fn moment(at: Str) -> Moment { time.parse("{at}:00Z") else panic("that's a time") }

// The next change is made at exactly that time. The clock only moves by whole milliseconds, and
// would otherwise stop just short of it.
pub fn set_clock(at: Str) { move_clock(moment(at) + 999us - Clock.now()) }

pub fn with_server_at(at: Str, scene: fn()) {
  with_server(() => {
    set_clock(at)
    scene()
  })
}

// ## Staff

pub fn log_in(name: Str) -> TestClient {
  as_user(name)
    .with_login(anonymous().post("/login", "name={name}&password={name}+password", :form))
}

pub fn new_person(name: Str, role: Role) -> Text {
  json.object().put("name", name).put("password", "{name} password").put("role", role).finish()
}

// Has the admin make an account, and logs in to it. Without a `name`, it's named for its role.
pub fn hire(role: Role, name: Str? = none) -> TestClient {
  login = name else role.name
  expect log_in("admin").post("/staff", new_person(login, role)).status() == 201
  log_in(login)
}

pub fn id_of(staff: TestClient, name: Str) -> Text {
  list = staff.get("/staff")
  for at in 0..list.int_at("staff.size") {
    if list.text_at("staff.{at}.name") == name { return list.text_at("staff.{at}.id") }
  }

  panic("no account has that name")
}

// ## Tanks

pub const readme_table = LifeTable {
  bands: [
    Band { up_to: 50, life_ppm: 0 },
    Band { up_to: 200, life_ppm: 10 },
    Band { up_to: 300, life_ppm: 40 },
  ],
  beyond_ppm: 500,
}

// Drawn steps choose between just two of a thing, so that they often meet.
pub const pair = ["hot", "cold"]
pub type OneOfTwo = Int where 0 <= it <= 1

pub fn add_tank(engineer: TestClient, name: Str, life_table: LifeTable? = sample_table) {
  expect engineer.post("/tanks", json.object().put("name", name).finish()).status() == 201
  if life_table is some(first) {
    expect engineer.put("/tanks/{name}/table", json.encode(first)).int_at("revision") == 1
  }
}

// Returns an engineer, who has added the tank "hot" and given it the sample table.
pub fn set_up_tank() -> TestClient {
  engineer = hire(:engineer)
  add_tank(engineer, "hot")
  engineer
}

pub fn allow(engineer: TestClient, year: Int, life_ppm: Ppm, tank: Str = "hot") {
  allowance = json.object().put("life_ppm", life_ppm).finish()
  expect engineer.put("/tanks/{tank}/years/{year}/allowance", allowance).status() == 200
}

// ## Readings

pub fn curve(points: [(Str, Celsius)]) -> List<Reading> {
  points.map(((at, celsius)) => Reading { at: moment(at), celsius })
}

pub fn batch(readings: List<Reading>) -> Text { json.object().put("readings", readings).finish() }

// Makes a batch or a plan from times that are sent just as they're written.
pub fn as_written(field: Str, points: [(Str, Celsius)]) -> Text {
  items =
    points.map(((at, celsius)) => json.object().put("at", at).put("celsius", celsius).finish())
  "\{\"{field}\":[{items.join(",")}]}"
}

pub fn upload(client: TestClient, points: [(Str, Celsius)], tank: Str = "hot") -> Reply {
  client.post("/tanks/{tank}/readings", batch(curve(points)))
}

pub fn install_sensor(engineer: TestClient, tank: Str) -> TestClient {
  key = engineer.post("/tanks/{tank}/sensor-key", `{}`).text_at("key")
  as_user("sensor").with_header("authorization", "Bearer {key}")
}

pub fn send(sensor: TestClient, points: [(Str, Celsius)]) -> Reply {
  sensor.post("/readings", batch(curve(points)))
}

// The second of these is false.
pub const spiked: [(Str, Celsius); 3] = [
  ("2027-01-07T01:00", 565),
  ("2027-01-07T01:01", 0),
  ("2027-01-07T01:02", 565),
]

pub fn remove_at(engineer: TestClient, at: Str) -> Reply {
  engineer.delete("/tanks/hot/readings?from={at}:00Z&through={at}:00Z")
}

// ## Plans and bookings

pub fn plan_body(points: List<Reading>, replaces: Text? = none) -> Text {
  body = json.object().put("points", points)
  if replaces is some(id) { body.put("replaces", id).finish() } else { body.finish() }
}

pub fn submit(client: TestClient, points: [(Str, Celsius)], tank: Str = "hot") -> Reply {
  client.post("/tanks/{tank}/plans", plan_body(curve(points)))
}

pub fn submit_as_written(client: TestClient, points: [(Str, Celsius)]) -> Reply {
  client.post("/tanks/hot/plans", as_written("points", points))
}

// On that day of January, the tank cools to `low` and is heated again.
pub fn dip_on(day: Int, low: Celsius) -> List<Reading> {
  date = "2027-01-{day.zero_pad(2)}"
  (morning, afternoon) = ("{date}T04:00", "{date}T16:00")
  curve([(morning, low), (afternoon, 565)])
}

pub fn submit_daily(operator: TestClient, day: Int, low: Celsius = 290) -> Reply {
  operator.post("/tanks/hot/plans", plan_body(dip_on(day, low)))
}

pub fn path_of(plan: Reply) -> Text { "/tanks/hot/plans/{plan.text_at("id")}" }

pub fn book(client: TestClient, plan: Reply) -> Reply {
  client.put("{path_of(plan)}/booking", `{}`)
}

pub fn withdraw(client: TestClient, plan: Reply) -> Reply {
  client.delete("{path_of(plan)}/booking")
}

pub fn schedule(staff: TestClient) -> Reply { staff.get("/tanks/hot/schedule") }

// ## What a reply says

pub fn ppm_at(reply: Reply, path: Str) -> Ppm {
  Ppm.read(reply.json_at(path)) else panic("that's a number")
}

pub fn degrees_at(reply: Reply, path: Str) -> Degrees {
  Degrees.read(reply.json_at(path)) else panic("that's a number")
}

// It's a 409 with that code, and its message has `naming` in it.
pub fn is_conflict(reply: Reply, code: Str, naming: Str = "") -> Bool {
  reply.status() == 409
    and reply.text_at("error") == code
    and (naming.is_empty() or reply.text_at("message").contains(naming))
}

pub fn is_over_in(reply: Reply, year: Int) -> Bool {
  is_conflict(reply, "over_allowance", naming: "for {year}.")
}

// Such as "cleared, 5 in 2027, 15 in 2028", or "refused, 40 and 80 reserved in 2027".
pub fn outcome(plan: Reply) -> Text {
  var text = plan.text_at("verdict")
  for at in 0..plan.int_at("years.size") {
    cost = ppm_at(plan, "years.{at}.cost_ppm").text().without_trailing_zeros()
    text += ", {cost}"
    others = ppm_at(plan, "years.{at}.reserved_ppm")
    if others != 0 {
      text += " and {others.text().without_trailing_zeros()} reserved"
    }

    text += " in {plan.int_at("years.{at}.year")}"
  }

  text
}

pub fn used_in_2027(staff: TestClient) -> Ppm {
  ppm_at(staff.get("/tanks/hot/years/2027"), "used_ppm")
}

pub fn reserved(staff: TestClient, year: Int) -> Ppm {
  ppm_at(staff.get("/tanks/hot/years/{year}"), "reserved_ppm")
}

pub const empty_schedule = `{"verdict":null,"cost_ppm":0.0000,"years":[],"plans":[]}`

// The schedule lists just these plans, at these costs, and costs their total.
pub fn check_listed(shown: Reply, listed: [(Reply, Ppm)]) {
  expect shown.status() == 200 and shown.int_at("plans.size") == listed.size
  for at, (plan, cost) in listed {
    expect shown.text_at("plans.{at}.id") == plan.text_at("id")
    expect ppm_at(shown, "plans.{at}.cost_ppm") == cost
  }

  expect ppm_at(shown, "cost_ppm") == listed.sum(((_, cost)) => cost)
}

// ## How scenes begin

// At 18:00 on the last day of 2027, the tank's only reading is 565 at that time.
pub fn on_new_years_eve(scene: fn(TestClient)) {
  with_server_at("2027-12-31T18:00", () => {
    engineer = set_up_tank()
    _ = upload(engineer, [("2027-12-31T18:00", 565)])
    allow(engineer, 2028, 200)
    scene(engineer)
  })
}

// At noon on 2027-01-07, the tank has README.md's table, one reading and an allowance for 2027. The
// scene gets an engineer and an operator.
pub fn in_january(
  reading: Celsius = 565,
  read_at: Str = "2027-01-07T11:00",
  allowed: Ppm = 100,
  scene: fn(TestClient, TestClient),
) {
  with_server_at("2027-01-07T12:00", () => {
    engineer = set_up_tank()
    expect engineer.put("/tanks/hot/table", json.encode(readme_table)).status() == 200
    allow(engineer, 2027, allowed)
    _ = upload(engineer, [(read_at, reading)])
    scene(engineer, hire(:operator))
  })
}

// The daily plans for January 8, 9 and 10 have been submitted, and the first two booked.
pub fn with_two_days_booked(scene: fn(TestClient, TestClient, [Reply])) {
  in_january((engineer, operator) => {
    daily = [8, 9, 10].map(day => submit_daily(operator, day))
    for plan in daily[..2] { expect book(operator, plan).status() == 200 }
    scene(engineer, operator, daily)
  })
}
