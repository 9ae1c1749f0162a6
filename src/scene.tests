// What the tests of the routes share. Each runs the real server beside an empty database, on a
// simulated network, and on a clock that starts on 2027-03-01 just after 09:00 UTC.
import json
import keys { FakeKeys }
import sql
import server/db { Schema }
import server/scenarios { Reply, TestClient, as_user }
import server/test_db
import ./database
import ./main
import ./units { Metres }

const admin_token: Str = "the admin's token for tests"

// The test database accepts any client, so its password is empty.
pub fn test_keys() -> FakeKeys {
  FakeKeys.with_keys([("DATABASE_URL", "".bytes), ("ADMIN_TOKEN", admin_token.bytes)])
}

pub fn with_server(scene: fn()) { test_db.run(main.main, database.Migrations.steps, scene) }

// Starts the server on an older database that has the `stored` rows. The first migration that it
// lacks is the one with `first_new` in its SQL, since a migration's own name can't be read.
pub fn after_upgrade(first_new: Str, stored: Sql, scene: fn()) {
  steps = database.Migrations.steps
  matches = steps.map(step => step.statement().text_if_constant()?.contains(first_new) == true)
  expect matches.count(is_match => is_match) == 1
  first = matches.find(true) else panic("one matches")
  test_db.run(main.main, steps[..first], inserts: [stored], scene)
}

pub fn with_token(name: Str, token: Str) -> TestClient {
  as_user(name).with_header("authorization", "Bearer {token}")
}

pub fn admin() -> TestClient { with_token("admin", admin_token) }

pub fn add_account(name: Str, role: Str) -> TestClient {
  id = admin()
    .post("/accounts", json.object().put("name", name).put("role", role).finish())
    .int_at("id")
  with_token(name, admin().post("/accounts/{id}/token", "").text_at("token"))
}

// A hydrologist and an observer, who are accounts 2 and 3, and post 1, which is four hours behind
// UTC.
pub data Team { ana: TestClient, otto: TestClient, post: Int = 1 }

pub fn set_up() -> Team {
  team = Team { ana: add_account("ana", "hydrologist"), otto: add_account("otto", "observer") }
  expect team.ana.post("/posts", `{"name":"Manaus","utc_offset_minutes":-240}`).status() == 201
  team
}

// What can be read under /posts/:id, apart from one revision.
pub const read_routes: List<Text> = [
  "readings", "moves", "calibrations", "conversions", "daily", "floods", "published",
  "published/floods", "comparison", "revisions",
]

// The same two people, at a new post.
pub fn Team.add_post(self, name: Str, utc_offset_minutes: Int) -> Team {
  body = json.object().put("name", name).put("utc_offset_minutes", utc_offset_minutes).finish()
  Team { ..self, post: @ana.post("/posts", body).int_at("id") }
}

// The post's own time in May 2020, from a day and a time such as "03T07", "03T07:30" or
// "03T07:30:01".
pub fn may(at: Str) -> Text { "2020-05-{at}{":00".repeat(2 - at.count(":"))}-04:00" }

pub fn date_in_may(day: Int) -> Text { "2020-05-{day.zero_pad(2)}" }

// Each reading is a time for `may`, and a height.
pub fn send_readings(client: TestClient, readings: [(Str, Str)], post: Int = 1) -> Reply {
  items = readings.map(((at, height)) => "\{\"at\":\"{may(at)}\",\"height_m\":{height}}")
  client.post("/posts/{post}/readings", "\{\"readings\":[{items.join(",")}]}")
}

pub fn report_move(client: TestClient, at: Str, post: Int = 1) -> Reply {
  client.post("/posts/{post}/moves", json.object().put("at", may(at)).finish())
}

fn terms(kind: Str, starts_at: Str, rest: Str) -> Text {
  "\{\"kind\":\"{kind}\",\"starts_at\":\"{may(starts_at)}\",{rest}}"
}

pub fn zero(at: Str, level: Str) -> Text { terms("zero", at, "\"level_m\":{level}") }
pub fn flood_level(at: Str, level: Str) -> Text { terms("flood_level", at, "\"level_m\":{level}") }

pub fn interpolation(at: Str, hours: Str) -> Text {
  terms("interpolation", at, "\"max_gap_hours\":{hours}")
}

// A straight line from no flow at 10 m to `top_flow` at 20 m.
pub fn straight_table(at: Str, top_flow: Int, ends_at: Str? = none) -> Text {
  end = if ends_at is some(time) { "\"ends_at\":\"{may(time)}\"," } else { "" }
  terms(
    "table",
    at,
    end + `"points":[{"level_m":10,"flow_m3s":0},{"level_m":20,"flow_m3s":` + "{top_flow}}]",
  )
}

pub fn correction(at: Str, ends_at: Str, end: Str, start: Str = "0") -> Text {
  terms("correction", at, "\"start_m\":{start},\"ends_at\":\"{may(ends_at)}\",\"end_m\":{end}")
}

// These two return the calibration's id.
pub fn Team.propose(self, body: Str) -> Int {
  @otto.post("/posts/{@post}/calibrations", body).int_at("id")
}

pub fn Team.calibrate(self, body: Str) -> Int {
  id = @propose(body)
  expect @ana.post("/calibrations/{id}/approve", "").status() == 200
  id
}

// From the 1st, the gauge's zero is 10 m and the flood level is 15 m. Each metre of height adds
// 1,000 m³/s, up to a height of 10 m.
pub fn calibrated() -> Team {
  team = set_up()
  for body in [zero("01T00", "10"), flood_level("01T00", "15"), straight_table("01T00", 10_000)] {
    _ = team.calibrate(body)
  }

  team
}

// The post is calibrated as above, and has those readings.
pub fn with_readings(readings: [(Str, Str)]) -> Team {
  team = calibrated()
  expect send_readings(team.otto, readings).int_at("added") == readings.size
  team
}

// The same, with gaps of up to 48 hours bridged from the 1st.
pub fn with_48_hours(readings: [(Str, Str)]) -> Team {
  team = with_readings(readings)
  _ = team.calibrate(interpolation("01T00", "48"))
  team
}

// Reads some days of May from a route under the team's post. `more` is added to the query.
pub fn Team.ask(self, route: Str, first: Int, last: Int, more: Str = "") -> Reply {
  @otto.get("/posts/{@post}/{route}?from={date_in_may(first)}&to={date_in_may(last)}{more}")
}

// One field of each of those days, as JSON.
pub fn Team.daily_values(self, field: Str, first: Int, last: Int) -> List<Text> {
  column(@ask("daily", first, last), "days", field)
}

pub fn Team.value_on(self, day: Int, field: Str) -> Text { @daily_values(field, day, day)[0] }

// Returns one field of each item of a list in a reply, as JSON.
pub fn column(reply: Reply, list: Str, field: Str) -> List<Text> {
  List.filled_by(reply.int_at("{list}.size"), i => reply.json_at("{list}.{i}.{field}"))
}

// Its dates are days of May. This isn't the program's own Flood, so it also checks a reply's names.
pub data ExpectedFlood {
  from: Int,
  to: Int,
  days: Int,
  filled_days: Int = 0,
  peak_date: Int,
  peak_level_m: Metres,
  may_start_earlier: Bool = false,
  may_end_later: Bool = false,
  peak_may_be_higher: Bool = false,
}

pub fn expect_one_flood(reply: Reply, flood: ExpectedFlood) {
  expected = json.object()
    .put("from", date_in_may(flood.from))
    .put("to", date_in_may(flood.to))
    .put("days", flood.days)
    .put("filled_days", flood.filled_days)
    .put("peak_date", date_in_may(flood.peak_date))
    .put("peak_level_m", flood.peak_level_m)
    .put("may_start_earlier", flood.may_start_earlier)
    .put("may_end_later", flood.may_end_later)
    .put("peak_may_be_higher", flood.peak_may_be_higher)
  expect reply.json_at("floods") == "[{expected.finish()}]"
}

// The first and last are days of May 2020.
pub fn publish_days(
  client: TestClient,
  first: Int,
  last: Int,
  post: Int = 1,
  allow_step: Bool = false,
) -> Reply {
  var body = json.object()
    .put("from", date_in_may(first))
    .put("to", date_in_may(last))
    .put("reason", "routine")
  if allow_step { body = body.put("allow_step", true) }
  client.post("/posts/{post}/revisions", body.finish())
}

// The revision is refused for just those days of May, each named once and in order, and saves
// nothing.
pub fn expect_step(team: Team, first: Int, last: Int, named: [Int]) {
  before = river_rows()
  refusal = publish_days(team.ana, first, last, team.post)
  expect refusal.status() == 409 and refusal.text_at("code") == "leaves_step"
  expect refusal.text_at("error").split_text("2020-05-").list()[1..].map(rest => copy rest[..2])
    == named.map(day => day.zero_pad(2))
  expect river_rows() == before
}

pub fn expect_issued(reply: Reply, number: Int, changed_days: Int, step_allowed: Bool = false) {
  expect reply.status() == 201
  expect reply.int_at("number") == number and reply.int_at("changed_days") == changed_days
  expect reply.json_at("step_allowed") == "{step_allowed}"
}

// Publishes from the first of May, with the comparison's fingerprint.
pub fn publish_reviewed(client: TestClient, last: Str, comparison: Reply, post: Int = 1) -> Reply {
  body = json.object()
    .put("from", "2020-05-01")
    .put("to", last)
    .put("reason", "reviewed")
    .put("fingerprint", comparison.text_at("fingerprint"))
  client.post("/posts/{post}/revisions", body.finish())
}

pub fn river_rows() -> List<List<Text?>> {
  test_db.rows("select * from post order by id")
    + test_db.rows("select * from reading order by id")
    + test_db.rows("select * from gauge_move order by id")
    + test_db.rows("select * from calibration order by id")
    + test_db.rows("select * from revision order by number")
    + test_db.rows("select * from published_day order by revision, date")
}

// Sends a statement straight to the database, and expects the rule with that name to refuse it.
pub fn expect_refused(statement: Sql, rule: Str) {
  with db.Pool = db.new_pool(), db.Db = test_db.of_scene() {
    _ = db.execute(db.unchecked(statement)) catch e {
      expect e.operator_message().contains(rule)
      return
    }
  }

  panic("the database allowed it")
}
