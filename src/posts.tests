import keys { KeyChecks }
import sql
import tasks
import server/scenarios
import server/test_db
import ./database
import ./main
import ./scene { Team, column, publish_days, send_readings, set_up, with_server }

with scenarios
with Keys, KeyChecks = scene.test_keys()

// The replies of every route that reads one post.
fn everything(team: Team) -> List<Text> {
  routes = scene.read_routes + ["revisions/1", "revisions/2"]
  routes.map(route => team.ask(route, 1, 3).body)
}

// Gives a post one of everything, at the same times whatever the post, and publishes it twice.
fn fill(team: Team, zero: Str, height: Str) {
  for body in [
    scene.zero("01T00", zero),
    scene.straight_table("01T00", 1000),
    scene.correction("02T07", "03T07", "-0.1"),
    scene.flood_level("01T00", "12"),
  ] {
    _ = team.calibrate(body)
  }

  expect send_readings(team.otto, [("01T07", height), ("02T07", "3")], team.post).int_at("added")
    == 2
  expect publish_days(team.ana, 1, 3, team.post).body
    == `{"number":1,"changed_days":3,"step_allowed":false}`
  expect send_readings(team.otto, [("03T07", "4")], team.post).int_at("added") == 1
  expect publish_days(team.ana, 1, 3, team.post).body
    == `{"number":2,"changed_days":1,"step_allowed":false}`
}

fn flows(team: Team, route: Str) -> List<Text> { column(team.ask(route, 1, 3), "days", "flow_m3s") }

test "what's done at one post never shows at another" {
  with_server(() => {
    manaus = set_up()
    tefe = manaus.add_post("Tefé", -240)
    empty = everything(tefe)
    fill(manaus, "10", "1")
    expect everything(tefe) == empty

    filled = everything(manaus)
    fill(tefe, "11", "5")
    for route in ["daily", "published"] {
      expect flows(manaus, route) == ["100.000", "300.000", "390.000"]
      expect flows(tefe, route) == ["600.000", "400.000", "490.000"]
    }

    expect scene.report_move(tefe.otto, "02T00", tefe.post).status() == 200
    expect publish_days(tefe.ana, 1, 3, tefe.post).body
      == `{"number":3,"changed_days":2,"step_allowed":false}`
    expect everything(manaus) == filled
  })
}

test "a zero stands on its own post's move" {
  with_server(() => {
    manaus = set_up()
    tefe = manaus.add_post("Tefé", -240)
    move = scene.report_move(manaus.otto, "01T00").int_at("id")
    _ = tefe.calibrate(scene.zero("01T00", "10"))
    own = tefe.otto.get("/posts/{tefe.post}/moves").int_at("items.0.id")
    expect tefe.ana.post("/moves/{own}/withdraw", "").status() == 409
    expect manaus.ana.post("/moves/{move}/withdraw", "").status() == 204
  })
}

// A sequence isn't rolled back, so this counts the writes of a transaction each time that it's run.
const count_writes: Sql = """
  create sequence writes;
  create function count_write() returns trigger language plpgsql
    as 'begin perform nextval(''writes''); return null; end';
  create trigger counted before insert or update on reading execute function count_write();
  create trigger counted before insert or update on gauge_move execute function count_write();
  create trigger counted before insert or update on calibration execute function count_write();
  create trigger counted before insert or update on revision execute function count_write()
  """

fn writes_so_far() -> Int {
  test_db.rows("select last_value from writes")[0][0]?.to_int() else panic("that's a number")
}

fn make_every_write(team: Team) {
  fill(team, "10", "1")
  reading = team.ask("readings", 1, 3).int_at("items.0.id")
  for path in [
    "/readings/{reading}/withdraw",
    "/readings/{reading}/restore",
    "/moves/{scene.report_move(team.otto, "09T00", team.post).int_at("id")}/withdraw",
    "/calibrations/{team.calibrate(scene.zero("01T00", "11"))}/withdraw",
  ] {
    expect team.ana.post(path, "").status() < 300
  }
}

// One that has to start again can do so every time, if it's long enough.
test "no write has to start again because of work at other posts" {
  test_db.run(main.main, database.Migrations.steps, inserts: [count_writes], () => {
    manaus = set_up()
    make_every_write(manaus)
    alone = writes_so_far()

    others = List.filled_by(4, i => manaus.add_post("Post {i}", -240))
    _ = tasks.map_index(4, i => make_every_write(others[i]))
    expect writes_so_far() == 5 * alone
  })
}

test "of two requests for the same change at once, the second sees what the first did" {
  with_server(() => {
    team = set_up()
    fill(team, "10", "1")
    move = scene.report_move(team.otto, "09T00").int_at("id")
    zero = team.propose(scene.zero("01T00", "11"))
    for (path, status) in [
      ("/readings/1/withdraw", 204),
      ("/readings/1/restore", 201),
      ("/moves/{move}/withdraw", 204),
      ("/calibrations/{zero}/approve", 200),
      ("/calibrations/{zero}/withdraw", 200),
    ] {
      expect tasks.map_index(2, _ => team.ana.post(path, "").status()).sorted() == [status, 409]
    }

    expect flows(team, "daily") == flows(team, "published")
  })
}
