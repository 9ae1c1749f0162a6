import keys { KeyChecks }
import tasks
import server/scenarios { TestClient }
import ./scene { add_account, set_up, send_readings, with_server }

with scenarios
with Keys, KeyChecks = scene.test_keys()

fn count(client: TestClient) -> Int {
  client.get("/posts/1/readings?from=2020-05-01&to=2020-05-31").int_at("items.size")
}

test "a batch that's sent again adds nothing, and one that disagrees saves nothing" {
  with_server(() => {
    otto = set_up().otto
    expect send_readings(otto, [("01T07", "5"), ("01T17", "5.1")]).body
      == `{"added":2,"repeated":0}`
    expect send_readings(otto, [("01T07", "5.000"), ("02T07", "6"), ("02T07", "6")]).body
      == `{"added":1,"repeated":2}`
    expect send_readings(otto, [("01T07", "5")]).body == `{"added":0,"repeated":1}`
    expect send_readings(otto, [("03T07", "6"), ("01T07", "5.2")]).text_at("code")
      == "conflicting_reading"
    expect send_readings(otto, [("03T07", "6"), ("03T07", "7")]).status() == 409
    expect count(otto) == 3
  })
}

test "a reading has to be a possible one" {
  with_server(() => {
    otto = set_up().otto
    for height in ["10000.001", "5.0001", `"five"`] {
      expect send_readings(otto, [("01T07", height)]).status() == 400
    }

    for at in ["2027-03-01T10:00:00Z", "2020-05-01T07:00:00.5Z", "0202-05-01T07:00:00Z"] {
      body = `{"readings":[{"height_m":5,"at":"` + at + `"}]}`
      expect otto.post("/posts/1/readings", body).status() == 400
    }

    expect send_readings(otto, []).status() == 400
    expect otto.get("/posts/2/readings?from=2020-05-01&to=2020-05-31").status() == 404
    expect otto.get("/posts/1/readings?from=2020-05-02&to=2020-05-01").status() == 400
    expect otto.get("/posts/1/readings?from=1800-01-01&to=2020-05-01").status() == 400
    expect otto.get("/posts/1/readings?from=9999-12-31&to=9999-12-31").status() == 400
  })
}

// A batch of readings that are a second apart, and end at `last`.
fn batch(size: Int, last: Moment) -> Text {
  json.encode(Sent {
    readings: List.filled_by(size, i => Reading { at: last - 1s * i, height_m: 5 }),
  })
}

data Sent is Json { readings: List<Reading> }

test "an observer's clock may be five minutes fast, and no more" {
  with_server(() => {
    otto = set_up().otto
    limit = Moment.from_seconds(Clock.now().seconds()) + 5m
    expect otto.post("/posts/1/readings", batch(1, limit)).status() == 200
    expect otto.post("/posts/1/readings", batch(1, limit + 2s)).status() == 400
  })
}

// test/largest.py sends the largest that's allowed.
test "a batch of over 10,000 readings is refused" {
  expect json.try_decode<Submission>(batch(10_000, Moment.epoch())) is not none
  expect json.try_decode<Submission>(batch(10_001, Moment.epoch())) is none
}

test "a withdrawn reading stays on record, and only a hydrologist brings it back" {
  with_server(() => {
    team = set_up()
    _ = send_readings(team.otto, [("01T07", "50")])
    expect add_account("olga", "observer").post("/readings/1/withdraw", "").status() == 403
    expect team.ana.post("/readings/1/withdraw", "").status() == 204
    expect team.otto.post("/readings/1/withdraw", "").status() == 409
    expect send_readings(team.otto, [("01T07", "50")]).int_at("added") == 0
    expect send_readings(team.otto, [("01T07", "5")]).int_at("added") == 1

    expect team.ana.post("/readings/1/restore", "").status() == 409
    expect team.otto.post("/readings/2/withdraw", "").status() == 204
    expect team.otto.post("/readings/1/restore", "").status() == 403
    expect team.ana.post("/readings/1/restore", "").status() == 201

    listed = team.ana.get("/posts/1/readings?from=2020-05-01&to=2020-05-01")
    expect listed.int_at("items.size") == 3 and listed.int_at("items.0.withdrawn_by") == 2
    expect listed.json_at("items.2.height_m") == "50.000"
  })
}

test "when two people send different heights for one time at once, only one is kept" {
  with_server(() => {
    team = set_up()
    clients = [team.ana, team.otto]
    statuses = tasks.map_index(2, i => send_readings(clients[i], [("01T07", "{i}")]).status())
    expect statuses.sorted() == [200, 409] and count(team.ana) == 1
  })
}

test "when one batch is sent twice at once, both succeed" {
  with_server(() => {
    otto = set_up().otto
    added =
      tasks.map_index(2, _ => send_readings(otto, [("01T07", "5"), ("01T17", "6")]).int_at("added"))
    expect added.sorted() == [0, 2]
  })
}
