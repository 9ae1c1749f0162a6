import keys { KeyChecks }
import sql
import tasks
import server/scenarios { Reply }
import ./scene {
  ExpectedFlood, Team, column, expect_one_flood, expect_refused, publish_days, publish_reviewed,
  send_readings, set_up, straight_table, with_server, zero,
}

with scenarios
with Keys, KeyChecks = scene.test_keys()

// The first three days of May have flows of 100, 200 and 300.
fn with_flows() -> Team {
  team = set_up()
  _ = team.calibrate(zero("01T00", "10"))
  _ = team.calibrate(straight_table("01T00", 1000))
  _ = send_readings(team.otto, [("01T07", "1"), ("02T07", "2"), ("03T07", "3")])
  team
}

test "a revision lists the days that it changed, and the last one stays as issued" {
  with_server(() => {
    team = with_flows()
    expect team.ask("published", 1, 4).body == `{"revision":0,"days":[]}`
    expect publish_days(team.otto, 1, 4).status() == 403
    expect publish_days(team.ana, 1, 4).body == `{"number":1,"changed_days":4,"step_allowed":false}`
    first = team.ask("published", 1, 4)
    expect first.json_at("days") == team.ask("daily", 1, 4).json_at("days")
    expect publish_days(team.ana, 1, 4).text_at("code") == "nothing_changed"

    _ = team.calibrate(straight_table("02T00", 2000))
    _ = team.otto.post("/readings/3/withdraw", "")
    expect team.ask("published", 1, 4).body == first.body
    expect publish_days(team.ana, 1, 4).body == `{"number":2,"changed_days":2,"step_allowed":false}`

    second = team.otto.get("/posts/1/revisions/2")
    expect column(second, "changes", "date") == [`"2020-05-02"`, `"2020-05-03"`]
    expect column(second, "changes", "before.flow_m3s") == ["200.000", "300.000"]
    expect column(second, "changes", "after.flow_m3s") == ["400.000", "null"]
    expect team.ask("published", 1, 4, "&revision=1").body == first.body
    expect team.ask("published", 1, 4, "&revision=3").status() == 404
    expect column(team.otto.get("/posts/1/revisions"), "items", "changed_days") == ["4", "2"]
  })
}

test "a revision leaves the days outside its range alone" {
  with_server(() => {
    team = with_flows()
    _ = publish_days(team.ana, 1, 2)
    _ = team.calibrate(straight_table("01T00", 2000))
    _ = publish_days(team.ana, 2, 3)
    expect column(team.ask("published", 1, 4), "days", "flow_m3s")
      == ["100.000", "400.000", "600.000"]
    second = team.otto.get("/posts/1/revisions/2")
    expect second.json_at("changes.1.before") == "null"
    expect second.json_at("revision").starts_with(
      `{"number":2,"from":"2020-05-02","to":"2020-05-03","reason":"routine",`
        + `"changed_days":2,"published_by":2,`
    )
  })
}

test "a query's unknown names are ignored, and so is an empty revision" {
  with_server(() => {
    team = scene.with_readings([("01T12", "2")])
    _ = publish_days(team.ana, 1, 1)
    _ = team.calibrate(zero("01T00", "11"))
    _ = publish_days(team.ana, 1, 1)
    for (more, revision, level) in [
      ("&revision=1", 1, "12.000"),
      ("&revison=1", 2, "13.000"),
      ("&revision=", 2, "13.000"),
    ] {
      series = team.ask("published", 1, 1, more)
      expect series.int_at("revision") == revision and series.json_at("days.0.level_m") == level
    }

    expect team.ask("daily", 1, 1, "&revision=1").json_at("days.0.level_m") == "13.000"
  })
}

test "a comparison shows what the current evidence would change, against any revision" {
  with_server(() => {
    team = with_flows()
    _ = publish_days(team.ana, 1, 4)
    expect team.ask("comparison", 1, 4).json_at("changes") == "[]"

    _ = team.calibrate(scene.correction("02T07", "04T07", "-0.2"))
    preview = team.ask("comparison", 1, 4)
    expect column(preview, "changes", "before.flow_m3s") == ["300.000"]
    expect column(preview, "changes", "after.flow_m3s") == ["290.000"]

    _ = publish_days(team.ana, 1, 4)
    expect team.otto.get("/posts/1/revisions/2").json_at("changes") == preview.json_at("changes")
    expect team.ask("comparison", 1, 4).json_at("changes") == "[]"
    expect team.ask("comparison", 1, 4, "&revision=1").body == preview.body
  })
}

test "a reading that arrives after the review stops the revision" {
  with_server(() => {
    team = with_flows()
    reviewed = team.ask("comparison", 1, 4)
    _ = send_readings(team.otto, [("02T17", "9")])
    expect publish_reviewed(team.ana, "2020-05-04", reviewed).text_at("code") == "stale_comparison"
    expect publish_reviewed(team.ana, "2020-05-04", team.ask("comparison", 1, 4)).status() == 201
  })
}

test "published floods stay as issued when the flood level changes" {
  with_server(() => {
    team = with_flows()
    _ = team.calibrate(scene.flood_level("01T00", "12"))
    _ = publish_days(team.ana, 1, 4)
    _ = team.calibrate(scene.flood_level("01T00", "13"))
    expect column(team.ask("published/floods", 1, 4), "floods", "days") == ["2"]
    expect column(team.ask("floods", 1, 4), "floods", "days") == ["1"]
    expect column(team.ask("comparison", 1, 4), "changes", "date") == [`"2020-05-02"`]
  })
}

test "a flood's peak may be higher until its gauge is surveyed, and stays so as it was issued" {
  with_server(() => {
    team = set_up()
    for body in [zero("01T00", "10"), zero("04T00", "10"), scene.flood_level("01T00", "15")] {
      _ = team.calibrate(body)
    }

    _ = scene.report_move(team.otto, "03T12")
    _ = send_readings(team.otto, [
      ("01T07", "4"),
      ("02T07", "5.5"),
      ("03T07", "6"),
      ("03T17", "4.8"),
      ("04T07", "5.8"),
      ("05T07", "4"),
    ])

    period = ExpectedFlood {
      from: 2,
      to: 4,
      days: 3,
      peak_date: 3,
      peak_level_m: 16,
      peak_may_be_higher: true,
    }

    expect_one_flood(team.ask("floods", 1, 5), period)

    _ = publish_days(team.ana, 1, 5)
    _ = team.calibrate(zero("03T12", "12"))
    surveyed = ExpectedFlood { ..period, peak_level_m: 16.8, peak_may_be_higher: false }
    expect_one_flood(team.ask("floods", 1, 5), surveyed)
    expect_one_flood(team.ask("published/floods", 1, 5), period)

    cut_short = team.ask("floods", 3, 5)
    expect column(cut_short, "floods", "may_start_earlier") == ["true"]
    expect column(cut_short, "floods", "peak_may_be_higher") == ["true"]

    _ = publish_days(team.ana, 1, 5)
    expect_one_flood(team.ask("published/floods", 1, 5), surveyed)
    expect_one_flood(team.ask("published/floods", 1, 5, "&revision=1"), period)
  })
}

test "a day is published only once it has ended at the post" {
  with_server(() => {
    team = set_up()
    (ana, in_utc) = (team.ana, team.add_post("Greenwich", 0).post)
    body = `{"from":"2027-03-01","to":"2027-03-01","reason":"early"}`
    scenarios.wait(18h)  // It's past midnight in UTC.
    expect ana.post("/posts/{in_utc}/revisions", body).status() == 201
    expect ana.post("/posts/1/revisions", body).status() == 400
    scenarios.wait(1h)
    expect ana.post("/posts/1/revisions", body).status() == 201
  })
}

test "revisions at the same time take turns, and each lists its own changes" {
  with_server(() => {
    team = with_flows()
    replies = tasks.map_index(3, i => publish_days(team.ana, 1 + i % 2, 3 + i % 2).status())
    expect replies.sorted() == [201, 201, 409]
    expect column(team.otto.get("/posts/1/revisions"), "items", "changed_days") == ["3", "1"]
  })
}

test "revisions that race with new readings each list just what they changed" {
  with_server(() => {
    team = with_flows()
    _ = publish_days(team.ana, 1, 3)
    first = team.ask("published", 1, 4)
    _ = simulate(only: [], () => tasks.map_index(3, i => {
      expect send_readings(team.otto, [("0{i + 1}T17", "5")]).status() == 200
      reply = publish_days(team.ana, 1, 3)
      expect reply.status() == 201 or reply.text_at("code") == "nothing_changed"
    }))

    expect team.ask("published", 1, 4, "&revision=1").body == first.body
    expect column(team.ask("published", 1, 4), "days", "readings") == ["2", "2", "2"]
    for number in 2..=team.otto.get("/posts/1/revisions").int_at("items.size") {
      (before, after) = (
        team.ask("published", 1, 4, "&revision={number - 1}"),
        team.ask("published", 1, 4, "&revision={number}"),
      )
      changed = [0, 1, 2].filter(i => before.json_at("days.{i}") != after.json_at("days.{i}"))
      listed = team.otto.get("/posts/1/revisions/{number}")
      expect column(listed, "changes", "after") == changed.map(i => after.json_at("days.{i}"))
      expect listed.int_at("revision.changed_days") == changed.size
    }
  })
}

test "an approval at the same time can't slip into a revision that was reviewed" {
  with_server(() => {
    team = with_flows()
    id = team.propose(straight_table("01T00", 2000))
    reviewed = team.ask("comparison", 1, 4)
    replies = simulate(only: [], () => tasks.map_index(2, i => if i == 0 {
      publish_reviewed(team.ana, "2020-05-04", reviewed)
    } else {
      team.ana.post("/calibrations/{id}/approve", "")
    }))

    expect replies[1].status() == 200
    if replies[0].status() == 201 {
      expect team.otto.get("/posts/1/revisions/1").json_at("changes") == reviewed.json_at("changes")
    } else {
      expect replies[0].text_at("code") == "stale_comparison"
      expect team.ask("published", 1, 4).body == `{"revision":0,"days":[]}`
    }
  })
}

test "a fingerprint covers the values before and after, and not just the dates" {
  with_server(() => {
    team = with_flows()
    _ = publish_days(team.ana, 1, 4)
    _ = team.calibrate(straight_table("01T00", 2000))
    _ = publish_days(team.ana, 1, 4)
    _ = team.calibrate(straight_table("01T00", 3000))
    against_the_first = team.ask("comparison", 1, 4, "&revision=1")
    expect publish_reviewed(team.ana, "2020-05-04", against_the_first).text_at("code")
      == "stale_comparison"
  })
}

test "a revision is saved whole and once, whatever fails" {
  set_time_limit(5m)
  with_server(() => {
    team = with_flows()
    ana = team.ana.with_header("idempotency-key", "may")
    _ = simulate(() => publish_days(ana, 1, 4))
    expect publish_days(ana, 1, 4).body == `{"number":1,"changed_days":4,"step_allowed":false}`
    expect team.ask("published", 1, 4).json_at("days") == team.ask("daily", 1, 4).json_at("days")
  })
}

test "after an upgrade, an old revision is as issued, with plain days and no step allowed" {
  stored: Sql = """
    insert into post (name, utc_offset_minutes) values ('Manaus', -240);
    with issued as (
      insert into revision (post_id, number, first_date, last_date, reason, changed_days, published_by)
      values (1, 1, '2020-05-01', '2020-05-01', 'routine', 1, 1))
    insert into published_day (post_id, revision, date, readings, level_m, no_flow)
    values (1, 1, '2020-05-01', 1, 15, 'no_table')
    """

  scene.after_upgrade("add column step_allowed", stored, () => {
    shown = scene.admin().get("/posts/1/revisions/1")
    expect shown.json_at("revision.step_allowed") == "false"
    expect column(shown, "changes", "after.level_m") == ["15.000"]
    expect column(shown, "changes", "after.method") == [`"plain"`]
  })
}

test "the database itself refuses a day with values but no readings, unless it's filled" {
  with_server(() => {
    _ = publish_days(with_flows().ana, 1, 3)
    expect_refused(
      """
        insert into published_day (post_id, revision, date, readings, method, flow_m3s)
        values (1, 1, '2020-05-04', 0, 'weighted', 1)
        """,
      "day_without_readings_is_marked",
    )
  })
}

test "the database itself refuses to alter what was issued" {
  with_server(() => {
    team = with_flows()
    _ = publish_days(team.ana, 1, 3)
    issued = team.ask("published", 1, 4).body
    expect_refused("update published_day set flow_m3s = 1", "published_day_is_final")
    expect_refused("update revision set reason = 'another'", "revision_is_final")
    expect_refused(
      """
        with gone as (delete from published_day where date = '2020-05-03')
        insert into published_day (post_id, revision, date, readings, flow_m3s)
        values (1, 1, '2020-05-04', 1, 1)
        """,
      "published_day_is_kept",
    )
    expect_refused(
      """
        insert into published_day (post_id, revision, date, readings, flow_m3s)
        values (1, 1, '2020-05-04', 1, 1)
        """,
      "revision_has_its_days",
    )
    expect_refused("with days as (delete from published_day) delete from revision", "_is_kept")
    expect team.ask("published", 1, 4).body == issued
  })
}
