import keys { KeyChecks }
import tasks
import server/scenarios { Reply }
import ./scene {
  Team, correction, flood_level, interpolation, set_up, straight_table, with_server, zero,
}

with scenarios
with Keys, KeyChecks = scene.test_keys()

fn decide(team: Team, id: Int, action: Str) -> Reply {
  team.ana.post("/calibrations/{id}/{action}", "")
}

fn statuses(team: Team) -> List<Text> {
  listed = team.otto.get("/posts/{team.post}/calibrations")
  List.filled_by(listed.int_at("items.size"), i => listed.text_at("items.{i}.status"))
}

test "only a hydrologist approves or withdraws, and only once" {
  with_server(() => {
    team = set_up()
    id = team.propose(zero("01T00", "10"))
    for other in [team.otto, scene.admin()] {
      expect other.post("/calibrations/{id}/approve", "").status() == 403
      expect other.post("/calibrations/{id}/withdraw", "").status() == 403
    }

    expect team.ana.get("/posts/1/calibrations?status=approved").int_at("items.size") == 0
    approved = decide(team, id, "approve")
    expect approved.int_at("approved_by") == 2 and approved.json_at("terms.level_m") == "10.000"
    expect decide(team, id, "approve").status() == 409
    expect decide(team, id, "withdraw").text_at("status") == "withdrawn"
    expect decide(team, id, "withdraw").status() == 409
    expect decide(team, id, "approve").status() == 409
  })
}

test "the database itself refuses an approval that isn't a hydrologist's" {
  with_server(() => {
    team = set_up()
    id = team.propose(flood_level("01T00", "19"))
    rule = "approved_by_a_hydrologist"
    scene.expect_refused("update calibration set status = 'approved'", rule)
    scene.expect_refused("update calibration set status = 'approved', approved_by = 3", rule)
    scene.expect_refused(
      """
        insert into calibration (post_id, starts_at, terms, proposed_by, status, approved_by)
        select post_id, starts_at, terms, 3, 'approved', 3 from calibration
        """,
      "calibration_starts_as_proposal",
    )
    expect decide(team, id, "approve").status() == 200
  })
}

test "an approval replaces only the calibration of the same kind and date" {
  with_server(() => {
    team = set_up()
    for body in [
      zero("01T00", "10"),
      zero("02T00", "9"),
      flood_level("01T00", "19"),
      zero("01T00", "11"),
    ] {
      _ = team.calibrate(body)
    }

    expect statuses(team) == ["replaced", "approved", "approved", "approved"]
  })
}

test "an interpolation is listed, replaced and withdrawn as a flood level is" {
  with_server(() => {
    team = set_up()
    for body in [flood_level("01T00", "19"), interpolation("01T00", "0")] {
      _ = team.calibrate(body)
    }

    id = team.calibrate(interpolation("01T00", "720"))
    expect team.otto.get("/posts/1/calibrations").json_at("items.2.terms")
      == `{"kind":"interpolation","starts_at":"2020-05-01T04:00:00.000Z","max_gap_hours":720}`
    expect statuses(team) == ["approved", "replaced", "approved"]
    _ = decide(team, id, "withdraw")
    expect statuses(team) == ["approved", "approved", "withdrawn"]
  })
}

// The gauge's zero is 10 m, and there's a table, both from the 1st. It read 2 m at noon on that
// day.
fn with_reading_on(day: Int) -> Team {
  team = set_up()
  for body in [zero("01T00", "10"), straight_table("01T00", 10_000)] { _ = team.calibrate(body) }
  _ = scene.send_readings(team.otto, [("0{day}T12", "2")])
  team
}

test "withdrawing a replacement brings back the one that it replaced, and no other" {
  with_server(() => {
    team = with_reading_on(3)
    ids = [20_000, 21_000, 22_000].map(top => team.calibrate(straight_table("03T00", top)))
    expect team.value_on(3, "flow_m3s") == "4400.000"
    _ = decide(team, team.propose(straight_table("03T00", 23_000)), "withdraw")
    expect team.value_on(3, "flow_m3s") == "4400.000"

    expect decide(team, ids[2], "withdraw").text_at("status") == "withdrawn"
    expect team.value_on(3, "flow_m3s") == "4200.000"
    expect statuses(team)[2..] == ["replaced", "approved", "withdrawn", "withdrawn"]
    _ = decide(team, ids[1], "withdraw")
    expect team.value_on(3, "flow_m3s") == "4000.000"
    _ = decide(team, ids[0], "withdraw")
    expect team.value_on(3, "flow_m3s") == "2000.000"

    higher = team.calibrate(zero("01T00", "11"))
    expect team.value_on(3, "level_m") == "13.000"
    _ = decide(team, higher, "withdraw")
    expect team.value_on(3, "level_m") == "12.000"
  })
}

test "one that was replaced can't be decided on, but can come back and be replaced again" {
  with_server(() => {
    team = scene.with_readings([("01T12", "2")])
    first = team.otto.get("/posts/1/calibrations").int_at("items.2.id")
    for (top_flow, flow) in [(20_000, "4000.000"), (30_000, "6000.000")] {
      replacement = team.calibrate(straight_table("01T00", top_flow))
      for action in ["approve", "withdraw"] { expect decide(team, first, action).status() == 409 }
      expect team.value_on(1, "flow_m3s") == flow
      _ = decide(team, replacement, "withdraw")
      expect team.value_on(1, "flow_m3s") == "2000.000"
    }
  })
}

test "a correction doesn't come back over another, so its replacement can't be withdrawn till then" {
  with_server(() => {
    team = with_reading_on(4)
    _ = team.calibrate(correction("01T00", "05T00", "-0.4"))
    short = team.calibrate(correction("01T00", "03T00", "-0.2"))
    third = team.calibrate(correction("03T00", "05T00", "-0.6", start: "-0.2"))
    before = scene.river_rows()
    refusal = decide(team, short, "withdraw")
    expect refusal.status() == 409 and refusal.text_at("code") == "overlap"
    expect scene.river_rows() == before
    expect team.value_on(4, "corrected_level_m") == "11.500"

    _ = decide(team, third, "withdraw")
    expect team.value_on(4, "corrected_level_m") == "11.800"
    _ = decide(team, short, "withdraw")
    expect team.value_on(4, "corrected_level_m") == "11.650"
  })
}

test "one that comes back is listed just as it was before it was replaced" {
  with_server(() => {
    team = set_up()
    _ = team.calibrate(flood_level("01T00", "19"))
    approved = "/posts/1/calibrations?status=approved"
    before = team.otto.get(approved).body
    other = Team { ..team, ana: scene.add_account("bia", "hydrologist") }
    _ = decide(other, other.calibrate(flood_level("01T00", "18")), "withdraw")
    expect team.otto.get(approved).body == before
  })
}

test "after an upgrade, an old replacement can be undone, and an old withdrawal stays as it was" {
  // Flood level 1 was replaced by 2, which was withdrawn. Then 5 was approved, and replaced by 4,
  // and that by 3. Number 6 is for another date, and was approved at the same moment as 3.
  stored: Sql = """
    insert into account (name, role) values ('hugo', 'hydrologist');
    insert into post (name, utc_offset_minutes) values ('Manaus', -240);
    insert into calibration (post_id, starts_at, terms, proposed_by)
    select 1, at::timestamptz, jsonb_build_object('kind', 'flood_level', 'starts_at', at, 'level_m', 15), 2
    from unnest(array_fill('2020-05-01T04:00:00Z'::text, array[5]) || '2020-05-02T04:00:00Z'::text) at;
    update calibration set status = past.status,
      approved_by = 2, approved_at = to_timestamp(approved),
      retired_by = case when retired is not null then 2 end, retired_at = to_timestamp(retired)
    from (values
      (1, 'replaced', 1, 2), (2, 'withdrawn', 2, 3), (5, 'replaced', 4, 5), (4, 'replaced', 5, 6),
      (3, 'approved', 6, null), (6, 'approved', 6, null)) past (id, status, approved, retired)
    where calibration.id = past.id
    """

  scene.after_upgrade("add column replaced_by", stored, () => {
    ana = scene.add_account("ana", "hydrologist")
    team = Team { ana, otto: ana }
    expect statuses(team).join(" ") == "replaced withdrawn approved replaced replaced approved"
    for (id, left) in [
      (6, "approved replaced replaced"),
      (3, "withdrawn approved replaced"),
      (4, "withdrawn withdrawn approved"),
      (5, "withdrawn withdrawn withdrawn"),
    ] {
      expect decide(team, id, "withdraw").status() == 200
      expect statuses(team).join(" ") == "replaced withdrawn {left} withdrawn"
    }
  })
}

test "a zero records its move, which then can't be withdrawn from under it" {
  with_server(() => {
    team = set_up()
    id = team.propose(zero("01T00", "10"))
    expect team.ana.post("/moves/1/withdraw", "").status() == 409
    _ = decide(team, id, "withdraw")
    expect team.ana.post("/moves/1/withdraw", "").status() == 204
  })
}

test "a zero that's proposed as its move is withdrawn still has a move, and is used" {
  with_server(() => {
    team = set_up()
    _ = scene.report_move(team.otto, "01T00")
    _ = scene.send_readings(team.otto, [("01T07", "5")])
    replies = simulate(only: [], () => tasks.map_index(2, i => if i == 0 {
      team.otto.post("/posts/1/calibrations", zero("01T00", "10"))
    } else {
      team.ana.post("/moves/1/withdraw", "")
    }))

    // If the withdrawal came first, the zero reported the move again.
    moves = team.otto.get("/posts/1/moves").int_at("items.size")
    expect replies[0].status() == 201 and replies[1].status() == if moves == 2 { 204 } else { 409 }
    _ = decide(team, replies[0].int_at("id"), "approve")
    expect team.value_on(1, "level_m") == "15.000"
  })
}

test "approved corrections may share a visit, but not overlap" {
  with_server(() => {
    team = set_up()
    _ = team.calibrate(correction("01T00", "10T00", "-0.1"))
    _ = team.calibrate(correction("10T00", "20T00", "-0.2"))
    _ = team.calibrate(correction("10T00", "25T00", "-0.2"))
    longer = team.propose(correction("01T00", "11T00", "-0.1"))
    expect decide(team, longer, "approve").text_at("code") == "overlap"
    expect statuses(team) == ["approved", "replaced", "approved", "proposed"]
  })
}

test "approvals at the same time leave one table for a date, and no overlap" {
  with_server(() => {
    team = set_up()
    ids = [
      straight_table("01T00", 1000),
      straight_table("01T00", 2000),
      correction("01T00", "10T00", "-0.1"),
      correction("05T00", "15T00", "-0.1"),
    ].map(body => team.propose(body))

    replies = tasks.map_index(4, i => decide(team, ids[i], "approve").status())
    expect replies.sorted() == [200, 200, 200, 409]
    expect statuses(team).sorted() == ["approved", "approved", "proposed", "replaced"]
  })
}

test "a correction never comes back over one that's approved at the same time" {
  with_server(() => {
    team = set_up()
    _ = team.calibrate(correction("01T00", "05T00", "-0.4"))
    short = team.calibrate(correction("01T00", "03T00", "-0.2"))
    third = team.propose(correction("03T00", "05T00", "-0.6"))
    replies = simulate(only: [], () => tasks.map_index(2, i => if i == 0 {
      decide(team, short, "withdraw").status()
    } else {
      decide(team, third, "approve").status()
    }))

    expect replies.sorted() == [200, 409]
    expect statuses(team).join(" ")
      == if replies[0] == 200 {
        "approved withdrawn proposed"
      } else {
        "replaced approved approved"
      }
  })
}

test "terms that make no sense are refused" {
  with_server(() => {
    otto = set_up().otto
    for body in [
      correction("10T00", "10T00", "-0.1"),
      interpolation("01T00", "721"),
      interpolation("01T00", "-1"),
      interpolation("01T00", "1.5"),
      interpolation("01T00", "null"),
      interpolation("01T00", `"48"`),
      interpolation("01T00", "48").replace(`,"max_gap_hours":48`, ""),
      zero("01T00", "10001"),
      zero("01T00", "10").replace("zero", "hero"),
      straight_table("01T00", 1000).replace(`"level_m":20`, `"level_m":10`),
      straight_table("01T00", 1000)
        .replace(`"points"`, `"ends_at":"2020-04-01T00:00:00Z","points"`),
      straight_table("01T00", 1000).replace(`"points"`, `"end_at":"2021-04-01T00:00:00Z","points"`),
    ] {
      expect otto.post("/posts/1/calibrations", body).status() == 400
    }

    expect otto.post("/posts/2/calibrations", zero("01T00", "10")).status() == 404
  })
}
