// Where a revision meets the published days around it.
import keys { KeyChecks }
import tasks
import time
import server/scenarios { Reply }
import ./calendar
import ./scene {
  Team, column, expect_issued, expect_step, publish_days, send_readings, set_up, with_server, zero,
}

with scenarios
with Keys, KeyChecks = scene.test_keys()

const six_days: List<Int> = [1, 2, 3, 4, 5, 6]

// The river stands at 15 m. The gauge was lowered by 2 m on the 3rd, and nobody has said so yet.
fn with_lowered_gauge(days: [Int] = six_days) -> Team {
  team = set_up()
  _ = team.calibrate(zero("01T00", "10"))
  for day in days {
    _ = send_readings(team.otto, [("0{day}T07", if day < 3 { "5" } else { "7" })])
  }

  team
}

fn survey(team: Team) { _ = team.calibrate(zero("03T00", "8")) }

fn published_levels(team: Team, more: Str = "") -> Text {
  series = team.ask("published", 1, 6, more)
  column(series, "days", "corrected_level_m").map(level => level.replace(".000", "")).join(" ")
}

test "after a late survey, a revision has to take in all of the days that it changed" {
  with_server(() => {
    team = with_lowered_gauge()
    _ = publish_days(team.ana, 1, 6)
    survey(team)
    expect_step(team, 3, 4, named: [5])
    expect_step(team, 5, 6, named: [4])
    expect_step(team, 4, 4, named: [3, 5])
    expect publish_days(team.ana, 1, 2).text_at("code") == "nothing_changed"
    expect_issued(publish_days(team.ana, 3, 6), number: 2, changed_days: 4)
    expect published_levels(team) == "15 15 15 15 15 15"
  })
}

test "new days aren't published after ones that are out of date" {
  with_server(() => {
    team = with_lowered_gauge()
    _ = publish_days(team.ana, 1, 4)
    survey(team)
    expect_step(team, 5, 6, named: [4])
    expect_issued(publish_days(team.ana, 3, 6), number: 2, changed_days: 4)
  })
}

test "a neighbour is the nearest day that was published with a level" {
  with_server(() => {
    team = with_lowered_gauge([1, 2, 3, 4, 6])
    _ = publish_days(team.ana, 1, 6)
    survey(team)
    expect_step(team, 3, 4, named: [6])
  })
}

test "a neighbour is out of date if it now has no level" {
  with_server(() => {
    team = with_lowered_gauge()
    _ = publish_days(team.ana, 1, 6)
    _ = scene.report_move(team.otto, "03T00")
    expect_step(team, 3, 4, named: [5])
    expect_issued(publish_days(team.ana, 3, 6), number: 2, changed_days: 4)
    expect published_levels(team) == "15 15 null null null null"
  })
}

test "a hydrologist may allow a step, and just a revision that needed that says so" {
  with_server(() => {
    team = with_lowered_gauge()
    _ = publish_days(team.ana, 1, 6)
    survey(team)
    unwilling = `{"from":"2020-05-03","to":"2020-05-04","reason":"survey","allow_step":false}`
    expect team.ana.post("/posts/1/revisions", unwilling).text_at("code") == "leaves_step"
    expect publish_days(team.ana, 1, 2, allow_step: true).text_at("code") == "nothing_changed"
    expect_issued(publish_days(team.ana, 3, 4, allow_step: true), 2, 2, step_allowed: true)
    expect published_levels(team) == "15 15 15 15 17 17"
    expect_issued(publish_days(team.ana, 5, 6, allow_step: true), 3, 2, step_allowed: false)
    expect published_levels(team, "&revision=1") == "15 15 17 17 17 17"

    flags = column(team.otto.get("/posts/1/revisions"), "items", "step_allowed")
    expect flags == ["false", "true", "false"]
    for i, flag in flags {
      expect team.otto.get("/posts/1/revisions/{i + 1}").json_at("revision.step_allowed") == flag
    }
  })
}

test "a day whose level a revision took away is no longer a neighbour" {
  with_server(() => {
    team = with_lowered_gauge()
    _ = publish_days(team.ana, 1, 6)
    for day in [3, 5] {
      _ = team.otto.post("/readings/{day}/withdraw", "")
      expect publish_days(team.ana, day, day, allow_step: true).status() == 201
    }

    _ = team.calibrate(zero("01T00", "11"))
    expect_step(team, 4, 4, named: [2, 6])
  })
}

test "a late reading puts a neighbour out of date just if it changes its level or its peak" {
  // The first changes only the level, the second both, and the third only the peak.
  heights = each(("4.998", "5"), ("5.002", "5"), ("5.5", "4.5"))
  with_server(() => {
    team = with_lowered_gauge()
    _ = publish_days(team.ana, 1, 1)
    _ = send_readings(team.otto, [("01T17", "5")])
    expect_issued(publish_days(team.ana, 2, 2), number: 2, changed_days: 1)
    _ = send_readings(team.otto, [("02T17", heights.0), ("02T18", heights.1)])
    expect_step(team, 3, 3, named: [2])
  })
}

test "a day that was published with only a peak is a neighbour too" {
  with_server(() => {
    team = scene.calibrated()
    for day in 1..=5 {
      height = if day < 3 { "5" } else { "7" }
      _ = send_readings(team.otto, [("0{day}T07", height), ("0{day}T17", height)])
    }

    _ = scene.report_move(team.otto, "05T12")
    _ = publish_days(team.ana, 1, 5)
    fifth = team.ask("published", 5, 5)
    expect fifth.json_at("days.0.peak_level_m") == "17.000"
    expect fifth.json_at("days.0.level_m") == "null"

    survey(team)
    expect_step(team, 3, 4, named: [5])
    expect_issued(publish_days(team.ana, 3, 5), number: 2, changed_days: 3)
    expect team.ask("published", 5, 5).json_at("days.0.peak_level_m") == "15.000"
  })
}

test "a gauge that was moved after a day's last sample leaves no false flood on that day" {
  with_server(() => {
    team = scene.calibrated()
    _ = team.calibrate(scene.interpolation("01T00", "48"))
    quarters = List.filled_by(
      4 * 96 + 1,
      i => "0{1 + i / 96}T{(i / 4 % 24).zero_pad(2)}:{(i % 4 * 15).zero_pad(2)}",
    )
    _ = send_readings(team.otto, quarters.map(at => (at, if at < "02T23:40" { "4" } else { "6" })))
    _ = publish_days(team.ana, 1, 4)
    _ = team.calibrate(zero("02T23:40", "8"))
    expect_step(team, 3, 4, named: [2])
    expect_issued(publish_days(team.ana, 2, 4), number: 2, changed_days: 3)

    expect column(team.ask("published", 1, 4), "days", "peak_level_m")
      == List.filled(4, Text("14.000"))
    expect team.ask("published/floods", 1, 4).json_at("floods") == "[]"
  })
}

// Each of the days has a reading at 17:00 that has no level, so it's published with only a peak.
// Their morning readings keep their numbers, 1 to 6.
fn with_only_peaks_on(days: [Int]) -> Team {
  team = with_lowered_gauge()
  for day in days {
    _ = scene.report_move(team.otto, "0{day}T12")
    _ = send_readings(team.otto, [("0{day}T17", "1")])
    _ = team.calibrate(zero("0{day}T23", "10"))
  }

  _ = publish_days(team.ana, 1, 6)
  team
}

test "a revision can have four neighbours, and its refusal names them all" {
  with_server(() => {
    team = with_only_peaks_on([2, 5])
    for at in ["01T00", "02T23", "05T23"] { _ = team.calibrate(zero(at, "11")) }
    expect publish_days(team.ana, 3, 4).text_at("error")
      == "that would leave a step, since what was published for "
        + "2020-05-01, 2020-05-02, 2020-05-05 and 2020-05-06 is out of date"
    expect_issued(publish_days(team.ana, 3, 4, allow_step: true), 2, 2, step_allowed: true)
  })
}

test "a refusal names a day once, though it's the nearest with a level and with a peak" {
  with_server(() => {
    team = scene.with_readings(
      ["01T12", "02T12", "02T17", "03T12", "04T12", "05T12"].map(at => (at, "2"))
    )
    _ = scene.report_move(team.otto, "02T15")
    _ = team.calibrate(zero("03T00", "10"))
    _ = publish_days(team.ana, 1, 5)
    for at in ["01T00", "03T00"] { _ = team.calibrate(zero(at, "11")) }

    refusal = publish_days(team.ana, 3, 4)
    expect refusal.text_at("code") == "leaves_step"
    expect refusal.text_at("error")
      == "that would leave a step, since what was published for "
        + "2020-05-01, 2020-05-02 and 2020-05-05 is out of date"
    expect_issued(publish_days(team.ana, 1, 5), number: 2, changed_days: 5)
  })
}

test "a neighbour with only a peak is out of date just if it now has another, or none" {
  with_server(() => {
    team = with_only_peaks_on([4, 5])
    _ = team.calibrate(zero("04T12", "10"))  // The 4th gains a mean level, and keeps its peak.
    _ = team.otto.post("/readings/5/withdraw", "")
    _ = send_readings(team.otto, [("03T17", "7")])
    expect_issued(publish_days(team.ana, 3, 3), number: 2, changed_days: 1)
    expect_step(team, 4, 4, named: [5])

    // Once the 5th is published with no peak, the 4th is the nearest that has one.
    expect_issued(publish_days(team.ana, 5, 5), number: 3, changed_days: 1)
    _ = team.calibrate(zero("04T12", "17"))
    _ = send_readings(team.otto, [("06T17", "7")])
    expect_step(team, 6, 6, named: [4])
  })
}

test "a correction, a table or a flood level puts no neighbour out of date" {
  with_server(() => {
    team = with_lowered_gauge()
    _ = publish_days(team.ana, 1, 6)
    _ = team.calibrate(scene.correction("01T07", "06T07", "-0.5"))
    expect_issued(publish_days(team.ana, 3, 4), number: 2, changed_days: 2)
    expect published_levels(team) == "15 15 16.800 16.700 17 17"

    _ = team.calibrate(scene.straight_table("01T00", 1000))
    expect_issued(publish_days(team.ana, 3, 4), number: 3, changed_days: 2)
    _ = team.calibrate(scene.flood_level("01T00", "12"))
    expect_issued(publish_days(team.ana, 3, 4), number: 4, changed_days: 2)
  })
}

test "a neighbour may be further away than one request can cover" {
  with_server(() => {
    team = with_lowered_gauge()
    _ = publish_days(team.ana, 1, 6)
    _ = team.calibrate(zero("01T00", "11"))
    body = `{"from":"1800-01-01","to":"1800-01-01","reason":"an old ledger"}`
    refusal = team.ana.post("/posts/1/revisions", body)
    expect refusal.text_at("code") == "leaves_step" and refusal.contains("2020-05-01")
  })
}

test "a refusal writes a date as the replies do" {
  date =
    time.Date.of(each(1000, 2999), each(1, 10, 12), each(9, 10, 31)) else panic("that's a date")
  expect "{calendar.in_sentence(date)}" == "{date}"
}

test "the other refusals come before a step's" {
  with_server(() => {
    team = with_lowered_gauge()
    _ = publish_days(team.ana, 1, 6)
    reviewed = team.ana.get("/posts/1/comparison?from=2020-05-01&to=2020-05-04")
    survey(team)
    expect scene.publish_reviewed(team.ana, "2020-05-04", reviewed).text_at("code")
      == "stale_comparison"
    unfinished = `{"from":"2020-05-05","to":"2027-03-01","reason":"early"}`
    expect team.ana.post("/posts/1/revisions", unfinished).status() == 400
  })
}

test "a survey and two revisions at the same time leave no step between the revisions" {
  set_time_limit(5m)
  with_server(() => {
    team = with_lowered_gauge()
    id = team.propose(zero("03T00", "8"))
    _ = team.calibrate(zero("03T00", "10"))
    replies = simulate(only: [], () => tasks.map_index(2, i => if i == 0 {
      publish_days(team.ana, 3, 4)
    } else {
      expect team.ana.post("/calibrations/{id}/approve", "").status() == 200
      publish_days(team.ana, 5, 6)
    }))

    expect replies[0].status() == 201
    if replies[1].status() == 201 {
      expect published_levels(team) == "15 15 15 15"
    } else {
      expect replies[1].text_at("code") == "leaves_step" and published_levels(team) == "17 17"
    }
  })
}

type DayOfMay = Int where 1 <= it <= 6
type Dates = (DayOfMay, DayOfMay)
type Revisions = List<Dates> where it.size <= 4

// A move may be reported at once, though its zero comes late.
data Visit { is_skipped: Bool, move: Move }
type Move = stays | secret(Zero) | reported(Zero)
type Zero = Int where 7 <= it <= 12

fn publish_between(team: Team, dates: Dates) -> Reply {
  publish_days(team.ana, min(dates.0, dates.1), max(dates.0, dates.1), team.post)
}

// Each published day that has a level, in order, and that level.
fn known_levels(team: Team) -> List<(Int, Text)> {
  series = team.ask("published", 1, 6)
  (dates, levels) = (column(series, "days", "date"), column(series, "days", "corrected_level_m"))
  six_days.filter_map(day => {
    level = levels[try dates.find("\"2020-05-0{day}\"")]
    if level == "null" { none } else { (day, copy level) }
  })
}

test "still water stays still where a revision meets the days around it" (
  visits: [Visit; 6],
  before_surveys: Revisions,
  after_surveys: Revisions,
  bridges_gaps: Bool,
) {
  set_time_limit(5m)
  with_server(() => {
    team = set_up()
    _ = team.calibrate(zero("01T00", "10"))
    if bridges_gaps { _ = team.calibrate(scene.interpolation("01T00", "720")) }
    var zero_m = 10, surveys = List<Text>()
    for i, visit in visits {
      if visit.move is :secret(moved_to) | :reported(moved_to) {
        zero_m = moved_to
        surveys.push(zero("0{i + 1}T06", "{zero_m}"))
      }

      if visit.move is :reported(_) { _ = scene.report_move(team.otto, "0{i + 1}T06") }
      if not visit.is_skipped {
        _ = send_readings(team.otto, [("0{i + 1}T07", "{15 - zero_m}")])
      }
    }

    for dates in before_surveys { expect publish_between(team, dates).status() is 201 | 409 }
    for body in surveys { _ = team.calibrate(body) }
    for dates in after_surveys {
      reply = publish_between(team, dates)
      if reply.status() != 201 {
        expect reply.text_at("code") is "leaves_step" | "nothing_changed"
        continue
      }

      levels = known_levels(team)
      is_revised = levels.map(((day, _)) => min(dates.0, dates.1) <= day <= max(dates.0, dates.1))
      for i in 1..levels.size {
        if is_revised[i - 1] != is_revised[i] { expect levels[i - 1].1 == levels[i].1 }
      }
    }

    // The whole record can always be put right.
    _ = publish_days(team.ana, 1, 6)
    read = six_days.filter(day => not visits[day - 1].is_skipped)
    expected = six_days.filter(
      day => read.has(day)
        or (bridges_gaps and read.any(each => each < day) and read.any(each => each > day))
    )
    expect known_levels(team) == expected.map(day => (day, Text("15.000")))
  })
}

// The gauge is read every evening, just before and just after the time when it may be moved. So a
// move can spoil a day's peak and leave its level, or spoil a rise and leave the day's own levels.
test "no false level, peak or rise is left where a revision meets the days around it" (
  moves: [Zero?; 5],
  is_surveyed_late: [Bool; 5],
  revisions: Revisions,
  is_weighted: Bool,
) {
  set_time_limit(5m)
  with_server(() => {
    team = set_up()
    _ = team.calibrate(zero("01T00", "10"))
    if is_weighted { _ = team.calibrate(scene.interpolation("01T00", "48")) }
    var zero_m = 10, surveys = List<Text>()
    for i, move in moves {
      before = zero_m
      if move is some(moved_to) {
        zero_m = moved_to
        body = zero("0{i + 1}T23:40", "{zero_m}")
        if is_surveyed_late[i] { surveys.push(body) } else { _ = team.calibrate(body) }
      }

      _ = send_readings(team.otto, [
        ("0{i + 1}T23:30", "{15 - before}"),
        ("0{i + 1}T23:45", "{15 - zero_m}"),
      ])
    }

    _ = publish_days(team.ana, 1, 6)
    for body in surveys { _ = team.calibrate(body) }
    for dates in revisions {
      reply = publish_between(team, dates)
      if reply.status() != 201 {
        expect reply.text_at("code") is "leaves_step" | "nothing_changed"
        continue
      }

      // The river stood at 15 m throughout. Nobody read it on the 6th.
      series = team.ask("published", 1, 5)
      (first, last) = (min(dates.0, dates.1), max(dates.0, dates.1))
      for day in max(first - 1, 1)..=min(last + 1, 5) {
        for field in ["level_m", "peak_level_m"] {
          expect series.json_at("days.{day - 1}.{field}") == "15.000"
        }

        if day >= max(first, 2) { expect series.json_at("days.{day - 1}.rise_m") == "0.000" }
      }
    }
  })
}
