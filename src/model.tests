// Runs generated histories on the server and on a plain model, which is written from the rules in
// README.md and NOTES.md, and calls none of the program's code. The model counts in hours from the
// first of May at Manaus, in millimetres and in litres a second.
import keys { KeyChecks }
import server/scenarios
import ./scene { Team }

with scenarios
with Keys, KeyChecks = scene.test_keys()

const day_count = 4

// A time, in steps of eight hours, so that things often coincide. The last is on the fourth day at
// the eastern post.
type Slot = Int where 0 <= it <= 8
type DayNumber = Int where 0 <= it < day_count
type Small = Int where 0 <= it <= 11
type Kind = zero | table | correction | flood_level | interpolation

// An action that picks an earlier row takes a Small, and counts back from the newest.
type Action =
  | read(Slot, Small)
  | withdraw_reading(Small)
  | restore_reading(Small)
  | move(Slot)
  | withdraw_move(Small)
  | propose(Kind, Slot, Small)
  | calibrate(Kind, Slot, Small)
  | approve(Small)
  | withdraw(Small)
  | publish(DayNumber, DayNumber)
  | publish_allowing_step(DayNumber, DayNumber)

type Post = manaus | eastern
type History = List<(Post, Action)> where it.size <= 40

type Status = proposed | approved | retired

// `value` is a level, a table's top flow, the longest gap, or what a correction reaches from
// `first` after `lasts` hours. `replaced` is the position of the entry that this one replaced.
data Entry {
  id: Int = 0,
  status: Status = :proposed,
  kind: Kind,
  hour: Int,
  value: Int,
  first: Int = 0,
  lasts: Int = 16,
  ends: Int? = none,
  replaced: Int? = none,
}

data Height { id: Int, hour: Int, mm: Int, is_withdrawn: Bool = false, is_restored: Bool = false }
data Move { id: Int, hour: Int, is_withdrawn: Bool = false }

// A reading or a sample, that many minutes into its hour. Calibrations start on the hour.
data Spot { hour: Int, minutes: Int, level: Int? }

data Values {
  readings: Int,
  method: Text,
  level: Int?,
  rise: Int? = none,
  corrected: Int?,
  peak: Int?,
  flow: Int?,
  no_flow: Text?,
  is_flooded: Bool?,
  has_unknown_reading: Bool,
}

// Days are counted from 0, and one that has never been published is missing.
type Series = Map<Int, Values>

// One post, whose midnight comes `hours_ahead` before that of Manaus.
data Model {
  hours_ahead: Int = 0,
  heights: List<Height> = [],
  moves: List<Move> = [],
  entries: List<Entry> = [],
  issued: List<Series> = [Map()],  // The whole series after each revision, from 0.
  with_steps: List<Int> = [],      // The numbers of the revisions that were allowed a step.
}

// ## What the evidence gives

fn nearest(top: Int, bottom: Int) -> Int { (2 * top + bottom).floor_div(2 * bottom) }

fn Model.approved(self, kind: Kind) -> List<Entry> {
  @entries.filter(each => each.kind == kind and each.status == :approved)
}

fn Model.latest(self, kind: Kind, hour: Int) -> Entry? {
  @approved(kind).filter(each => each.hour <= hour).sorted_by(each => each.hour).last()
}

fn Model.level(self, height: Height) -> Int? {
  zero = try @latest(:zero, height.hour)
  if @moves.any(move => not move.is_withdrawn and zero.hour < move.hour <= height.hour) {
    return none
  }

  zero.value + height.mm
}

fn Model.spot(self, height: Height) -> Spot {
  Spot { hour: height.hour, minutes: 0, level: @level(height) }
}

// The level at half past that hour. Readings are on the hour, so none is at the sample's own time.
fn Model.sample(self, hour: Int) -> Int? {
  heights = @heights.filter(each => not each.is_withdrawn).sorted_by(each => each.hour)
  before = try heights.last_where(each => each.hour <= hour)
  after = try heights.first_where(each => each.hour > hour)
  gap = after.hour - before.hour
  if gap > (try @latest(:interpolation, hour)).value { return none }
  (first, last) = (try @level(before), try @level(after))
  first + nearest((last - first) * (60 * (hour - before.hour) + 30), 60 * gap)
}

fn Model.corrected(self, spot: Spot) -> Int? {
  level = try spot.level
  silt = @latest(:correction, spot.hour) else return level
  if @approved(:table).any(table => silt.hour < table.hour <= spot.hour) { return level }
  minutes = min(60 * (spot.hour - silt.hour) + spot.minutes, 60 * silt.lasts)
  level + silt.first + nearest((silt.value - silt.first) * minutes, 60 * silt.lasts)
}

fn Model.no_flow(self, spot: Spot) -> Text? {
  level = @corrected(spot) else return "no_zero"
  table = @latest(:table, spot.hour) else return "no_table"
  if table.ends is some(end) and spot.hour >= end { return "no_table" }
  if level < 10_000 { "below_table" } else if level > 20_000 { "above_table" } else { none }
}

fn Model.flow(self, spot: Spot) -> Int? {
  if @no_flow(spot) is not none { return none }
  (level, table) = (try @corrected(spot), try @latest(:table, spot.hour))
  nearest(table.value * 1000 * (level - 10_000), 10_000)
}

fn Model.is_flooded(self, spot: Spot) -> Bool? {
  (try spot.level) >= (try @latest(:flood_level, spot.hour)).value
}

fn mean(values: [Int?]) -> Int? {
  if values.is_empty() or values.has(none) { return none }
  nearest(values.filter_map(value => value).sum(), values.size)
}

fn Model.standing(self, day: Int) -> List<Height> {
  @heights
    .filter(height => (height.hour + @hours_ahead) / 24 == day and not height.is_withdrawn)
    .sorted_by(height => height.hour)
}

fn Model.values(self, day: Int) -> Values {
  var values = @values_alone(day)
  if values.level is some(level) and @values_alone(day - 1).level is some(before) {
    values.rise = level - before
  }

  values
}

fn Model.values_alone(self, day: Int) -> Values {
  read = @standing(day).map(height => @spot(height))
  hours = List.filled_by(24, i => 24 * day - @hours_ahead + i)
  sampled = hours.map(hour => Spot { hour, minutes: 30, level: @sample(hour) })
  both = (read + sampled).sorted_by(spot => (spot.hour, spot.minutes))
  is_covered = both.all(spot => spot.level is not none)
  (averaged, counted) = if is_covered { (sampled, both) } else { (read, read) }

  floods = counted.map(spot => @is_flooded(spot))
  is_unknown =
    floods.is_empty() or floods.has(none) or sampled.any(spot => @is_flooded(spot) == true)
  reasons = counted.filter_map(spot => @no_flow(spot))
  Values {
    readings: read.size,
    method: if not is_covered { "plain" } else if read.is_empty() { "filled" } else { "weighted" },
    level: mean(averaged.map(spot => spot.level)),
    corrected: mean(averaged.map(spot => @corrected(spot))),
    peak: counted.filter_map(spot => spot.level).max(),
    flow: if reasons.is_empty() { mean(averaged.map(spot => @flow(spot))) } else { none },
    no_flow: if counted.is_empty() { "no_readings" } else { reasons.first() },
    is_flooded: if floods.has(true) { true } else if is_unknown { none } else { false },
    has_unknown_reading: read.any(spot => spot.level is none),
  }
}

fn Model.current(self, days: [Int]) -> Series { Map.of(days, day => (day, @values(day))) }

fn days_from(first: Int, last: Int) -> List<Int> {
  List.filled_by(last - first + 1, i => first + i)
}

fn changed_days(before: Series, after: Series) -> List<Int> {
  after.keys().sorted().filter(day => before.get(day) != after.get(day))
}

fn neighbours(series: Series, first: Int, last: Int) -> List<Int> {
  with_level = series.keys().filter(day => series[day].level is not none)
  with_peak = series.keys().filter(day => series[day].peak is not none)
  further = nearest_outside(with_peak, first, last).filter(day => series[day].level is none)
  (nearest_outside(with_level, first, last) + further).sorted()
}

fn nearest_outside(days: [Int], first: Int, last: Int) -> List<Int> {
  [days.filter(day => day < first).max(), days.filter(day => day > last).min()].filter_map(
    day => day
  )
}

fn is_out_of_date(issued: Values, current: Values, is_right_after: Bool) -> Bool {
  if issued.level is none { return issued.peak != current.peak }
  if is_right_after and issued.rise is not none and issued.rise != current.rise { return true }
  (issued.level, issued.peak) != (current.level, current.peak)
}

// ## How the server would write that

fn thousandths(value: Int?) -> Text {
  n = value else return "null"
  "{if n < 0 { "-" } else { "" }}{n.abs() / 1000}.{(n.abs() % 1000).zero_pad(3)}"
}

fn quoted(text: Text?) -> Text { "\"{text else return "null"}\"" }
fn date(day: Int) -> Text { "2020-05-{(day + 1).zero_pad(2)}" }
fn stamp(hour: Int) -> Text { "{(1 + hour / 24).zero_pad(2)}T{(hour % 24).zero_pad(2)}" }
fn array(items: [Text]) -> Text { "[{items.join(",")}]" }

fn object(fields: [(Str, Str)]) -> Text {
  "\{{fields.map(((name, value)) => "\"{name}\":{value}").join(",")}}"
}

fn day_json(series: Series, day: Int) -> Text {
  values = series.get(day) else return "null"
  object([
    ("date", quoted(date(day))),
    ("readings", "{values.readings}"),
    ("method", quoted(values.method)),
    ("level_m", thousandths(values.level)),
    ("rise_m", thousandths(values.rise)),
    ("corrected_level_m", thousandths(values.corrected)),
    ("peak_level_m", thousandths(values.peak)),
    ("flow_m3s", thousandths(values.flow)),
    ("no_flow", quoted(values.no_flow)),
    ("is_flooded", if values.is_flooded is some(known) { "{known}" } else { "null" }),
  ])
}

fn days_json(series: Series) -> Text {
  array(series.keys().sorted().map(day => day_json(series, day)))
}

fn changes_json(before: Series, after: Series) -> Text {
  array(changed_days(before, after).map(day => object([
    ("date", quoted(date(day))),
    ("before", day_json(before, day)),
    ("after", day_json(after, day)),
  ])))
}

fn floods_json(series: Series) -> Text {
  flooded = series.keys().sorted().filter(day => series[day].is_flooded == true)
  filled = series.keys().filter(day => series[day].method == "filled")
  array(flooded.filter(day => not flooded.has(day - 1)).map(first => {
    var last = first, peak = first
    while flooded.has(last + 1) {
      last += 1
      if (series[last].peak else panic("flooded")) > (series[peak].peak else panic("flooded")) {
        peak = last
      }
    }

    may_start_earlier = series.get(first - 1)?.is_flooded != false
    may_end_later = series.get(last + 1)?.is_flooded != false
    has_unknown_reading = days_from(first, last).any(day => series[day].has_unknown_reading)
    highest = days_from(first, last).filter(day => series[day].peak == series[peak].peak)
    is_in_doubt =
      has_unknown_reading or filled.any(day => highest.any(top => (day - top).abs() <= 1))
    object([
      ("from", quoted(date(first))),
      ("to", quoted(date(last))),
      ("days", "{last - first + 1}"),
      ("filled_days", "{filled.count(day => first <= day <= last)}"),
      ("peak_date", quoted(date(peak))),
      ("peak_level_m", thousandths(series[peak].peak)),
      ("may_start_earlier", "{may_start_earlier}"),
      ("may_end_later", "{may_end_later}"),
      ("peak_may_be_higher", "{is_in_doubt or may_start_earlier or may_end_later}"),
    ])
  }))
}

// ## Reads, which are compared with the model

// The model's day 0 is the 1st of May.
fn ask_about(team: Team, route: Str, days: [Int], more: Str = "") -> scenarios.Reply {
  team.ask(route, days[0] + 1, days[days.size - 1] + 1, more)
}

fn Model.check_current(self, team: Team, days: [Int]) {
  current = @current(days)
  expect ask_about(team, "daily", days).json_at("days") == days_json(current)
  expect ask_about(team, "floods", days).json_at("floods") == floods_json(current)
  expect ask_about(team, "comparison", days).json_at("changes")
    == changes_json(@issued[@issued.size - 1], current)
}

fn Model.check_conversions(self, team: Team, days: [Int]) {
  (steps, heights) = (ask_about(team, "conversions", days), days.flat_map(day => @standing(day)))
  expect steps.int_at("items.size") == heights.size
  for i, height in heights {
    expect steps.int_at("items.{i}.reading_id") == height.id
    expect steps.json_at("items.{i}.level_m") == thousandths(@level(height))
    expect steps.json_at("items.{i}.corrected_level_m") == thousandths(@corrected(@spot(height)))
    expect steps.json_at("items.{i}.flow_m3s") == thousandths(@flow(@spot(height)))
    expect steps.json_at("items.{i}.no_flow") == quoted(@no_flow(@spot(height)))
  }
}

fn Model.check_revision(self, team: Team, number: Int, days: [Int]) {
  listed = team.otto.get("/posts/{team.post}/revisions/{number}")
  expect listed.json_at("changes") == changes_json(@issued[number - 1], @issued[number])
  step_allowed = "{@with_steps.has(number)}"
  expect listed.json_at("revision.step_allowed") == step_allowed
  expect team.otto.get("/posts/{team.post}/revisions").json_at("items.{number - 1}.step_allowed")
    == step_allowed

  var issued = copy @issued[number]
  issued.retain((day, _) => days.has(day))
  as_of = "&revision={number}"
  expect ask_about(team, "published", days, as_of).json_at("days") == days_json(issued)
  expect ask_about(team, "published/floods", days, as_of).json_at("floods") == floods_json(issued)
  expect ask_about(team, "comparison", days, as_of).json_at("changes")
    == changes_json(issued, @current(days))
}

// ## Writes, which are made on both

// The position of the nth item from the end, going round again if there are too few.
fn pick(size: Int, n: Small) -> Int { size - 1 - n % size }

fn Model.has_height_at(self, hour: Int) -> Bool {
  @heights.any(each => each.hour == hour and not each.is_withdrawn)
}

fn Model.read(edit self, team: Team, hour: Int, mm: Int) {
  reply = scene.send_readings(team.otto, [(stamp(hour), thousandths(mm))], team.post)
  if @heights.any(each => each.hour == hour and each.mm == mm) {
    expect reply.int_at("added") == 0
  } else if @has_height_at(hour) {
    expect reply.status() == 409
  } else {
    expect reply.int_at("added") == 1
    listed = ask_about(team, "readings", days_from(0, day_count - 1))
    expect listed.int_at("items.size") == @heights.size + 1
    id = listed.int_at("items.{@heights.count(each => each.hour <= hour)}.id")
    @heights.push(Height { id, hour, mm })
  }
}

fn Model.withdraw_reading(edit self, team: Team, at: Int) {
  edit height = @heights[at]
  path = "/readings/{height.id}/withdraw"
  if height.is_restored and not height.is_withdrawn {
    expect team.otto.post(path, "").status() == 403
  }

  status = (if height.is_restored { team.ana } else { team.otto }).post(path, "").status()
  expect status == if height.is_withdrawn { 409 } else { 204 }
  height.is_withdrawn = true
}

fn Model.restore_reading(edit self, team: Team, at: Int) {
  (id, hour, mm) = (@heights[at].id, @heights[at].hour, @heights[at].mm)
  reply = team.ana.post("/readings/{id}/restore", "")
  expect reply.status() == if @has_height_at(hour) { 409 } else { 201 }
  if not @has_height_at(hour) {
    @heights.push(Height { id: reply.int_at("id"), hour, mm, is_restored: true })
  }
}

// The server has recorded a move at that hour, which is new unless one stood there already.
fn Model.note_move(edit self, team: Team, hour: Int) {
  if @moves.any(move => move.hour == hour and not move.is_withdrawn) { return }
  listed = team.otto.get("/posts/{team.post}/moves")
  expect listed.int_at("items.size") == @moves.size + 1
  @moves.push(Move {
    id: listed.int_at("items.{@moves.count(move => move.hour <= hour)}.id"),
    hour,
  })
}

fn Model.withdraw_move(edit self, team: Team, at: Int) {
  edit move = @moves[at]
  is_refused = move.is_withdrawn
    or @entries.any(
      each => each.kind == :zero and each.hour == move.hour and each.status != :retired
    )
  expect team.ana.post("/moves/{move.id}/withdraw", "").status()
    == if is_refused { 409 } else { 204 }
  if not is_refused { move.is_withdrawn = true }
}

fn Model.propose(edit self, team: Team, kind: Kind, hour: Int, n: Small) {
  entry = match kind {
    :zero => Entry { kind, hour, value: 9000 + 333 * n }
    :table => Entry {
      kind,
      hour,
      value: 1000 + 777 * n,
      ends: if n % 2 == 1 { hour + 16 } else { none },
    }
    :correction => Entry {
      kind,
      hour,
      value: 107 * n - 700,
      first: -45 * (n % 3),
      lasts: if n % 2 == 1 { 8 } else { 16 },
    }
    :flood_level => Entry { kind, hour, value: 10_000 + 1000 * n }
    :interpolation => Entry { kind, hour, value: 8 * n }
  }

  (at, value) = (stamp(hour), thousandths(entry.value))
  id = team.propose(match kind {
    :zero => scene.zero(at, value)
    :table => scene.straight_table(at, entry.value, entry.ends.map(end => stamp(end)))
    :correction =>
      scene.correction(at, stamp(hour + entry.lasts), value, start: thousandths(entry.first))
    :flood_level => scene.flood_level(at, value)
    :interpolation => scene.interpolation(at, "{entry.value}")
  })

  @entries.push(Entry { ..entry, id })
  if kind == :zero { @note_move(team, hour) }
}

// One with the same start doesn't count, since only one of the two would stand.
fn Model.would_overlap(self, new: Entry) -> Bool {
  new.kind == :correction
    and @approved(:correction).any(
      each => each.hour < new.hour < each.hour + each.lasts
        or new.hour < each.hour < new.hour + new.lasts
    )
}

fn Model.approve(edit self, team: Team, at: Int) {
  new = @entries[at]
  is_refused = @would_overlap(new) or new.status != :proposed
  status = team.ana.post("/calibrations/{new.id}/approve", "").status()
  expect status == if is_refused { 409 } else { 200 }
  if is_refused { return }

  replaced = @entries.find_where(
    each => each.kind == new.kind and each.hour == new.hour and each.status == :approved
  )
  if replaced is some(earlier) { @entries[earlier].status = :retired }
  @entries[at] = Entry { ..new, status: :approved, replaced }
}

fn Model.withdraw(edit self, team: Team, at: Int) {
  entry = @entries[at]
  is_refused = entry.status == :retired
    or (entry.replaced is some(earlier) and @would_overlap(@entries[earlier]))
  status = team.ana.post("/calibrations/{entry.id}/withdraw", "").status()
  expect status == if is_refused { 409 } else { 200 }
  if is_refused { return }

  @entries[at].status = :retired
  if entry.replaced is some(earlier) { @entries[earlier].status = :approved }
}

fn Model.publish(edit self, team: Team, first: Int, last: Int, allow_step: Bool = false) {
  var series = copy @issued[@issued.size - 1]
  current = @current(days_from(first, last))
  changed = changed_days(series, current)
  out_of_date = neighbours(series, first, last)
    .filter(day => is_out_of_date(series[day], @values(day), day == last + 1))
  reply = scene.publish_days(team.ana, first + 1, last + 1, team.post, allow_step)
  if changed.is_empty() {
    expect reply.status() == 409 and reply.text_at("code") == "nothing_changed"
    return
  }

  if not out_of_date.is_empty() and not allow_step {
    expect reply.status() == 409 and reply.text_at("code") == "leaves_step"
    expect days_from(0, day_count - 1).filter(day => reply.contains(date(day))) == out_of_date
    return
  }

  expect reply.status() == 201
  expect reply.int_at("number") == @issued.size and reply.int_at("changed_days") == changed.size
  expect reply.json_at("step_allowed") == "{not out_of_date.is_empty()}"
  if not out_of_date.is_empty() { @with_steps.push(@issued.size) }
  for day, values in current { series[day] = values }
  @issued.push(series)
}

fn Model.act(edit self, team: Team, action: Action) {
  match action {
    :read(slot, n) => @read(team, 8 * slot, 1000 * n)
    :withdraw_reading(n) => @withdraw_reading(team, pick(@heights.size, n))
    :restore_reading(n) => @restore_reading(team, pick(@heights.size, n))
    :move(slot) => {
      expect scene.report_move(team.otto, stamp(8 * slot), team.post).status() == 200
      @note_move(team, 8 * slot)
    }
    :withdraw_move(n) => @withdraw_move(team, pick(@moves.size, n))
    :propose(kind, slot, n) => @propose(team, kind, 8 * slot, n)
    :calibrate(kind, slot, n) => {
      @propose(team, kind, 8 * slot, n)
      @approve(team, @entries.size - 1)
    }
    :approve(n) => @approve(team, pick(@entries.size, n))
    :withdraw(n) => @withdraw(team, pick(@entries.size, n))
    :publish(a, b) => @publish(team, min(a, b), max(a, b))
    :publish_allowing_step(a, b) => @publish(team, min(a, b), max(a, b), allow_step: true)
  }
}

// Each post begins in use and published, so that most steps change something. The two have their
// evidence at the same times, so that it would clash if they were mixed up.
fn opening(post: Post) -> List<Action> {
  n = Int(post)
  [
    :calibrate(:zero, 0, 3 - n),
    :calibrate(:table, 0, 2 * n),
    :calibrate(:flood_level, 0, 5 - n),
    :read(0, 2 - 2 * n),
    :read(2, 3),
    :read(3, 5 + 6 * n),
    :read(7, 9),
    :publish(0, 2),
  ]
}

// Here each post begins with a weighted day and a filled one. The gap is as long as is allowed.
fn opening_with_gaps(post: Post) -> List<Action> {
  n = Int(post)
  [
    :calibrate(:zero, 0, 3 - n),
    :calibrate(:table, 0, 2 * n),
    :calibrate(:flood_level, 0, 5 - n),
    :calibrate(:interpolation, 0, 4),
    :read(0, 2),
    :read(2 + 2 * n, 7),
    :read(6 + 2 * n, 1),
    :publish(0, 2),
  ]
}

test "the server agrees with a plain model" (history: History, a: DayNumber, b: DayNumber) {
  set_time_limit(5m)
  compare_with_model(opening, history, a, b)
}

test "the server agrees with the model across gaps" (history: History, a: DayNumber, b: DayNumber) {
  set_time_limit(5m)
  compare_with_model(opening_with_gaps, history, a, b)
}

// This doesn't ask the model what should happen. It only uses it to make a history.
test "approving a replacement and then withdrawing it leaves every current value as it was" (
  history: History,
  n: Small,
) {
  set_time_limit(5m)
  scene.with_server(() => {
    (team, all_days) = (scene.set_up(), days_from(0, day_count - 1))
    var model = Model {}
    for action in opening_with_gaps(:manaus)
        + [:calibrate(:correction, 1, 0)]
        + history.map(step => step.1) {
      model.act(team, action)
    }

    routes = ["daily", "conversions", "floods", "comparison"]
    before = routes.map(route => ask_about(team, route, all_days).body)
    for standing in model.entries.filter(each => each.status == :approved) {
      model.propose(team, standing.kind, standing.hour, n)
      path = "/calibrations/{model.entries[model.entries.size - 1].id}"
      approval = team.ana.post("{path}/approve", "")
      expect approval.status() == 200 or approval.text_at("code") == "overlap"
      expect team.ana.post("{path}/withdraw", "").status() == 200
      expect routes.map(route => ask_about(team, route, all_days).body) == before
    }
  })
}

fn compare_with_model(
  begin: fn(Post) -> List<Action>,
  history: History,
  a: DayNumber,
  b: DayNumber,
) {
  scene.with_server(() => {
    (manaus, all_days) = (scene.set_up(), days_from(0, day_count - 1))
    teams = [manaus, manaus.add_post("Eastern", 240)]
    var models = [Model {}, Model { hours_ahead: 8 }]
    for i, post in Post.all {
      for action in begin(post) { models[i].act(teams[i], action) }
      models[i].check_current(teams[i], all_days)
    }

    for (post, action) in history {
      i = Int(post)
      models[i].act(teams[i], action)
      models[i].check_current(teams[i], all_days)
    }

    // Every revision is still as it was issued, and a read of fewer days is cut to fit.
    for i, edit model in models {
      model.publish(teams[i], 0, day_count - 1)
      for days in [all_days, days_from(min(a, b), max(a, b))] {
        model.check_current(teams[i], days)
        model.check_conversions(teams[i], days)
        for number in 1..model.issued.size { model.check_revision(teams[i], number, days) }
      }
    }
  })
}
