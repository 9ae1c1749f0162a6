// Runs generated histories on the server and on a plain model, which is written from NOTES.md and
// calls none of the program's code. The model counts in hours from the first of May, in millimetres
// and in litres a second.
import keys { KeyChecks }
import server/scenarios
import ./scene { Team }

with scenarios
with Keys, KeyChecks = scene.test_keys()

const day_count = 3

// A time, in steps of eight hours, so that things often coincide.
type Slot = Int where 0 <= it < 3 * day_count
type Small = Int where 0 <= it <= 11
type Kind = zero | table | correction | flood_level

type Action =
  | read(Slot, Small)
  | withdraw_reading(Small)
  | move(Slot)
  | propose(Kind, Slot, Small)
  | calibrate(Kind, Slot, Small)
  | withdraw(Small)
  | publish(Slot, Slot)

type Actions = List<Action> where it.size <= 24

// `value` is a level, a table's top flow, or what a correction reaches after 16 hours.
data Entry { id: Int, kind: Kind, hour: Int, value: Int }
data Height { id: Int, hour: Int, mm: Int, is_withdrawn: Bool = false }

data Values {
  readings: Int,
  level: Int?,
  corrected: Int?,
  peak: Int?,
  flow: Int?,
  no_flow: Text?,
  is_flooded: Bool?,
}

// Days are counted from 0, and one that has never been published is missing.
type Series = Map<Int, Values>

data Model {
  heights: List<Height> = [],
  moves: List<Int> = [],
  approved: List<Entry> = [],
  issued: List<Series> = [Map()],  // The whole series after each revision, from 0.
}

// ## What the evidence gives

fn nearest(top: Int, bottom: Int) -> Int { (2 * top + bottom).floor_div(2 * bottom) }

fn Model.latest(self, kind: Kind, hour: Int) -> Entry? {
  @approved
    .filter(each => each.kind == kind and each.hour <= hour)
    .sorted_by(each => each.hour)
    .last()
}

fn Model.level(self, height: Height) -> Int? {
  zero = try @latest(:zero, height.hour)
  if @moves.any(moved => zero.hour < moved <= height.hour) { none } else { zero.value + height.mm }
}

fn Model.corrected(self, height: Height) -> Int? {
  level = try @level(height)
  silt = @latest(:correction, height.hour) else return level
  if @approved.any(each => each.kind == :table and silt.hour < each.hour <= height.hour) {
    return level
  }

  level + nearest(silt.value * min(height.hour - silt.hour, 16), 16)
}

fn Model.no_flow(self, height: Height) -> Text? {
  level = @corrected(height) else return "no_zero"
  if @latest(:table, height.hour) is none { return "no_table" }
  if level < 10_000 { "below_table" } else if level > 20_000 { "above_table" } else { none }
}

fn Model.flow(self, height: Height) -> Int? {
  if @no_flow(height) is not none { return none }
  (level, table) = (try @corrected(height), try @latest(:table, height.hour))
  nearest(table.value * 1000 * (level - 10_000), 10_000)
}

fn Model.is_flooded(self, height: Height) -> Bool? {
  (try @level(height)) >= (try @latest(:flood_level, height.hour)).value
}

fn mean(values: [Int?]) -> Int? {
  if values.is_empty() or values.has(none) { return none }
  nearest(values.filter_map(value => value).sum(), values.size)
}

fn Model.standing(self, day: Int) -> List<Height> {
  @heights
    .filter(height => height.hour / 24 == day and not height.is_withdrawn)
    .sorted_by(height => height.hour)
}

fn Model.values(self, day: Int) -> Values {
  heights = @standing(day)
  floods = heights.map(height => @is_flooded(height))
  is_unknown = floods.is_empty() or floods.has(none)
  reasons = heights.filter_map(height => @no_flow(height))
  Values {
    readings: heights.size,
    level: mean(heights.map(height => @level(height))),
    corrected: mean(heights.map(height => @corrected(height))),
    peak: heights.filter_map(height => @level(height)).max(),
    flow: mean(heights.map(height => @flow(height))),
    no_flow: if heights.is_empty() { "no_readings" } else { reasons.first() },
    is_flooded: if floods.has(true) { true } else if is_unknown { none } else { false },
  }
}

fn Model.current(self, days: [Int]) -> Series { Map.of(days, day => (day, @values(day))) }

fn days_from(first: Int, last: Int) -> List<Int> {
  List.filled_by(last - first + 1, i => first + i)
}

fn changed_days(before: Series, after: Series) -> List<Int> {
  after.keys().sorted().filter(day => before.get(day) != after.get(day))
}

// ## How the server would write that

fn thousandths(value: Int?) -> Text {
  n = value else return "null"
  "{if n < 0 { "-" } else { "" }}{n.abs() / 1000}.{(n.abs() % 1000).zero_pad(3)}"
}

fn quoted(text: Text?) -> Text { "\"{text else return "null"}\"" }
fn date(day: Int) -> Text { "2020-05-{(day + 1).zero_pad(2)}" }
fn stamp(hour: Int) -> Text { "{(1 + hour / 24).zero_pad(2)}T{(hour % 24).zero_pad(2)}" }
fn array(items: [Text]) -> Text { "[{items.join(",")}]" }

fn object(fields: [(Str, Str)]) -> Text {
  "\{{fields.map(((name, value)) => "\"{name}\":{value}").join(",")}}"
}

fn day_json(series: Series, day: Int) -> Text {
  values = series.get(day) else return "null"
  object([
    ("date", quoted(date(day))),
    ("readings", "{values.readings}"),
    ("level_m", thousandths(values.level)),
    ("corrected_level_m", thousandths(values.corrected)),
    ("peak_level_m", thousandths(values.peak)),
    ("flow_m3s", thousandths(values.flow)),
    ("no_flow", quoted(values.no_flow)),
    ("is_flooded", if values.is_flooded is some(known) { "{known}" } else { "null" }),
  ])
}

fn days_json(series: Series) -> Text {
  array(series.keys().sorted().map(day => day_json(series, day)))
}

fn changes_json(before: Series, after: Series) -> Text {
  array(changed_days(before, after).map(day => object([
    ("date", quoted(date(day))),
    ("before", day_json(before, day)),
    ("after", day_json(after, day)),
  ])))
}

fn floods_json(series: Series) -> Text {
  flooded = series.keys().sorted().filter(day => series[day].is_flooded == true)
  array(flooded.filter(day => not flooded.has(day - 1)).map(first => {
    var last = first, peak = first
    while flooded.has(last + 1) {
      last += 1
      if (series[last].peak else panic("flooded")) > (series[peak].peak else panic("flooded")) {
        peak = last
      }
    }

    object([
      ("from", quoted(date(first))),
      ("to", quoted(date(last))),
      ("days", "{last - first + 1}"),
      ("peak_date", quoted(date(peak))),
      ("peak_level_m", thousandths(series[peak].peak)),
      ("may_start_earlier", "{series.get(first - 1)?.is_flooded != false}"),
      ("may_end_later", "{series.get(last + 1)?.is_flooded != false}"),
    ])
  }))
}

// ## Reads, which are compared with the model

fn ask(team: Team, route: Str, days: [Int], more: Str = "") -> scenarios.Reply {
  team.otto.get(
    "/posts/{team.post}/{route}?from={date(days[0])}&to={date(days[days.size - 1])}{more}"
  )
}

fn Model.check_current(self, team: Team, days: [Int]) {
  current = @current(days)
  expect ask(team, "daily", days).json_at("days") == days_json(current)
  expect ask(team, "floods", days).json_at("floods") == floods_json(current)
  expect ask(team, "comparison", days).json_at("changes")
    == changes_json(@issued[@issued.size - 1], current)
}

fn Model.check_conversions(self, team: Team, days: [Int]) {
  (steps, heights) = (ask(team, "conversions", days), days.flat_map(day => @standing(day)))
  expect steps.int_at("items.size") == heights.size
  for i, height in heights {
    expect steps.int_at("items.{i}.reading_id") == height.id
    expect steps.json_at("items.{i}.level_m") == thousandths(@level(height))
    expect steps.json_at("items.{i}.corrected_level_m") == thousandths(@corrected(height))
    expect steps.json_at("items.{i}.flow_m3s") == thousandths(@flow(height))
    expect steps.json_at("items.{i}.no_flow") == quoted(@no_flow(height))
  }
}

fn Model.check_revision(self, team: Team, number: Int, days: [Int]) {
  listed = team.otto.get("/posts/{team.post}/revisions/{number}")
  expect listed.json_at("changes") == changes_json(@issued[number - 1], @issued[number])

  var issued = copy @issued[number]
  issued.retain((day, _) => days.has(day))
  as_of = "&revision={number}"
  expect ask(team, "published", days, as_of).json_at("days") == days_json(issued)
  expect ask(team, "published/floods", days, as_of).json_at("floods") == floods_json(issued)
  expect ask(team, "comparison", days, as_of).json_at("changes")
    == changes_json(issued, @current(days))
}

// ## Writes, which are made on both

fn Model.propose(edit self, team: Team, kind: Kind, hour: Int, n: Small) -> Entry {
  (at, value) = (
    stamp(hour),
    match kind {
      :zero => 9000 + 333 * n
      :table => 1000 + 777 * n
      :correction => 107 * n - 700
      :flood_level => 10_000 + 1000 * n
    },
  )

  if kind == :zero { @moves.push(hour) }
  id = team.propose(match kind {
    :zero => scene.zero(at, thousandths(value))
    :table => scene.straight_table(at, value)
    :correction => scene.correction(at, stamp(hour + 16), thousandths(value))
    :flood_level => scene.flood_level(at, thousandths(value))
  })

  Entry { id, kind, hour, value }
}

fn Model.approve(edit self, team: Team, new: Entry) {
  status = team.ana.post("/calibrations/{new.id}/approve", "").status()
  overlaps = new.kind == :correction
    and @approved.any(each => each.kind == :correction and (each.hour - new.hour).abs() == 8)
  expect status == if overlaps { 409 } else { 200 }
  if overlaps { return }
  @approved.retain(each => each.kind != new.kind or each.hour != new.hour)
  @approved.push(new)
}

fn Model.read(edit self, team: Team, hour: Int, mm: Int) {
  reply = scene.send_readings(team.otto, [(stamp(hour), thousandths(mm))])
  if @heights.any(each => each.hour == hour and each.mm == mm) {
    expect reply.int_at("added") == 0
  } else if @heights.any(each => each.hour == hour and not each.is_withdrawn) {
    expect reply.status() == 409
  } else {
    expect reply.int_at("added") == 1
    @heights.push(Height { id: @heights.size + 1, hour, mm })
  }
}

fn Model.publish(edit self, team: Team, first: Int, last: Int) {
  var series = copy @issued[@issued.size - 1]
  current = @current(days_from(first, last))
  changed = changed_days(series, current)
  reply = scene.publish_days(team.ana, first + 1, last + 1)
  expect reply.status() == if changed.is_empty() { 409 } else { 201 }
  if changed.is_empty() { return }

  expect reply.int_at("number") == @issued.size and reply.int_at("changed_days") == changed.size
  for day, values in current { series[day] = values }
  @issued.push(series)
}

fn Model.act(edit self, team: Team, action: Action) {
  match action {
    :read(slot, n) => @read(team, 8 * slot, 1000 * n)
    :withdraw_reading(n) => if not @heights.is_empty() {
      edit height = @heights[n % @heights.size]
      status = team.otto.post("/readings/{height.id}/withdraw", "").status()
      expect status == if height.is_withdrawn { 409 } else { 204 }
      height.is_withdrawn = true
    }
    :move(slot) => {
      expect scene.report_move(team.otto, stamp(8 * slot)).status() == 200
      @moves.push(8 * slot)
    }
    :propose(kind, slot, n) => _ = @propose(team, kind, 8 * slot, n)
    :calibrate(kind, slot, n) => @approve(team, @propose(team, kind, 8 * slot, n))
    :withdraw(n) => if not @approved.is_empty() {
      gone = @approved.remove(n % @approved.size)
      expect team.ana.post("/calibrations/{gone.id}/withdraw", "").status() == 200
    }
    :publish(a, b) => @publish(team, min(a, b) / 3, max(a, b) / 3)
  }
}

// Each history begins with a post that's in use and published, so that most steps change something.
const opening: List<Action> = [
  :calibrate(:zero, 0, 3),
  :calibrate(:table, 0, 0),
  :calibrate(:flood_level, 0, 5),
  :read(0, 2),
  :read(2, 3),
  :read(3, 5),
  :read(7, 9),
  :publish(0, 8),
]

test "the server agrees with a plain model" (actions: Actions, a: Slot, b: Slot) {
  set_time_limit(5m)
  scene.with_server(() => {
    (team, all_days) = (scene.set_up(), days_from(0, day_count - 1))
    var model = Model {}
    for action in opening + actions + [Action.publish(0, 8)] {
      model.act(team, action)
      model.check_current(team, all_days)
    }

    // Every revision is still as it was issued, and a read of fewer days is cut to fit.
    for days in [all_days, days_from(min(a, b) / 3, max(a, b) / 3)] {
      model.check_current(team, days)
      model.check_conversions(team, days)
      for number in 1..model.issued.size { model.check_revision(team, number, days) }
    }
  })
}
