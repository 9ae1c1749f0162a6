// Runs generated histories on the server and on a plain model, which is written from NOTES.md and
// calls none of the program's code. The model counts in hours from the first of May, in millimetres
// and in litres a second.
import keys { KeyChecks }
import server/scenarios { Reply }
import ./scene { Team, column }

with scenarios
with Keys, KeyChecks = scene.test_keys()

const day_count = 3

// A time, in steps of eight hours, so that things often coincide.
type Slot = Int where 0 <= it < 3 * day_count
type Small = Int where 0 <= it <= 11
type Kind = zero | table | correction | flood_level

type Action =
  | read(Slot, Small)
  | withdraw_reading(Small)
  | move(Slot)
  | propose(Kind, Slot, Small)
  | calibrate(Kind, Slot, Small)
  | withdraw(Small)
  | publish(Slot, Slot)

type Actions = List<Action> where it.size <= 24

// `value` is a level, a table's top flow, or what a correction reaches after 16 hours.
data Entry { id: Int, kind: Kind, hour: Int, value: Int }
data Height { id: Int, hour: Int, mm: Int, is_withdrawn: Bool = false }

// A day's count of readings, and its levels, flow and flood, each as the server would write it.
type Values = List<Text>

const fields: List<Text> = [
  "readings", "level_m", "corrected_level_m", "peak_level_m", "flow_m3s", "is_flooded",
]

data Model {
  heights: List<Height> = [],
  moves: List<Int> = [],
  approved: List<Entry> = [],
  issued: List<Map<Int, Values>> = [Map()],  // The whole series after each revision, from 0.
}

fn nearest(top: Int, bottom: Int) -> Int { (2 * top + bottom).floor_div(2 * bottom) }

fn thousandths(value: Int?) -> Text {
  n = value else return "null"
  "{if n < 0 { "-" } else { "" }}{n.abs() / 1000}.{(n.abs() % 1000).zero_pad(3)}"
}

fn stamp(hour: Int) -> Text { "{(1 + hour / 24).zero_pad(2)}T{(hour % 24).zero_pad(2)}" }

fn Model.latest(self, kind: Kind, hour: Int) -> Entry? {
  @approved
    .filter(each => each.kind == kind and each.hour <= hour)
    .sorted_by(each => each.hour)
    .last()
}

fn Model.level(self, height: Height) -> Int? {
  zero = try @latest(:zero, height.hour)
  if @moves.any(moved => zero.hour < moved <= height.hour) { none } else { zero.value + height.mm }
}

fn Model.corrected(self, height: Height) -> Int? {
  level = try @level(height)
  silt = @latest(:correction, height.hour) else return level
  if @approved.any(each => each.kind == :table and silt.hour < each.hour <= height.hour) {
    return level
  }

  level + nearest(silt.value * min(height.hour - silt.hour, 16), 16)
}

fn Model.flow(self, height: Height) -> Int? {
  (level, table) = (try @corrected(height), try @latest(:table, height.hour))
  if 10_000 <= level <= 20_000 {
    nearest(table.value * 1000 * (level - 10_000), 10_000)
  } else {
    none
  }
}

fn Model.is_flooded(self, height: Height) -> Bool? {
  (try @level(height)) >= (try @latest(:flood_level, height.hour)).value
}

fn mean(values: [Int?]) -> Text {
  if values.is_empty() or values.has(none) { return "null" }
  thousandths(nearest(values.filter_map(value => value).sum(), values.size))
}

fn Model.values(self, day: Int) -> Values {
  heights = @heights.filter(height => height.hour / 24 == day and not height.is_withdrawn)
  floods = heights.map(height => @is_flooded(height))
  is_unknown = floods.is_empty() or floods.has(none)
  [
    "{heights.size}",
    mean(heights.map(height => @level(height))),
    mean(heights.map(height => @corrected(height))),
    thousandths(heights.filter_map(height => @level(height)).max()),
    mean(heights.map(height => @flow(height))),
    if floods.has(true) { "true" } else if is_unknown { "null" } else { "false" },
  ]
}

fn values_in(reply: Reply, list: Str, prefix: Str = "") -> List<Values> {
  columns = fields.map(field => column(reply, list, "{prefix}{field}"))
  List.filled_by(reply.int_at("{list}.size"), i => columns.map(values => copy values[i]))
}

fn Model.propose(edit self, team: Team, kind: Kind, hour: Int, n: Small) -> Entry {
  (at, value) = (
    stamp(hour),
    match kind {
      :zero => 9000 + 333 * n
      :table => 1000 + 777 * n
      :correction => 107 * n - 700
      :flood_level => 10_000 + 1000 * n
    },
  )

  if kind == :zero { @moves.push(hour) }
  id = team.propose(match kind {
    :zero => scene.zero(at, thousandths(value))
    :table => scene.straight_table(at, value)
    :correction => scene.correction(at, stamp(hour + 16), thousandths(value))
    :flood_level => scene.flood_level(at, thousandths(value))
  })

  Entry { id, kind, hour, value }
}

fn Model.approve(edit self, team: Team, new: Entry) {
  status = team.ana.post("/calibrations/{new.id}/approve", "").status()
  overlaps = new.kind == :correction
    and @approved.any(each => each.kind == :correction and (each.hour - new.hour).abs() == 8)
  expect status == if overlaps { 409 } else { 200 }
  if overlaps { return }
  @approved.retain(each => each.kind != new.kind or each.hour != new.hour)
  @approved.push(new)
}

fn Model.read(edit self, team: Team, hour: Int, mm: Int) {
  reply = scene.send_readings(team.otto, [(stamp(hour), thousandths(mm))])
  if @heights.any(each => each.hour == hour and each.mm == mm) {
    expect reply.int_at("added") == 0
  } else if @heights.any(each => each.hour == hour and not each.is_withdrawn) {
    expect reply.status() == 409
  } else {
    expect reply.int_at("added") == 1
    @heights.push(Height { id: @heights.size + 1, hour, mm })
  }
}

fn Model.publish(edit self, team: Team, first: Int, last: Int) {
  var series = copy @issued[@issued.size - 1], changed = List<Int>()
  for day in first..=last {
    if series.get(day) != @values(day) { changed.push(day) }
    series[day] = @values(day)
  }

  reply = scene.publish_days(team.ana, first + 1, last + 1)
  expect reply.status() == if changed.is_empty() { 409 } else { 201 }
  if changed.is_empty() { return }

  listed = team.otto.get("/posts/1/revisions/{@issued.size}")
  expect column(listed, "changes", "date") == changed.map(day => "\"2020-05-0{day + 1}\"")
  expect values_in(listed, "changes", "after.") == changed.map(day => @values(day))
  @issued.push(series)
}

fn Model.act(edit self, team: Team, action: Action) {
  match action {
    :read(slot, n) => @read(team, 8 * slot, 1000 * n)
    :withdraw_reading(n) => if not @heights.is_empty() {
      edit height = @heights[n % @heights.size]
      status = team.otto.post("/readings/{height.id}/withdraw", "").status()
      expect status == if height.is_withdrawn { 409 } else { 204 }
      height.is_withdrawn = true
    }
    :move(slot) => {
      expect scene.report_move(team.otto, stamp(8 * slot)).status() == 200
      @moves.push(8 * slot)
    }
    :propose(kind, slot, n) => _ = @propose(team, kind, 8 * slot, n)
    :calibrate(kind, slot, n) => @approve(team, @propose(team, kind, 8 * slot, n))
    :withdraw(n) => if not @approved.is_empty() {
      gone = @approved.remove(n % @approved.size)
      expect team.ana.post("/calibrations/{gone.id}/withdraw", "").status() == 200
    }
    :publish(a, b) => @publish(team, min(a, b) / 3, max(a, b) / 3)
  }
}

// Each history begins with a post that's in use and published, so that most steps change something.
const opening: List<Action> = [
  :calibrate(:zero, 0, 3),
  :calibrate(:table, 0, 0),
  :calibrate(:flood_level, 0, 5),
  :read(0, 2),
  :read(2, 3),
  :read(3, 5),
  :read(7, 9),
  :publish(0, 8),
]

test "the server agrees with a plain model" (actions: Actions) {
  set_time_limit(5m)
  scene.with_server(() => {
    (team, dates) = (scene.set_up(), "from=2020-05-01&to=2020-05-0{day_count}")
    var model = Model {}
    for action in opening + actions + [Action.publish(0, 8)] {
      model.act(team, action)
      expect values_in(team.otto.get("/posts/1/daily?{dates}"), "days")
        == List.filled_by(day_count, day => model.values(day))
    }

    for number in 1..model.issued.size {
      expect values_in(team.otto.get("/posts/1/published?{dates}&revision={number}"), "days")
        == model.issued[number].values()
    }
  })
}
