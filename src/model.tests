// Compares the rows that a client gets with those of a slow model, which keeps only raw points and
// calls none of the server's code. main.tests and session.tests use it too.
import random
import ./cursor { Cursor }
import ./edits { Edit }
import ./labels
import ./points { Point, Span }
import ./protocol
import ./replies
import ./state { State }
import ./storage { Latest }

// A series' labels are in order of key.
data Source { metric: Text, labels: List<(Text, Text)> }

// Some lack a label, and some names are the start of others.
const sources: List<Source> = [
  Source { metric: "m", labels: [("dc", "0"), ("host", "0")] },
  Source { metric: "m", labels: [("dc", "0"), ("host", "1")] },
  Source { metric: "m", labels: [("dc", "1"), ("host", "10")] },
  Source { metric: "m", labels: [("host", "1")] },
  Source { metric: "m", labels: [] },
  Source { metric: "m2", labels: [("dc", "0"), ("host", "0")] },
]

fn name_of(metric: Str, pairs: [(Text, Text)]) -> Text {
  metric + pairs.map(((key, value)) => ",{key}={value}").join("")
}

// A write, or one stretch of a backfill. Each pair is a time and a value.
pub data Change { source: Int, cleared: (Int, Int)?, pairs: List<(Int, Int)> }

// Its labels are out of order, as a client may send them.
pub fn Change.series(self) -> Text {
  name_of(sources[@source].metric, sources[@source].labels.reversed())
}

pub data LabelTest { key: Text, operator: Text, values: List<Text> }

pub data Question {
  aggregates: List<Text>,
  metric: Text,
  tests: List<LabelTest>,
  keys: List<Text>,
  start: Int,
  end: Int,
  step: Int,
  offset: Int,
  fill: Text,
  across: Text?,
  hold: Int?,
  bridge: Int?,
}

// What follows the name in a PREPARE.
pub fn Question.query(self) -> Text {
  selector = @metric + @tests.map(it => ",{it.key}{it.operator}{it.values.join("|")}").join("")
  grouping = if @keys.is_empty() { "" } else { "BY {@keys.join(",")}" }
  across = @across.map(way => "ACROSS {way}") else ""
  hold = @hold.map(seconds => "HOLD {seconds}s") else ""
  bridge = @bridge.map(seconds => "BRIDGE {seconds}s") else ""
  options = "OFFSET {@offset}s {hold} {bridge} {grouping} {across} {@fill}"
  "{@aggregates.join(",")} {selector} STEP {@step}s {options}"
}

// ## The model

data Reading { source: Int, time: Int, value: Int }

pub type Model { readings: List<Reading> = [] }

pub fn Model.new() -> Model { Model {} }

fn Model.clear(edit self, source: Int, start: Int, end: Int) {
  @readings.retain(reading => not (reading.source == source and start <= reading.time < end))
}

pub fn Model.apply(edit self, change: Change) {
  if change.cleared is some((start, end)) { @clear(change.source, start, end) }
  for (time, value) in change.pairs {
    @clear(change.source, time, time + 1)
    @readings.push(Reading { source: change.source, time, value })
  }
}

fn Model.increase_at(self, reading: Reading) -> i128 {
  earlier = @readings.filter(other => other.source == reading.source and other.time < reading.time)
  before = earlier.max_by(other => other.time) else return 0
  if reading.value >= before.value { return i128(reading.value) - i128(before.value) }
  if reading.value > 0 { reading.value } else { 0 }
}

// Prints a fraction to the nearest thousandth.
fn decimal(above: i128, below: Int) -> Text {
  var thousandths = above.abs() * 1000 / below
  if above.abs() * 1000 % below * 2 >= below { thousandths += 1 }

  digits = thousandths.text().pad_start(4, '0')
  sign = if above < 0 and thousandths > 0 { "-" } else { "" }
  "{sign}{digits[..digits.size - 3]}.{digits[digits.size - 3..]}"
}

// Returns an aggregate's value as it's printed, or none if there are no readings.
fn Model.value(self, aggregate: Str, inside: [Reading]) -> Text? {
  values = inside.map(reading => reading.value)
  var sum: i128 = 0
  for value in values { sum += value }

  latest = try inside.map(reading => reading.time).max()
  match aggregate {
    "count" => "{inside.size}"
    "sum" => "{sum}"
    "min" => "{try values.min()}"
    "max" => "{try values.max()}"
    "avg" => decimal(sum, inside.size)
    "last" => "{try inside.filter(it => it.time == latest).map(it => it.value).max()}"
    else => {
      var increase: i128 = 0
      for reading in inside { increase += @increase_at(reading) }
      "{increase}"
    }
  }
}

// Combines printed values, as someone would by hand.
fn combine(across: Str, printed: [Text]) -> Text? {
  unit = if (try printed.first()).contains(".") { 1000 } else { 1 }
  numbers = printed.map(text => i128.parse(text.replace(".", "")) catch _ { panic("not a number") })
  var sum: i128 = 0
  for number in numbers { sum += number }

  combined = match across {
    "avg" => return decimal(sum, unit * numbers.size)
    "min" => try numbers.min()
    "max" => try numbers.max()
    else => sum
  }

  if unit == 1 { "{combined}" } else { decimal(combined, unit) }
}

// Returns a bucket's values as they're printed, or none if it has no readings.
fn Model.values(self, question: Question, inside: [Reading]) -> Text? {
  var values = List<Text>()
  for aggregate in question.aggregates {
    if question.across is some(across) {
      alone = sources_in(inside)
        .filter_map(source => @value(aggregate, inside.filter(it => it.source == source)))
      values.push(try combine(across, alone))
    } else {
      values.push(try @value(aggregate, inside))
    }
  }

  values.join(" ")
}

fn sources_in(readings: [Reading]) -> List<Int> { Set.of(readings.map(it => it.source)).keys() }

// Returns the latest earlier reading of each series that has none inside, if it's recent enough.
fn held_at(start: Int, hold: Int?, readings: [Reading], inside: [Reading]) -> List<Reading> {
  allowed = hold else return []
  sources_in(readings)
    .filter(source => not sources_in(inside).has(source))
    .filter_map(
      source => readings.filter(it => it.source == source and it.time < start).max_by(it => it.time)
    )
    .filter(reading => start - reading.time <= allowed)
}

// Returns the latest earlier reading of each series that has none inside, if its earliest later one
// is close enough to that.
fn bridged_in(start: Int, end: Int, bridge: Int?, readings: [Reading]) -> List<Reading> {
  allowed = bridge else return []
  sources_in(readings).filter_map(source => {
    own = readings.filter(it => it.source == source)
    if own.any(it => start <= it.time < end) { return none }

    before = try own.filter(it => it.time < start).max_by(it => it.time)
    after = try own.filter(it => it.time >= end).min_by(it => it.time)
    if after.time - before.time <= allowed { some(before) } else { none }
  })
}

// Returns the name of the series' group, or none if the series isn't selected.
fn Question.group_of(self, source: Source) -> Text? {
  if source.metric != @metric { return none }
  for label_test in @tests {
    is_listed = label_test.values.any(value => source.labels.has((label_test.key, value)))
    if label_test.operator == "=" and not is_listed { return none }
    if label_test.operator == "!=" and is_listed { return none }
  }

  name_of(@metric, source.labels.filter(((key, _)) => @keys.has(key)))
}

pub fn Model.rows(self, question: Question) -> List<Text> {
  var groups = Map<Text, List<Reading>>()
  if question.keys.is_empty() { groups[question.metric] = [] }
  for reading in @readings {
    name = question.group_of(sources[reading.source]) else continue
    groups.get_or_insert(name, []).push(reading)
  }

  groups.keys().sorted().flat_map(name => @group_rows(question, name, groups[name]))
}

fn Model.group_rows(self, question: Question, name: Str, readings: [Reading]) -> List<Text> {
  var rows = List<Text>(), filler: Text? = none
  if question.fill == "FILL zero" {
    filler = question.aggregates
      .map(it => if it == "avg" or question.across == "avg" { "0.000" } else { "0" })
      .join(" ")
  }

  var edge = question.offset - 100 * question.step
  while edge < question.end {
    (start, end) = (max(edge, question.start), min(edge + question.step, question.end))
    edge += question.step
    if start >= end { continue }

    inside = readings.filter(reading => start <= reading.time < end)
    held = held_at(start, question.hold, readings, inside)
      + bridged_in(start, end, question.bridge, readings)
    counts = " series={sources_in(inside).size} held={held.size}"
    turnout = if question.across is none { "" } else { counts }
    if @values(question, inside + held) is some(values) {
      mark = if held.is_empty() { "measured" } else { "filled" }
      rows.push("{name} {start} {end} {mark} {values}{turnout}")
      if question.fill == "FILL previous" { filler = values }
    } else if filler is some(values) {
      rows.push("{name} {start} {end} filled {values}{turnout}")
    } else {
      rows.push("{name} {start} {end} empty")
    }
  }

  rows
}

// ## The real code

// Stands in for the store.
pub data Fixed { held: Frozen<State> }

pub Fixed is Latest {
  fn state(self) -> Frozen<State> { @held }
}

fn real_edit(change: Change) -> Edit {
  (start, end) = change.cleared else (0, 0)
  points = change.pairs.map(((time, value)) => Point { time, value })
  Edit(labels.parse_series(change.series()), Span { start, end }, points)
}

fn real_rows(state: State, question: Question, page_size: Int) -> List<Text> {
  :prepare(_, query) = protocol.parse("PREPARE q {question.query()}") else panic("it isn't a query")

  opened = Frozen.of(copy state)
  range = Span { start: question.start, end: question.end }
  var reader = with Latest = Fixed { held: opened } { Cursor(opened, query, range) }
  var rows = List<Text>()
  while not reader.is_done() {
    page = with Latest = Fixed { held: opened } { reader.fetch(page_size) }
    reply = replies.fetched(page, false)
    for line in reply.lines()[1..] { rows.push(line) }
  }

  rows
}

// ## Random steps

pub fn pick(edit rng: random.Rng, choices: [Int]) -> Int { choices[rng.below(choices.size)] }

// Returns `count` of the words, in any order.
fn some_of(edit rng: random.Rng, words: [Text], count: Int) -> List<Text> {
  var shuffled = copy words
  rng.shuffle(edit shuffled)
  copy shuffled[..count]
}

// Most times are on or beside the edge of an hour or a day.
fn some_time(edit rng: random.Rng) -> Int {
  hour = 24 * rng.below(4) + pick(edit rng, [0, 0, 1, 12, 23, 23])
  hour * 3600 + pick(edit rng, [0, 1, 900, 1800, 3599])
}

fn some_range(edit rng: random.Rng) -> (Int, Int) {
  (one, other) = (some_time(edit rng), some_time(edit rng))
  (min(one, other), max(one, other) + pick(edit rng, if one == other { [1, 1] } else { [0, 1] }))
}

fn some_value(edit rng: random.Rng) -> Int {
  if rng.below(8) > 0 { return rng.below(30) - 5 }
  pick(edit rng, [Int.min_value(), Int.max_value()])
}

pub fn some_change(edit rng: random.Rng, is_backfill: Bool) -> Change {
  var times = Set<Int>(), cleared: (Int, Int)? = none
  for _ in 0..=rng.below(20) { times.add(some_time(edit rng)) }
  if is_backfill {
    (start, end) = some_range(edit rng)
    cleared = (start, end)
    times.retain(time => start <= time < end and time % 7 < 4)
  }

  pairs = times.keys().sorted().map(time => (time, some_value(edit rng)))
  Change { source: rng.below(sources.size), cleared, pairs }
}

fn some_label_test(edit rng: random.Rng) -> LabelTest {
  LabelTest {
    key: ["dc", "dc", "host", "host", "rack"][rng.below(5)],
    operator: ["=", "!="][rng.below(2)],
    values: some_of(edit rng, ["0", "1", "10"], pick(edit rng, [1, 2])),
  }
}

const aggregate_names: List<Text> = ["count", "sum", "min", "max", "increase", "avg", "last"]

pub fn some_question(edit rng: random.Rng) -> Question {
  (start, end) = some_range(edit rng)
  aggregate_count = pick(edit rng, [1, 3, 7, 7, 7])
  question = Question {
    aggregates: some_of(edit rng, aggregate_names, aggregate_count),
    metric: if rng.below(8) > 0 { "m" } else { "m2" },
    tests: List.filled_by(pick(edit rng, [0, 0, 1, 2]), _ => some_label_test(edit rng)),
    keys: some_of(edit rng, ["dc", "host", "rack"], rng.below(4)),
    start,
    end,
    step: pick(edit rng, [1_000, 1_800, 3_600, 7_200, 40_000, 86_400, 172_800, 999_999]),
    offset: pick(edit rng, [0, 0, 1, 1_800, 3_600]),
    fill: ["", "FILL zero", "FILL previous"][rng.below(3)],
    across: none,
    hold: none,
    bridge: none,
  }

  across = ["sum", "avg", "min", "max"][rng.below(4)]
  of_gauges = Question {
    ..question,
    aggregates: some_of(edit rng, ["avg", "last", "min", "max"], pick(edit rng, [1, 4, 4])),
    fill: ["", "FILL zero"][rng.below(2)],
    across,
  }

  seconds = pick(edit rng, [0, 1, 899, 900, 1_800, 3_599, 3_600, 40_000, 86_400, 999_999])
  match rng.below(5) {
    0 => Question { ..question, across }
    1 => Question { ..of_gauges, hold: seconds }
    2 => Question { ..of_gauges, bridge: seconds }
    else => question
  }
}

test "after any writes and backfills, every row is what the raw points give" (seed: u64) {
  set_time_limit(120s)
  var rng = random.new(seed), state = State(), model = Model()
  for _ in 0..8 {
    changes = List.filled_by(1 + rng.below(6), _ => some_change(edit rng, rng.below(2) == 0))
    for change in changes { model.apply(change) }
    _ = state.commit(changes.map(real_edit))

    question = some_question(edit rng)
    page_size = pick(edit rng, [1, 3, 50, 10_000])
    expect real_rows(state, question, page_size) == model.rows(question)
  }
}

test "with BRIDGE, a whole bucket's row is the model's from any range and in any pages" (
  seed: u64,
) {
  set_time_limit(120s)
  var rng = random.new(seed), state = State(), model = Model()
  changes = List.filled_by(4, _ => some_change(edit rng, is_backfill: false))
  for change in changes { model.apply(change) }
  _ = state.commit(changes.map(real_edit))

  whole = Question {
    ..some_question(edit rng),
    aggregates: ["last"],
    start: 0,
    end: 4 * 86_400,
    step: pick(edit rng, [1_800, 3_600, 40_000]),
    fill: "",
    across: "sum",
    hold: none,
    bridge: pick(edit rng, [3_600, 39_600, 40_000, 86_400, 999_999]),
  }

  all_rows = model.rows(whole)
  for _ in 0..3 {
    (start, end) = some_range(edit rng)
    rows = real_rows(state, Question { ..whole, start, end }, pick(edit rng, [1, 3, 10_000]))
    expect whole_buckets(rows, whole.step, start, end)
      == whole_buckets(all_rows, whole.step, start, end)
  }
}

// Returns the rows that are a whole step long, and lie from `start` up to `end`.
fn whole_buckets(rows: [Text], step: Int, start: Int, end: Int) -> List<Text> {
  rows.filter(row => {
    [_, some(from), some(to), ..] =
      row.words().map(word => word.to_int())[..] else panic("it isn't a row")
    start <= from and to <= end and to - from == step
  })
}
