// Compares the rows that a client gets with those of a slow model, which keeps only raw points and
// calls none of the server's code.
import random
import ./cursor { Cursor }
import ./edits { Edit }
import ./labels
import ./points { Point, Span }
import ./protocol
import ./replies
import ./state { State }

// Hosts 0 and 1 are in one data center, and host 2 is in another.
const host_count = 3

fn center_of(host: Int) -> Int { host / 2 }

data Question { start: Int, end: Int, step: Int, offset: Int, fill: Text }

// ## The model

data Reading { host: Int, time: Int, value: Int }

type Model { readings: List<Reading> = [] }

fn Model.clear(edit self, host: Int, start: Int, end: Int) {
  @readings.retain(reading => not (reading.host == host and start <= reading.time < end))
}

fn Model.write(edit self, reading: Reading) {
  @clear(reading.host, reading.time, reading.time + 1)
  @readings.push(reading)
}

fn Model.increase_at(self, reading: Reading) -> i128 {
  earlier = @readings.filter(other => other.host == reading.host and other.time < reading.time)
  before = earlier.max_by(other => other.time) else return 0
  if reading.value >= before.value { return i128(reading.value) - i128(before.value) }
  if reading.value > 0 { reading.value } else { 0 }
}

fn Model.values(self, center: Int, start: Int, end: Int) -> Text? {
  inside =
    @readings.filter(reading => center_of(reading.host) == center and start <= reading.time < end)
  values = inside.map(reading => reading.value)
  var sum: i128 = 0, increase: i128 = 0
  for reading in inside {
    sum += reading.value
    increase += @increase_at(reading)
  }

  "{inside.size} {sum} {try values.min()} {try values.max()} {increase}"
}

fn Model.rows(self, question: Question) -> List<Text> {
  var rows = List<Text>()
  for center in Set.of(@readings.map(reading => center_of(reading.host))).keys().sorted() {
    var filler: Text? = if question.fill == "FILL zero" { "0 0 0 0 0" } else { none }
    var edge = question.offset - 100 * question.step
    while edge < question.end {
      (start, end) = (max(edge, question.start), min(edge + question.step, question.end))
      edge += question.step
      if start >= end { continue }

      if @values(center, start, end) is some(values) {
        rows.push("m,dc={center} {start} {end} measured {values}")
        if question.fill == "FILL previous" { filler = values }
      } else if filler is some(values) {
        rows.push("m,dc={center} {start} {end} filled {values}")
      } else {
        rows.push("m,dc={center} {start} {end} empty")
      }
    }
  }

  rows
}

// ## The real code

fn real_rows(state: State, question: Question, page_size: Int) -> List<Text> {
  options = "STEP {question.step}s OFFSET {question.offset}s BY dc {question.fill}"
  :prepare(_, query) = protocol.parse("PREPARE q count,sum,min,max,increase m {options}")
    else panic("it isn't a query")

  var reader =
    Cursor(Frozen.of(copy state), query, Span { start: question.start, end: question.end })
  var rows = List<Text>()
  while not reader.is_done() {
    reply = replies.fetched(reader.fetch(page_size), false)
    for line in reply.lines()[1..] { rows.push(line) }
  }

  rows
}

// ## Random steps

fn pick(edit rng: random.Rng, choices: [Int]) -> Int { choices[rng.below(choices.size)] }

// Most times are on or beside the edge of an hour or a day.
fn some_time(edit rng: random.Rng) -> Int {
  hour = 24 * rng.below(4) + pick(edit rng, [0, 0, 1, 12, 23, 23])
  hour * 3600 + pick(edit rng, [0, 1, 900, 1800, 3599])
}

fn some_range(edit rng: random.Rng) -> (Int, Int) {
  (one, other) = (some_time(edit rng), some_time(edit rng))
  (min(one, other), max(one, other) + pick(edit rng, if one == other { [1, 1] } else { [0, 1] }))
}

fn some_value(edit rng: random.Rng) -> Int {
  if rng.below(8) > 0 { return rng.below(30) - 5 }
  pick(edit rng, [Int.min_value(), Int.max_value()])
}

// Makes a write or a backfill in the model, and returns the same for the server.
fn some_edit(edit rng: random.Rng, edit model: Model) -> Edit {
  host = rng.below(host_count)
  var times = Set<Int>(), cleared = points.no_time
  for _ in 0..=rng.below(20) { times.add(some_time(edit rng)) }
  if rng.below(2) == 0 {
    (start, end) = some_range(edit rng)
    model.clear(host, start, end)
    cleared = Span { start, end }
    times.retain(time => start <= time < end and time % 7 < 4)
  }

  var added = List<Point>()
  for time in times.keys().sorted() {
    value = some_value(edit rng)
    model.write(Reading { host, time, value })
    added.push(Point { time, value })
  }

  Edit(labels.parse_series("m,host={host},dc={center_of(host)}"), cleared, added)
}

fn some_question(edit rng: random.Rng) -> Question {
  (start, end) = some_range(edit rng)
  Question {
    start,
    end,
    step: pick(edit rng, [1_000, 1_800, 3_600, 7_200, 40_000, 86_400, 172_800, 999_999]),
    offset: pick(edit rng, [0, 0, 1, 1_800, 3_600]),
    fill: ["", "FILL zero", "FILL previous"][rng.below(3)],
  }
}

test "after any writes and backfills, every row is what the raw points give" (seed: u64) {
  set_time_limit(120s)
  var rng = random.new(seed), state = State(), model = Model {}
  for _ in 0..8 {
    var edits = List<Edit>()
    for _ in 0..=rng.below(3) { edits.push(some_edit(edit rng, edit model)) }
    _ = state.commit(edits)

    question = some_question(edit rng)
    page_size = pick(edit rng, [1, 3, 50, 10_000])
    expect real_rows(state, question, page_size) == model.rows(question)
  }
}
