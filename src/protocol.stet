// Parses a line into a request. README.md describes the commands.
import ./cells { Fill }
import ./cursor { PageSize }
import ./edits { Edit }
import ./grid { Step }
import ./labels { Name, Series, parse_name, parse_series }
import ./points { Point, Span, Time, ascends, end_of_time, last_at_each_time }
import ./query { Formula, Query }
import ./rejection { Rejection }
import ./tallies { Across }
import ./totals { Aggregate }

const max_group_keys = 64

pub type Request =
  | write(edits: List<Edit>)
  | begin
  | replace(series: Series, span: Span)
  | points(List<Point>)
  | commit
  | abort
  | prepare(name: Name, query: Query)
  | open(name: Name, range: Span)
  | fetch(cursor: Int, size: PageSize)
  | close(cursor: Int)

pub fn parse(line: [u8]) -> Request {
  claim if succeeds and result is :points(points) { ascends(points) }

  text = line.utf8() else fail Rejection.unknown
  words = text.words().list()
  match words[..] {
    ["WRITE", ..] => :write(parse_edits(words[1..]))
    ["BEGIN"] => :begin
    ["REPLACE", series, start, end] => :replace(parse_series(series), parse_span(start, end))
    ["POINTS", ..] => :points(parse_points(words[1..]))
    ["COMMIT"] => :commit
    ["ABORT"] => :abort
    ["PREPARE", name, aggregates, selector, "STEP", step, ..] =>
      :prepare(parse_name(name), parse_query(aggregates, selector, step, words[6..]))
    ["OPEN", name, start, end] => :open(parse_name(name), parse_span(start, end))
    ["FETCH", id, size] => :fetch(parse_cursor(id), parse_page_size(size))
    ["CLOSE", id] => :close(parse_cursor(id))
    ["BEGIN" | "REPLACE" | "COMMIT" | "ABORT", ..] => fail Rejection.syntax
    ["PREPARE" | "OPEN" | "FETCH" | "CLOSE", ..] => fail Rejection.syntax
    else => fail Rejection.unknown
  }
}

// ## Queries

fn parse_query(aggregates: Str, selector: Str, step: Str, options: [Str]) -> Query {
  var query = Query {
    formula: Formula { aggregates: parse_aggregates(aggregates) },
    selector: labels.parse_selector(selector),
    step: Step.of(parse_duration(step)) else fail Rejection.duration,
  }

  var given = Set<Text>()
  for option in options.chunks(2) {
    if not given.add(option[0]) { refuse_repeat(query, options) }
    set_option(edit query, option)
  }

  if given.has("HOLD") and given.has("BRIDGE") { fail Rejection.syntax }
  if query.formula.hold is not :off and not can_hold(query.formula) { fail Rejection.syntax }
  query
}

fn set_option(edit query: Query, option: [Str]) {
  match option {
    ["ACROSS", across] => query.formula.across = Across.from_name(across) else fail Rejection.syntax
    ["BRIDGE", gap] => query.formula.hold = :bridge(parse_duration(gap))
    ["BY", keys] => query.keys = parse_keys(keys)
    ["FILL", fill] => query.formula.fill = Fill.from_name(fill) else fail Rejection.syntax
    ["HOLD", age] => query.formula.hold = :recent(parse_duration(age))
    ["OFFSET", offset] => query.offset = parse_duration(offset)
    else => fail Rejection.syntax
  }
}

// Refuses a query that gives an option twice. If it has BRIDGE, a malformed option is reported
// instead, even one that comes after the repeat.
fn refuse_repeat(take query: Query, options: [Str]) -> never {
  if options.chunks(2).any(option => option[0] == "BRIDGE") {
    for option in options.chunks(2) { set_option(edit query, option) }
  }

  fail Rejection.syntax
}

// A held point stands for a gauge's level. `FILL previous` would repeat it after it's too old.
fn can_hold(formula: Formula) -> Bool {
  formula.across is not none
    and formula.aggregates.all(aggregate => aggregate is :avg | :last | :min | :max)
    and formula.fill is not some(:previous)
}

fn parse_aggregates(word: Str) -> List<Aggregate> {
  var aggregates = List<Aggregate>()
  for name in word.split(',') {
    aggregate = Aggregate.from_name(name) else fail Rejection.syntax
    if aggregates.has(aggregate) { fail Rejection.syntax }
    aggregates.push(aggregate)
  }

  aggregates
}

fn parse_keys(word: Str) -> List<Name> {
  keys = word.split(',').list()
  if keys.size > max_group_keys { fail Rejection.syntax }
  keys.map(key => parse_name(key))
}

fn parse_cursor(word: Str) -> Int { word.parse_digits(10) else fail Rejection.cursor }

fn parse_page_size(word: Str) -> PageSize {
  size = word.parse_digits(10) else fail Rejection.rows
  PageSize.of(size) else fail Rejection.rows
}

// ## Points

// Parses one or more series, each followed by its points. A series gets one edit however often it's
// named, since each edit rewrites every hour that it reaches.
fn parse_edits(words: [Str]) -> List<Edit> {
  var sent = Map<Series, List<Point>>(), at = 0
  while at < words.size {
    rest = words[at + 1..]
    point_count = rest.find_where(word => word[0].is_letter()) else rest.size
    series = parse_series(words[at])
    sent.get_or_insert(series, []).append(parse_points(rest[..point_count]))
    at += 1 + point_count
  }

  if sent.is_empty() { fail Rejection.syntax }
  sent.map((series, points) => Edit(series, points: last_at_each_time(points)))
}

// Parses one or more points, which have to ascend.
fn parse_points(words: [Str]) -> List<Point> {
  claim if succeeds { ascends(result) and result.size == words.size }

  if words.is_empty() { fail Rejection.syntax }

  var points = List<Point>()
  for word in words {
    point = parse_point(word)
    if points.last() is some(last) and last.time >= point.time { fail Rejection.order }
    points.push(point)
  }

  points
}

fn parse_point(word: Str) -> Point {
  (time_text, some(value_text)) = word.cut(':') else fail Rejection.point
  time = parse_time(time_text)
  if time == end_of_time { fail Rejection.time }
  Point { time, value: value_text.to_int() else fail Rejection.point }
}

// ## Times

fn parse_time(word: Str) -> Time {
  seconds = word.parse_digits(10) else fail Rejection.time
  Time.of(seconds) else fail Rejection.time
}

fn parse_span(start_word: Str, end_word: Str) -> Span {
  (start, end) = (parse_time(start_word), parse_time(end_word))
  if start >= end { fail Rejection.order }
  Span { start, end }
}

table seconds_in(unit: u8) -> Int? {
  's'  => 1
  'm'  => 60
  'h'  => 3_600
  'd'  => 86_400
  else => none
}

// Returns the number of seconds in a word such as `15m`.
fn parse_duration(word: Str) -> Time {
  unit = seconds_in(word[word.size - 1]) else fail Rejection.duration
  count = word[..word.size - 1].parse_digits(10) else fail Rejection.duration
  seconds = count.checked_mul(unit) else fail Rejection.duration
  Time.of(seconds) else fail Rejection.duration
}
