// Parses a line into a request. README.md describes the commands.
import ./labels
import ./points { Point, Time, end_of_time }
import ./rejection { Rejection }
import ./state { Edit }

pub type Request = write(edits: List<Edit>)

pub fn parse(line: [u8]) -> Request {
  text = line.utf8() else fail Rejection.unknown
  words = text.words().list()
  match words[..] {
    ["WRITE", ..] => :write(parse_edits(words[1..]))
    else => fail Rejection.unknown
  }
}

// Parses one or more series, each followed by its points.
fn parse_edits(words: [Str]) -> List<Edit> {
  var edits = List<Edit>(), at = 0
  while at < words.size {
    rest = words[at + 1..]
    point_count = rest.find_where(word => word[0].is_letter()) else rest.size
    series = labels.parse_series(words[at])
    edits.push(Edit { series, points: parse_points(rest[..point_count]) })
    at += 1 + point_count
  }

  if edits.is_empty() { fail Rejection.syntax }
  edits
}

// Parses one or more points, which have to ascend.
fn parse_points(words: [Str]) -> List<Point> {
  if words.is_empty() { fail Rejection.syntax }

  var points = List<Point>()
  for word in words {
    point = parse_point(word)
    if points.last() is some(last) and last.time >= point.time { fail Rejection.order }
    points.push(point)
  }

  points
}

fn parse_point(word: Str) -> Point {
  (time_text, some(value_text)) = word.cut(':') else fail Rejection.point
  time = parse_time(time_text)
  if time == end_of_time { fail Rejection.time }
  Point { time, value: value_text.to_int() else fail Rejection.point }
}

fn parse_time(word: Str) -> Time {
  seconds = word.parse_digits(10) else fail Rejection.time
  Time.of(seconds) else fail Rejection.time
}
