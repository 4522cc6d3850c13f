// The names of series, such as `cpu,dc=east,host=a`: a metric, and then any labels.
import ./rejection { Rejection }

pub const max_series_size = 512
const max_selector_size = 16_384

// A metric, or a label's key.
pub type Name = Text where is_name(it)

// A label's value.
type Value = Text where is_value(it)

// `suffix` is the rest of its name, such as `,dc=east,host=a`. The labels there are sorted by key,
// so that one series has only one name. It's stored as it is, so that order can't change.
pub type Series { pub readonly metric: Name, pub readonly suffix: Text }

fn is_name(text: Str) -> Bool {
  1 <= text.size <= max_series_size
    and text[0].is_letter()
    and text.bytes.all(c => c.is_letter() or c.is_digit() or c is '_' | '.')
}

fn is_value(text: Str) -> Bool {
  not text.is_empty()
    and not text.chars.any(c => c.is_space() or c.is_unsafe_to_print() or c is ',' | '=' | '|')
}

pub fn parse_name(text: Str) -> Name { Name.of(text) else fail Rejection.name }

fn parse_value(text: Str) -> Value { Value.of(text) else fail Rejection.name }

pub fn parse_series(text: Str) -> Series {
  if text.size > max_series_size { fail Rejection.name }

  var labels = text.split(',').list()
  metric = parse_name(labels.remove(0))
  if not labels.all(is_label) { fail Rejection.name }

  labels.sort_by(label => key_of(label))
  var suffix = ""
  suffix.reserve(text.size - metric.size)
  for at, label in labels {
    if at > 0 and key_of(labels[at - 1]) == key_of(label) { fail Rejection.name }
    suffix.add(",{label}")
  }

  Series { metric, suffix }
}

// Whether it's text such as `host=a`.
fn is_label(text: Str) -> Bool {
  (key, some(value)) = text.cut('=') else return false
  is_name(key) and is_value(value)
}

fn key_of(label: Str) -> Str { label.cut('=').0 }

// Returns the part of a suffix that has these keys. It doesn't share `Selector.accepts`'s list of
// the labels, since making one would slow down a query that has BY and no tests.
pub fn keep_keys(suffix: Str, keys: [Name]) -> Text {
  var kept = ""
  for label in suffix.split(',') {
    if keys.any(key => value_of(label, key) is not none) { kept.add(",{label}") }
  }

  kept
}

// Returns the label's value, if it has this key.
fn value_of(label: Str, key: Str) -> Str? { (try label.strip_prefix(key)).strip_prefix("=") }

// ## Selecting series

// A test of one label. A series that lacks the label has none of the values.
data Matcher { key: Name, values: List<Value>, is_negated: Bool }

pub type Selector { pub readonly metric: Name, matchers: List<Matcher> }

// Parses text such as `cpu,dc=east|west,host!=a`.
pub fn parse_selector(text: Str) -> Selector {
  if text.size > max_selector_size { fail Rejection.name }

  parts = text.split(',').list()
  Selector { metric: parse_name(parts[0]), matchers: parts[1..].map(part => parse_matcher(part)) }
}

fn parse_matcher(text: Str) -> Matcher {
  (left, some(right)) = text.cut('=') else fail Rejection.name
  Matcher {
    key: parse_name(left.trim_suffix("!")),
    values: right.split('|').list().map(value => parse_value(value)),
    is_negated: left.ends_with("!"),
  }
}

// Roughly how many bytes it takes.
pub fn Selector.weight(self) -> Int {
  @matchers.sum(matcher => 128 + matcher.values.sum(value => 48 + value.size))
}

// Whether a series of the selector's metric, with this suffix, is selected.
pub fn Selector.accepts(self, suffix: Str) -> Bool {
  if @matchers.is_empty() { return true }

  labels = suffix.split(',').list()
  @matchers.all(matcher => matcher.accepts(labels))
}

fn Matcher.accepts(self, labels: [Str]) -> Bool {
  has_value =
    labels.any(label => value_of(label, @key) is some(value) and @values.any(it => it == value))
  has_value != @is_negated
}
