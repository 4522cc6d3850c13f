// The names of series, such as `cpu,dc=east,host=a`: a metric, and then any labels.
import ./rejection { Rejection }

pub const max_series_size = 512
const max_selector_size = 16_384

// A metric, or a label's key.
pub type Name = Text where is_name(it)

// A label's value.
pub type Value = Text where is_value(it)

pub data Label { key: Name, value: Value }

// Its labels are sorted by key, so that one series has only one name.
pub type Series { pub readonly metric: Name, pub readonly labels: List<Label> }

fn is_name(text: Str) -> Bool {
  1 <= text.size <= max_series_size
    and text[0].is_letter()
    and text.bytes.all(c => c.is_letter() or c.is_digit() or c is '_' | '.')
}

fn is_value(text: Str) -> Bool {
  not text.is_empty()
    and not text.chars.any(c => c.is_space() or c.is_unsafe_to_print() or c is ',' | '=' | '|')
}

pub fn parse_name(text: Str) -> Name { Name.of(text) else fail Rejection.name }

fn parse_value(text: Str) -> Value { Value.of(text) else fail Rejection.name }

pub fn parse_series(text: Str) -> Series {
  if text.size > max_series_size { fail Rejection.name }

  parts = text.split(',').list()
  labels = parts[1..].map(part => parse_label(part)).sorted_by(label => label.key[..])
  if any at in 1..labels.size { labels[at - 1].key == labels[at].key } { fail Rejection.name }
  Series { metric: parse_name(parts[0]), labels }
}

fn parse_label(text: Str) -> Label {
  (key, some(value)) = text.cut('=') else fail Rejection.name
  Label { key: parse_name(key), value: parse_value(value) }
}

// The text that follows the metric in a series' name.
pub fn suffix(labels: [Label]) -> Text {
  labels.map(label => ",{label.key}={label.value}").join("")
}

// Returns the part of a suffix that has these keys.
pub fn keep_keys(suffix: Str, keys: [Name]) -> Text {
  var kept = ""
  for label in suffix.split(',') {
    if keys.any(key => value_of(label, key) is not none) { kept.add(",{label}") }
  }

  kept
}

// Returns the value in text such as `host=a`, if it has this key.
fn value_of(label: Str, key: Str) -> Str? { (try label.strip_prefix(key)).strip_prefix("=") }

// ## Selecting series

// A test of one label. A series that lacks the label has none of the values.
data Matcher { key: Name, values: List<Value>, is_negated: Bool }

pub type Selector { pub readonly metric: Name, matchers: List<Matcher> }

// Parses text such as `cpu,dc=east|west,host!=a`.
pub fn parse_selector(text: Str) -> Selector {
  if text.size > max_selector_size { fail Rejection.name }

  parts = text.split(',').list()
  Selector { metric: parse_name(parts[0]), matchers: parts[1..].map(part => parse_matcher(part)) }
}

fn parse_matcher(text: Str) -> Matcher {
  (left, some(right)) = text.cut('=') else fail Rejection.name
  Matcher {
    key: parse_name(left.trim_suffix("!")),
    values: right.split('|').list().map(value => parse_value(value)),
    is_negated: left.ends_with("!"),
  }
}

// Roughly how many bytes it takes.
pub fn Selector.weight(self) -> Int {
  @matchers.sum(matcher => 128 + matcher.values.sum(value => 48 + value.size))
}

// Whether a series of the selector's metric, with this suffix, is selected.
pub fn Selector.accepts(self, suffix: Str) -> Bool {
  if @matchers.is_empty() { return true }

  labels = suffix.split(',').list()
  @matchers.all(matcher => {
    has_value = labels.any(label => {
      value_of(label, matcher.key) is some(value) and matcher.values.any(it => it == value)
    })

    has_value != matcher.is_negated
  })
}
