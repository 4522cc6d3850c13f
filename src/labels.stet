// The names of series, such as `cpu,dc=east,host=a`: a metric, and then any labels.
import ./rejection { Rejection }

const max_series_size = 512

// A metric, or a label's key.
pub type Name = Text where is_name(it)

// A label's value.
pub type Value = Text where is_value(it)

pub data Label { key: Name, value: Value }

// Its labels are sorted by key, so that one series has only one name.
pub type Series { pub readonly metric: Name, pub readonly labels: List<Label> }

fn is_name(text: Str) -> Bool {
  text.get(0) is some(first)
    and first.is_letter()
    and text.bytes.all(c => c.is_letter() or c.is_digit() or c is '_' | '.')
}

fn is_value(text: Str) -> Bool {
  not text.is_empty()
    and not text.chars.any(c => c.is_space() or c.is_unsafe_to_print() or c is ',' | '=' | '|')
}

pub fn parse_name(text: Str) -> Name { Name.of(text) else fail Rejection.name }

fn parse_value(text: Str) -> Value { Value.of(text) else fail Rejection.name }

pub fn parse_series(text: Str) -> Series {
  if text.size > max_series_size { fail Rejection.name }

  parts = text.split(',').list()
  labels = parts[1..].map(part => parse_label(part)).sorted_by(label => label.key[..])
  if any at in 1..labels.size { labels[at - 1].key == labels[at].key } { fail Rejection.name }
  Series { metric: parse_name(parts[0]), labels }
}

fn parse_label(text: Str) -> Label {
  (key, some(value)) = text.cut('=') else fail Rejection.name
  Label { key: parse_name(key), value: parse_value(value) }
}

// The text that follows the metric in a series' name.
pub fn suffix(labels: [Label]) -> Text {
  labels.map(label => ",{label.key}={label.value}").join("")
}
