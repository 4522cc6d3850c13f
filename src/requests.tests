// Writes and backfills for tests to send. The random ones are made in the model too. Their `send`
// takes one request to the server, and returns its reply.
import random
import ./model { Change, Model, some_change }

// Writes each time and value as a point.
pub fn words_of(pairs: [(Int, Int)]) -> Text {
  pairs.map(((time, value)) => "{time}:{value}").join(" ")
}

pub fn write_at_random(edit rng: random.Rng, edit model: Model, send: fn(Str) -> Text) {
  changes = List.filled_by(1 + rng.below(4), _ => some_change(edit rng, is_backfill: false))
  request = "WRITE" + changes.map(it => " {it.series()} {words_of(it.pairs)}").join("")
  expect send(request).starts_with("OK")
  for change in changes { model.apply(change) }
}

// Some are aborted or spoiled.
pub fn backfill_at_random(edit rng: random.Rng, edit model: Model, send: fn(Str) -> Text) {
  changes = List.filled_by(rng.below(7), _ => some_change(edit rng, is_backfill: true))
  expect send("BEGIN").starts_with("OK")
  for request in changes.flat_map(staging) { expect send(request).starts_with("OK") }

  match rng.below(6) {
    0 => expect send("ABORT").starts_with("OK")
    1 => {
      expect send("CLOSE 99").starts_with("ERR cursor ")
      expect send("COMMIT").starts_with("ERR spoiled ")
    }
    else => {
      expect send("COMMIT").starts_with("OK")
      for change in changes { model.apply(change) }
    }
  }
}

fn staging(change: Change) -> List<Text> {
  (start, end) = change.cleared else panic("it isn't a stretch")
  ["REPLACE {change.series()} {start} {end}"]
    + change.pairs.chunks(3).map(pairs => "POINTS {words_of(pairs)}")
}
