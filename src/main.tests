// Compares the whole server with the slow model. scenes/ tests it one subject at a time.
import random
import server/scenarios { close, power_loss, start }
import ./model { Change, Model, pick, some_change, some_question }
import ./scenes/client { fetch, open, run, send, with_server, words_of }

with scenarios

fn write_at_random(edit rng: random.Rng, edit model: Model) {
  changes = List.filled_by(1 + rng.below(4), _ => some_change(edit rng, is_backfill: false))
  run("writer", "WRITE" + changes.map(it => " {it.series()} {words_of(it.pairs)}").join(""))
  for change in changes { model.apply(change) }
}

fn stage(change: Change) {
  (start, end) = change.cleared else panic("it isn't a stretch")
  run("writer", "REPLACE {change.series()} {start} {end}")
  for pairs in change.pairs.chunks(3) { run("writer", "POINTS {words_of(pairs)}") }
}

fn backfill_at_random(edit rng: random.Rng, edit model: Model) {
  changes = List.filled_by(rng.below(5), _ => some_change(edit rng, is_backfill: true))
  run("writer", "BEGIN")
  for change in changes { stage(change) }

  match rng.below(6) {
    0 => run("writer", "ABORT")
    1 => expect send("writer", "CLOSE 99\nCOMMIT").contains("\nERR spoiled ")
    else => {
      run("writer", "COMMIT")
      for change in changes { model.apply(change) }
    }
  }
}

// An open cursor, and the rows that it has yet to give.
data Held { connection: Text, id: Text, rows: List<Text> }

fn hold_at_random(edit rng: random.Rng, model: Model, connection: Str) -> Held {
  question = some_question(edit rng)
  id = open(connection, question.query(), "{question.start} {question.end}")
  Held { connection, id, rows: model.rows(question) }
}

// Fetches a page from each cursor, and forgets those that end.
fn fetch_from_each(edit cursors: List<Held>, size: Int) {
  for edit held in cursors {
    rows = fetch(held.connection, "{held.id} {size}")
    expect rows == held.rows.first_items(size)
    held.rows.remove_range(0, rows.size)
    if held.rows.is_empty() {
      expect send(held.connection, "CLOSE {held.id}").starts_with("ERR cursor ")
    }
  }

  cursors.retain(held => not held.rows.is_empty())
}

test "a cursor that's held across commits gives the model's rows from when it opened" (seed: u64) {
  set_time_limit(120s)
  with_server(() => {
    var rng = random.new(seed), model = Model(), cursors = List<Held>()
    for _ in 0..2 {
      write_at_random(edit rng, edit model)
      for connection in ["reader", "writer", "reader", "writer"] {
        cursors.push(hold_at_random(edit rng, model, connection))
        backfill_at_random(edit rng, edit model)
        if rng.below(2) == 0 { write_at_random(edit rng, edit model) }
        fetch_from_each(edit cursors, pick(edit rng, [1, 3, 50]))
      }

      // The second round starts from what was saved.
      fetch_from_each(edit cursors, 10_000)
      power_loss()
      for connection in ["reader", "writer"] { close(connection) }
      start([])
    }
  })
}
