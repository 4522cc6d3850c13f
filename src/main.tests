// Compares the whole server with the slow model. scenes/ tests it one subject at a time.
import random
import server/scenarios { close, power_loss, start }
import ./model { Model, pick, some_question }
import ./requests { backfill_at_random, write_at_random }
import ./scenes/client { fetch, open, send, with_server }

with scenarios

fn send_as_writer(request: Str) -> Text { send("writer", request) }

// An open cursor, and the rows that it has yet to give.
data Held { connection: Text, id: Text, rows: List<Text> }

fn hold_at_random(edit rng: random.Rng, model: Model, connection: Str) -> Held {
  question = some_question(edit rng)
  id = open(connection, question.query(), "{question.start} {question.end}")
  Held { connection, id, rows: model.rows(question) }
}

// Fetches a page from each cursor, and forgets those that end.
fn fetch_from_each(edit cursors: List<Held>, size: Int) {
  for edit held in cursors {
    rows = fetch(held.connection, "{held.id} {size}")
    expect rows == held.rows.first_items(size)
    held.rows.remove_range(0, rows.size)
    if held.rows.is_empty() {
      expect send(held.connection, "CLOSE {held.id}").starts_with("ERR cursor ")
    }
  }

  cursors.retain(held => not held.rows.is_empty())
}

test "a cursor that's held across commits gives the model's rows from when it opened" (seed: u64) {
  set_time_limit(120s)
  with_server(() => {
    var rng = random.new(seed), model = Model(), cursors = List<Held>()
    for _ in 0..2 {
      write_at_random(edit rng, edit model, send_as_writer)
      for connection in ["reader", "writer", "reader", "writer"] {
        cursors.push(hold_at_random(edit rng, model, connection))
        backfill_at_random(edit rng, edit model, send_as_writer)
        if rng.below(2) == 0 { write_at_random(edit rng, edit model, send_as_writer) }
        fetch_from_each(edit cursors, pick(edit rng, [1, 3, 50]))
      }

      // The second round starts from what was saved.
      fetch_from_each(edit cursors, 10_000)
      power_loss()
      for connection in ["reader", "writer"] { close(connection) }
      start([])
    }
  })
}
