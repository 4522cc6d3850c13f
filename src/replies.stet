// The text that the server sends. README.md describes it.
import ./cells { Cell }
import ./cursor { Cursor, Page }
import ./rejection { Rejection }
import ./state { Receipt }

pub const ok = "OK\n"

pub fn error(reason: Rejection) -> Text { "ERR {reason.name} {reason.explanation}\n" }

pub fn committed(receipt: Receipt) -> Text {
  "OK version={receipt.version} hours={receipt.rebuilt.hours} days={receipt.rebuilt.days}\n"
}

pub fn opened(id: Int, cursor: Cursor) -> Text {
  shape = "groups={cursor.groups.size} buckets={cursor.grid.bucket_count()}"
  "OK cursor={id} version={cursor.version} {shape}\n"
}

pub fn fetched(page: Page, is_done: Bool) -> Text {
  effort = "summaries={page.effort.summaries} points={page.effort.points}"
  var reply = "OK rows={page.rows.size} {if is_done { "done" } else { "more" }} {effort}\n"
  for row in page.rows {
    reply.add("{row.group} {row.bucket.start} {row.bucket.end} {cell_text(row.cell)}\n")
  }

  reply
}

fn cell_text(cell: Cell) -> Text {
  match cell {
    :empty => "empty"
    :measured(values) => "measured {values_text(values)}"
    :filled(values) => "filled {values_text(values)}"
  }
}

fn values_text(values: [i128]) -> Text { values.map(value => value.text()).join(" ") }
