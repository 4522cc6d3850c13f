// The text that the server sends. README.md describes it.
import ./averages { thousandths_text }
import ./cursor { Cursor, Page }
import ./rejection { Rejection }
import ./state { Receipt }

pub const ok = "OK\n"

pub fn error(reason: Rejection) -> Text { "ERR {reason.name} {reason.explanation}\n" }

pub fn committed(receipt: Receipt) -> Text {
  "OK version={receipt.version} hours={receipt.rebuilt.hours} days={receipt.rebuilt.days}\n"
}

pub fn opened(id: Int, cursor: Cursor) -> Text {
  shape = "groups={cursor.groups.size} buckets={cursor.grid.bucket_count()}"
  "OK cursor={id} version={cursor.version} {shape}\n"
}

pub fn fetched(page: Page, is_done: Bool) -> Text {
  effort = "summaries={page.effort.summaries} points={page.effort.points}"
  var reply = "OK rows={page.rows.size} {if is_done { "done" } else { "more" }} {effort}\n"
  for row in page.rows {
    reply.add("{row.group} {row.bucket.start} {row.bucket.end} {row.cell.name}")
    if row.cell is :measured(values) | :filled(values) {
      add_values(edit reply, values, page.in_thousandths)
      if row.turnout is some(turnout) {
        reply.add(" series={turnout.measured} held={turnout.held}")
      }
    }

    reply.add("\n")
  }

  reply
}

fn add_values(edit reply: Text, values: [i128], in_thousandths: [Bool]) {
  for at, value in values {
    reply.add(" ")
    reply.add(if in_thousandths[at] { thousandths_text(value) } else { value.text() })
  }
}
