// The text that the server sends. README.md describes it.
import ./averages { thousandths_text }
import ./cells { Cell }
import ./cursor { Cursor, Page }
import ./rejection { Rejection }
import ./state { Receipt }

pub const ok = "OK\n"

pub fn error(reason: Rejection) -> Text { "ERR {reason.name} {reason.explanation}\n" }

pub fn committed(receipt: Receipt) -> Text {
  "OK version={receipt.version} hours={receipt.rebuilt.hours} days={receipt.rebuilt.days}\n"
}

pub fn opened(id: Int, cursor: Cursor) -> Text {
  shape = "groups={cursor.groups.size} buckets={cursor.grid.bucket_count()}"
  "OK cursor={id} version={cursor.version} {shape}\n"
}

pub fn fetched(page: Page, is_done: Bool) -> Text {
  effort = "summaries={page.effort.summaries} points={page.effort.points}"
  var reply = "OK rows={page.rows.size} {if is_done { "done" } else { "more" }} {effort}\n"
  for row in page.rows {
    cell = cell_text(row.cell, page.in_thousandths)
    reply.add("{row.group} {row.bucket.start} {row.bucket.end} {cell}")
    if row.turnout is some(turnout) and row.cell is not :empty {
      reply.add(" series={turnout.measured} held={turnout.held}")
    }

    reply.add("\n")
  }

  reply
}

fn cell_text(cell: Cell, in_thousandths: [Bool]) -> Text {
  match cell {
    :empty => "empty"
    :measured(values) => "measured {values_text(values, in_thousandths)}"
    :filled(values) => "filled {values_text(values, in_thousandths)}"
  }
}

fn values_text(values: [i128], in_thousandths: [Bool]) -> Text {
  List
    .filled_by(values.size, at => if in_thousandths[at] {
      thousandths_text(values[at])
    } else {
      values[at].text()
    })
    .join(" ")
}
