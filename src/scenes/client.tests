// Runs the real main on a simulated network, disk and clock, and talks to it. The other files in
// this folder each test one subject that way.
import server/scenarios { write_bytes }
import /src/main

pub fn with_server(scenario: fn()) {
  scenarios.run(main.main, settings: ["--listen", "127.0.0.1:8090"], scenario)
}

// Sends requests on the named connection, which stays open. Returns the replies, which are empty if
// there weren't any.
pub fn send(connection: Str, requests: Str) -> Text {
  write_bytes(connection, "{requests}\n", 10s).bytes().utf8_lossy().trim_end()
}

// Sends a request that has to be accepted.
pub fn run(connection: Str, request: Str) { expect send(connection, request).starts_with("OK") }

// Returns the rows of a reply to FETCH.
pub fn fetch(connection: Str, cursor_and_size: Str) -> List<Text> {
  lines = send(connection, "FETCH {cursor_and_size}").lines().map(line => copy line)
  expect lines[0].starts_with("OK rows={lines.size - 1} ")
  copy lines[1..]
}

// Returns the id of a new cursor.
pub fn open(connection: Str, query: Str, range: Str) -> Text {
  run(connection, "PREPARE chart {query}")
  opened = send(connection, "OPEN chart {range}")
  opened.words().get(1)?.strip_prefix("cursor=") else panic("OPEN gave {opened}")
}

// Returns all of a query's rows.
pub fn chart(connection: Str, query: Str, range: Str) -> List<Text> {
  fetch(connection, "{open(connection, query, range)} 10000")
}

// Returns all of a query's rows, which have to be the same when they're fetched one at a time.
pub fn paged_chart(query: Str, range: Str) -> List<Text> {
  rows = chart("a", query, range)
  id = open("a", query, range)
  for row in rows { expect fetch("a", "{id} 1") == [row] }
  rows
}
