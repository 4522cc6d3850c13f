// Why a request was rejected. The client gets "ERR", the case's name and its explanation.
pub table Rejection | explanation: Str {
  unknown           | "there is no such command"
  syntax            | "the arguments don't fit the command"
  name              | "a metric or a label is malformed, repeated or too long"
  time              | "a time is whole seconds since 1970, before the year 10000"
  point             | "a point is TIME:VALUE, and its value is a 64-bit integer"
  order             | "times have to ascend"
  duration          | "a duration is a whole number and s, m, h or d, and a step can't be zero"
  rows              | "a fetch asks for 1 to 10000 rows"
  query             | "no query has been prepared with that name"
  cursor            | "there is no such cursor, or it has ended or expired"
  many              | "this connection has too many queries or cursors"
  begun             | "a transaction is open"
  unbegun           | "no transaction is open"
  stretch           | "points have to lie in the stretch of the REPLACE before them"
  spoiled           | "a request in the transaction was rejected, so it was discarded"
  large             | "this is too much for one write, so split it"
  long              | "the line is too long"
  full              | "the server has no room for this"
  down              | "the storage failed or is stopping, and nothing was changed"
  unsure            | "the storage failed, and the write may or may not have been saved"
}
