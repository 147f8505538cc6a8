// Why a request was rejected. The client gets "ERR" and the case's name. The connection is closed
// if what follows the request can't be trusted to be another one.
pub table Rejection | closes_connection: Bool {
  bad               | true  // The request is malformed, or is over a limit.
  denied            | true  // The client didn't begin with a valid token for its role.
  down              | true  // The server can't do this now. A change may or may not have been saved.
  full              | false  // There's no room, and nothing was saved.
  missing           | false  // There's no such log or generation.
  stale             | false  // This connection hasn't described the log, or another has changed it since.
  ahead             | false  // The write or read begins past the end of the copy.
  ended             | false  // The generation was cut or dropped, or the write passes a closed file's end.
  changed           | false  // The file isn't the one that was described, so describe the log again.
}
