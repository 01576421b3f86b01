// Why a request or a call was rejected. The other end gets "ERR" and the case's name.
pub type Rejection =
  | bad       // The line isn't a command, or one of its arguments is malformed or out of range.
  | missing   // The office shows no such number or folder, or has never shown that id.
  | occupied  // The folder has a message, so it can't be removed.
  | deleted   // The mail was delivered before, and has been deleted.
  | full      // A quota is used up, or a counter has reached its end.
  | stale     // The mark or the batch builds on changes that this office doesn't know of.
  | denied    // The connection didn't begin with a valid token, or with proof of the peer's.
  | busy      // The server can't take this connection or this call now.
  | alone     // This office has no --peer to call.
  | peer      // The call to the other office failed. The log says why.
  | down      // The disk failed, it or memory is full, or a message's bytes are damaged.

pub fn error_line(word: Str) -> Text { "ERR {word}\n" }
