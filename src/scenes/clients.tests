// Talks to a simulated server. An engineer's connection is named after them.
import server/scenarios { close, start, write_bytes }

pub fn token_of(engineer: Str) -> Text { "secret-token-of-{engineer}" }

pub fn sign_in(engineer: Str) {
  expect send(engineer, "HELLO {token_of(engineer)}") == "OK {engineer}"
}

// Sends a request on the named connection, which stays open, and returns what arrives.
pub fn send(connection: Str, request: Str) -> Text {
  write_bytes(connection, "{request}\n", 10s).bytes().utf8_lossy().trim_end()
}

pub fn receive(connection: Str) -> Text {
  write_bytes(connection, "", 1s).bytes().utf8_lossy().trim_end()
}

pub fn last_line(reply: Str) -> Text { reply.lines().last() else "" }

// Opens a batch and queues the edits, which are on separate lines.
pub fn queue(connection: Str, edits: Str) {
  expect send(connection, "BEGIN\n{edits}").ends_with("OK queued {edits.lines().size}")
}

// Stops the server in this way, starts it on the same disk, and signs Ann and Bo in again.
pub fn restart_after(stop: fn()) {
  stop()
  start([])
  for engineer in ["ann", "bo"] {
    close(engineer)
    sign_in(engineer)
  }
}
