// The ways to read a client's lines, and to wait for them.
import tasks
import server/listener

const max_line_size = 1_024

// The listener's wait for input also ends when a Notify is woken. Nothing wakes this one, so that
// leaves just input and the time limit.
const never_woken = tasks.Notify.new()

pub fn read_line(edit connection: listener.Connection) -> List<u8> {
  connection.mark_idle()  // A shutdown doesn't wait for a connection that is between requests.
  connection.read_line(max_line_size)
}

// Returns none if `is_due` is true before a whole line has come. It's asked when `key` is woken.
pub fn read_line_or(
  edit connection: listener.Connection,
  key: tasks.Notify,
  is_due: concurrent nonblocking fn() -> Bool,
) -> List<u8>? {
  connection.read_line_or(max_line_size, key, is_due)
}

// Returns the next line if all of it has arrived. It doesn't wait, and leaves the line to be read.
pub fn peek_line(edit connection: listener.Connection) -> List<u8>? {
  // A wait of no time takes in what has arrived. If the client has stopped sending, it's the next
  // read that ends the session, so that the client still gets what it's owed.
  _ = connection.wait_for_input_or(never_woken, 0s, () => false) catch _ {}
  (line, some(_)) = connection.buffered().cut('\n') else return none
  copy line
}

// Waits for this long, or until there's any input to read.
pub fn rest(edit connection: listener.Connection, time: Duration) {
  _ = connection.wait_for_input_or(never_woken, time, () => false)
}
