// Decides when a connection's mirror catches up, and sends its steps. That's after each reply, and
// whenever there's a change while the client is silent. But catching up reads the whole network, so
// two things keep it from slowing a burst of edits:
// - It's put off for a quick request that the client sent without waiting for its last reply.
// - Afterward, the mirror rests before it looks for other engineers' changes.
import server/listener
import ./areas { Area }
import ./batches { Batch }
import ./input
import ./mirror { Mirror }
import ./replies
import ./requests
import ./state { State, database }

// A mirror mustn't fall a second behind. So it's only put off for this long, and never for a
// request that could take the rest of that second.
const max_delay = 250ms
const max_quick_edits = 10     // One edit's repair can take 50 ms.
const max_quick_lines = 1_000  // An ACCEPT takes up to 0.1 ms for each.

// A mirror rests until a request arrives, or for this many times as long as it took to catch up.
const rest_per_work = 150
const max_rest = 500ms

pub type Viewer {
  mirror: Mirror,
  caught_up: MonotonicTime? = none,  // It's none until the first step.

  // The client's next line, if all of it had arrived before the last reply was sent.
  early_line: List<u8>? = none,
}

pub fn Viewer.new(area: Area) -> Viewer { Viewer { mirror: Mirror(area) } }

pub fn Viewer.send_reply(edit self, edit connection: listener.Connection, reply: Str) {
  // This has to come first, since a line that arrives later may be from a client that waited.
  @early_line = input.peek_line(edit connection)
  connection.send(reply)
  connection.flush()  // A client that keeps a few requests in flight needs it to send another.
}

// Sends steps until a request arrives. Only this task writes to the connection, so a step is never
// mixed with a reply, and a client that reads slowly holds up nobody else.
pub fn Viewer.read_request(
  edit self,
  edit connection: listener.Connection,
  batch: Batch?,
) -> List<u8> {
  if @can_put_off_step(batch) { return input.read_line(edit connection) }

  loop {
    work = @send_step(edit connection)
    @caught_up = Clock.monotonic()
    connection.mark_idle()  // A shutdown needn't wait for what follows.
    input.rest(edit connection, min(work * rest_per_work, max_rest))

    news = database.watch(state => @mirror.is_behind(state)) catch e {
      Log.line("can't watch for changes: {e}")
      fail listener.EndReason.aborted
    }

    return input.read_line_or(edit connection, news.key, () => news.is_due()) else continue
  }
}

fn Viewer.can_put_off_step(self, batch: Batch?) -> Bool {
  @early_line is some(line)
    and @caught_up is some(time)
    and Clock.monotonic() - time < max_delay
    and can_go_first(line, batch, database.state())
}

// Whether this request may go ahead of its connection's mirror.
fn can_go_first(line: [u8], batch: Batch?, state: State) -> Bool {
  // A SHOW has to find the mirror up to date, and a WATCH or an UNWATCH would end it.
  if requests.intent_of(line) is :look { return false }

  request = requests.parse(line) catch _ { return true }  // It will be refused at once.
  match request {
    :commit => batch is not some(open) or open.edits.size <= max_quick_edits
    :command(:accept(id)) =>
      state.proposals.open.read(id, it => it.line_count() <= max_quick_lines) else true
    else => true
  }
}

// Returns how long it took to work the step out. The step isn't kept while the mirror waits.
fn Viewer.send_step(edit self, edit connection: listener.Connection) -> Duration {
  started = Clock.monotonic()
  next = @mirror.catch_up(database.state())
  work = Clock.monotonic() - started
  if next is some(step) {
    replies.write_step(step, piece => connection.send(piece))
    connection.flush()  // Or it would be held back while more requests are waiting.
  }

  work
}
