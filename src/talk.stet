// Handles one connection. A change gets its reply only once it's safely on disk, and a read sees
// only what's on disk.
import error
import net
import tasks
import server/auth_throttle
import server/config
import server/listener
import server/rules
import server/saved_state
import ./batches { Batch }
import ./cells { Name }
import ./commands
import ./mirror { Mirror }
import ./pacing
import ./refusal { Refusal }
import ./replies
import ./state { State, database }

const max_line_size = 1_024

// Catching up reads the whole network, so a mirror then rests, until a request arrives or for this
// many times as long as it took. Otherwise each edit in a burst would wait for every mirror.
const rest_per_work = 150
const max_rest = 500ms
const never_woken = tasks.Notify.new()

pub const options: listener.Options = listener.Options {
  files_per_connection: 0,
  memory_per_connection: 5 << 20,  // A mirror and its step may each hold every cell.
  request_read_timeout: 30s,
  shutdown_timeout: 4s,
}

pub fn handle_connection(edit connection: listener.Connection, tokens: config.Tokens) {
  // Every request is run for the engineer who signed in on this connection.
  claim before respond(asker, _, _, _) { last sign_in returned name and name == asker }

  // Nothing is read from the store before that, by a request or by any other code.
  claim before saved_state.Database.state(_) { last sign_in returned some(_) }

  engineer = sign_in(edit connection, tokens) else return
  connection.send("OK {engineer}\n")

  // An engineer may be silent for hours. TCP keepalive drops a dead connection.
  connection.idle_timeout = forever
  var watched: Mirror? = none, batch: Batch? = none, caught_up = Clock.monotonic()
  loop {
    line = if edit watched is some(mirror) and not can_wait(mirror, caught_up, connection, batch) {
      read_while_mirroring(edit connection, edit mirror, edit caught_up)
    } else {
      read_request(edit connection)
    }

    reply = respond(engineer, edit watched, edit batch, line) catch e {
      match e {
        // The client may be speaking another protocol, so its later lines mustn't run as commands.
        Refusal(:unknown) => return connection.send(replies.refused(:unknown))
        Refusal(refusal) => replies.refused(refusal)
        error.Error(failure) => {
          Log.line("can't save a change: {failure}")
          return connection.send("ERR down\n")
        }
      }
    }

    if watched is none { connection.send(reply) } else { reply_to_viewer(edit connection, reply) }
  }
}

// First takes in any input that has arrived, so that `can_wait` sees it. The reply then leaves at
// once, as a client that keeps a few requests in flight needs it to send another.
fn reply_to_viewer(edit connection: listener.Connection, reply: Str) {
  // If the client has stopped sending, it still gets its reply, and the next read ends the session.
  _ = connection.wait_for_input_or(never_woken, 0s, () => false) catch _ {}
  connection.send(reply)
  connection.flush()
}

// Reads the first line, and returns the engineer whose token it has. Any other client is told why
// it's being turned away.
fn sign_in(edit connection: listener.Connection, tokens: config.Tokens) -> Name? {
  claim if succeeds and result is some(name) {
    any auth_throttle.verify_token_text(_, _, known) returned :valid(owner) {
      owner == name and identical(known, tokens)
    }
  }

  line = read_request(edit connection).utf8_lossy()
  ["HELLO", token] = line.words().list() else {
    connection.send("ERR hello\n")
    return none
  }

  match auth_throttle.verify_token_text(connection.socket, token, tokens) {
    :valid(name) => return Name.of(name) else panic("main checks the names in TOKENS")
    :invalid => connection.send("ERR token\n")
    :try_later => connection.send("ERR busy\n")
  }

  none
}

fn read_request(edit connection: listener.Connection) -> List<u8> {
  connection.mark_idle()  // A shutdown doesn't wait for a connection that is between requests.
  connection.read_line(max_line_size)
}

// Whether the mirror's next step can wait for another request. Nothing has been read since before
// the last reply was sent, so a client whose next line is already here didn't wait for that reply.
fn can_wait(
  mirror: Mirror,
  caught_up: MonotonicTime,
  connection: listener.Connection,
  batch: Batch?,
) -> Bool {
  (line, some(_)) = connection.buffered().cut('\n') else return false
  mirror.has_started()
    and Clock.monotonic() - caught_up < pacing.max_delay
    and pacing.can_go_first(line, batch, database.state())
}

// Sends steps until a request arrives. Only this task writes to the connection, so a step is never
// mixed with a reply, and a client that reads slowly holds up nobody else.
fn read_while_mirroring(
  edit connection: listener.Connection,
  edit mirror: Mirror,
  edit caught_up: MonotonicTime,
) -> List<u8> {
  loop {
    work = send_step(edit connection, edit mirror)
    caught_up = Clock.monotonic()
    connection.mark_idle()
    _ = connection.wait_for_input_or(never_woken, min(work * rest_per_work, max_rest), () => false)

    news = database.watch(state => mirror.is_behind(state)) catch e {
      Log.line("can't watch for changes: {e}")
      fail listener.EndReason.aborted
    }

    return connection.read_line_or(max_line_size, news.key, () => news.is_due()) else continue
  }
}

// Returns how long it took to work the step out. The step isn't kept while the mirror waits.
fn send_step(edit connection: listener.Connection, edit mirror: Mirror) -> Duration {
  started = Clock.monotonic()
  next = mirror.catch_up(database.state())
  work = Clock.monotonic() - started
  if next is some(step) {
    replies.write_step(step, piece => connection.send(piece))
    connection.flush()  // Or it would be held back while more requests are waiting.
  }

  work
}

fn respond(engineer: Name, edit watched: Mirror?, edit batch: Batch?, line: [u8]) -> Text {
  claim before commands.run(_, asker, command) {
    asker == engineer and batches.is_called_for(old batch, line, command)
  }

  // Only a command saves anything, and it's one change.
  claim before saved_state.Database.change(_, _, _) { batches.calls_for_change(old batch, line) }
  claim saved_state.Database.change.calls.size <= 1

  // A command's reply is the one that the store gives back once it has saved the change.
  claim if succeeds and batches.calls_for_change(old batch, line) {
    any saved_state.Database<State>.change<Text>(_, _) returned reply { reply == result }
  }

  match batches.route(edit batch, line) {
    :show(name) => commands.show(database.state(), name)
    :watch(area) => {
      watched = Mirror(area)
      replies.ok(database.state().revision)
    }
    :unwatch => {
      watched = none
      replies.ok(database.state().revision)
    }
    :acknowledge => replies.ok(database.state().revision)
    :queued(count) => replies.queued(count)
    :run(command) =>
      database.change(rules.no_caller(), (state, _) => commands.run(edit state, engineer, command))
  }
}

pub fn send_goodbye(socket: net.Conn, reason: listener.EndReason) {
  match reason {
    :full => _ = Net.write(socket, "ERR busy\n")
    :too_long => _ = Net.write(socket, "ERR long\n")
    :draining | :idle | :stopped(_) | :closed | :aborted => {}
  }
}
