// Handles one connection. A change gets its reply only once it's safely on disk, and a read sees
// only what's on disk.
import error
import net
import server/auth_throttle
import server/config
import server/listener
import server/rules
import server/saved_state
import ./batches { Batch }
import ./cells { Name }
import ./commands
import ./input
import ./refusal { Refusal }
import ./replies
import ./state { State, database }
import ./viewers { Viewer }

pub const options: listener.Options = listener.Options {
  files_per_connection: 0,

  // This isn't a limit on a connection. It only sets how many are let in, which is as many as fit
  // in half of the memory: about 50 with 512 MB. README.md's 7 MB is for a mirror of a full, frozen
  // network with the longest names. Most need far less, and 7 here would let in only about 35.
  memory_per_connection: 5 << 20,
  request_read_timeout: 30s,
  shutdown_timeout: 4s,
}

pub fn handle_connection(edit connection: listener.Connection, tokens: config.Tokens) {
  // Every request is run for the engineer who signed in on this connection.
  claim before respond(asker, _, _, _) { last sign_in returned name and name == asker }

  // Nothing is read from the store before that, by a request or by any other code.
  claim before saved_state.Database.state(_) { last sign_in returned some(_) }

  engineer = sign_in(edit connection, tokens) else return
  connection.send("OK {engineer}\n")

  // An engineer may be silent for hours. TCP keepalive drops a dead connection.
  connection.idle_timeout = forever
  var viewer: Viewer? = none, batch: Batch? = none
  loop {
    line = if edit viewer is some(it) {
      it.read_request(edit connection, batch)
    } else {
      input.read_line(edit connection)
    }

    reply = respond(engineer, edit viewer, edit batch, line) catch e {
      match e {
        // The client may be speaking another protocol, so its later lines mustn't run as commands.
        Refusal(:unknown) => return connection.send(replies.refused(:unknown))
        Refusal(refusal) => replies.refused(refusal)
        error.Error(failure) => {
          Log.line("can't save a change: {failure}")
          return connection.send("ERR down\n")
        }
      }
    }

    if edit viewer is some(it) {
      it.send_reply(edit connection, reply)
    } else {
      connection.send(reply)
    }
  }
}

// Reads the first line, and returns the engineer whose token it has. Any other client is told why
// it's being turned away.
fn sign_in(edit connection: listener.Connection, tokens: config.Tokens) -> Name? {
  claim if succeeds and result is some(name) {
    any auth_throttle.verify_token_text(_, _, known) returned :valid(owner) {
      owner == name and identical(known, tokens)
    }
  }

  line = input.read_line(edit connection).utf8_lossy()
  ["HELLO", token] = line.words().list() else {
    connection.send("ERR hello\n")
    return none
  }

  match auth_throttle.verify_token_text(connection.socket, token, tokens) {
    :valid(name) => return Name.of(name) else panic("main checks the names in TOKENS")
    :invalid => connection.send("ERR token\n")
    :try_later => connection.send("ERR busy\n")
  }

  none
}

fn respond(engineer: Name, edit viewer: Viewer?, edit batch: Batch?, line: [u8]) -> Text {
  claim before commands.run(_, asker, command) {
    asker == engineer and batches.is_called_for(old batch, line, command)
  }

  // Only a command saves anything, and it's one change.
  claim before saved_state.Database.change(_, _, _) { batches.calls_for_change(old batch, line) }
  claim saved_state.Database.change.calls.size <= 1

  // A command's reply is the one that the store gives back once it has saved the change.
  claim if succeeds and batches.calls_for_change(old batch, line) {
    any saved_state.Database<State>.change<Text>(_, _) returned reply { reply == result }
  }

  match batches.route(edit batch, line) {
    :show(name) => commands.show(database.state(), name)
    :watch(area) => {
      viewer = Viewer(area)
      replies.ok(database.state().revision)
    }
    :unwatch => {
      viewer = none
      replies.ok(database.state().revision)
    }
    :acknowledge => replies.ok(database.state().revision)
    :queued(count) => replies.queued(count)
    :run(command) =>
      database.change(rules.no_caller(), (state, _) => commands.run(edit state, engineer, command))
  }
}

pub fn send_goodbye(socket: net.Conn, reason: listener.EndReason) {
  match reason {
    :full => _ = Net.write(socket, "ERR busy\n")
    :too_long => _ = Net.write(socket, "ERR long\n")
    :draining | :idle | :stopped(_) | :closed | :aborted => {}
  }
}
