// Handles one connection. A change gets its reply only once it's safely on disk, and a read sees
// only what's on disk.
import error
import net
import server/auth_throttle
import server/config
import server/listener
import server/rules
import ./cells { Name }
import ./commands
import ./refusal { Refusal }
import ./replies
import ./requests
import ./state { database }

const max_line_size = 1_024

pub const options: listener.Options = listener.Options {
  files_per_connection: 0,
  request_read_timeout: 30s,
  shutdown_timeout: 4s,
}

pub fn handle_connection(edit connection: listener.Connection, tokens: config.Tokens) {
  engineer = sign_in(edit connection, tokens) else return
  connection.send("OK {engineer}\n")

  // An engineer may be silent for hours. TCP keepalive drops a dead connection.
  connection.idle_timeout = forever
  loop {
    connection.mark_idle()  // A shutdown doesn't wait for a connection that is between requests.
    line = connection.read_line(max_line_size)
    reply = respond(engineer, line) catch e {
      match e {
        // The client may be speaking another protocol, so its later lines mustn't run as commands.
        Refusal(:unknown) => return connection.send(replies.refused(:unknown))
        Refusal(refusal) => replies.refused(refusal)
        error.Error(failure) => {
          Log.line("can't save a change: {failure}")
          return connection.send("ERR down\n")
        }
      }
    }

    connection.send(reply)
  }
}

// Reads the first line, and returns the engineer whose token it has. Any other client is told why
// it's being turned away.
fn sign_in(edit connection: listener.Connection, tokens: config.Tokens) -> Name? {
  connection.mark_idle()
  line = connection.read_line(max_line_size).utf8_lossy()
  ["HELLO", token] = line.words().list() else {
    connection.send("ERR hello\n")
    return none
  }

  match auth_throttle.verify_token_text(connection.socket, token, tokens) {
    :valid(name) => return Name.of(name) else panic("main checks the names in TOKENS")
    :invalid => connection.send("ERR token\n")
    :try_later => connection.send("ERR busy\n")
  }

  none
}

fn respond(engineer: Name, line: [u8]) -> Text {
  match requests.parse(line) {
    :show(name) => commands.show(database.state(), name)
    :command(command) =>
      database.change(rules.no_caller(), (state, _) => commands.run(edit state, engineer, command))
  }
}

pub fn send_goodbye(socket: net.Conn, reason: listener.EndReason) {
  match reason {
    :full => _ = Net.write(socket, "ERR busy\n")
    :too_long => _ = Net.write(socket, "ERR long\n")
    :draining | :idle | :stopped(_) | :closed | :aborted => {}
  }
}
