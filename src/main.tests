// These tests, and those in scenes/, run the real main on a simulated network, disk and clock.
import server/scenarios {
  checkpoint, close, count_files_containing, power_loss, send_sigterm, set_disk_fault, start, wait,
  write_bytes,
}
import ./scenes/clients { receive, restart_after, send, sign_in, token_of }

with scenarios

// Starts the server, with Ann and Bo signed in.
pub fn with_server(scenario: fn()) {
  tokens = ["ann", "bo", "cy"].map(name => "{name}:{token_of(name)}").join(",")
  scenarios.run(main, settings: ["--listen", "127.0.0.1:8090", "TOKENS={tokens}"], () => {
    sign_in("ann")
    sign_in("bo")
    scenario()
  })
}

test "engineers share the cells, which survive a power failure" {
  with_server(() => {
    expect send("ann", "ADD a 10 -20 30 1 7") == "OK 1"
    expect send("bo", "ADD a 0 0 0 1 8") == "ERR exists a"
    expect send("bo", "SHOW b") == "ERR missing b"

    restart_after(power_loss)
    expect send("bo", "SHOW a") == "CELL a 10 -20 30 1 7\nOK 1"
  })
}

test "nothing runs without a good token" {
  with_server(() => {
    (line, expected) = each(("HELLO wrong", "ERR token\n"), ("SHOW a", "ERR hello\n"))
    reply = write_bytes("stranger", "{line}\nADD a 0 0 0 1 7\n", 1s)
    expect reply.bytes() == expected
    expect reply.is_closed()
    expect send("bo", "SHOW a") == "ERR missing a"
  })
}

test "the server doesn't start if an engineer's name isn't one word" {
  with_server(() => {
    send_sigterm()
    since = checkpoint()
    start([`TOKENS={"secret-token-of-ann":"ann lee"}`])
    expect since.exit_codes() == [2]
  })
}

test "an engineer stays connected through a long silence" {
  with_server(() => {
    expect send("bo", "WATCH 0 0 0 0") == "OK 0\nSTEP 0\nEND"
    wait(3h)
    expect send("ann", "ADD a 0 0 0 1 7") == "OK 1"
    expect receive("bo") == "STEP 1\nCELL a 0 0 0 1 7\nEND"
  })
}

test "a client has 30 seconds to finish a line" {
  with_server(() => {
    if each(false, true) { _ = send("bo", "WATCH 0 0 0 0") }
    expect not write_bytes("bo", "SHO", 28s).is_closed()
    expect write_bytes("bo", "", 4s).is_closed()
  })
}

test "a command with a mistake is refused, and the connection carries on" {
  with_server(() => {
    expect send("ann", "MOVE a 1") == "ERR arguments"
    expect send("ann", "ADD a 0 0 61 1") == "ERR bad power"
    expect send("ann", "ADD a 0 0 60 1\r") == "OK 1"
  })
}

test "a line that isn't a command closes the connection, and the lines after it aren't run" {
  with_server(() => {
    (line, expected) = each(("EAT pears", "ERR unknown\n"), ("a".repeat(2_000)[..], "ERR long\n"))
    reply = write_bytes("ann", "{line}\nADD a 0 0 0 1 7\n", 1s)
    expect reply.bytes() == expected
    expect reply.is_closed()
    expect send("bo", "SHOW a") == "ERR missing a"
  })
}

test "a line can have 1,024 bytes before its newline, and no more" {
  with_server(() => {
    if each(false, true) { _ = send("ann", "WATCH 0 0 0 0") }
    expect send("ann", "SHOW a".pad_end(1_024)) == "ERR missing a"
    reply = write_bytes("ann", "{"SHOW a".pad_end(1_025)}\n", 1s)
    expect reply.bytes() == "ERR long\n" and reply.is_closed()
  })
}

test "a change that can't be saved isn't seen" {
  with_server(() => {
    sign_in("cy")
    expect send("cy", "WATCH 0 0 0 0") == "OK 0\nSTEP 0\nEND"
    set_disk_fault(:full)
    expect send("ann", "ADD a 0 0 0 1 7") == "ERR down"
    expect receive("cy") == ""
    expect send("bo", "SHOW a") == "ERR missing a"

    set_disk_fault(:ok)
    expect send("bo", "ADD a 0 0 0 1 7") == "OK 1"
  })
}

test "a shutdown doesn't wait for an idle client" {
  with_server(() => {
    expect send("ann", "ADD a 0 0 0 1 7") == "OK 1"
    expect send("bo", "WATCH 1 1 2 2") == "OK 1\nSTEP 1\nEND"
    since = checkpoint()
    send_sigterm()
    expect since.exit_codes() == [0]
    expect checkpoint().at - since.at < 1000
  })
}

test "a freeze belongs to the engineer, and outlasts their connection" {
  with_server(() => {
    expect send("ann", "ADD a 0 0 0 1 7") == "OK 1"
    expect send("ann", "FREEZE a t1") == "OK 2"
    close("ann")
    expect send("bo", "THAW a") == "ERR frozen a"
    sign_in("ann")
    expect send("ann", "THAW a") == "OK 3"
  })
}

// ## Tokens

test "a client has a minute to sign in" {
  with_server(() => {
    expect not write_bytes("cy", "", 58s).is_closed()
    expect write_bytes("cy", "", 4s).is_closed()
  })
}

test "a wrong token gets the same reply however nearly right it is" {
  with_server(() => {
    token = token_of("cy")
    guess = each(
      "cy",
      "x".repeat(token.size),
      token.trim_suffix("y"),
      token + "x",
      token.upper_ascii(),
      "cy:{token}",
    )
    reply = write_bytes("stranger", "HELLO {guess}\n", 10s)
    expect reply.bytes() == "ERR token\n" and reply.is_closed()
  })
}

test "a token is never sent back, logged or saved, even if it comes on the wrong line" {
  with_server(() => {
    since = checkpoint()
    token = token_of("cy")
    sign_in("cy")
    expect send("cy", "ADD a 0 0 0 1 7\nFREEZE a t1") == "OK 1\nOK 2"
    expect send("cy", "HELLO {token}") == "ERR unknown"
    expect send("stranger", each("{token}", "HELLO {token} again")) == "ERR hello"

    restart_after(send_sigterm)
    expect not since.was_logged(token) and not since.output().contains(token)
    expect count_files_containing(token) == 0
  })
}

test "a new token for an engineer's name can thaw their cell, and the old one stops working" {
  with_server(() => {
    expect send("ann", "ADD a 0 0 0 1 7\nFREEZE a t1") == "OK 1\nOK 2"
    send_sigterm()
    start(["TOKENS=ann:a-new-token-for-her-successor"])
    expect send("leaver", "HELLO {token_of("ann")}") == "ERR token"
    expect send("successor", "HELLO a-new-token-for-her-successor\nTHAW a") == "OK ann\nOK 3"
  })
}
