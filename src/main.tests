// These tests run the real main on a simulated network, disk and clock.
import server/scenarios {
  checkpoint, close, power_loss, send_sigterm, set_disk_fault, start, wait, write_bytes,
}

with scenarios

fn token_of(engineer: Str) -> Text { "secret-token-of-{engineer}" }

// Starts the server, with Ann and Bo signed in on connections named after them.
fn with_server(scenario: fn()) {
  tokens = ["ann", "bo", "cy"].map(name => "{name}:{token_of(name)}").join(",")
  scenarios.run(main, settings: ["--listen", "127.0.0.1:8090", "TOKENS={tokens}"], () => {
    sign_in("ann")
    sign_in("bo")
    scenario()
  })
}

fn sign_in(engineer: Str) {
  expect send(engineer, "HELLO {token_of(engineer)}") == "OK {engineer}"
}

// Sends a request on the named connection, which stays open, and returns what arrives.
fn send(connection: Str, request: Str) -> Text {
  write_bytes(connection, "{request}\n", 10s).bytes().utf8_lossy().trim_end()
}

fn receive(connection: Str) -> Text {
  write_bytes(connection, "", 1s).bytes().utf8_lossy().trim_end()
}

test "engineers share the cells, which survive a power failure" {
  with_server(() => {
    expect send("ann", "ADD a 10 -20 30 1 7") == "OK 1"
    expect send("bo", "ADD a 0 0 0 1 8") == "ERR exists a"
    expect send("bo", "SHOW b") == "ERR missing b"

    power_loss()
    start([])
    sign_in("cy")
    expect send("cy", "SHOW a") == "CELL a 10 -20 30 1 7\nOK 1"
  })
}

test "nothing runs without a good token" {
  with_server(() => {
    (line, expected) = each(("HELLO wrong", "ERR token\n"), ("SHOW a", "ERR hello\n"))
    reply = write_bytes("stranger", "{line}\nADD a 0 0 0 1 7\n", 1s)
    expect reply.bytes() == expected
    expect reply.is_closed()
    expect send("bo", "SHOW a") == "ERR missing a"
  })
}

test "the server doesn't start if an engineer's name isn't one word" {
  with_server(() => {
    send_sigterm()
    since = checkpoint()
    start([`TOKENS={"secret-token-of-ann":"ann lee"}`])
    expect since.exit_codes() == [2]
  })
}

test "an engineer stays connected through a long silence" {
  with_server(() => {
    expect send("bo", "WATCH 0 0 0 0") == "OK 0\nSTEP 0\nEND"
    wait(3h)
    expect send("ann", "ADD a 0 0 0 1 7") == "OK 1"
    expect receive("bo") == "STEP 1\nCELL a 0 0 0 1 7\nEND"
  })
}

test "a line that isn't a command closes the connection, and the lines after it aren't run" {
  with_server(() => {
    (line, expected) = each(("EAT pears", "ERR unknown\n"), ("a".repeat(2_000)[..], "ERR long\n"))
    reply = write_bytes("ann", "{line}\nADD a 0 0 0 1 7\n", 1s)
    expect reply.bytes() == expected
    expect reply.is_closed()
    expect send("bo", "SHOW a") == "ERR missing a"
  })
}

test "a change that can't be saved isn't seen" {
  with_server(() => {
    sign_in("cy")
    expect send("cy", "WATCH 0 0 0 0") == "OK 0\nSTEP 0\nEND"
    set_disk_fault(:full)
    expect send("ann", "ADD a 0 0 0 1 7") == "ERR down"
    expect receive("cy") == ""
    expect send("bo", "SHOW a") == "ERR missing a"

    set_disk_fault(:ok)
    expect send("bo", "ADD a 0 0 0 1 7") == "OK 1"
  })
}

test "a shutdown doesn't wait for an idle client" {
  with_server(() => {
    expect send("ann", "ADD a 0 0 0 1 7") == "OK 1"
    expect send("bo", "WATCH 1 1 2 2") == "OK 1\nSTEP 1\nEND"
    since = checkpoint()
    send_sigterm()
    expect since.exit_codes() == [0]
    expect checkpoint().at - since.at < 1000
  })
}

test "a freeze belongs to the engineer, and outlasts their connection" {
  with_server(() => {
    expect send("ann", "ADD a 0 0 0 1 7") == "OK 1"
    expect send("ann", "FREEZE a t1") == "OK 2"
    close("ann")
    expect send("bo", "THAW a") == "ERR frozen a"
    sign_in("ann")
    expect send("ann", "THAW a") == "OK 3"
  })
}

// ## Mirrors

test "a clash is shown to a viewer as it arises, and its repair arrives as one step" {
  with_server(() => {
    expect send("ann", "ADD a 0 0 0 1 7\nADD b 300 0 0 1 7\nADD hub 150 900 0 1 0")
      == "OK 1\nOK 2\nOK 3"
    expect send("bo", "WATCH 250 -50 350 50") == "OK 3\nSTEP 3\nCELL b 300 0 0 1 7\nEND"

    proposal = "PROPOSAL 4 ann hub 150 0 0 1 0\nCLASH 7 a b via hub\nRENUMBER b 1"
    expect send("ann", "MOVE hub 150 0") == "{proposal}\nHELD 4"
    expect receive("bo") == "STEP 4\n{proposal}\nEND"

    expect send("bo", "ACCEPT 4") == """
      OK 5
      STEP 5
      CELL a 0 0 0 1 7
      CELL b 300 0 0 1 1
      CELL hub 150 0 0 1 0
      GONE PROPOSAL 4
      END
      """
  })
}

test "another WATCH starts a new mirror, and UNWATCH ends it" {
  with_server(() => {
    expect send("ann", "ADD a 0 0 0 1 7") == "OK 1"
    for area in ["0 0 0 0", "-5 -5 5 5"] {
      expect send("bo", "WATCH {area}") == "OK 1\nSTEP 1\nCELL a 0 0 0 1 7\nEND"
    }

    expect send("bo", "UNWATCH") == "OK 1"
    expect send("ann", "REMOVE a") == "OK 2"
    expect receive("bo") == ""
  })
}

test "a step doesn't wait for the rest of a request, or spoil it" {
  with_server(() => {
    _ = send("bo", "WATCH 0 0 0 0")
    _ = write_bytes("bo", "SHO", 1s)
    expect send("ann", "ADD a 0 0 0 1 7") == "OK 1"
    expect receive("bo") == "STEP 1\nCELL a 0 0 0 1 7\nEND"
    expect send("bo", "W a") == "CELL a 0 0 0 1 7\nOK 1"
  })
}
