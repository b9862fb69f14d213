// These tests run the real main on a simulated network, disk and clock.
import tasks
import server/scenarios {
  checkpoint, close, count_files_containing, power_loss, send_sigterm, set_disk_fault, start, wait,
  write_bytes, write_bytes_until,
}
import ./clients { last_line, queue, receive, restart_after, send, sign_in, token_of }
import ./helpers { rearrangement, trio }

with scenarios

// Starts the server, with Ann and Bo signed in.
fn with_server(scenario: fn()) {
  tokens = ["ann", "bo", "cy"].map(name => "{name}:{token_of(name)}").join(",")
  scenarios.run(main, settings: ["--listen", "127.0.0.1:8090", "TOKENS={tokens}"], () => {
    sign_in("ann")
    sign_in("bo")
    scenario()
  })
}

test "engineers share the cells, which survive a power failure" {
  with_server(() => {
    expect send("ann", "ADD a 10 -20 30 1 7") == "OK 1"
    expect send("bo", "ADD a 0 0 0 1 8") == "ERR exists a"
    expect send("bo", "SHOW b") == "ERR missing b"

    restart_after(power_loss)
    expect send("bo", "SHOW a") == "CELL a 10 -20 30 1 7\nOK 1"
  })
}

test "nothing runs without a good token" {
  with_server(() => {
    (line, expected) = each(("HELLO wrong", "ERR token\n"), ("SHOW a", "ERR hello\n"))
    reply = write_bytes("stranger", "{line}\nADD a 0 0 0 1 7\n", 1s)
    expect reply.bytes() == expected
    expect reply.is_closed()
    expect send("bo", "SHOW a") == "ERR missing a"
  })
}

test "the server doesn't start if an engineer's name isn't one word" {
  with_server(() => {
    send_sigterm()
    since = checkpoint()
    start([`TOKENS={"secret-token-of-ann":"ann lee"}`])
    expect since.exit_codes() == [2]
  })
}

test "an engineer stays connected through a long silence" {
  with_server(() => {
    expect send("bo", "WATCH 0 0 0 0") == "OK 0\nSTEP 0\nEND"
    wait(3h)
    expect send("ann", "ADD a 0 0 0 1 7") == "OK 1"
    expect receive("bo") == "STEP 1\nCELL a 0 0 0 1 7\nEND"
  })
}

test "a client has 30 seconds to finish a line" {
  with_server(() => {
    if each(false, true) { _ = send("bo", "WATCH 0 0 0 0") }
    expect not write_bytes("bo", "SHO", 28s).is_closed()
    expect write_bytes("bo", "", 4s).is_closed()
  })
}

test "a command with a mistake is refused, and the connection carries on" {
  with_server(() => {
    expect send("ann", "MOVE a 1") == "ERR arguments"
    expect send("ann", "ADD a 0 0 61 1") == "ERR bad power"
    expect send("ann", "ADD a 0 0 60 1\r") == "OK 1"
  })
}

test "a line that isn't a command closes the connection, and the lines after it aren't run" {
  with_server(() => {
    (line, expected) = each(("EAT pears", "ERR unknown\n"), ("a".repeat(2_000)[..], "ERR long\n"))
    reply = write_bytes("ann", "{line}\nADD a 0 0 0 1 7\n", 1s)
    expect reply.bytes() == expected
    expect reply.is_closed()
    expect send("bo", "SHOW a") == "ERR missing a"
  })
}

test "a change that can't be saved isn't seen" {
  with_server(() => {
    sign_in("cy")
    expect send("cy", "WATCH 0 0 0 0") == "OK 0\nSTEP 0\nEND"
    set_disk_fault(:full)
    expect send("ann", "ADD a 0 0 0 1 7") == "ERR down"
    expect receive("cy") == ""
    expect send("bo", "SHOW a") == "ERR missing a"

    set_disk_fault(:ok)
    expect send("bo", "ADD a 0 0 0 1 7") == "OK 1"
  })
}

test "a shutdown doesn't wait for an idle client" {
  with_server(() => {
    expect send("ann", "ADD a 0 0 0 1 7") == "OK 1"
    expect send("bo", "WATCH 1 1 2 2") == "OK 1\nSTEP 1\nEND"
    since = checkpoint()
    send_sigterm()
    expect since.exit_codes() == [0]
    expect checkpoint().at - since.at < 1000
  })
}

test "a freeze belongs to the engineer, and outlasts their connection" {
  with_server(() => {
    expect send("ann", "ADD a 0 0 0 1 7") == "OK 1"
    expect send("ann", "FREEZE a t1") == "OK 2"
    close("ann")
    expect send("bo", "THAW a") == "ERR frozen a"
    sign_in("ann")
    expect send("ann", "THAW a") == "OK 3"
  })
}

// ## Tokens

test "a client has a minute to sign in" {
  with_server(() => {
    expect not write_bytes("cy", "", 58s).is_closed()
    expect write_bytes("cy", "", 4s).is_closed()
  })
}

test "a wrong token gets the same reply however nearly right it is" {
  with_server(() => {
    token = token_of("cy")
    guess = each(
      "cy",
      "x".repeat(token.size),
      token.trim_suffix("y"),
      token + "x",
      token.upper_ascii(),
      "cy:{token}",
    )
    reply = write_bytes("stranger", "HELLO {guess}\n", 10s)
    expect reply.bytes() == "ERR token\n" and reply.is_closed()
  })
}

test "a token is never sent back, logged or saved, even if it comes on the wrong line" {
  with_server(() => {
    since = checkpoint()
    token = token_of("cy")
    sign_in("cy")
    expect send("cy", "ADD a 0 0 0 1 7\nFREEZE a t1") == "OK 1\nOK 2"
    expect send("cy", "HELLO {token}") == "ERR unknown"
    expect send("stranger", each("{token}", "HELLO {token} again")) == "ERR hello"

    restart_after(send_sigterm)
    expect not since.was_logged(token) and not since.output().contains(token)
    expect count_files_containing(token) == 0
  })
}

test "a new token for an engineer's name can thaw their cell, and the old one stops working" {
  with_server(() => {
    expect send("ann", "ADD a 0 0 0 1 7\nFREEZE a t1") == "OK 1\nOK 2"
    send_sigterm()
    start(["TOKENS=ann:a-new-token-for-her-successor"])
    expect send("leaver", "HELLO {token_of("ann")}") == "ERR token"
    expect send("successor", "HELLO a-new-token-for-her-successor\nTHAW a") == "OK ann\nOK 3"
  })
}

// ## Mirrors

test "a clash is shown to a viewer as it arises, and its repair arrives as one step" {
  with_server(() => {
    expect send("ann", "ADD a 0 0 0 1 7\nADD b 300 0 0 1 7\nADD hub 150 900 0 1 0")
      == "OK 1\nOK 2\nOK 3"
    expect send("bo", "WATCH 250 -50 350 50") == "OK 3\nSTEP 3\nCELL b 300 0 0 1 7\nEND"

    proposal = "PROPOSAL 4 ann hub 150 0 0 1 0\nCLASH 7 a b via hub\nRENUMBER b 1"
    expect send("ann", "MOVE hub 150 0") == "{proposal}\nHELD 4"
    expect receive("bo") == "STEP 4\n{proposal}\nEND"

    expect send("bo", "ACCEPT 4") == """
      OK 5
      STEP 5
      CELL a 0 0 0 1 7
      CELL b 300 0 0 1 1
      CELL hub 150 0 0 1 0
      GONE PROPOSAL 4
      END
      """
  })
}

test "another WATCH starts a new mirror, and UNWATCH ends it" {
  with_server(() => {
    expect send("ann", "ADD a 0 0 0 1 7") == "OK 1"
    for area in ["0 0 0 0", "-5 -5 5 5"] {
      expect send("bo", "WATCH {area}") == "OK 1\nSTEP 1\nCELL a 0 0 0 1 7\nEND"
    }

    expect send("bo", "UNWATCH") == "OK 1"
    expect send("ann", "REMOVE a") == "OK 2"
    expect receive("bo") == ""
  })
}

test "a step doesn't wait for the rest of a request, or spoil it" {
  with_server(() => {
    _ = send("bo", "WATCH 0 0 0 0")
    _ = write_bytes("bo", "SHO", 1s)
    expect send("ann", "ADD a 0 0 0 1 7") == "OK 1"
    expect receive("bo") == "STEP 1\nCELL a 0 0 0 1 7\nEND"
    expect send("bo", "W a") == "CELL a 0 0 0 1 7\nOK 1"
  })
}

test "one step covers changes that were sent together, and comes before a request that reads" {
  with_server(() => {
    (request, reply) = each(
      ("SHOW a", "\nCELL a 1 1 0 1 7\nOK 2"),
      ("SHOW z\r", "\nERR missing z"),
      ("UNWATCH", "\nOK 2"),
      ("WATCH 5 5 5 5", "\nOK 2\nSTEP 2\nEND"),
    )
    expect send("bo", "WATCH 0 0 1 1\nADD a 0 0 0 1 7\nMOVE a 1 1\n{request}")
      == "OK 0\nSTEP 0\nEND\nOK 1\nOK 2\nSTEP 2\nCELL a 1 1 0 1 7\nEND{reply}"
  })
}

test "a mirror stays within a second of a long script, and has all of it at the end" {
  with_server(() => {
    _ = send("ann", "ADD a 0 0 0 1 7\nWATCH 0 0 100 0")
    set_disk_fault(:slow(100ms))
    var script = List.filled_by(50, i => "MOVE a {i + 1} 0\n").join(""), shown = 1
    while shown < 51 {
      started = checkpoint().at
      reply = write_bytes_until("ann", script, 1s, it => it.bytes().ends_with("END\n"))
      expect checkpoint().at - started < 1_000
      script = ""

      // Each change takes at least 100 ms.
      [.., step, cell, "END"] = reply.bytes().utf8_lossy().lines() else panic("no step came")
      revision = step.trim_prefix("STEP ").to_int() else panic("a step begins with its revision")
      expect shown < revision < shown + 10 and cell == "CELL a {revision - 1} 0 0 1 7"
      shown = revision
    }
  })
}

test "a client that waits for each reply has each change in its mirror before the next reply" {
  with_server(() => {
    expect send("ann", "ADD a 0 0 0 1 7") == "OK 1"
    _ = send("ann", "WATCH -10 -10 10 10")

    // Each request is sent as soon as the last reply is in, or else finished then.
    var received = ""
    for i, request in each(["MOVE a 1 1\n", "MOVE a 2 2\n"], ["MOVE a 1 1\nMOVE a 2", " 2\n"]) {
      reply = write_bytes_until("ann", request, 1s, it => it.bytes().contains("OK {2 + i}\n"))
      received.add(reply.bytes().utf8_lossy())
    }

    expect received.starts_with("OK 2\nSTEP 2\nCELL a 1 1 0 1 7\nEND\nOK 3\n")
  })
}

// Has Bo ask for more than his connection can hold, and read none of it.
fn stall_bo() {
  _ = send("bo", "WATCH 0 0 0 0")
  adds = List.filled_by(40, i => "ADD {"c".repeat(28)}{i} 0 0 0 1")
  _ = send("ann", adds.join("\n"))
  _ = write_bytes("bo", "WATCH 0 0 0 0\n".repeat(100), 0s)
}

test "a viewer who reads nothing for a minute is disconnected" {
  with_server(() => {
    stall_bo()
    (silence, is_dropped) = each((55s, false), (65s, true))
    wait(silence)
    expect write_bytes("bo", "", 1s).is_closed() == is_dropped
  })
}

test "a viewer who stops reading holds up nobody, and then catches up" {
  with_server(() => {
    stall_bo()
    expect send("ann", "ADD late 0 0 0 2") == "OK 41"

    // Bo's last WATCH was only read after Ann's change.
    received = receive("bo")
    expect received.contains("OK 41\nSTEP 41\n") and received.ends_with("CELL late 0 0 0 2 0\nEND")
  })
}

// ## Batches

test "a row of cells slides as one step, and nobody sees it before the COMMIT" {
  with_server(() => {
    _ = send("ann", List.filled_by(12, i => "ADD k{i} {150 * i} 0 0 1 {i % 3}").join("\n"))
    _ = send("bo", "WATCH 0 0 3000 0")
    expect send("ann", "BEGIN") == "OK 12"
    for i in 0..12 {
      expect send("ann", "MOVE k{i} {150 * i + 450} 0") == "OK queued {i + 1}"
    }

    expect send("ann", "SHOW k0").starts_with("CELL k0 0 0 ")
    expect receive("bo") == ""
    expect send("ann", "COMMIT") == "OK 13"
    moved = List.filled_by(12, i => "CELL k{i} {150 * i + 450} 0 0 1 {i % 3}").sorted()
    expect receive("bo") == "STEP 13\n{moved.join("\n")}\nEND"
  })
}

test "a batch is tried on the network as it is at the COMMIT" {
  with_server(() => {
    expect send("ann", "ADD a 0 0 0 1 1\nADD b 100 0 0 1 2") == "OK 1\nOK 2"
    expect send("ann", "BEGIN\nMOVE a 50 50") == "OK 2\nOK queued 1"
    expect send("bo", "POWER a 3") == "OK 3"
    expect send("ann", "COMMIT") == "OK 4"
    expect send("ann", "SHOW a").starts_with("CELL a 50 50 3 1 1\n")

    expect send("ann", "BEGIN\nMOVE a 0 0\nMOVE b 0 0") == "OK 4\nOK queued 1\nOK queued 2"
    expect send("bo", "REMOVE b") == "OK 5"
    expect send("ann", "COMMIT") == "ERR missing b"
    expect send("ann", "SHOW a\nCANCEL") == "CELL a 50 50 3 1 1\nOK 5\nERR nobatch"
  })
}

test "a batch belongs to its connection, and is dropped with it" {
  with_server(() => {
    expect send("ann", "BEGIN\nADD a 0 0 0 1 7") == "OK 0\nOK queued 1"
    expect send("second", "HELLO {token_of("ann")}\nCOMMIT") == "OK ann\nERR nobatch"
    close("ann")
    sign_in("ann")
    expect send("ann", "COMMIT\nSHOW a") == "ERR nobatch\nERR missing a"
  })
}

test "a malformed BEGIN leaves a batch open and spoiled" {
  with_server(() => {
    expect send("ann", "ADD old 0 0 0 1 1") == "OK 1"
    expect send("ann", "BEGIN now\nMOVE old 1 5000\nCOMMIT")
      == "ERR arguments\nOK queued 1\nERR spoiled"
    expect send("ann", "SHOW old") == "CELL old 0 0 0 1 1\nOK 1"
    expect send("ann", "BEGIN now\nBEGIN\nCANCEL\nMOVE old 1 5000")
      == "ERR arguments\nERR batch\nOK 1\nOK 2"
  })
}

test "a mirror works inside a batch, and shows only what's saved" {
  with_server(() => {
    expect send("ann", "BEGIN\nADD a 0 0 0 1 7") == "OK 0\nOK queued 1"
    expect send("ann", "WATCH 0 0 0 0") == "OK 0\nSTEP 0\nEND"
    expect send("bo", "ADD b 0 0 0 1 8") == "OK 1"
    expect receive("ann") == "STEP 1\nCELL b 0 0 0 1 8\nEND"
    expect send("ann", "UNWATCH\nCOMMIT") == "OK 1\nOK 2"
  })
}

const held_batch = """
  PROPOSAL 4 ann
  EDIT a 600 0 0 1 7
  EDIT hub 750 0 0 1 0
  DROP old
  CLASH 7 a b via hub
  RENUMBER a 1
  """

test "a held batch is mirrored, checked again and kept across a restart as a whole" {
  with_server(() => {
    _ = send("ann", trio.join("\n"))
    queue("ann", rearrangement.join("\n"))
    expect send("ann", "COMMIT") == "{held_batch}\nHELD 4"
    expect send("bo", "WATCH 1900 -100 2100 100")
      == "OK 4\nSTEP 4\nCELL old 2000 0 0 1 0\n{held_batch}\nEND"
    expect send("bo", "UNWATCH\nFREEZE old t") == "OK 4\nOK 5"
    expect send("ann", "ACCEPT 4") == "ERR frozen old"
    expect send("bo", "THAW old\nPOWER old 1") == "OK 6\nOK 7"

    restart_after(send_sigterm)
    expect send("bo", "ACCEPT 4") == "ERR stale old"
    expect send("bo", "SHOW a\nSHOW hub") == "CELL a 0 0 0 1 7\nOK 7\nERR missing hub"
    expect send("bo", "POWER old 0\nACCEPT 4") == "OK 8\nOK 9"
  })
}

// Bo mirrors a cell that has no neighbors.
fn watch_lone_cell() {
  _ = send("ann", "ADD mine 0 0 0 1 1\nADD p 5000 0 0 1 7\nADD q 9000 0 0 1 7")
  expect send("bo", "WATCH -10 -10 10 10") == "OK 3\nSTEP 3\nCELL mine 0 0 0 1 1\nEND"
}

test "a batch that's held for a clash through a viewer's cell is shown, while it would reach it" {
  with_server(() => {
    watch_lone_cell()
    queue("ann", "MOVE p -150 0\nMOVE q 150 0")
    expect last_line(send("ann", "COMMIT")) == "HELD 4"
    expect receive("bo") == """
      STEP 4
      PROPOSAL 4 ann
      EDIT p -150 0 0 1 7
      EDIT q 150 0 0 1 7
      CLASH 7 p q via mine
      RENUMBER q 0
      END
      """

    expect send("ann", "TUNE mine 2") == "OK 5"
    expect receive("bo") == "STEP 5\nCELL mine 0 0 0 2 1\nGONE PROPOSAL 4\nEND"
  })
}

test "a held batch is shown if it would give a viewer's cell a neighbor, but not if they only touch" {
  with_server(() => {
    watch_lone_cell()
    queue("ann", "MOVE p 200 0\nMOVE q 350 0")
    expect last_line(send("ann", "COMMIT")) == "HELD 4"
    expect receive("bo") == ""

    queue("ann", "MOVE p 199 0\nMOVE q 350 0")
    expect last_line(send("ann", "COMMIT")) == "HELD 5"
    expect receive("bo") == """
      STEP 5
      PROPOSAL 5 ann
      EDIT p 199 0 0 1 7
      EDIT q 350 0 0 1 7
      CLASH 7 p q
      RENUMBER q 0
      END
      """
  })
}

// ## Renames

test "a rename survives a restart" {
  with_server(() => {
    expect send("ann", "ADD a 0 0 0 1 7\nADD b 100 0 0 1 8\nRENAME a gate") == "OK 1\nOK 2\nOK 3"
    restart_after(send_sigterm)
    expect send("bo", "SHOW gate") == "CELL gate 0 0 0 1 7\nNEIGHBOR b 8\nOK 3"
    expect send("bo", "SHOW b") == "CELL b 100 0 0 1 8\nNEIGHBOR gate 7\nOK 3"
    expect send("bo", "SHOW a\nADD a 5000 0 0 1 7") == "ERR missing a\nOK 4"
  })
}

test "only the engineer who froze a cell can rename it, even after a restart" {
  with_server(() => {
    expect send("ann", "ADD a 0 0 0 1 7\nADD b 100 0 0 1 8\nFREEZE a t") == "OK 1\nOK 2\nOK 3"
    expect send("bo", "RENAME a old\nRENAME a b") == "ERR frozen a\nERR exists b"
    expect send("ann", "RENAME a gate") == "OK 4"

    restart_after(send_sigterm)
    expect send("bo", "RENAME gate a") == "ERR frozen gate"
    expect send("ann", "THAW gate") == "OK 5"
    expect send("bo", "RENAME gate a") == "OK 6"
  })
}

test "a rename is one step for a mirror that has the cell, and none for another" {
  with_server(() => {
    _ = send("ann", "ADD p 0 0 0 1 1\nADD q 150 0 0 1 2\nADD r 300 0 0 1 3\nADD s 450 0 0 1 4")
    expect send("bo", "WATCH -10 -10 10 10")
      == "OK 4\nSTEP 4\nCELL p 0 0 0 1 1\nCELL q 150 0 0 1 2\nCELL r 300 0 0 1 3\nEND"
    expect send("ann", "RENAME s t") == "OK 5"
    expect receive("bo") == ""
    expect send("ann", "RENAME r far") == "OK 6"
    expect receive("bo") == "STEP 6\nCELL far 300 0 0 1 3\nGONE CELL r\nEND"
  })
}

test "a batch can't rename a cell, and misses one that was renamed before its COMMIT" {
  with_server(() => {
    expect send("ann", "ADD a 0 0 0 1 1") == "OK 1"
    expect send("ann", "BEGIN\nRENAME a b\nCOMMIT") == "OK 1\nERR batch\nERR spoiled"
    queue("ann", "MOVE a 5 5")
    expect send("bo", "RENAME a b") == "OK 2"
    expect send("ann", "COMMIT\nSHOW b") == "ERR missing a\nCELL b 0 0 0 1 1\nOK 2"
  })
}

// ## Races and failures

// Sends the two requests at once, and returns the last line of Ann's reply and of Bo's.
fn race(anns: Str, bos: Str) -> (Text, Text) {
  simulate(
    only: [],
    () => tasks.all(() => last_line(send("ann", anns)), () => last_line(send("bo", bos))),
  )
}

// In proposal 3, b is added next to a, which is renumbered from 7 to 1.
fn propose_repair() {
  expect send("ann", "ADD a 0 0 0 1 7\nADD far 900 0 0 1 0") == "OK 1\nOK 2"
  expect send("ann", "ADD b 100 0 0 1 7").ends_with("RENUMBER a 1\nHELD 3")
}

test "of two edits that clash only with each other, one is held" {
  with_server(() => {
    expect send("ann", "ADD hub 0 0 0 1 0") == "OK 1"
    replies = race("ADD a -150 0 0 1 7", "ADD b 150 0 0 1 7")
    expect replies == ("OK 2", "HELD 3") or replies == ("HELD 3", "OK 2")
  })
}

test "of two batches that are committed at once, the second is tried on what the first left" {
  with_server(() => {
    _ = send("ann", trio.join("\n"))
    queue("ann", "MOVE a 0 50\nREMOVE old")
    queue("bo", "MOVE b 900 50\nREMOVE old")
    replies = race("COMMIT", "COMMIT")
    mirror = send("bo", "WATCH 0 0 2000 50")
    if replies.0 == "OK 4" {
      expect replies.1 == "ERR missing old"
      expect mirror == "OK 4\nSTEP 4\nCELL a 0 50 0 1 7\nCELL b 900 0 0 1 7\nEND"
    } else {
      expect replies == ("ERR missing old", "OK 4")
      expect mirror == "OK 4\nSTEP 4\nCELL a 0 0 0 1 7\nCELL b 900 50 0 1 7\nEND"
    }
  })
}

test "of two renames of one cell, or to one name, only the first is made" {
  with_server(() => {
    expect send("ann", "ADD a 0 0 0 1 7\nADD b 900 0 0 1 7") == "OK 1\nOK 2"
    (request, refusal) = each(("RENAME a y", "ERR missing a"), ("RENAME b x", "ERR exists x"))
    replies = race("RENAME a x", request)
    expect replies == ("OK 3", refusal) or replies == (refusal, "OK 3")
  })
}

test "a change of power or a freeze that races a rename is kept or refused, and never undone" {
  with_server(() => {
    expect send("ann", "ADD a 0 0 0 1 7") == "OK 1"
    (request, rename_after, shown_after) = each(
      ("POWER a 3", "OK 3", "ERR missing a\nCELL gate 0 0 3 1 7\nOK 3"),
      ("FREEZE a t1", "ERR frozen a", "CELL a 0 0 0 1 7 frozen bo t1\nOK 2\nERR missing gate"),
    )
    replies = race("RENAME a gate", request)
    shown = send("bo", "SHOW a\nSHOW gate")
    if replies.1 == "OK 2" {
      expect replies.0 == rename_after and shown == shown_after
    } else {
      expect replies == ("OK 2", "ERR missing a")
      expect shown == "ERR missing a\nCELL gate 0 0 0 1 7\nOK 2"
    }
  })
}

test "a proposal that two engineers accept at once is applied once" {
  with_server(() => {
    propose_repair()
    replies = race("ACCEPT 3", "ACCEPT 3")
    expect replies == ("OK 4", "ERR closed 3") or replies == ("ERR closed 3", "OK 4")
  })
}

test "a freeze that races a repair either stops it or comes after it" {
  with_server(() => {
    propose_repair()
    replies = race("ACCEPT 3", "FREEZE a t1")
    shown = send("bo", "SHOW a")
    if replies.0 == "OK 4" {
      expect replies.1 == "OK 5" and shown.starts_with("CELL a 0 0 0 1 1 frozen bo t1\n")
    } else {
      expect replies == ("ERR frozen a", "OK 4") and shown == "CELL a 0 0 0 1 7 frozen bo t1\nOK 4"
    }
  })
}

test "two repairs that pick the same identity can't both be accepted" {
  with_server(() => {
    propose_repair()
    expect send("bo", "ADD c -150 0 0 1 9") == "OK 4"
    expect send("bo", "ADD d -250 0 0 1 9").ends_with("RENUMBER c 1\nHELD 5")
    replies = race("ACCEPT 3", "ACCEPT 5")
    expect replies == ("OK 6", "ERR clash") or replies == ("ERR clash", "OK 6")
  })
}

test "a mirror that starts while two repairs are accepted only ever has each whole" {
  with_server(() => {
    propose_repair()
    expect send("bo", "ADD c 0 0 0 2 7\nADD d 0 0 0 2 7").ends_with("RENUMBER c 0\nHELD 5")
    sign_in("cy")
    (anns, bos, started) = simulate(
      only: [],
      () => tasks.all(
        () => send("ann", "ACCEPT 3"),
        () => send("bo", "ACCEPT 5"),
        () => send("cy", "WATCH 0 0 100 0"),
      ),
    )
    expect [anns, bos].sorted() == ["OK 6", "OK 7"]

    // Each repair has a line for its new cell and one for the renumbered cell, which come together
    // in the first step at or past its revision, and in no other.
    repairs = [
      (anns, "CELL b 100 0 0 1 7", "CELL a 0 0 0 1 1"),
      (bos, "CELL d 0 0 0 2 7", "CELL c 0 0 0 2 0"),
    ]
    var shown = 0
    for step in "{started}\n{receive("cy")}".split_text("STEP ").list()[1..] {
      revision = step.lines()[0].to_int() else panic("a step begins with its revision")
      for (reply, added, renumbered) in repairs {
        saved = reply.trim_prefix("OK ").to_int() else panic("both were accepted")
        is_due = shown < saved <= revision
        expect step.contains(added) == is_due and step.contains(renumbered) == is_due
      }

      shown = revision
    }

    expect shown == 7
  })
}

test "freezes and proposals survive a power failure, and ids carry on from where they were" {
  with_server(() => {
    propose_repair()
    expect send("bo", "FREEZE a t1") == "OK 4"
    restart_after(power_loss)
    expect send("ann", "ACCEPT 3\nTHAW a") == "ERR frozen a\nERR frozen a"
    expect send("ann", "MOVE far 0 0\nNUMBER far 7") == "OK 5\nCLASH 7 far a\nERR frozen a"
    expect send("ann", "ADD c 0 0 0 1 0").ends_with("HELD 6")
    expect send("bo", "THAW a\nACCEPT 3") == "OK 7\nOK 8"
  })
}

// A change can still be on its way to a slow disk after its connection has been reset.
fn let_saves_finish() { wait(10s) }

// This runs many times, each with a different fault inside `simulate`: a crash, a power loss, a
// full disk or a failed sync, at each write and sync in turn.
test "whatever fails, a repair is saved whole or not at all, and is kept if anyone heard of it" {
  with_server(() => {
    propose_repair()
    _ = send("bo", "WATCH 0 0 0 0")
    reply = simulate(() => send("ann", "ACCEPT 3"))
    let_saves_finish()
    pushed = receive("bo")

    repaired = "CELL a 0 0 0 1 1\nCELL b 100 0 0 1 7"
    expect pushed == "" or pushed == "STEP 4\n{repaired}\nGONE PROPOSAL 3\nEND"

    sign_in("cy")
    mirror = send("cy", "WATCH 0 0 0 0")
    if mirror != "OK 4\nSTEP 4\n{repaired}\nEND" {
      expect reply != "OK 4" and pushed == ""
      expect mirror == """
        OK 3
        STEP 3
        CELL a 0 0 0 1 7
        PROPOSAL 3 ann b 100 0 0 1 7
        CLASH 7 b a
        RENUMBER a 1
        END
        """
    }
  })
}

test "whatever fails, any other command is kept if it was confirmed, and is never half done" {
  set_time_limit(120s)
  with_server(() => {
    propose_repair()
    expect send("ann", "FREEZE far t1") == "OK 4"
    (request, confirmation, news) = each(
      ("MOVE a 5 5", "OK 5", "CELL a 5 5 0 1 7\n"),
      ("ADD c 0 0 0 1 7", "HELD 5", "PROPOSAL 5 ann c 0 0 0 1 7\nCLASH 7 c a\nRENUMBER a 1\n"),
      ("FREEZE a t2", "OK 5", "CELL a 0 0 0 1 7 frozen ann t2\n"),
      ("THAW far", "OK 5", "CELL far 900 0 0 1 0\n"),
      ("REMOVE a", "OK 5", "STEP 5\nCELL far "),
      ("REJECT 3", "OK 5", "frozen ann t1\nEND"),
    )
    before = send("bo", "WATCH 0 0 900 900")
    reply = simulate(() => last_line(send("ann", request)))
    let_saves_finish()

    sign_in("cy")
    after = send("cy", "WATCH 0 0 900 900")
    if after != before or reply == confirmation {
      expect after.starts_with("OK 5\n") and after.contains(news)
    }
  })
}

test "whatever fails, a batch is saved whole or not at all, and is kept if anyone heard of it" {
  set_time_limit(120s)
  with_server(() => {
    _ = send("ann", trio.join("\n"))
    (x, is_accepted) = each((1_200, false), (600, true))
    queue("ann", "MOVE a {x} 0\nADD hub 750 0 0 1\nREMOVE old")
    if is_accepted { expect send("ann", "COMMIT").ends_with("HELD 4") }

    (request, revision) = if is_accepted { ("ACCEPT 4", 5) } else { ("COMMIT", 4) }
    before = send("bo", "WATCH 0 0 2000 0")
    reply = simulate(() => send("ann", request))
    let_saves_finish()
    pushed = receive("bo")

    (a, hub) = ("CELL a {x} 0 0 1 {if is_accepted { 1 } else { 7 }}", "CELL hub 750 0 0 1 0")
    closed = if is_accepted { "GONE PROPOSAL 4\n" } else { "" }
    expect pushed == "" or pushed == "STEP {revision}\n{a}\n{hub}\nGONE CELL old\n{closed}END"

    sign_in("cy")
    after = send("cy", "WATCH 0 0 2000 0")
    if after != before or reply == "OK {revision}" or pushed != "" {
      expect after == "OK {revision}\nSTEP {revision}\n{a}\nCELL b 900 0 0 1 7\n{hub}\nEND"
    }
  })
}

test "whatever fails, a cell and its freeze have one name, and the new one if anyone heard of it" {
  with_server(() => {
    expect send("ann", "ADD a 0 0 0 1 7\nFREEZE a t1") == "OK 1\nOK 2"
    _ = send("bo", "WATCH 0 0 0 0")
    reply = simulate(() => send("ann", "RENAME a gate"))
    let_saves_finish()
    pushed = receive("bo")

    settings = "0 0 0 1 7 frozen ann t1"
    expect pushed == "" or pushed == "STEP 3\nCELL gate {settings}\nGONE CELL a\nEND"

    sign_in("cy")
    mirror = send("cy", "WATCH 0 0 0 0")
    if mirror != "OK 3\nSTEP 3\nCELL gate {settings}\nEND" {
      expect reply != "OK 3" and pushed == ""
      expect mirror == "OK 2\nSTEP 2\nCELL a {settings}\nEND"
    }
  })
}
