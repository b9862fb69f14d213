// When a mirror catches up, and what its viewer is sent.
import server/scenarios { checkpoint, set_disk_fault, wait, write_bytes, write_bytes_until }
import ../main { with_server }
import ./clients { receive, send }

with scenarios

test "a clash is shown to a viewer as it arises, and its repair arrives as one step" {
  with_server(() => {
    expect send("ann", "ADD a 0 0 0 1 7\nADD b 300 0 0 1 7\nADD hub 150 900 0 1 0")
      == "OK 1\nOK 2\nOK 3"
    expect send("bo", "WATCH 250 -50 350 50") == "OK 3\nSTEP 3\nCELL b 300 0 0 1 7\nEND"

    proposal = "PROPOSAL 4 ann hub 150 0 0 1 0\nCLASH 7 a b via hub\nRENUMBER b 1"
    expect send("ann", "MOVE hub 150 0") == "{proposal}\nHELD 4"
    expect receive("bo") == "STEP 4\n{proposal}\nEND"

    expect send("bo", "ACCEPT 4") == """
      OK 5
      STEP 5
      CELL a 0 0 0 1 7
      CELL b 300 0 0 1 1
      CELL hub 150 0 0 1 0
      GONE PROPOSAL 4
      END
      """
  })
}

test "README.md's example runs as it's shown" {
  with_server(() => {
    expect send("ann", "ADD west 0 0 0 1 7\nADD east 300 0 0 1 7\nADD hub 150 900 0 1")
      == "OK 1\nOK 2\nOK 3"
    expect send("ann", "FREEZE west handover-test") == "OK 4"

    proposal = "PROPOSAL 5 ann hub 150 0 0 1 0\nCLASH 7 east west via hub\nRENUMBER east 1"
    expect send("ann", "MOVE hub 150 0") == "{proposal}\nHELD 5"
    expect send("ann", "WATCH -50 -50 50 50")
      == "OK 5\nSTEP 5\nCELL west 0 0 0 1 7 frozen ann handover-test\n{proposal}\nEND"
    expect send("ann", "ACCEPT 5")
      == "OK 6\nSTEP 6\nCELL east 300 0 0 1 1\nCELL hub 150 0 0 1 0\nGONE PROPOSAL 5\nEND"
  })
}

test "another WATCH starts a new mirror, and UNWATCH ends it" {
  with_server(() => {
    expect send("ann", "ADD a 0 0 0 1 7") == "OK 1"
    for area in ["0 0 0 0", "-5 -5 5 5"] {
      expect send("bo", "WATCH {area}") == "OK 1\nSTEP 1\nCELL a 0 0 0 1 7\nEND"
    }

    expect send("bo", "UNWATCH") == "OK 1"
    expect send("ann", "REMOVE a") == "OK 2"
    expect receive("bo") == ""
  })
}

test "a step doesn't wait for the rest of a request, or spoil it" {
  with_server(() => {
    _ = send("bo", "WATCH 0 0 0 0")
    _ = write_bytes("bo", "SHO", 1s)
    expect send("ann", "ADD a 0 0 0 1 7") == "OK 1"
    expect receive("bo") == "STEP 1\nCELL a 0 0 0 1 7\nEND"
    expect send("bo", "W a") == "CELL a 0 0 0 1 7\nOK 1"
  })
}

test "one step covers changes that were sent together, and comes before a request that reads" {
  with_server(() => {
    (request, reply) = each(
      ("SHOW a", "\nCELL a 1 1 0 1 7\nOK 2"),
      ("SHOW z\r", "\nERR missing z"),
      ("UNWATCH", "\nOK 2"),
      ("WATCH 5 5 5 5", "\nOK 2\nSTEP 2\nEND"),
    )
    expect send("bo", "WATCH 0 0 1 1\nADD a 0 0 0 1 7\nMOVE a 1 1\n{request}")
      == "OK 0\nSTEP 0\nEND\nOK 1\nOK 2\nSTEP 2\nCELL a 1 1 0 1 7\nEND{reply}"
  })
}

test "a mirror stays within a second of a long script, and has all of it at the end" {
  with_server(() => {
    _ = send("ann", "ADD a 0 0 0 1 7\nWATCH 0 0 100 0")
    set_disk_fault(:slow(100ms))
    var script = List.filled_by(50, i => "MOVE a {i + 1} 0\n").join(""), shown = 1
    while shown < 51 {
      started = checkpoint().at
      reply = write_bytes_until("ann", script, 1s, it => it.bytes().ends_with("END\n"))
      expect checkpoint().at - started < 1_000
      script = ""

      // Each change takes at least 100 ms.
      [.., step, cell, "END"] = reply.bytes().utf8_lossy().lines() else panic("no step came")
      revision = step.trim_prefix("STEP ").to_int() else panic("a step begins with its revision")
      expect shown < revision < shown + 10 and cell == "CELL a {revision - 1} 0 0 1 7"
      shown = revision
    }
  })
}

test "a client that waits for each reply has each change in its mirror before the next reply" {
  with_server(() => {
    expect send("ann", "ADD a 0 0 0 1 7") == "OK 1"
    _ = send("ann", "WATCH -10 -10 10 10")

    // Each request is sent as soon as the last reply is in, or else finished then.
    var received = ""
    for i, request in each(["MOVE a 1 1\n", "MOVE a 2 2\n"], ["MOVE a 1 1\nMOVE a 2", " 2\n"]) {
      reply = write_bytes_until("ann", request, 1s, it => it.bytes().contains("OK {2 + i}\n"))
      received.add(reply.bytes().utf8_lossy())
    }

    expect received.starts_with("OK 2\nSTEP 2\nCELL a 1 1 0 1 7\nEND\nOK 3\n")
  })
}

// Has Bo ask for more than his connection can hold, and read none of it.
fn stall_bo() {
  _ = send("bo", "WATCH 0 0 0 0")
  adds = List.filled_by(40, i => "ADD {"c".repeat(28)}{i} 0 0 0 1")
  _ = send("ann", adds.join("\n"))
  _ = write_bytes("bo", "WATCH 0 0 0 0\n".repeat(100), 0s)
}

test "a viewer who reads nothing for a minute is disconnected" {
  with_server(() => {
    stall_bo()
    (silence, is_dropped) = each((55s, false), (65s, true))
    wait(silence)
    expect write_bytes("bo", "", 1s).is_closed() == is_dropped
  })
}

test "a viewer who stops reading holds up nobody, and then catches up" {
  with_server(() => {
    stall_bo()
    expect send("ann", "ADD late 0 0 0 2") == "OK 41"

    // Bo's last WATCH was only read after Ann's change.
    received = receive("bo")
    expect received.contains("OK 41\nSTEP 41\n") and received.ends_with("CELL late 0 0 0 2 0\nEND")
  })
}
