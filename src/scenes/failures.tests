// Engineers who act at once, and a server or a disk that fails.
import tasks
import server/scenarios { power_loss, wait }
import ../helpers { trio }
import ../main { with_server }
import ./clients { last_line, queue, receive, restart_after, send, sign_in }

with scenarios

// Sends the two requests at once, and returns the last line of Ann's reply and of Bo's.
fn race(anns: Str, bos: Str) -> (Text, Text) {
  simulate(
    only: [],
    () => tasks.all(() => last_line(send("ann", anns)), () => last_line(send("bo", bos))),
  )
}

// In proposal 3, b is added next to a, which is renumbered from 7 to 1.
fn propose_repair() {
  expect send("ann", "ADD a 0 0 0 1 7\nADD far 900 0 0 1 0") == "OK 1\nOK 2"
  expect send("ann", "ADD b 100 0 0 1 7").ends_with("RENUMBER a 1\nHELD 3")
}

test "of two edits that clash only with each other, one is held" {
  with_server(() => {
    expect send("ann", "ADD hub 0 0 0 1 0") == "OK 1"
    replies = race("ADD a -150 0 0 1 7", "ADD b 150 0 0 1 7")
    expect replies == ("OK 2", "HELD 3") or replies == ("HELD 3", "OK 2")
  })
}

test "of two batches that are committed at once, the second is tried on what the first left" {
  with_server(() => {
    _ = send("ann", trio.join("\n"))
    queue("ann", "MOVE a 0 50\nREMOVE old")
    queue("bo", "MOVE b 900 50\nREMOVE old")
    replies = race("COMMIT", "COMMIT")
    mirror = send("bo", "WATCH 0 0 2000 50")
    if replies.0 == "OK 4" {
      expect replies.1 == "ERR missing old"
      expect mirror == "OK 4\nSTEP 4\nCELL a 0 50 0 1 7\nCELL b 900 0 0 1 7\nEND"
    } else {
      expect replies == ("ERR missing old", "OK 4")
      expect mirror == "OK 4\nSTEP 4\nCELL a 0 0 0 1 7\nCELL b 900 50 0 1 7\nEND"
    }
  })
}

test "of two renames of one cell, or to one name, only the first is made" {
  with_server(() => {
    expect send("ann", "ADD a 0 0 0 1 7\nADD b 900 0 0 1 7") == "OK 1\nOK 2"
    (request, refusal) = each(("RENAME a y", "ERR missing a"), ("RENAME b x", "ERR exists x"))
    replies = race("RENAME a x", request)
    expect replies == ("OK 3", refusal) or replies == (refusal, "OK 3")
  })
}

test "a change of power or a freeze that races a rename is kept or refused, and never undone" {
  with_server(() => {
    expect send("ann", "ADD a 0 0 0 1 7") == "OK 1"
    (request, rename_after, shown_after) = each(
      ("POWER a 3", "OK 3", "ERR missing a\nCELL gate 0 0 3 1 7\nOK 3"),
      ("FREEZE a t1", "ERR frozen a", "CELL a 0 0 0 1 7 frozen bo t1\nOK 2\nERR missing gate"),
    )
    replies = race("RENAME a gate", request)
    shown = send("bo", "SHOW a\nSHOW gate")
    if replies.1 == "OK 2" {
      expect replies.0 == rename_after and shown == shown_after
    } else {
      expect replies == ("OK 2", "ERR missing a")
      expect shown == "ERR missing a\nCELL gate 0 0 0 1 7\nOK 2"
    }
  })
}

test "a proposal that two engineers accept at once is applied once" {
  with_server(() => {
    propose_repair()
    replies = race("ACCEPT 3", "ACCEPT 3")
    expect replies == ("OK 4", "ERR closed 3") or replies == ("ERR closed 3", "OK 4")
  })
}

test "a freeze that races a repair either stops it or comes after it" {
  with_server(() => {
    propose_repair()
    replies = race("ACCEPT 3", "FREEZE a t1")
    shown = send("bo", "SHOW a")
    if replies.0 == "OK 4" {
      expect replies.1 == "OK 5" and shown.starts_with("CELL a 0 0 0 1 1 frozen bo t1\n")
    } else {
      expect replies == ("ERR frozen a", "OK 4") and shown == "CELL a 0 0 0 1 7 frozen bo t1\nOK 4"
    }
  })
}

test "two repairs that pick the same identity can't both be accepted" {
  with_server(() => {
    propose_repair()
    expect send("bo", "ADD c -150 0 0 1 9") == "OK 4"
    expect send("bo", "ADD d -250 0 0 1 9").ends_with("RENUMBER c 1\nHELD 5")
    replies = race("ACCEPT 3", "ACCEPT 5")
    expect replies == ("OK 6", "ERR clash") or replies == ("ERR clash", "OK 6")
  })
}

test "a mirror that starts while two repairs are accepted only ever has each whole" {
  with_server(() => {
    propose_repair()
    expect send("bo", "ADD c 0 0 0 2 7\nADD d 0 0 0 2 7").ends_with("RENUMBER c 0\nHELD 5")
    sign_in("cy")
    (anns, bos, started) = simulate(
      only: [],
      () => tasks.all(
        () => send("ann", "ACCEPT 3"),
        () => send("bo", "ACCEPT 5"),
        () => send("cy", "WATCH 0 0 100 0"),
      ),
    )
    expect [anns, bos].sorted() == ["OK 6", "OK 7"]

    // Each repair has a line for its new cell and one for the renumbered cell, which come together
    // in the first step at or past its revision, and in no other.
    repairs = [
      (anns, "CELL b 100 0 0 1 7", "CELL a 0 0 0 1 1"),
      (bos, "CELL d 0 0 0 2 7", "CELL c 0 0 0 2 0"),
    ]
    var shown = 0
    for step in "{started}\n{receive("cy")}".split_text("STEP ").list()[1..] {
      revision = step.lines()[0].to_int() else panic("a step begins with its revision")
      for (reply, added, renumbered) in repairs {
        saved = reply.trim_prefix("OK ").to_int() else panic("both were accepted")
        is_due = shown < saved <= revision
        expect step.contains(added) == is_due and step.contains(renumbered) == is_due
      }

      shown = revision
    }

    expect shown == 7
  })
}

test "freezes and proposals survive a power failure, and ids carry on from where they were" {
  with_server(() => {
    propose_repair()
    expect send("bo", "FREEZE a t1") == "OK 4"
    restart_after(power_loss)
    expect send("ann", "ACCEPT 3\nTHAW a") == "ERR frozen a\nERR frozen a"
    expect send("ann", "MOVE far 0 0\nNUMBER far 7") == "OK 5\nCLASH 7 far a\nERR frozen a"
    expect send("ann", "ADD c 0 0 0 1 0").ends_with("HELD 6")
    expect send("bo", "THAW a\nACCEPT 3") == "OK 7\nOK 8"
  })
}

// A change can still be on its way to a slow disk after its connection has been reset.
fn let_saves_finish() { wait(10s) }

// This runs many times, each with a different fault inside `simulate`: a crash, a power loss, a
// full disk or a failed sync, at each write and sync in turn.
test "whatever fails, a repair is saved whole or not at all, and is kept if anyone heard of it" {
  with_server(() => {
    propose_repair()
    _ = send("bo", "WATCH 0 0 0 0")
    reply = simulate(() => send("ann", "ACCEPT 3"))
    let_saves_finish()
    pushed = receive("bo")

    repaired = "CELL a 0 0 0 1 1\nCELL b 100 0 0 1 7"
    expect pushed == "" or pushed == "STEP 4\n{repaired}\nGONE PROPOSAL 3\nEND"

    sign_in("cy")
    mirror = send("cy", "WATCH 0 0 0 0")
    if mirror != "OK 4\nSTEP 4\n{repaired}\nEND" {
      expect reply != "OK 4" and pushed == ""
      expect mirror == """
        OK 3
        STEP 3
        CELL a 0 0 0 1 7
        PROPOSAL 3 ann b 100 0 0 1 7
        CLASH 7 b a
        RENUMBER a 1
        END
        """
    }
  })
}

test "whatever fails, any other command is kept if it was confirmed, and is never half done" {
  set_time_limit(120s)
  with_server(() => {
    propose_repair()
    expect send("ann", "FREEZE far t1") == "OK 4"
    (request, confirmation, news) = each(
      ("MOVE a 5 5", "OK 5", "CELL a 5 5 0 1 7\n"),
      ("ADD c 0 0 0 1 7", "HELD 5", "PROPOSAL 5 ann c 0 0 0 1 7\nCLASH 7 c a\nRENUMBER a 1\n"),
      ("FREEZE a t2", "OK 5", "CELL a 0 0 0 1 7 frozen ann t2\n"),
      ("THAW far", "OK 5", "CELL far 900 0 0 1 0\n"),
      ("REMOVE a", "OK 5", "STEP 5\nCELL far "),
      ("REJECT 3", "OK 5", "frozen ann t1\nEND"),
    )
    before = send("bo", "WATCH 0 0 900 900")
    reply = simulate(() => last_line(send("ann", request)))
    let_saves_finish()

    sign_in("cy")
    after = send("cy", "WATCH 0 0 900 900")
    if after != before or reply == confirmation {
      expect after.starts_with("OK 5\n") and after.contains(news)
    }
  })
}

test "whatever fails, a batch is saved whole or not at all, and is kept if anyone heard of it" {
  set_time_limit(120s)
  with_server(() => {
    _ = send("ann", trio.join("\n"))
    (x, is_accepted) = each((1_200, false), (600, true))
    queue("ann", "MOVE a {x} 0\nADD hub 750 0 0 1\nREMOVE old")
    if is_accepted { expect send("ann", "COMMIT").ends_with("HELD 4") }

    (request, revision) = if is_accepted { ("ACCEPT 4", 5) } else { ("COMMIT", 4) }
    before = send("bo", "WATCH 0 0 2000 0")
    reply = simulate(() => send("ann", request))
    let_saves_finish()
    pushed = receive("bo")

    (a, hub) = ("CELL a {x} 0 0 1 {if is_accepted { 1 } else { 7 }}", "CELL hub 750 0 0 1 0")
    closed = if is_accepted { "GONE PROPOSAL 4\n" } else { "" }
    expect pushed == "" or pushed == "STEP {revision}\n{a}\n{hub}\nGONE CELL old\n{closed}END"

    sign_in("cy")
    after = send("cy", "WATCH 0 0 2000 0")
    if after != before or reply == "OK {revision}" or pushed != "" {
      expect after == "OK {revision}\nSTEP {revision}\n{a}\nCELL b 900 0 0 1 7\n{hub}\nEND"
    }
  })
}

test "whatever fails, a cell and its freeze have one name, and the new one if anyone heard of it" {
  with_server(() => {
    expect send("ann", "ADD a 0 0 0 1 7\nFREEZE a t1") == "OK 1\nOK 2"
    _ = send("bo", "WATCH 0 0 0 0")
    reply = simulate(() => send("ann", "RENAME a gate"))
    let_saves_finish()
    pushed = receive("bo")

    settings = "0 0 0 1 7 frozen ann t1"
    expect pushed == "" or pushed == "STEP 3\nCELL gate {settings}\nGONE CELL a\nEND"

    sign_in("cy")
    mirror = send("cy", "WATCH 0 0 0 0")
    if mirror != "OK 3\nSTEP 3\nCELL gate {settings}\nEND" {
      expect reply != "OK 3" and pushed == ""
      expect mirror == "OK 2\nSTEP 2\nCELL a {settings}\nEND"
    }
  })
}
