// Renames, across restarts, mirrors and batches.
import server/scenarios { send_sigterm }
import ../main { with_server }
import ./clients { queue, receive, restart_after, send, sign_in }

with scenarios

test "a rename survives a restart" {
  with_server(() => {
    expect send("ann", "ADD a 0 0 0 1 7\nADD b 100 0 0 1 8\nRENAME a gate") == "OK 1\nOK 2\nOK 3"
    restart_after(send_sigterm)
    expect send("bo", "SHOW gate") == "CELL gate 0 0 0 1 7\nNEIGHBOR b 8\nOK 3"
    expect send("bo", "SHOW b") == "CELL b 100 0 0 1 8\nNEIGHBOR gate 7\nOK 3"
    expect send("bo", "SHOW a\nADD a 5000 0 0 1 7") == "ERR missing a\nOK 4"
  })
}

test "only the engineer who froze a cell can rename it, even after a restart" {
  with_server(() => {
    expect send("ann", "ADD a 0 0 0 1 7\nADD b 100 0 0 1 8\nFREEZE a t") == "OK 1\nOK 2\nOK 3"
    expect send("bo", "RENAME a old\nRENAME a b") == "ERR frozen a\nERR exists b"
    expect send("ann", "RENAME a gate") == "OK 4"

    restart_after(send_sigterm)
    expect send("bo", "RENAME gate a") == "ERR frozen gate"
    expect send("ann", "THAW gate") == "OK 5"
    expect send("bo", "RENAME gate a") == "OK 6"
  })
}

test "a rename is one step for a mirror that has the cell, and none for another" {
  with_server(() => {
    _ = send("ann", "ADD p 0 0 0 1 1\nADD q 150 0 0 1 2\nADD r 300 0 0 1 3\nADD s 450 0 0 1 4")
    expect send("bo", "WATCH -10 -10 10 10")
      == "OK 4\nSTEP 4\nCELL p 0 0 0 1 1\nCELL q 150 0 0 1 2\nCELL r 300 0 0 1 3\nEND"
    expect send("ann", "RENAME s t") == "OK 5"
    expect receive("bo") == ""
    expect send("ann", "RENAME r far") == "OK 6"
    expect receive("bo") == "STEP 6\nCELL far 300 0 0 1 3\nGONE CELL r\nEND"
  })
}

test "a batch can't rename a cell, and misses one that was renamed before its COMMIT" {
  with_server(() => {
    expect send("ann", "ADD a 0 0 0 1 1") == "OK 1"
    expect send("ann", "BEGIN\nRENAME a b\nCOMMIT") == "OK 1\nERR batch\nERR spoiled"
    queue("ann", "MOVE a 5 5")
    expect send("bo", "RENAME a b") == "OK 2"
    expect send("ann", "COMMIT\nSHOW b") == "ERR missing a\nCELL b 0 0 0 1 1\nOK 2"
  })
}

test "a batch edits whichever cell has the name at its COMMIT" {
  with_server(() => {
    expect send("ann", "ADD p 0 0 0 1 1\nADD q 5000 0 0 1 2") == "OK 1\nOK 2"
    queue("ann", "POWER p 9")
    expect send("bo", "RENAME p old\nRENAME q p") == "OK 3\nOK 4"
    expect send("ann", "COMMIT") == "OK 5"
    expect send("ann", "SHOW p") == "CELL p 5000 0 9 1 2\nOK 5"
    expect send("ann", "SHOW old") == "CELL old 0 0 0 1 1\nOK 5"
  })
}

test "a mirror loses a proposal that only concerned it by a cell's old name" {
  with_server(() => {
    _ = send(
      "ann",
      "ADD w 0 0 0 1 7\nADD e 300 0 0 1 7\nADD hub 150 900 0 1 0\nADD mine 450 0 0 1 2",
    )
    proposal = "PROPOSAL 5 ann hub 150 0 0 1 0\nCLASH 7 e w via hub\nRENUMBER w 1"
    expect send("ann", "MOVE hub 150 0") == "{proposal}\nHELD 5"
    sign_in("cy")
    expect send("bo", "WATCH 440 -10 460 10").ends_with("{proposal}\nEND")
    expect send("cy", "WATCH 290 -10 310 10").ends_with("{proposal}\nEND")

    // The hub would still be a neighbor of the cell in Cy's area.
    expect send("ann", "RENAME e east") == "OK 6"
    renamed = "STEP 6\nCELL east 300 0 0 1 7\nGONE CELL e"
    expect receive("bo") == "{renamed}\nGONE PROPOSAL 5\nEND"
    expect receive("cy") == "{renamed}\nEND"
    expect send("ann", "ACCEPT 5") == "OK 7"
  })
}
