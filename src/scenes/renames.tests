// Renames, across restarts, mirrors and batches.
import server/scenarios { send_sigterm }
import ../main { with_server }
import ./clients { queue, receive, restart_after, send }

with scenarios

test "a rename survives a restart" {
  with_server(() => {
    expect send("ann", "ADD a 0 0 0 1 7\nADD b 100 0 0 1 8\nRENAME a gate") == "OK 1\nOK 2\nOK 3"
    restart_after(send_sigterm)
    expect send("bo", "SHOW gate") == "CELL gate 0 0 0 1 7\nNEIGHBOR b 8\nOK 3"
    expect send("bo", "SHOW b") == "CELL b 100 0 0 1 8\nNEIGHBOR gate 7\nOK 3"
    expect send("bo", "SHOW a\nADD a 5000 0 0 1 7") == "ERR missing a\nOK 4"
  })
}

test "only the engineer who froze a cell can rename it, even after a restart" {
  with_server(() => {
    expect send("ann", "ADD a 0 0 0 1 7\nADD b 100 0 0 1 8\nFREEZE a t") == "OK 1\nOK 2\nOK 3"
    expect send("bo", "RENAME a old\nRENAME a b") == "ERR frozen a\nERR exists b"
    expect send("ann", "RENAME a gate") == "OK 4"

    restart_after(send_sigterm)
    expect send("bo", "RENAME gate a") == "ERR frozen gate"
    expect send("ann", "THAW gate") == "OK 5"
    expect send("bo", "RENAME gate a") == "OK 6"
  })
}

test "a rename is one step for a mirror that has the cell, and none for another" {
  with_server(() => {
    _ = send("ann", "ADD p 0 0 0 1 1\nADD q 150 0 0 1 2\nADD r 300 0 0 1 3\nADD s 450 0 0 1 4")
    expect send("bo", "WATCH -10 -10 10 10")
      == "OK 4\nSTEP 4\nCELL p 0 0 0 1 1\nCELL q 150 0 0 1 2\nCELL r 300 0 0 1 3\nEND"
    expect send("ann", "RENAME s t") == "OK 5"
    expect receive("bo") == ""
    expect send("ann", "RENAME r far") == "OK 6"
    expect receive("bo") == "STEP 6\nCELL far 300 0 0 1 3\nGONE CELL r\nEND"
  })
}

test "a batch can't rename a cell, and misses one that was renamed before its COMMIT" {
  with_server(() => {
    expect send("ann", "ADD a 0 0 0 1 1") == "OK 1"
    expect send("ann", "BEGIN\nRENAME a b\nCOMMIT") == "OK 1\nERR batch\nERR spoiled"
    queue("ann", "MOVE a 5 5")
    expect send("bo", "RENAME a b") == "OK 2"
    expect send("ann", "COMMIT\nSHOW b") == "ERR missing a\nCELL b 0 0 0 1 1\nOK 2"
  })
}
