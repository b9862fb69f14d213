// Batches, as their own connection and other engineers see them.
import server/scenarios { close, send_sigterm, write_bytes }
import ../helpers { rearrangement, trio }
import ../main { with_server }
import ./clients { last_line, queue, receive, restart_after, send, sign_in, token_of }

with scenarios

test "a row of cells slides as one step, and nobody sees it before the COMMIT" {
  with_server(() => {
    _ = send("ann", List.filled_by(12, i => "ADD k{i} {150 * i} 0 0 1 {i % 3}").join("\n"))
    _ = send("bo", "WATCH 0 0 3000 0")
    expect send("ann", "BEGIN") == "OK 12"
    for i in 0..12 {
      expect send("ann", "MOVE k{i} {150 * i + 450} 0") == "OK queued {i + 1}"
    }

    expect send("ann", "SHOW k0").starts_with("CELL k0 0 0 ")
    expect receive("bo") == ""
    expect send("ann", "COMMIT") == "OK 13"
    moved = List.filled_by(12, i => "CELL k{i} {150 * i + 450} 0 0 1 {i % 3}").sorted()
    expect receive("bo") == "STEP 13\n{moved.join("\n")}\nEND"
  })
}

test "a batch is tried on the network as it is at the COMMIT" {
  with_server(() => {
    expect send("ann", "ADD a 0 0 0 1 1\nADD b 100 0 0 1 2") == "OK 1\nOK 2"
    expect send("ann", "BEGIN\nMOVE a 50 50") == "OK 2\nOK queued 1"
    expect send("bo", "POWER a 3") == "OK 3"
    expect send("ann", "COMMIT") == "OK 4"
    expect send("ann", "SHOW a").starts_with("CELL a 50 50 3 1 1\n")

    expect send("ann", "BEGIN\nMOVE a 0 0\nMOVE b 0 0") == "OK 4\nOK queued 1\nOK queued 2"
    expect send("bo", "REMOVE b") == "OK 5"
    expect send("ann", "COMMIT") == "ERR missing b"
    expect send("ann", "SHOW a\nCANCEL") == "CELL a 50 50 3 1 1\nOK 5\nERR nobatch"
  })
}

test "a batch belongs to its connection, and is dropped with it" {
  with_server(() => {
    expect send("ann", "BEGIN\nADD a 0 0 0 1 7") == "OK 0\nOK queued 1"
    expect send("second", "HELLO {token_of("ann")}\nCOMMIT") == "OK ann\nERR nobatch"
    close("ann")
    sign_in("ann")
    expect send("ann", "COMMIT\nSHOW a") == "ERR nobatch\nERR missing a"
  })
}

test "a blank line closes the connection, and so drops its batch" {
  with_server(() => {
    expect send("ann", "ADD a 0 0 0 1 1") == "OK 1"
    queue("ann", "MOVE a 5 5")
    reply = write_bytes("ann", "\n", 1s)
    expect reply.bytes() == "ERR unknown\n" and reply.is_closed()

    close("ann")
    sign_in("ann")
    expect send("ann", "COMMIT\nSHOW a") == "ERR nobatch\nCELL a 0 0 0 1 1\nOK 1"
  })
}

test "a batch that ends where it began is a revision, but sends no step" {
  with_server(() => {
    expect send("ann", "ADD a 0 0 0 1 1") == "OK 1"
    expect send("bo", "WATCH -10 -10 10 10") == "OK 1\nSTEP 1\nCELL a 0 0 0 1 1\nEND"
    queue("ann", "MOVE a 5 5\nMOVE a 0 0")
    expect send("ann", "COMMIT") == "OK 2"
    expect receive("bo") == ""
  })
}

test "a malformed BEGIN leaves a batch open and spoiled" {
  with_server(() => {
    expect send("ann", "ADD old 0 0 0 1 1") == "OK 1"
    expect send("ann", "BEGIN now\nMOVE old 1 5000\nCOMMIT")
      == "ERR arguments\nOK queued 1\nERR spoiled"
    expect send("ann", "SHOW old") == "CELL old 0 0 0 1 1\nOK 1"
    expect send("ann", "BEGIN now\nBEGIN\nCANCEL\nMOVE old 1 5000")
      == "ERR arguments\nERR batch\nOK 1\nOK 2"
  })
}

test "a mirror works inside a batch, and shows only what's saved" {
  with_server(() => {
    expect send("ann", "BEGIN\nADD a 0 0 0 1 7") == "OK 0\nOK queued 1"
    expect send("ann", "WATCH 0 0 0 0") == "OK 0\nSTEP 0\nEND"
    expect send("bo", "ADD b 0 0 0 1 8") == "OK 1"
    expect receive("ann") == "STEP 1\nCELL b 0 0 0 1 8\nEND"
    expect send("ann", "UNWATCH\nCOMMIT") == "OK 1\nOK 2"
  })
}

const held_batch = """
  PROPOSAL 4 ann
  EDIT a 600 0 0 1 7
  EDIT hub 750 0 0 1 0
  DROP old
  CLASH 7 a b via hub
  RENUMBER a 1
  """

test "a held batch is mirrored, checked again and kept across a restart as a whole" {
  with_server(() => {
    _ = send("ann", trio.join("\n"))
    queue("ann", rearrangement.join("\n"))
    expect send("ann", "COMMIT") == "{held_batch}\nHELD 4"
    expect send("bo", "WATCH 1900 -100 2100 100")
      == "OK 4\nSTEP 4\nCELL old 2000 0 0 1 0\n{held_batch}\nEND"
    expect send("bo", "UNWATCH\nFREEZE old t") == "OK 4\nOK 5"
    expect send("ann", "ACCEPT 4") == "ERR frozen old"
    expect send("bo", "THAW old\nPOWER old 1") == "OK 6\nOK 7"

    restart_after(send_sigterm)
    expect send("bo", "ACCEPT 4") == "ERR stale old"
    expect send("bo", "SHOW a\nSHOW hub") == "CELL a 0 0 0 1 7\nOK 7\nERR missing hub"
    expect send("bo", "POWER old 0\nACCEPT 4") == "OK 8\nOK 9"
  })
}

// Bo mirrors a cell that has no neighbors.
fn watch_lone_cell() {
  _ = send("ann", "ADD mine 0 0 0 1 1\nADD p 5000 0 0 1 7\nADD q 9000 0 0 1 7")
  expect send("bo", "WATCH -10 -10 10 10") == "OK 3\nSTEP 3\nCELL mine 0 0 0 1 1\nEND"
}

test "a batch that's held for a clash through a viewer's cell is shown, while it would reach it" {
  with_server(() => {
    watch_lone_cell()
    queue("ann", "MOVE p -150 0\nMOVE q 150 0")
    expect last_line(send("ann", "COMMIT")) == "HELD 4"
    expect receive("bo") == """
      STEP 4
      PROPOSAL 4 ann
      EDIT p -150 0 0 1 7
      EDIT q 150 0 0 1 7
      CLASH 7 p q via mine
      RENUMBER q 0
      END
      """

    expect send("ann", "TUNE mine 2") == "OK 5"
    expect receive("bo") == "STEP 5\nCELL mine 0 0 0 2 1\nGONE PROPOSAL 4\nEND"
  })
}

test "a held batch is shown if it would give a viewer's cell a neighbor, but not if they only touch" {
  with_server(() => {
    watch_lone_cell()
    queue("ann", "MOVE p 200 0\nMOVE q 350 0")
    expect last_line(send("ann", "COMMIT")) == "HELD 4"
    expect receive("bo") == ""

    queue("ann", "MOVE p 199 0\nMOVE q 350 0")
    expect last_line(send("ann", "COMMIT")) == "HELD 5"
    expect receive("bo") == """
      STEP 5
      PROPOSAL 5 ann
      EDIT p 199 0 0 1 7
      EDIT q 350 0 0 1 7
      CLASH 7 p q
      RENUMBER q 0
      END
      """
  })
}
