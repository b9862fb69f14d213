# Shared cell identity plan
This is a TCP server where radio engineers edit one test network's cells together, and see identity clashes as they arise.

Each cell has a position, a power, a channel and an identity from 0 to 503. Cells that overlap on one channel are *neighbors*. It's a *clash* if two neighbors, or two neighbors of one cell, have the same identity. The server never saves an edit that would clash. It holds it as a *proposal*, with renumberings that repair it, until someone accepts or rejects it. An engineer can *freeze* a cell for a test, so that it isn't renumbered, and can *mirror* an area, to be sent every change that affects it.

## Trying it
Build the server and start it, with a token for an engineer named ann.

    stet build
    TOKENS=ann:replace-with-a-random-token tmp/main --listen 127.0.0.1:7000 --data data

In another terminal, connect with any line client, such as `nc 127.0.0.1 7000`. Type the lines that follow a `>`, without the `>`. They add three cells, each with its x, y, power, channel and perhaps an identity, and then move the hub between the two that have identity 7.

    > HELLO replace-with-a-random-token
    OK ann
    > ADD west 0 0 0 1 7
    OK 1
    > ADD east 300 0 0 1 7
    OK 2
    > ADD hub 150 900 0 1
    OK 3
    > FREEZE west handover-test
    OK 4
    > MOVE hub 150 0
    PROPOSAL 5 ann hub 150 0 0 1 0
    CLASH 7 east west via hub
    RENUMBER east 1
    HELD 5
    > WATCH -50 -50 50 50
    OK 5
    STEP 5
    CELL west 0 0 0 1 7 frozen ann handover-test
    PROPOSAL 5 ann hub 150 0 0 1 0
    CLASH 7 east west via hub
    RENUMBER east 1
    END
    > ACCEPT 5
    OK 6
    STEP 6
    CELL east 300 0 0 1 1
    CELL hub 150 0 0 1 0
    GONE PROPOSAL 5
    END

The move would clash, so the server held it as proposal 5. West is frozen, so the repair renumbers east. Once it was accepted, the move and the repair reached the mirror as one step.

## Running it for a team
TOKENS has a `name:token` pair for each engineer, with commas between them. A token has to be one word that fits on a `HELLO` line. Connections aren't encrypted, so keep the port on a trusted network or behind a tunnel.

The network is saved in the `--data` folder. **Copy that folder only after a clean stop.** After a crash, a data file that's cut short still opens, with fewer cells. Folders from older builds open too, but keep a copy if you may want to go back to one.

Give the server 512 MB. It takes its limit from `STET_MEMORY=512M`, or else from the container or the machine. That's enough, before or after a restart, for a full network, all the proposals that it will hold, and 25 mirrors of everything. Three things need more:
- Each further mirror of that size needs 7 MB, or connections may be reset until some have left.
- A viewer who reads slowly keeps its step's proposals in memory, even once they've closed. With 512 MB, if a full backlog is rejected and proposed again while a viewer reads it at 100 KB a second, changes get `ERR down` until that viewer has left.
- A folder from before proposals were limited keeps them all, and needs about 400 MB more for each million lines over the limit.

On a full network, an edit takes a few milliseconds, and even 100 mirrors follow it within about half a second. A script that waits for each reply pays a further 3 to 13 ms a change if it has a mirror of its own. The largest batches take about a second, and other requests wait meanwhile. Many large proposals slow the mirrors too, to about 1.5 s.

## The distance model
A cell covers a disk. At 0 to 9 dBm, it reaches 100, 107, 115, 123, 132, 141, 152, 162, 174 or 187 m, and each further 10 dB doubles that. Two cells overlap if they're closer than the sum of their reaches.

## The protocol
A request is one line of words, of at most 1,024 bytes. Positions are whole meters from -1000000 to 1000000, powers are 0 to 60 dBm, and channels are 0 to 262143. A name is 1 to 32 ASCII letters, digits, `-`, `_` or `.`.

| Request | What it does |
|-|-|
| `HELLO token` | Signs in. It has to be the first line, and gets `OK engineer` |
| `ADD cell x y power channel [identity]` | Adds a cell. Without an identity, it gets a free one |
| `MOVE cell x y`, `POWER cell power`, `TUNE cell channel`, `NUMBER cell identity` | Changes one setting |
| `REMOVE cell` | Removes a cell |
| `RENAME cell name` | Gives a cell a name that isn't in use. It keeps its settings and any freeze, and its old name is free at once. Only the engineer who froze a cell can rename it |
| `FREEZE cell test`, `THAW cell` | Protects a cell's identity and name, and stops its removal, until the same engineer thaws it |
| `ACCEPT proposal` | Checks a proposal again, and makes its edit and its repair as one change |
| `REJECT proposal` | Closes a proposal |
| `SHOW cell` | Sends its `CELL` line, and `NEIGHBOR cell identity` for each neighbor |
| `WATCH west south east north`, `UNWATCH` | Starts a new, empty mirror of a rectangle, or ends it |
| `BEGIN`, `COMMIT`, `CANCEL` | Opens a batch on this connection, makes its edits as one change, or drops it |

Replies come in order, and each ends with a line that begins with `OK`, `HELD` or `ERR`. `OK revision` gives the number of changes saved so far. `HELD proposal` means that the edit would clash, and follows the proposal's lines:

    PROPOSAL id author cell x y power channel identity    the cell as the edit would leave it
    CLASH identity cell cell [via cell]                   neighbors, or two neighbors of a third
    RENUMBER cell identity                                the repair

A repair never changes a frozen identity, or one that the edit or the batch *gave*, by `ADD` or `NUMBER`. NOTES.md says which of the other cells give way.

An engineer can have 20 proposals open, and another closes their oldest. All open proposals together can have 1,200,000 lines, counted as they're sent, from each `PROPOSAL` to its last `RENUMBER`. An edit or a batch whose proposal would pass that, even once its author's oldest had closed, gets `ERR backlog` and closes none. Accept or reject some to make room.

A mirror has the cells in its area, the outside cells within two hops of one, and the open proposals that concern it. A proposal concerns it while it would put an edited cell in the area or make it a neighbor of a cell that's there, or while it names a mirrored cell in an edit or as one of a clashing pair. A cell that it only renumbers doesn't count as edited.

A mirror is updated by *steps*, which come between replies. A step runs from `STEP revision` to `END`, and a client should apply it whole. It can hold a proposal's lines, and these:

    CELL cell x y power channel identity [frozen engineer test]
    GONE CELL cell                                        removed, renamed, or no longer affects the area
    GONE PROPOSAL id                                      closed, or no longer concerns the area

If you wait for each reply, your mirror has each of your changes before your next reply. If you send requests without waiting, one step may cover several of them, which is much faster on a large network. Your mirror then stays within a second of them, and has them all before the reply to a `SHOW`.

A renamed cell's `GONE CELL` and its new `CELL` line come in one step. Open proposals keep the old name, so one that would change that cell is stale until it has its name back. A mirror loses a proposal that only concerned it by that name, even one that can still be accepted.

| `ERR …` | Why |
|-|-|
| `arguments`, `bad WHAT` | The wrong number of arguments, or one that's malformed or out of range |
| `missing CELL`, `exists CELL`, `thawed CELL` | There's no such cell, there already is one, or it isn't frozen |
| `frozen CELL` | That cell's freeze is in the way. `CLASH` lines come first if it blocked a repair |
| `exhausted CELL` | No free identity was found for that cell. `CLASH` lines come first if it blocked a repair |
| `closed ID` | No open proposal has that id |
| `stale CELL` | That cell has changed since the proposal was made |
| `clash` | The proposal would now leave the clashes in the `CLASH` lines before this one, or two identities that a batch gave would clash |
| `full` | The network would have over 10,000 cells |
| `backlog` | With this proposal, the open ones would have over 1,200,000 lines. Its `CLASH` lines come first |
| `batch`, `nobatch` | That isn't allowed inside a batch, or there's no batch open |
| `large`, `spoiled`, `empty` | The batch already has 1,000 edits, one of its requests was refused, or it has no edits |
| `hello`, `token`, `unknown`, `long`, `busy` | Not signed in, a wrong token, not a command, too long a line, or too many clients or wrong tokens. The connection is closed |
| `down` | The change couldn't be confirmed. The connection is closed |

A refused request changes nothing that's saved. But after `ERR down`, or no reply, a change may have been saved, or may still be on its way to the disk, so look before you send it again.

## Batches
A *batch* makes several edits as one change, and is judged only by where it ends. After `BEGIN`, each `ADD`, `MOVE`, `POWER`, `TUNE`, `NUMBER` or `REMOVE` is only checked for its form, and gets `OK queued N`. A batch holds 1,000 edits. It reserves nothing, nobody sees it, and it's dropped if the connection closes. Inside one, `BEGIN`, `RENAME`, `FREEZE`, `THAW`, `ACCEPT` and `REJECT` get `ERR batch`. Any refusal *spoils* it, so that a script can't commit half of its work. A malformed `BEGIN` opens one that's already spoiled. But `SHOW`, `WATCH` and `UNWATCH` work on what's saved, and never spoil it.

`COMMIT` ends the batch, whatever its reply. It tries the edits in order, on the network as it is then. The first that names a missing cell, adds an existing one, or would renumber or remove a frozen one refuses the batch. Only the end state is checked for room and for clashes, and added cells that have no identity get theirs there. With no clash, the batch is saved as one revision. Otherwise it's held as one proposal, which is accepted, rejected and mirrored as a whole:

    PROPOSAL id author
    EDIT cell x y power channel identity                  for each cell that it names, as it leaves it
    DROP cell                                             or that it leaves removed

Those are in order of name, and `CLASH`, `RENUMBER` and `HELD` follow as for one edit.

## What's proved
**Every saved change keeps these rules,** even that of a command that's added later. The proofs rely on the server starting with data that obeys them, as a new network does, and that isn't checked.
- No change brings in a clash, or renumbers or removes a frozen cell. A renamed cell keeps its freeze, and no freeze is left without a cell.
- Each change adds one to the revision. A proposal's id is the revision that saved it, and the proposal never changes.
- A repair changes nothing but identities, and names no cell twice.
- No change takes the open proposals over 1,200,000 lines, or adds to them if they're over it already.

**Each command does its own job and no other.**
- A connection reads nothing before its token is found valid, and its requests run for that token's engineer. A command is saved as one change, and only then gets its `OK` or `HELD`.
- A single edit is made as it was asked if it finds its cell (or for `ADD`, doesn't), and no clash, freeze or lack of room is in its way.
- An edit or a batch is only held for clashes that it really would leave. Holding it changes no cell and no freeze, and closes nobody else's proposal. The repair leaves frozen and given identities alone. Nothing gets `ERR backlog` unless it would clash and pass that limit.
- `ACCEPT` makes just the proposal's edits and renumberings, and is refused if a cell that it changes isn't as the proposal recorded it. Otherwise only a freeze, a lack of room or a real clash can stop an open proposal.
- `REMOVE` and `FREEZE` succeed exactly when the cell exists and isn't frozen, `THAW` when that engineer froze it, and `REJECT` when the proposal is open.
- `RENAME` changes only a name, however full the network is. It's refused just for a missing cell, a name in use or another engineer's freeze, in that order.
- Only the engineer who froze a cell can end its freeze or take its name away.

**A batch is made whole or not at all.**
- `BEGIN` opens it and refusals spoil it, as "Batches" says. Its connection saves nothing until `COMMIT`, which runs all of its queued edits as one change, or none if it's spoiled.
- If it gets `OK`, each cell is as its edits say, and no other cell, freeze or proposal has changed.
- It's refused if an edit can't be made in its turn. Otherwise it can only be refused as `full` or `exhausted`, or for clashes that its end state has. No clash comes from an identity that the server picked.

**A mirror that has caught up is exact.** It has just the cells, freezes and proposals that the protocol says, and one step covers the whole difference from what it had before. So it has each open proposal that lists a clash at a cell in its area, or through one that the proposal would leave between the pair.

**The proofs stop at the library and at the wire.** They trust the library's store to save a change whole, discard a refused one and show only what's on disk, and they trust it to compare tokens correctly. They begin with a parsed request, and don't cover how a proposal or a step is written as lines, or that the connection sends those lines and no others. They say nothing of a call that panics. Their idea of overlap uses the code's table of reaches.

## What's only tested
`stet test` compares random requests and mirrors line by line with a slow model (src/model.tests). That and plain examples cover these:
- Requests are parsed, and replies and steps are written, as this page says. That includes `SHOW`, the table of reaches, and telling a `BEGIN` or a `SHOW` from other malformed lines.
- A refusal gives the right reason. A batch deserves its `full` or `exhausted`, and a freeze is only blamed if thawing leads to a repair.
- A proposal names every cell that's in a clash, and a single edit's repair records its cells as they are. A mirror is also shown a proposal for a clash that its lines leave out.
- A repair works, picks the cells and identities that NOTES.md says, and is found whenever freezes allow one and identities are plentiful. A single edit's renumbers as few cells as possible. Whether it works is checked again at each `ACCEPT`.
- Each well-formed edit is queued, and a batch's lines and new identities come in order.
- The limits of 20 open proposals and 1,000 edits hold. The backlog counts the lines that are sent, after the author's oldest proposal has closed.

It also runs the whole server on a simulated network and disk (src/main.tests and src/scenes/), to cover these:
- A connection keeps its batch from one line to the next. Its mirror catches up when it should, and each step is sent whole.
- Wrong and replaced tokens are refused, a token isn't sent back, logged or saved, and clients are held to their time limits.
- Engineers can act at once. A confirmed change survives a crash or a power failure, which never leaves part of a repair, a batch or a rename.

`stet test --thorough --scripts` also runs the built server, by the scripts in test/. They cover the limit of 10,000 cells, the largest repairs and batches, 100 viewers, the cost of mirrors, the memory that's given above, and a folder from before there were batches. slow/largest_backlog.py restarts it with the costliest proposals, which takes a few minutes, so it's run by hand.

## The code
- **cells**, **coverage** and **clashes** define a cell, overlap and a clash. Only **network** can change a cell.
- **edits** works out where an edit or a batch ends. **repair** and **batch_repair** choose the cells to renumber, **identities** picks their numbers, and **proposals** holds the result.
- **areas** and **mirror** work out what each viewer is sent, **groups** searches for overlaps for them, and **viewers** says when it's sent.
- **requests** parses a line, **batches** queues it if a batch is open, **commands** carries it out, and **replies** writes the answer or the **refusal**. **promises** says what's claimed of each command.
- **state** has what's saved, **talk** handles a connection, **input** reads its lines, and **main** starts the server.
