# Shared cell identity plan
A TCP server where radio engineers edit one test network's cells, and see identity clashes as they arise.

Each cell has a position, a power, a channel and an identity from 0 to 503. Cells that overlap on one channel are *neighbors*. It's a *clash* if two neighbors, or two neighbors of one cell, have the same identity. An edit that would clash is held as a *proposal*, with renumberings that repair it, until someone accepts or rejects it. Several edits can be made as one *batch*, which is judged only by where it ends. Each engineer can *mirror* an area, and is sent every change that affects it.

## Running it
    stet build
    TOKENS=ann:replace-with-a-random-token tmp/main --listen 127.0.0.1:7000 --data data

TOKENS has a `name:token` pair for each engineer, with commas between them. A token has to be one word that fits on a `HELLO` line, or it can't be used to sign in. The network is saved in the `--data` folder. A folder from before there were batches still opens, but take a backup if you may want to go back to that build. Connections aren't encrypted, so keep the port on a trusted network or behind a tunnel.

The server needs 512 MB, which is set by `STET_MEMORY=512M`, or else is the container's or the machine's limit. That's enough, before or after a restart, for a full network, all the proposals that it will hold, and 25 mirrors of everything. Add 7 MB for each further mirror of that size, or connections may be reset until some have left. A folder from before proposals were limited keeps them all, and needs about 400 MB more for each million lines over the limit.

Connect with any line client, such as `nc 127.0.0.1 7000`. Here a hub is moved between two cells that both have identity 7. The lines after `>` are the client's.

    > HELLO replace-with-a-random-token
    OK ann
    > ADD west 0 0 0 1 7
    OK 1
    > ADD east 300 0 0 1 7
    OK 2
    > ADD hub 150 900 0 1
    OK 3
    > FREEZE west handover-test
    OK 4
    > MOVE hub 150 0
    PROPOSAL 5 ann hub 150 0 0 1 0
    CLASH 7 east west via hub
    RENUMBER east 1
    HELD 5
    > WATCH -50 -50 50 50
    OK 5
    STEP 5
    CELL west 0 0 0 1 7 frozen ann handover-test
    PROPOSAL 5 ann hub 150 0 0 1 0
    CLASH 7 east west via hub
    RENUMBER east 1
    END
    > ACCEPT 5
    OK 6
    STEP 6
    CELL east 300 0 0 1 1
    CELL hub 150 0 0 1 0
    GONE PROPOSAL 5
    END

## The distance model
A cell covers a disk. At 0 to 9 dBm, it reaches 100, 107, 115, 123, 132, 141, 152, 162, 174 or 187 m, and each further 10 dB doubles that. Two cells overlap if they're closer than the sum of their reaches.

## The protocol
A request is one line of words, of at most 1,024 bytes. Positions are whole meters from -1000000 to 1000000, powers are 0 to 60 dBm, and channels are 0 to 262143. A name is 1 to 32 ASCII letters, digits, `-`, `_` or `.`.

| Request | What it does |
|-|-|
| `HELLO token` | Signs in. It has to be the first line, and gets `OK engineer` |
| `ADD cell x y power channel [identity]` | Adds a cell. Without an identity, it gets a free one |
| `MOVE cell x y`, `POWER cell power`, `TUNE cell channel`, `NUMBER cell identity` | Changes one setting |
| `REMOVE cell` | Removes a cell |
| `RENAME cell name` | Gives a cell a name that isn't in use. It keeps its settings and any freeze, and its old name is free at once. Only the engineer who froze a cell can rename it |
| `FREEZE cell test`, `THAW cell` | Protects a cell's identity and name, until the same engineer thaws it |
| `ACCEPT proposal` | Checks a proposal again, and makes its edit and its repair as one change |
| `REJECT proposal` | Closes a proposal |
| `SHOW cell` | Sends its `CELL` line, and `NEIGHBOR cell identity` for each neighbor |
| `WATCH west south east north`, `UNWATCH` | Starts a new, empty mirror of a rectangle, or ends it |
| `BEGIN`, `COMMIT`, `CANCEL` | Opens a batch on this connection, makes its edits as one change, or drops it |

Replies come in order, and each ends with a line that begins with `OK`, `HELD` or `ERR`. `OK revision` gives the number of changes saved so far. `HELD proposal` means that the edit would clash, and follows the proposal's lines:

    PROPOSAL id author cell x y power channel identity    the cell as the edit would leave it
    CLASH identity cell cell [via cell]                   neighbors, or two neighbors of a third
    RENUMBER cell identity                                the repair

An engineer can have 20 proposals open, and another closes their oldest. All open proposals together can have 1,200,000 lines, counted as they're sent, from each `PROPOSAL` to its last `RENUMBER`. An edit or a batch whose proposal would pass that, even once its author's oldest had closed, gets `ERR backlog` and closes none. Accept or reject some to make room.

A mirror has the cells in its area, the outside cells within two hops of one, and the open proposals that concern them, including any that would give a cell in the area a neighbor. It's updated by *steps*, which come between replies. A step runs from `STEP revision` to `END`, and a client should apply it whole. It can hold a proposal's lines, and these:

    CELL cell x y power channel identity [frozen engineer test]
    GONE CELL cell                                        removed, renamed, or no longer affects the area
    GONE PROPOSAL id                                      closed, or no longer concerns the area

If you wait for each reply, your mirror has each of your changes before your next reply. If you send requests without waiting, one step may cover several of them, which is much faster on a large network. Your mirror then stays within a second of them, and has them all before the reply to a `SHOW`.

A renamed cell's `GONE CELL` and its new `CELL` line come in one step. Open proposals keep the old name, so one that would change that cell is stale until it has its name back.

| `ERR …` | Why |
|-|-|
| `arguments`, `bad WHAT` | The wrong number of arguments, or one that's malformed or out of range |
| `missing CELL`, `exists CELL`, `thawed CELL` | There's no such cell, there already is one, or it isn't frozen |
| `frozen CELL` | That cell's freeze is in the way. `CLASH` lines come first if it blocked a repair |
| `exhausted CELL` | No free identity was found for that cell. `CLASH` lines come first if it blocked a repair |
| `closed ID` | No open proposal has that id |
| `stale CELL` | That cell has changed since the proposal was made |
| `clash` | The proposal would now leave the clashes in the `CLASH` lines before this one, or two identities that a batch gave would clash |
| `full` | The network would have over 10,000 cells |
| `backlog` | With this proposal, the open ones would have over 1,200,000 lines. Its `CLASH` lines come first |
| `batch`, `nobatch` | That isn't allowed inside a batch, or there's no batch open |
| `large`, `spoiled`, `empty` | The batch already has 1,000 edits, one of its requests was refused, or it has no edits |
| `hello`, `token`, `unknown`, `long`, `busy` | Not signed in, a wrong token, not a command, too long a line, or too many clients or wrong tokens. The connection is closed |
| `down` | The change couldn't be confirmed. The connection is closed |

A refused request changes nothing that's saved. But after `ERR down`, or no reply, a change may have been saved, or may still be on its way to the disk, so look before you send it again.

## Batches
After `BEGIN`, each `ADD`, `MOVE`, `POWER`, `TUNE`, `NUMBER` or `REMOVE` is only checked for its form, and gets `OK queued N`. A batch holds 1,000 edits. It reserves nothing, nobody sees it, and it's dropped if the connection closes. Inside one, `BEGIN`, `RENAME`, `FREEZE`, `THAW`, `ACCEPT` and `REJECT` get `ERR batch`. Any refusal *spoils* it, so that a script can't commit half of its work. A malformed `BEGIN` opens one that's already spoiled. But `SHOW`, `WATCH` and `UNWATCH` work on what's saved, and never spoil it.

`COMMIT` ends the batch, whatever its reply. It tries the edits in order, on the network as it is then. The first that names a missing cell, adds an existing one, or would renumber or remove a frozen one refuses the batch. Only the end state is checked for room and for clashes, and added cells that have no identity get theirs there. With no clash, the batch is saved as one revision. Otherwise it's held as one proposal, which is accepted, rejected and mirrored as a whole:

    PROPOSAL id author
    EDIT cell x y power channel identity                  for each cell that it names, as it leaves it
    DROP cell                                             or that it leaves removed

Those are in order of name, and `CLASH`, `RENUMBER` and `HELD` follow as for one edit. The repair never changes a frozen identity, or one that the batch gave by `ADD` or `NUMBER`. NOTES.md says which of the other cells give way.

## What's proved
**Of every saved change,** including those of commands that are added later:
- A new network has no clash, and no change brings one in.
- No change renumbers or removes a frozen cell. It may be renamed, and then keeps its settings and its freeze. Another cell can then take its old name, with any identity.
- Each change adds one to the revision. A proposal's id is the revision that saved it, and the proposal never changes.
- A proposal's repair changes nothing but identities, and names no cell twice.
- Every freeze is on a cell that exists.
- No change takes the open proposals over 1,200,000 lines, or adds to them if they're over it already. It's only tested that the count matches the lines that are sent.

The rules on frozen identities, revisions and unchanging proposals are also checked as each change is saved. The others rely on the server starting with data that already obeys them, which isn't checked.

**Of the commands:**
- An edit that gets `OK` has changed just its own setting of its own cell.
- An edit gets `OK` if its cell exists (or for `ADD`, doesn't), it would leave no clash, it doesn't renumber a frozen cell and there's room. An `ADD` with no identity gets `OK` if it would with any.
- A held edit changes no cell and no freeze, and closes nobody else's proposal. Its proposal has the edit as it was asked, and lists one or more clashes, each of which the edit really would leave. The repair leaves alone the cells that are frozen, and the identity that an `ADD` or a `NUMBER` gave.
- Only an edit or a batch that would clash is refused for the backlog, and only if the open proposals would be over the limit.
- An `ACCEPT` that gets `OK` has made the proposal's edits and renumberings, closed it, and changed nothing else.
- `ACCEPT` is refused if a cell that it would change isn't as the proposal recorded it. For the cells that a single edit's repair renumbers, it's only tested that the proposal recorded them correctly.
- Otherwise an open proposal is only refused if it would renumber or remove a frozen cell, if there's no room, or for clashes that it really would leave.
- `REMOVE` and `FREEZE` succeed exactly when the cell exists and isn't frozen, `THAW` when that engineer froze it, and `REJECT` when the proposal is open. Each changes just its own cell, freeze or proposal.
- A freeze ends only when its engineer thaws that cell, whatever it's then called. Until then, no other engineer's command takes the cell's identity or its freeze from under its name.
- `RENAME` is refused as `missing` if there's no such cell, or else as `exists` if the new name is in use, or else as `frozen` if another engineer has frozen it, and otherwise gets `OK`, however full the network is. The cell and any freeze are then unchanged under the new name, and gone from the old one. No other cell, no other freeze and no proposal changes.
- A request runs only after its connection's token was found valid, and for that token's engineer. A connection doesn't read the network before then.
- A command is saved as one change, and only then gets its `OK` or `HELD`.

**Of a batch:**
- While it's open, its connection saves nothing. `COMMIT` runs all of its queued edits as one change, or none if it's spoiled. It's only tested that each well-formed edit is queued, and that the connection keeps the batch from one line to the next.
- `BEGIN` opens it, even if it's malformed. Any refusal spoils it, including that one, except that of a `SHOW`, `WATCH` or `UNWATCH`. Telling those lines from the others is only tested.
- A batch that gets `OK` has left each cell as its edits say, and changed no other cell, no freeze and no proposal.
- It's only held, or refused with `CLASH` lines, if its end state has a clash, and each clash that's listed is in that end state. None comes from an identity that the server picked.
- A held batch changes no cell and no freeze, and closes nobody else's proposal. Its proposal has each cell that it names, as its edits say. The repair leaves frozen and given identities alone.
- It's refused if an edit, in its turn, names a missing cell, adds an existing one, or would renumber or remove a frozen one. Otherwise it can only be refused as `full` or `exhausted`, or for a clash or the backlog. It's only tested that `full` and `exhausted` are deserved, and that a batch that can be repaired is held and not refused.

**Of a mirror** that catches up with a revision:
- It has exactly that revision's cells in its area and within two hops of one, with their freezes.
- It has exactly the open proposals that would put an edited cell in its area or make it a neighbor of a cell that's there, or that name a mirrored cell in an edit or as one of a clashing pair. Those last go by name, so after a rename a mirror can lose a proposal that can still be accepted.
- So it has each open proposal that lists a clash at a cell in its area, or through one that the proposal would still leave between the pair. It's only tested that this also covers the clashes that a proposal's lines leave out.
- One step, which names that revision, covers the whole difference from what it had before.

**Where the proofs stop.** They take the library on trust, including that its store saves a change whole, discards a refused one and shows only what's on disk, and that it compares tokens correctly. They begin with a parsed request, and don't cover how a proposal or a step is written as lines, or that the connection sends those lines and no others. They say nothing of a call that panics. Their idea of overlap uses the code's table of reaches.

## What's only tested
Three engineers' random requests, renames and batches, and two mirrors, are compared line by line with a slow model (src/model.tests). That and plain examples cover:
- The table of reaches, how requests are parsed, how replies and steps are written, and `SHOW`.
- The reason that a refusal gives, and that a proposal names every cell that's in a clash.
- That a repair works, renumbers as few cells as possible (or for a batch, those whose turn it is), picks the numbers that NOTES.md says, and is found whenever freezes allow one and identities are plentiful. Whether it works is checked again at each `ACCEPT`.
- That a refusal only blames a freeze if thawing leads to a repair, even where identities run out (src/crowded.tests).
- The limits of 20 open proposals and 1,000 edits, that the backlog is counted after the author's oldest has closed, and the order of a batch's lines and of its new cells' numbers.

The whole server is run on a simulated network and disk (src/main.tests and src/scenes/), or for real, to cover:
- When a connection's mirror catches up, and that its step is sent whole.
- Wrong and replaced tokens, that a token isn't sent back, logged or saved, and the time limits on clients.
- Engineers acting at once, and that a confirmed change survives a crash or a power failure, which never leaves part of a batch, or a renamed cell under both names or neither.
- That a folder from before there were batches opens (test/old_data.py).
- Size, and the limit of 10,000 cells. test/largest.py runs that many, a repair of 502 and 100 viewers. An edit then takes a few milliseconds, or up to about a quarter of a second if it has to wait for the mirrors, and a mirror follows within about half a second.
- Batches of 1,000 edits on a full network (test/largest_batch.py). Moving 1,000 cells onto others takes about 0.2 s, and a repair of 9,481 cells about a second. Other requests wait meanwhile. Mirrors also scan every open proposal, so with 60 of that size and 100 viewers, they follow an edit in about 1.5 s.
- Renaming every cell of a full network while a viewer watches (test/largest_rename.py). The 10,000 renames take about 3 s.
- That a script which doesn't wait for its replies takes about as long with a mirror on its own connection (test/own_mirror.py). On a full network, catching up adds 3 to 13 ms to each change that is waited for or followed by a `SHOW`, and to each batch of over ten edits.
- That no area costs much more to mirror than the whole network (test/mirror_cost.py), and that viewers of large proposals fit in memory (test/viewer_memory.py). Each needs up to 7 MB.
- That 512 MB is enough after a restart, with proposals of drawn sizes up to their limit (test/backlog.py). slow/largest_backlog.py does the same with the largest and the costliest. It takes a few minutes, so it's run by hand.

## The code
- **cells**, **coverage** and **clashes** define a cell, overlap and a clash. Only **network** can change a cell.
- **edits** works out where an edit or a batch ends. **repair** and **batch_repair** search for renumberings, **identities** picks the new numbers, and **proposals** holds them.
- **areas** and **mirror** work out what each viewer is sent, **groups** searches for overlaps for them, and **viewers** says when it's sent.
- **requests** parses a line, **batches** queues it if a batch is open, **commands** carries it out, and **replies** writes the answer or the **refusal**. **promises** defines the terms of the commands' claims.
- **state** has what's saved, **talk** handles a connection, and **main** starts the server.
