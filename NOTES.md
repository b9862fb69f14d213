# Notes

## Rules that must always hold
1. No accepted change leaves two neighbors, or two neighbors of one cell, with the same identity.
2. A cell that's frozen for my test keeps its identity until I thaw it, whatever I rename it to, and nobody else can take its name away.
3. Accepting a repair does exactly what was proposed, or nothing. It's checked against the network as it is then, and is refused if a cell that it changes now differs from how it found it.
4. A batch that gets `OK` has left each cell as its edits say, and changed no other. It's never held or refused for a clash that its end state doesn't have.
5. A rename changes nothing about the cell but its name, and changes no other cell.
6. A repair, a batch or a rename is saved whole or not at all, even across a crash, and reaches my mirror as one step. So a renamed cell is never under both names or under neither.
7. A change that was confirmed to me survives a crash, and one that was refused changes nothing.
8. My mirror has every cell in my area, and every outside cell within two hops of one, as they are now.
9. When a change is held for a clash at or through a cell in my area, my mirror gets its proposal.
10. With the memory that README.md gives, no requests can leave a server that fails after a restart.

## Cells and freezes
- An engineer's area only chooses what they mirror. Any engineer may edit any cell, and accept or reject any proposal.
- A frozen cell can still be moved, retuned or given another power.
- A cell has one freeze at a time, which outlasts connections and restarts. To thaw a cell for an engineer who has left, give their name a new token.
- Clashes aren't looked for at startup or in a rename. A release with longer reaches would start with any clashes that those cause, and show each only when one of its cells is edited.

## Proposals
- Proposals and open batches know cells only by name, and act on whichever cell has the name at the `ACCEPT` or the `COMMIT`. A proposal is stale just while a name that it changes holds something other than it found: other settings, no cell, or a cell where there was none. So a held `ADD z` can be accepted after someone else has added a `z` and removed it.
- A proposal reserves nothing, and stays open if an `ACCEPT` is refused. It can be accepted after its clash has gone, and still renumbers as proposed.
- A proposal's `CLASH` lines are those at the time that it was made. They name every cell in a clash, but not every pair of them. A refused `ACCEPT` only shows those around one of its cells.
- In a folder that's over the limit on proposals' lines, a new proposal gets `ERR backlog` if it would leave them over the limit, even if it's smaller than the one that it would close.

## Repairs
- A new identity is the free one that the fewest cells on the channel have, and on a tie the lowest.
- A repair only renumbers cells that are in a clash.
- After a `MOVE`, `POWER` or `TUNE`, the edited cell gives way first, unless it's frozen or no identity is free for it. After any single edit, of the cell's neighbors that share an identity, a frozen one keeps it, or else the first by name.
- In a batch's repair, the cells whose identities aren't frozen or given take turns: those that the batch doesn't name and then those that it does, each group by name. A cell keeps its identity unless it clashes with one that has already kept its own. Those that gave way get new identities, and are listed, in that order.
- A repair never goes back on a choice. If the cell that should give way has no free identity, the reply is `ERR exhausted`, even if the cell that it clashes with has one. That only happens where nearly all 504 are in use within two hops.
- An edit or a batch that gives one of its cells over 503 neighbors gets `ERR exhausted` in that cell's name, unless two identities that the batch gave clash.
- An edit or a batch that freezes make unrepairable is refused in the name of a frozen cell whose clash is with another that can't give way. Of two frozen cells, a batch blames the one that it doesn't name, or else the later by name. Thawing each cell that's named leads to a proposal. If the identities would run out anyway, the refusal is `ERR exhausted`.

## Batches
- A malformed `SHOW`, `WATCH` or `UNWATCH` doesn't spoil a batch. Any other malformed request does, and is refused for its form, even if it would have got `ERR batch`. So a malformed `COMMIT` or `CANCEL` leaves its batch open and spoiled.
- A batch that ends where it began is still saved as a revision.
- Cells that are added with no identity get theirs in the order of their last `ADD`. Until its turn such a cell has none, but already joins its neighbors. If none is free for it, the batch gets `ERR exhausted`.
- A `NUMBER` gives a cell its identity even if it already had it. A later `REMOVE` takes that back.
- If two given identities clash, their `CLASH` lines come first, and the batch's others follow.
- A cell that a batch adds and then removes has a `DROP` line, so the proposal is stale while a cell has that name.
- `ACCEPT` goes by where a batch ends. So a new freeze only stops it if the cell would be left with another identity, or removed.

## Mirrors and connections
- One step may cover several changes, if they come in a burst or the client reads slowly. After the first step, none is sent unless the mirror differs.
- A client only counts as not waiting for a reply if the whole of its next line arrived before that reply was sent. Even then its mirror catches up every quarter of a second, and before a `SHOW`, `WATCH` or `UNWATCH`, a `COMMIT` of over 10 edits, or an `ACCEPT` of over 1,000 lines. A first step is never put off.
- A script that waits for each reply needn't be as fast with a mirror on its connection.
- A blank line isn't a command, so it closes the connection, which drops its mirror and any open batch.
- A client has a minute to sign in, and may then stay silent for ever. It's disconnected if it takes over 30 seconds to finish a line, or reads nothing of what it's sent for a minute.
