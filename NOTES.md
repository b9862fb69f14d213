# Notes

## Open questions about the spec
- **Should a script that waits for each reply also be as fast with a mirror on its connection?** Here only one that doesn't wait is. A waiting one is owed a step after each change, and working that out reads the whole network, which takes 3 to 13 ms when it's full. To save that, a mirror would have to follow each change by itself.

## Rules that must always hold
1. No accepted change leaves two neighbors, or two neighbors of one cell, with the same number.
2. A cell that's frozen for my test keeps its number until I thaw it, whatever it's renamed to.
3. Accepting a repair does exactly what was proposed, or nothing. It's checked against the network as it is then, and is refused if a cell that it changes now differs from how it found it.
4. I never see half of a repair: it reaches my mirror as one step.
5. My mirror has every cell in my area, and every outside cell within two hops of one, as they are now.
6. A change that was confirmed to me survives a crash, and one that was refused changes nothing.
7. A batch changes all of its cells or none, even across a crash, and no viewer sees part of one.
8. A batch that gets `OK` has left each cell as its edits say, and changed no other.
9. A batch is never held or refused for a clash that its end state doesn't have.
10. A rename changes nothing about the cell but its name, and changes no other cell.
11. No viewer sees a renamed cell under both names or under neither, and no crash leaves it so.
12. With the memory that README.md gives, no requests can leave a server that fails after a restart.
13. Nobody else can take a cell's name away while I have it frozen.
14. When a change is held for a clash at or through a cell in my area, my mirror gets its proposal.

## Rules that the owner has settled
- Only cells on one channel are neighbors. So two cells may share a number even if a cell on another channel overlaps both.
- An edit that would clash isn't applied. It's held as a proposal, which shows its clashes and a repair to everyone whom it concerns.
- An identity is 0 to 503, as in LTE.
- A frozen cell can still be moved, retuned or given another power. It can't be removed, since it could then be added again with another number.
- An engineer's area only chooses what they mirror. Any engineer may edit any cell, and accept or reject any proposal.
- A proposal is only stale while a cell differs from how it found it. So if a held `ADD z` waits while someone else adds a `z` and removes it, accepting it brings `z` back.
- A repair can be accepted after its clash has gone, and still renumbers as proposed.
- A repair never goes back on a choice. If the cell that should give way has no free number, the reply is `ERR exhausted`, even if the cell that shares its number has one.
- Saved cells aren't checked at startup. A release with longer reaches would start with any clashes that those cause, and show each only when one of its cells is edited.
- A malformed `COMMIT` or `CANCEL` leaves its batch open and spoiled.
- A renamed cell's old name is free at once, and a rename takes no room.
- Open proposals go on naming cells as they did. One that would change a renamed cell is stale, as if the cell had been removed, until it has its name back.
- Another engineer's `RENAME` of a frozen cell only gets `ERR frozen` if there's no other reason to refuse it.
- Inside a batch, `RENAME` gets `ERR batch` and spoils it.
- Proposals only know cells by name. So a mirror loses a proposal that only concerned it by a cell's old name, and a cell that takes that name, with the same settings, counts as the one that the proposal found.
- A blank line closes the connection, and so drops its mirror and any open batch.
- An open batch knows cells by name, so it edits whichever cell has that name at its `COMMIT`.
- Other requests wait while a large batch is worked out.

## Other rules
- A repair never changes the number that an `ADD` or a `NUMBER` gave. After any other single edit, the edited cell gives way first, unless it's frozen or no number is free for it.
- After a single edit, of the cell's neighbors that share a number, a frozen one keeps it, or else the first by name.
- A new number is the free one that the fewest cells on the channel have, and on a tie the lowest.
- A repair only renumbers cells that are in a clash. It only gets `ERR exhausted` where nearly all 504 numbers are in use within two hops.
- An edit or a batch that freezes make unrepairable is refused in the name of a frozen cell whose clash is with another that can't give way. Thawing each cell that's named leads to a proposal. If the identities would run out anyway, the refusal is `ERR exhausted`.
- A proposal's `CLASH` lines name every cell in a clash, but not every pair of them. A refused `ACCEPT` only shows those around one of its cells.
- A proposal never changes, so its `CLASH` lines are those at the time that it was made. It reserves nothing, and stays open if an `ACCEPT` is refused.
- A proposal's id is the revision that saved it.
- A folder that's over the limit on proposals' lines keeps them all. A new one gets `ERR backlog` if it would leave them over the limit, even if it's smaller than the one that it would close.
- A proposal concerns a mirror while a cell that it edits would be in the area or a neighbor of a cell that's there now, or while a cell that it edits, or either cell of a clash, is mirrored. A cell that it only renumbers doesn't count as edited.
- A cell has one freeze at a time, which outlasts connections and restarts. To thaw a cell for an engineer who has left, give their name a new token.
- A rename isn't checked for clashes, since it can't bring one in.
- One step may cover several changes, if they come in a burst or the client reads slowly. After the first step, none is sent unless the mirror differs.
- A client only counts as not waiting for a reply if the whole of its next line arrived before that reply was sent. Even then its mirror catches up every quarter of a second, and before a `SHOW`, `WATCH` or `UNWATCH`, a `COMMIT` of over 10 edits, or an `ACCEPT` of over 1,000 lines. A first step is never put off.
- A client has a minute to sign in, and may then stay silent for ever. It's disconnected if it takes over 30 seconds to finish a line, or reads nothing of what it's sent for a minute.

## Other rules of batches
- A malformed `SHOW`, `WATCH` or `UNWATCH` doesn't spoil a batch. Any other malformed request does, and is refused for its form, even if it would have got `ERR batch`.
- A batch that ends where it began is still saved as a revision.
- An added cell's place in the order of numbering is that of its last `ADD`. Until its turn it has no number, but already joins its neighbors. If no number is free for it, the batch gets `ERR exhausted`.
- In a batch's repair, frozen and given numbers stay. The other cells take turns: those that the batch doesn't name and then those that it does, each group by name. A cell keeps its number unless it clashes with one that has already kept its own. Those that gave way get new numbers, and are listed, in that order.
- A `NUMBER` gives a cell its number even if it already had it. A later `REMOVE` takes that back.
- If a batch makes two frozen cells clash, the one that it doesn't name is blamed, or else the later by name.
- If two given numbers clash, their `CLASH` lines come first, and the batch's others follow.
- As with a single edit, a batch that gives one of its cells over 503 neighbors gets `ERR exhausted` in that cell's name, unless two given numbers clash.
- A cell that a batch adds and then removes has a `DROP` line. The proposal is stale while a cell has that name.
- `ACCEPT` goes by where a batch ends. So a new freeze only stops it if the cell would be left with another number, or removed.
