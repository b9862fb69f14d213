# Notes

## Open questions about the spec
- **Can cells on different channels be neighbors?** Here they can't: neighbors are cells that overlap on one channel. So two cells may share a number even if a cell on another channel overlaps both. A network that hands phones over between channels would want that to be a clash too.
- **How can a clash be seen "as it arises", if no accepted change leaves one?** Here an edit that would clash isn't applied. It's held as a proposal, which shows its clashes and a repair to everyone whom it concerns.
- **How small is an identity number?** Here it's 0 to 503, as in LTE. 5G has twice as many.
- **Does a freeze protect more than the number?** Here a frozen cell can still be moved, retuned or given another power, since a test may do just that. It can't be removed, since it could then be added again with another number.
- **Is an engineer's area also a permission?** Here it only chooses what they mirror. Any engineer may edit any cell, and accept or reject any proposal.
- **Should an edit that was undone make a proposal stale?** Here a proposal is only stale while a cell differs from how it found it. So if a held `ADD z` waits while someone else adds a `z` and removes it, accepting it brings `z` back. The alternative is to save a revision for each name, and refuse after any edit.
- **Should a repair be accepted once its clash has gone?** Here it is. If one of two clashing cells is removed meanwhile, `ACCEPT` still renumbers the other, as proposed. The alternative is to refuse it, so that the edit is sent again.
- **How hard should a repair search when numbers are scarce?** Here it never goes back on a choice. If the cell that should give way has no free number, the edit gets `ERR exhausted`, even if the neighbor that shares its number has one. An engineer can then `NUMBER` that neighbor by hand.
- **What should happen to saved cells if the distance model changes?** Here they aren't checked at startup. A release with longer reaches would start with any clashes that those cause, and show each only when one of its cells is edited. Refusing to start would leave no way to repair them.

## Rules that must always hold
1. No accepted change leaves two neighbors, or two neighbors of one cell, with the same number.
2. A cell that's frozen for my test keeps its number until I thaw it.
3. Accepting a repair does exactly what was proposed, or nothing. It's checked against the network as it is then, and is refused if a cell that it changes now differs from how it found it.
4. I never see half of a repair: it reaches my mirror as one step.
5. My mirror has every cell in my area, and every outside cell within two hops of one, as they are now.
6. A change that was confirmed to me survives a crash, and one that was refused changes nothing.

## Other rules
- A repair never changes the number that an `ADD` or a `NUMBER` gave. After any other edit, the edited cell gives way first, unless it's frozen or no number is free for it.
- Of a cell's neighbors that share a number, a frozen one keeps it, or else the first by name.
- A new number is the free one that the fewest cells on the channel have, and on a tie the lowest.
- A repair only renumbers cells that are in a clash. It only gets `ERR exhausted` where nearly all 504 numbers are in use within two hops.
- An edit that freezes make unrepairable is refused in the name of a frozen cell whose clash is with another that can't give way. Thawing each cell that's named leads to a proposal. If the identities would run out anyway, the refusal is `ERR exhausted`.
- A proposal's `CLASH` lines name every cell in a clash, but not every pair of them. A refused `ACCEPT` only shows those around one of its cells.
- A proposal never changes, so its `CLASH` lines are those at the time that it was made. It reserves nothing, and stays open if an `ACCEPT` is refused.
- A proposal's id is the revision that saved it. An engineer can have 20 open, and another closes their oldest.
- A proposal concerns a mirror if it would put its cell in the area, or if that cell or either cell of a clash is mirrored.
- A cell has one freeze at a time, which outlasts connections and restarts. To thaw a cell for an engineer who has left, give their name a new token.
- One step may cover several changes, if they come in a burst or the client reads slowly. After the first step, none is sent unless the mirror differs.
- A client's mirror is sent that client's own change before the reply to its next request.
- A client has a minute to sign in, and may then stay silent for ever. It's disconnected if it takes over 30 seconds to finish a line, or reads nothing of what it's sent for a minute.
