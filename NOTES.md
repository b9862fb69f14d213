# Notes

## Open questions about the spec
- **Can cells on different channels be neighbors?** Here they can't: neighbors are cells that overlap on one channel. So two cells may share a number even if a cell on another channel overlaps both. A network that hands phones over between channels would want that to be a clash too.
- **How can a clash be seen "as it arises", if no accepted change leaves one?** Here an edit that would clash isn't applied. It's held as a proposal, which shows its clashes and a repair to everyone whom it concerns.
- **How small is an identity number?** Here it's 0 to 503, as in LTE. 5G has twice as many.
- **Does a freeze protect more than the number?** Here a frozen cell can still be moved, retuned or given another power, since a test may do just that. It can't be removed, since it could then be added again with another number.
- **Is an engineer's area also a permission?** Here it only chooses what they mirror. Any engineer may edit any cell, and accept or reject any proposal.

## Rules that must always hold
1. No accepted change leaves two neighbors, or two neighbors of one cell, with the same number.
2. A cell that's frozen for my test keeps its number until I thaw it.
3. Accepting a repair does exactly what was proposed, or nothing. It's checked against the network as it is then, and never overwrites an edit made since.
4. I never see half of a repair: it reaches my mirror as one step.
5. My mirror has every cell in my area, and every outside cell within two hops of one, as they are now.
6. A change that was confirmed to me survives a crash, and one that was refused changes nothing.
