# Reviews

## 2027-01-07, at cf012c8 (after RENAME)
**No bug was found.**

### What was tried
All of it was on the built server, over TCP.
- 123,000 random edits, batches, renames, freezes and `ACCEPT`s from three engineers, with two mirrors and kills between them. Replies and mirrors agreed with a new model, written for this review.
- Four engineers renaming frozen cells at once, through 40 kills and shutdowns. No confirmed rename was lost, and the viewer always had each cell once.
- Strangers, odd names and numbers, the longest line, lines cut off by a close, half-sent lines, long silences, and 504 cells on one site.
- A full disk, damaged and missing files, a linked folder, two servers on one folder, and a folder with 20 proposals from before there were batches.
- 10,000 frozen cells with the longest names, all renamed while 40 viewers read nothing, in 512 MB. Also 80 proposals of 20,000 lines each, and a restart with them.

### For the owner to decide
None of these breaks a written rule, but each could hurt a user. The worst comes first.

1. **Anyone can put another cell under a frozen cell's name.** ann sends `ADD a 0 0 0 1 7` and `FREEZE a t`. bo sends `RENAME a old`, `ADD a 5000 0 0 1 9`, `TUNE old 2` and `MOVE a 0 0`, and each gets `OK`. Now `a` is on the same site and channel, with 9, while ann's test runs. Her freeze is on `old`. This is the open question in NOTES.md.
2. **A rename can hide a proposal that can still be accepted.** Take the ticket's case 4 up to `HELD 4`, with bo on `WATCH 290 -10 310 10`. After `RENAME e east`, bo gets `GONE PROPOSAL 4`. But `ACCEPT 4` still gets `OK`, and makes hub a neighbor of his cell. To him the proposal looked closed.
3. **A batch or a proposal acts on whichever cell has the name by then.** ann sends `BEGIN` and `POWER p 9`. bo sends `RENAME p old` and `RENAME q p`. Her `COMMIT` gets `OK`, and changes the cell that was q. A proposal does the same, but only if the other cell has the very same settings.
4. **After a malformed `BEGIN`, a script's edits are saved one by one.** `BEGIN now` gets `ERR arguments`, and opens no batch. If the script has already sent the rest, `MOVE old 1 5000` is saved, `MOVE zz 1 1` gets `ERR missing zz`, and `COMMIT` gets `ERR nobatch`. So half of its work is saved.
5. **After a crash, a data file that's cut short still opens.** With 300 confirmed cells, the server was killed and data/state.1 cut in half, as a bad copy might. It started with 139 cells, and logged only that it removed 59 bytes. After a clean shutdown, the same cut stops it from starting. That's how the library's store works, so copy a folder only after a clean stop, or use a backup.
6. **The largest batches hold everyone up.** Each takes about 1.5 s. With 20 engineers committing them at once, one `ADD` on another channel waited 30 s. Nothing was lost or refused.

## 2027-01-07, at 0c1d523 (a second look, where the review above didn't go)
**Two bugs were found.** Both need inputs near the limits. Neither loses data or lets a clash in.

### Bugs
1. **Proposals that the server took can leave it unusable after a restart.**
   - **Input:** Start with `STET_MEMORY=512M`, as test/viewer_memory.py does. Pad each name with zeros to 32 characters. For d from 0 to 18 and i from 0 to 499, add a cell at (50000d + 250 × (i mod 23), 250 × (i div 23)), with power 0, channel 1 and identity 7. Then commit a batch of 19 edits, `ADD tower X 2625 60 1` with a name for each and X = 50000d + 2875. Repeat that batch, 20 times for each engineer. Each gets `HELD`. Stop the server with SIGTERM, and start it with the same settings.
   - **Right answer:** It serves as it did before the stop, and the proposals can be rejected. Every request was within README.md's limits, and README.md says that `REJECT` succeeds when the proposal is open. A proposal that there's no room to keep should have been refused.
   - **What it did:** That depends on how many were open.

     | Open | Before the stop | After the restart |
     |-|-|-|
     | 80 | `ADD` gets `OK` | All is well |
     | 100 | `ADD` gets `OK` | `ADD` gets `ERR down`. `REJECT` resets the connection, so they can't be cleared that way |
     | 115 | `ADD` gets `OK` | `SHOW`, `WATCH` and `REJECT` all reset the connection |
     | 118 | The next batch gets `ERR down`, but `SHOW`, `WATCH` and `MOVE` work | It prints `listening`, and never answers a `HELLO` |

     Restarting again doesn't help. With 640 MB, the folder with 118 works. With 256 MB, 54 proposals (three engineers) stop `REJECT`, and with 1 GB, 236 hang the server.
2. **Edits are about 40 times slower from a connection that has a mirror.**
   - **Input:** Add the 10,000 cells of the ticket's case 6, and freeze each. Send `WATCH -1000000 -1000000 1000000 1000000`. On that same connection, rename every cell, with 32 characters in each new name and test name, and read all that comes back.
   - **Right answer:** A few seconds. README.md says that 10,000 renames take about 3 s while a viewer watches, and SPEC.md has each engineer mirror their own area. NOTES.md does ask for a step after each of these renames, but each has just two lines between `STEP` and `END`.
   - **What it did:** It took 139 s, with the server busy for 135 s of that. With the `WATCH` on a second connection, it took 3.2 s. With short names and no freezes, it's 54 s against 1.7 s, and still 17 s if the area is empty and no step is sent. 10,000 `FREEZE`s took 82 s, against 1.6 s with no mirror. The replies were `OK`, and other clients weren't held up.

### What else was tried
All of it was on the built server, over TCP, and showed no fault.
- 71,000 random edits and batches among about 500 cells that leave few identities free, checked by brute force. Every repair could be accepted, `CLASH` lines named just the cells in a clash, and thawing the blamed cells always led to a proposal. No cell was `exhausted` with under 504 others within two hops.
- The limit of 20 proposals, over 70,000 revisions and 23 restarts, with engineers named `ann` and `anna`.
- Up to 500 towers with no identities over 9,409 cells, and a repair that joins 20 pairs of sites with 249 cells each. None took over 1.4 s.
- 1,500 connections editing at once, 12,000 that dropped a mirror and a batch, and 800,000 `SHOW`s from one viewer, with no leak.
- A half-sent line while steps arrive, a viewer who reads 2 KB a second, a client that closes its sending side, and a bad line in the middle of a long script.
- Eleven odd forms of TOKENS, and eight handovers by `STET_TAKE_OVER` while four engineers added cells.

### For the owner to decide
1. **A mirror isn't shown a batch's clash that runs through its own cell.** Take `ADD mine 0 0 0 1 1`, `ADD p 5000 0 0 1 7` and `ADD q 9000 0 0 1 7`, with bo on `WATCH -10 -10 10 10`. ann's batch of `MOVE p -150 0` and `MOVE q 150 0` is held with `CLASH 7 p q via mine`. bo gets no step until it's accepted. That follows NOTES.md's rule on which proposals concern a mirror, but SPEC.md has engineers see clashes as they arise.
2. **A blank line closes the connection,** with `ERR unknown`. So one extra Enter in `nc` drops a mirror and any open batch.
