# Reviews

## 2027-01-07, at cf012c8 (after RENAME)
**No bug was found.**

### What was tried
All of it was on the built server, over TCP.
- 123,000 random edits, batches, renames, freezes and `ACCEPT`s from three engineers, with two mirrors and kills between them. Replies and mirrors agreed with a new model, written for this review.
- Four engineers renaming frozen cells at once, through 40 kills and shutdowns. No confirmed rename was lost, and the viewer always had each cell once.
- Strangers, odd names and numbers, the longest line, lines cut off by a close, half-sent lines, long silences, and 504 cells on one site.
- A full disk, damaged and missing files, a linked folder, two servers on one folder, and a folder with 20 proposals from before there were batches.
- 10,000 frozen cells with the longest names, all renamed while 40 viewers read nothing, in 512 MB. Also 80 proposals of 20,000 lines each, and a restart with them.

### For the owner to decide
None of these breaks a written rule, but each could hurt a user. The worst comes first.

1. **Anyone can put another cell under a frozen cell's name.** ann sends `ADD a 0 0 0 1 7` and `FREEZE a t`. bo sends `RENAME a old`, `ADD a 5000 0 0 1 9`, `TUNE old 2` and `MOVE a 0 0`, and each gets `OK`. Now `a` is on the same site and channel, with 9, while ann's test runs. Her freeze is on `old`. This is the open question in NOTES.md.
2. **A rename can hide a proposal that can still be accepted.** Take the ticket's case 4 up to `HELD 4`, with bo on `WATCH 290 -10 310 10`. After `RENAME e east`, bo gets `GONE PROPOSAL 4`. But `ACCEPT 4` still gets `OK`, and makes hub a neighbor of his cell. To him the proposal looked closed.
3. **A batch or a proposal acts on whichever cell has the name by then.** ann sends `BEGIN` and `POWER p 9`. bo sends `RENAME p old` and `RENAME q p`. Her `COMMIT` gets `OK`, and changes the cell that was q. A proposal does the same, but only if the other cell has the very same settings.
4. **After a malformed `BEGIN`, a script's edits are saved one by one.** `BEGIN now` gets `ERR arguments`, and opens no batch. If the script has already sent the rest, `MOVE old 1 5000` is saved, `MOVE zz 1 1` gets `ERR missing zz`, and `COMMIT` gets `ERR nobatch`. So half of its work is saved.
5. **After a crash, a data file that's cut short still opens.** With 300 confirmed cells, the server was killed and data/state.1 cut in half, as a bad copy might. It started with 139 cells, and logged only that it removed 59 bytes. After a clean shutdown, the same cut stops it from starting. That's how the library's store works, so copy a folder only after a clean stop, or use a backup.
6. **The largest batches hold everyone up.** Each takes about 1.5 s. With 20 engineers committing them at once, one `ADD` on another channel waited 30 s. Nothing was lost or refused.
