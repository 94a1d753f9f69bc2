# Reviews

## 2027-01-07, of commit 0523545
One minor bug. I found no wrong finding, no lost file and no way to see someone else's.

### What I tried
All of it was through the built server.
- 661 random files from three members, with decisions, new thresholds and kills. Their findings,
  pages, lists, `same_as` and downloads all agreed with a model written from README.md.
- Odd CSV, names, reasons, thresholds and cursors, and repeated idempotency keys. Reads as a stranger,
  as the owner, as another researcher and as a reviewer. A handover and a change of password.
- 100 races of four files that clash, 130 copies sent at once, and kills during uploads, releases
  and counts.
- Data that's cut short, missing, linked, replaced while in use, or opened by a second server.
- Files of 1 MiB in several shapes, 16 slow reviews at once, and 10,000 releases.

### Bug: a researcher's upload waits for the checks when two releases overlap
- **Input.** Ann uploads the same table twice: all 7,381 age ranges of the area `R`, each as
  `R,FROM,TO,COUNT`, with 1,000 people for each year in the range. Once both have been counted, Rex
  sends both releases at once, with `{}`. Meanwhile Bo uploads `B,0,1,30` every 50 ms.
- **Right answer.** None of Bo's uploads is held up. Rule 7 in NOTES.md says that a researcher's
  replies never wait for the checks, and README.md called that proved.
- **What it did.** In five tries out of five, one of Bo's uploads took 0.3 to 0.7 s, which is about
  as long as checking one of Ann's tables against the other. The rest took under 5 ms, as they all
  did when Rex sent the releases one after the other.
- **Harm.** It's small. Bo can tell that others' files are being checked against each other, and
  roughly how long that takes. He can't choose when, and I got no count out of it.

### Gaps, for the owner to decide
Each of these tables was released with `{}` and no finding, at the threshold 10. A `/` separates rows.

No page named this one before:
- **Rows that are added up before one is taken away.** `G,0,9,100 / G,10,16,153 / G,0,15,250` gives
  away three 16-year-olds. It also passes if the last row is an earlier release. So does
  `F,0,16,253 / F,16,,750 / F,0,,1000`, where two bands share one year, which is an easy slip to make.

README.md or NOTES.md names these:
- **Another choice of parts.** `C,0,,503 / C,0,49,300 / C,50,94,200 / C,0,60,350` leaves 3 people.
- **Parts by both area and age.** `D1;D2,0,,1003 / D1,0,49,300 / D1,50,,200 / D2,0,49,300 /
  D2,50,94,200` leaves 3.
- **Three releases.** `E,0,49,300`, then `E,50,94,200`, then `E,0,,503` leave 3.
- **Two codes for the same place.** `KENT,0,,1003 / K1;K2,0,,1000` leaves 3. So does `01,0,15,250` and
  then `1,0,16,253`, as when a spreadsheet drops a leading zero.
- **An empty cell.** `Z,0,,40 / Z,0,64,40 / Z,65,,0` shows that everyone there is under 65.
- **A number hidden in a code,** as in `H_has_3,0,,40`.
- **Forgotten releases.** After going back to a copy of the data from before `RS,0,15,250` left,
  `RS,0,16,253` passes. A journal that's cut short after a kill loses releases too, with only a line
  in the log. After a clean stop, the server refuses such a journal.

These are about people, and not tables:
- **The chair can approve their own file** by joining under a second name and making that account a
  reviewer. `P,0,1,3` left that way. No page says that rule 1 is only about accounts.
- **A reviewer needn't look.** `Q,0,1,3` left with the reason `x` and a guessed summary.
- **A reason can carry a count out.** The researcher was shown `Row 2 has 3 people`.
- **A stranger can block a handover** by joining under the new chair's name first. The server starts,
  and the old chair keeps their access.

NOTES.md also warns that the server's load after an upload might show something. By timing a
researcher's reads, I couldn't tell 100 million findings from none, on four cores or on one.

### Speed
README.md gives about 0.2 s to check 10,000 rows against a million released ones. When that million
came in 10,000 releases of 100 rows, it took 3 s, or 13 s with five areas in each row, though the file
shared no area with any release. The time grows with the number of releases, towards the 60 s after
which a file can only be refused.
