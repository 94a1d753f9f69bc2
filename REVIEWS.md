# Reviews

## 2027-01-07, of commit 0523545
One minor bug. I found no wrong finding, no lost file and no way to see someone else's.

### What I tried
All of it was through the built server.
- 661 random files from three members, with decisions, new thresholds and kills. Their findings,
  pages, lists, `same_as` and downloads all agreed with a model written from README.md.
- Odd CSV, names, reasons, thresholds and cursors, and repeated idempotency keys. Reads as a stranger,
  as the owner, as another researcher and as a reviewer. A handover and a change of password.
- 100 races of four files that clash, 130 copies sent at once, and kills during uploads, releases
  and counts.
- Data that's cut short, missing, linked, replaced while in use, or opened by a second server.
- Files of 1 MiB in several shapes, 16 slow reviews at once, and 10,000 releases.

### Bug: a researcher's upload waits for the checks when two releases overlap
- **Input.** Ann uploads the same table twice: all 7,381 age ranges of the area `R`, each as
  `R,FROM,TO,COUNT`, with 1,000 people for each year in the range. Once both have been counted, Rex
  sends both releases at once, with `{}`. Meanwhile Bo uploads `B,0,1,30` every 50 ms.
- **Right answer.** None of Bo's uploads is held up. Rule 7 in NOTES.md says that a researcher's
  replies never wait for the checks, and README.md called that proved.
- **What it did.** In five tries out of five, one of Bo's uploads took 0.3 to 0.7 s, which is about
  as long as checking one of Ann's tables against the other. The rest took under 5 ms, as they all
  did when Rex sent the releases one after the other.
- **Harm.** It's small. Bo can tell that others' files are being checked against each other, and
  roughly how long that takes. He can't choose when, and I got no count out of it.

### Gaps, for the owner to decide
Each of these tables was released with `{}` and no finding, at the threshold 10. A `/` separates rows.

No page named this one before:
- **Rows that are added up before one is taken away.** `G,0,9,100 / G,10,16,153 / G,0,15,250` gives
  away three 16-year-olds. It also passes if the last row is an earlier release. So does
  `F,0,16,253 / F,16,,750 / F,0,,1000`, where two bands share one year, which is an easy slip to make.

README.md or NOTES.md names these:
- **Another choice of parts.** `C,0,,503 / C,0,49,300 / C,50,94,200 / C,0,60,350` leaves 3 people.
- **Parts by both area and age.** `D1;D2,0,,1003 / D1,0,49,300 / D1,50,,200 / D2,0,49,300 /
  D2,50,94,200` leaves 3.
- **Three releases.** `E,0,49,300`, then `E,50,94,200`, then `E,0,,503` leave 3.
- **Two codes for the same place.** `KENT,0,,1003 / K1;K2,0,,1000` leaves 3. So does `01,0,15,250` and
  then `1,0,16,253`, as when a spreadsheet drops a leading zero.
- **An empty cell.** `Z,0,,40 / Z,0,64,40 / Z,65,,0` shows that everyone there is under 65.
- **A number hidden in a code,** as in `H_has_3,0,,40`.
- **Forgotten releases.** After going back to a copy of the data from before `RS,0,15,250` left,
  `RS,0,16,253` passes. A journal that's cut short after a kill loses releases too, with only a line
  in the log. After a clean stop, the server refuses such a journal.

These are about people, and not tables:
- **The chair can approve their own file** by joining under a second name and making that account a
  reviewer. `P,0,1,3` left that way. No page says that rule 1 is only about accounts.
- **A reviewer needn't look.** `Q,0,1,3` left with the reason `x` and a guessed summary.
- **A reason can carry a count out.** The researcher was shown `Row 2 has 3 people`.
- **A stranger can block a handover** by joining under the new chair's name first. The server starts,
  and the old chair keeps their access.

NOTES.md also warns that the server's load after an upload might show something. By timing a
researcher's reads, I couldn't tell 100 million findings from none, on four cores or on one.

### Speed
README.md gives about 0.2 s to check 10,000 rows against a million released ones. When that million
came in 10,000 releases of 100 rows, it took 3 s, or 13 s with five areas in each row, though the file
shared no area with any release. The time grows with the number of releases, towards the 60 s after
which a file can only be refused.

## 2027-01-07, a second review, of commit fed3bc0
Two bugs, and a known gap that turns out to give away exact counts. I found no wrong finding and no
lost file. I looked where the review above didn't, and didn't try its bug again.

### What I tried
All of it was through the built server.
- Builds of three earlier versions (1508597, ffa5c85 and 799168a): upgrades with counts still to run,
  kills during the first start, and going back.
- A demotion, a logout, a new password, a new threshold, a refusal, a clashing release and a stop,
  each in the middle of a slow release.
- Two handovers among 1,200 members, and paging through 300 files of 1 MiB.
- Rows of up to 209,000 areas, counts and thresholds up to 2^63 - 1, line breaks inside cells,
  uploads that are cut short, and odd paths, methods and headers.
- Releases until memory ran out, at 200 MB and at 500 MB, and then a restart.
- What one researcher's tables can do to another's, and what they can learn by timing uploads.

### Bug 1: one researcher's releases can stop another's one-row file from ever leaving
- **Input.** Ann uploads 12 tables of under 1 MiB. Each has 30 area codes of its own, 5,000 rows of
  `V;<all 30>,0,,9000`, and 5,000 of `<the first 29>;<one other>,0,,N`, with N going round 100, 120,
  … 1080. None has a finding, and Rex releases each with `{}` in 5 to 7 s. Then Bo uploads the one
  row `V,0,,5000`.
- **Right answer.** Bo's file has no findings, so Rex sees that and releases it within seconds. Before
  Ann's releases, its evidence took 1 ms.
- **What it did.** `GET /reviews/:id` got 504 after 60 s, and the release got 503 after 60 s, on a
  server that had just been restarted. Rex could only refuse it, and its evidence still got 504. In
  another run, each such release added about 7 s to the check of Bo's row.
- **Harm.** A release is never forgotten, so nobody can take out an all-ages count for `V` again.
  Rows for other areas or ages were released at once. The tables have to be built for this, but
  nothing warns the reviewer who lets them out. README.md says that such a table is slow to check,
  and not that it slows other files from then on.

### Bug 2 (minor): the version before remainders does open this one's data
- **Input.** Start this version on data from ffa5c85. Ann uploads `R,0,,503 / R,0,49,300 /
  R,50,94,200`, which is counted as having one finding. Decide nothing, stop, and start ffa5c85 again.
- **Right answer.** It doesn't start. README.md says "The earlier version refuses data that this one
  has written".
- **What it did.** It started, and released Ann's file with `{}`. Back in this version, the file is
  released with no reason and a summary of 0 findings, beside a `findings_at_upload` of 1. The earlier
  version did refuse the data once this one had saved a decision.
- **Harm.** It's small, since it takes an operator who goes back. That sentence may be all that's wrong.

### Gaps, for the owner to decide
- **A researcher can read an exact count in someone else's release from the server's load.** NOTES.md
  says that they "might learn something", and the review above got nothing from timing reads.
  - Bo's `S,0,15,X` is released with a reason, where X is a random count from 1 to 9.
  - To guess N, Ann uploads 4,999 rows of `S;<30 codes>,0,15,N`, 5,000 of
    `<the first 29>;Z,0,15,100`, and one of `S;<the first and the 27th>,0,15,9000`. Checking that
    takes about 8 s if X is under N, and otherwise under 2 s.
  - Two seconds later she times a few uploads at once of a 1 MiB table whose last line is bad. They
    get 400 and leave no file. While the check is still running they take 1.2 to 2.4 times as long.
  - Three or four guesses, in under a minute, found X in five tries out of five, with the server on
    two cores and Ann on two others. With both sharing four cores, three of five were exact and two
    were one out. That was on an idle server, with no network between them.
  - It takes no reviewer, though each guess stays in the queue. Rule 7 says that she sees nothing of
    anyone else's files.
- **A handover leaves the old chair's reviewers in place.** One that the first chair had admitted
  still read a quarantined file two handovers later. If the chair made a second account, that keeps
  its access, and README.md doesn't tell the new chair to look for one.

### Size and speed
- Wide rows take more memory than README.md's 190 MB for a million suggests. 29 releases of 9,000
  rows, with 24 areas in each, took 370 MB. At a limit of 500 MB, the next release got 500 `unsure`.
  Nothing that had been released was lost.
- With 400 files that were each 1 MiB of empty lines, a start took 12 to 16 s. With ordinary files
  of nearly that size it took 2 s.
