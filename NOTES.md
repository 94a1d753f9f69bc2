# Notes

## Rules that must always hold
1. No file leaves until a reviewer has released it, and nobody reviews their own file.
2. Every count from 1 to just under the board's threshold is flagged.
3. Every nested pair of rows whose difference is positive and under the threshold is flagged, whether
   both are in the file or one is in an earlier release.
4. Two waiting files can't slip past each other: a file is checked against every release before it.
5. A flagged file leaves only with a reviewer's recorded reason, given for the evidence as it stands.
6. The file that leaves is the one that was uploaded, byte for byte, and a decision is final.
7. A researcher sees no evidence, and nothing of anyone else's files, not even that one is a copy of
   theirs. Nothing that they send sets off a check against a release, or waits for any check.
8. A decision records the threshold, the releases and the checks that it was made under. A release
   also records the file's own rows, and how many findings they had.
9. Once a new chair is added, they're the only chair, and no start ever leaves a board that had a
   chair with none.
10. A password is changed only by a member who gives their old one, and no earlier token of theirs
    works afterwards.
11. Every new refusal, and every new release of a flagged file, has a reason with a letter that shows.
12. Every small remainder that README.md's rule finds is flagged, in the file alone or with any one
    earlier release.
13. Every remainder that's shown is real: its parts are nested in its total, no two overlap, and
    `people` is the total's count less their sum.
14. A decided file's evidence stays as it stood then. One that was decided before remainders were
    checked shows none, though its rows count in later files' checks if it was released.
15. `same_as` only ever names an earlier upload with exactly the same bytes, and gives its true status.
16. A copy needs its own review. What was decided about the earlier file never releases it, refuses it
    or spares it a reason.

## Other rules
- Anyone can join, but is an applicant until the chair gives them a role. Making someone an applicant
  again ends their access. Accounts and files are never deleted, and nobody can reset a forgotten
  password.
- Only `POST /join` keeps names to ASCII. `CHAIR_NAME` and a name from an earlier version may be in
  any script, and joining under one of those gets 409 `taken`.
- Only the server's operator adds a chair, by a handover (README.md). Data from an earlier version
  may have several chairs, who all stay until the next one.
- The threshold is at least 2. Changing it applies to waiting files, and leaves decisions as they are.
- A count of 0 isn't small. A board that treats an empty cell as revealing has to look for it by eye.
- A negative difference, where the inner row has the larger count, isn't flagged.
- No area's code contains another. A county has to be written as the set of its districts, since no
  nesting with them is found if it has a code of its own.
- All tables count the same people, so every row is compared with every other, whoever uploaded it.
- Two rows for the same areas and ages are nested, so they're flagged if their counts differ a little.
- Waiting and refused files aren't compared with each other, or held against a release.
- A pair or a remainder that's wholly in earlier releases isn't held against a new file.
- An area's code is 1 to 64 letters, digits, `-` or `_`. Case, order, repeats and spaces around a
  code don't matter, but `01` and `1` are different areas.
- Ages go from 0 to 120, and 120 stands for everyone that old or older. So `0,120` contains `85,`.
- A table needs at least one row. Empty lines are skipped, but a line of spaces, a comment or an
  extra column is refused.
- A file's name is 1 to 100 letters, digits, `.`, `-` or `_`, and is `table.csv` if none is given.
- A researcher may have 100 files waiting, and can't withdraw one.
- An upload that repeats an `idempotency-key` isn't a copy. It gets the first reply again, in which
  the statuses of the file and of its `same_as` are as they were then.
- A reviewer's `same_as` may name a file of their own, though they can't review that one.
- A file has no `findings_alone` until it's been counted, just after its upload. It never gets one if
  it's decided first, or if its tries keep failing for two minutes, as when each passes 60 s.
- A researcher isn't told whether a file is flagged, but does see the reason for a decision, so a
  reviewer shouldn't quote a small count in it.
- A reason has at most 4,000 characters, and at least one letter that shows, in any script, even if
  the file needed none. The Hangul fillers (U+115F, U+1160, U+3164 and U+FFA0) and the hieroglyphic
  blanks (U+13441 and U+13442) don't count. A blank reason from an earlier version stays as it is.
- Nothing checks that a reason makes sense, or that its reviewer opened the evidence.
- A waiting file's evidence is worked out afresh each time, by today's checks.
- A page of findings ends early once it shows 2 MiB of area codes, where each part of a remainder
  counts as 100 bytes more. A finding is never split. A list of files ends early if they're large.
  Only a missing `next` means that there are no more.
- A restore forgets the releases that were made after its backup. README.md says what to do then.
