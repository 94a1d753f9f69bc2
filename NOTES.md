# Notes

## Rules that must always hold
1. No file leaves until a reviewer has released it, and nobody reviews their own file. That goes for
   a copy too: what was decided about the earlier file never releases it, refuses it or spares it a
   reason.
2. Every small count, every nested pair with a small difference and every small remainder, as
   README.md defines them, is flagged, whether it's in the file alone or with any one earlier release.
3. Two waiting files can't slip past each other: a file is checked against every release before it.
4. Every new refusal, and every new release of a flagged file, records a reviewer's reason, with a
   letter that shows. A flagged file leaves only if that was given for the evidence as it stands.
5. The file that leaves is the one that was uploaded, byte for byte.
6. A decision is final. It records the threshold, the releases and the checks that it was made under,
   so the file's evidence stays as it stood then. A release also records how many findings it had,
   and its rows, which count in every later file's checks.
7. A researcher sees no evidence, and nothing of anyone else's files, not even that one is a copy of
   theirs. Nothing that they send sets off a check against a release, or waits for any check.
8. Every remainder that's shown is real: its parts are nested in its total, no two overlap, and
   `people` is the total's count less their sum.
9. `same_as` only ever names an earlier upload with exactly the same bytes, and gives its true status.
10. Only the server's operator adds a chair, who is then the only one. No start ever leaves a board
    that had a chair with none.
11. A password is changed only by a member who gives their old one, and no earlier token of theirs
    works afterwards.

## Other rules
### Members
- Making someone an applicant again ends their access.
- Accounts are never deleted, and nobody can reset a forgotten password.
- Only `POST /join` keeps names to ASCII. `CHAIR_NAME` and a name from an earlier version may be in
  any script, and joining under one of those gets 409 `taken`.

### Uploads
- An area's code is 1 to 64 letters, digits, `-` or `_`. Case, order, repeats and spaces around a
  code don't matter, but `01` and `1` are different areas.
- Ages go from 0 to 120, and 120 stands for everyone that old or older. So `0,120` contains `85,`.
- A table needs at least one row. Empty lines are skipped, but a line of spaces, a comment or an
  extra column is refused.
- A file's name is 1 to 100 letters, digits, `.`, `-` or `_`, and is `table.csv` if none is given.
- A researcher may have 100 files waiting, and can't withdraw one.
- An upload that repeats an `idempotency-key` isn't a copy. It gets the first reply again, in which
  the statuses of the file and of its `same_as` are as they were then.
- A file never gets a `findings_alone` if it's decided before it has been counted, or if the count
  keeps failing for two minutes, as when each try passes 60 s.

### Checks
- The threshold is at least 2.
- A count of 0 isn't small. A board that treats an empty cell as revealing has to look for it by eye.
- No area's code contains another. A county has to be written as the set of its districts, since no
  nesting with them is found if it has a code of its own.
- All tables count the same people, so every row is compared with every other, whoever uploaded it.
- Two rows for the same areas and ages are nested, so they're flagged if their counts differ a little.
- A nested pair isn't flagged if the inner row has the larger count.
- Waiting and refused files aren't compared with each other, or held against a release.
- A pair or a remainder that's wholly in earlier releases isn't held against a new file.

### Reviews
- A reason has at most 4,000 characters. Its letter that shows may be in any script, and is needed
  even if the file needed no reason. The Hangul fillers (U+115F, U+1160, U+3164 and U+FFA0) and the
  hieroglyphic blanks (U+13441 and U+13442) don't count. Nothing checks that a reason makes sense.
- A reviewer's `same_as` may name a file of their own, though they can't review that one.

### Lists
- A page has up to 100 items, or the `limit` that's given, from 1 to 1,000.
- A page of findings ends early once it shows 2 MiB of area codes, where each part of a remainder
  counts as 100 bytes more. A list of files ends early if they're large. Only a missing `next` means
  that there are no more.
