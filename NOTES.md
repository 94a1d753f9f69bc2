# Notes

## Open questions about the spec
- **Is a count of 0 small?** Here it isn't, since the spec flags only *positive* differences. A board
  that treats an empty cell as revealing has to look for those by eye.
- **What if the inner row has the larger count?** That difference is negative, so it isn't flagged,
  though it shows that the two rows can't be counting the same people.
- **Do areas contain each other?** The spec gives no map, so each code stands for an area that's
  apart from all others. A county has to be written as the set of its districts. If it's given a
  code of its own, no nesting with them is found.
- **Do all tables count the same people?** A row has no topic or census year, so every row is
  compared with every other, whoever uploaded it. That can flag too much, but never too little.

## Rules that must always hold
1. No file leaves until a reviewer has released it, and nobody reviews their own file.
2. Every count from 1 to just under the board's threshold is flagged.
3. Every nested pair of rows whose difference is positive and under the threshold is flagged, whether
   both are in the file or one is in an earlier release.
4. Two waiting files can't slip past each other: a file is checked against every release before it.
5. A flagged file leaves only with a reviewer's recorded reason, given for the evidence as it stands.
6. The file that leaves is the one that was uploaded, byte for byte, and a decision is final.
7. A researcher sees no evidence, and nothing of anyone else's files.
