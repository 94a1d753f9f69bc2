// Each role may do all that the ones above it in the table may.
import json { Json }
import server/http
import server/verbs

// Anyone can join, but is an applicant until the board's chair admits them, and may only log out or
// change their password. A member's account stores the rank.
pub table Role | rank: Int {
  applicant    | 0
  researcher   | 1
  reviewer     | 2
  chair        | 3
}

pub Role is Json

pub fn Role.of_rank(rank: Int) -> Role {
  Role.all.first_where(role => role.rank == rank) else panic("only a Role's rank is ever stored")
}

// A handler's first parameter is one of these.
pub type Researcher = verbs.HasRole<Text, 1>
pub type Reviewer = verbs.HasRole<Text, 2>
pub type Chair = http.Staff<Text>
