// How the board gets its chair, and the routes by which the chair runs it.
import json { Json }
import server/http { Request, Response }
import server/members
import server/saved_state { Tx }
import server/verbs { Verbs }
import ./paging { Paging }
import ./roles { Chair, Researcher, Role }
import ./rows { Threshold }
import ./state { database }

pub fn add_routes(edit router: http.Router<Text>) {
  router.read("GET /members", list_members)
  router.write("PUT /members/:id/role", set_role)
  router.read("GET /threshold", show_threshold)
  router.write("PUT /threshold", set_threshold)
}

// If CHAIR_NAME is free, adds them as the chair, and makes every earlier chair an applicant. That's
// one change, so a crash can't leave the board with both or with neither.
pub fn add_chair_from_env() {
  members.add_admin_from_env_with(
    "CHAIR_NAME",
    "CHAIR_PASSWORD",
    database,
    role: Role.chair.rank,
    (draft, chair) => demote_other_chairs(edit draft.tx, chair.id),
  )
}

// `members.as_staff` wouldn't allow this, since no chair outranks another.
fn demote_other_chairs(edit tx: Tx, chair_id: Str) {
  others = tx.members.list().items.filter(it => it.role == Role.chair.rank and it.id != chair_id)
  for other in others {
    members.set_role(edit tx, other.id, Role.applicant.rank, members.allowed_by_app(), database)
  }
}

data MemberView is Json { id: Text, name: Text, role: Role }
data MemberList is Json { members: List<MemberView>, next: Text? }

fn list_members(_: Chair, paging: Paging) -> MemberList {
  page = database.members().list(paging.from, paging.limit)
  views = page.items.map(member => {
    MemberView { id: member.id, name: member.name, role: Role.of_rank(member.role) }
  })

  MemberList { members: views, next: page.next }
}

// Only a handover makes a chair, so that the board never gains a second.
type GivenRole = Role where it != :chair, "must be applicant, researcher or reviewer"
data NewRole is Json { role: GivenRole }

fn set_role(chair: Chair, request: Request, id: Str, new: NewRole) -> Response {
  database.write(request, chair, (_, tx) => {
    members.set_role(edit tx, id, new.role.rank, members.as_staff(chair), database)
    http.empty(204)
  })
}

data Policy is Json { threshold: Threshold }

fn show_threshold(_: Researcher) -> Policy { Policy { threshold: database.state().threshold } }

fn set_threshold(chair: Chair, request: Request, policy: Policy) -> Response {
  database.write(request, chair, (state, tx) => {
    state.set_threshold(tx, policy.threshold)
    tx.log_after_commit("the threshold is now {policy.threshold}")
    http.json_of(200, policy)
  })
}
