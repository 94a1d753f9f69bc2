// Compares generated runs of joins, logins, new roles, new passwords and starts with a model.
import server/scenarios { Reply, TestClient, as_user, power_loss, start }
import ../roles { Role }
import ./helpers {
  access_of, change_password, roster, send_login, set_role, start_with_chair, with_server,
}

with scenarios

type Person = chair | ann | bo | dee
type LowerRole = Role where it != :chair

// Everyone starts with their `usual` password.
type Secret = usual | other | short

fn Secret.of_member(self, name: Str) -> Text {
  match self {
    :usual => "{name} password"
    :other => "a better secret"
    :short => "x"
  }
}

type BoardStep =
  | join(Person)
  | give(Person, LowerRole)
  | start_as(Person)
  | start_with_short_password(Person)
  | cut_power
  | try_login(Person, Secret)
  | change(Person, given: Secret, wanted: Secret)

type BoardSteps = List<BoardStep> where it.size <= 12

// `clients` has each token that they've been given since their last change of password, and `ended`
// has the earlier ones.
data ModelMember {
  name: Text,
  id: Text,
  role: Role,
  secret: Secret = :usual,
  clients: List<TestClient>,
  ended: List<TestClient> = [],
}

fn model_member(name: Str, role: Role, signed_in: Reply) -> ModelMember {
  client = as_user(name).with_login(signed_in)
  ModelMember { name, id: signed_in.text_at("id"), role, clients: [client] }
}

fn ModelMember.change_password(edit self, given: Secret, wanted: Secret) {
  reply = change_password(@clients[0], given.of_member(@name), wanted.of_member(@name))
  expect reply.status() == if wanted == :short { 400 } else if given != @secret { 403 } else { 200 }
  if reply.status() != 200 { return }
  @secret = wanted
  @ended += replace(edit @clients, [as_user(@name).with_login(reply)])
}

fn the_chair(board: [ModelMember]) -> TestClient {
  chair = board.first_where(member => member.role == :chair) else panic("the model has no chair")
  chair.clients[0]
}

fn take_step(edit board: List<ModelMember>, step: BoardStep) {
  match step {
    :join(person) => {
      joined = send_login("/join", person.name)
      if board.any(member => member.name == person.name) {
        expect joined.status() == 409
      } else {
        board.push(model_member(person.name, :applicant, joined))
      }
    }
    :give(person, role) => {
      at = board.find_where(member => member.name == person.name) else return
      is_chair = board[at].role == :chair
      expect set_role(the_chair(board), board[at].id, role).status()
        == if is_chair { 403 } else { 204 }
      if not is_chair { board[at].role = role }
    }
    :start_as(person) => {
      start_with_chair(person.name)
      if board.any(member => member.name == person.name) { return }
      for edit member in board {
        if member.role == :chair { member.role = :applicant }
      }

      board.push(model_member(person.name, :chair, send_login("/login", person.name)))
    }
    :start_with_short_password(person) => start(["CHAIR_NAME={person.name}", "CHAIR_PASSWORD=x"])
    :cut_power => {
      power_loss()
      start([])
    }
    :try_login(person, secret) => {
      edit member = board.first_where(it => it.name == person.name) else return
      reply = send_login("/login", member.name, secret.of_member(member.name))
      expect reply.status() == if secret == member.secret { 200 } else { 401 }
      if secret == member.secret { member.clients.push(as_user(member.name).with_login(reply)) }
    }
    :change(person, given, wanted) => {
      edit member = board.first_where(it => it.name == person.name) else return
      member.change_password(given, wanted)
    }
  }
}

test "whatever the board has been through, each token has just its member's access" (
  steps: BoardSteps,
) {
  set_time_limit(120s)
  with_server(() => {
    var board: List<ModelMember> = [model_member("chair", :chair, send_login("/login", "chair"))]
    for step in steps {
      take_step(edit board, step)
      expect roster(the_chair(board))
        == board.map(member => "{member.name}: {member.role.name}").join(", ")
      for member in board {
        for client in member.clients { expect access_of(client) == member.role }
        for client in member.ended { expect access_of(client) is none }
      }
    }
  })
}
