// Opens before_handovers/, which the version at commit 523a415 wrote. It has what can no longer be
// made: the two chairs `chair` and `dee`, the researcher `zoë`, and her file, released for a blank
// reason.
import error
import json { Json }
import ./helpers/api { check_download, own_files }
import ./helpers/server { log_in, sign_in, start, stop, unpack }
import ./helpers/tables { header }

data Member is Json { name: Text, role: Text }
data MemberList is Json { members: List<Member> }

const saved = embed "before_handovers/"

fn check_roster(chair: Str, expected: Str) {
  list = log_in(chair).get_json<MemberList>("/members")
  roster = list.members.map(member => "{member.name}: {member.role}").join(", ")
  if roster != expected { panic("the members are {roster}, and not {expected}") }
}

fn check_zoe() {
  zoe = log_in("zoë")
  [file] = own_files(zoe) else panic("she doesn't have one file")
  if file.reason != "\u{3164}" { panic("the reason has changed") }
  check_download(zoe, file.id, "{header}Q,0,1,3\n")

  _ = sign_in("/join", "zoë") catch error.Error { source: :peer, code: "409", .. } { return }
  panic("her name isn't taken")
}

fn with_server<E>(chair: Str?, check_it: fn() fails E) {
  server = start(chair)
  check_it()
  check_zoe()
  stop(server)
}

fn main() {
  unpack(saved)
  two_chairs = "chair: chair, zoë: researcher, dee: chair"
  with_server("dee", () => check_roster("chair", two_chairs))
  with_server(none, () => check_roster("dee", two_chairs))

  one_chair = "chair: applicant, zoë: researcher, dee: applicant, eve: chair"
  with_server("eve", () => check_roster("eve", one_chair))
  with_server(none, () => check_roster("eve", one_chair))
}
