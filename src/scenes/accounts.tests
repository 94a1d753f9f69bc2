// Joining, logging in and changing a password.
import tasks
import server/scenarios { Reply, anonymous, as_user, power_loss, start }
import ./helpers {
  access_of, admit, change_password, log_in, researcher, reviewer, roster, send_login, with_server,
}

with scenarios

test "a name and a password may be sent as a form, as well as in JSON" {
  with_server(() => {
    form = "name=o'neil&password=a+long+password"
    for path in ["/join", "/login"] { expect anonymous().post(path, form, :form).status() == 200 }
    expect anonymous().post("/login", "{form}s", :form).status() == 401
    expect anonymous().post("/join", form, :form).status() == 409
    expect send_login("/login", "o'neil", "a long password").status() == 200
  })
}

// ## Names

fn join_as(name: Str) -> Reply { send_login("/join", name, "a better secret") }

test "nobody joins under a member's name in letters that look the same" {
  with_server(() => {
    _ = (researcher("ann"), reviewer("rex"))
    for name in ["r\u{435}x", "ｒｅｘ"] {
      refused = join_as(name)
      expect refused.status() == 400 and refused.text_at("error") == "bad_name"
    }

    taken = join_as("REX")
    expect taken.status() == 409 and taken.text_at("error") == "taken"
    expect join_as("o'neil").status() == 200
    expect roster(log_in("chair"))
      == "chair: chair, ann: researcher, rex: reviewer, o'neil: applicant"
  })
}

// Whether a name may have this character between two letters.
fn is_name_char(c: Char) -> Bool { c is ' '..='~' and c != '/' }

fn check_names(chars: [Char]) {
  with_server(() => {
    var expected = "chair: chair"
    for at, c in chars {
      name = "a{c}z{at}"
      reply = join_as(name)
      if is_name_char(c) {
        expect reply.status() == 200 and reply.text_at("name") == name
        expected += ", {name}: applicant"
      } else {
        expect reply.status() == 400 and reply.text_at("error") == "bad_name"
      }
    }

    expect roster(log_in("chair")) == expected
  })
}

test "a new member's name is printable ASCII" (chars: [Char; 16]) { check_names(chars) }

test "a name may have any printable ASCII character but a slash" {
  check_names(List.filled_by(128, code => Char(u8(code))))
}

test "a name isn't let in because it folds or normalizes to ASCII" {
  check_names(['\u{212a}', '\u{17f}', '\u{37e}', '\u{1fef}', '\u{131}', '\u{fb01}', '\u{301}'])
}

// ## Passwords

test "a new password ends every earlier token, and outlasts a restart" {
  with_server(() => {
    _ = reviewer("rex")
    name = each("rex", "chair")
    (first, second) = (log_in(name), log_in(name))
    expect change_password(first, "a wrong guess", "a better secret").status() == 403
    expect change_password(first, "{name} password", "x").status() == 400
    for client in [first, second] { expect client.get("/reviews").status() == 200 }

    changed = change_password(first, "{name} password", "a better secret")
    expect changed.status() == 200
    for client in [first, second] { expect client.get("/reviews").status() == 401 }
    expect as_user(name).with_login(changed).get("/reviews").status() == 200

    start([])  // CHAIR_PASSWORD is still the old one.
    expect send_login("/login", name).status() == 401
    expect send_login("/login", name, "a better secret").status() == 200
  })
}

test "an applicant may change their password, to just what they could have joined with" {
  password = each(
    "",
    "7 chars",
    "8 chars.",
    "password",
    "annabelle",
    "AnnaBelle",
    "理由理由理由理",
    "理由".repeat(2_048),
    "ab".repeat(2_048),
    "ab".repeat(2_048) + "c",
  )
  var joined = 0
  with_server(() => joined = send_login("/join", "annabelle", password).status())
  with_server(() => {
    ann = admit("annabelle", :applicant).0
    expect change_password(ann, "annabelle password", password).status() == joined
    expect send_login("/login", "annabelle").status() == if joined == 200 { 401 } else { 200 }
  })
}

test "a token alone doesn't change a password, and nor does a password alone" {
  with_server(() => {
    rex = reviewer("rex")
    expect change_password(anonymous(), "rex password", "a better secret").status() == 401
    for guess in ["", "chair password", "x".repeat(5_000)] {
      expect change_password(rex, guess, "a better secret").status() == 403
    }

    for body in [
      `{"new_password":"a better secret"}`,
      `{"old_password":null,"new_password":"a better secret"}`,
    ] {
      expect rex.put("/password", body).status() == 400
    }

    expect access_of(rex) == :reviewer and access_of(log_in("rex")) == :reviewer
  })
}

test "when two changes of a password race with a login, only one change's token works" {
  with_server(() => {
    clients = [reviewer("rex"), log_in("rex")]
    replies = simulate(only: [], () => tasks.map_index(3, i => if i < 2 {
      change_password(clients[i], "rex password", "better secret {i}")
    } else {
      send_login("/login", "rex")
    }))

    expect replies[..2].count(reply => reply.status() == 200) == 1
    for i, reply in replies {
      is_winner = i < 2 and reply.status() == 200
      expect (send_login("/login", "rex", "better secret {i}").status() == 200) == is_winner
      if reply.status() == 200 {
        expect (access_of(as_user("rex").with_login(reply)) is not none) == is_winner
      }
    }

    for client in clients { expect access_of(client) is none }
  })
}

test "whatever fails, the earlier tokens end if and only if the password changes" {
  with_server(() => {
    rex = reviewer("rex")
    reply = simulate(() => change_password(rex, "rex password", "a better secret"))

    power_loss()
    start([])
    is_changed = send_login("/login", "rex", "a better secret").status() == 200
    if reply.end is :status(200) { expect is_changed }
    expect send_login("/login", "rex").status() == if is_changed { 401 } else { 200 }
    expect change_password(rex, "rex password", "a better secret").status()
      == if is_changed { 401 } else { 200 }
  })
}
