// How the scripts start and stop the built server, and sign in to it. Everyone has the same
// password. A script starts in an empty folder, with the program's path in PROGRAM and its address
// in URL.
import exec
import io
import json { Json }
import settings
import web

data Login is Json { name: Text, password: Text }
data Joined is Json { id: Text, token: Text }

const password = "a long password"

// Puts data that an earlier version saved where `start` will open it.
pub fn unpack(saved: [(Str, [u8])]) {
  io.make_folders("data")
  for (name, bytes) in saved { io.save("data/{name}", bytes) }
}

// Starts the server with this CHAIR_NAME, if any, and waits until it says that it's ready.
pub fn start(chair: Str?, folder: Str = "data") -> exec.Child {
  program = settings.program("PROGRAM") else panic("PROGRAM isn't set")
  var env: List<exec.Variable> = [exec.Variable { name: "CHAIR_PASSWORD", value: password }]
  env.push(exec.Variable { name: "DATA", value: folder })
  if chair is some(name) { env.push(exec.Variable { name: "CHAIR_NAME", value: name }) }
  options = exec.Start { output: :pipe, error: :inherit, env, overrides: exec.any_environment() }

  :started(server) = exec.start(program, options) else panic("the server didn't start")
  if Exec.stream(server, :output)?.next() is none { panic("the server didn't start") }
  server
}

pub fn stop(server: exec.Child) {
  if exec.stop(server, :term, 10s) is not :exited(0) { panic("the server didn't stop cleanly") }
}

pub fn kill(server: exec.Child) { _ = exec.stop(server, :kill, 0s) }

// Sends `name`'s password to /join or /login, and returns their client and their id.
pub fn sign_in(path: Url, name: Str) -> (web.Client, Text) {
  url = settings.url("URL") else panic("URL isn't set")
  var client = web.Client { site: web.site(url), timeout: 90s }
  joined = client.post_json<Joined>(path, json.encode(Login { name, password }))
  client.auth = web.bearer_from_secret(copy joined.token, url)
  (client, joined.id)
}

pub fn log_in(name: Str) -> web.Client { sign_in("/login", name).0 }

pub fn admit(name: Str, role: Str) -> web.Client {
  ((client, id), chair) = (sign_in("/join", name), log_in("chair"))
  body = json.object().put("role", role).finish()
  _ = chair.request("/members/{id}/role", web.Request { method: "PUT", body: :json(body) })
  client
}

// Ann and Bo are researchers, and Rex is a reviewer.
pub data Members { ann: web.Client, bo: web.Client, rex: web.Client }

pub fn admit_members() -> Members {
  Members {
    ann: admit("ann", "researcher"),
    bo: admit("bo", "researcher"),
    rex: admit("rex", "reviewer"),
  }
}

// Runs the scene on a server that has no files yet.
pub fn with_new_server<R: Owned, E>(scene: fn(Members) -> R fails E) -> R {
  server = start("chair", folder: "data{Random.below(1 << 62)}")
  outcome = scene(admit_members())
  stop(server)
  outcome
}
