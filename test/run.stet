// Checks the built server, for what a simulation can't show: real sockets and files, and speed.
// It starts in an empty folder, with the program's path in PROGRAM and its address in URL.
import exec
import json { Json }
import settings
import web

data Login is Json { name: Text, password: Text }
data Joined is Json { id: Text, token: Text }

const password = "a long password"

// Starts the server, and waits until it says that it's ready.
fn start() -> exec.Child {
  program = settings.program("PROGRAM") else panic("PROGRAM isn't set")
  options = exec.Start {
    output: :pipe,
    error: :inherit,
    env: [
      exec.Variable { name: "CHAIR_NAME", value: "chair" },
      exec.Variable { name: "CHAIR_PASSWORD", value: password },
    ],
    overrides: exec.any_environment(),
  }

  :started(server) = exec.start(program, options) else panic("the server didn't start")
  if Exec.stream(server, :output)?.next() is none { panic("the server didn't start") }
  server
}

// Sends `name`'s password to /join or /login, and returns their client and their id.
fn sign_in(path: Url, name: Str) -> (web.Client, Text) {
  url = settings.url("URL") else panic("URL isn't set")
  var client = web.Client { site: web.site(url) }
  joined = client.post_json<Joined>(path, json.encode(Login { name, password }))
  client.auth = web.bearer_from_secret(copy joined.token, url)
  (client, joined.id)
}

fn admit(name: Str, role: Str) -> web.Client {
  ((client, id), (chair, _)) = (sign_in("/join", name), sign_in("/login", "chair"))
  body = json.object().put("role", role).finish()
  _ = chair.request("/members/{id}/role", web.Request { method: "PUT", body: :json(body) })
  client
}

fn main() {
  server = start()
  ann = admit("ann", "researcher")
  _ = ann.post("/files", :bytes("text/csv", "areas,age_from,age_to,count\nA,0,15,40\n".bytes))

  if exec.stop(server, :term, 10s) is not :exited(0) { panic("the server didn't stop cleanly") }
}
