// How the scripts start the built server, sign in to it and upload. Everyone has the same password.
import exec
import json { Json }
import settings
import web

data Login is Json { name: Text, password: Text }
data Joined is Json { id: Text, token: Text }
data Uploaded is Json { id: Text }

const password = "a long password"
pub const header = "areas,age_from,age_to,count\n"

// Starts the server with this CHAIR_NAME, if any, and waits until it says that it's ready.
pub fn start(chair: Str?, folder: Str = "data") -> exec.Child {
  program = settings.program("PROGRAM") else panic("PROGRAM isn't set")
  var env: List<exec.Variable> = [exec.Variable { name: "CHAIR_PASSWORD", value: password }]
  env.push(exec.Variable { name: "DATA", value: folder })
  if chair is some(name) { env.push(exec.Variable { name: "CHAIR_NAME", value: name }) }
  options = exec.Start { output: :pipe, error: :inherit, env, overrides: exec.any_environment() }

  :started(server) = exec.start(program, options) else panic("the server didn't start")
  if Exec.stream(server, :output)?.next() is none { panic("the server didn't start") }
  server
}

// Sends `name`'s password to /join or /login, and returns their client and their id.
pub fn sign_in(path: Url, name: Str) -> (web.Client, Text) {
  url = settings.url("URL") else panic("URL isn't set")
  var client = web.Client { site: web.site(url), timeout: 90s }
  joined = client.post_json<Joined>(path, json.encode(Login { name, password }))
  client.auth = web.bearer_from_secret(copy joined.token, url)
  (client, joined.id)
}

pub fn admit(name: Str, role: Str) -> web.Client {
  ((client, id), (chair, _)) = (sign_in("/join", name), sign_in("/login", "chair"))
  body = json.object().put("role", role).finish()
  _ = chair.request("/members/{id}/role", web.Request { method: "PUT", body: :json(body) })
  client
}

pub fn upload(client: web.Client, text: Str) -> Text {
  reply = client.post("/files", :bytes("text/csv", text.bytes))
  json.decode<Uploaded>(reply.body).id
}
