// The researcher's routes.
import error
import json { Json }
import server/http { Created, Reply, Request, Response }
import server/verbs { Verbs }
import ./roles { Researcher }
import ./state { database, FileName }

const max_file_bytes = 1 << 20

pub fn add_routes(edit router: http.Router<Text>) {
  router.with(http.Options { max_body: max_file_bytes, time_limit: 60s }, group => {
    group.write("POST /files", upload)
  })
}

data Named is http.Query { name: FileName = "table.csv" }
data Receipt is Json { id: Text, name: Text }

fn upload(by: Researcher, request: Request, named: Named, body: http.Body) -> Response {
  text: Text =
    body.bytes.utf8() else fail error.bad_request("the file isn't UTF-8", code: "bad_table")
  findings = database.read(request, state => state.count_findings(text))
  database.write(request, by.caller, (state, tx) => {
    id = state.add_file(edit tx, named.name, Frozen.of(text), findings)
    Created(Receipt { id, name: named.name }).respond()
  })
}
