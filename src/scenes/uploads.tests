// Putting a file in quarantine, and the count of its findings that follows.
import server/scenarios { anonymous, wait }
import ./helpers {
  csv_of, explained_by, findings_alone, refuse, release, researcher, reviewer, submit, upload,
  with_server,
}

with scenarios

// ## Uploading

test "a file is saved once for each idempotency key" {
  with_server(() => {
    ann = researcher("ann").with_header("idempotency-key", "k")
    first = upload(ann, "A,0,15,40")
    expect first.status() == 201 and first.text_at("name") == "table.csv"
    again = upload(ann, "A,0,15,40")
    expect again.text_at("id") == first.text_at("id") and not again.contains("same_as")
  })
}

test "an upload needs an account, a plain name and text" {
  with_server(() => {
    ann = researcher("ann")
    expect upload(anonymous(), "A,0,15,40").status() == 401
    expect upload(ann, "A,0,15,40", "a%2Fb").status() == 400
    expect ann.call_with_bytes("POST", "/files", [0xff]).status() == 400
  })
}

test "a file that isn't a count table is refused, with the line at fault" {
  with_server(() => {
    refused = upload(researcher("ann"), "A,0,15,40 / A,16,,few")
    expect refused.status() == 400 and refused.text_at("error") == "bad_table"
    expect refused.text_at("message") == "line 3: count must be a whole number from 0"
  })
}

test "a file may have 1 MiB" {
  with_server(() => {
    (ann, text) = (researcher("ann"), csv_of("A,0,15,40"))
    expect ann.post("/files", text.pad_end(1 << 20, '\n'), :text).status() == 201
    expect ann.post("/files", text.pad_end((1 << 20) + 1, '\n'), :text).status() == 413
  })
}

test "a file's name may have 100 characters, and an area's code 64" {
  with_server(() => {
    (ann, name, row) = (researcher("ann"), "n".repeat(100), "{"A".repeat(64)},0,15,40")
    expect upload(ann, row, name).status() == 201
    expect upload(ann, row, "n{name}").status() == 400
    refused = upload(ann, "A{row}", name)
    expect refused.status() == 400 and refused.text_at("error") == "bad_table"
    expect ann.get("/files").int_at("files.size") == 1
  })
}

test "a researcher may have 100 files waiting" {
  with_server(() => {
    ann = researcher("ann")
    ids = List.filled_by(100, _ => submit(ann, "A,0,,70"))
    expect upload(ann, "A,0,,70").text_at("error") == "too_many_waiting"
    expect upload(researcher("bo"), "A,0,,70").status() == 201
    expect refuse(reviewer("rex"), ids[0]).status() == 204
    expect upload(ann, "A,0,,70").status() == 201
  })
}

// ## The count

test "the count after an upload covers the file alone, and only reviewers see it" {
  with_server(() => {
    (ann, rex) = (researcher("ann"), reviewer("rex"))
    expect release(rex, submit(researcher("bo"), "S,0,15,5"), explained_by("Fine.")).status() == 204
    for alone, rows in ["S,0,16,12", "S,0,16,12 / T,0,15,4"] {
      uploaded = upload(ann, rows)
      id = uploaded.text_at("id")
      expect findings_alone(rex, id) == alone
      (queue, review) = (rex.get("/reviews"), rex.get("/reviews/{id}"))
      expect queue.int_at("files.{alone}.findings_alone") == alone
      expect not queue.contains("findings_at_upload") and not review.contains("findings_at_upload")
      expect review.json_at("summary") == `{"threshold":10,"findings":` + "{alone + 1}}"

      refused = release(rex, id)
      expect refused.status() == 409 and refused.text_at("error") == "reason_required"
      for reply in [uploaded, ann.get("/files"), ann.get("/files/{id}")] {
        expect not reply.contains("findings")
      }
    }
  })
}

test "whatever fails, an upload that was saved has its findings counted" {
  with_server(() => {
    (ann, rex) = (researcher("ann"), reviewer("rex"))
    client = ann.with_header("idempotency-key", "k")
    _ = simulate(() => {
      _ = upload(client, "A,0,,7")
      wait(1s)
    })

    expect findings_alone(rex, submit(client, "A,0,,7")) == 1
  })
}

// These faults stop the server at nearly every write.
test "an upload has its findings counted, however many tries are cut short by a restart" {
  with_server(() => {
    (ann, rex) = (researcher("ann"), reviewer("rex"))
    client = ann.with_header("idempotency-key", "k")
    faults = "random_fault(step, 1), random_fault(step, 2), random_fault(step, 3), "
      + "order(4083029824), dice(752322)"
    _ = simulate(replay: faults, () => {
      _ = upload(client, "A,0,,7")
      wait(1s)
    })

    expect findings_alone(rex, submit(client, "A,0,,7")) == 1
  })
}
