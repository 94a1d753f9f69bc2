// Compares generated runs of uploads, decisions, new thresholds and crashes with a slow model,
// which calls none of the program's checks.
import json
import server/scenarios { TestClient, kill, start }
import ../remainders { Axis }
import ../rows { Row }
import ../samples { Sample, family_of, model_left, model_remainder, model_reveals, rows_of }
import ./helpers {
  Evidence, Slot, csv_of, error_of, evidence_shown, explained_by, findings_alone, log_in, refuse,
  release, researcher, reviewer, set_threshold, submit, with_server,
}

with scenarios

type LowThreshold = Int where 2 <= it <= 5
type Samples = List<Sample> where 1 <= it.size <= 3

// A reviewer acts on one of four files. A reason is sent with the summary from when they last
// looked.
type Action = look(Slot) | approve(Slot) | explain(Slot) | reject(Slot) | set(LowThreshold) | crash
type Actions = List<Action> where it.size <= 24

data ModelFile {
  id: Text,
  text: Text,
  rows: List<Row>,
  seen: Evidence,
  judged_on: Evidence? = none,
}

data Model { files: List<ModelFile> = [], released: List<Slot> = [], threshold: Int = 10 }

// The totals are the rows of the last of `tables`.
fn Model.remainders(self, ids: List<Text>, tables: List<List<Row>>) -> List<Text> {
  files = List.filled_by(tables.size, at => (at, tables[at]))
  var findings = List<Text>()
  for total in tables[tables.size - 1] {
    for by in Axis.all {
      parts = model_remainder(total, by, files, @threshold) else continue
      people = total.count - parts.sum(part => part.1.count)
      places = parts.map(((at, row)) => "{ids[at]}:{row.line}").join(" ")
      left = model_left(total, by, parts)
      rest =
        json.object().put("areas", left.areas).put("ages", left.ages.map(run => [run.0, run.1]))
      findings.push(
        "{people} by {by}: {ids[ids.size - 1]}:{total.line} less {places} {rest.finish()}"
      )
    }
  }

  findings
}

// Tries every pair of rows, and every total.
fn Model.evidence(self, id: Str, own: [Row]) -> Evidence {
  var placed = own.map(row => (Text(id), row)), findings = List<Text>()
  for slot in @released {
    placed += @files[slot].rows.map(row => (@files[slot].id, row))
  }

  for (outer_id, outer) in placed {
    if outer_id == id and 1 <= outer.count < @threshold { findings.push("{id}:{outer.line}") }
    for (inner_id, inner) in placed {
      if (outer_id == id or inner_id == id) and model_reveals(outer, inner, @threshold) {
        findings.push("{outer_id}:{outer.line} less {inner_id}:{inner.line}")
      }
    }
  }

  findings += @remainders([id], [copy own])
  for slot in @released {
    ModelFile { id: earlier_id, rows: earlier, .. } = @files[slot]
    findings += @remainders([earlier_id, id], [earlier, copy own])
    findings += @remainders([id, earlier_id], [copy own, earlier])
  }

  Evidence { threshold: @threshold, findings: findings.sorted() }
}

fn Model.evidence_for(self, slot: Slot) -> Evidence {
  @files[slot].judged_on else @evidence(@files[slot].id, @files[slot].rows)
}

// Returns the error's code, or "" if the action is carried out.
fn Model.decide(edit self, slot: Slot, action: Action) -> Text {
  if @files[slot].judged_on is not none { return "already_decided" }
  now = @evidence_for(slot)
  if not now.findings.is_empty() {
    if action is :approve(_) { return "reason_required" }
    if action is :explain(_) and now != @files[slot].seen { return "evidence_changed" }
  }

  @files[slot].judged_on = now
  if action is not :reject(_) { @released.push(slot) }
  ""
}

fn model_upload(client: TestClient, model: Model, own: List<Row>) -> ModelFile {
  lines = own.map(row => "{row.areas.join(";")},{row.age_from},{row.age_to},{row.count}")
  rows = lines.join(" / ")
  id = submit(client, rows)
  ModelFile { id, text: csv_of(rows), rows: own, seen: model.evidence(id, own) }
}

fn check_against_model(tables: [List<Row>], actions: [Action]) {
  with_server(() => {
    (ann, rex, chair) = (researcher("ann"), reviewer("rex"), log_in("chair"))
    var model = Model { threshold: 4 }
    _ = set_threshold(chair, model.threshold)
    for own in tables { model.files.push(model_upload(ann, model, own)) }
    for file in model.files {
      expect findings_alone(rex, file.id) == file.seen.findings.size
    }

    for action in actions {
      match action {
        :look(slot) => model.files[slot].seen = model.evidence_for(slot)
        :approve(slot) => {
          expect error_of(release(rex, model.files[slot].id)) == model.decide(slot, action)
        }
        :explain(slot) => {
          ModelFile { id, seen, .. } = model.files[slot]
          body = explained_by("Agreed.", seen.threshold, seen.findings.size)
          expect error_of(release(rex, id, body)) == model.decide(slot, action)
        }
        :reject(slot) => {
          expect error_of(refuse(rex, model.files[slot].id)) == model.decide(slot, action)
        }
        :set(threshold) => {
          expect set_threshold(chair, threshold).status() == 200
          model.threshold = threshold
        }
        :crash => {
          kill()
          start([])
        }
      }

      for slot, file in model.files {
        expect evidence_shown(rex, file.id) == model.evidence_for(slot)
        download = ann.get("/files/{file.id}/download")
        expect if model.released.has(slot) {
          download.body == file.text
        } else {
          download.status() == 409
        }
      }
    }
  })
}

test "the server agrees with a model that tries every pair" (
  tables: [Samples; 4],
  actions: Actions,
) {
  check_against_model(tables.map(samples => rows_of(samples)), actions)
}

type Family = List<Sample> where 3 <= it.size <= 6

test "the server agrees with a model that tries every total" (
  tables: [Family; 4],
  by: Axis,
  actions: Actions,
) {
  set_time_limit(120s)
  check_against_model(tables.map(samples => family_of(samples, by)), actions)
}
