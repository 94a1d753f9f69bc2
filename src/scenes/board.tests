// The roles that the chair gives, the threshold, and handing over to a new chair.
import server/scenarios { power_loss, start }
import ./helpers {
  admit, log_in, release, researcher, reviewer, roster, send_login, set_role, set_threshold,
  start_with_chair, submit, upload, with_reason, with_server,
}

with scenarios

// ## Roles and the threshold

test "a member can upload only while the chair has them admitted" {
  with_server(() => {
    ((ann, id), chair) = (admit("ann", :applicant), log_in("chair"))
    expect upload(ann, "A,0,15,40").status() == 403
    expect set_role(chair, id, :researcher).status() == 204
    expect chair.get("/members").text_at("members.1.role") == "researcher"
    expect upload(ann, "A,0,15,40").status() == 201
    expect set_role(chair, id, :applicant).status() == 204
    expect upload(ann, "A,0,15,40").status() == 403
  })
}

test "only the chair sees members and gives roles, and can't add a chair" {
  with_server(() => {
    ((rex, _), (_, id)) = (admit("rex", :reviewer), admit("ann", :researcher))
    expect rex.get("/members").status() == 403
    expect set_role(rex, id, :reviewer).status() == 403
    expect set_role(log_in("chair"), id, :chair).status() == 400
    expect set_role(log_in("chair"), "nobody", :reviewer).status() == 404
  })
}

test "the threshold is 10 until the chair changes it, and can't be turned off" {
  with_server(() => {
    (ann, rex, chair) = (researcher("ann"), reviewer("rex"), log_in("chair"))
    expect set_threshold(rex, 5).status() == 403
    expect set_threshold(chair, 1).status() == 400
    expect ann.get("/threshold").int_at("threshold") == 10
    expect set_threshold(chair, 5).status() == 200
    expect ann.get("/threshold").int_at("threshold") == 5
  })
}

// ## Handing over

test "a former chair has only an applicant's access, until the new chair gives them a role" {
  with_server(() => {
    (ann, rex, former) = (researcher("ann"), reviewer("rex"), log_in("chair"))
    _ = send_login("/join", "o'neil")
    (decided, waiting) = (submit(ann, "Q,0,1,3"), submit(ann, "Z,0,1,4"))
    own = submit(former, "Y,0,1,50")
    expect release(former, decided, with_reason(former, decided)).status() == 204

    start_with_chair("dee")
    expect former.get("/reviews/{waiting}/file").status() == 403
    expect former.get("/members").status() == 403
    expect set_threshold(former, 2).status() == 403
    dee = log_in("dee")
    expect roster(dee)
      == "chair: applicant, ann: researcher, rex: reviewer, o'neil: applicant, dee: chair"
    expect rex.get("/reviews/{decided}").text_at("file.decision.reviewer") == "chair"
    expect rex.get("/reviews/{own}").text_at("file.researcher") == "chair"

    expect set_role(dee, send_login("/login", "chair").text_at("id"), :reviewer).status() == 204
    expect log_in("chair").get("/reviews/{waiting}/file").status() == 200
    expect log_in("chair").get("/files/{own}").status() == 200
  })
}

test "a start that adds nobody changes no role" {
  with_server(() => {
    _ = (researcher("ann"), reviewer("rex"))
    start_with_chair("dee")
    dee = log_in("dee")
    for name in ["chair", "ann", "REX", "dee", ""] {
      start(["CHAIR_NAME={name}"])
      expect roster(dee) == "chair: applicant, ann: researcher, rex: reviewer, dee: chair"
    }

    start(["CHAIR_NAME=eve", "CHAIR_PASSWORD=x"])
    expect roster(dee) == "chair: applicant, ann: researcher, rex: reviewer, dee: chair"
  })
}

// This runs many times, with a crash, a power loss, a full disk or a failed sync at each write.
test "whatever fails in a handover, the board has just one chair" {
  with_server(() => {
    former = log_in("chair")
    simulate(() => start_with_chair("dee"))

    power_loss()
    start(["CHAIR_NAME="])
    if send_login("/login", "dee").status() == 200 {
      expect roster(log_in("dee")) == "chair: applicant, dee: chair"
    } else {
      expect roster(former) == "chair: chair"
    }
  })
}
