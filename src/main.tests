// These two try every route, even one that's added later. scenes/ has the tests of each subject.
import server/access_test { Customer }
import server/request_search
import server/scenarios { as_user }
import ./scenes/helpers {
  change_password, log_in, refuse, release, researcher, reviewer, submit, with_reason, with_server,
}

with scenarios

// One researcher, who has a file in each state, and the board.
fn set_up_customer(name: Str) -> Customer {
  renewed = change_password(researcher(name), "{name} password", "{name} password")
  (owner, rex, chair) =
    (as_user(name).with_login(renewed), reviewer("reviewer{name}"), log_in("chair"))
  ids = ["A,0,15,50", "A,0,16,53", "A,0,17,7", "A,0,18,55"].map(rows => {
    submit(owner, rows.replace("A", name), "{name}.csv")
  })

  _ = release(rex, ids[0])
  _ = release(rex, ids[1], with_reason(rex, ids[1]))
  _ = refuse(rex, ids[2])
  spare = log_in(name)
  Customer {
    people: [owner],
    staff: [chair, rex],
    staff_only: ["/reviews/*", "/members/*", "PUT /threshold"],
    leavers: [(spare, spare.new_request("POST", "/logout", ""))],
  }
}

test "each route keeps researchers apart" {
  set_time_limit(5m)
  access_test.run(with_server, set_up_customer)
}

test "no sequence of requests breaks a rule" (seed: request_search.Seed) {
  request_search.run(with_server, seed, set_up_customer)
}
