// Ann uploads a table that's slow to check against Bo's released row just if its count is under 7.
// What the server does next mustn't show whether it is.
import ./helpers/api { counted_queue, release_with_reason, upload }
import ./helpers/server { Members, with_new_server }
import ./helpers/tables { header }

fn guess(count: Int) -> Text {
  codes = List.filled_by(30, i => "A{i.to_radix(36, 1)}")
  header
    + "S;{codes.join(";")},0,15,{count}\n".repeat(4_999)
    + "{codes[..29].join(";")};Z,0,15,100\n".repeat(5_000)
    + "S;{codes[0]};{codes[26]},0,15,9000\n"
}

// Returns the count that follows the guess, and how long it takes.
fn count_of_guess(members: Members, secret: Int) -> (Int, Duration) {
  Members { ann, bo, rex } = members
  release_with_reason(rex, upload(bo, "{header}S,0,15,{secret}\n"), findings: 1)

  _ = upload(ann, guess(7))
  started = Clock.monotonic()
  findings = counted_queue(rex)[0].findings_alone else panic("the guess wasn't counted alone")
  (findings, Clock.monotonic() - started)
}

fn main() {
  over = with_new_server(members => count_of_guess(members, secret: 5))
  under = with_new_server(members => count_of_guess(members, secret: 9))
  if over.0 != under.0 or over.1 > under.1 * 3 + 2s {
    panic("a guess that's too high gets {over}, and one that's too low gets {under}")
  }
}
