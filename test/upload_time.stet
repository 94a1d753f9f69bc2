// Bo's two tables are alike, except that one has 100 million findings with a release of Ann's. How
// long his upload takes mustn't show which.
import ./helpers/api { release_with_reason, upload }
import ./helpers/server { Members, with_new_server }
import ./helpers/tables { header, max_rows }
import ./helpers/timing { best_time_of }

fn main() {
  with_new_server(members => {
    Members { ann, bo, rex } = members
    release_with_reason(rex, upload(ann, header + "V,0,15,100\n".repeat(max_rows)), findings: 0)

    flagged = header + List.filled_by(max_rows, i => "A{i};V,0,15,103\n").join("")
    unflagged = flagged.replace("V", "U")
    unflagged_time = best_time_of(() => _ = upload(bo, unflagged))
    flagged_time = best_time_of(() => _ = upload(bo, flagged))
    if flagged_time > unflagged_time * 5 + 250ms {
      panic("a flagged upload takes {flagged_time}, and an unflagged one {unflagged_time}")
    }
  })
}
