// What follows from the rule for remainders. Nothing here runs.
part of remainders

// ## The harm that must never happen

// In an ordinary table, a total's candidates don't overlap, so a reader just subtracts them all. If
// that leaves a small group, it's flagged, whatever their counts and their order are.
pub proof fn plain_subtraction_is_flagged(total: Row, by: Axis, rows: [Row], threshold: Int) {
  spec cells = rows.filter(row => is_candidate(total, by, row))

  require every j in 0..rows.size {
    every i in 0..rows.size {
      if i != j and is_candidate(total, by, rows[i]) and is_candidate(total, by, rows[j]) {
        not overlaps(by, rows[i], rows[j])
      }
    }
  }

  claim if cells.size >= 2
      and is_small_group(total.count - cells.sum(row => row.count), threshold) {
    leaves_small_group(total, by, rows, rows, threshold)
  }

  all_are_taken(by, rows, candidates_of(total, by, rows))
  candidates_add_up(total, by, rows)
  file_alone_is_gone_through_once(total, by, rows)
}

spec fn count_at(rows: [Row], at: Int) -> Int { rows.get(at)?.count else 0 }

proof fn all_are_taken(by: Axis, rows: [Row], candidates: [Size]) {
  require every at in candidates { at < rows.size }
  require every j in 0..candidates.size {
    every i in 0..j { not overlaps(by, rows[candidates[i]], rows[candidates[j]]) }
  }

  claim are_rows_at(with_taken([], by, rows, candidates), rows, candidates)
  claim with_taken([], by, rows, candidates).sum(row => row.count)
    == candidates.sum(at => count_at(rows, at))

  if candidates.size > 0 { all_are_taken(by, rows, candidates[..candidates.size - 1]) }
}

proof fn candidates_add_up(total: Row, by: Axis, rows: [Row]) {
  spec cells = rows.filter(row => is_candidate(total, by, row))
  claim candidates_of(total, by, rows).size == cells.size
  claim candidates_of(total, by, rows).sum(at => count_at(rows, at)) == cells.sum(row => row.count)

  if rows.size == 0 { return }
  earlier = rows[..rows.size - 1]
  candidates_add_up(total, by, earlier)
  sum_same(candidates_of(total, by, earlier), at => count_at(rows, at), at => count_at(earlier, at))
}

// ## A file alone

// Passing a file as both `other` and `own` takes no part twice, and no part that one pass wouldn't.
pub proof fn file_alone_is_gone_through_once(total: Row, by: Axis, rows: [Row]) {
  claim parts_of(total, by, rows, rows) == parts_from(total, by, rows, [])

  candidates = candidates_of(total, by, rows)
  each_is_overlapped(by, rows, candidates)
  none_is_taken(parts_from(total, by, rows, []), by, rows, candidates)
}

spec fn are_overlapped(parts: [Row], by: Axis, rows: [Row], candidates: [Size]) -> Bool {
  every at in candidates {
    if rows.get(at) is some(row) {
      any part in parts { overlaps(by, part, row) }
    }
  }
}

// A candidate that was taken overlaps itself.
proof fn each_is_overlapped(by: Axis, rows: [Row], candidates: [Size]) {
  claim are_overlapped(with_taken([], by, rows, candidates), by, rows, candidates)

  at = candidates.last() else return
  each_is_overlapped(by, rows, candidates[..candidates.size - 1])
  prove if rows.get(at) is some(row) { row.areas.has(row.areas[0]) and overlaps(by, row, row) }
}

proof fn none_is_taken(parts: [Row], by: Axis, rows: [Row], candidates: [Size]) {
  require are_overlapped(parts, by, rows, candidates)
  claim with_taken(parts, by, rows, candidates) == parts

  if candidates.size > 0 {
    none_is_taken(parts, by, rows, candidates[..candidates.size - 1])
  }
}
