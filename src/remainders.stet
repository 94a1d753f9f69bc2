// What's left of one total when its parts are taken from it. They come from another file, `other`,
// and then from the total's `own`. To check a file alone, pass it as both.
part remainder_lemmas

import ./rows { Row, is_nested, is_small_group, oldest_age }

// The two ways in which a total is checked.
pub type Axis = age | area

// ## What the spec says

pub spec fn is_candidate(total: Row, by: Axis, row: Row) -> Bool {
  has_same_ages = row.age_from == total.age_from and row.age_to == total.age_to
  row.count > 0 and is_nested(total, row) and match by {
    :age => row.areas == total.areas and not has_same_ages
    :area => has_same_ages and row.areas.size < total.areas.size
  }
}

// The positions of a file's candidates, from the largest count down, with ties in the file's order.
pub spec fn candidates_of(total: Row, by: Axis, rows: [Row]) -> [Size] {
  claim every at in result { at < rows.size and is_candidate(total, by, rows[at]) }
  claim every at in 0..rows.size {
    if is_candidate(total, by, rows[at]) { result.has(at) }
  }

  claim is_in_order(result, rows)

  last = rows.last() else return []
  earlier = candidates_of(total, by, rows[..rows.size - 1])
  if not is_candidate(total, by, last) { return earlier }
  place = earlier.find_where(at => rows[at].count < last.count) else earlier.size
  earlier[..place] + [rows.size - 1] + earlier[place..]
}

pub spec fn is_in_order(positions: [Size], rows: [Row]) -> Bool {
  every j in 0..positions.size {
    every i in 0..j { goes_before(rows, positions[i], positions[j]) }
  }
}

pub spec fn goes_before(rows: [Row], a: Int, b: Int) -> Bool {
  rows.get(a) is some(one)
    and rows.get(b) is some(other)
    and (one.count > other.count or (one.count == other.count and a < b))
}

pub spec fn overlaps(by: Axis, one: Row, other: Row) -> Bool {
  match by {
    :age => one.age_from <= other.age_to and other.age_from <= one.age_to
    :area => any area in other.areas { one.areas.has(area) }
  }
}

// `parts`, and then each of the rows at `candidates` that overlaps none that was taken before it.
spec fn with_taken(parts: [Row], by: Axis, rows: [Row], candidates: [Size]) -> [Row] {
  claim parts.is_prefix_of(result)
  claim result.sum(row => row.count) >= parts.sum(row => row.count)
  claim every i in parts.size..result.size {
    any at in candidates { rows.get(at) == result[i] }
  }

  claim if are_apart(parts, by) { are_apart(result, by) }

  at = candidates.last() else return parts
  earlier = with_taken(parts, by, rows, candidates[..candidates.size - 1])
  row = rows.get(at) else return earlier
  if any part in earlier { overlaps(by, part, row) } { earlier } else { earlier + [row] }
}

pub spec fn are_apart(parts: [Row], by: Axis) -> Bool {
  every j in 0..parts.size {
    every i in 0..j { not overlaps(by, parts[i], parts[j]) }
  }
}

pub spec fn parts_from(total: Row, by: Axis, rows: [Row], earlier: [Row]) -> [Row] {
  with_taken(earlier, by, rows, candidates_of(total, by, rows))
}

pub spec fn parts_of(total: Row, by: Axis, other: [Row], own: [Row]) -> [Row] {
  claim are_apart(result, by) and every part in result { is_candidate(total, by, part) }

  parts_from(total, by, own, parts_from(total, by, other, []))
}

pub spec fn leaves_small_group(
  total: Row,
  by: Axis,
  other: [Row],
  own: [Row],
  threshold: Int,
) -> Bool {
  opaque

  parts = parts_of(total, by, other, own)
  parts.size >= 2
    and parts_from(total, by, other, []).size >= 1
    and is_small_group(total.count - parts.sum(row => row.count), threshold)
}

// ## Candidates

pub inline fn has_candidate(total: Row, by: Axis, row: Row) -> Bool {
  claim result == is_candidate(total, by, row)

  row.count > 0 and match by {
    :age => total.age_from <= row.age_from
      and row.age_to <= total.age_to
      and (row.age_from != total.age_from or row.age_to != total.age_to)
      and row.areas == total.areas
    :area => has_fewer_areas_for_ages(total, row) and total.has_areas_of(row)
  }
}

pub inline fn has_fewer_areas_for_ages(total: Row, row: Row) -> Bool {
  row.age_from == total.age_from
    and row.age_to == total.age_to
    and row.areas.size < total.areas.size
}

// A shortlist has each candidate's position in its turn, and may have other rows' too.
pub spec fn is_shortlist(positions: [Size], total: Row, by: Axis, rows: [Row]) -> Bool {
  is_in_order(positions, rows)
    and every at in positions { at < rows.size }
    and every at in 0..rows.size {
      if is_candidate(total, by, rows[at]) { positions.has(at) }
    }
}

pub spec fn candidates_among(positions: [Size], total: Row, by: Axis, rows: [Row]) -> [Size] {
  positions.filter(at => rows.get(at) is some(row) and is_candidate(total, by, row))
}

pub proof fn shortlist_has_candidates(positions: [Size], total: Row, by: Axis, rows: [Row]) {
  require is_shortlist(positions, total, by, rows)
  claim candidates_among(positions, total, by, rows) == candidates_of(total, by, rows)

  same_members_sorted(
    candidates_among(positions, total, by, rows),
    candidates_of(total, by, rows),
    (a, b) => goes_before(rows, a, b),
  )
}

// Tries every row. `remainder_of` has just one total, for which that's quicker than sorting a whole
// table into a CandidateIndex, as the checks do for their thousands.
fn candidates_in(rows: [Row], total: Row, by: Axis) -> List<Size> {
  claim is_shortlist(result, total, by, rows)

  var found = List<Size>()
  for at, row in rows {
    invariant found.all_distinct(i => i) and every i in found { i < at }
    invariant every i in 0..at {
      if is_candidate(total, by, rows[i]) { found.has(i) }
    }

    if has_candidate(total, by, row) { found.push(at) }
  }

  put_in_order(edit found, rows)
  found
}

pub fn put_in_order(edit positions: List<Size>, rows: [Row]) {
  proved require positions.all_distinct(at => at) and every at in positions { at < rows.size }
  claim is_in_order(positions, rows)
  claim every at: Size { positions.has(at) == (old positions).has(at) }

  positions.sort_by(at => (-rows[at].count, at))
}

// ## Taking the parts

// The parts that have been taken from a total so far. By area, `areas` has theirs. By age,
// `free_end[age]` is where the total's uncovered ages that run on from `age` end, so that most rows
// are ruled out by one comparison.
pub type Subtraction {
  pub readonly total: read Row,
  pub readonly by: Axis,
  pub readonly part_count: Size = 0,
  pub readonly people: i128 = 0,  // Two counts may add up to more than an Int.
  areas: Set<Text> = Set(),
  free_end: [u8; oldest_age + 1],
  pub readonly parts: ProofOnly<List<Row>> = proof_only([]),
}
  claim @part_count == @parts.size and @people == @parts.sum(row => row.count)
  claim if @by == :area {
    every area: Text {
      @areas.has(area) == any part in @parts { part.areas.has(area) }
    }
  }
  claim if @by == :age {
    every from in 0..=oldest_age {
      every to: Int {
        if from <= to {
          (to < @free_end[from]) == are_ages_left(@total, @parts, from, to)
        }
      }
    }
  }

spec fn are_ages_left(total: Row, parts: [Row], from: Int, to: Int) -> Bool {
  total.age_from <= from
    and to <= total.age_to
    and every part in parts { to < part.age_from or part.age_to < from }
}

pub fn Subtraction.new(total: Row, by: Axis) -> Subtraction {
  claim result.total == total and result.by == by and result.parts.is_empty()

  var free_end: [u8; oldest_age + 1] = [0; oldest_age + 1]
  free_end[total.age_from..].fill(u8(total.age_to + 1))
  Subtraction { total, by, free_end }
}

// Goes through the candidates among the rows at `shortlist`, and returns the positions of those
// that it takes.
pub fn Subtraction.take_parts(edit self, rows: [Row], shortlist: [Size]) -> List<Size> {
  spec earlier = old @parts
  proved require is_shortlist(shortlist, @total, @by, rows)
  claim @total == old @total and @by == old @by
  claim @parts == parts_from(@total, @by, rows, earlier)
  claim are_rows_at(@parts[earlier.size..], rows, result)

  proof shortlist_has_candidates(shortlist, @total, @by, rows)
  var taken = List<Size>()
  for done, at in shortlist {
    invariant @parts
      == with_taken(earlier, @by, rows, candidates_among(shortlist[..done], @total, @by, rows))
    invariant are_rows_at(@parts[earlier.size..], rows, taken)

    if @has_room_for(rows[at]) and has_candidate(@total, @by, rows[at]) {
      @add(rows[at])
      taken.push(at)
    }
  }

  taken
}

pub spec fn are_rows_at(parts: [Row], rows: [Row], positions: [Size]) -> Bool {
  parts.size == positions.size and every i, at in positions { rows.get(at) == parts[i] }
}

inline fn Subtraction.has_room_for(self, row: Row) -> Bool {
  claim if is_nested(@total, row) {
    result == not any part in @parts { overlaps(@by, part, row) }
  }

  prove if @by == :age {
    (row.age_to < @free_end[row.age_from])
      == are_ages_left(@total, @parts, row.age_from, row.age_to)
  }

  match @by {
    :age => row.age_to < @free_end[row.age_from]
    :area => not row.areas.any(area => @areas.has(area))
  }
}

fn Subtraction.add(edit self, row: Row) {
  claim @total == old @total and @by == old @by and @parts == old @parts + [row]

  match @by {
    :age => for edit end in @free_end[..=row.age_to] { end = min(end, u8(row.age_from)) }
    :area => @areas.extend(row.areas)
  }

  @part_count += 1
  @people += row.count
  @parts = proof_only(@parts + [row])
}

// ## The whole of a remainder

// Whom a total's parts don't cover. `ages` has the first and the last age of each run.
pub data Left { areas: List<Text>, ages: List<(Int, Int)> }

pub spec fn is_left_by(left: Left, total: Row, by: Axis, parts: [Row]) -> Bool {
  match by {
    :age => left.areas == total.areas and are_longest_runs(left.ages) and every age: Int {
      is_in_run(left.ages, age) == are_ages_left(total, parts, age, age)
    }
    :area => left.ages.size == 1
      and left.ages[0].0 == total.age_from
      and left.ages[0].1 == total.age_to
      and left.areas == total.areas.filter(area => every part in parts { not part.areas.has(area) })
  }
}

spec fn is_in_run(runs: [(Int, Int)], age: Int) -> Bool {
  any run in runs { run.0 <= age <= run.1 }
}

// Youngest first, with a gap between each two.
spec fn are_longest_runs(runs: [(Int, Int)]) -> Bool {
  every i, run in runs { run.0 <= run.1 and (i == 0 or runs[i - 1].1 + 1 < run.0) }
}

// The parts are positions in each file, in the order that they were taken.
pub data Remainder { other_parts: List<Size>, own_parts: List<Size>, left: Left }

pub fn remainder_of(total: Row, by: Axis, other: [Row], own: [Row]) -> Remainder {
  spec parts = parts_of(total, by, other, own)
  spec from_other = parts_from(total, by, other, []).size
  claim are_rows_at(parts[..from_other], other, result.other_parts)
  claim are_rows_at(parts[from_other..], own, result.own_parts)
  claim is_left_by(result.left, total, by, parts)

  var subtraction = Subtraction(total, by)
  other_parts = subtraction.take_parts(other, candidates_in(other, total, by))
  own_parts = subtraction.take_parts(own, candidates_in(own, total, by))
  Remainder { other_parts, own_parts, left: subtraction.left() }
}

fn Subtraction.left(self) -> Left {
  claim is_left_by(result, @total, @by, @parts)

  match @by {
    :age => Left { areas: @total.areas, ages: @ages_left() }
    :area => Left {
      areas: @total.areas.filter(area => not @areas.has(area)),
      ages: [(@total.age_from, @total.age_to)],
    }
  }
}

fn Subtraction.ages_left(self) -> List<(Int, Int)> {
  proved require @by == :age
  claim are_longest_runs(result)
  claim every age: Int {
    is_in_run(result, age) == are_ages_left(@total, @parts, age, age)
  }

  var runs = List<(Int, Int)>(), age: Int = @total.age_from
  while age <= @total.age_to {
    // The runs so far have just the younger ages that are left.
    invariant every younger: Int {
      is_in_run(runs, younger)
        == (younger < age and are_ages_left(@total, @parts, younger, younger))
    }

    end = Int(@free_end[age])
    prove every older in age..end { are_ages_left(@total, @parts, age, older) }
    if age < end { runs.push((age, end - 1)) }
    age = max(age, end) + 1
  }

  runs
}
