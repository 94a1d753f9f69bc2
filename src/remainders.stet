// What's left of one total when its parts are taken from it. They come from another file, `other`,
// and then from the total's `own`. To check a file alone, pass it as both.
import ./rows { Row, Threshold, is_nested, is_small_group, oldest_age }

// The two ways in which a total is checked.
pub type Axis = age | area

// ## What the spec says

pub spec fn is_candidate(total: Row, by: Axis, row: Row) -> Bool {
  has_same_ages = row.age_from == total.age_from and row.age_to == total.age_to
  row.count > 0 and is_nested(total, row) and match by {
    :age => row.areas == total.areas and not has_same_ages
    :area => has_same_ages and row.areas.size < total.areas.size
  }
}

// The positions of a file's candidates, from the largest count down, with ties in the file's order.
pub spec fn candidates_of(total: Row, by: Axis, rows: [Row]) -> [Size] {
  claim every at in result { at < rows.size and is_candidate(total, by, rows[at]) }
  claim every at in 0..rows.size {
    if is_candidate(total, by, rows[at]) { result.has(at) }
  }

  claim result.strictly_sorted((a, b) => goes_before(rows, a, b))

  last = rows.last() else return []
  earlier = candidates_of(total, by, rows[..rows.size - 1])
  if not is_candidate(total, by, last) { return earlier }
  place = earlier.find_where(at => rows[at].count < last.count) else earlier.size
  earlier[..place] + [rows.size - 1] + earlier[place..]
}

pub spec fn goes_before(rows: [Row], a: Int, b: Int) -> Bool {
  rows.get(a) is some(one)
    and rows.get(b) is some(other)
    and (one.count > other.count or (one.count == other.count and a < b))
}

pub spec fn overlaps(by: Axis, one: Row, other: Row) -> Bool {
  match by {
    :age => one.age_from <= other.age_to and other.age_from <= one.age_to
    :area => any area in other.areas { one.areas.has(area) }
  }
}

// `parts`, and then each of the candidates that overlaps none that was taken before it.
pub spec fn with_taken(parts: [Row], by: Axis, candidates: [Row]) -> [Row] {
  last = candidates.last() else return parts
  earlier = with_taken(parts, by, candidates[..candidates.size - 1])
  if any part in earlier { overlaps(by, part, last) } { earlier } else { earlier + [last] }
}

pub spec fn rows_at(rows: [Row], positions: [Size]) -> [Row] {
  positions.filter_map(at => rows.get(at))
}

pub spec fn parts_from(total: Row, by: Axis, rows: [Row], earlier: [Row]) -> [Row] {
  with_taken(earlier, by, rows_at(rows, candidates_of(total, by, rows)))
}

pub spec fn parts_of(total: Row, by: Axis, other: [Row], own: [Row]) -> [Row] {
  parts_from(total, by, own, parts_from(total, by, other, []))
}

pub spec fn leaves_small_group(
  total: Row,
  by: Axis,
  other: [Row],
  own: [Row],
  threshold: Int,
) -> Bool {
  parts = parts_of(total, by, other, own)
  parts.size >= 2
    and parts_from(total, by, other, []).size >= 1
    and is_small_group(total.count - parts.sum(row => row.count), threshold)
}

// ## Candidates

pub inline fn has_candidate(total: Row, by: Axis, row: Row) -> Bool {
  claim result == is_candidate(total, by, row)

  row.count > 0 and match by {
    :age => total.age_from <= row.age_from
      and row.age_to <= total.age_to
      and (row.age_from != total.age_from or row.age_to != total.age_to)
      and row.areas == total.areas
    :area => has_fewer_areas_for_ages(total, row) and total.has_areas_of(row)
  }
}

pub inline fn has_fewer_areas_for_ages(total: Row, row: Row) -> Bool {
  row.age_from == total.age_from
    and row.age_to == total.age_to
    and row.areas.size < total.areas.size
}

// Tries every row.
fn candidates_in(rows: [Row], total: Row, by: Axis) -> List<Size> {
  var found = List<Size>()
  for at, row in rows {
    if has_candidate(total, by, row) { found.push(at) }
  }

  put_in_order(edit found, rows)
  found
}

pub fn put_in_order(edit positions: List<Size>, rows: [Row]) {
  positions.sort_by(at => (-rows[at].count, at))
}

// ## Taking the parts

// The parts that have been taken from a total so far. By area, `areas` has theirs. By age,
// `free_end[age]` is where the total's uncovered ages that run on from `age` end, so that most rows
// are ruled out by one comparison.
pub type Subtraction {
  pub readonly total: read Row,
  pub readonly by: Axis,
  pub readonly part_count: Size = 0,
  pub readonly people: i128 = 0,  // Two counts may add up to more than an Int.
  areas: Set<Text> = Set(),
  free_end: [u8; oldest_age + 1],
}

pub fn Subtraction.new(total: Row, by: Axis) -> Subtraction {
  var free_end: [u8; oldest_age + 1] = [0; oldest_age + 1]
  free_end[total.age_from..].fill(u8(total.age_to + 1))
  Subtraction { total, by, free_end }
}

// Goes through the candidates among the rows at `shortlist`, and returns the positions of those
// that it takes.
pub fn Subtraction.take_parts(edit self, rows: [Row], shortlist: [Size]) -> List<Size> {
  var taken = List<Size>()
  for at in shortlist {
    if @has_room_for(rows[at]) and has_candidate(@total, @by, rows[at]) {
      @add(rows[at])
      taken.push(at)
    }
  }

  taken
}

inline fn Subtraction.has_room_for(self, row: Row) -> Bool {
  match @by {
    :age => row.age_to < @free_end[row.age_from]
    :area => not row.areas.any(area => @areas.has(area))
  }
}

fn Subtraction.add(edit self, row: Row) {
  match @by {
    :age => for edit end in @free_end[..=row.age_to] { end = min(end, u8(row.age_from)) }
    :area => @areas.extend(row.areas)
  }

  @part_count += 1
  @people += row.count
}

pub fn Subtraction.leaves_few(self, threshold: Threshold) -> Bool {
  @part_count >= 2 and 0 < @total.count - @people < threshold
}

// ## The whole of a remainder

// Whom a total's parts don't cover. `ages` has the first and the last age of each run.
pub data Left { areas: List<Text>, ages: List<(Int, Int)> }

// The parts are positions in each file, in the order that they were taken.
pub data Remainder { other_parts: List<Size>, own_parts: List<Size>, left: Left }

pub fn remainder_of(total: Row, by: Axis, other: [Row], own: [Row]) -> Remainder {
  var subtraction = Subtraction(total, by)
  other_parts = subtraction.take_parts(other, candidates_in(other, total, by))
  own_parts = subtraction.take_parts(own, candidates_in(own, total, by))
  Remainder { other_parts, own_parts, left: subtraction.left() }
}

fn Subtraction.left(self) -> Left {
  match @by {
    :age => Left { areas: @total.areas, ages: @ages_left() }
    :area => Left {
      areas: @total.areas.filter(area => not @areas.has(area)),
      ages: [(@total.age_from, @total.age_to)],
    }
  }
}

fn Subtraction.ages_left(self) -> List<(Int, Int)> {
  var runs = List<(Int, Int)>(), age: Int = @total.age_from
  while age <= @total.age_to {
    end = Int(@free_end[age])
    if age < end { runs.push((age, end - 1)) }
    age = max(age, end) + 1
  }

  runs
}
