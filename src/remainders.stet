// What's left of one total when its parts are taken from it. The rows come from two files, which
// are gone through in turn. For a file alone, the second is empty.
import ./rows { Row, Threshold, is_nested, is_small_group, oldest_age }

// The two ways in which a total is checked.
pub type Axis = age | area

// ## What the spec says

pub spec fn is_candidate(total: Row, by: Axis, row: Row) -> Bool {
  has_same_ages = row.age_from == total.age_from and row.age_to == total.age_to
  row.count > 0 and is_nested(total, row) and match by {
    :age => row.areas == total.areas and not has_same_ages
    :area => has_same_ages and row.areas != total.areas
  }
}

// The positions of a file's candidates, from the largest count down, with ties in the file's order.
pub spec fn candidates_of(total: Row, by: Axis, rows: [Row]) -> [Size] {
  claim every at in result { at < rows.size and is_candidate(total, by, rows[at]) }
  claim every at in 0..rows.size {
    if is_candidate(total, by, rows[at]) { result.has(at) }
  }

  claim result.strictly_sorted((a, b) => goes_before(rows, a, b))

  last = rows.last() else return []
  earlier = candidates_of(total, by, rows[..rows.size - 1])
  if not is_candidate(total, by, last) { return earlier }
  place = earlier.find_where(at => rows[at].count < last.count) else earlier.size
  earlier[..place] + [rows.size - 1] + earlier[place..]
}

pub spec fn goes_before(rows: [Row], a: Int, b: Int) -> Bool {
  rows.get(a) is some(one)
    and rows.get(b) is some(other)
    and (one.count > other.count or (one.count == other.count and a < b))
}

pub spec fn overlaps(by: Axis, one: Row, other: Row) -> Bool {
  match by {
    :age => one.age_from <= other.age_to and other.age_from <= one.age_to
    :area => any area in other.areas { one.areas.has(area) }
  }
}

// `parts`, and then each of the candidates that overlaps none that was taken before it.
pub spec fn with_taken(parts: [Row], by: Axis, candidates: [Row]) -> [Row] {
  last = candidates.last() else return parts
  earlier = with_taken(parts, by, candidates[..candidates.size - 1])
  if any part in earlier { overlaps(by, part, last) } { earlier } else { earlier + [last] }
}

pub spec fn rows_at(rows: [Row], positions: [Size]) -> [Row] {
  positions.filter_map(at => rows.get(at))
}

pub spec fn parts_of(total: Row, by: Axis, first: [Row], second: [Row]) -> [Row] {
  from_first = with_taken([], by, rows_at(first, candidates_of(total, by, first)))
  with_taken(from_first, by, rows_at(second, candidates_of(total, by, second)))
}

pub spec fn leaves_small_group(
  total: Row,
  by: Axis,
  first: [Row],
  second: [Row],
  threshold: Int,
) -> Bool {
  parts = parts_of(total, by, first, second)
  parts.size >= 2
    and parts_of(total, by, first, []).size >= 1
    and is_small_group(total.count - parts.sum(row => row.count), threshold)
}

// ## Candidates

pub fn has_candidate(total: Row, by: Axis, row: Row) -> Bool {
  claim result == is_candidate(total, by, row)

  has_same_ages = row.age_from == total.age_from and row.age_to == total.age_to
  row.count > 0 and match by {
    :age => total.age_from <= row.age_from
      and row.age_to <= total.age_to
      and not has_same_ages
      and row.areas == total.areas
    :area => has_same_ages and row.areas != total.areas and total.has_areas_of(row)
  }
}

// Tries every row.
pub fn candidates_in(rows: [Row], total: Row, by: Axis) -> List<Size> {
  claim result == candidates_of(total, by, rows)

  var found = List<Size>()
  for at, row in rows {
    if has_candidate(total, by, row) { found.push(at) }
  }

  put_in_order(edit found, rows)
  found
}

pub fn put_in_order(edit positions: List<Size>, rows: [Row]) {
  positions.sort_by(at => (-rows[at].count, at))
}

// ## Taking the parts

// The parts that have been taken from a total so far. Only the ages or only the areas are marked.
pub type Subtraction {
  pub readonly by: Axis,
  pub readonly part_count: Size = 0,
  pub readonly people: i128 = 0,  // Two counts may add up to more than an Int.
  has_age: [Bool; oldest_age + 1] = [false; oldest_age + 1],
  areas: Set<Text> = Set(),
}

pub fn Subtraction.new(by: Axis) -> Subtraction { Subtraction { by } }

// Goes through the rows at `candidates`, and returns the positions of those that it takes.
pub fn Subtraction.take_parts(edit self, rows: [Row], candidates: [Size]) -> List<Size> {
  var taken = List<Size>()
  for at in candidates {
    if @overlaps(rows[at]) { continue }
    @add(rows[at])
    taken.push(at)
  }

  taken
}

fn Subtraction.overlaps(self, row: Row) -> Bool {
  match @by {
    :age => @has_age[row.age_from..=row.age_to].has(true)
    :area => row.areas.any(area => @areas.has(area))
  }
}

fn Subtraction.add(edit self, row: Row) {
  match @by {
    :age => @has_age[row.age_from..=row.age_to].fill(true)
    :area => @areas.extend(row.areas)
  }

  @part_count += 1
  @people += row.count
}

pub fn Subtraction.leaves_few(self, total: Row, threshold: Threshold) -> Bool {
  @part_count >= 2 and 0 < total.count - @people < threshold
}

// Whom a total's parts don't cover. `ages` has the first and the last age of each run.
pub data Left { areas: List<Text>, ages: List<(Int, Int)> }

pub fn Subtraction.left_of(self, total: Row) -> Left {
  match @by {
    :age => Left { areas: total.areas, ages: @ages_left_of(total) }
    :area => Left {
      areas: total.areas.filter(area => not @areas.has(area)),
      ages: [(total.age_from, total.age_to)],
    }
  }
}

fn Subtraction.ages_left_of(self, total: Row) -> List<(Int, Int)> {
  var runs = List<(Int, Int)>()
  for age in total.age_from..total.age_to + 1 {
    if @has_age[age] { continue }
    if runs.last() is some((from, to)) and to == age - 1 {
      runs[runs.size - 1] = (from, age)
    } else {
      runs.push((age, age))
    }
  }

  runs
}
