// A row of a count table, and how one row or a pair exposes a small group. remainders.stet has the
// third way, by a total and its parts.

// As in a census, the last age stands for everyone who is that old or older.
pub const oldest_age = 120

pub type Age = Int where 0 <= it <= oldest_age
pub type Count = Int where it >= 0

// The size of the smallest group that may be shown. Under 2, nothing would ever be flagged.
pub type Threshold = Int where it >= 2

// How many people live in any of the areas and are from `age_from` to `age_to` years old, both
// included. The areas' codes are in order, so that two rows can be compared in one pass.
// `line` is where the row is in its file.
pub data Row { line: Size, areas: List<Text>, age_from: Age, age_to: Age, count: Count }
  where areas.size > 0
    and age_from <= age_to
    and every i in 1..areas.size { areas[i - 1] < areas[i] }

pub proof fn areas_are_distinct(row: Row) { claim row.areas.all_distinct(area => area) }

// ## What the spec says

pub spec fn is_small_group(people: Int, threshold: Int) -> Bool { 0 < people < threshold }

pub spec fn is_nested(outer: Row, inner: Row) -> Bool {
  outer.age_from <= inner.age_from
    and inner.age_to <= outer.age_to
    and every area in inner.areas { outer.areas.has(area) }
}

pub spec fn is_revealing(outer: Row, inner: Row, threshold: Int) -> Bool {
  is_nested(outer, inner) and is_small_group(outer.count - inner.count, threshold)
}

// How many of `rows` reveal a small group when `inner` is taken from them.
pub spec fn outer_count(rows: [Row], inner: Row, threshold: Int) -> Int {
  rows.count(outer => is_revealing(outer, inner, threshold))
}

// How many of `rows` reveal a small group when they're taken from `outer`.
pub spec fn inner_count(rows: [Row], outer: Row, threshold: Int) -> Int {
  rows.count(inner => is_revealing(outer, inner, threshold))
}

spec fn counts_person(row: Row, area: Text, age: Int) -> Bool {
  row.areas.has(area) and row.age_from <= age <= row.age_to
}

// Nesting means what someone who subtracts needs it to: everyone in one row is also in the other.
pub proof fn nesting_is_about_people(outer: Row, inner: Row) {
  claim is_nested(outer, inner) == every area: Text {
    every age: Int {
      if counts_person(inner, area, age) { counts_person(outer, area, age) }
    }
  }

  prove counts_person(inner, inner.areas[0], inner.age_to)
  prove every area in inner.areas { counts_person(inner, area, inner.age_from) }
}

// ## The checks

pub fn Row.is_small(self, threshold: Threshold) -> Bool {
  claim result == is_small_group(@count, threshold)

  @count != 0 and @count < threshold
}

// Returns whether taking `inner` away from this row leaves a small group.
pub fn Row.reveals_with(self, inner: Row, threshold: Threshold) -> Bool {
  claim result == is_revealing(self, inner, threshold)

  @count > inner.count
    and @count - inner.count < threshold
    and @age_from <= inner.age_from
    and inner.age_to <= @age_to
    and @has_areas_of(inner)
}

pub fn Row.has_areas_of(self, inner: Row) -> Bool {
  claim result == every area in inner.areas { @areas.has(area) }

  var at = 0
  for done, area in inner.areas {
    // Both lists are in order, so no area that has been passed can be needed again.
    invariant every i in 0..at { done > 0 and @areas[i] <= inner.areas[done - 1] }

    if @areas.get(at) != area {
      at += @areas[at..].partition_point(own => own < area)
      if @areas.get(at) != area { return false }
    }

    at += 1
  }

  true
}
