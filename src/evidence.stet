// The findings, as a reviewer is shown them.
import json { Json }
import ./findings { Finding, Place }
import ./remainders { Axis, Left, Remainder, is_left_by, parts_from, parts_of, remainder_of }
import ./rows { Row }
import ./screening { row_in, rows_in }
import ./state { Review }

// A row can have a whole file's worth of areas, so a page also ends once its findings take up this
// much. A remainder can have thousands of parts with short codes, so each counts for about as much
// more as the rest of its row takes up.
const max_page_bytes = 2 << 20
const bytes_per_part = 100

pub data RowView {
  file: Text,
  line: Int,
  areas: List<Text>,
  age_from: Int,
  age_to: Int,
  count: Int,
}

// `people` is the size of the group that's exposed.
pub data SmallCount { people: Int, row: RowView }
pub data SmallDifference { people: Int, outer: RowView, inner: RowView }
pub data SmallRemainder { people: Int, by: Axis, total: RowView, parts: List<RowView>, left: Left }

pub type FindingView =
  | small_count(SmallCount)
  | small_difference(SmallDifference)
  | small_remainder(SmallRemainder)

pub FindingView is Json { tag = :member("kind") }

// The view has the finding's own rows, and the size of the group that they expose.
spec fn shows(view: FindingView, review: Review, finding: Finding) -> Bool {
  match (view, finding) {
    (:small_count(small), :small_count(at)) =>
      shows_row(small.row, review, Place { table: 0, at }) and small.people == small.row.count
    (:small_difference(pair), :small_difference(outer, inner)) => shows_row(
      pair.outer, review, outer,
    )
      and shows_row(pair.inner, review, inner)
      and pair.people == pair.outer.count - pair.inner.count
    (:small_remainder(remainder), :small_remainder(total, by, other)) =>
      shows_remainder(remainder, review, total, by, other)
    else => false
  }
}

spec fn shows_remainder(
  view: SmallRemainder,
  review: Review,
  place: Place,
  by: Axis,
  other: Size,
) -> Bool {
  others = rows_in(review.screening.rows.value, review.screening.releases, other) else return false
  own = rows_in(review.screening.rows.value, review.screening.releases, place.table)
    else return false
  total = own.get(place.at) else return false
  parts = parts_of(total, by, others, own)
  from_other = parts_from(total, by, others, []).size
  view.by == by
    and is_view_of(view.total, review, place.table, total)
    and view.parts.size == parts.size
    and every i, part in view.parts {
      is_view_of(part, review, if i < from_other { other } else { place.table }, parts[i])
    }
    and view.people == total.count - parts.sum(row => row.count)
    and is_left_by(view.left, total, by, parts)
}

// Whatever the rule is for choosing parts, a reviewer can redo the subtraction from what's shown.
spec fn is_real(view: SmallRemainder, threshold: Int) -> Bool {
  view.people == view.total.count - view.parts.sum(part => part.count)
    and 0 < view.people < threshold
    and view.parts.size >= 2
    and every part in view.parts { is_inside(part, view.total) }
    and every j in 0..view.parts.size {
      every i in 0..j { not share_people(view.parts[i], view.parts[j]) }
    }
}

spec fn is_inside(part: RowView, total: RowView) -> Bool {
  total.age_from <= part.age_from
    and part.age_to <= total.age_to
    and every area in part.areas { total.areas.has(area) }
}

spec fn share_people(one: RowView, other: RowView) -> Bool {
  one.age_from <= other.age_to
    and other.age_from <= one.age_to
    and any area in other.areas { one.areas.has(area) }
}

proof fn remainder_is_real(
  view: SmallRemainder,
  review: Review,
  place: Place,
  by: Axis,
  other: Size,
) {
  require shows_remainder(view, review, place, by, other)
  require review.screening.findings.all.has(:small_remainder(place, by, other))
  claim is_real(view, review.screening.threshold)
}

spec fn shows_row(view: RowView, review: Review, place: Place) -> Bool {
  row_in(review.screening.rows.value, review.screening.releases, place) is some(row)
    and is_view_of(view, review, place.table, row)
}

spec fn is_view_of(view: RowView, review: Review, table: Int, row: Row) -> Bool {
  review.table_ids.get(table) == view.file
    and view.line == row.line
    and view.areas == row.areas
    and view.age_from == row.age_from
    and view.age_to == row.age_to
    and view.count == row.count
}

// Returns the review's page of findings, and where the next page starts if there is one.
pub fn page_of(review: Review) -> (List<FindingView>, Int?) {
  spec all = review.screening.findings.all
  spec from = review.screening.findings.skip

  // Going from page to page shows each finding in turn, and stops only after the last.
  claim every at, view in result.0 { from + at < all.size and shows(view, review, all[from + at]) }
  claim (result.1 is not none) == (from + result.0.size < all.size)
  claim if result.1 is some(start) { start == from + result.0.size }
  claim if from < all.size and review.screening.findings.limit > 0 { result.0.size > 0 }

  // Every remainder that's shown is real.
  claim every view in result.0 {
    if view is :small_remainder(remainder) { is_real(remainder, review.screening.threshold) }
  }

  found = review.screening.findings
  var views = List<FindingView>(), shown_bytes = 0
  for done, finding in found.page {
    invariant views.size == done and (done > 0 or shown_bytes == 0)

    if shown_bytes >= max_page_bytes { break }
    view = finding_view(review, finding)
    shown_bytes += view.page_bytes()
    views.push(view)
  }

  next = found.skip + views.size
  (views, if next < found.total { next } else { none })
}

fn finding_view(review: Review, finding: Finding) -> FindingView {
  proved require review.screening.findings.all.has(finding)
  claim shows(result, review, finding)
  claim if result is :small_remainder(remainder) { is_real(remainder, review.screening.threshold) }

  match finding {
    :small_count(at) => {
      row = row_view(review, Place { table: 0, at })
      :small_count(SmallCount { people: row.count, row })
    }
    :small_difference(outer_place, inner_place) => {
      (outer, inner) = (row_view(review, outer_place), row_view(review, inner_place))
      :small_difference(SmallDifference { people: outer.count - inner.count, outer, inner })
    }
    :small_remainder(total, by, other) => {
      remainder = remainder_view(review, total, by, other)
      proof remainder_is_real(remainder, review, total, by, other)
      :small_remainder(remainder)
    }
  }
}

fn remainder_view(review: Review, place: Place, by: Axis, other: Size) -> SmallRemainder {
  claim shows_remainder(result, review, place, by, other)

  screening = review.screening
  Remainder { other_parts, own_parts, left } =
    remainder_of(screening.row(place), by, screening.table(other), screening.table(place.table))
  parts = other_parts.map(at => row_view(review, Place { table: other, at }))
    + own_parts.map(at => row_view(review, Place { table: place.table, at }))
  total = row_view(review, place)
  SmallRemainder { people: total.count - parts.sum(part => part.count), by, total, parts, left }
}

fn row_view(review: Review, place: Place) -> RowView {
  claim shows_row(result, review, place)

  Row { line, areas, age_from, age_to, count } = review.screening.row(place)
  RowView { file: review.table_ids[place.table], line, areas, age_from, age_to, count }
}

// How much of a page it takes up: its areas' codes, and `bytes_per_part` for each part.
fn FindingView.page_bytes(self) -> Int {
  match self {
    :small_count(small) => small.row.area_bytes()
    :small_difference(pair) => pair.outer.area_bytes() + pair.inner.area_bytes()
    :small_remainder(remainder) => remainder.total.area_bytes()
      + remainder.parts.sum(part => part.area_bytes() + bytes_per_part)
      + remainder.left.areas.sum(area => area.size)
  }
}

fn RowView.area_bytes(self) -> Int { @areas.sum(area => area.size) }
