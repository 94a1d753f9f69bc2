// The findings, as a reviewer is shown them.
import json { Json }
import ./findings { Finding, Place }
import ./rows { Row }
import ./state { Review }

// A row can have a whole file's worth of areas, so a page also ends once it shows this much of
// them.
const max_area_bytes = 2 << 20

pub data RowView {
  file: Text,
  line: Int,
  areas: List<Text>,
  age_from: Int,
  age_to: Int,
  count: Int,
}

// `people` is the size of the group that's exposed.
pub data SmallCount { people: Int, row: RowView }
pub data SmallDifference { people: Int, outer: RowView, inner: RowView }

pub type FindingView = small_count(SmallCount) | small_difference(SmallDifference)
pub FindingView is Json { tag = :member("kind") }

// Returns the review's page of findings, and where the next page starts if there is one.
pub fn page_of(review: Review) -> (List<FindingView>, Int?) {
  found = review.screening.findings
  var views = List<FindingView>(), shown_bytes = 0
  for finding in found.page {
    if shown_bytes >= max_area_bytes { break }
    view = finding_view(review, finding)
    shown_bytes += view.area_bytes()
    views.push(view)
  }

  next = found.skip + views.size
  (views, if next < found.total { next } else { none })
}

fn finding_view(review: Review, finding: Finding) -> FindingView {
  match finding {
    :small_count(at) => {
      row = row_view(review, Place { table: 0, at })
      :small_count(SmallCount { people: row.count, row })
    }
    :small_difference(outer_place, inner_place) => {
      (outer, inner) = (row_view(review, outer_place), row_view(review, inner_place))
      :small_difference(SmallDifference { people: outer.count - inner.count, outer, inner })
    }
  }
}

fn row_view(review: Review, place: Place) -> RowView {
  Row { line, areas, age_from, age_to, count } = review.screening.row(place)
  RowView { file: review.table_ids[place.table], line, areas, age_from, age_to, count }
}

fn FindingView.area_bytes(self) -> Int {
  match self {
    :small_count(small) => small.row.area_bytes()
    :small_difference(pair) => pair.outer.area_bytes() + pair.inner.area_bytes()
  }
}

fn RowView.area_bytes(self) -> Int { @areas.sum(area => area.size) }
