// Checks a stored file against the releases, for a reviewer. That can take seconds, so it's done in
// a read of the store and never in a change.
part of state

// ## The releases

// The rows of each release, in the order of their numbers.
spec fn State.history(self) -> [Table] { @releases.entries().map(entry => entry.1.rows) }

// The id of the file behind each of those.
spec fn State.history_ids(self) -> [Text] { @releases.entries().map(entry => entry.1.file_id) }

fn tables_of(releases: [Release]) -> List<Table> { releases.map(release => release.rows) }

fn State.released_tables(self) -> List<Table> {
  claim result == @history()
  claim every number: Int {
    if @releases.row(number) is some(release) { result.has(release.rows) }
  }

  tables_of(@releases.all().values())
}

// ## Reviews

// A file and its evidence. `table_ids` has the id of the file behind each table that a finding's
// places can name.
pub type Review {
  pub readonly id: Text,
  pub readonly file: File,
  pub readonly screening: Screening,
  pub readonly table_ids: List<Text>,
}
  claim @file.has_rows(@screening.rows)
  claim @table_ids.size == @screening.releases.size + 1 and @table_ids[0] == @id

// Checks the file against those of `releases` that `screening` hasn't covered yet.
fn review_against(releases: [Release], id: Str, file: File, take screening: Screening) -> Review {
  proved require file.has_rows(screening.rows)

  screening.catch_up(tables_of(releases))
  Review { id, file, screening, table_ids: [Text(id)] + releases.map(release => release.file_id) }
}

// Runs the checks afresh: as things stand if the file is waiting, and otherwise as they stood when
// it was decided. `skip` and `limit` choose the page of findings to keep.
pub fn State.review(self, by: Reviewer, id: Str, skip: Size = 0, limit: Size = 0) -> Review {
  claim succeeds == (@files.row(id) is some(file) and file.owner != by.caller.id)
  claim if succeeds {
    result.id == id and @files.row(id) == result.file and result.file.owner != by.caller.id
  }

  // A waiting file's evidence is what `State.release` would judge it by now.
  claim if succeeds and result.file.decision is none {
    result.screening.threshold == @threshold
      and result.screening.checks == :with_remainders
      and result.screening.releases == @history()
  }

  claim if succeeds and result.file.decision is some(decision) {
    result.screening.threshold == decision.threshold
      and result.screening.checks == decision.checks
      and result.screening.releases == @history()[..min(decision.earlier_releases, @history().size)]
  }

  claim if succeeds { result.table_ids[1..].is_prefix_of(@history_ids()) }
  claim if succeeds {
    result.screening.findings.skip == skip and result.screening.findings.limit == limit
  }

  file = @file_to_review(by.caller.id, id)
  rows = count_table.try_parse(file.text.value) else panic("a file is read before it's saved")
  releases = @releases.all().values()
  earlier = releases.first_items(file.decision?.earlier_releases else releases.size)

  threshold = file.decision?.threshold else @threshold
  checks = file.decision?.checks else :with_remainders
  review_against(earlier, id, file, Screening(Frozen.of(rows), threshold, skip, limit, checks))
}

// Checks a waiting file against the releases that have been saved since `review` was made.
pub fn State.caught_up(self, review: Review) -> Review {
  claim result.id == review.id and result.file == review.file
  claim result.screening.threshold == review.screening.threshold
    and result.screening.checks == review.screening.checks
  claim if @files.row(review.id)?.status() == :waiting {
    result.screening.releases == @history() and result.table_ids[1..] == @history_ids()
  }

  if @files.get(review.id)?.status() != :waiting { return review }
  review_against(@releases.all().values(), review.id, review.file, review.screening)
}
