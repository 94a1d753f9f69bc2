// Who may see what. These are the only functions that hand out a file's text or its evidence.
part of state

// ## Researchers

// Whether two states agree on all that a researcher may know of the file with this id. They may
// differ in any way in other people's files, in the releases, in what the checks have found, and in
// the text of a file that's still in quarantine, but for which of the researcher's own earlier
// uploads it's a copy of.
pub spec fn State.is_alike_for(self, other: State, by: Researcher, id: Text) -> Bool {
  match (@files.row(id), other.files.row(id)) {
    (some(file), some(twin)) if file.owner == by.caller.id => twin.owner == file.owner
      and twin.name == file.name
      and twin.uploaded_at == file.uploaded_at
      and (file.status() != :released or twin.text == file.text)
      and twin.status() == file.status()
      and twin.decision?.decided_at == file.decision?.decided_at
      and twin.decision?.reason == file.decision?.reason
      and @has_same_own_copies(other, by, id)
    (file, twin) => file?.owner != by.caller.id and twin?.owner != by.caller.id
  }
}

spec fn State.has_same_own_copies(self, other: State, by: Researcher, id: Text) -> Bool {
  every copy_id: Text {
    is_copy = @is_earlier_copy(copy_id, id, by.caller.id)
    is_copy == other.is_earlier_copy(copy_id, id, by.caller.id)
      and if is_copy {
        @files.row(copy_id)?.name == other.files.row(copy_id)?.name
          and @files.row(copy_id)?.status() == other.files.row(copy_id)?.status()
      }
  }
}

// Someone else's file gets 404, as if it didn't exist.
pub fn State.own_file(self, by: Researcher, id: Str) -> File {
  claim succeeds == (@files.row(id)?.owner == by.caller.id)
  claim if succeeds { @files.row(id) == result }

  if @files.get(id) is some(file) and file.owner == by.caller.id { return file }
  fail error.not_found()
}

// Newest first.
pub fn State.own_files(self, by: Researcher, paging: Paging) -> store.Page<(Text, File)> {
  claim every (id, file) in result.items { @files.row(id) == file and file.owner == by.caller.id }

  @files
    .all_with_key(it => it.owner, by.caller.id)
    .reversed()
    .page(paging.from, paging.limit, (id, file) => (id, file))
}

// This is how a file leaves.
pub fn State.text_to_take_out(self, by: Researcher, id: Str) -> Frozen<Text> {
  claim succeeds
    == (@files.row(id) is some(file)
      and file.owner == by.caller.id
      and file.decision?.verdict is :released(_))
  claim if succeeds { @files.row(id)?.text == result }

  file = @own_file(by, id)
  if file.status() != :released {
    fail error.conflict("the file is {file.status()}", code: "not_released")
  }

  file.text
}

// ## Reviewers

fn State.file_to_review(self, reviewer_id: Str, id: Str) -> File {
  claim succeeds == (@files.row(id) is some(file) and file.owner != reviewer_id)
  claim if succeeds { @files.row(id) == result }

  file = error.found(@files.get(id))
  if file.owner == reviewer_id {
    fail error.forbidden("nobody reviews their own file", code: "own_file")
  }

  file
}

// Oldest first.
pub fn State.files_to_review(
  self,
  by: Reviewer,
  status: Status,
  paging: Paging,
) -> store.Page<(Text, File)> {
  @files.all_with_key(it => it.status, status.name).page(paging.from, paging.limit, (id, file) => {
    if file.owner == by.caller.id { none } else { (id, file) }
  })
}

pub fn State.text_to_review(self, by: Reviewer, id: Str) -> Frozen<Text> {
  claim if succeeds {
    @files.row(id) is some(file) and file.owner != by.caller.id and result == file.text
  }

  @file_to_review(by.caller.id, id).text
}

// A file and its evidence. `table_ids` has the id of the file behind each table that a finding's
// places can name.
pub type Review {
  pub readonly id: Text,
  pub readonly file: File,
  pub readonly screening: Screening,
  pub readonly table_ids: List<Text>,
}
  claim @file.has_rows(@screening.rows)
  claim @table_ids.size == @screening.releases.size + 1 and @table_ids[0] == @id

// Runs the checks afresh: as things stand if the file is waiting, and otherwise as they stood when
// it was decided. `skip` and `limit` choose the page of findings to keep.
pub fn State.review(self, by: Reviewer, id: Str, skip: Size = 0, limit: Size = 0) -> Review {
  claim succeeds == (@files.row(id) is some(file) and file.owner != by.caller.id)
  claim if succeeds {
    result.id == id and @files.row(id) == result.file and result.file.owner != by.caller.id
  }

  // A waiting file's evidence is what `State.release` would judge it by now.
  claim if succeeds and result.file.decision is none {
    result.screening.threshold == @threshold
      and result.screening.checks == :with_remainders
      and result.screening.releases == @history()
  }

  claim if succeeds and result.file.decision is some(decision) {
    result.screening.threshold == decision.threshold
      and result.screening.checks == decision.checks
      and result.screening.releases == @history()[..min(decision.earlier_releases, @history().size)]
  }

  claim if succeeds { result.table_ids[1..].is_prefix_of(@history_ids()) }
  claim if succeeds {
    result.screening.findings.skip == skip and result.screening.findings.limit == limit
  }

  file = @file_to_review(by.caller.id, id)
  rows = count_table.try_parse(file.text.value) else panic("a file is read before it's saved")
  releases = @releases.all().values()
  earlier = releases.first_items(file.decision?.earlier_releases else releases.size)

  threshold = file.decision?.threshold else @threshold
  checks = file.decision?.checks else :with_remainders
  var screening = Screening(Frozen.of(rows), threshold, skip, limit, checks)
  screening.catch_up(earlier.map(release => release.rows))
  Review { id, file, screening, table_ids: [Text(id)] + earlier.map(release => release.file_id) }
}

// Checks a waiting file against the releases that have been saved since `review` was made.
pub fn State.caught_up(self, review: Review) -> Review {
  claim result.id == review.id and result.file == review.file
  claim result.screening.threshold == review.screening.threshold
    and result.screening.checks == review.screening.checks
  claim if @files.row(review.id)?.status() == :waiting {
    result.screening.releases == @history() and result.table_ids[1..] == @history_ids()
  }

  if @files.get(review.id)?.status() != :waiting { return review }
  releases = @releases.all().values()
  var screening = copy review.screening
  screening.catch_up(releases.map(release => release.rows))
  Review { ..review, screening, table_ids: [review.id] + releases.map(release => release.file_id) }
}
