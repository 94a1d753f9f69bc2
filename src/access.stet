// Who may see what. Only these functions hand out a file's text, and checking.stet asks
// `file_to_review` before it hands out any evidence.
part of state

// ## Researchers

// Whether two states agree on all that a researcher may know of the file with this id. They may
// differ in any way in other people's files, in the releases, in what the checks have found, and in
// the text of a file that's still in quarantine, but for which of the researcher's own earlier
// uploads it's a copy of.
pub spec fn State.is_alike_for(self, other: State, by: Researcher, id: Text) -> Bool {
  match (@files.row(id), other.files.row(id)) {
    (some(file), some(twin)) if file.owner == by.caller.id => twin.owner == file.owner
      and twin.name == file.name
      and twin.uploaded_at == file.uploaded_at
      and (file.status() != :released or twin.text == file.text)
      and twin.status() == file.status()
      and twin.decision?.decided_at == file.decision?.decided_at
      and twin.decision?.reason == file.decision?.reason
      and @has_same_own_copies(other, by, id)
    (file, twin) => file?.owner != by.caller.id and twin?.owner != by.caller.id
  }
}

spec fn State.has_same_own_copies(self, other: State, by: Researcher, id: Text) -> Bool {
  every copy_id: Text {
    is_copy = @is_earlier_copy(copy_id, id, by.caller.id)
    is_copy == other.is_earlier_copy(copy_id, id, by.caller.id)
      and if is_copy {
        @files.row(copy_id)?.name == other.files.row(copy_id)?.name
          and @files.row(copy_id)?.status() == other.files.row(copy_id)?.status()
      }
  }
}

// Someone else's file gets 404, as if it didn't exist.
pub fn State.own_file(self, by: Researcher, id: Str) -> File {
  claim succeeds == (@files.row(id)?.owner == by.caller.id)
  claim if succeeds { @files.row(id) == result }

  if @files.get(id) is some(file) and file.owner == by.caller.id { return file }
  fail error.not_found()
}

// Newest first.
pub fn State.own_files(self, by: Researcher, paging: Paging) -> store.Page<(Text, File)> {
  claim every (id, file) in result.items { @files.row(id) == file and file.owner == by.caller.id }

  @files
    .all_with_key(it => it.owner, by.caller.id)
    .reversed()
    .page(paging.from, paging.limit, (id, file) => (id, file))
}

// This is how a file leaves.
pub fn State.text_to_take_out(self, by: Researcher, id: Str) -> Frozen<Text> {
  claim succeeds
    == (@files.row(id) is some(file)
      and file.owner == by.caller.id
      and file.decision?.verdict is :released(_))
  claim if succeeds { @files.row(id)?.text == result }

  file = @own_file(by, id)
  if file.status() != :released {
    fail error.conflict("the file is {file.status()}", code: "not_released")
  }

  file.text
}

// ## Reviewers

fn State.file_to_review(self, reviewer_id: Str, id: Str) -> File {
  claim succeeds == (@files.row(id) is some(file) and file.owner != reviewer_id)
  claim if succeeds { @files.row(id) == result }

  file = error.found(@files.get(id))
  if file.owner == reviewer_id {
    fail error.forbidden("nobody reviews their own file", code: "own_file")
  }

  file
}

// Oldest first.
pub fn State.files_to_review(
  self,
  by: Reviewer,
  status: Status,
  paging: Paging,
) -> store.Page<(Text, File)> {
  @files.all_with_key(it => it.status, status.name).page(paging.from, paging.limit, (id, file) => {
    if file.owner == by.caller.id { none } else { (id, file) }
  })
}

pub fn State.text_to_review(self, by: Reviewer, id: Str) -> Frozen<Text> {
  claim if succeeds {
    @files.row(id) is some(file) and file.owner != by.caller.id and result == file.text
  }

  @file_to_review(by.caller.id, id).text
}
