// Says when a table has been sent before. That's only a hint, so it's never saved, and no decision
// reads it.
part of state

// An earlier upload with the same bytes as a file, and its status now.
pub data SameAs { id: Text, name: FileName, status: Status }

// A text can be too long for an index's key, so files are found by this.
type Digest = [u8; 32]

fn digest_of(text: Frozen<Text>) -> Digest { sha256.sha256(text.value.bytes) }

// Whether `other_id` is an upload before `id` with the same bytes. Ids sort in the order of their
// uploads. With an `owner`, only that member's uploads count.
spec fn State.is_earlier_copy(self, other_id: Text, id: Text, owner: Text?) -> Bool {
  @files.row(id) is some(file)
    and @files.row(other_id) is some(other)
    and other_id < id
    and other.text.value == file.text.value
    and (owner is none or other.owner == owner)
}

// The hint names the latest of those, with its true name and status, unless there are none.
spec fn State.is_right_hint(self, hint: SameAs?, id: Text, owner: Text?) -> Bool {
  same = hint else return every other_id: Text { not @is_earlier_copy(other_id, id, owner) }
  @is_earlier_copy(same.id, id, owner)
    and @files.row(same.id) is some(earlier)
    and same.name == earlier.name
    and same.status == earlier.status()
    and every other_id: Text {
      if @is_earlier_copy(other_id, id, owner) { other_id <= same.id }
    }
}

// A researcher is told only of their own copies. Otherwise they could learn what's in someone
// else's file by uploading guesses.
pub fn State.own_same_as(self, by: Researcher, id: Str) -> SameAs? {
  claim succeeds == (@files.row(id)?.owner == by.caller.id)
  claim if succeeds { @is_right_hint(result, id, by.caller.id) }

  file = @own_file(by, id)
  alike = @files.all_with_key(it => it.owner_and_digest, (file.owner, digest_of(file.text)))
  latest_copy(alike, id, file)
}

// A reviewer is told of anyone's.
pub fn State.same_as_to_review(self, by: Reviewer, id: Str) -> SameAs? {
  claim succeeds == (@files.row(id) is some(file) and file.owner != by.caller.id)
  claim if succeeds { @is_right_hint(result, id, none) }

  file = @file_to_review(by.caller.id, id)
  latest_copy(@files.all_with_key(it => it.digest, digest_of(file.text)), id, file)
}

// The texts are compared, so that nothing rests on their digests being different.
fn latest_copy(
  take alike: store.Iter<Text, File, store.InMemory, store.ByIndex<Text>>,
  id: Str,
  file: File,
) -> SameAs? {
  proved require alike.plan.is_exact and not alike.plan.is_limited and not alike.has_started
  spec rows = (old alike).plan.rows
  claim if result is some(same) {
    rows.get(same.id) is some(earlier)
      and same.id < id
      and earlier.text.value == file.text.value
      and same.name == earlier.name
      and same.status == earlier.status()
  }

  claim every other_id: Text {
    if other_id < id and rows.get(other_id) is some(other) and other.text.value == file.text.value {
      result is some(same) and other_id <= same.id
    }
  }

  for row in alike.before(id).reversed() {
    invariant every other_id: Text {
      if other_id < id
          and rows.get(other_id) is some(other)
          and other.text.value == file.text.value {
        _rest.rows_left().get(other_id) is not none
      }
    }

    earlier = row.value()
    if earlier.text == file.text {
      return SameAs { id: row.key(), name: earlier.name, status: earlier.status() }
    }
  }

  none
}
