// Says when a table has been sent before. That's only a hint, so it's never saved, and no decision
// reads it.
part of state

// An earlier upload with the same bytes as a file, and its status now.
pub data SameAs { id: Text, name: FileName, status: Status }

// A text can be too long for an index's key, so files are found by this.
type Digest = [u8; 32]

fn digest_of(text: Frozen<Text>) -> Digest { sha256.sha256(text.value.bytes) }

// A researcher is told only of their own copies. Otherwise they could learn what's in someone
// else's file by uploading guesses.
pub fn State.own_same_as(self, by: Researcher, id: Str) -> SameAs? {
  file = @own_file(by, id)
  alike = @files.all_with_key(it => it.owner_and_digest, (file.owner, digest_of(file.text)))
  latest_copy(alike, id, file)
}

// A reviewer is told of anyone's.
pub fn State.same_as_to_review(self, by: Reviewer, id: Str) -> SameAs? {
  file = @file_to_review(by.caller.id, id)
  latest_copy(@files.all_with_key(it => it.digest, digest_of(file.text)), id, file)
}

// Ids sort in the order of their uploads.
fn latest_copy(
  take alike: store.Iter<Text, File, store.InMemory, store.ByIndex<Text>>,
  id: Str,
  file: File,
) -> SameAs? {
  for row in alike.before(id).reversed() {
    earlier = row.value()
    if earlier.text == file.text {
      return SameAs { id: row.key(), name: earlier.name, status: earlier.status() }
    }
  }

  none
}
