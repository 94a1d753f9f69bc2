// The records that are saved. Whatever is there just to read what an earlier version wrote is
// marked "Earlier versions' data".
part of state

pub type Status = waiting | released | refused
pub type Verdict = released(findings: Size) | refused

// A decision records what the file was judged by, so that its evidence can be shown again later.
pub data Decision {
  verdict: Verdict,
  reviewer: Text,
  decided_at: Moment,
  reason: StoredReason?,
  threshold: Threshold,
  earlier_releases: Size,
  // Earlier versions' data: the default is for a decision from before remainders were flagged.
  checks: Checks = :without_remainders,
}

// `text` is private, so that only access.stet can hand it out. It's frozen so that looking a file
// up doesn't copy it. `findings_alone` is none until upload_count.stet has counted them.
pub type File {
  pub readonly owner: Text,
  pub readonly name: FileName,
  pub readonly uploaded_at: Moment,
  // Earlier versions' data: their count, which also covered the releases. No new file has one.
  pub readonly findings_at_upload: Size? = none,
  pub readonly findings_alone: Size? = none,
  pub readonly decision: Decision? = none,
  text: Frozen<Text>,
}

pub File is store.Row

pub fn File.status(self) -> Status {
  // The rules, the replies and their claims all call this, so it needs a claim of its own.
  claim (result == :waiting) == (@decision is none)
    and (result == :refused) == (@decision?.verdict is :refused)

  match @decision?.verdict {
    none => :waiting
    some(:released(_)) => :released
    some(:refused) => :refused
  }
}

fn File.is_counted(self) -> Bool {
  @findings_alone is not none or @findings_at_upload is not none
}

// Whether `rows` are what's read from the file's text.
spec fn File.has_rows(self, rows: Table) -> Bool {
  count_table.try_parse(@text.value) == rows.value
}

data FileIndexes {
  owner: store.Index<Text>,
  status: store.Index<Text>,
  waiting_owner: store.Index<Text>,
  digest: store.Index<Digest>,
  owner_and_digest: store.Index<(Text, Digest)>,
}

FileIndexes is store.Indexes<Text, File> {
  fn add_keys(edit self, _id: Text, file: File) {
    @owner.add(file.owner)
    @status.add(file.status().name)
    if file.decision is none { @waiting_owner.add(file.owner) }
    digest = digest_of(file.text)
    @digest.add(digest)
    @owner_and_digest.add((file.owner, digest))
  }
}

// The rows that have left, which every later file is checked against.
data Release { file_id: Text, rows: Table }

// The saved job that counts a new file's findings, by the threshold when it came.
pub data Upload { file_id: Text, threshold: Threshold }

pub Upload is Json {
  is_saved = true

  // Earlier versions' data: a job that they left also says how many releases to check against.
  removed = ["earlier_releases"]
}
