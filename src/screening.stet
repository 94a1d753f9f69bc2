// Checks one file: its own rows, and then those against each release in turn.
import json { Json }
import ./candidate_index { CandidateIndex }
import ./findings { Finding, Findings, Place }
import ./remainders { leaves_small_group }
import ./row_index { RowIndex }
import ./rows { Row, Threshold, inner_count, outer_count, is_revealing, is_small_group }
import ./total_checker { TotalChecker }

pub type Table = Frozen<List<Row>>

// Earlier versions' data: `without_remainders` is only for a file that was decided before they were
// flagged, which is still shown as it was then.
pub type Checks = without_remainders | with_remainders

// `releases` are the ones that the file has been checked against so far.
pub type Screening {
  pub readonly rows: Table,
  pub readonly threshold: Threshold,
  pub readonly checks: Checks,
  pub readonly releases: List<Table>,
  pub readonly findings: Findings,
}
  // Everything that the spec says to flag is flagged, and nothing else is.
  claim every finding: Finding {
    @findings.all.has(finding) == should_flag(finding, @rows.value, @releases, @threshold, @checks)
  }
  claim @findings.total == finding_count(@rows.value, @releases, @threshold, @checks)

pub spec fn should_flag(
  finding: Finding,
  own: [Row],
  releases: [Table],
  threshold: Int,
  checks: Checks,
) -> Bool {
  match finding {
    :small_count(at) => own.get(at) is some(row) and is_small_group(row.count, threshold)
    :small_difference(outer, inner) => (outer.table == 0 or inner.table == 0)
      and row_in(own, releases, outer) is some(outer_row)
      and row_in(own, releases, inner) is some(inner_row)
      and is_revealing(outer_row, inner_row, threshold)
    :small_remainder(total, by, other) => checks == :with_remainders
      and (total.table == 0 or other == 0)
      and rows_in(own, releases, other) is some(other_rows)
      and rows_in(own, releases, total.table) is some(total_rows)
      and total_rows.get(total.at) is some(row)
      and leaves_small_group(row, by, other_rows, total_rows, threshold)
  }
}

pub spec fn rows_in(own: [Row], releases: [Table], table: Size) -> [Row]? {
  if table == 0 { own } else { (try releases.get(table - 1)).value }
}

pub spec fn row_in(own: [Row], releases: [Table], place: Place) -> Row? {
  if place.table == 0 {
    own.get(place.at)
  } else {
    (try releases.get(place.table - 1)).value.get(place.at)
  }
}

// How many small counts the file has, and how many revealing pairs and remainders it has a row in.
pub spec fn finding_count(own: [Row], releases: [Table], threshold: Int, checks: Checks) -> Int {
  own.count(row => is_small_group(row.count, threshold))
    + own.sum(row => outer_count(own, row, threshold))
    + releases.sum(release => count_against(own, release.value, threshold))
    + if checks == :with_remainders { all_remainders(own, releases, threshold) } else { 0 }
}

spec fn all_remainders(own: [Row], releases: [Table], threshold: Int) -> Int {
  claim result >= 0

  remainder_count(own, own, threshold)
    + releases.sum(release => remainders_against(own, release.value, threshold))
}

spec fn remainders_against(own: [Row], release: [Row], threshold: Int) -> Int {
  claim result >= 0

  remainder_count(release, own, threshold) + remainder_count(own, release, threshold)
}

// How many small remainders the rows of `totals` have with `other`.
spec fn remainder_count(other: [Row], totals: [Row], threshold: Int) -> Int {
  claim result >= 0
  claim if result == 0 { leave_no_small_group(other, totals, threshold) }

  totals.count(row => leaves_small_group(row, :age, other, totals, threshold))
    + totals.count(row => leaves_small_group(row, :area, other, totals, threshold))
}

spec fn count_against(own: [Row], release: [Row], threshold: Int) -> Int {
  claim result >= 0

  release.sum(row => outer_count(own, row, threshold))
    + release.sum(row => inner_count(own, row, threshold))
}

// Checks the file by itself. `skip` and `limit` choose the page of findings to keep.
pub fn Screening.new(
  rows: Table,
  threshold: Threshold,
  skip: Size = 0,
  limit: Size = 0,
  checks: Checks = :with_remainders,
) -> Screening {
  claim result.rows == rows and result.threshold == threshold and result.releases.is_empty()
  claim result.checks == checks

  var findings = Findings(skip, limit)
  for at, row in rows.value {
    invariant findings.total == rows.value[..at].count(own => is_small_group(own.count, threshold))
    invariant every finding: Finding {
      findings.all.has(finding)
        == (finding is :small_count(i)
          and i < at
          and is_small_group(rows.value[i].count, threshold))
    }

    if row.is_small(threshold) { findings.add(:small_count(at)) }
  }

  add_outer_rows(edit findings, RowIndex(rows.value), rows.value, 0, threshold)
  if checks == :with_remainders {
    candidates = CandidateIndex(rows.value)
    add_remainders(edit findings, candidates, 0, candidates, 0, threshold)
  }

  Screening { rows, threshold, checks, releases: [], findings }
}

// Checks the file against those of `releases` that it hasn't been checked against yet.
pub fn Screening.catch_up(edit self, releases: [Table]) {
  require releases.starts_with(@releases)
  claim @releases == releases and @rows == old @rows and @threshold == old @threshold
  claim @checks == old @checks

  if releases.size == @releases.size { return }
  index = RowIndex(@rows.value)
  rows = copy @rows
  candidates = CandidateIndex(rows.value)
  for at in @releases.size..releases.size { @add_release(index, candidates, releases[at]) }
}

fn Screening.add_release(edit self, index: RowIndex, candidates: CandidateIndex, release: Table) {
  proved require index.rows == @rows.value and candidates.rows == @rows.value
  claim @releases == old @releases + [release]
    and @rows == old @rows
    and @threshold == old @threshold
    and @checks == old @checks

  @releases.push(release)
  add_outer_rows(edit @findings, index, release.value, @releases.size, @threshold)
  add_inner_rows(edit @findings, index, release.value, @releases.size, @threshold)
  if @checks == :without_remainders { return }
  released = CandidateIndex(release.value)
  add_remainders(edit @findings, candidates, 0, released, @releases.size, @threshold)
  add_remainders(edit @findings, released, @releases.size, candidates, 0, @threshold)
}

pub data Summary { threshold: Int, findings: Int }
pub Summary is Json

pub fn Screening.summary(self) -> Summary {
  claim result.threshold == @threshold
    and result.findings == finding_count(@rows.value, @releases, @threshold, @checks)

  Summary { threshold: @threshold, findings: @findings.total }
}

// Releases are never taken back, so under one threshold a file's findings can only be added to. If
// its summary is still the one that was `seen`, so are its findings, and the rows that they name.
pub proof fn summary_stands_for_findings(seen: Screening, now: Screening) {
  require now.rows == seen.rows and seen.releases.is_prefix_of(now.releases)
  require now.checks == seen.checks
  require now.summary() == seen.summary()
  claim every finding: Finding {
    now.findings.all.has(finding) == seen.findings.all.has(finding)
  }

  claim every place: Place {
    if row_in(seen.rows.value, seen.releases, place) is some(row) {
      row_in(now.rows.value, now.releases, place) == row
    }
  }

  // Each finding that was seen is still there, and none is listed twice, so there's no room for
  // more.
  prove every finding in seen.findings.all { now.findings.all.has(finding) }

  pigeonhole(seen.findings.all, finding => finding, now.findings.all)
}

pub fn Screening.table(self, table: Size) -> [Row] {
  claim rows_in(@rows.value, @releases, table) == result

  if table == 0 { @rows.value } else { @releases[table - 1].value }
}

pub fn Screening.row(self, place: Place) -> Row {
  claim row_in(@rows.value, @releases, place) == result

  @table(place.table)[place.at]
}

// What the people in the census rely on, whatever the findings are: no row of the file counts a
// small group, and nor does what's left of one row when another, or its parts, are taken from it.
pub spec fn is_safe(own: [Row], releases: [Table], threshold: Int, checks: Checks) -> Bool {
  has_safe_pairs(own, releases, threshold)
    and if checks == :with_remainders { has_safe_totals(own, releases, threshold) }
}

spec fn has_safe_totals(own: [Row], releases: [Table], threshold: Int) -> Bool {
  leave_no_small_group(own, own, threshold) and every release in releases {
    leave_no_small_group(release.value, own, threshold)
      and leave_no_small_group(own, release.value, threshold)
  }
}

spec fn leave_no_small_group(other: [Row], totals: [Row], threshold: Int) -> Bool {
  every row in totals {
    not leaves_small_group(row, :age, other, totals, threshold)
      and not leaves_small_group(row, :area, other, totals, threshold)
  }
}

spec fn has_safe_pairs(own: [Row], releases: [Table], threshold: Int) -> Bool {
  every row in own {
    not is_small_group(row.count, threshold)
      and every other in own { not is_revealing(row, other, threshold) }
      and every release in releases {
        every other in release.value {
          not is_revealing(row, other, threshold) and not is_revealing(other, row, threshold)
        }
      }
  }
}

pub proof fn no_findings_means_safe(own: [Row], releases: [Table], threshold: Int, checks: Checks) {
  claim if finding_count(own, releases, threshold, checks) == 0 {
    is_safe(own, releases, threshold, checks)
  }

  if finding_count(own, releases, threshold, checks) != 0 { return }
  no_pairs_means_safe(own, releases, threshold)
  if checks == :with_remainders { no_remainders_means_safe(own, releases, threshold) }
}

proof fn no_remainders_means_safe(own: [Row], releases: [Table], threshold: Int) {
  require all_remainders(own, releases, threshold) == 0
  claim has_safe_totals(own, releases, threshold)
}

proof fn no_pairs_means_safe(own: [Row], releases: [Table], threshold: Int) {
  require finding_count(own, releases, threshold, :without_remainders) == 0
  claim has_safe_pairs(own, releases, threshold)

  prove every release in releases { count_against(own, release.value, threshold) == 0 }
  prove every release in releases {
    every other in release.value {
      outer_count(own, other, threshold) == 0 and inner_count(own, other, threshold) == 0
    }
  }
}

pub fn Screening.is_flagged(self) -> Bool {
  claim result == not is_safe(@rows.value, @releases, @threshold, @checks)

  // Any finding shows that the file is unsafe.
  prove if @findings.total > 0 {
    should_flag(@findings.all[0], @rows.value, @releases, @threshold, @checks)
  }

  proof no_findings_means_safe(@rows.value, @releases, @threshold, @checks)
  @findings.total > 0
}

// Flags each pair whose outer row is in the file, and whose inner row is one of `others`, which are
// the rows of `table`.
fn add_outer_rows(
  edit findings: Findings,
  file: RowIndex,
  others: [Row],
  table: Size,
  threshold: Threshold,
) {
  proved require has_no_pair(findings.all, 0, table)
  claim every finding: Finding {
    findings.all.has(finding)
      == ((old findings).all.has(finding)
        or is_pair(finding, 0, file.rows, table, others, threshold))
  }

  claim findings.total
    == (old findings).total + others.sum(row => outer_count(file.rows, row, threshold))

  for other, row in others {
    invariant every finding: Finding {
      findings.all.has(finding)
        == ((old findings).all.has(finding)
          or is_pair(finding, 0, file.rows, table, others[..other], threshold))
    }

    spec earlier = findings.all
    partners = file.outer_rows(row, threshold)
    for done, own in partners {
      invariant findings.total == earlier.size + done
      invariant every finding: Finding {
        findings.all.has(finding)
          == (earlier.has(finding)
            or (finding is :small_difference(outer, inner)
              and outer.table == 0
              and partners[..done].has(outer.at)
              and inner.table == table
              and inner.at == other))
      }

      findings.add(:small_difference(Place { table: 0, at: own }, Place { table, at: other }))
    }
  }
}

// The same, for each pair whose inner row is in the file.
fn add_inner_rows(
  edit findings: Findings,
  file: RowIndex,
  others: [Row],
  table: Size,
  threshold: Threshold,
) {
  proved require has_no_pair(findings.all, table, 0)
  claim every finding: Finding {
    findings.all.has(finding)
      == ((old findings).all.has(finding)
        or is_pair(finding, table, others, 0, file.rows, threshold))
  }

  claim findings.total
    == (old findings).total + others.sum(row => inner_count(file.rows, row, threshold))

  for other, row in others {
    invariant every finding: Finding {
      findings.all.has(finding)
        == ((old findings).all.has(finding)
          or is_pair(finding, table, others[..other], 0, file.rows, threshold))
    }

    spec earlier = findings.all
    partners = file.inner_rows(row, threshold)
    for done, own in partners {
      invariant findings.total == earlier.size + done
      invariant every finding: Finding {
        findings.all.has(finding)
          == (earlier.has(finding)
            or (finding is :small_difference(outer, inner)
              and outer.table == table
              and outer.at == other
              and inner.table == 0
              and partners[..done].has(inner.at)))
      }

      findings.add(:small_difference(Place { table, at: other }, Place { table: 0, at: own }))
    }
  }
}

// Flags each small remainder whose total is one of `totals`, which are the rows of `table`.
fn add_remainders(
  edit findings: Findings,
  totals: CandidateIndex,
  table: Size,
  others: CandidateIndex,
  other_table: Size,
  threshold: Threshold,
) {
  proved require has_no_remainder(findings.all, table, other_table)
  claim every finding: Finding {
    findings.all.has(finding)
      == ((old findings).all.has(finding)
        or is_remainder(
          finding, table, totals.rows, other_table, others.rows, threshold, totals.rows.size,
        ))
  }

  claim findings.total
    == (old findings).total + remainder_count(others.rows, totals.rows, threshold)

  var checker = TotalChecker(others, totals)
  for at, row in totals.rows {
    invariant every finding: Finding {
      findings.all.has(finding)
        == ((old findings).all.has(finding)
          or is_remainder(finding, table, totals.rows, other_table, others.rows, threshold, at))
    }

    invariant findings.total
      == (old findings).total
        + totals.rows[..at].count(
          total => leaves_small_group(total, :age, others.rows, totals.rows, threshold)
        )
        + totals.rows[..at].count(
          total => leaves_small_group(total, :area, others.rows, totals.rows, threshold)
        )

    if checker.has_small_remainder(row, :age, threshold) {
      findings.add(:small_remainder(Place { table, at }, :age, other_table))
    }

    if checker.has_small_remainder(row, :area, threshold) {
      findings.add(:small_remainder(Place { table, at }, :area, other_table))
    }
  }
}

// Whether it's a small remainder of one of the first `checked` totals.
spec fn is_remainder(
  finding: Finding,
  table: Int,
  totals: [Row],
  other_table: Int,
  others: [Row],
  threshold: Int,
  checked: Int,
) -> Bool {
  finding is :small_remainder(total, by, other)
    and total.table == table
    and other == other_table
    and total.at < checked
    and totals.get(total.at) is some(row)
    and leaves_small_group(row, by, others, totals, threshold)
}

spec fn has_no_remainder(all: [Finding], table: Int, other_table: Int) -> Bool {
  every finding in all {
    if finding is :small_remainder(total, _, other) { total.table != table or other != other_table }
  }
}

spec fn is_pair(
  finding: Finding,
  outer_table: Int,
  outer_rows: [Row],
  inner_table: Int,
  inner_rows: [Row],
  threshold: Int,
) -> Bool {
  finding is :small_difference(outer, inner)
    and outer.table == outer_table
    and outer.at < outer_rows.size
    and inner.table == inner_table
    and inner.at < inner_rows.size
    and is_revealing(outer_rows[outer.at], inner_rows[inner.at], threshold)
}

spec fn has_no_pair(all: [Finding], outer_table: Int, inner_table: Int) -> Bool {
  every finding in all {
    if finding is :small_difference(outer, inner) {
      outer.table != outer_table or inner.table != inner_table
    }
  }
}
