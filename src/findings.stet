// What the checks find. One file can have tens of millions of findings, so they're all counted,
// but only one page of them is kept.
import ./remainders { Axis }

// A row's place. Table 0 is the file that's being checked, and table n is the nth release.
pub data Place { table: Size, at: Size }

// A remainder may have 20,000 parts, so they're only worked out for one that's shown. They come
// from the table `other` and then from the total's. For the file alone, both of those are 0.
pub type Finding =
  | small_count(at: Size)
  | small_difference(outer: Place, inner: Place)
  | small_remainder(total: Place, by: Axis, other: Size)

pub type Findings {
  pub readonly skip: Size,
  pub readonly limit: Size,
  pub readonly total: Size = 0,
  pub readonly page: List<Finding> = [],
  pub readonly all: ProofOnly<List<Finding>> = proof_only([]),
}
  claim @total == @all.size
  claim @all.all_distinct(finding => finding)
  claim @page.size == min(max(@total - @skip, 0), @limit)
  claim every i in 0..@page.size { @page[i] == @all[@skip + i] }

// Keeps up to `limit` findings, after passing over the first `skip`.
pub fn Findings.new(skip: Size, limit: Size) -> Findings {
  claim result.total == 0

  Findings { skip, limit }
}

pub fn Findings.add(edit self, finding: Finding) {
  proved require not @all.has(finding)
  claim @all == old @all + [finding]

  if @total >= @skip and @page.size < @limit { @page.push(finding) }
  @total += 1
  @all = proof_only(@all + [finding])
}
