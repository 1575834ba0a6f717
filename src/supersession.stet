// Decides which soundings still count in one cell, and so how deep it is. The answer depends on the
// surveys' dates and qualities, and not on the order in which they were loaded.
import ./grid { Cell }
import ./survey { Header, Name, Quality, Reading, Sounding, Survey }

// What one survey found in a cell: its shallowest sounding there, and whether it covers the cell.
pub data Finding { survey: Header, sounding: Sounding, is_covered: Bool }

// A finding without its survey's header, for keeping many of one survey's.
pub data Mark { sounding: Sounding, is_covered: Bool }

pub fn Finding.new(survey: Header, mark: Mark) -> Finding {
  Finding { survey, sounding: mark.sounding, is_covered: mark.is_covered }
}

// A cell that no survey covers may still have a sounding, but anything could lie beside that.
pub type Verdict = surveyed(least: Finding) | unknown(least: Finding?)

pub fn Verdict.least(self) -> Finding? {
  match self {
    :surveyed(least) => least
    :unknown(least) => least
  }
}

// Unknown water is never deep enough, however deep a sounding in it is.
pub fn Verdict.is_deep_enough(self, needs: Reading) -> Bool {
  self is :surveyed(least) and least.sounding.depth >= needs
}

pub spec fn is_from(finding: Finding, survey: Survey, cell: Cell) -> Bool {
  finding.survey == survey.header
    and survey.soundings.get(cell) == finding.sounding
    and finding.is_covered == survey.coverage.has(cell)
}

pub fn finding_in(survey: Survey, cell: Cell) -> Finding? {
  claim if result is some(finding) {
    is_from(finding, survey, cell)
  } else {
    not survey.soundings.has(cell)
  }

  Finding(survey.header, try mark_in(survey, cell))
}

pub fn mark_in(survey: Survey, cell: Cell) -> Mark? {
  Mark { sounding: try survey.soundings.get(cell), is_covered: survey.coverage.has(cell) }
}

// Whether it would supersede an earlier finding of that quality.
fn Finding.rivals(self, quality: Quality) -> Bool {
  @is_covered and @survey.quality.rank >= quality.rank
}

fn Finding.supersedes(self, other: Finding) -> Bool {
  @rivals(other.survey.quality) and @survey.date > other.survey.date
}

// A finding counts unless a later survey, which is at least as good, covers its cell.
pub spec fn counts(finding: Finding, findings: [Finding]) -> Bool {
  every other in findings {
    not other.is_covered
      or other.survey.date <= finding.survey.date
      or other.survey.quality.rank < finding.survey.quality.rank
  }
}

// A tie goes by name, so that a review shows the very sounding that the cell has after the commit.
fn Finding.comes_before(self, other: Finding) -> Bool {
  @sounding.depth < other.sounding.depth
    or (@sounding.depth == other.sounding.depth and @survey.name < other.survey.name)
}

// Returns the position of the latest rival of that quality. It supersedes all that the others do.
fn latest_rival(findings: [Finding], quality: Quality) -> Int? {
  claim if result is some(at) { 0 <= at < findings.size and findings[at].rivals(quality) }
  claim every other in findings {
    if other.rivals(quality) {
      result is some(at) and other.survey.date <= findings[at].survey.date
    }
  }

  var latest: Int? = none
  for at, finding in findings {
    if latest is some(found) and finding.survey.date <= findings[found].survey.date { continue }
    if finding.rivals(quality) { latest = at }
  }

  latest
}

// Names the first of the findings to supersede each of them, if any does.
pub fn superseded_by(findings: [Finding]) -> List<Name?> {
  // That's a rival that is later than all those before it, so these are in order of date.
  candidates = Quality.all.map(quality => {
    var rivals = List<Finding>()
    for finding in findings {
      if rivals.last() is some(last) and finding.survey.date <= last.survey.date { continue }
      if finding.rivals(quality) { rivals.push(finding) }
    }

    rivals
  })

  findings.map(finding => {
    rivals = candidates[Int(finding.survey.quality)]
    rivals.get(rivals.partition_point(rival => not rival.supersedes(finding)))?.survey.name
  })
}

// A channel may have been surveyed thousands of times, so this doesn't compare every pair.
fn least_depth(findings: [Finding]) -> Finding? {
  claim if result is some(least) { findings.has(least) and counts(least, findings) }
  claim every finding in findings {
    if counts(finding, findings) {
      result is some(least) and least.sounding.depth <= finding.sounding.depth
    }
  }

  if findings.size <= 1 { return findings.first() }  // Most cells need no search.
  rivals = Quality.all.map(quality => latest_rival(findings, quality))
  var least: Finding? = none
  for finding in findings {
    if least is some(found) and not finding.comes_before(found) { continue }
    if rivals[Int(finding.survey.quality)] is some(at) and findings[at].supersedes(finding) {
      continue
    }

    least = finding
  }

  least
}

// `findings` has everything that was found in one cell.
pub fn judge(findings: [Finding]) -> Verdict {
  // **Thinning.** The least depth is a sounding that counts, and none that counts is shallower.
  claim if result.least() is some(least) { findings.has(least) and counts(least, findings) }
  claim every finding in findings {
    if counts(finding, findings) {
      result.least() is some(least) and least.sounding.depth <= finding.sounding.depth
    }
  }

  // **Unknown water.** A cell is surveyed exactly when a survey covers it and sounded it.
  claim (result is :surveyed(_)) == findings.any(finding => finding.is_covered)

  // Superseding never leaves a cell with no depth at all.
  claim (result.least() is none) == findings.is_empty()

  // Nothing supersedes the latest finding.
  spec latest = findings.max_by(finding => finding.survey.date)
  prove if latest is some(finding) { findings.has(finding) and counts(finding, findings) }

  least = least_depth(findings) else return :unknown(none)
  if findings.any(finding => finding.is_covered) { :surveyed(least) } else { :unknown(least) }
}
