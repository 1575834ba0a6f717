// Writes the rows of a reply, and each OK that reports a revision. README.md describes them.
import ./corridor { Passing }
import ./grid { Cell, cell_size_m }
import ./review { Report }
import ./review/deepening { Deepening }
import ./state { Standing }
import ./summary { Shallowest, Summary }
import ./supersession { Finding, Verdict }
import ./survey { Header, Name, Survey }

fn header_text(header: Header) -> Text { "{header.name} {header.date} {header.quality.label}" }

// A cell is known by its southwest corner.
fn cell_text(cell: Cell) -> Text { "{cell.column * cell_size_m} {cell.row * cell_size_m}" }

fn passing_text(passing: Passing) -> Text { "{passing.along_m} {cell_text(passing.cell)}" }

fn finding_text(finding: Finding) -> Text {
  position = finding.sounding.position
  "{finding.sounding.depth} {position.east} {position.north} {header_text(finding.survey)}"
}

pub fn survey_row(standing: Standing) -> Text {
  header = standing.survey.header
  details = "{header_text(header)} offset={header.offset} revision={standing.since}"
  ending = if standing.survey.replaces is some(name) { " replaces={name}" } else { "" }
  "{standing.status.label} {details}{ending}\n"
}

// `findings` has everything that was found in one cell.
pub fn finding_rows(findings: [Finding]) -> List<Text> {
  successors = supersession.superseded_by(findings)
  List.filled_by(findings.size, at => finding_row(findings[at], successors[at]))
}

pub fn withdrawn_row(finding: Finding) -> Text { "WITHDRAWN {finding_and_coverage(finding)}\n" }

fn finding_and_coverage(finding: Finding) -> Text {
  "{finding_text(finding)} {if finding.is_covered { "covered" } else { "spot" }}"
}

fn finding_row(finding: Finding, superseded_by: Name?) -> Text {
  text = finding_and_coverage(finding)
  match superseded_by {
    some(name) => "SUPERSEDED {text} by={name}\n"
    none => "COUNTS {text}\n"
  }
}

pub fn cell_row(cell: Cell, verdict: Verdict) -> Text { verdict_row(cell_text(cell), verdict) }

pub fn passing_row(passing: Passing, verdict: Verdict) -> Text {
  verdict_row(passing_text(passing), verdict)
}

pub fn shallowest_row(shallowest: Shallowest) -> Text {
  "SHALLOWEST {passing_text(shallowest.passing)} {finding_text(shallowest.finding)}\n"
}

pub fn review_row(cell: Cell, deepening: Deepening) -> Text {
  before = finding_text(deepening.before)
  match deepening.after {
    some(after) => "DEEPER {cell_text(cell)} {before} {finding_text(after)}\n"
    none => "LOST {cell_text(cell)} {before}\n"
  }
}

fn verdict_row(place: Str, verdict: Verdict) -> Text {
  match verdict {
    :surveyed(least) => "DEPTH {place} {finding_text(least)}\n"
    :unknown(some(least)) => "UNKNOWN {place} {finding_text(least)}\n"
    :unknown(none) => "UNKNOWN {place}\n"
  }
}

// ## The last line of a reply

pub fn ok(revision: Int) -> Text { "OK revision={revision}\n" }

pub fn submit_ok(revision: Int, survey: Survey) -> Text {
  sizes = "covered={survey.coverage.size} sounded={survey.soundings.size}"
  "OK revision={revision} {sizes} surveyed={survey.surveyed_count()}\n"
}

pub fn least_ok(revision: Int, summary: Summary) -> Text {
  "OK revision={revision} surveyed={summary.surveyed} unknown={summary.unknown}\n"
}

pub fn review_ok(revision: Int, report: Report) -> Text {
  listed = report.listing.cells.size
  counts = match report.lost {
    some(lost) => "deeper={listed - lost} lost={lost}"
    none => "deeper={listed}"
  }

  warning = if report.hidden > 0 { " hidden={report.hidden}" } else { "" }
  "OK revision={revision} {counts}{warning}\n"
}
