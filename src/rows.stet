// Writes the rows of a reply. README.md describes them.
import ./state { Submission }
import ./survey { Header, Survey }

fn header_text(header: Header) -> Text { "{header.name} {header.date} {header.quality.label}" }

pub fn pending_row(submission: Submission) -> Text {
  header = submission.survey.header
  "PENDING {header_text(header)} offset={header.offset} revision={submission.revision}\n"
}

pub fn cell_counts(survey: Survey) -> Text {
  "covered={survey.coverage.size} sounded={survey.soundings.size} surveyed={survey.surveyed_count()}"
}
