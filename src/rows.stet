// Writes the rows of a reply. README.md describes them.
import ./state { Submission }
import ./survey { Header }

fn header_text(header: Header) -> Text { "{header.name} {header.date} {header.quality.label}" }

pub fn pending_row(submission: Submission) -> Text {
  "PENDING {header_text(submission.survey.header)} revision={submission.revision}\n"
}
