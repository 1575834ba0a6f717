// One small passage, whose surveys keep changing. It begins with README.md's example, and scenes of
// many rules join it at one of its stages. Its cells are 0 0, 10 0, 20 0 and 30 0.
import ./helpers { expect_dialogue, with_server }

// The stages come in this order. Each is named for the last change that it makes.
pub type Stage =
  | lead_line_committed
  | multibeam_committed
  | spike_committed
  | cleaned_submitted
  | cleaned_committed
  | check_submitted
  | multibeam_withdrawn
  | check_committed
  | bank_committed
  | mistyped_wreck_submitted
  | wreck_resubmitted
  | wreck_committed
  | wreck_replacement_submitted
  | dredged_submitted
  | dredged_discarded

// Runs the scene on a server that has been through every stage, up to and including this one.
pub fn with_passage(last: Stage, scene: fn()) {
  with_server(() => {
    for stage in Stage.all[..Int(last) + 1] { go_on_to(stage) }

    scene()
  })
}

// Makes the changes that lead to this stage from the one before, on the connection "ann".
pub fn go_on_to(stage: Stage) { expect_dialogue("ann", dialogue_for(stage)) }

fn dialogue_for(stage: Stage) -> Str {
  match stage {
    :lead_line_committed => """
      > BEGIN lead-line 1931-06-02 C 0
      OK
      > COVER 0 0 30 10
      OK
      > SOUND 5 5 8.2  15 5 3.1  25 5 7.4
      OK
      > SUBMIT
      OK revision=1 covered=3 sounded=3 surveyed=3
      > COMMIT lead-line 1
      OK revision=2
      """

    // This supersedes the lead line's shoal in cell 10 0.
    :multibeam_committed => """
      > BEGIN multibeam 2026-09-14 A1 -1.2
      OK
      > COVER 0 0 20 10
      OK
      > SOUND 4 4 9.1  12 6 9.05  17 3 8.85
      OK
      > SUBMIT
      OK revision=3 covered=2 sounded=2 surveyed=2
      > COMMIT multibeam 3
      OK revision=4
      """

    // Its sounding of 1.5 m is false.
    :spike_committed => """
      > BEGIN spike 2026-12-20 A2 0
      OK
      > COVER 20 0 40 10
      OK
      > SOUND 25 5 1.5  26 6 7.6  35 5 9
      OK
      > SUBMIT
      OK revision=5 covered=2 sounded=2 surveyed=2
      > COMMIT spike 5
      OK revision=6
      """

    // The correction covers less.
    :cleaned_submitted => """
      > BEGIN cleaned 2026-12-20 A2 0 REPLACES spike
      OK
      > COVER 20 0 30 10
      OK
      > SOUND 26 6 7.6
      OK
      > SUBMIT
      OK revision=7 covered=1 sounded=1 surveyed=1
      """

    :cleaned_committed => """
      > COMMIT cleaned 7
      OK revision=8
      """

    :check_submitted => """
      > BEGIN check 2026-12-28 B 0
      OK
      > COVER 10 0 20 10
      OK
      > SOUND 15 5 7.7
      OK
      > SUBMIT
      OK revision=9 covered=1 sounded=1 surveyed=1
      """

    // This brings the shoal back. The first three cells now have 8.20, 3.10 and 7.60.
    :multibeam_withdrawn => """
      > WITHDRAW multibeam 4
      OK revision=10
      """

    // This supersedes the shoal again.
    :check_committed => """
      > COMMIT check 10
      OK revision=11
      """

    // A bank dries. The first three cells now have -0.40, 7.70 and 7.60.
    :bank_committed => """
      > BEGIN bank 2026-12-30 A1 -2
      OK
      > COVER 0 0 10 10
      OK
      > SOUND 5 5 1.6
      OK
      > SUBMIT
      OK revision=12 covered=1 sounded=1 surveyed=1
      > COMMIT bank 12
      OK revision=13
      """

    // The wreck is the sounding of 3 m, and the year should be 2026.
    :mistyped_wreck_submitted => """
      > BEGIN wreck 0226-12-31 B 0
      OK
      > COVER 0 0 40 10
      OK
      > SOUND 5 5 2  15 5 3  25 5 7.6  35 5 4
      OK
      > SUBMIT
      OK revision=14 covered=4 sounded=4 surveyed=4
      """

    :wreck_resubmitted => """
      > DISCARD wreck
      OK revision=15
      > BEGIN wreck 2026-12-31 B 0
      OK
      > COVER 0 0 40 10
      OK
      > SOUND 5 5 2  15 5 3  25 5 7.6  35 5 4
      OK
      > SUBMIT
      OK revision=16 covered=4 sounded=4 surveyed=4
      """

    :wreck_committed => """
      > COMMIT wreck 16
      OK revision=17
      """

    // This is older than the other surveys of its cells, and its second sounding is a spot.
    :wreck_replacement_submitted => """
      > BEGIN wreck-2 2016-12-31 B 0 REPLACES wreck
      OK
      > COVER 10 0 20 10
      OK
      > SOUND 15 5 3.2  25 5 7.59
      OK
      > SUBMIT
      OK revision=18 covered=1 sounded=2 surveyed=1
      """

    :dredged_submitted => """
      > BEGIN dredged 2027-01-05 B 0
      OK
      > COVER 10 0 20 10
      OK
      > SOUND 15 5 9
      OK
      > SUBMIT
      OK revision=19 covered=1 sounded=1 surveyed=1
      """

    :dredged_discarded => """
      > DISCARD dredged
      OK revision=20
      """
  }
}
