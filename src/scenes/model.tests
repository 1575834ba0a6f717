// A plain model of the database, which office.tests compares with the server. It keeps every
// sounding, in centimeters, and calls nothing of the server's.
import random

// A cell's southwest corner, in meters.
pub type Corner = (Int, Int)

// The sea has four columns and three rows, which lie around the origin so that they're in four of
// the index's tiles. They're listed from west to east, and then from south to north.
pub fn sea() -> List<Corner> {
  List.filled_by(12, i => (10 * (i / 3) - 20, 10 * (i % 3) - 10))
}

const best_first = ["A1", "A2", "B", "C", "D"]
const earliest_first = ["1999-12-31", "2000-01-01", "2000-01-02", "2000-02-01"]

pub data Sounding { cell: Corner, east_cm: Int, north_cm: Int, reading_cm: Int }

pub data Survey {
  name: Text,
  lateness: Int,
  poorness: Int,
  offset_cm: Int,
  covered: List<Corner>,
  soundings: List<Sounding>,
  replaces: Text? = none,
}

// There are few depths and dates, so that ties are common. Some surveys have only a sounding or
// two, so that not all of them overlap.
pub fn random_survey(edit rng: random.Rng, name: Str) -> Survey {
  cells = sea()
  Survey {
    name,
    lateness: rng.below(4),
    poorness: rng.below(5),
    offset_cm: rng.below(7) - 3,
    covered: cells.filter(_ => rng.below(4) > 0),
    soundings: List.filled_by(1 + rng.below([2, 24, 24][rng.below(3)]), _ => {
      cell = cells[rng.below(cells.size)]
      Sounding {
        cell,
        east_cm: 100 * cell.0 + [0, 1, 999][rng.below(3)],
        north_cm: 100 * cell.1 + [0, 2, 999][rng.below(3)],
        reading_cm: rng.below(8) - 2,
      }
    }),
  }
}

pub fn meters(cm: Int) -> Text {
  "{if cm < 0 { "-" } else { "" }}{cm.abs() / 100}.{(cm.abs() % 100).zero_pad(2)}"
}

fn Survey.title(self) -> Text {
  "{@name} {earliest_first[@lateness]} {best_first[@poorness]}"
}

// Its row in SURVEYS, without the first word or the revision.
pub fn Survey.listing(self) -> Text {
  ending = if @replaces is some(name) { " replaces={name}" } else { "" }
  "{@title()} offset={meters(@offset_cm)}{ending}"
}

// The requests that load it.
pub fn Survey.requests(self) -> List<Text> {
  ending = if @replaces is some(name) { " REPLACES {name}" } else { "" }
  ["BEGIN {@title()} {meters(@offset_cm)}{ending}"]
    + @covered.map(((west, south)) => "COVER {west} {south} {west + 10} {south + 10}")
    + @soundings.map(it => {
      "SOUND {meters(it.east_cm)} {meters(it.north_cm)} {meters(it.reading_cm)}"
    })
}

fn Survey.sounds(self, cell: Corner) -> Bool { @soundings.any(it => it.cell == cell) }

fn Survey.surveys(self, cell: Corner) -> Bool { @covered.has(cell) and @sounds(cell) }

pub fn Survey.shares_a_cell_with(self, other: Survey) -> Bool {
  @soundings.any(it => other.sounds(it.cell))
}

pub fn Survey.cell_counts(self) -> Text {
  sounded = sea().count(cell => @sounds(cell))
  "covered={@covered.size} sounded={sounded} surveyed={sea().count(cell => @surveys(cell))}"
}

data Least { cm: Int, text: Text }

// A survey's soundings in the cell, with the shallowest first, and equals as they were sent.
fn Survey.depths(self, cell: Corner) -> List<Least> {
  @soundings.filter(it => it.cell == cell).sorted_by(it => it.reading_cm).map(it => {
    cm = it.reading_cm + @offset_cm
    Least { cm, text: "{meters(cm)} {meters(it.east_cm)} {meters(it.north_cm)} {@title()}" }
  })
}

fn by_name(chart: [Survey]) -> List<Survey> { chart.sorted_by(survey => survey.name[..]) }

fn Survey.superseded_by(self, chart: [Survey], cell: Corner) -> Text? {
  by_name(chart)
    .first_where(other => {
      other.surveys(cell) and other.lateness > @lateness and other.poorness <= @poorness
    })?.name
}

// Of equals, this gives the survey whose name sorts first.
fn least(chart: [Survey], cell: Corner) -> Least? {
  counted = by_name(chart).filter(survey => survey.superseded_by(chart, cell) is none)
  counted.flat_map(survey => survey.depths(cell)).sorted_by(it => it.cm).first()
}

// The rows for the cells that are deeper in one chart than in another, or have no sounding in it.
pub fn review_rows(before: [Survey], after: [Survey]) -> List<Text> {
  sea().filter_map(cell => {
    was = try least(before, cell)
    now = least(after, cell) else return "LOST {cell.0} {cell.1} {was.text}"
    if now.cm > was.cm { "DEEPER {cell.0} {cell.1} {was.text} {now.text}" } else { none }
  })
}

// The number of cells in which the survey has a sounding that's shallower than the chart's depth.
pub fn Survey.hidden_count(self, chart: [Survey]) -> Int {
  sea()
    .count(cell => least(chart, cell) is some(given) and @depths(cell).any(it => it.cm < given.cm))
}

fn is_surveyed(chart: [Survey], cell: Corner) -> Bool { chart.any(it => it.surveys(cell)) }

fn verdict_row(chart: [Survey], cell: Corner, place: Str) -> Text {
  kind = if is_surveyed(chart, cell) { "DEPTH" } else { "UNKNOWN" }
  if least(chart, cell) is some(it) { "{kind} {place} {it.text}" } else { "{kind} {place}" }
}

fn Survey.finding(self, cell: Corner) -> Text? {
  depths = @depths(cell)
  "{(try depths.first()).text} {if @covered.has(cell) { "covered" } else { "spot" }}"
}

// The rows that end the reply to CELL. Nothing else in the model knows of withdrawn surveys.
pub fn withdrawn_rows(withdrawn: [Survey], cell: Corner) -> List<Text> {
  by_name(withdrawn).filter_map(survey => "WITHDRAWN {try survey.finding(cell)}")
}

// The rows that begin it.
pub fn cell_rows(chart: [Survey], cell: Corner) -> List<Text> {
  [verdict_row(chart, cell, "{cell.0} {cell.1}")] + by_name(chart).filter_map(survey => {
    text = try survey.finding(cell)
    match survey.superseded_by(chart, cell) {
      some(name) => "SUPERSEDED {text} by={name}"
      none => "COUNTS {text}"
    }
  })
}

// A corridor that winds through the whole sea, from the middle of one cell to the next.
pub const corridor = "1  -15 -5  15 -5  15 5  -15 5  -15 15  15 15"

// Its cells, each with its distance along the route. A turn's cell comes twice.
const passed: List<(Int, Corner)> = [
  (0, (-20, -10)),
  (10, (-10, -10)),
  (20, (0, -10)),
  (30, (10, -10)),
  (30, (10, -10)),
  (40, (10, 0)),
  (40, (10, 0)),
  (50, (0, 0)),
  (60, (-10, 0)),
  (70, (-20, 0)),
  (70, (-20, 0)),
  (80, (-20, 10)),
  (80, (-20, 10)),
  (90, (-10, 10)),
  (100, (0, 10)),
  (110, (10, 10)),
]

pub fn route_rows(chart: [Survey]) -> List<Text> {
  passed.map(((along, cell)) => verdict_row(chart, cell, "{along} {cell.0} {cell.1}"))
}

// The route's rows for a ship that needs this depth: the unknown cells, and the shallower ones.
pub fn shallow_rows(chart: [Survey], needs_cm: Int) -> List<Text> {
  passed
    .filter(((_, cell)) => {
      not is_surveyed(chart, cell) or (least(chart, cell) is some(it) and it.cm < needs_cm)
    })
    .map(((along, cell)) => verdict_row(chart, cell, "{along} {cell.0} {cell.1}"))
}

pub fn least_reply(chart: [Survey], revision: Int) -> List<Text> {
  points = passed.filter_map(((along, cell)) => {
    it = try least(chart, cell)
    Least { ..it, text: "SHALLOWEST {along} {cell.0} {cell.1} {it.text}" }
  })

  surveyed = passed.count(((_, cell)) => is_surveyed(chart, cell))
  points.sorted_by(it => it.cm).first_items(1).map(it => it.text)
    + ["OK revision={revision} surveyed={surveyed} unknown={passed.size - surveyed}"]
}
