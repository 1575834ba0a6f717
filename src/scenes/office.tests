// Drives the server with drawn surveys and changes, and compares its replies with the plain model.
import random
import server/scenarios { close, power_loss, start }
import ./helpers { send, send_all, send_anonymously, with_server }
import ./model

with scenarios

// A commit, a withdrawal or both, with the revision, rows and hidden count of its latest review.
data Plan {
  added: model.Survey?,
  removed: model.Survey?,
  reviewed: Int = 0,
  rows: List<Text> = [],
  hidden: Int = 0,
  is_stale: Bool = false,
}

fn Plan.surveys(self) -> List<model.Survey> { [@added, @removed].filter_map(it => it) }

// Returns the requests that review it and carry it out.
fn Plan.requests(self) -> (Text, Text) {
  name = @surveys()[0].name
  if @added is none {
    ("REVIEW WITHOUT {name}", "WITHDRAW {name} {@reviewed}")
  } else {
    ("REVIEW {name}", "COMMIT {name} {@reviewed}")
  }
}

// What the server should have. `chart` is the committed surveys.
type Office {
  chart: List<model.Survey> = [],
  withdrawn: List<model.Survey> = [],
  plans: List<Plan> = [],
  revision: Int = 0,
}

fn Office.chart_after(self, plan: Plan) -> List<model.Survey> {
  @chart.filter(it => it != plan.removed) + plan.surveys().filter(it => it == plan.added)
}

fn Office.hidden_count(self, plan: Plan) -> Int {
  if plan.added is some(survey) { survey.hidden_count(@chart_after(plan)) } else { 0 }
}

fn Office.submit(edit self, survey: model.Survey) {
  requests = survey.requests()
  expect send_all("ann", requests.map(line => line[..])) == List.filled(requests.size, Text("OK"))
  @revision += 1
  expect send("ann", "SUBMIT") == "OK revision={@revision} {survey.cell_counts()}"
  removed = @chart.first_where(it => it.name == survey.replaces)
  @plans.push(@review(Plan { added: survey, removed }))
}

fn Office.review(self, plan: Plan) -> Plan {
  rows = model.review_rows(@chart, @chart_after(plan))
  deeper = rows.count(row => row.starts_with("DEEPER"))
  hidden = @hidden_count(plan)
  var ending = if plan.removed is none { "" } else { " lost={rows.size - deeper}" }
  if hidden > 0 { ending.add(" hidden={hidden}") }
  expect send_all("bo", [plan.requests().0, "FETCH 99"])
    == ["OK revision={@revision} deeper={deeper}{ending}"] + rows + [Text("OK end")]
  Plan { ..plan, reviewed: @revision, rows, hidden, is_stale: false }
}

fn Office.carry_out(edit self, index: Int) {
  var plan = @plans.remove(index)
  if plan.removed is some(survey) and @withdrawn.has(survey) {
    (review, change) = plan.requests()
    expect send_all("bo", [review, change]) == ["ERR not_committed", "ERR not_committed"]
    @plans.push(plan)
    return
  }

  if plan.is_stale {
    expect send("bo", plan.requests().1) == "ERR stale"
    plan = @review(plan)
  }

  @revision += 1
  expect send("bo", plan.requests().1) == "OK revision={@revision}"

  // However long ago the review was, the change deepens or empties just what it listed, and hides
  // as many soundings as it said.
  expect model.review_rows(@chart, @chart_after(plan)) == plan.rows
  expect @hidden_count(plan) == plan.hidden
  @chart = @chart_after(plan)
  if plan.removed is some(survey) { @withdrawn.push(survey) }
  for edit other in @plans {
    for survey in plan.surveys() {
      if other.surveys().any(it => it.shares_a_cell_with(survey)) { other.is_stale = true }
    }
  }
}

fn Office.give_up(edit self, index: Int) {
  survey = @plans.remove(index).added else return
  @revision += 1
  expect send("bo", "DISCARD {survey.name}") == "OK revision={@revision}"
}

// What anyone is told depends on the committed surveys alone.
fn Office.expect_chart(self) {
  expect send_anonymously("pilot", ["ROUTE {model.corridor}", "FETCH 99"])
    == ["OK revision={@revision}"] + model.route_rows(@chart) + [Text("OK end")]
  expect send_anonymously("pilot", ["LEAST {model.corridor}"])
    == model.least_reply(@chart, @revision)

  // These lie among the model's depths, and shift with each change.
  for needs_cm in [-4, 0, 4].map(cm => cm + @revision % 4) {
    route = "ROUTE {model.corridor} NEEDS {model.meters(needs_cm)}"
    expect send_anonymously("pilot", [route, "FETCH 99"])
      == ["OK revision={@revision}"] + model.shallow_rows(@chart, needs_cm) + [Text("OK end")]
  }

  requests = model.sea().map(((west, south)) => "CELL {west} {south}")
  lines = send_anonymously("pilot", requests.map(line => line[..]))
  expect lines == model.sea().flat_map(cell => {
    model.cell_rows(@chart, cell)
      + model.withdrawn_rows(@withdrawn, cell)
      + ["OK revision={@revision}"]
  })
}

fn Office.expect_surveys(self) {
  listed = send_all("bo", ["SURVEYS"]).map(line => {
    line.words().filter(word => not word.starts_with("revision=")).join(" ")
  })

  expect listed
    == @chart.map(it => "COMMITTED {it.listing()}").sorted()
      + @plans.filter_map(it => "PENDING {(try it.added).listing()}").sorted()
      + @withdrawn.map(it => "WITHDRAWN {it.listing()}").sorted()
      + [Text("OK")]
}

fn restart_after_power_loss() {
  for connection in ["ann", "bo", "pilot"] {
    expect send_all(connection, []).is_empty()  // Only an open connection can be closed.
    close(connection)
  }

  power_loss()
  start([])
}

// Several plans wait at once, and are carried out in any order, so some reviews are out of date.
test "the server agrees with a plain list of soundings" (seed: u64) {
  with_server(() => {
    var rng = random.new(seed), office = Office {}
    for round in 0..4 {
      for index in 0..3 {
        var survey = model.random_survey(edit rng, "s{rng.below(10)}-{round}-{index}")
        if rng.below(3) == 0 and rng.choice(office.chart) is some(replaced) {
          survey.replaces = replaced.name
          survey.poorness = rng.below(replaced.poorness + 1)
        }

        office.submit(survey)
      }

      if rng.choice(office.chart) is some(removed) {
        office.plans.push(office.review(Plan { added: none, removed }))
      }

      if rng.below(4) == 0 { restart_after_power_loss() }
      office.expect_surveys()
      if rng.below(2) == 0 { office.give_up(rng.below(office.plans.size)) }
      for _ in 0..if round == 0 { 2 } else { 3 } {
        office.carry_out(rng.below(office.plans.size))
        office.expect_chart()
      }
    }

    restart_after_power_loss()
    office.expect_chart()
    office.expect_surveys()
  })
}
