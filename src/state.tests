import time
import ./grid { Point }
import ./survey { Header }

fn one_sounding(name: Name) -> Frozen<Survey> {
  date = time.Date { year: 2020, month: 5, day: 1 }
  var survey = Survey(Header { name, date, quality: :b, offset: 0 })
  survey.add_sounding(Point { east: 0, north: 0 }, 5)
  Frozen.of(survey)
}

// Returns whether the rules allow this edit, once "bar" has been committed and "gone" withdrawn.
fn is_allowed(make_edit: fn(edit State) fails Rejection) -> Bool {
  var before = State()
  _ = before.submit(one_sounding("bar"))
  _ = before.commit("bar", 1)
  _ = before.submit(one_sounding("gone"))
  _ = before.commit("gone", 3)
  _ = before.withdraw("gone", 4)

  var after = copy before, tx = saved_state.fake_tx("", Moment.epoch())
  make_edit(edit after)
  saved_state.run_rules(before, after, edit tx)
  tx.broken_rule is none
}

test "a committed survey can't be changed or removed" {
  expect is_allowed(state => { _ = state.submit(one_sounding("bay")) })
  expect not is_allowed(state => state.ever_committed.remove("bar"))
  expect not is_allowed(state => {
    state.ever_committed.put("bar", Entry { survey: one_sounding("bay"), revision: 2 })
  })
}

test "a withdrawn survey can't be erased or brought back" {
  expect is_allowed(state => { _ = state.withdraw("bar", 5) })
  expect not is_allowed(state => state.ever_committed.remove("gone"))
  expect not is_allowed(state => state.withdrawals.remove("gone"))
  expect not is_allowed(state => state.withdrawals.put("gone", 4))
}
