// These tests break each rule on purpose. The mutations never do, so nothing else would notice if a
// rule were weakened or removed.

const gas_problem = Problem {
  assignment: "Week 1",
  title: "Gas",
  statement: "How much?",
  unit: "L",
  digits: 2,
  tries: 2,
}

fn sample_state() -> State {
  var sample = State {}
  sample.problems.insert("gas", gas_problem)
  sample
}

// Returns the name of the rule that refuses this edit of the sample, or none if it's allowed.
fn refusal(user_id: Str, role: Role, make_edit: fn(edit State)) -> Text? {
  before = sample_state()
  var after = copy before, tx = saved_state.fake_tx(user_id, Moment.epoch(), role.rank())
  make_edit(edit after)
  saved_state.run_rules(before, after, edit tx)
  tx.broken_rule.map(rule => "{rule.text()}")
}

test "only staff can set someone else's name" {
  expect refusal("ann", :student, db => db.names.put("ann", "Ann")) is none
  expect refusal("tia", :assistant, db => db.names.put("ann", "Ann")) is none
  expect refusal("bo", :student, db => db.names.put("ann", "Ann"))
    == "only staff can set someone else's name"
}

test "only an instructor changes a problem" {
  rule = "only an instructor changes a problem"
  expect refusal("ida", :instructor, db => db.problems.put("more", gas_problem)) is none
  expect refusal("tia", :assistant, db => db.problems.put("more", gas_problem)) == rule
  expect refusal("ann", :student, db => db.problems.remove("gas")) == rule
  expect refusal("tia", :assistant, db => db.answers.put("gas", Private("gas", "1"))) == rule
}
