// These tests break each rule on purpose. The mutations never do, so nothing else would notice if a
// rule were weakened or removed.

const gas_problem = Problem {
  assignment: "Week 1",
  title: "Gas",
  statement: "How much?",
  unit: "L",
  digits: 2,
  tries: 2,
}

// Ann has entered 2.46, and so is in the thread for 2.5, where she has written.
fn sample_state() -> State {
  var sample = State {}
  sample.problems.insert("gas", gas_problem)
  force_entry(edit sample, "ann", "2.46", thread("2.5"))
  force_reply(edit sample, 1, "ann")
  sample
}

fn force_reply(edit db: State, position: Int, author_id: Str, text: Prose = "Hello") {
  reply = Reply { author_id, is_from_staff: false, text, written_at: Moment.epoch() }
  db.replies.put((thread("2.5"), position), reply)
}

fn thread(number: NumberText) -> ThreadId {
  ThreadId { problem_id: "gas", number: value_of(number) }
}

// Saves a result with none of add_entry's checks.
fn force_entry(edit db: State, student_id: Str, typed: NumberText, id: ThreadId) {
  if not db.threads.has(id) { db.threads.put(id, Thread {}) }
  db.entries.put((id, student_id), Entry { typed, working: "PV = nRT", entered_at: Moment.epoch() })
}

// Returns the name of the rule that refuses this edit of the sample, or none if it's allowed.
fn refusal(user_id: Str, role: Role, make_edit: fn(edit State)) -> Text? {
  before = sample_state()
  var after = copy before, tx = saved_state.fake_tx(user_id, Moment.epoch(), role.rank())
  make_edit(edit after)
  saved_state.run_rules(before, after, edit tx)
  tx.broken_rule.map(rule => "{rule.text()}")
}

test "only staff can set someone else's name" {
  expect refusal("ann", :student, db => db.names.put("ann", "Ann")) is none
  expect refusal("tia", :assistant, db => db.names.put("ann", "Ann")) is none
  expect refusal("bo", :student, db => db.names.put("ann", "Ann"))
    == "only staff can set someone else's name"
}

test "only an instructor changes a problem" {
  rule = "only an instructor changes a problem"
  expect refusal("ida", :instructor, db => db.problems.put("more", gas_problem)) is none
  expect refusal("tia", :assistant, db => db.problems.put("more", gas_problem)) == rule
  expect refusal("ann", :student, db => db.problems.remove("gas")) == rule
  expect refusal("tia", :assistant, db => db.answers.put("gas", Private("gas", "1"))) == rule
}

test "a result and its working are their student's" {
  rule = "a result and its working are their student's"
  expect refusal("bo", :student, db => force_entry(edit db, "bo", "2.5", thread("2.5"))) is none
  expect refusal("bo", each(Role.all), db => force_entry(edit db, "cy", "2.5", thread("2.5")))
    == rule
  expect refusal("bo", each(Role.all), db => set_anns_working(edit db, "I cheated")) == rule
  expect refusal("ann", :student, db => set_anns_working(edit db, "V = nRT/P")) is none
  expect refusal("tia", :assistant, db => set_anns_working(edit db, "")) is none
  expect refusal("bo", :student, db => set_anns_working(edit db, "")) == rule
}

fn set_anns_working(edit db: State, working: Working) {
  _ = db.entries.update((thread("2.5"), "ann"), entry => { entry.working = working })
}

test "a result isn't taken back or changed" {
  rule = "a result isn't taken back or changed"
  expect refusal("ann", :student, db => db.entries.remove((thread("2.5"), "ann"))) == rule
  expect refusal("ann", :student, db => force_entry(edit db, "ann", "2.5", thread("2.5"))) == rule
}

test "a new result is within an open problem's tries" {
  expect refusal("ann", :student, db => force_entry(edit db, "ann", "3", thread("3"))) is none
  expect refusal("ann", :student, db => {
    force_entry(edit db, "ann", "3", thread("3"))
    force_entry(edit db, "ann", "4", thread("4"))
  }) == "a new result is within an open problem's tries"

  expect refusal("ida", :instructor, db => {
    db.problems.put("gas", Problem { ..gas_problem, is_closed: true })
    force_entry(edit db, "ida", "3", thread("3"))
  }) == "a new result is within an open problem's tries"
}

test "a result is in the thread for its rounded value" {
  wrong_thread = thread(each("2.46", "2.4", "25"))
  expect refusal("bo", :student, db => force_entry(edit db, "bo", "2.46", wrong_thread))
    == "a result is in the thread for its rounded value"
  expect refusal("ida", :instructor, db => db.threads.remove(thread("2.5")))
    == "a thread isn't removed"
}

test "a problem that has results keeps its digits" {
  rule = "a problem that has results keeps its digits"
  finer = Problem { ..gas_problem, digits: 3 }
  expect refusal("ida", :instructor, db => db.problems.put("gas", finer)) == rule
  expect refusal("ida", :instructor, db => db.problems.remove("gas")) == rule
}

test "a reply is its author's, though staff may delete it" {
  rule = "a reply is its author's, though staff may delete it"
  expect refusal("ann", :student, db => force_reply(edit db, each(1, 2), "ann", "New")) is none
  expect refusal("ann", :student, db => force_reply(edit db, 2, "bo")) == rule
  expect refusal("tia", :assistant, db => force_reply(edit db, 1, each("ann", "tia"), "New"))
    == rule
  expect refusal("tia", :assistant, db => db.replies.remove((thread("2.5"), 1))) is none
  expect refusal("bo", :student, db => db.replies.remove((thread("2.5"), 1))) == rule
}

test "a student writes only in their own threads" {
  expect refusal("tia", :assistant, db => force_reply(edit db, 2, "tia")) is none
  expect refusal("bo", :student, db => force_reply(edit db, 2, "bo"))
    == "a student writes only in their own threads"
}

test "only staff pin, and in their own name" {
  rule = "only staff pin, and in their own name"
  pin = Pin {
    slip: "Celsius",
    text: "Use kelvin.",
    author_id: "ann",
    pinned_at: Moment.epoch(),
    position: 2,
  }

  expect refusal("ann", :assistant, db => db.pins.put(thread("2.5"), pin)) is none
  expect refusal("ann", :student, db => db.pins.put(thread("2.5"), pin)) == rule
  expect refusal("tia", :assistant, db => db.pins.put(thread("2.5"), pin)) == rule
}

test "nobody marks a thread as read for someone else" {
  expect refusal("ann", :student, db => db.bookmarks.put((thread("2.5"), "ann"), 1)) is none
  expect refusal("tia", :assistant, db => db.bookmarks.put((thread("2.5"), "ann"), 1))
    == "nobody marks a thread as read for someone else"
}

test "a start refuses saved results that are in the wrong thread" {
  var saved = sample_state()
  expect saved.is_sorted()
  force_entry(edit saved, "bo", "2.44", thread("2.5"))
  expect not saved.is_sorted()
}

test "a result isn't saved, or started on, without its thread" {
  var saved = sample_state()
  saved.threads.remove(thread("2.5"))
  expect not saved.is_sorted()
  entry = Entry { typed: "3", working: "", entered_at: Moment.epoch() }
  expect refusal("bo", :student, db => db.entries.put((thread("3"), "bo"), entry))
    == "a result is in the thread for its rounded value"
}
