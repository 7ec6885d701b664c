// These tests break each rule on purpose. The mutations never do, so nothing else would notice if a
// rule were weakened or removed.

const gas_problem = Problem {
  assignment: "Week 1",
  title: "Gas",
  statement: "How much?",
  unit: "L",
  digits: 2,
  tries: 2,
}

// Ann has entered 2.46, and so is in the thread for 2.5, where she has written.
fn sample_state() -> State {
  var sample = State {}
  force_problem(edit sample, "gas")
  force_entry(edit sample, "ann", "2.46", thread("2.5"))
  force_reply(edit sample, 1, "ann")
  sample
}

fn force_problem(edit db: State, id: Str) {
  db.problems.put(id, gas_problem)
  db.answers.put(id, Private(id, "24.5"))
}

// Tia is the only one of the staff who writes.
fn force_reply(edit db: State, position: Int, author_id: Str, text: Prose = "Hello") {
  reply = Reply { author_id, is_from_staff: author_id == "tia", text, written_at: Moment.epoch() }
  db.replies.put((thread("2.5"), position), reply)
  db.threads.put(thread("2.5"), Thread { last_position: position })
}

fn thread(number: NumberText) -> ThreadId {
  ThreadId { problem_id: "gas", number: value_of(number) }
}

// Saves a result with none of add_entry's checks.
fn force_entry(edit db: State, student_id: Str, typed: NumberText, id: ThreadId) {
  if not db.threads.has(id) { db.threads.put(id, Thread {}) }
  db.entries.put((id, student_id), Entry { typed, working: "PV = nRT", entered_at: Moment.epoch() })
}

// Returns the name of the rule that refuses this edit of the sample, or none if it's allowed.
fn refusal(user_id: Str, role: Role, make_edit: fn(edit State)) -> Text? {
  refusal_from(sample_state(), user_id, role, make_edit)
}

fn refusal_from(before: State, user_id: Str, role: Role, make_edit: fn(edit State)) -> Text? {
  var after = copy before, tx = saved_state.fake_tx(user_id, Moment.epoch(), role.rank())
  make_edit(edit after)
  saved_state.run_rules(before, after, edit tx)
  tx.broken_rule.map(rule => "{rule.text()}")
}

test "only staff can set someone else's name" {
  expect refusal("ann", :student, db => db.names.put("ann", "Ann")) is none
  expect refusal("tia", :assistant, db => db.names.put("ann", "Ann")) is none
  expect refusal("bo", :student, db => db.names.put("ann", "Ann"))
    == "only staff can set someone else's name"
}

test "nobody renames someone whom they couldn't disable" {
  (own_role, their_role) = (each(Role.assistant, :instructor), each(Role.all))
  var before = State {}, tx = saved_state.fake_tx("tia", Moment.epoch(), own_role.rank())
  bo = members.add_account(edit tx, "bo", members.no_password(), database)
  members.set_role(edit tx, bo.id, their_role.rank(), members.allowed_by_app(), database)
  before.names.put(bo.id, "Bo")

  var after = copy before
  after.names.put(bo.id, "Robert")
  saved_state.run_rules(before, after, edit tx)
  broken = tx.broken_rule.map(rule => "{rule.text()}")
  expect if own_role is :instructor or their_role is :student {
    broken is none
  } else {
    broken == "nobody renames someone whom they couldn't disable"
  }
}

test "only an instructor closes or reopens joining" {
  rule = "only an instructor closes or reopens joining"
  (was_open, role) = (each(true, false), each(Role.all))
  before = State { is_joining_open: was_open }
  broken = refusal_from(before, "ann", role, db => { db.is_joining_open = not was_open })
  expect if role is :instructor { broken is none } else { broken == rule }
}

test "only staff add someone while joining is closed" {
  var closed = State { is_joining_open: false }
  closed.names.put("ann", "Ann")
  expect refusal_from(closed, "bo", :student, db => db.names.put("bo", "Bo"))
    == "only staff add someone while joining is closed"
  expect refusal_from(closed, "tia", :assistant, db => db.names.put("bo", "Bo")) is none
  expect refusal_from(closed, "ann", :student, db => db.names.put("ann", "Annie")) is none
}

test "only an instructor changes a problem" {
  rule = "only an instructor changes a problem"
  expect refusal("ida", :instructor, db => force_problem(edit db, "more")) is none
  expect refusal("tia", :assistant, db => db.problems.put("more", gas_problem)) == rule
  expect refusal("ann", :student, db => db.problems.remove("gas")) == rule
  expect refusal("tia", :assistant, db => db.answers.put("gas", Private("gas", "1"))) == rule
}

test "a result and its working are their student's" {
  rule = "a result and its working are their student's"
  expect refusal("bo", :student, db => force_entry(edit db, "bo", "2.5", thread("2.5"))) is none
  expect refusal("bo", each(Role.all), db => force_entry(edit db, "cy", "2.5", thread("2.5")))
    == rule
  expect refusal("bo", each(Role.all), db => set_anns_working(edit db, "I cheated")) == rule
  expect refusal("ann", :student, db => set_anns_working(edit db, "V = nRT/P")) is none
  expect refusal("tia", :assistant, db => set_anns_working(edit db, "")) is none
  expect refusal("bo", :student, db => set_anns_working(edit db, "")) == rule
}

fn set_anns_working(edit db: State, working: Working) {
  _ = db.entries.update((thread("2.5"), "ann"), entry => { entry.working = working })
}

test "a result isn't taken back or changed" {
  rule = "a result isn't taken back or changed"
  expect refusal("ann", :student, db => db.entries.remove((thread("2.5"), "ann"))) == rule
  expect refusal("ann", :student, db => force_entry(edit db, "ann", "2.5", thread("2.5"))) == rule
}

test "a new result is within an open problem's tries" {
  expect refusal("ann", :student, db => force_entry(edit db, "ann", "3", thread("3"))) is none
  expect refusal("ann", :student, db => {
    force_entry(edit db, "ann", "3", thread("3"))
    force_entry(edit db, "ann", "4", thread("4"))
  }) == "a new result is within an open problem's tries"

  expect refusal("ida", :instructor, db => {
    db.problems.put("gas", Problem { ..gas_problem, is_closed: true })
    force_entry(edit db, "ida", "3", thread("3"))
  }) == "a new result is within an open problem's tries"
}

test "staff don't enter results" {
  staff = each(Role.assistant, :instructor)
  expect refusal("tia", staff, db => force_entry(edit db, "tia", "3", thread("3")))
    == "staff don't enter results"
}

test "a problem has its answer" {
  rule = "a problem has its answer"
  expect refusal("ida", :instructor, db => db.problems.put("more", gas_problem)) == rule
  expect refusal("ida", :instructor, db => db.answers.remove("gas")) == rule
  expect refusal("ida", :instructor, db => db.answers.put("gas", Private("more", "1"))) == rule
}

test "a result is in the thread for its rounded value" {
  wrong_thread = thread(each("2.46", "2.4", "25"))
  expect refusal("bo", :student, db => force_entry(edit db, "bo", "2.46", wrong_thread))
    == "a result is in the thread for its rounded value"
  expect refusal("ida", :instructor, db => db.threads.remove(thread("2.5")))
    == "a thread isn't removed"
}

test "a problem that has results or explanations keeps its digits and its unit" {
  rule = "a problem that has results or explanations keeps its digits and its unit"
  changed = each(
    Problem { ..gas_problem, digits: 3 },
    Problem { ..gas_problem, unit: "mL" },
    Problem { ..gas_problem, unit: "l" },
    Problem { ..gas_problem, unit: "" },
  )
  var before = State {}
  force_problem(edit before, "gas")
  expect refusal_from(before, "ida", :instructor, db => db.problems.put("gas", changed)) is none

  if each(true, false) { before = sample_state() } else { force_pin(edit before, "3", "4") }
  expect refusal_from(before, "ida", :instructor, db => db.problems.put("gas", changed)) == rule
  expect refusal_from(before, "ida", :instructor, db => db.problems.remove("gas")) == rule
}

test "a reply is its author's, though staff may delete it" {
  rule = "a reply is its author's, though staff may delete it"
  expect refusal("ann", :student, db => force_reply(edit db, each(1, 2), "ann", "New")) is none
  expect refusal("ann", :student, db => force_reply(edit db, 2, "bo")) == rule
  expect refusal("tia", :assistant, db => force_reply(edit db, 1, each("ann", "tia"), "New"))
    == rule
  expect refusal("tia", :assistant, db => db.replies.remove((thread("2.5"), 1))) is none
  expect refusal("bo", :student, db => db.replies.remove((thread("2.5"), 1))) == rule
}

test "a student writes only in their own threads" {
  expect refusal("tia", :assistant, db => force_reply(edit db, 2, "tia")) is none
  expect refusal("bo", :student, db => force_reply(edit db, 2, "bo"))
    == "a student writes only in their own threads"
}

test "a reply is marked as staff's only if staff wrote it" {
  rule = "a reply is marked as staff's only if staff wrote it"
  expect refusal("ann", :student, db => {
    force_reply(edit db, 2, "ann")
    _ = db.replies.update((thread("2.5"), each(1, 2)), reply => { reply.is_from_staff = true })
  }) == rule

  // Ann has become an assistant. Her new replies are marked, and her old one stays as it was.
  expect refusal("ann", :assistant, db => force_reply(edit db, 2, "ann")) == rule
  expect refusal("ann", :assistant, db => force_reply(edit db, 1, "ann", "New")) is none
}

test "words that a student saves aren't marked as staff's, even if they once were staff" {
  var before = sample_state()
  force_entry(edit before, "tia", "2.5", thread("2.5"))
  force_reply(edit before, 2, "tia")
  role = each(Role.all)
  broken = refusal_from(before, "tia", role, db => force_reply(edit db, 2, "tia", "New"))
  expect if role is :student {
    broken == "a reply is marked as staff's only if staff wrote it"
  } else {
    broken is none
  }
}

test "a new reply goes at the end of its thread" {
  rule = "a new reply goes at the end of its thread"
  expect refusal("ann", :student, db => force_reply(edit db, 0, "ann")) == rule
  expect refusal("ann", :student, db => {
    force_reply(edit db, 2, "ann")
    db.threads.put(thread("2.5"), Thread { last_position: 1 })
  }) == rule
}

test "only staff pin, and in their own name" {
  rule = "only staff pin, and in their own name"
  pin = Pin { slip: "Celsius", text: "Use kelvin.", author_id: "ann", pinned_at: Moment.epoch() }

  expect refusal("ann", :assistant, db => db.pins.put(thread("2.5"), pin)) is none
  expect refusal("ann", :student, db => db.pins.put(thread("2.5"), pin)) == rule
  expect refusal("tia", :assistant, db => db.pins.put(thread("2.5"), pin)) == rule
}

fn force_pin(edit db: State, from: NumberText, to: NumberText) {
  pin = Pin {
    slip: "Slip",
    text: "Why",
    author_id: "tia",
    pinned_at: Moment.epoch(),
    to: value_of(to),
  }

  db.pins.put(thread(from), pin)
}

test "no number has two explanations" {
  var before = sample_state()
  force_pin(edit before, "3.0", "4.0")
  expect refusal_from(before, "tia", :assistant, db => force_pin(edit db, "4.1", "10")) is none
  expect refusal_from(before, "tia", :assistant, db => force_pin(edit db, "3.0", "10")) is none
  (from, to): (NumberText, NumberText) =
    each(("4.0", "10"), ("-5", "3.0"), ("3.2", "3.4"), ("0", "50"), ("6", "5"))
  expect refusal_from(before, "tia", :assistant, db => force_pin(edit db, from, to))
    == "no number has two explanations"
}

test "a start refuses saved ranges that overlap" {
  var saved = sample_state()
  force_pin(edit saved, "3.0", "4.0")
  expect saved.are_all_apart()
  force_pin(edit saved, "4.0", "5.0")
  expect not saved.are_all_apart()
}

test "a range is rounded to its problem's digits" {
  rule = "a range is rounded to its problem's digits"
  expect refusal("tia", :assistant, db => force_pin(edit db, "3.01", "4")) == rule
  expect refusal("tia", :assistant, db => force_pin(edit db, "3", "4.01")) == rule
  expect refusal_from(State {}, "tia", :assistant, db => force_pin(edit db, "3", "4")) == rule
}

test "nobody marks a thread as read for someone else" {
  expect refusal("ann", :student, db => db.bookmarks.put((thread("2.5"), "ann"), 1)) is none
  expect refusal("tia", :assistant, db => db.bookmarks.put((thread("2.5"), "ann"), 1))
    == "nobody marks a thread as read for someone else"
  expect refusal("ann", :student, db => db.pins_read.put((thread("2.5"), "ann"), "r1")) is none
  expect refusal("tia", :assistant, db => db.pins_read.put((thread("2.5"), "ann"), "r1"))
    == "nobody marks a thread as read for someone else"
}

test "only a result's student marks its verdict as seen" {
  rule = "only a result's student marks its verdict as seen"
  seat: EntryKey = (thread("2.5"), "ann")
  expect refusal("ann", :student, db => db.verdicts_seen.put(seat, false)) is none
  expect refusal("ida", :instructor, db => db.verdicts_seen.put(seat, false)) is none
  expect refusal("tia", :assistant, db => db.verdicts_seen.put(seat, false)) == rule
  expect refusal("bo", :student, db => db.verdicts_seen.put((thread("2.5"), "bo"), false)) == rule

  var before = sample_state()
  before.verdicts_seen.put(seat, true)
  expect refusal_from(before, "ida", :instructor, db => db.verdicts_seen.remove(seat)) == rule
}

test "a student's new reply is within their limit" {
  var full = sample_state()
  for position in 2..=100 { force_reply(edit full, position, "ann") }
  expect refusal("ann", :student, db => {
    for position in 2..=100 { force_reply(edit db, position, "ann") }
  }) is none

  expect refusal_from(full, "ann", :student, db => force_reply(edit db, 101, "ann"))
    == "a student's new reply is within their limit"

  // Someone who was over it before there was a limit can still edit and delete.
  for position in 101..=102 { force_reply(edit full, position, "ann") }
  expect refusal_from(full, "ann", :student, db => force_reply(edit db, 102, "ann", "New")) is none
  expect refusal_from(full, "ann", :student, db => db.replies.remove((thread("2.5"), 1))) is none
}

test "students' replies don't outgrow their thread" {
  rule = "students' replies don't outgrow their thread"
  (count, length) = each((2_000, 1), (2_000, 500), (1_000, 1_000), (400, 3_000))
  (text, longer): (Prose, Prose) = ("é".repeat(length), "é".repeat(length + 500))
  var full = sample_state()
  for position in 1..=count {
    force_reply(edit full, position, if position == 1 { "ann" } else { "bo" }, text)
  }

  expect refusal_from(full, "ann", :student, db => force_reply(edit db, count + 1, "ann", "?"))
    == rule
  expect refusal_from(full, "ann", :student, db => force_reply(edit db, 1, "ann", longer)) == rule
  expect refusal_from(full, "ann", :student, db => force_reply(edit db, 1, "ann", "Hm")) is none
  expect refusal_from(full, "tia", :assistant, db => force_reply(edit db, count + 1, "tia")) is none
}

test "a thread starts with a result" {
  expect refusal("ann", each(Role.all), db => db.threads.put(thread("3"), Thread {}))
    == "a thread starts with a result"
}

test "a student marks only their own threads as read" {
  expect refusal("tia", :assistant, db => db.bookmarks.put((thread("2.5"), "tia"), 1)) is none
  expect refusal("bo", :student, db => db.bookmarks.put((thread("2.5"), "bo"), 1))
    == "a student marks only their own threads as read"
  expect refusal("bo", :student, db => db.pins_read.put((thread("2.5"), "bo"), "r1"))
    == "a student marks only their own threads as read"
}

test "a start refuses saved results that are in the wrong thread" {
  var saved = sample_state()
  expect saved.is_sorted()
  force_entry(edit saved, "bo", "2.44", thread("2.5"))
  expect not saved.is_sorted()
}

test "a result isn't saved, or started on, without its thread" {
  var saved = sample_state()
  saved.threads.remove(thread("2.5"))
  expect not saved.is_sorted()
  entry = Entry { typed: "3", working: "", entered_at: Moment.epoch() }
  expect refusal("bo", :student, db => db.entries.put((thread("3"), "bo"), entry))
    == "a result is in the thread for its rounded value"
}
