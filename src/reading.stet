// What a Pass lets someone read. access.stet says who gets one.
part of state

pub fn State.is_correct(self, pass: Pass) -> Bool {
  claim succeeds == @problems.has(pass.thread.problem_id)
  claim if succeeds { result == @is_right(pass.thread) }

  @target(pass.thread.problem_id).accepts(pass.thread.number)
}

// A note gives away the right number that it leads to, so it's only for those who may open that
// number's thread: staff, and the students who have entered it.
pub fn State.note(self, pass: Pass) -> Note? {
  claim succeeds == @problems.has(pass.thread.problem_id)
  claim if succeeds { @is_true_note(pass.viewer.student_id(), pass.thread, result) }

  (found, right) = try note.find(pass.thread.number, @target(pass.thread.problem_id))
  if @may_open(pass.viewer, ThreadId { ..pass.thread, number: right }) { found } else { none }
}

fn State.thread(self, pass: Pass) -> Thread {
  @threads.get(pass.thread) else panic("a Pass is for a thread that exists")
}

pub fn State.headcount(self, pass: Pass) -> Int { @entries.count_under(pass.thread) }

pub fn State.entry(self, pass: Pass, student_id: Str) -> Entry {
  @entries.get((pass.thread, student_id)) else fail calls.not_found("There's no such result here.")
}

pub fn State.entries_in(self, pass: Pass) -> List<(EntryKey, Entry)> {
  claim every row in result { row.0.0 == pass.thread }
  claim identical(result, @results_in(pass.thread))

  rows = @entries.all().under(pass.thread).to_list()
  proof walks.same_rows(
    rows,
    @results_in(pass.thread),
    @entries.contents(),
    @entries.contents(),
    key => key.0 == pass.thread,
  )
  rows
}

// How many different students are in these threads.
pub fn State.students_across(self, passes: [Pass]) -> Int {
  @student_ids(passes.map(pass => pass.thread)).size
}

fn State.student_ids(self, among: [ThreadId]) -> Set<Text> {
  claim every id: Text {
    result.has(id) == any thread in among { @is_in(id, thread) }
  }

  var ids = Set<Text>()
  for done, thread in among {
    invariant every id: Text {
      ids.has(id) == any earlier in among[..done] { @is_in(id, earlier) }
    }

    @add_students(edit ids, thread)
  }

  ids
}

fn State.add_students(self, edit ids: Set<Text>, thread: ThreadId) {
  claim every id: Text { ids.has(id) == ((old ids).has(id) or @is_in(id, thread)) }

  own = @entries.all().under(thread).keys().map(key => key.1)
  prove every id: Text { own.has(id) == @is_in(id, thread) }
  for done, student_id in own {
    invariant every id: Text { ids.has(id) == ((old ids).has(id) or own[..done].has(id)) }

    ids.add(student_id)
  }
}

// ## Who has got it right

fn State.right_students(self, problem_id: Str) -> Set<Text> {
  claim succeeds == @problems.has(problem_id)
  claim if succeeds { @are_solvers(problem_id, result) }

  target = @target(problem_id)
  prove every other: ThreadId {
    if other.problem_id == problem_id { @is_right(other) == target.is_met_by(other.number) }
  }

  all = @threads.all_with_key(it => it.problem, problem_id).keys()
  right = all.filter(thread => target.accepts(thread.number))
  prove every thread: ThreadId {
    right.has(thread)
      == (thread.problem_id == problem_id and @has_thread(thread) and @is_right(thread))
  }

  @student_ids(right)
}

// Only staff are told who is in a right thread.
pub fn State.solvers(self, viewer: Viewer, problem_id: Str) -> Set<Text>? {
  claim if viewer.role is :student or @problems.has(problem_id) { succeeds }
  claim if succeeds { (result is none) == (viewer.role is :student) }
  claim if succeeds and result is some(ids) { @are_solvers(problem_id, ids) }

  if not viewer.may(:see_everything) { return none }
  @right_students(problem_id)
}

// How many of the people in a thread aren't in any right one.
pub fn State.stuck_count(self, pass: Pass) -> Int {
  claim succeeds == @problems.has(pass.thread.problem_id)
  claim if succeeds { result == @stuck_in(pass.thread) }

  @count_without(pass, @right_students(pass.thread.problem_id))
}

// The same, for a list of threads, which only has to find the problem's solvers once.
pub fn State.count_without(self, pass: Pass, solvers: Set<Text>) -> Int {
  claim if @are_solvers(pass.thread.problem_id, solvers) { result == @stuck_in(pass.thread) }

  seats = @entries.all().under(pass.thread).keys()
  prove every key in seats { @entries.row(key) is not none }
  proof walks.same_keys(
    seats,
    @seats_in(pass.thread),
    key => key.0 == pass.thread and @entries.row(key) is not none,
  )
  prove if @are_solvers(pass.thread.problem_id, solvers) {
    every key in seats {
      solvers.has(key.1) == @has_found_answer(key.1, pass.thread.problem_id)
    }
  }

  seats.count(key => not solvers.has(key.1))
}

// ## Explanations

// The explanation whose range has this thread's number. Ranges don't overlap, so it can only be the
// last one that starts at or below that.
fn ranged_row_over(table: Pins, thread: ThreadId) -> (ThreadId, Pin)? {
  claim identical(result, covering(table, thread))

  proof if last_start(table, thread) is some(last) { no_start_is_nearer(table, thread, last) }
  key = try nearest_start(table, thread).first()
  if key.problem_id != thread.problem_id { return none }
  if not key.number.has_own_rank() { panic("a range starts at a number that was typed") }
  pin = try table.get(key)
  proof nearest_is_not_above(table, thread)
  prove starts_by(table, key, thread)
  prove last_start(table, thread) == key
  if pin.range(key).has(thread.number) { (key, pin) } else { none }
}

// Gives at most one key, which may be an earlier problem's.
fn nearest_start(table: Pins, thread: ThreadId) -> List<ThreadId> {
  end = (thread.problem_id, thread.number.rank())
  table.all_by(it => it.start).through(end).reversed().limit(1).keys()
}

proof fn nearest_is_not_above(table: Pins, thread: ThreadId) {
  claim if nearest_start(table, thread) returns keys {
    every key in keys {
      if key.problem_id == thread.problem_id { key.number.rank() <= thread.number.rank() }
    }
  }
}

proof fn no_start_is_nearer(table: Pins, thread: ThreadId, start: ThreadId) {
  require starts_by(table, start, thread)
  claim if nearest_start(table, thread) returns keys { keys.size == 1 }
  claim if nearest_start(table, thread) returns keys and keys.size == 1 {
    keys[0].problem_id == thread.problem_id
  }

  claim if nearest_start(table, thread) returns keys
      and keys.size == 1
      and keys[0].problem_id == thread.problem_id {
    start.number.rank() <= keys[0].number.rank()
  }
}

// A right thread has no slip, even if a range spans it.
fn State.ranged_row_in(self, pass: Pass) -> (ThreadId, Pin)? {
  found = try ranged_row_over(@pins, pass.thread)
  if @is_correct(pass) { none } else { found }
}

pub fn State.pin_without_range(self, pass: Pass) -> Pin? {
  (try @ranged_row_in(pass)).1.without_range()
}

// Only staff are told the range of a thread's explanation.
pub fn State.ranged_pin(self, pass: Pass) -> RangedPin? {
  if not pass.viewer.may(:see_everything) { return none }
  (key, pin) = try @ranged_row_in(pass)
  RangedPin(key, pin)
}

// ## Replies

pub fn State.replies_in(self, pass: Pass) -> List<(ReplyKey, Reply)> {
  claim every row in result { row.0.0 == pass.thread }
  claim identical(result, @said_in(pass.thread))

  @replies_under(pass.thread)
}

fn State.replies_under(self, thread: ThreadId) -> List<(ReplyKey, Reply)> {
  claim identical(result, @said_in(thread))

  rows = @replies.all().under(thread).to_list()
  prove every row in rows { row.0.0 == thread }
  proof walks.same_rows(
    rows,
    @said_in(thread),
    @replies.contents(),
    @replies.contents(),
    key => key.0 == thread,
  )
  rows
}

fn State.room_taken(self, thread: ThreadId) -> Int {
  claim result == @room_taken_in(thread)

  proof { unfold @room_taken_in(thread) }
  @replies_under(thread).sum(row => row.1.room_taken())
}

pub fn State.reply_count(self, pass: Pass) -> Int { @replies.count_under(pass.thread) }

pub fn State.reply(self, pass: Pass, position: Int) -> Reply {
  @replies.get((pass.thread, position)) else fail calls.not_found("That reply has been deleted.")
}

// ## What's new

fn State.bookmark(self, pass: Pass) -> Int { @bookmarks.get((pass.thread, pass.viewer.id)) else 0 }

pub fn State.unread_count(self, pass: Pass) -> Int {
  claim result == @unread_in(pass.thread, pass.viewer.id)

  var count = 0
  for position in @bookmark(pass)..@thread(pass).last_position {
    invariant count == range_list(@bookmark(pass), position)
      .count(at => @is_others_reply(pass.thread, at + 1, pass.viewer.id))

    is_own = @replies.read((pass.thread, position + 1), reply => reply.author_id == pass.viewer.id)
    if is_own == false { count += 1 }
  }

  count
}

pub fn State.has_unread_pin(self, pass: Pass) -> Bool {
  pin = @pin_without_range(pass) else return false
  is_read = @pins_read.get((pass.thread, pass.viewer.id)) == pin.revision
    or pin.is_read_by_bookmark(@bookmark(pass))
  not is_read and pin.author_id != pass.viewer.id
}

pub fn State.has_new_verdict(self, pass: Pass) -> Bool {
  seen = @verdicts_seen.get((pass.thread, pass.viewer.id)) else return false
  not pass.viewer.is_staff() and seen != @is_correct(pass)
}

// ## Pointers

// All that someone may learn of a thread that they aren't in.
pub data Pointer { number: Number, headcount: Int, may_open: Bool }

// The threads that are a power of ten away, apart from the right ones. Nothing takes such a one's
// place, so a student can't tell it from a number that nobody got.
pub fn State.pointers(self, pass: Pass) -> List<Pointer> {
  claim succeeds == @problems.has(pass.thread.problem_id)
  claim if succeeds { @are_true_pointers(pass.viewer, pass.thread, result) }

  others = @neighbors(pass.thread)
  pointers = others.map(other => Pointer {
    number: other.number,
    headcount: @entries.count_under(other),
    may_open: @may_open(pass.viewer, other),
  })

  prove every i, other in others { pointers[i].number == other.number }
  prove every i, other in others {
    other == ThreadId { ..pass.thread, number: pointers[i].number }
  }

  prove others.strictly_sorted((a, b) => a.number.exponent < b.number.exponent)
  pointers
}

fn State.neighbors(self, thread: ThreadId) -> List<ThreadId> {
  claim succeeds == @problems.has(thread.problem_id)
  claim if succeeds { are_keys(result, other => @is_neighbor(thread, other)) }

  target = @target(thread.problem_id)
  prove every other: ThreadId {
    if other.problem_id == thread.problem_id { @is_right(other) == target.is_met_by(other.number) }
  }

  @threads
    .all_with_key(it => it.problem, thread.problem_id)
    .keys()
    .filter(
      other => other.number.is_power_of_ten_from(thread.number) and not target.accepts(other.number)
    )
}
