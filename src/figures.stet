// What it means for a verdict or a figure to be true, for the claims in other files. Nothing runs
// this. It reads the rows itself, so that a slip in reading.stet can't change the meaning too.
part of state

pub spec fn State.has_thread(self, thread: ThreadId) -> Bool { @threads.row(thread) is not none }

pub spec fn State.is_open(self, problem_id: Str) -> Bool {
  @problems.row(problem_id) is some(problem) and not problem.is_closed
}

// The number that the instructor's answer rounds to.
pub spec fn State.right_number(self, problem_id: Str) -> Number? {
  stored = try @answers.row(problem_id)
  answer = try stored.read(private_rows.read_as(problem_id))
  value_of(answer).rounded((try @problems.row(problem_id)).digits)
}

pub spec fn State.margin_of(self, problem_id: Str) -> margin.Margin? {
  @problems.row(problem_id)?.margin
}

pub spec fn State.is_right(self, thread: ThreadId) -> Bool {
  @right_number(thread.problem_id) is some(correct)
    and @margin_of(thread.problem_id) is some(allowed)
    and Target { correct, margin: allowed }.is_met_by(thread.number)
}

// A result's key is its thread and its student, so nobody is counted twice.
pub spec fn State.students_in(self, thread: ThreadId) -> Int { @entries.count_in(:under(thread)) }

pub spec fn State.is_true_of(self, problem_id: Str, summary: Summary) -> Bool {
  thread = ThreadId { problem_id, number: summary.number }
  summary.is_correct == @is_right(thread)
    and summary.headcount == @students_in(thread)
    and summary.reply_count == @replies.count_in(:under(thread))
}

// Staff know every right number, and a student only those that they've entered.
spec fn State.is_known_right(self, student_id: Text?, thread: ThreadId) -> Bool {
  @is_right(thread) and if student_id is some(id) { @is_in(id, thread) }
}

// Whether `shown` is a thread's note for this student, or with none, for staff. There's one exactly
// when it would lead to a right number that they know.
pub spec fn State.is_true_note(self, student_id: Text?, thread: ThreadId, shown: Note?) -> Bool {
  opaque

  (if shown is some(said) {
    not @is_right(thread) and any number: Number {
      said.leads(thread.number, number)
        and @is_known_right(student_id, ThreadId { ..thread, number })
    }
  })
    and every said: Note, number: Number {
      if said.leads(thread.number, number)
          and @is_known_right(student_id, ThreadId { ..thread, number }) {
        shown == said
      }
    }
}

pub spec fn Viewer.student_id(self) -> Text? {
  if @role is :student { @id } else { none }
}

// Whether there's an explanation under `key` whose range has this thread's number.
spec fn covers(table: Pins, key: ThreadId, thread: ThreadId) -> Bool {
  key.problem_id == thread.problem_id
    and table.row(key) is some(pin)
    and key.number.rank() <= thread.number.rank() <= (pin.to else key.number).rank()
}

// Whether `shown` is what a student may know of an explanation whose range has this number.
spec fn State.is_explained_by(self, thread: ThreadId, shown: Pin) -> Bool {
  any key: ThreadId {
    covers(@pins, key, thread) and @pins.row(key)?.without_range() == shown
  }
}

spec fn starts_by(table: Pins, key: ThreadId, thread: ThreadId) -> Bool {
  table.row(key) is not none
    and key.problem_id == thread.problem_id
    and key.number.rank() <= thread.number.rank()
}

// The last explanation that starts at or below this thread's number.
spec fn last_start(table: Pins, thread: ThreadId) -> ThreadId? {
  opaque

  claim if result is some(key) { starts_by(table, key, thread) }
  claim every other: ThreadId {
    if starts_by(table, other, thread) {
      result is some(key) and other.number.rank() <= key.number.rank()
    }
  }

  highest(table.entries().map(row => row.0).filter(key => starts_by(table, key, thread)))
}

spec fn highest(keys: [ThreadId]) -> ThreadId? {
  claim (result is none) == keys.is_empty()
  claim if result is some(top) {
    keys.has(top) and every key in keys { key.number.rank() <= top.number.rank() }
  }

  first = try keys.first()
  later = highest(keys[1..]) else return first
  if first.number.rank() < later.number.rank() { later } else { first }
}

// The explanation whose range has this thread's number.
spec fn covering(table: Pins, thread: ThreadId) -> (ThreadId, Pin)? {
  opaque

  claim if result is some((key, pin)) {
    identical(table.row(key), some(pin)) and covers(table, key, thread)
  }

  claim if are_apart(table) {
    every key: ThreadId {
      if covers(table, key, thread) { result?.0 == key }
    }
  }

  key = try last_start(table, thread)
  if covers(table, key, thread) { (key, try table.row(key)) } else { none }
}

// All that a student may know of the explanation that a thread shows.
spec fn State.explanation_in(self, thread: ThreadId) -> Pin? {
  if @is_right(thread) { none } else { (try covering(@pins, thread)).1.without_range() }
}

// Whether this is the summary of `thread` for one reader, in every field.
pub spec fn State.is_summary(self, reader: Viewer, thread: ThreadId, summary: Summary) -> Bool {
  pin = @explanation_in(thread)
  summary.number == thread.number
    and @is_true_of(thread.problem_id, summary)
    and @is_true_note(reader.student_id(), thread, summary.note)
    and summary.slip == pin?.slip
    and summary.unread == @unread_in(thread, reader.id)
    and summary.has_unread_pin == (pin is some(it) and @is_new_to(reader.id, thread, it))
    and summary.has_new_verdict
      == (reader.role is :student and @verdict_seen((thread, reader.id)) != @is_right(thread))
}

// Whether a student was last shown that their result is right.
spec fn State.verdict_seen(self, seat: EntryKey) -> Bool {
  @verdicts_seen.row(seat) else @is_right(seat.0)
}

spec fn State.is_new_to(self, reader_id: Text, thread: ThreadId, pin: Pin) -> Bool {
  bookmark = @bookmarks.row((thread, reader_id)) else 0
  pin.author_id != reader_id
    and @pins_read.row((thread, reader_id)) != pin.revision
    and if pin.position is some(position) { position > bookmark }
}

// A student's threads for one problem, in the order that they entered them.
spec fn State.threads_of(self, student_id: Text, problem_id: Text) -> [ThreadId] {
  opaque

  claim every thread in result {
    thread.problem_id == problem_id and @is_in(student_id, thread)
  }

  own = @results_of(student_id, problem_id)
  if own.size > Size.max_items() { [] } else { oldest_first(own) }
}

pub spec fn State.are_own_threads(
  self,
  reader: Viewer,
  problem_id: Text,
  summaries: [Summary],
) -> Bool {
  own = @threads_of(reader.id, problem_id)
  summaries.size == own.size
    and every i, summary in summaries { @is_summary(reader, own[i], summary) }
}

spec fn State.seats_in(self, thread: ThreadId) -> [EntryKey] {
  claim are_keys(result, key => key.0 == thread and @entries.row(key) is not none)

  @entries.entries().map(row => row.0).filter(key => key.0 == thread)
}

spec fn State.has_found_answer(self, student_id: Str, problem_id: Str) -> Bool {
  opaque

  any thread: ThreadId {
    thread.problem_id == problem_id
      and @has_thread(thread)
      and @is_right(thread)
      and @is_in(student_id, thread)
  }
}

pub spec fn State.are_solvers(self, problem_id: Str, ids: Set<Text>) -> Bool {
  every id: Text { ids.has(id) == @has_found_answer(id, problem_id) }
}

pub spec fn State.stuck_in(self, thread: ThreadId) -> Int {
  @seats_in(thread).count(key => not @has_found_answer(key.1, thread.problem_id))
}

// Whether `other` is a wrong answer that's a power of ten away.
spec fn State.is_neighbor(self, thread: ThreadId, other: ThreadId) -> Bool {
  @has_thread(other)
    and other.problem_id == thread.problem_id
    and other.number.significand == thread.number.significand
    and other.number.exponent != thread.number.exponent
    and not @is_right(other)
}

// There's a pointer to each neighbor, which says no more than this of it. They're in the order of
// their powers, which can't hint at the right answer.
pub spec fn State.are_true_pointers(
  self,
  viewer: Viewer,
  thread: ThreadId,
  pointers: [Pointer],
) -> Bool {
  pointers.strictly_sorted((a, b) => a.number.exponent < b.number.exponent)
    and (every pointer in pointers {
      // A new field won't compile until it's listed here.
      Pointer { number, headcount, may_open } = pointer
      other = ThreadId { ..thread, number }
      @is_neighbor(thread, other)
        and headcount == @students_in(other)
        and may_open == (viewer.role is not :student or @entries.has((other, viewer.id)))
    })
    and every other: ThreadId {
      if @is_neighbor(thread, other) {
        any pointer in pointers { pointer.number == other.number }
      }
    }
}

// Whether `classmates` has everyone who entered the thread, once, with their number and working.
pub spec fn State.are_classmates(self, thread: ThreadId, classmates: [threads.Classmate]) -> Bool {
  classmates.size == @results_in(thread).size and every (key, entry) in @results_in(thread) {
    any classmate in classmates {
      classmate.working == threads.SharedWorking { student_id: key.1, text: entry.working }
        and classmate.typed == entry.typed
    }
  }
}

// ## The rows that the walks in reading.stet and access.stet have to find

spec fn State.results_in(self, thread: ThreadId) -> [(EntryKey, Entry)] {
  opaque

  claim are_rows(result, @entries.contents(), key => key.0 == thread)

  @entries.entries().filter(row => row.0.0 == thread)
}

spec fn State.results_of(self, student_id: Str, problem_id: Str) -> [(EntryKey, Entry)] {
  opaque

  claim are_rows(
    result,
    @entries.contents(),
    key => key.1 == student_id and key.0.problem_id == problem_id,
  )

  @entries.entries().filter(row => row.0.1 == student_id and row.0.0.problem_id == problem_id)
}

spec fn State.said_in(self, thread: ThreadId) -> [(ReplyKey, Reply)] {
  opaque

  claim are_rows(result, @replies.contents(), key => key.0 == thread)

  @replies.entries().filter(row => row.0.0 == thread)
}

spec fn State.room_taken_in(self, thread: ThreadId) -> Int {
  opaque

  @said_in(thread).sum(row => row.1.room_taken())
}

proof fn one_reply_changes(before: State, after: State, key: ReplyKey) {
  require after.replies.differs_only_at(before.replies, key)
  claim after.room_taken_in(key.0) - (after.replies.row(key)?.room_taken() else 0)
    == before.room_taken_in(key.0) - (before.replies.row(key)?.room_taken() else 0)

  walks.same_rows(
    before.said_beside(key),
    after.said_beside(key),
    before.replies.contents(),
    after.replies.contents(),
    other => other.0 == key.0 and other != key,
  )
}

// The other replies in this one's thread.
spec fn State.said_beside(self, key: ReplyKey) -> [(ReplyKey, Reply)] {
  opaque

  claim are_rows(result, @replies.contents(), other => other.0 == key.0 and other != key)
  claim result.sum(row => row.1.room_taken())
    == @room_taken_in(key.0) - (@replies.row(key)?.room_taken() else 0)

  proof { unfold @room_taken_in(key.0) }

  said = @said_in(key.0)
  if said.find_where(row => row.0 == key) is some(at) { said.without(at) } else { said }
}

// How many replies by other people come after someone's bookmark.
spec fn State.unread_in(self, thread: ThreadId, reader_id: Str) -> Int {
  bookmark = @bookmarks.row((thread, reader_id)) else 0
  last = @threads.row(thread)?.last_position else 0
  range_list(bookmark, last).count(at => @is_others_reply(thread, at + 1, reader_id))
}

spec fn State.is_others_reply(self, thread: ThreadId, position: Int, reader_id: Str) -> Bool {
  Int.min_value() <= position <= Int.max_value()
    and @replies.row((thread, position)) is some(reply)
    and reply.author_id != reader_id
}
