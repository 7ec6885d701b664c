// Who may see and do what. The tables that hold numbers are private to `state`, so queries and
// mutations get their rows from these functions, and don't test the user themselves.
part of state

// Who is asking. Only this module can make one, so an export can't ask as someone else.
pub check Viewer { pub readonly id: Text, pub readonly role: Role }

pub fn Viewer.new(user: User) -> Viewer { Viewer { id: user.id, role: roles.with_rank(user.role) } }

// A mutation asks as the person that the rules will hold to account.
pub fn Viewer.making(tx: Tx) -> Viewer { Viewer { id: tx.user_id, role: roles.with_rank(tx.role) } }

pub type Action = enter_results | see_everything | moderate | manage_problems

// Says why someone may not do something, or none if they may. The first row that matches wins.
table why_not(role: Role, action: Action) -> Str? {
  :student    | :enter_results   => none
  _           | :enter_results   => "Only students enter results. Staff can open any thread."
  :student    | :see_everything  => "Only the course's staff can see that."
  _           | :see_everything  => none
  :student    | :moderate        => "Only the course's staff can do that."
  _           | :moderate        => none
  :instructor | :manage_problems => none
  _           | :manage_problems => "Only an instructor can add or change problems."
}

pub fn Viewer.may(self, action: Action) -> Bool { why_not(@role, action) is none }

pub fn Viewer.permit(self, action: Action) {
  if why_not(@role, action) is some(reason) { fail calls.forbidden(reason) }
}

// ## Problems

// Everyone who is signed in may see every problem.
pub fn State.problem(self, id: Str) -> Problem {
  @problems.get(id) else fail calls.not_found("There's no such problem. It may have been deleted.")
}

// Gives the correct number as the instructor typed it.
pub fn State.answer(self, viewer: Viewer, problem_id: Str) -> NumberText {
  claim if succeeds { viewer.role is not :student }

  viewer.permit(:see_everything)
  stored = @answers.get(problem_id) else fail calls.not_found()
  stored.read(private_rows.read_as(problem_id)) else panic("an answer belongs to its problem")
}

// The thread for the right answer, whether or not anyone is there yet.
fn State.correct_thread(self, problem_id: Str) -> ThreadId {
  stored = @answers.get(problem_id) else panic("a problem is saved with its answer")
  answer =
    stored.read(private_rows.read_as(problem_id)) else panic("an answer belongs to its problem")
  @thread_for(problem_id, answer)
}

pub fn State.has_results(self, problem_id: Str) -> Bool {
  @entries.count_by(it => it.problem, problem_id) > 0
}

// ## Threads

// The thread that a result belongs in, whether or not anyone is there yet.
pub fn State.thread_for(self, problem_id: Str, typed: NumberText) -> ThreadId {
  ThreadId { problem_id, number: value_of(typed).rounded(@problem(problem_id).digits) }
}

pub fn State.has_entered(self, viewer: Viewer, thread: ThreadId) -> Bool {
  @entries.has((thread, viewer.id))
}

// Says why the viewer may not enter a new result, or none if they may.
pub fn State.why_no_try(self, viewer: Viewer, problem_id: Str) -> Text? {
  problem = @problem(problem_id)
  if why_not(viewer.role, :enter_results) is some(reason) { return reason }
  if problem.is_closed { return "This problem is closed, so it takes no new results." }
  if @entries.count_by(it => it.student_and_problem, (viewer.id, problem_id)) >= problem.tries {
    return "You've used all your tries on this problem. Your threads are still open."
  }

  none
}

// The right to read one thread. Everything that's in a thread takes one, and only `open_thread`
// makes one.
pub check Pass { pub readonly viewer: Viewer, pub readonly thread: ThreadId }

pub fn State.open_thread(self, viewer: Viewer, thread: ThreadId) -> Pass {
  claim succeeds
    == (@threads.has(thread) and (viewer.role is not :student or @entries.has((thread, viewer.id))))
  claim if succeeds { result.thread == thread and result.viewer.id == viewer.id }

  // This comes first, so that the refusal doesn't tell a student whether anyone got the number.
  if not @may_open(viewer, thread) {
    fail calls.forbidden("This thread is only for people who entered its number.")
  }

  if not @threads.has(thread) { fail calls.not_found("Nobody has entered that number.") }
  Pass { viewer, thread }
}

fn State.may_open(self, viewer: Viewer, thread: ThreadId) -> Bool {
  viewer.may(:see_everything) or @has_entered(viewer, thread)
}

// Opens the thread whose address has this number, however that's spelled.
pub fn State.open_address(self, viewer: Viewer, problem_id: Str, number: Text) -> Pass {
  typed = NumberText.of(number) else fail calls.not_found("That isn't a number.")
  @open_thread(viewer, @thread_for(problem_id, typed))
}

// The threads that the viewer has entered, in that order.
pub fn State.own_threads(self, viewer: Viewer, problem_id: Str) -> List<Pass> {
  own = @entries.all_with_key(it => it.student_and_problem, (viewer.id, problem_id)).to_list()
  own.sorted_by(((_, entry)) => entry.entered_at).map(((key, _)) => @open_thread(viewer, key.0))
}

pub fn State.all_threads(self, viewer: Viewer, problem_id: Str) -> List<Pass> {
  viewer.permit(:see_everything)
  @threads.all_with_key(it => it.problem, problem_id).keys().map(id => @open_thread(viewer, id))
}

pub fn State.is_correct(self, pass: Pass) -> Bool {
  @correct_thread(pass.thread.problem_id) == pass.thread
}

fn State.thread(self, pass: Pass) -> Thread {
  @threads.get(pass.thread) else panic("a Pass is for a thread that exists")
}

pub fn State.headcount(self, pass: Pass) -> Int { @entries.count_under(pass.thread) }

pub fn State.entry(self, pass: Pass, student_id: Str) -> Entry {
  @entries.get((pass.thread, student_id)) else fail calls.not_found("There's no such result here.")
}

pub fn State.entries_in(self, pass: Pass) -> List<(EntryKey, Entry)> {
  @entries.all().under(pass.thread).to_list()
}

// How many of the people in a thread haven't entered the right answer.
pub fn State.stuck_count(self, pass: Pass) -> Int {
  right = @correct_thread(pass.thread.problem_id)
  @entries.all().under(pass.thread).keys().count(key => not @entries.has((right, key.1)))
}

// Only staff are told whether one student has entered the right answer.
pub fn State.has_solved(self, pass: Pass, student_id: Str) -> Bool? {
  if not pass.viewer.may(:see_everything) { return none }
  @entries.has((@correct_thread(pass.thread.problem_id), student_id))
}

// If the instructor mends the answer, a slip that was pinned to the new one is no longer true.
pub fn State.pin(self, pass: Pass) -> Pin? {
  if @is_correct(pass) { none } else { @pins.get(pass.thread) }
}

// ## Replies

pub fn State.replies_in(self, pass: Pass) -> List<(ReplyKey, Reply)> {
  @replies.all().under(pass.thread).to_list()
}

pub fn State.reply_count(self, pass: Pass) -> Int { @replies.count_under(pass.thread) }

pub fn State.reply(self, pass: Pass, position: Int) -> Reply {
  @replies.get((pass.thread, position)) else fail calls.not_found("That reply has been deleted.")
}

pub fn Viewer.may_edit(self, reply: Reply) -> Bool { reply.author_id == @id }
pub fn Viewer.may_delete(self, reply: Reply) -> Bool { reply.author_id == @id or @may(:moderate) }

// ## What's new

fn State.bookmark(self, pass: Pass) -> Int { @bookmarks.get((pass.thread, pass.viewer.id)) else 0 }

pub fn State.unread_count(self, pass: Pass) -> Int {
  later = @replies.all().under(pass.thread).after((pass.thread, @bookmark(pass))).values()
  later.count(reply => reply.author_id != pass.viewer.id)
}

pub fn State.has_unread_pin(self, pass: Pass) -> Bool {
  @pin(pass) is some(pin) and pin.position > @bookmark(pass) and pin.author_id != pass.viewer.id
}

// ## Pointers

// All that someone may learn of a thread that they aren't in.
pub data Pointer { number: Number, headcount: Int, may_open: Bool }

// The threads that are a power of ten away, apart from the right answer's. Nothing takes that one's
// place, so a student can't tell it from a number that nobody got.
pub fn State.pointers(self, pass: Pass) -> List<Pointer> {
  claim if succeeds {
    every pointer in result {
      pointer.number.significand == pass.thread.number.significand
        and pointer.number.exponent != pass.thread.number.exponent
        and pointer.number != @correct_thread(pass.thread.problem_id).number
    }
  }

  right = @correct_thread(pass.thread.problem_id)
  @threads
    .all_with_key(it => it.problem, pass.thread.problem_id)
    .keys()
    .filter(
      other => other.number.is_power_of_ten_from(pass.thread.number)
        and other.number != right.number
    )
    .map(other => Pointer {
      number: other.number,
      headcount: @entries.count_under(other),
      may_open: @may_open(pass.viewer, other),
    })
}
