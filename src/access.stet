// Who may see and do what. The tables that hold numbers are private to `state`, so queries and
// mutations get their rows from here and from reading.stet, and don't test the user themselves.
part of state

// Who is asking. Only this module can make one, so an export can't ask as someone else.
pub check Viewer { pub readonly id: Text, pub readonly role: Role }

pub fn Viewer.new(user: User) -> Viewer {
  claim result.id == user.id and (result.role is :student) == (user.role < Role.assistant.rank())

  Viewer { id: user.id, role: roles.with_rank(user.role) }
}

// A mutation asks as the person that the rules will hold to account.
pub fn Viewer.making(tx: Tx) -> Viewer {
  claim result.id == tx.user_id and (result.role is :student) == (tx.role < Role.assistant.rank())

  Viewer { id: tx.user_id, role: roles.with_rank(tx.role) }
}

pub type Action = enter_results | see_everything | moderate | manage_problems

// Says why someone may not do something, or none if they may. The first row that matches wins.
table why_not(role: Role, action: Action) -> Str? {
  :student    | :enter_results   => none
  _           | :enter_results   => "Only students enter results. Staff can open any thread."
  :student    | :see_everything  => "Only the course's staff can see that."
  _           | :see_everything  => none
  :student    | :moderate        => "Only the course's staff can do that."
  _           | :moderate        => none
  :instructor | :manage_problems => none
  _           | :manage_problems => "Only an instructor can add or change problems."
}

pub fn Viewer.may(self, action: Action) -> Bool { why_not(@role, action) is none }

pub fn Viewer.permit(self, action: Action) {
  if why_not(@role, action) is some(reason) { fail calls.forbidden(reason) }
}

fn Viewer.is_staff(self) -> Bool { @role is not :student }

pub fn Viewer.may_edit(self, reply: Reply) -> Bool { reply.author_id == @id }
pub fn Viewer.may_delete(self, reply: Reply) -> Bool { reply.author_id == @id or @may(:moderate) }

// ## Problems

// Everyone who is signed in may see every problem.
pub fn State.problem(self, id: Str) -> Problem {
  @problems.get(id) else fail calls.not_found("There's no such problem. It may have been deleted.")
}

// Gives the correct number as the instructor typed it.
pub fn State.answer(self, viewer: Viewer, problem_id: Str) -> NumberText {
  claim if succeeds { viewer.role is not :student }

  viewer.permit(:see_everything)
  stored = @answers.get(problem_id) else fail calls.not_found()
  stored.read(private_rows.read_as(problem_id)) else panic("an answer belongs to its problem")
}

// Says which of a problem's numbers are right, whether or not anyone has entered them.
fn State.target(self, problem_id: Str) -> Target {
  claim succeeds == @problems.has(problem_id)
  claim if succeeds {
    @right_number(problem_id) == result.correct and @margin_of(problem_id) == result.margin
  }

  stored = @answers.get(problem_id) else panic("a problem is saved with its answer")
  answer =
    stored.read(private_rows.read_as(problem_id)) else panic("an answer belongs to its problem")
  problem = @problem(problem_id)
  Target { correct: value_of(answer).rounded(problem.digits), margin: problem.margin }
}

pub fn State.has_results(self, problem_id: Str) -> Bool {
  claim result
    or every key: EntryKey { key.0.problem_id != problem_id or @entries.row(key) is none }

  @entries.count_by(it => it.problem, problem_id) > 0
}

pub fn State.has_pins(self, viewer: Viewer, problem_id: Str) -> Bool {
  viewer.permit(:see_everything)
  @pins.count_by(it => it.problem, problem_id) > 0
}

// All of a problem's explanations, with the lowest range first.
pub fn State.ranged_pins(self, viewer: Viewer, problem_id: Str) -> List<RangedPin> {
  claim succeeds == (viewer.role is not :student)
  claim if succeeds {
    every ranged in result {
      key = ThreadId { problem_id, number: ranged.range.from }
      @pins.row(key) is some(pin) and ranged.is_of(key, pin)
    }
  }

  claim if succeeds {
    every key: ThreadId {
      if key.problem_id == problem_id and @pins.row(key) is some(pin) {
        any ranged in result { ranged.is_of(key, pin) }
      }
    }
  }

  claim if succeeds {
    every i in 1..result.size {
      result[i - 1].range.from.rank() <= result[i].range.from.rank()
    }
  }

  viewer.permit(:see_everything)
  rows = @pins.all_with_key(it => it.problem, problem_id).to_list()
  rows.map(((key, pin)) => RangedPin(key, pin)).sorted_by(it => it.range.from.rank())
}

// ## Threads

// The thread that a result belongs in, whether or not anyone is there yet.
pub fn State.thread_for(self, problem_id: Str, typed: NumberText) -> ThreadId {
  ThreadId { problem_id, number: value_of(typed).rounded(@problem(problem_id).digits) }
}

pub fn State.has_entered(self, viewer: Viewer, thread: ThreadId) -> Bool {
  @entries.has((thread, viewer.id))
}

// Says why the viewer may not enter a new result, or none if they may.
pub fn State.why_no_try(self, viewer: Viewer, problem_id: Str) -> Text? {
  problem = @problem(problem_id)
  if why_not(viewer.role, :enter_results) is some(reason) { return reason }
  if problem.is_closed { return "This problem is closed, so it takes no new results." }
  if @entries.count_by(it => it.student_and_problem, (viewer.id, problem_id)) >= problem.tries {
    return "You've used all your tries on this problem. Your threads are still open."
  }

  none
}

// The right to read one thread. Everything that's in a thread takes one, and only `open_thread`
// makes one.
pub check Pass { pub readonly viewer: Viewer, pub readonly thread: ThreadId }

pub fn State.open_thread(self, viewer: Viewer, thread: ThreadId) -> Pass {
  claim succeeds
    == (@threads.has(thread) and (viewer.role is not :student or @entries.has((thread, viewer.id))))
  claim if succeeds { result.thread == thread and identical(result.viewer, viewer) }

  // This comes first, so that the refusal doesn't tell a student whether anyone got the number.
  if not @may_open(viewer, thread) {
    fail calls.forbidden("This thread is only for people who entered its number.")
  }

  if not @threads.has(thread) { fail calls.not_found("Nobody has entered that number.") }
  Pass { viewer, thread }
}

fn State.may_open(self, viewer: Viewer, thread: ThreadId) -> Bool {
  viewer.may(:see_everything) or @has_entered(viewer, thread)
}

// Opens the thread whose address has this number, however that's spelled.
pub fn State.open_address(self, viewer: Viewer, problem_id: Str, number: Text) -> Pass {
  typed = NumberText.of(number) else fail calls.not_found("That isn't a number.")
  @open_thread(viewer, @thread_for(problem_id, typed))
}

// The threads that the viewer has entered, in that order.
pub fn State.own_threads(self, viewer: Viewer, problem_id: Str) -> List<Pass> {
  claim if @is_valid() { succeeds }
  claim if succeeds {
    own = @threads_of(viewer.id, problem_id)
    result.size == own.size
      and every i, pass in result { pass.thread == own[i] and identical(pass.viewer, viewer) }
  }

  @own_thread_ids(viewer, problem_id).map(thread => @open_thread(viewer, thread))
}

fn State.own_thread_ids(self, viewer: Viewer, problem_id: Str) -> List<ThreadId> {
  claim identical(result, @threads_of(viewer.id, problem_id))

  own = @entries.all_with_key(it => it.student_and_problem, (viewer.id, problem_id)).to_list()
  proof walks.same_rows(
    own,
    @results_of(viewer.id, problem_id),
    @entries.contents(),
    @entries.contents(),
    key => key.1 == viewer.id and key.0.problem_id == problem_id,
  )
  oldest_first(own)
}

fn oldest_first(results: [(EntryKey, Entry)]) -> List<ThreadId> {
  claim every thread in result {
    any row in results { row.0.0 == thread }
  }

  results.sorted_by(row => row.1.entered_at).map(row => row.0.0)
}

pub fn State.all_threads(self, viewer: Viewer, problem_id: Str) -> List<Pass> {
  claim succeeds == (viewer.role is not :student)
  claim if succeeds {
    every pass in result {
      pass.thread.problem_id == problem_id
        and @has_thread(pass.thread)
        and identical(pass.viewer, viewer)
    }
  }

  claim if succeeds {
    every thread: ThreadId {
      if thread.problem_id == problem_id and @has_thread(thread) {
        any pass in result { pass.thread == thread }
      }
    }
  }

  claim if succeeds { result.all_distinct(pass => pass.thread) }

  viewer.permit(:see_everything)
  @threads.all_with_key(it => it.problem, problem_id).keys().map(id => @open_thread(viewer, id))
}
