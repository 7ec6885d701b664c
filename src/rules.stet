// What every change has to follow, whichever mutation, job or sign-up made it. If a rule is broken,
// nothing is saved. `keeps_rule` checks one at each save, and the `proved require` after it has it
// proved of every change too.
part of state

pub State is saved_state.Stored {
  keeps_members = true
  keeps_jobs = true
  staff_role = Role.assistant.rank()  // The lowest rank for an export that takes `Staff`.

  // Who may change what, and how. Between them, these also limit the rows that a student can add to
  // any table.
  fn rules(before: State, after: State, edit tx: Tx) {
    // A new table won't compile until it's listed here. Give it rules below.
    State {
      names: _,
      problems: _,
      answers: _,
      threads: _,
      entries: _,
      replies: _,
      pins: _,
      bookmarks: _,
      pins_read: _,
      verdicts_seen: _,
      is_joining_open: _,
    } = after

    rules_on_people(before, after, edit tx)
    rules_on_problems(before, after, edit tx)
    rules_on_results(before, after, edit tx)
    rules_on_replies(before, after, edit tx)
    rules_on_pins(before, after, edit tx)
    rules_on_read_marks(before, after, edit tx)
    rules_on_verdicts(before, after, edit tx)

    // Whatever changes a verdict has to remember the one that its student saw. This rule alone is
    // proved without also being checked at a save. A mended answer changes verdicts without
    // touching their rows, so a check would have to read the answer and judge all of the problem's
    // results. The `if` only lets off the tests that break a rule on purpose, since package.stet
    // keeps the server from skipping a proof.
    //
    // Keep it here: the prover only passes the helpers' `proved require` lines on to each change if
    // this function has one of its own.
    if not tx.skips_proof {
      proved require if before.is_valid() {
        every seat: EntryKey {
          if before.is_in(seat.1, seat.0) and seat.1 != tx.user_id {
            after.verdict_seen(seat) == before.verdict_seen(seat)
          }
        }
      }
    }
  }

  // How rows have to agree with each other. A release also tests these on the rows that it starts
  // with.
  fn invariants(before: State, after: State, edit checks: saved_state.Checks) {
    State { problems, answers, threads, entries, pins, .. } = after

    are_sorted = entries.all_changes(before.entries, (key, old_entry, new_entry) => {
      entry = new_entry else return true
      old_entry?.typed == entry.typed or after.belongs_in(key.0, entry)
    })

    kept_sorted = checks.keeps_rule("a result is in the thread for its rounded value", are_sorted)
    proved require kept_sorted

    // A result or a range is saved as a bare number, rounded to its problem's digits and read in
    // its unit. Removing a problem changes both, so its explanations have to go with it.
    numbers_keep_meaning = problems.all_changes(before.problems, (id, old_problem, new_problem) => {
      old_problem is none
        or (new_problem?.digits == old_problem?.digits and new_problem?.unit == old_problem?.unit)
        or (entries.count_by(it => it.problem, id) == 0
          and pins.count_by(it => it.problem, id) == 0)
    })

    kept_meaning = checks.keeps_rule(
      "a problem that has results or explanations keeps its digits and its unit",
      numbers_keep_meaning,
    )
    proved require kept_meaning

    // Reading a problem that had no answer would panic, and the proofs say nothing of a panic.
    are_answered = problems.all_changes(before.problems, (id, _, _) => after.is_answered(id))
      and answers.all_changes(before.answers, (id, _, _) => after.is_answered(id))
    kept_answers = checks.keeps_rule("a problem has its answer", are_answered)
    proved require kept_answers

    threads_stay = threads.all_changes(before.threads, (_, _, new_thread) => new_thread is not none)
    kept_threads = checks.keeps_rule("a thread isn't removed", threads_stay)
    proved require kept_threads

    stay_apart = pins.all_changes(before.pins, (key, _, new_pin) => {
      pin = new_pin else return true
      after.stands_apart(key, pin)
    })

    kept_apart = checks.keeps_rule("no number has two explanations", stay_apart)
    proved require kept_apart

    are_rounded = pins.all_changes(before.pins, (key, _, new_pin) => {
      range = new_pin?.range(key) else return true
      problems.get(key.problem_id) is some(problem)
        and range.from.rounded(problem.digits) == range.from
        and range.to.rounded(problem.digits) == range.to
    })

    kept_rounded = checks.keeps_rule("a range is rounded to its problem's digits", are_rounded)
    proved require kept_rounded

    // `before` is empty at a start, when the saved rows may be another release's.
    checks.guard_rule(
      "every saved result is in its thread",
      before.entries.size() > 0 or after.is_sorted(),
    )
    proved require if before.is_valid() and checks.have_passed() { after.is_valid() }
    checks.guard_rule(
      "every saved range stands apart",
      before.pins.size() > 0 or after.are_all_apart(),
    )
    proved require if are_apart(before.pins) and checks.have_passed() { are_apart(after.pins) }
  }
}

// ## The rules on changes

fn rules_on_people(before: State, after: State, edit tx: Tx) {
  State { names, is_joining_open, .. } = after
  is_staff = tx.role >= Role.assistant.rank()

  only_own_name = names.all_changes(before.names, (member_id, _, _) => member_id == tx.user_id)
  kept_names = tx.keeps_rule("only staff can set someone else's name", only_own_name or is_staff)
  proved require kept_names

  within_rank = names.all_changes(before.names, (member_id, _, _) => {
    member = tx.members.get(member_id) else return true  // Their invitation is being withdrawn.
    member_id == tx.user_id
      or member.role < tx.role
      or (member.role == tx.role and tx.role >= Role.instructor.rank())
  })

  kept_ranks = tx.keeps_rule("nobody renames someone whom they couldn't disable", within_rank)
  proved require kept_ranks

  kept_joining = tx.keeps_rule(
    "only an instructor closes or reopens joining",
    is_joining_open == before.is_joining_open or tx.role >= Role.instructor.rank(),
  )
  proved require kept_joining

  // An account is made with a name, and someone who joins by themselves starts as a student.
  adds_nobody = names.all_changes(before.names, (_, old_name, _) => old_name is not none)
  kept_closed = tx.keeps_rule(
    "only staff add someone while joining is closed",
    adds_nobody or before.is_joining_open or is_staff,
  )
  proved require kept_closed
}

fn rules_on_problems(before: State, after: State, edit tx: Tx) {
  State { problems, answers, .. } = after

  leaves_problems = problems.all_changes(before.problems, (_, _, _) => false)
    and answers.all_changes(before.answers, (_, _, _) => false)
  kept_problems = tx.keeps_rule(
    "only an instructor changes a problem",
    leaves_problems or tx.role >= Role.instructor.rank(),
  )
  proved require kept_problems
}

fn rules_on_results(before: State, after: State, edit tx: Tx) {
  State { threads, entries, .. } = after
  is_staff = tx.role >= Role.assistant.rank()

  only_own_entries = entries.all_changes(before.entries, (key, old_entry, new_entry) => {
    is_removing_working = old_entry is not none and new_entry?.working == ""
    key.1 == tx.user_id or (is_staff and is_removing_working)
  })

  kept_own_entries = tx.keeps_rule("a result and its working are their student's", only_own_entries)
  proved require kept_own_entries

  results_stay = entries.all_changes(before.entries, (_, old_entry, new_entry) => {
    old_entry is none or new_entry?.typed == old_entry?.typed
  })

  kept_results = tx.keeps_rule("a result isn't taken back or changed", results_stay)
  proved require kept_results

  within_tries = entries.all_changes(before.entries, (key, old_entry, _) => {
    old_entry is not none or after.is_within_tries(key.1, key.0.problem_id)
  })

  kept_tries = tx.keeps_rule("a new result is within an open problem's tries", within_tries)
  proved require kept_tries

  only_students =
    entries.all_changes(before.entries, (_, old_entry, _) => old_entry is not none or not is_staff)
  kept_students = tx.keeps_rule("staff don't enter results", only_students)
  proved require kept_students

  start_with_result = threads.all_changes(before.threads, (id, old_thread, _) => {
    old_thread is not none or entries.has((id, tx.user_id))
  })

  kept_starts = tx.keeps_rule("a thread starts with a result", start_with_result)
  proved require kept_starts
}

fn rules_on_replies(before: State, after: State, edit tx: Tx) {
  State { threads, entries, replies, .. } = after
  is_staff = tx.role >= Role.assistant.rank()

  only_own_replies = replies.all_changes(before.replies, (_, old_reply, new_reply) => {
    was_own = old_reply is none or old_reply?.author_id == tx.user_id
    if new_reply is some(reply) {
      was_own and reply.author_id == tx.user_id
    } else {
      was_own or is_staff
    }
  })

  kept_own_replies =
    tx.keeps_rule("a reply is its author's, though staff may delete it", only_own_replies)
  proved require kept_own_replies

  only_insiders = replies.all_changes(before.replies, (key, _, _) => {
    is_staff or entries.has((key.0, tx.user_id))
  })

  kept_insiders = tx.keeps_rule("a student writes only in their own threads", only_insiders)
  proved require kept_insiders

  // Its author may have been promoted or demoted since they first wrote it.
  true_badges = replies.all_changes(before.replies, (_, old_reply, new_reply) => {
    reply = new_reply else return true
    reply.is_from_staff == (is_staff and (old_reply?.is_from_staff else true))
  })

  kept_badges = tx.keeps_rule("a reply is marked as staff's only if staff wrote it", true_badges)
  proved require kept_badges

  // A reply that had an earlier position, or one past its thread's end, wouldn't count as new.
  are_last = replies.all_changes(before.replies, (key, old_reply, _) => {
    old_reply is not none
      or (before.threads.get(key.0)?.last_position else 0)
        < key.1
        <= (threads.get(key.0)?.last_position else 0)
  })

  kept_positions = tx.keeps_rule("a new reply goes at the end of its thread", are_last)
  proved require kept_positions

  // A thread that was already past the limit keeps all that it has.
  within_room = replies.all_changes(before.replies, (key, old_reply, new_reply) => {
    (new_reply?.room_taken() else 0) <= (old_reply?.room_taken() else 0)
      or after.room_taken(key.0) <= thread_room
  })

  kept_room = tx.keeps_rule("students' replies don't outgrow their thread", within_room)
  proved require kept_room

  within_replies = replies.all_changes(before.replies, (key, old_reply, _) => {
    old_reply is not none
      or is_staff
      or replies.count_by(it => it.author_and_problem, (tx.user_id, key.0.problem_id))
        <= max_replies
  })

  kept_replies = tx.keeps_rule("a student's new reply is within their limit", within_replies)
  proved require kept_replies
}

fn rules_on_pins(before: State, after: State, edit tx: Tx) {
  State { pins, .. } = after
  is_staff = tx.role >= Role.assistant.rank()

  only_staff_pin = pins.all_changes(before.pins, (_, _, new_pin) => {
    is_staff and (new_pin is none or new_pin?.author_id == tx.user_id)
  })

  kept_pins = tx.keeps_rule("only staff pin, and in their own name", only_staff_pin)
  proved require kept_pins
}

fn rules_on_read_marks(before: State, after: State, edit tx: Tx) {
  State { entries, bookmarks, pins_read, .. } = after
  is_staff = tx.role >= Role.assistant.rank()

  only_own_bookmarks = bookmarks.all_changes(before.bookmarks, (key, _, _) => key.1 == tx.user_id)
    and pins_read.all_changes(before.pins_read, (key, _, _) => key.1 == tx.user_id)
  kept_bookmarks =
    tx.keeps_rule("nobody marks a thread as read for someone else", only_own_bookmarks)
  proved require kept_bookmarks

  in_own_threads = bookmarks.all_changes(before.bookmarks, (key, _, _) => {
    is_staff or entries.has((key.0, tx.user_id))
  })

  pins_in_own_threads = pins_read.all_changes(before.pins_read, (key, _, _) => {
    is_staff or entries.has((key.0, tx.user_id))
  })

  kept_marks = tx.keeps_rule(
    "a student marks only their own threads as read",
    in_own_threads and pins_in_own_threads,
  )
  proved require kept_marks
}

fn rules_on_verdicts(before: State, after: State, edit tx: Tx) {
  State { entries, verdicts_seen, .. } = after

  only_own_verdicts = verdicts_seen.all_changes(before.verdicts_seen, (seat, old_verdict, _) => {
    is_mending = old_verdict is none and tx.role >= Role.instructor.rank()
    entries.has(seat) and (seat.1 == tx.user_id or is_mending)
  })

  kept_verdicts =
    tx.keeps_rule("only a result's student marks its verdict as seen", only_own_verdicts)
  proved require kept_verdicts
}

// ## What the invariants add up to

// Every saved result is in the thread for its rounded value, and that thread exists, so staff see
// it.
pub spec fn State.is_valid(self) -> Bool {
  every key: EntryKey {
    if @entries.row(key) is some(entry) { @belongs_in(key.0, entry) }
  }
}

// Each explanation's range is in order, and wholly above or below its problem's others.
spec fn are_apart(table: Pins) -> Bool {
  every key: ThreadId {
    if table.row(key) is some(pin) { is_apart(table, key, pin.range(key)) }
  }
}

spec fn is_apart(table: Pins, key: ThreadId, own: Range) -> Bool {
  own.from.rank() <= own.to.rank() and every other_key: ThreadId {
    if other_key != key
        and other_key.problem_id == key.problem_id
        and table.row(other_key) is some(pin) {
      other = pin.range(other_key)
      other.to.rank() < own.from.rank() or own.to.rank() < other.from.rank()
    }
  }
}

pub proof fn new_state_is_valid() { claim State {}.is_valid() and are_apart(State {}.pins) }

fn State.is_sorted(self) -> Bool {
  claim if result { @is_valid() }

  @entries.all().to_list().all(((key, entry)) => @belongs_in(key.0, entry))
}

fn State.are_all_apart(self) -> Bool {
  claim if result { are_apart(@pins) }

  @pins.all().to_list().all(((key, pin)) => @stands_apart(key, pin))
}

// ## Checks
//
// These repeat what the mutations work out, so that a slip there doesn't change the rule too.

fn State.belongs_in(self, thread: ThreadId, entry: Entry) -> Bool {
  @threads.has(thread)
    and @problems.get(thread.problem_id) is some(problem)
    and thread.number == value_of(entry.typed).rounded(problem.digits)
}

fn State.stands_apart(self, key: ThreadId, pin: Pin) -> Bool {
  claim result == is_apart(@pins, key, pin.range(key))

  own = pin.range(key)
  rows = @pins.all_with_key(it => it.problem, key.problem_id).to_list()
  own.from.rank() <= own.to.rank() and rows.all(((other_key, other_pin)) => {
    other = other_pin.range(other_key)
    other_key == key or other.to.rank() < own.from.rank() or own.to.rank() < other.from.rank()
  })
}

fn State.is_within_tries(self, student_id: Str, problem_id: Str) -> Bool {
  @problems.get(problem_id) is some(problem)
    and not problem.is_closed
    and @entries.count_by(it => it.student_and_problem, (student_id, problem_id)) <= problem.tries
}

fn State.is_answered(self, problem_id: Str) -> Bool {
  not @problems.has(problem_id) or @answers.get(problem_id)?.owner == problem_id
}
