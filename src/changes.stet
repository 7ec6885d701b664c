// The only ways to edit the private tables. Each asks access.stet first.
part of state

pub fn State.save_problem(
  edit self,
  viewer: Viewer,
  id: Str,
  problem: Problem,
  answer: NumberText,
) {
  claim if (old self).is_valid() { @is_valid() }
  claim if succeeds {
    @right_number(id) == value_of(answer).rounded(problem.digits)
      and @margin_of(id) == problem.margin
  }

  claim if succeeds and (old self).is_valid() {
    every seat: EntryKey {
      if @is_in(seat.1, seat.0) { @verdict_seen(seat) == (old self).verdict_seen(seat) }
    }
  }

  claim every seat: EntryKey {
    if @verdicts_seen.row(seat) != (old self).verdicts_seen.row(seat) {
      (old self).verdicts_seen.row(seat) is none and @is_in(seat.1, seat.0)
    }
  }

  viewer.permit(:manage_problems)
  @check_digits_and_unit(viewer, id, problem)
  mended = Target { correct: value_of(answer).rounded(problem.digits), margin: problem.margin }
  @remember_changing_verdicts(id, mended)
  @problems.put(id, problem)
  @answers.put(id, Private(id, answer))
}

// Results and ranges are saved as bare numbers, rounded to their problem's digits and in its unit.
fn State.check_digits_and_unit(self, viewer: Viewer, id: Str, problem: Problem) {
  saved = @problems.get(id) else return
  if saved.digits == problem.digits and saved.unit == problem.unit { return }
  field = if saved.digits != problem.digits { "significant digits" } else { "unit" }
  if @has_results(id) {
    fail calls.invalid("Students are already in threads, so the {field} can't change.")
  }

  if @has_pins(viewer, id) {
    fail calls.invalid("The {field} can't change while this problem has explanations.")
  }
}

// Records the old verdict of each result that `mended` would judge differently, so that its student
// can be told.
fn State.remember_changing_verdicts(edit self, id: Str, mended: Target) {
  if not @has_results(id) { return }
  saved = @target(id)
  changing = @judged_differently(id, saved, mended)
  remember_verdicts(edit @verdicts_seen, changing, saved)
}

fn State.judged_differently(self, id: Str, saved: Target, mended: Target) -> List<EntryKey> {
  claim every seat: EntryKey {
    result.has(seat)
      == (seat.0.problem_id == id
        and @is_in(seat.1, seat.0)
        and saved.is_met_by(seat.0.number) != mended.is_met_by(seat.0.number))
  }

  @entries
    .all_with_key(it => it.problem, id)
    .keys()
    .filter(seat => saved.accepts(seat.0.number) != mended.accepts(seat.0.number))
}

// A result that has no row yet still has the verdict that its student saw, which `target` gives.
fn remember_verdicts(edit seen: store.Table<EntryKey, Bool>, seats: [EntryKey], target: Target) {
  claim every seat: EntryKey {
    seen.row(seat)
      == if seats.has(seat) and (old seen).row(seat) is none {
        some(target.is_met_by(seat.0.number))
      } else {
        (old seen).row(seat)
      }
  }

  for done, next in seats {
    invariant every seat: EntryKey {
      seen.row(seat)
        == if seats[..done].has(seat) and (old seen).row(seat) is none {
          some(target.is_met_by(seat.0.number))
        } else {
          (old seen).row(seat)
        }
    }

    if not seen.has(next) { seen.put(next, target.accepts(next.0.number)) }
  }
}

pub fn State.set_closed(edit self, viewer: Viewer, id: Str, is_closed: Bool) {
  viewer.permit(:manage_problems)
  problem = @problem(id)
  _ = @answer(viewer, id)  // The prover can't assume that a saved problem has one.
  @problems.put(id, Problem { ..problem, is_closed })
}

pub fn State.delete_problem(edit self, viewer: Viewer, id: Str) {
  viewer.permit(:manage_problems)
  if @has_results(id) {
    fail calls.invalid("Students have entered results, so it can't be deleted. Close it instead.")
  }

  _ = @pins.remove_range_by(it => it.problem, :exactly(id))
  if @has_pins(viewer, id) { panic("they were all removed") }
  @problems.remove(id)
  @answers.remove(id)
}

// Puts a student in the thread for their result, and starts that thread if they're the first.
pub fn State.add_entry(
  edit self,
  student: Viewer,
  problem_id: Str,
  typed: NumberText,
  working: Working,
  now: Moment,
) {
  if @why_no_try(student, problem_id) is some(reason) { fail calls.invalid(reason) }
  thread = @thread_for(problem_id, typed)
  if not @threads.has(thread) { @threads.insert(thread, Thread {}) }
  @entries.insert((thread, student.id), Entry { typed, working, entered_at: now })
}

pub fn State.set_working(edit self, pass: Pass, working: Working) {
  entry = @entry(pass, pass.viewer.id)
  @entries.put((pass.thread, pass.viewer.id), Entry { ..entry, working })
}

pub fn State.remove_working(edit self, pass: Pass, student_id: Str) {
  pass.viewer.permit(:moderate)
  entry = @entry(pass, student_id)
  @entries.put((pass.thread, student_id), Entry { ..entry, working: "" })
}

fn State.take_position(edit self, pass: Pass) -> Int {
  var thread = @thread(pass)
  thread.last_position += 1
  @threads.put(pass.thread, thread)
  thread.last_position
}

pub fn State.add_reply(edit self, pass: Pass, text: Prose, now: Moment) {
  is_from_staff = pass.viewer.is_staff()
  written = @replies.count_by(it => it.author_and_problem, (pass.viewer.id, pass.thread.problem_id))
  if not is_from_staff and written >= max_replies {
    fail calls.invalid(
      "You have {max_replies} replies on this problem. Delete one to write another."
    )
  }

  reply = Reply { author_id: pass.viewer.id, is_from_staff, text, written_at: now }
  @check_room(pass, reply.room_taken())
  position = @take_position(pass)
  @replies.insert((pass.thread, position), reply)
  proof one_reply_changes(old self, self, (pass.thread, position))
}

pub fn State.reword_reply(edit self, pass: Pass, position: Int, text: Prose) {
  reply = @reply(pass, position)
  if not pass.viewer.may_edit(reply) { fail calls.forbidden("Only its author can edit a reply.") }
  if text == reply.text { return }

  // Its author may have left the staff since.
  is_from_staff = reply.is_from_staff and pass.viewer.is_staff()
  reworded = Reply { ..reply, is_from_staff, text, is_edited: true }
  @check_room(pass, reworded.room_taken() - reply.room_taken())
  @replies.put((pass.thread, position), reworded)
  proof one_reply_changes(old self, self, (pass.thread, position))
}

// A change that needs no more room is allowed even in a thread that's past the limit.
fn State.check_room(self, pass: Pass, needed: Int) {
  if needed > 0 and @room_taken(pass.thread) + needed > thread_room {
    fail calls.invalid("This thread is full.")
  }
}

pub fn State.delete_reply(edit self, pass: Pass, position: Int) {
  if not pass.viewer.may_delete(@reply(pass, position)) {
    fail calls.forbidden("Only its author or the course's staff can delete a reply.")
  }

  @replies.remove((pass.thread, position))
}

// Saves an explanation, in place of the one that has its id, if there is one.
pub fn State.set_pin(
  edit self,
  viewer: Viewer,
  problem_id: Str,
  ranged: RangedPin,
  revision: Text,
  now: Moment,
) {
  viewer.permit(:moderate)
  RangedPin { id, range, slip, text } = ranged
  if not range.is_in_order() { fail calls.invalid("“From” can't be above “To”.") }
  target = @target(problem_id)
  if target.accepts(range.from) and target.accepts(range.to) {
    fail calls.invalid(
      "Every number in this range is a right answer, so there's no slip to explain."
    )
  }

  all = @ranged_pins(viewer, problem_id)
  replaced = all.first_where(it => it.id == id)
  if all.first_where(it => it != replaced and it.range.overlaps(range)) is some(other) {
    fail calls.invalid("This range overlaps that of “{other.slip}”. A number has one explanation.")
  }

  if replaced == ranged { return }
  if replaced is some(earlier) { @remove_pin(viewer, problem_id, earlier) }
  pin = Pin { slip, text, author_id: viewer.id, pinned_at: now, revision, id, to: range.to }
  @pins.put(ThreadId { problem_id, number: range.from }, pin)
}

pub fn State.remove_pin(edit self, viewer: Viewer, problem_id: Str, ranged: RangedPin) {
  viewer.permit(:moderate)
  @pins.remove(ThreadId { problem_id, number: ranged.range.from })
}

// A bookmark only moves forward, and never past the end.
pub fn State.mark_read(edit self, pass: Pass, position: Int) {
  reached = min(position, @thread(pass).last_position)
  if reached > @bookmark(pass) { @bookmarks.put((pass.thread, pass.viewer.id), reached) }
}

// A mark for any revision but the one that the thread shows has come too late.
pub fn State.mark_pin_read(edit self, pass: Pass, revision: Str) {
  if @pin_without_range(pass)?.revision == revision {
    @pins_read.put((pass.thread, pass.viewer.id), revision)
  }
}

// Staff can open a thread without having a result there.
pub fn State.mark_verdict_seen(edit self, pass: Pass, is_correct: Bool) {
  if @has_entered(pass.viewer, pass.thread) {
    @verdicts_seen.put((pass.thread, pass.viewer.id), is_correct)
  }
}
