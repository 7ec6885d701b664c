// The only ways to edit the private tables. Each asks access.stet first.
part of state

pub fn State.save_problem(
  edit self,
  viewer: Viewer,
  id: Str,
  problem: Problem,
  answer: NumberText,
) {
  viewer.permit(:manage_problems)
  if @has_results(id) and @problem(id).digits != problem.digits {
    fail calls.invalid("Students are already in threads, so the significant digits can't change.")
  }

  @problems.put(id, problem)
  @answers.put(id, Private(id, answer))
}

pub fn State.delete_problem(edit self, viewer: Viewer, id: Str) {
  viewer.permit(:manage_problems)
  if @has_results(id) {
    fail calls.invalid("Students have entered results, so it can't be deleted.")
  }

  @problems.remove(id)
  @answers.remove(id)
}

// Puts a student in the thread for their result, and starts that thread if they're the first.
pub fn State.add_entry(
  edit self,
  student: Viewer,
  problem_id: Str,
  typed: NumberText,
  working: Working,
  now: Moment,
) {
  student.permit(:enter_results)
  if @tries_used(student, problem_id) >= @problem(problem_id).tries {
    fail calls.invalid("You've used all your tries on this problem. Your threads are still open.")
  }

  thread = @thread_for(problem_id, typed)
  if not @threads.has(thread) { @threads.insert(thread, Thread { started_at: now }) }
  @entries.insert((thread, student.id), Entry { typed, working, entered_at: now })
}

pub fn State.set_working(edit self, pass: Pass, working: Working) {
  entry = @entry(pass, pass.viewer.id)
  @entries.put((pass.thread, pass.viewer.id), Entry { ..entry, working })
}

pub fn State.remove_working(edit self, pass: Pass, student_id: Str) {
  pass.viewer.permit(:moderate)
  entry = @entry(pass, student_id)
  @entries.put((pass.thread, student_id), Entry { ..entry, working: "" })
}
