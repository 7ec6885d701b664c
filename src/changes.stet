// The only ways to edit the private tables. Each asks access.stet first.
part of state

pub fn State.save_problem(
  edit self,
  viewer: Viewer,
  id: Str,
  problem: Problem,
  answer: NumberText,
) {
  viewer.permit(:manage_problems)
  @problems.put(id, problem)
  @answers.put(id, Private(id, answer))
}

pub fn State.delete_problem(edit self, viewer: Viewer, id: Str) {
  viewer.permit(:manage_problems)
  @problems.remove(id)
  @answers.remove(id)
}
