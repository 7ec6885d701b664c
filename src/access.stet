// Who may see and do what. The tables that hold numbers are private to `state`, so queries and
// mutations get their rows from these functions, and don't test the user themselves.
part of state

// Who is asking. Only this module can make one, so an export can't ask as someone else.
pub check Viewer { pub readonly id: Text, pub readonly role: Role }

pub fn Viewer.new(user: User) -> Viewer { Viewer { id: user.id, role: roles.with_rank(user.role) } }

// A mutation asks as the person that the rules will hold to account.
pub fn Viewer.making(tx: Tx) -> Viewer { Viewer { id: tx.user_id, role: roles.with_rank(tx.role) } }

pub type Action = see_everything | manage_problems

// Says why someone may not do something, or none if they may. The first row that matches wins.
table why_not(role: Role, action: Action) -> Str? {
  :student    | :see_everything  => "Only the course's staff can see that."
  _           | :see_everything  => none
  :instructor | :manage_problems => none
  _           | :manage_problems => "Only an instructor can add or change problems."
}

pub fn Viewer.may(self, action: Action) -> Bool { why_not(@role, action) is none }

pub fn Viewer.permit(self, action: Action) {
  if why_not(@role, action) is some(reason) { fail calls.forbidden(reason) }
}

// ## Problems

// Everyone who is signed in may see every problem.
pub fn State.problem(self, id: Str) -> Problem {
  @problems.get(id) else fail calls.not_found("There's no such problem. It may have been deleted.")
}

// Gives the correct number as the instructor typed it.
pub fn State.answer(self, viewer: Viewer, problem_id: Str) -> NumberText {
  claim if succeeds { viewer.role is not :student }

  viewer.permit(:see_everything)
  stored = @answers.get(problem_id) else fail calls.not_found()
  stored.read(private_rows.read_as(problem_id)) else panic("an answer belongs to its problem")
}
