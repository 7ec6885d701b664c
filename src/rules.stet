// What every change has to follow, whichever mutation, job or sign-up made it. If a rule is broken,
// nothing is saved.
part of state

pub State is saved_state.Stored {
  keeps_members = true
  keeps_jobs = true
  staff_role = Role.assistant.rank()  // The lowest rank for an export that takes `Staff`.

  fn rules(before: State, after: State, edit tx: Tx) {
    State { names, problems, answers } = after
    is_staff = tx.role >= Role.assistant.rank()

    only_own_name = names.all_changes(before.names, (member_id, _, _) => member_id == tx.user_id)
    tx.guard_rule("only staff can set someone else's name", only_own_name or is_staff)

    leaves_problems = problems.all_changes(before.problems, (_, _, _) => false)
      and answers.all_changes(before.answers, (_, _, _) => false)
    kept_problems = tx.keeps_rule(
      "only an instructor changes a problem",
      leaves_problems or tx.role >= Role.instructor.rank(),
    )
    proved require kept_problems
  }
}
