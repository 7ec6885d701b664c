// The course's homework problems, as everyone sees them.
import server/backend { User }
import ./rows { Problem }
import ./state { State, Viewer }
import ./summaries { Summary }

// How the class is doing on a problem.
pub data Progress { solved: Int, unexplained: Int }

pub data ListedProblem {
  key id: Text,
  problem: Problem,
  own_threads: List<Summary>,
  progress: Progress?,  // for staff only
}

pub data Assignment { key name: Text, problems: List<ListedProblem> }
pub data Course { assignments: List<Assignment>, may_manage: Bool }

// Gives the newest assignment first, with its problems in the order that they were added.
export query list(user: User, db: State) -> Course {
  viewer = Viewer(user)
  Course {
    assignments: by_assignment(listed_problems(db, viewer)),
    may_manage: viewer.may(:manage_problems),
  }
}

pub fn listed_problems(db: State, viewer: Viewer) -> List<ListedProblem> {
  claim if db.is_valid() { succeeds }
  claim if succeeds {
    rows = db.problems.entries()
    result.size == rows.size and every i, listed in result {
      identical((listed.id, listed.problem), rows[i])
        and db.are_own_threads(viewer, listed.id, listed.own_threads)
        and (listed.progress is none) == (viewer.role is :student)
    }
  }

  db.problems.all().to_list().map(((id, problem)) => ListedProblem {
    id,
    problem,
    own_threads: own_threads(db, viewer, id),
    progress: progress(db, viewer, id),
  })
}

fn by_assignment(take problems: List<ListedProblem>) -> List<Assignment> {
  var by_name = Map<Text, Assignment>()
  for listed in take problems {
    name = copy listed.problem.assignment
    by_name.get_or_insert(name, Assignment { name, problems: [] }).problems.push(listed)
  }

  by_name.values().reversed()
}

pub data ShownProblem {
  problem: Problem,
  answer: Text?,  // for staff only
  own_threads: List<Summary>,
  is_student: Bool,
  why_no_try: Text?,
  may_manage: Bool,
}

export query show(user: User, db: State, id: Text) -> ShownProblem {
  viewer = Viewer(user)
  ShownProblem {
    problem: db.problem(id),
    answer: if viewer.may(:see_everything) { db.answer(viewer, id) } else { none },
    own_threads: own_threads(db, viewer, id),
    is_student: viewer.may(:enter_results),
    why_no_try: db.why_no_try(viewer, id),
    may_manage: viewer.may(:manage_problems),
  }
}

fn own_threads(db: State, viewer: Viewer, problem_id: Str) -> List<Summary> {
  claim if db.is_valid() and db.problems.has(problem_id) { succeeds }
  claim if succeeds { db.are_own_threads(viewer, problem_id, result) }

  db.own_threads(viewer, problem_id).map(pass => Summary(db, pass))
}

fn progress(db: State, viewer: Viewer, problem_id: Str) -> Progress? {
  claim if db.problems.has(problem_id) { succeeds }
  claim if succeeds { (result is none) == (viewer.role is :student) }

  solvers = try db.solvers(viewer, problem_id)
  wrong = db.all_threads(viewer, problem_id).filter(pass => not db.is_correct(pass))
  Progress {
    solved: solvers.size,
    unexplained: wrong.count(pass => db.pin_without_range(pass) is none),
  }
}
