// What the whole class got, for staff.
import server/backend { User }
import ./roles { Role }
import ./rows { Problem, ThreadId }
import ./state { Pass, State, Viewer }
import ./summaries { Summary }

// A thread, and how many of its students haven't found a right answer.
pub data Crowd { problem_id: Text, summary: Summary, stuck: Int }

fn Crowd.new(db: State, pass: Pass, solvers: Set<Text>) -> Crowd {
  proved require pass.viewer.role is not :student
    and db.are_solvers(pass.thread.problem_id, solvers)
  claim succeeds == db.problems.has(pass.thread.problem_id)
  claim if succeeds { result.thread() == pass.thread and result.is_true(db) }

  Crowd {
    problem_id: pass.thread.problem_id,
    summary: Summary(db, pass),
    stuck: db.count_without(pass, solvers),
  }
}

pub spec fn Crowd.thread(self) -> ThreadId {
  ThreadId { problem_id: @problem_id, number: @summary.number }
}

spec fn Crowd.is_true(self, db: State) -> Bool {
  db.is_true_of(@problem_id, @summary)
    and db.is_true_note(none, @thread(), @summary.note)
    and @stuck == db.stuck_in(@thread())
}

// Whether `crowds` has each thread that's wanted just once, with true figures, and nothing else.
spec fn lists_just(db: State, crowds: [Crowd], is_wanted: fn(ThreadId) -> Bool) -> Bool {
  (every crowd in crowds {
    db.has_thread(crowd.thread()) and is_wanted(crowd.thread()) and crowd.is_true(db)
  })
    and (every thread: ThreadId {
      if db.has_thread(thread) and is_wanted(thread) {
        any crowd in crowds { crowd.thread() == thread }
      }
    })
    and crowds.all_distinct(crowd => crowd.thread())
}

fn crowds_of(db: State, viewer: Viewer, problem_id: Str) -> List<Crowd> {
  claim if viewer.role is not :student and db.problems.has(problem_id) { succeeds }
  claim if succeeds { viewer.role is not :student }
  claim if succeeds {
    lists_just(db, result, thread => thread.problem_id == problem_id)
  }

  passes = db.all_threads(viewer, problem_id)
  if passes.is_empty() { return [] }  // The problem may have been deleted.
  solvers = db.solvers(viewer, problem_id) else panic("only staff are given every thread")
  crowds = passes.map(pass => Crowd(db, pass, solvers))
  prove every i, pass in passes { crowds[i].thread() == pass.thread }
  crowds
}

// Among equals, the one where more students are still stuck comes first.
fn largest_first(crowds: List<Crowd>) -> List<Crowd> {
  claim is_permutation(result, crowds)
  claim every i in 1..result.size {
    result[i - 1].summary.headcount >= result[i].summary.headcount
  }

  crowds.sorted_by(crowd => (-crowd.summary.headcount, -crowd.stuck))
}

pub data Worklist { wrong_answers: List<Crowd>, problems: Map<Text, Problem> }

// The wrong answers to every problem that's open.
export query worklist(user: User, db: State) -> Worklist {
  claim succeeds == (user.role >= Role.assistant.rank())
  claim if succeeds {
    lists_just(db, result.wrong_answers, thread => {
      db.is_open(thread.problem_id) and not db.is_right(thread)
    })
  }

  // The page leaves out a crowd whose problem it wasn't sent.
  claim if succeeds {
    every crowd in result.wrong_answers { result.problems.has(crowd.problem_id) }
  }

  claim if succeeds {
    every i in 1..result.wrong_answers.size {
      result.wrong_answers[i - 1].summary.headcount >= result.wrong_answers[i].summary.headcount
    }
  }

  viewer = Viewer(user)
  viewer.permit(:see_everything)
  var problems = db.problems.all().to_map()
  problems.retain((_, problem) => not problem.is_closed)
  prove every id: Text { problems.has(id) == db.is_open(id) }
  crowds = crowds_of_each(db, viewer, problems.keys())
  prove lists_just(db, crowds, thread => db.is_open(thread.problem_id))
  wrong = crowds.filter(it => not it.summary.is_correct)
  prove lists_just(db, wrong, thread => {
    db.is_open(thread.problem_id) and not db.is_right(thread)
  })

  Worklist { wrong_answers: largest_first(wrong), problems }
}

fn crowds_of_each(db: State, viewer: Viewer, problem_ids: [Text]) -> List<Crowd> {
  proved require problem_ids.all_distinct(id => id)
  claim if viewer.role is not :student and every id in problem_ids { db.problems.has(id) } {
    succeeds
  }

  claim if succeeds {
    lists_just(db, result, thread => problem_ids.has(thread.problem_id))
  }

  var crowds = List<Crowd>()
  for done, id in problem_ids {
    invariant lists_just(db, crowds, thread => problem_ids[..done].has(thread.problem_id))

    crowds.append(crowds_of(db, viewer, id))
  }

  crowds
}

// All of one problem's threads, including the right ones.
export query of_problem(user: User, db: State, problem_id: Text) -> List<Crowd> {
  claim if db.problems.has(problem_id) { succeeds == (user.role >= Role.assistant.rank()) }
  claim if succeeds {
    lists_just(db, result, thread => thread.problem_id == problem_id)
  }

  claim if succeeds {
    every i in 1..result.size {
      result[i - 1].summary.headcount >= result[i].summary.headcount
    }
  }

  largest_first(crowds_of(db, Viewer(user), problem_id))
}
