// What the whole class got, for staff.
import server/backend { User }
import ./rows { Problem }
import ./state { Pass, State, Viewer }
import ./summaries { Summary }

// A thread, and how many of its students haven't found the right answer.
pub data Crowd { problem_id: Text, summary: Summary, stuck: Int }

fn Crowd.new(db: State, pass: Pass) -> Crowd {
  Crowd {
    problem_id: pass.thread.problem_id,
    summary: Summary(db, pass),
    stuck: db.stuck_count(pass),
  }
}

fn crowds_of(db: State, viewer: Viewer, problem_id: Str) -> List<Crowd> {
  db.all_threads(viewer, problem_id).map(pass => Crowd(db, pass))
}

// Among equals, the one where more students are still stuck comes first.
fn largest_first(crowds: List<Crowd>) -> List<Crowd> {
  claim is_permutation(result, crowds)
  claim every i in 1..result.size {
    result[i - 1].summary.headcount >= result[i].summary.headcount
  }

  crowds.sorted_by(crowd => (-crowd.summary.headcount, -crowd.stuck))
}

pub data Worklist { wrong_answers: List<Crowd>, problems: Map<Text, Problem> }

// The wrong answers to every problem that's open.
export query worklist(user: User, db: State) -> Worklist {
  claim if succeeds {
    every crowd in result.wrong_answers { not crowd.summary.is_correct }
  }

  claim if succeeds {
    every i in 1..result.wrong_answers.size {
      result.wrong_answers[i - 1].summary.headcount >= result.wrong_answers[i].summary.headcount
    }
  }

  viewer = Viewer(user)
  viewer.permit(:see_everything)
  var problems = db.problems.all().to_map()
  problems.retain((_, problem) => not problem.is_closed)
  crowds = problems.keys().flat_map(id => crowds_of(db, viewer, id))
  Worklist {
    wrong_answers: largest_first(crowds.filter(it => not it.summary.is_correct)),
    problems,
  }
}

// All of one problem's threads, including the right answer's.
export query of_problem(user: User, db: State, problem_id: Text) -> List<Crowd> {
  largest_first(crowds_of(db, Viewer(user), problem_id))
}
