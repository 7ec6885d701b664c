// The course's homework problems.
import server/backend { User }
import ./rows { Problem }
import ./state { State }

pub data ListedProblem { key id: Text, problem: Problem }

// Gives the problems in the order that they were added.
export query list(_user: User, db: State) -> List<ListedProblem> {
  db.problems.all().map(row => ListedProblem { id: row.key(), problem: row.value() })
}
