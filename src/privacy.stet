// What a student is sent doesn't depend on the correct number, or on a thread that they haven't
// entered. Each function makes one call in two states that look alike to the student
// (secrets.stet), and compares the replies, or the refusals. Nothing runs this code.
part of state

type Outcome<T, E> = replied(T) | refused(E)

fn outcome<T, E>(call: fn() -> T fails E) -> Outcome<T, E> {
  :replied(call() catch refusal { return :refused(refusal) })
}

// Whether `user` is a student, and these are two states that the server could hold which look alike
// to them.
spec fn are_alike(db: State, other: State, user_id: Text, rank: Int) -> Bool {
  rank < Role.assistant.rank()
    and db.is_valid()
    and other.is_valid()
    and db.looks_like(other, user_id)
}

// ## Queries

pub fn the_course_tells_nothing(db: State, other: State, user: User) -> ProofOnly<Bool>
    fails nothing {
  proved require are_alike(db, other, user.id, user.role)
  claim result

  listed = problems.listed_problems(db, Viewer(user)) catch _ { return proof_only(false) }
  others = problems.listed_problems(other, Viewer(user)) catch _ { return proof_only(false) }
  prove every i, one in listed { identical(one, others[i]) } by {
    same_own_threads(db, other, user.id, one.id, one.own_threads, others[i].own_threads)
  }

  prove identical(listed, others)
  first = outcome(() => problems.list(user, db))
  second = outcome(() => problems.list(user, other))
  proof_only(identical(first, second))
}

pub fn a_problem_tells_nothing(db: State, other: State, user: User, id: Text) -> ProofOnly<Bool>
    fails nothing {
  proved require are_alike(db, other, user.id, user.role)
  claim result

  first = outcome(() => problems.show(user, db, id))
  second = outcome(() => problems.show(user, other, id))
  proof if first is :replied(a) and second is :replied(b) {
    same_own_threads(db, other, user.id, id, a.own_threads, b.own_threads)
  }

  proof_only(identical(first, second))
}

// Two fields are meant to tell of other threads: the pointers, and how many classmates have since
// got it right. The claim on `threads.show` says exactly what those hold.
pub fn a_thread_tells_nothing(
  db: State,
  other: State,
  user: User,
  id: Text,
  number: Text,
) -> ProofOnly<Bool> fails nothing {
  proved require are_alike(db, other, user.id, user.role)
  claim result

  opened = outcome(() => db.open_address(Viewer(user), id, number))
  opened_other = outcome(() => other.open_address(Viewer(user), id, number))
  prove identical(opened, opened_other)
  first = outcome(() => threads.show(user, db, id, number))
  second = outcome(() => threads.show(user, other, id, number))
  :replied(pass) = opened else return proof_only(identical(first, second))
  (:replied(a), :replied(b)) = (first, second) else return proof_only(false)
  proof same_inside(db, other, pass)
  proof same_summary(db, other, user.id, pass.thread, a.summary, b.summary)
  proof_only(
    identical(a, threads.ShownThread { ..b, pointers: a.pointers, solved_count: a.solved_count })
  )
}

pub fn replies_tell_nothing(
  db: State,
  other: State,
  user: User,
  id: Text,
  number: Text,
) -> ProofOnly<Bool> fails nothing {
  proved require are_alike(db, other, user.id, user.role)
  claim result

  prove every thread: ThreadId {
    if db.is_in(user.id, thread) { identical(db.said_in(thread), other.said_in(thread)) }
  } by {
    same_walks(db, other, user.id, thread)
  }

  first = outcome(() => replies.list(user, db, id, number))
  second = outcome(() => replies.list(user, other, id, number))
  proof_only(identical(first, second))
}
