// What a student may know, and so what is kept from them. privacy.stet proves that their replies
// depend on nothing else. Nothing runs this code.
part of state

spec fn State.is_in(self, student_id: Text, thread: ThreadId) -> Bool {
  @entries.row((thread, student_id)) is not none
}

spec fn State.tries_used(self, student_id: Text, problem_id: Text) -> Int {
  @entries.rows_with(it => it.student_and_problem, (student_id, problem_id)).size()
}

spec fn State.replies_written(self, student_id: Text, problem_id: Text) -> Int {
  @replies.rows_with(it => it.author_and_problem, (student_id, problem_id)).size()
}

// Whether two states agree on everyone's names, the problems, how many replies the student has
// written, which threads they've entered, and what's in those. They may differ in anything else.
spec fn State.looks_like(self, other: State, student_id: Text) -> Bool {
  // A new table won't compile until it's listed here. Anyone may know whether joining is open, but
  // only the calls about accounts depend on that.
  State {
    names,
    problems,
    answers: _,
    threads: _,
    entries: _,
    replies: _,
    pins: _,
    bookmarks: _,
    pins_read: _,
    verdicts_seen: _,
    is_joining_open: _,
  } = self

  identical(names, other.names)
    and identical(problems, other.problems)
    and (every id: Text {
      @tries_used(student_id, id) == other.tries_used(student_id, id)
        and @replies_written(student_id, id) == other.replies_written(student_id, id)
    })
    and every thread: ThreadId {
      @is_in(student_id, thread) == other.is_in(student_id, thread)
        and if @is_in(student_id, thread) { @has_same_thread(other, student_id, thread) }
    }
}

// Of the correct number, a student may know only whether this thread is right.
spec fn State.has_same_thread(self, other: State, student_id: Text, thread: ThreadId) -> Bool {
  @is_right(thread) == other.is_right(thread)
    and identical(@threads.row(thread), other.threads.row(thread))
    and identical(@explanation_in(thread), other.explanation_in(thread))
    and identical(@bookmarks.row((thread, student_id)), other.bookmarks.row((thread, student_id)))
    and identical(@pins_read.row((thread, student_id)), other.pins_read.row((thread, student_id)))
    and @verdict_seen((thread, student_id)) == other.verdict_seen((thread, student_id))
    and (every id: Text {
      identical(@entries.row((thread, id)), other.entries.row((thread, id)))
    })
    and (every position: Int {
      identical(@replies.row((thread, position)), other.replies.row((thread, position)))
    })
    and @students_in(thread) == other.students_in(thread)
    and @replies.count_in(:under(thread)) == other.replies.count_in(:under(thread))
}

// ## That leaves out all that it should

// A row of a thread as it's to be saved, or none to remove it.
pub type ThreadRow =
  | thread(Thread?)
  | entry(classmate_id: Text, entry: Entry?)
  | reply(position: Int, reply: Reply?)
  | bookmark(reader_id: Text, position: Int?)
  | pin_read(reader_id: Text, revision: Text?)
  | verdict_seen(classmate_id: Text, is_right: Bool?)

// Adding, changing or removing anything in a thread that the student hasn't entered isn't noticed,
// unless it's their own result or reply.
pub fn change_another_thread(edit db: State, student_id: Text, hidden: ThreadId, row: ThreadRow) {
  proved require not db.is_in(student_id, hidden)
  claim (old db).looks_like(db, student_id)

  match row {
    :thread(thread) => set_row(edit db.threads, hidden, thread)
    :entry(classmate_id, entry) => if classmate_id != student_id {
      set_row(edit db.entries, (hidden, classmate_id), entry)
      proof a_result_elsewhere(old db, db, student_id, (hidden, classmate_id))
    }
    :reply(position, reply) => {
      old_author_id = db.replies.get((hidden, position))?.author_id
      if old_author_id != student_id and reply?.author_id != student_id {
        set_row(edit db.replies, (hidden, position), reply)
      }
    }
    :bookmark(reader_id, position) => set_row(edit db.bookmarks, (hidden, reader_id), position)
    :pin_read(reader_id, revision) => set_row(edit db.pins_read, (hidden, reader_id), revision)
    :verdict_seen(classmate_id, is_right) =>
      set_row(edit db.verdicts_seen, (hidden, classmate_id), is_right)
  }
}

fn set_row<K: store.SavedKey, V: Copy + Owned, By: store.Indexes<K, V>>(
  edit table: store.Table<K, V, store.InMemory, By>,
  key: K,
  row: V?,
) {
  if row is some(value) { table.put(key, value) } else { table.remove(key) }
}

// Nor is mending the correct number, unless that changes the verdict on one of their own results.
// So they can't tell whether a right one is the instructor's own, or which others are right.
pub proof fn the_answer_is_secret(db: State, other: State, student_id: Text, problem_id: Text) {
  require identical(other, State { ..db, answers: other.answers })
  require other.answers.differs_only_at(db.answers, problem_id)
  require every number: Number {
    thread = ThreadId { problem_id, number }
    if db.is_in(student_id, thread) { db.is_right(thread) == other.is_right(thread) }
  }

  claim db.looks_like(other, student_id)
}

// Nor is any change to the explanations, apart from what the student's own wrong threads show. That
// leaves out each one's range, and all of one that only covers other numbers or right ones.
pub proof fn explanations_are_secret(db: State, other: State, student_id: Text) {
  require identical(other, State { ..db, pins: other.pins })
  require are_apart(db.pins), are_apart(other.pins)
  require every thread: ThreadId {
    if db.is_in(student_id, thread) and not db.is_right(thread) {
      every shown: Pin {
        db.is_explained_by(thread, shown) == other.is_explained_by(thread, shown)
      }
    }
  }

  claim db.looks_like(other, student_id)
}

// ## Lemmas

proof fn a_result_elsewhere(db: State, other: State, student_id: Text, seat: EntryKey) {
  require identical(other, State { ..db, entries: other.entries })
  require other.entries.differs_only_at(db.entries, seat),
    seat.1 != student_id,
    not db.is_in(student_id, seat.0)
  claim db.looks_like(other, student_id)

  prove every id: Text {
    db.tries_used(student_id, id) == other.tries_used(student_id, id)
  }

  prove every thread: ThreadId {
    db.is_in(student_id, thread) == other.is_in(student_id, thread)
  }

  prove every thread: ThreadId {
    if thread != seat.0 { db.students_in(thread) == other.students_in(thread) }
  }

  prove every thread: ThreadId {
    if thread != seat.0 { db.has_same_thread(other, student_id, thread) }
  }
}

proof fn same_walks(db: State, other: State, student_id: Text, thread: ThreadId) {
  require db.has_same_thread(other, student_id, thread)
  claim identical(db.results_in(thread), other.results_in(thread))
  claim identical(db.said_in(thread), other.said_in(thread))
  claim db.unread_in(thread, student_id) == other.unread_in(thread, student_id)

  walks.same_rows(
    db.results_in(thread),
    other.results_in(thread),
    db.entries.contents(),
    other.entries.contents(),
    key => key.0 == thread,
  )
  walks.same_rows(
    db.said_in(thread),
    other.said_in(thread),
    db.replies.contents(),
    other.replies.contents(),
    key => key.0 == thread,
  )
}

// A student could work out their notes from their own verdicts.
proof fn same_note(
  db: State,
  other: State,
  student_id: Text,
  thread: ThreadId,
  a: Note?,
  b: Note?,
) {
  require db.looks_like(other, student_id)
  require db.is_true_note(student_id, thread, a), other.is_true_note(student_id, thread, b)
  claim a == b
}

proof fn same_summary(
  db: State,
  other: State,
  student: Viewer,
  thread: ThreadId,
  a: Summary,
  b: Summary,
) {
  require student.role is :student, db.looks_like(other, student.id), db.is_in(student.id, thread)
  require db.is_summary(student, thread, a), other.is_summary(student, thread, b)
  claim identical(a, b)

  same_walks(db, other, student.id, thread)
  same_note(db, other, student.id, thread, a.note, b.note)
}

proof fn same_own_threads(
  db: State,
  other: State,
  student: Viewer,
  id: Text,
  a: [Summary],
  b: [Summary],
) {
  require student.role is :student, db.looks_like(other, student.id)
  require db.are_own_threads(student, id, a), other.are_own_threads(student, id, b)
  claim identical(a, b)

  walks.same_rows(
    db.results_of(student.id, id),
    other.results_of(student.id, id),
    db.entries.contents(),
    other.entries.contents(),
    key => key.1 == student.id and key.0.problem_id == id,
  )
  prove identical(db.threads_of(student.id, id), other.threads_of(student.id, id))
  prove every i, thread in db.threads_of(student.id, id) { identical(a[i], b[i]) } by {
    same_summary(db, other, student, thread, a[i], b[i])
  }
}

proof fn same_inside(db: State, other: State, pass: Pass) {
  require pass.viewer.role is :student,
    db.looks_like(other, pass.viewer.id),
    db.is_in(pass.viewer.id, pass.thread)
  claim if threads.classmates(db, pass) returns a and threads.classmates(other, pass) returns b {
    identical(a, b)
  }

  claim if pins.pin_for_viewer(db, pass) returns a and pins.pin_for_viewer(other, pass) returns b {
    identical(a, b)
  }

  same_walks(db, other, pass.viewer.id, pass.thread)
}

proof fn same_pass(db: State, other: State, viewer: Viewer, id: Text, number: Text) {
  require viewer.role is :student, db.looks_like(other, viewer.id)
  claim if db.open_address(viewer, id, number) returns pass {
    identical(pass.viewer, viewer)
      and db.is_in(viewer.id, pass.thread)
      and db.has_same_thread(other, viewer.id, pass.thread)
      and db.room_taken_in(pass.thread) == other.room_taken_in(pass.thread)
      and not (other.open_address(viewer, id, number) fails _)
      and if other.open_address(viewer, id, number) returns same { identical(pass, same) }
  }

  claim if db.open_address(viewer, id, number) fails refusal {
    not (other.open_address(viewer, id, number) returns _)
      and if other.open_address(viewer, id, number) fails same { identical(refusal, same) }
  }

  prove every thread: ThreadId {
    if db.is_in(viewer.id, thread) { db.room_taken_in(thread) == other.room_taken_in(thread) }
  } by {
    same_walks(db, other, viewer.id, thread)
  }
}
