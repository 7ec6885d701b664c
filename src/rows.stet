// The rows that the server saves, apart from explanations, which are in pin_shapes.stet. A form
// shows the message that follows each `where`.
import json { Json }
import server/store
import ../share/margin { Margin }
import ../share/notation { NumberText }
import ../share/number { Digits, Number }

pub type Title = Text
  where not it.is_blank() and it.char_count() <= 100, "Enter from 1 to 100 characters."

pub type Prose = Text
  where not it.is_blank() and it.char_count() <= 4_000, "Enter from 1 to 4,000 characters."

pub type Working = Text where it.char_count() <= 4_000, "Keep your working to 4,000 characters."
pub type Unit = Text where it.char_count() <= 24, "Keep the unit to 24 characters."
pub type Tries = Int where 1 <= it <= 99, "Choose from 1 to 99 tries."

// All that a student may know of a problem.
pub data Problem {
  assignment: Title,
  title: Title,
  statement: Prose,
  unit: Unit,
  digits: Digits,  // how many significant digits are compared
  tries: Tries,    // how many different results one student may enter
  is_closed: Bool = false,
  margin: Margin = 0,  // how far a right number may be from the correct one, in percent
}

pub Problem is Json

// A thread is known by its problem and its rounded number, and has no other id. So there can't be
// two for one number, however many people enter it at once.
pub data ThreadId { problem_id: Text, number: Number }

pub ThreadId is Ordered

// Each reply takes the thread's next position, counting from 1. That's how the app knows which of
// them someone has read.
pub data Thread { last_position: Int = 0 }
pub data ThreadIndexes { problem: store.Index<Text> }

pub ThreadIndexes is store.Indexes<ThreadId, Thread> {
  fn add_keys(edit self, id: ThreadId, _thread: Thread) { @problem.add(id.problem_id) }
}

// One student's result. Its key is its thread and the student's id.
pub data Entry { typed: NumberText, working: Working, entered_at: Moment }
pub type EntryKey = (ThreadId, Text)

pub data EntryIndexes { problem: store.Index<Text>, student_and_problem: store.Index<(Text, Text)> }

pub EntryIndexes is store.Indexes<EntryKey, Entry> {
  fn add_keys(edit self, key: EntryKey, _entry: Entry) {
    (thread, student_id) = key
    @problem.add(thread.problem_id)
    @student_and_problem.add((student_id, thread.problem_id))
  }
}

// Its key is its thread and its position there.
pub data Reply {
  author_id: Text,
  is_from_staff: Bool,
  text: Prose,
  written_at: Moment,
  is_edited: Bool = false,
}

pub type ReplyKey = (ThreadId, Int)
pub data ReplyIndexes { author_and_problem: store.Index<(Text, Text)> }

pub ReplyIndexes is store.Indexes<ReplyKey, Reply> {
  fn add_keys(edit self, key: ReplyKey, reply: Reply) {
    @author_and_problem.add((reply.author_id, key.0.problem_id))
  }
}

// How many replies a student may have in one problem's threads, so that nobody can fill one alone.
pub const max_replies = 100

// How many characters a thread has for students' replies. It's sent whole, so with no limit they
// could make it too large for anyone to open.
pub const thread_room = 1_000_000

// Even the shortest reply has to be sent and drawn, so it counts as 500 characters.
pub fn Reply.room_taken(self) -> Int {
  claim if @is_from_staff {
    result == 0
  } else {
    500 <= result <= 4_000 and @text.size <= 4 * result
  }

  if @is_from_staff { 0 } else { max(@text.char_count(), 500) }
}
