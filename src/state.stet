// What the server saves. Rows are held in memory, and each change is synced to a log on disk before
// the reply is sent.
part access
part changes
part figures
part guarantees
part privacy
part reading
part rules
part secrets

import calls { Edit, Seen }
import server/backend { User }
import server/members
import server/private_rows { Private }
import server/saved_state { Tx }
import server/store
import ../share/margin { Target }
import ../share/notation { NumberText, value_of }
import ../share/note { Note }
import ../share/number { Number }
import ./crowds
import ./manage
import ./news
import ./pin_shapes { EditablePin, Pin, PinForm, PinIndexes, RangedPin }
import ./pins
import ./problems
import ./ranges { Range }
import ./replies
import ./results
import ./roles { Role }
import ./rows {
  Entry, EntryIndexes, EntryKey, Problem, Prose, Reply, ReplyIndexes, ReplyKey, Thread, ThreadId,
  ThreadIndexes, Title, Unit, Working, max_replies, thread_room,
}
import ./summaries { Summary }
import ./threads
import ./walks { are_keys, are_rows }

// A form shows the message that follows each `where`.
pub type UserName = Text
  where not it.is_blank() and it.char_count() <= 100, "Enter a name of up to 100 characters."

type Pins = store.Table<ThreadId, Pin, store.InMemory, PinIndexes>

pub type State {
  // By user id. Show these to others, and not email addresses.
  pub names: store.Table<Text, UserName> = store.Table(),
  pub problems: store.Table<Text, Problem> = store.Table(),  // by id

  // By problem id, which is also each row's owner. main.stet lists who may look inside.
  answers: store.Table<Text, Private<NumberText>> = store.Table(),

  // Even the keys of these would give an answer away, so only this module can reach them.
  threads: store.Table<ThreadId, Thread, store.InMemory, ThreadIndexes> = store.Table(),
  entries: store.Table<EntryKey, Entry, store.InMemory, EntryIndexes> = store.Table(),
  replies: store.Table<ReplyKey, Reply, store.InMemory, ReplyIndexes> = store.Table(),
  pins: Pins = store.Table(),

  // The last position that each person has read, by thread and user id.
  bookmarks: store.Table<(ThreadId, Text), Int> = store.Table(),

  // The revision of the explanation that each person last read, by thread and user id.
  pins_read: store.Table<(ThreadId, Text), Text> = store.Table(),

  // Whether each result was right when its student entered it or last opened its thread. One whose
  // verdict has never changed needs no row.
  verdicts_seen: store.Table<EntryKey, Bool> = store.Table(),

  // Whether people can create their own accounts. If not, staff have to invite each of them.
  pub is_joining_open: Bool = true,
}

pub State is store.Tables

pub const database = saved_state.Database<State>.new()

// Users sign in with an email address that they've shown is theirs. Their session is in a cookie.
pub const store_options: saved_state.Options = saved_state.Options {
  members: members.Options {
    token_transport: :cookie,
    names: :confirmed_emails,
    // So that an instructor who leaves can be removed by another.
    top_role: Role.instructor.rank(),
  },
}
