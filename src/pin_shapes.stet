// An explanation says what went wrong, for a range of numbers. The code calls it a pin, and these
// are all its shapes. A student mustn't learn its range, which could hint at the answer.
//
//   Shape         What it's for                       Who may see it
//   Pin           the saved row                       students, only as `without_range` gives it
//   RangedPin     checking, sorting and saving one    staff
//   PinForm       what's typed in its editor          staff
//   EditablePin   a PinForm with its id               staff
//   ListedPin     a line of the problem's list        staff
//   ShownPin      the top of a thread                 anyone there, but `editable` is for staff
//
// Each function of `state` that gives one with its range has "ranged" in its name.
import server/store
import ../share/notation { NumberText, write_short }
import ../share/number { Digits, Number }
import ./ranges { Range }
import ./rows { Prose, ThreadId, Title }

// ## What's saved

// `slip` sums it up in a line. Its key is its problem and the start of its range, whether or not a
// thread is there.
pub data Pin {
  slip: Title,
  text: Prose,
  author_id: Text,
  pinned_at: Moment,
  revision: Text = "",  // Each edit gives it a new one, by which the app knows who has read it.

  // Read these three as "Rows from before ranges" says, below.
  id: Text? = none,
  to: Number? = none,
  position: Int? = none,
}

// All of it that a student may know.
pub fn Pin.without_range(self) -> Pin {
  // The proofs about secrets use this too, so they wouldn't notice if it kept either.
  claim result.id is none and result.to is none

  Pin { ..self, id: none, to: none }
}

pub data PinIndexes { problem: store.Index<Text>, start: store.Index<(Text, Int)> }

pub PinIndexes is store.Indexes<ThreadId, Pin> {
  fn add_keys(edit self, key: ThreadId, _pin: Pin) {
    @problem.add(key.problem_id)
    @start.add((key.problem_id, key.number.rank()))
  }
}

// ## Rows from before ranges
//
// An explanation used to belong to one thread, and took a position there, as a reply does. Such a
// row has a `position`, but no `id` or `to`, until an edit replaces it with one that's the other
// way round. These three functions read both kinds, so no other code has to tell them apart.
// figures.stet says the same in its own words, for the proofs.

// An old row covers just its own number.
pub fn Pin.range(self, key: ThreadId) -> Range {
  Range { from: key.number, to: @to else key.number }
}

// An old row takes its number as its id.
fn Pin.lasting_id(self, key: ThreadId) -> Text { @id else write_short(key.number) }

// An old row also counts as read once its reader's bookmark has reached it.
pub fn Pin.is_read_by_bookmark(self, bookmark: Int) -> Bool {
  @position is some(position) and position <= bookmark
}

// ## What the server works with

// A row and its key, put together. It keeps its id when its range moves.
pub data RangedPin { id: Text, range: Range, slip: Title, text: Prose }

pub spec fn RangedPin.is_of(self, key: ThreadId, pin: Pin) -> Bool {
  @range == pin.range(key) and @slip == pin.slip and @text == pin.text
}

pub fn RangedPin.new(key: ThreadId, pin: Pin) -> RangedPin {
  RangedPin { id: pin.lasting_id(key), range: pin.range(key), slip: pin.slip, text: pin.text }
}

// ## What the page sends and is sent

pub data PinForm { from: NumberText, to: NumberText, slip: Title, text: Prose }

pub fn PinForm.new(ranged: RangedPin, digits: Digits) -> PinForm {
  RangedPin { range, slip, text, .. } = ranged
  PinForm { from: written(range.from, digits), to: written(range.to, digits), slip, text }
}

fn written(number: Number, digits: Digits) -> NumberText {
  NumberText.of(notation.write(number, digits)) else panic("what's written can be read")
}

pub data EditablePin { id: Text, explanation: PinForm }

pub fn EditablePin.new(ranged: RangedPin, digits: Digits) -> EditablePin {
  EditablePin { id: ranged.id, explanation: PinForm(ranged, digits) }
}

// `reach` is how many different students are in the threads that show it.
pub data ListedPin { editable: EditablePin, reach: Int }

pub data ShownPin {
  slip: Title,
  text: Prose,
  author: Text,
  pinned_at: Moment,
  revision: Text,
  editable: EditablePin?,  // for staff only
}
