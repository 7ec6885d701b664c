// The rows that the server saves. A form shows the message that follows each `where`.
import json { Json }
import ../share/number { Digits }

pub type Title = Text
  where not it.is_blank() and it.char_count() <= 100, "Enter from 1 to 100 characters."

pub type Prose = Text
  where not it.is_blank() and it.char_count() <= 4_000, "Enter from 1 to 4,000 characters."

pub type Unit = Text where it.char_count() <= 24, "Keep the unit to 24 characters."
pub type Tries = Int where 1 <= it <= 99, "Choose from 1 to 99 tries."

// All that a student may know of a problem.
pub data Problem {
  assignment: Title,
  title: Title,
  statement: Prose,
  unit: Unit,
  digits: Digits,  // how many significant digits are compared
  tries: Tries,    // how many different results one student may enter
}

pub Problem is Json
