// How numbers are put into words on the page.
import ../../share/margin { Percent }
import ../../share/notation
import ../../share/note { Note }
import ../../share/number { Number }
import ../../src/rows { Problem }

pub fn with_unit(number: Str, unit: Str) -> Text {
  if unit.is_blank() { number } else { "{number} {unit.trim()}" }
}

// A number with the problem's digits and unit, as in "2.50 × 10⁴ J".
pub fn quantity(number: Number, problem: Problem) -> Text {
  with_unit(notation.write(number, problem.digits), problem.unit)
}

// As in "0.25%", "1.5%" or "10%".
pub fn percentage(percent: Percent) -> Text {
  figures: Text = "{percent}"
  "{figures.strip_suffix(".00") else (figures.strip_suffix("0") else figures)}%"
}

// What moving the point this many places multiplies by, as in "1,000" or "10⁹".
pub fn factor(places: Int) -> Text {
  if places <= 4 { 10.pow(places).with_commas() } else { notation.power_of_ten(places) }
}

pub fn note_text(note: Note) -> Text {
  if note.places == 0 { return "Wrong sign" }
  size: Text =
    "{factor(note.places.abs())} times too {if note.places > 0 { "large" } else { "small" }}"
  if note.is_wrong_sign { "Wrong sign, and {size}" } else { size }
}

pub fn thread_address(problem_id: Str, number: Number) -> Href {
  "/problems/{problem_id}/threads/{notation.write_short(number)}"
}
