// How numbers are put into words on the page.
import ../../share/margin { Percent }
import ../../share/notation
import ../../share/number { Number }
import ../../src/rows { Problem }

pub fn with_unit(number: Str, unit: Str) -> Text {
  if unit.is_blank() { number } else { "{number} {unit.trim()}" }
}

// A number with the problem's digits and unit, as in "2.50 × 10⁴ J".
pub fn quantity(number: Number, problem: Problem) -> Text {
  with_unit(notation.write(number, problem.digits), problem.unit)
}

// As in "0.25%", "1.5%" or "10%".
pub fn percentage(percent: Percent) -> Text {
  figures: Text = "{percent}"
  "{figures.strip_suffix(".00") else (figures.strip_suffix("0") else figures)}%"
}

pub fn thread_address(problem_id: Str, number: Number) -> Href {
  "/problems/{problem_id}/threads/{notation.write_short(number)}"
}
