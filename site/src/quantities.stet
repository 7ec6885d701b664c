// How numbers are put into words on the page.

pub fn with_unit(number: Str, unit: Str) -> Text {
  if unit.is_blank() { number } else { "{number} {unit.trim()}" }
}
