// Reads and writes numbers in the ways that a chemistry student does.
import unicode
import ./number { Digits, Number, kept_digits, smallest_significand, zero }

pub type NumberText = Text
  where read(it) is not none, "Enter just a number, such as 0.0250, 2.5e-2 or 2.5 x 10^-2."

const longest_text = 60
const largest_power = 999
const decimal_digits = ascii_set("0123456789")

// Reads 1,250.5, -.025, 2.5e-2, 2.5 x 10^-2, 2.5 × 10⁻² and 10^-2.
pub fn read(text: Str) -> Number? {
  if text.size > longest_text { return none }
  plain = with_plain_signs(unicode.trim(text))
  (coefficient, power) = try split_power(plain)

  is_negative = coefficient.starts_with("-")
  unsigned = coefficient.strip_prefix(if is_negative { "-" } else { "+" }) else coefficient
  (grouped, fraction) = unsigned.cut('.')
  whole = try without_commas(grouped)
  exponent = (try i32.of(power)) + whole.size - 1
  number = try from_digits(whole + (fraction else ""), is_negative, exponent)
  if is_in_range(number) { number } else { none }
}

// The range runs from 1e-999 to exactly 1e999, so that rounding can't carry a number out of it.
fn is_in_range(number: Number) -> Bool {
  -largest_power <= number.exponent < largest_power
    or (number.exponent == largest_power and number.significand.abs() == smallest_significand)
}

pub fn value_of(text: NumberText) -> Number { read(text) else panic("a NumberText can be read") }

fn with_plain_signs(text: Str) -> Text {
  var plain = text.lower_ascii().replace("−", "-").replace("–", "-")
  for times in ["×", "·", "*"] { plain = plain.replace(times, "x") }
  plain
}

// Splits a number into its coefficient and its power of ten.
fn split_power(text: Str) -> (Text, Int)? {
  if text.cut('x') is (coefficient, some(power)) {
    return (coefficient.trim(), try read_power(power.trim()))
  }

  if text.cut('e') is (coefficient, some(power)) { return (coefficient, try power.to_int()) }
  if read_power(text) is some(power) { ("1", power) } else { (text, 0) }
}

// Reads 10^-2, 10^(-2) or 10⁻².
fn read_power(text: Str) -> Int? {
  power = try text.strip_prefix("10")
  if power.strip_prefix("^(") is some(inner) { return (try inner.strip_suffix(")")).to_int() }
  if power.strip_prefix("^") is some(plain) { return plain.to_int() }

  var lowered = ""
  for raised in power.chars {
    lowered.push_char((try superscripts.first_where(pair => pair.1 == raised)).0)
  }

  lowered.to_int()
}

const superscripts: List<(Char, Char)> = [
  ('0', '⁰'), ('1', '¹'), ('2', '²'), ('3', '³'), ('4', '⁴'), ('5', '⁵'), ('6', '⁶'), ('7', '⁷'),
  ('8', '⁸'), ('9', '⁹'), ('-', '⁻'),
]

// A comma may only separate thousands. Someone who writes 2,5 or 0,250 means a decimal point, and
// dropping it would put them in the wrong thread.
fn without_commas(whole: Str) -> Text? {
  if not whole.has(',') { return whole }
  groups = whole.split(',').list()
  is_grouped = 1 <= groups[0].size <= 3
    and not whole.starts_with("0")
    and groups[1..].all(group => group.size == 3)
  if is_grouped { whole.replace(",", "") } else { none }
}

// `exponent` is the power of ten that the first digit stands for, even if that digit is a zero.
fn from_digits(digits: Str, is_negative: Bool, exponent: Int) -> Number? {
  if digits.is_empty() or digits.bytes.skip(0, decimal_digits) < digits.size { return none }
  first = digits.bytes.find_where(digit => digit != '0') else return zero
  size = try digits[first..].first_bytes(kept_digits).pad_end(kept_digits, '0').to_int()
  Number { significand: if is_negative { -size } else { size }, exponent: exponent - first }
}

// Shows exactly this many significant digits, as in 0.0250 or 2.50 × 10⁴.
pub fn write(number: Number, digits: Digits) -> Text {
  if number == zero { return "0" }
  Number { significand, exponent } = number.rounded(digits)
  sign = if significand < 0 { "−" } else { "" }
  figures = Text("{significand.abs()}".first_bytes(digits))
  if 0 <= exponent < digits { return "{sign}{with_point(figures, exponent + 1)}" }
  if -3 <= exponent < 0 { return "{sign}0.{"0".repeat(-exponent - 1)}{figures}" }
  "{sign}{with_point(figures, 1)} × {power_of_ten(exponent)}"
}

fn with_point(figures: Str, at: Int) -> Text {
  if at == figures.size { figures } else { "{figures[..at]}.{figures[at..]}" }
}

pub fn power_of_ten(exponent: Int) -> Text {
  var power = "10"
  for plain in "{exponent}".chars {
    pair = superscripts.first_where(pair => pair.0 == plain) else panic("every digit is listed")
    power.push_char(pair.1)
  }

  power
}

// The shortest form that needs no escaping in an address, such as 2.5e-2.
pub fn write_short(number: Number) -> Text {
  if number == zero { return "0" }
  figures: Text = "{number.significand.abs()}"
  last = figures.bytes.find_last_where(digit => digit != '0') else panic("it isn't zero")
  sign = if number.significand < 0 { "-" } else { "" }
  "{sign}{with_point(figures[..last + 1], 1)}e{number.exponent}"
}
