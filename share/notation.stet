// Reads and writes numbers in the ways that a chemistry student does.
part meaning

import unicode
import ./number { Digits, Number, kept_digits, smallest_significand, zero }

pub type NumberText = Text
  where read(it) is not none, "Enter just a number, such as 0.0250, 2.5e-2 or 2.5 x 10^-2."

const longest_text = 60
const largest_power = 999

// Reads 1,250.5, -.025, 2.5e-2, 2.5 x 10^-2, 2.5 × 10⁻² and 10^-2.
pub fn read(text: Str) -> Number? {
  claim if result is some(number) {
    meaning(unicode.trim(text)) is some(typed) and typed.is_kept_as(number) and is_in_range(number)
  }

  // No number of an ordinary length and size is refused.
  claim if text.size <= 60
      and meaning(unicode.trim(text)) is some(typed)
      and -900 <= typed.power <= 900 {
    result is not none
  }

  if text.size > longest_text { return none }
  (coefficient, power) = try split_power(with_plain_signs(unicode.trim(text)))
  number = try read_decimal(coefficient, try i32.of(power))
  if is_in_range(number) { number } else { none }
}

// Reads a decimal such as -1,250.5, and multiplies it by 10^power.
fn read_decimal(text: Str, power: i32) -> Number? {
  claim (result is none) == (decimal_times(text, power) is none)
  claim if result is some(number) and decimal_times(text, power) is some(typed) {
    typed.is_kept_as(number)
      and (number == zero or typed.power <= number.exponent < typed.power + text.size)
  }

  is_negative = text.starts_with("-")
  unsigned = text.strip_prefix(if is_negative { "-" } else { "+" }) else text
  (grouped, fraction) = unsigned.cut('.')
  whole = try without_commas(grouped)
  from_digits(concat([whole, fraction else ""]), is_negative, power + whole.size - 1)
}

// The range runs from 1e-999 to exactly 1e999, so that rounding can't carry a number out of it.
fn is_in_range(number: Number) -> Bool {
  -largest_power <= number.exponent < largest_power
    or (number.exponent == largest_power and number.significand.abs() == smallest_significand)
}

pub fn value_of(text: NumberText) -> Number {
  claim meaning(unicode.trim(text)) is some(typed) and typed.is_kept_as(result)
  claim -largest_power <= result.exponent <= largest_power
  claim never panics
  claim terminates

  read(text) else panic("a NumberText can be read")
}

fn with_plain_signs(text: Str) -> Text {
  claim plain_meaning(result) == meaning(text) and result.size <= text.size

  var plain = text.lower_ascii().replace("−", "-").replace("–", "-")
  for times in ["×", "·", "*"] { plain = plain.replace(times, "x") }
  plain
}

// Splits a number into its coefficient and its power of ten.
fn split_power(text: Str) -> (Text, Int)? {
  claim (result is none) == (parts_of(text) is none)
  claim if result is some((coefficient, power)) and parts_of(text) is some(parts) {
    coefficient == parts.0 and power == parts.1 and coefficient.size <= text.size
  }

  if text.cut('x') is (coefficient, some(power)) {
    return (coefficient.trim(), try read_power(power.trim()))
  }

  if text.cut('e') is (coefficient, some(power)) { return (coefficient, try power.to_int()) }
  if read_power(text) is some(power) { ("1", power) } else { (text, 0) }
}

// Reads 10^-2, 10^(-2) or 10⁻².
fn read_power(text: Str) -> Int? {
  claim result == power_in(text)

  power = try text.strip_prefix("10")
  if power.strip_prefix("^(") is some(inner) { return (try inner.strip_suffix(")")).to_int() }
  if power.strip_prefix("^") is some(plain) { return plain.to_int() }

  var plain = ""
  for raised in power.chars {
    invariant plain.bytes + utf8_chars(_rest).map(lowered) == utf8_chars(power).map(lowered)

    plain.push(try plain_form(raised))
  }

  plain.to_int()
}

fn plain_form(raised: Char) -> Ascii? {
  claim if result is some(plain) {
    plain == lowered(Int(raised))
  } else {
    lowered(Int(raised)) == '?'
  }

  superscripts.first_where(pair => pair.1 == raised)?.0
}

const superscripts: List<(Ascii, Char)> = [
  ('0', '⁰'), ('1', '¹'), ('2', '²'), ('3', '³'), ('4', '⁴'), ('5', '⁵'), ('6', '⁶'), ('7', '⁷'),
  ('8', '⁸'), ('9', '⁹'), ('-', '⁻'),
]

// A comma may only separate thousands. Someone who writes 2,5 or 0,250 means a decimal point, and
// dropping it would put them in the wrong thread.
fn without_commas(whole: [u8]) -> List<u8>? {
  claim (result is none) == (whole.has(',') and not is_in_thousands(whole))
  claim if result is some(digits) { digits == whole.filter(c => c != ',') }

  if whole.has(',') {
    if whole[0] is '0' | ',' { return none }
    for at, c in whole {
      if (c == ',') != ((whole.size - at) % 4 == 0) { return none }
    }
  }

  whole.filter(c => c != ',')
}

// `exponent` is the power of ten that the first digit stands for, even if that digit is a zero.
fn from_digits(digits: [u8], is_negative: Bool, exponent: Int) -> Number? {
  claim (result is not none) == are_digits(digits)
  claim if result is some(number) {
    typed = Exact {
      is_negative,
      digits: value_of_digits(digits, 10),
      power: exponent + 1 - digits.size,
    }

    typed.is_kept_as(number) and (number == zero or typed.power <= number.exponent <= exponent)
  }

  if digits.is_empty() or not digits.all(digit => digit.is_digit()) { return none }
  first = digits.find_where(digit => digit != '0') else {
    proof zeros_add_nothing(digits, digits.size)
    return zero
  }

  proof zeros_add_nothing(digits, first)
  size = first_twelve(digits[first..])
  Number { significand: if is_negative { -size } else { size }, exponent: exponent - first }
}

// The number that the first twelve digits make, with zeros added if there are fewer.
fn first_twelve(digits: [u8]) -> Int {
  proved require are_digits(digits) and digits[0] != '0'
  claim smallest_significand <= result < 10 * smallest_significand
  claim is_cut_from(result, value_of_digits(digits, 10), digits.size - kept_digits)

  var size = 0
  for at in 0..kept_digits {
    invariant size == value_of_digits(digits[..min(at, digits.size)], 10) * pow10(at - digits.size)
    invariant if at > 0 { pow10(at - 1) <= size < pow10(at) }

    size = 10 * size + if at < digits.size { Int(digits[at] - '0') } else { 0 }
  }

  proof if digits.size >= kept_digits { later_digits_are_smaller(digits, kept_digits) }
  size
}

// Shows exactly this many significant digits, as in 0.0250 or 2.50 × 10⁴.
pub fn write(number: Number, digits: Digits) -> Text {
  if number == zero { return "0" }
  Number { significand, exponent } = number.rounded(digits)
  sign = if significand < 0 { "−" } else { "" }
  figures = Text("{significand.abs()}".first_bytes(digits))
  if 0 <= exponent < digits { return "{sign}{with_point(figures, exponent + 1)}" }
  if -3 <= exponent < 0 { return "{sign}0.{"0".repeat(-exponent - 1)}{figures}" }
  "{sign}{with_point(figures, 1)} × {power_of_ten(exponent)}"
}

fn with_point(figures: Str, at: Int) -> Text {
  if at == figures.size { figures } else { "{figures[..at]}.{figures[at..]}" }
}

pub fn power_of_ten(exponent: Int) -> Text {
  var power = "10"
  for plain in "{exponent}".bytes {
    pair = superscripts.first_where(pair => pair.0 == plain) else panic("every digit is listed")
    power.push_char(pair.1)
  }

  power
}

// The shortest form that needs no escaping in an address, such as 2.5e-2.
pub fn write_short(number: Number) -> Text {
  if number == zero { return "0" }
  figures: Text = "{number.significand.abs()}"
  last = figures.bytes.find_last_where(digit => digit != '0') else panic("it isn't zero")
  sign = if number.significand < 0 { "-" } else { "" }
  "{sign}{with_point(figures[..last + 1], 1)}e{number.exponent}"
}
