fn shown(text: Str, digits: Digits) -> Text { write(read(text) else panic("unreadable"), digits) }

test "each way of writing a number gives the same value" {
  text = each(
    "0.025",
    ".0250",
    "+0.025",
    " 00.02500 ",
    "2.5e-2",
    "25E-3",
    "2.5x10^-2",
    "2.5 X 10^(-2)",
    "2.5 * 10^-2",
    "2.5 × 10⁻²",
    "0.25·10^−1",
    "2,500e-5",
    "0.00025e+2",
  )
  expect read(text) == Number { significand: 250_000_000_000, exponent: -2 }
}

test "zeros, signs and bare powers are read" {
  expect read(each("0", "-0", "0.000", "0e5")) == zero
  expect read(each("-1,250.", "−1250", "–1.25e3"))
    == Number { significand: -125_000_000_000, exponent: 3 }
  expect read(each("10^-7", "10⁻⁷")) == read("1e-7")
  expect read("102") == Number { significand: 102_000_000_000, exponent: 2 }
}

test "what might be misread is refused" {
  text = each(
    "",
    " ",
    ".",
    "-",
    "--1",
    "-+1",
    "2,5",
    "0,250",
    "1,2500",
    "1234,567",
    ",250",
    "1,250,",
    "1,25,000",
    "1,,250",
    "1.250,5",
    "2 5",
    "1.2.3",
    "2.5 L",
    "1/2",
    "e5",
    "2e",
    "2e1.5",
    "2x10",
    "2x105",
    "2x3",
    "1e1000",
    "NaN",
    "٣",
    "1e-9223372036854775808",
    "10^(2",
  )
  expect read(text) is none
}

test "a tie rounds away from zero, in decimal" {
  expect shown("1.005", 3) == "1.01" and shown("2.45", 2) == "2.5" and shown("-2.45", 2) == "−2.5"
  expect shown("2.44999999999999999999", 2) == "2.4"
  expect shown("9.995", 3) == "10.0" and shown("999.5", 3) == "1.00 × 10³"
}

test "a number is written with exactly the digits that are compared" {
  expect shown("0.025", 3) == "0.0250" and shown("0.001", 1) == "0.001"
  expect shown("0.00018", 2) == "1.8 × 10⁻⁴" and shown("6.02214e23", 4) == "6.022 × 10²³"
  expect shown("250", 3) == "250"
    and shown("250", 2) == "2.5 × 10²"
    and shown("250", 1) == "3 × 10²"
  expect shown("0", 3) == "0"
}

// Rounds on paper: keep the first digits, and add one if the next is 5 or more.
fn rounded_by_hand(figures: Str, power: Int, digits: Digits) -> Text {
  padded = figures.pad_end(digits + 1, '0')
  kept = padded[..digits].to_int() else panic("they're digits")
  "{kept + if padded[digits] >= '5' { 1 } else { 0 }}e{power + figures.size - digits}"
}

test "rounding agrees with rounding on paper" (whole: u64, power: i8, digits: Digits) {
  sign = each("", "-")
  typed = read("{sign}{whole}e{power}") else panic("unreadable")
  expect typed.rounded(digits) == read("{sign}{rounded_by_hand("{whole}", power, digits)}")
}

// The proofs hold the reader to meaning.stet. This builds each form from its parts, which checks
// that file's rules for commas, points, raised digits and look-alike signs.
test "every form of a number is read as its plain digits are" (
  whole: Size,
  fraction: u32,
  power: i8,
) {
  coefficient: Text = "{each("-", "−", "–")}{whole.with_commas()}.{fraction}"
  times = each("e{power}", "E{power}", " × {power_of_ten(power)}", "·10^({power})", " * 10^{power}")
  plain = read("-{whole}{fraction}e{Int(power) - "{fraction}".size}") else panic("unreadable")
  expect read("\u{a0}{coefficient}{times} ") == plain
}

test "digits after the twelfth are dropped, and leading zeros aren't counted" {
  expect read(each("1,234,567,890,129,999", "0.000123456789012999e19", "000123456789012.9e4"))
    == Number { significand: 123_456_789_012, exponent: 15 }
  expect shown("1.23456789049999", 10) == "1.234567890"
    and shown("1.2345678905", 10) == "1.234567891"
}

test "what's written reads back as the same thread" (whole: Int, power: i8, digits: Digits) {
  thread = (read("{whole}e{power}") else panic("unreadable")).rounded(digits)
  expect read(write(thread, digits)) == thread and read(write_short(thread)) == thread
}

test "every number that can be entered has an address that can be read" (digits: Digits) {
  if read(each("999999e999", "9.9999999999e999", "0.00001e-999", "1e-999", "-9.9999999999e998"))
      is some(extreme) {
    expect read(write_short(extreme.rounded(digits))) == extreme.rounded(digits)
  }
}

test "no text makes the reader panic" (text: Text) { _ = read(text) }
