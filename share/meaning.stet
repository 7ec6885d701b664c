// What a typed number means, exactly, and with no limit on its digits. The claims in notation.stet
// hold the reader to this. Nothing runs it, so it shares no code with the reader.
part of notation

// The value ±digits × 10^power.
pub spec data Exact { is_negative: Bool, digits: Int, power: Int }

// Gives none if the text isn't a number. Space around it is the caller's to remove.
pub spec fn meaning(text: Str) -> Exact? {
  plain = text.lower_ascii()
    .replace("−", "-")
    .replace("–", "-")
    .replace("×", "x")
    .replace("·", "x")
    .replace("*", "x")
  plain_meaning(plain)
}

spec fn plain_meaning(text: [u8]) -> Exact? {
  (coefficient, power) = try parts_of(text)
  decimal_times(coefficient, power)
}

// The coefficient and the power of ten of 2.5 x 10^-2, 2.5e-2, 10^-2 or 0.025.
spec fn parts_of(text: [u8]) -> ([u8], Int)? {
  if text.find('x') is some(at) {
    return (text[..at].trim(), try power_in(text[at + 1..].trim()))
  }

  if text.find('e') is some(at) { return (text[..at], try whole_number(text[at + 1..])) }
  if power_in(text) is some(power) { ("1", power) } else { (text, 0) }
}

// The -2 of 10^(-2), 10^-2 or 10⁻².
spec fn power_in(text: [u8]) -> Int? {
  if text.starts_with("10^(") {
    return if text.ends_with(")") and text.size > 4 {
      whole_number(text[4..text.size - 1])
    } else {
      none
    }
  }

  if text.starts_with("10^") { return whole_number(text[3..]) }
  if text.starts_with("10") { whole_number(utf8_chars(text[2..]).map(lowered)) } else { none }
}

spec fn whole_number(text: [u8]) -> Int? {
  number = try parsed_int(text)
  if Int.min_value() <= number <= Int.max_value() { number } else { none }
}

spec fn lowered(code_point: Int) -> u8 {
  match code_point {
    0x2070 => '0'
    0xb9 => '1'
    0xb2 => '2'
    0xb3 => '3'
    0x2074..=0x2079 => u8('4' + (code_point - 0x2074))
    0x207b => '-'
    else => '?'
  }
}

// A decimal such as -1,250.5, times 10^power.
spec fn decimal_times(text: [u8], power: Int) -> Exact? {
  (whole, after_point) = text[Int(text.starts_with("-") or text.starts_with("+"))..].cut('.')
  fraction = after_point else []
  digits = whole.filter(c => c != ',') + fraction
  if whole.has(',') and not is_in_thousands(whole) { return none }
  if not are_digits(digits) { return none }
  Exact {
    is_negative: text.starts_with("-"),
    digits: value_of_digits(digits, 10),
    power: power - fraction.size,
  }
}

spec fn are_digits(text: [u8]) -> Bool {
  text.size > 0 and every c in text { '0' <= c <= '9' }
}

// Counting from the end, every fourth character is a comma, and no other is.
spec fn is_in_thousands(whole: [u8]) -> Bool {
  whole.size > 0
    and whole[0] != '0'
    and whole[0] != ','
    and every i, c in whole { (c == ',') == ((whole.size - i) % 4 == 0) }
}

// Whether `number` is this value with all but its first twelve significant digits dropped.
pub spec fn Exact.is_kept_as(self, number: Number) -> Bool {
  if @digits == 0 { return number == zero }
  number != zero
    and (number.significand < 0) == @is_negative
    and is_cut_from(number.significand.abs(), @digits, number.exponent - 11 - @power)
}

// Whether `kept` is `digits` without its last few, or with zeros added if `dropped` is negative.
spec fn is_cut_from(kept: Int, digits: Int, dropped: Int) -> Bool {
  if dropped < 0 { return kept == digits * pow10(-dropped) }
  kept * pow10(dropped) <= digits < (kept + 1) * pow10(dropped)
}

// ## What follows from that

// A result's thread is the nearest number to all that was typed, even past the twelfth digit, and a
// tie goes away from zero. The sizes are compared in units of the last digit that was typed.
pub proof fn rounds_as_typed(typed: Exact, kept: Number, digits: Digits) {
  require typed.digits > 0, typed.is_kept_as(kept)
  claim if kept.rounded(digits) returns thread {
    dropped = kept.exponent - 11 - typed.power
    step = pow10(12 - digits) * pow10(dropped)
    size = thread.significand.abs() * pow10(thread.exponent - kept.exponent) * pow10(dropped)
    -step < 2 * (size - typed.digits * pow10(-dropped)) <= step
      and (thread.significand < 0) == typed.is_negative
  }

  if kept.rounded(digits) returns thread {
    dropped = kept.exponent - 11 - typed.power
    size = thread.significand.abs() * pow10(thread.exponent - kept.exponent)
    half = 5 * pow10(11 - digits)
    prove -half < size - kept.significand.abs() <= half by { cases digits }
    still_nearest(
      size,
      half,
      kept.significand.abs(),
      pow10(dropped),
      typed.digits * pow10(-dropped),
    )
  }
}

// Zeros at the end make no difference, so 2.5, 2.50 and 25e-1 are kept as one number.
pub proof fn one_value_one_number(typed: Exact, zeros: Size, a: Number, b: Number) {
  require typed.digits >= 0, typed.is_kept_as(a)
  require Exact {
    ..typed,
    digits: typed.digits * pow10(zeros),
    power: typed.power - zeros,
  }.is_kept_as(b)

  claim a == b

  if typed.digits > 0 {
    dropped = a.exponent - 11 - typed.power
    cut_with_zeros(a.significand.abs(), typed.digits, dropped, zeros)
    one_cut(
      a.significand.abs(),
      b.significand.abs(),
      typed.digits * pow10(zeros),
      dropped + zeros,
      b.exponent - 11 - typed.power + zeros,
    )
  }
}

// These build each form from its parts, as a check on `meaning` itself.
pub proof fn forms_mean_what_they_say(whole: u64, power: i32) {
  claim plain_meaning("{whole}") == Exact { is_negative: false, digits: whole, power: 0 }
  claim plain_meaning("-{whole}e{power}") == Exact { is_negative: true, digits: whole, power }
  claim plain_meaning("{whole}x10^{power}") == Exact { is_negative: false, digits: whole, power }
  claim plain_meaning("10^({power})") == Exact { is_negative: false, digits: 1, power }
}

// ## Lemmas

proof fn zeros_add_nothing(digits: [u8], count: Int) {
  require 0 <= count <= digits.size, every i in 0..count { digits[i] == '0' }
  claim value_of_digits(digits[count..], 10) == value_of_digits(digits, 10)
}

proof fn later_digits_are_smaller(digits: [u8], count: Int) {
  require 0 <= count <= digits.size, every c in digits { '0' <= c <= '9' }
  claim is_cut_from(
    value_of_digits(digits[..count], 10),
    value_of_digits(digits, 10),
    digits.size - count,
  )

  if count < digits.size { later_digits_are_smaller(digits[..digits.size - 1], count) }
}

// What's within half a step of the digits that were kept is within half a step of them all.
proof fn still_nearest(size: Int, half: Int, kept: Int, unit: Int, exact: Int) {
  require -half < size - kept <= half, unit > 0, kept * unit <= exact < (kept + 1) * unit
  claim -half * unit < size * unit - exact <= half * unit
}

proof fn cut_with_zeros(kept: Int, digits: Int, dropped: Int, zeros: Int) {
  require zeros >= 0, is_cut_from(kept, digits, dropped)
  claim is_cut_from(kept, digits * pow10(zeros), dropped + zeros)

  if zeros > 0 { cut_with_zeros(kept, digits, dropped, zeros - 1) }
}

// There's only one way to cut a number to twelve digits.
proof fn one_cut(a: Int, b: Int, digits: Int, a_dropped: Int, b_dropped: Int) {
  require pow10(11) <= a < pow10(12), pow10(11) <= b < pow10(12)
  require is_cut_from(a, digits, a_dropped), is_cut_from(b, digits, b_dropped)
  claim a == b and a_dropped == b_dropped

  zeros = max(max(-a_dropped, -b_dropped), 0)
  cut_with_zeros(a, digits, a_dropped, zeros)
  cut_with_zeros(b, digits, b_dropped, zeros)
  power_of_ten_steps(a_dropped + zeros, b_dropped + zeros)
  power_of_ten_steps(b_dropped + zeros, a_dropped + zeros)
}

proof fn power_of_ten_steps(low: Int, high: Int) {
  require low >= 0
  claim if low < high { 10 * pow10(low) <= pow10(high) }

  if low < high { pow10_grows(low + 1, high) }
}
