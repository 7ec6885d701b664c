// A result, held in decimal. A float would round 1.005 down, since it holds a little less than
// that.

// How many digits a Number keeps. Rounding looks at just one digit past those that are compared, so
// the ones that are dropped can never move a result to another thread.
pub const kept_digits = 12
pub const smallest_significand = 100_000_000_000

pub type Digits = Int where 1 <= it <= 10, "Choose from 1 to 10 digits."

// -0.025 has the significand -250_000_000_000 and the exponent -2. Each value has just one form, so
// `==` compares values.
pub data Number { significand: Int, exponent: Int }
  where (significand == 0 and exponent == 0)
    or smallest_significand <= significand < 10 * smallest_significand
    or -10 * smallest_significand < significand <= -smallest_significand

// This lets a Number be part of a table's key. It isn't the order of their sizes.
pub Number is Ordered

pub const zero = Number { significand: 0, exponent: 0 }

// No number that can be typed has an exponent this far from zero, so a rank fits in an index's key.
const exponent_bound = 1_000

// Ranks compare as their numbers do, so the lowest is the most negative.
pub fn Number.rank(self) -> Int {
  if @significand == 0 { return 0 }
  floor =
    (@exponent.clamp(-exponent_bound, exponent_bound) + exponent_bound) * 10 * smallest_significand
  (if @significand < 0 { -floor } else { floor }) + @significand
}

// Numbers that are too large or too small to be typed may share a rank.
pub fn Number.has_own_rank(self) -> Bool {
  claim if result {
    every other: Number { other == self or other.rank() != @rank() }
  }

  -exponent_bound < @exponent < exponent_bound
}

pub proof fn ranks_are_in_order(a: Number, b: Number) {
  require a.exponent.abs() <= exponent_bound, b.exponent.abs() <= exponent_bound
  claim (a.rank() < b.rank())
    == (a.significand * pow10(a.exponent - b.exponent)
      < b.significand * pow10(b.exponent - a.exponent))
}

// What the last compared digit is worth in a significand.
pub table last_place(digits: Digits) -> Int {
  1  => 100_000_000_000
  2  => 10_000_000_000
  3  => 1_000_000_000
  4  => 100_000_000
  5  => 10_000_000
  6  => 1_000_000
  7  => 100_000
  8  => 10_000
  9  => 1_000
  10 => 100
}

claim every digits: Digits { last_place(digits) == 10.pow(kept_digits - digits) }

// Gives the nearest number that has only this many significant digits. A tie goes away from zero.
pub fn Number.rounded(self, digits: Digits) -> Number {
  spec step = last_place(digits)
  spec scale = if result.exponent == @exponent { 1 } else { 10 }
  claim result.exponent == @exponent or result.exponent == @exponent + 1
  claim result.significand % step == 0
  claim if @significand % step == 0 { result == self }
  claim -step < 2 * (scale * result.significand.abs() - @significand.abs()) <= step
  claim (result.significand < 0) == (@significand < 0)

  // Rounding never turns a small result, such as a concentration of 1e-14, into zero.
  claim (result == zero) == (self == zero)

  place = last_place(digits)
  sign = if @significand < 0 { -1 } else { 1 }
  size = (@significand.abs() + place / 2) / place * place
  if size == 10 * smallest_significand {
    return Number { significand: sign * smallest_significand, exponent: @exponent + 1 }
  }

  Number { significand: sign * size, exponent: @exponent }
}

// Someone who enters a thread's own number lands in that thread.
pub proof fn rounding_again_changes_nothing(number: Number, digits: Digits) {
  claim number.rounded(digits).rounded(digits) == number.rounded(digits)
}

// Whether one is the other with its decimal point moved.
pub fn Number.is_power_of_ten_from(self, other: Number) -> Bool {
  claim if result { self != other and self != zero and other != zero }

  @significand == other.significand and @exponent != other.exponent
}
