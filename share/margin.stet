// Which numbers are near enough to the correct one to be right.
import ./number { Digits, Number, last_place, smallest_significand, zero }

pub type Percent = Decimal(2)
pub type Margin = Percent where 0 <= it <= 10, "Choose a margin from 0 to 10."

// 100%, in a Percent's units.
const whole = 10_000

// `correct` is already rounded to the problem's digits.
pub data Target { correct: Number, margin: Margin }

// What it means to be right, exactly, for numbers of any size. Nothing runs this.
pub spec fn Target.is_met_by(self, number: Number) -> Bool {
  opaque

  correct = @correct.significand * pow10(@correct.exponent - number.exponent)
  given = number.significand * pow10(number.exponent - @correct.exponent)
  (given - correct).abs() * 100 * 100 <= @margin.units * correct.abs()
}

pub fn Target.accepts(self, number: Number) -> Bool {
  claim result == @is_met_by(number)
  claim never panics
  claim terminates

  // No margin turns down the instructor's own number, or lets in a slip of a sign or a power of
  // ten.
  claim if number == @correct { result }
  claim if result { (number.significand < 0) == (@correct.significand < 0) }
  claim if number.is_power_of_ten_from(@correct) { not result }
  claim if @margin == 0 { result == (number == @correct) }

  // Both are counted in tenths of the correct number's twelfth digit.
  scale = match i128(number.exponent) - i128(@correct.exponent) {
    -1 => 1
    0 => 10
    1 => 100
    else => return false
  }

  center = 10 * @correct.significand
  (scale * number.significand - center).abs() * whole <= @margin.units * center.abs()
}

// The lowest and the highest numbers of this many digits that are right.
pub fn Target.ends(self, digits: Digits) -> (Number, Number) {
  if @correct == zero { return (zero, zero) }
  (size, exponent) = (@correct.significand.abs(), @correct.exponent)
  (place, sign) = (last_place(digits), if @correct.significand < 0 { -1 } else { 1 })
  (least, most) = (size * (whole - @margin.units), size * (whole + @margin.units))

  // Past a power of ten, the last digit is worth ten times less, or ten times more.
  finer = (10 * least).ceil_div(whole * place) * place
  inner = if finer < 10 * smallest_significand {
    Number { significand: sign * finer, exponent: exponent - 1 }
  } else {
    Number { significand: sign * least.ceil_div(whole * place) * place, exponent }
  }

  outer = if most < 10 * smallest_significand * whole {
    Number { significand: sign * (most / (whole * place) * place), exponent }
  } else {
    Number { significand: sign * (most / (10 * whole * place) * place), exponent: exponent + 1 }
  }

  if sign < 0 { (outer, inner) } else { (inner, outer) }
}
