// A note says that a wrong number is only off by its sign, by a power of ten, or by both.
import ./margin { Target }
import ./number { Number, zero }

// The number is 10^places times too large, so `places` is negative if it's too small.
pub data Note { is_wrong_sign: Bool, places: Int } where is_wrong_sign or places != 0

// Whether undoing what the note says of `number` gives `right`. Nothing runs this.
pub spec fn Note.leads(self, number: Number, right: Number) -> Bool {
  number != zero
    and right.significand == (if @is_wrong_sign { -number.significand } else { number.significand })
    and right.exponent == number.exponent - @places
}

// Gives a number's note, and the right number that it leads to.
pub fn find(number: Number, target: Target) -> (Note, Number)? {
  claim if result is some((note, right)) { note.leads(number, right) and target.is_met_by(right) }

  // None is missed, and no other note would be true as well.
  claim every note: Note, right: Number {
    if note.leads(number, right) and target.is_met_by(right) { result == some((note, right)) }
  }

  claim if target.is_met_by(number) { result is none }

  if number == zero { return none }
  is_wrong_sign = (number.significand < 0) != (target.correct.significand < 0)
  significand = if is_wrong_sign { -number.significand } else { number.significand }

  // A margin can reach across a power of ten, as from 100 down to 98.0.
  right = try [-1, 0, 1]
    .map(step => Number { significand, exponent: target.correct.exponent + step })
    .first_where(it => target.accepts(it))
  if right == number { return none }
  (Note { is_wrong_sign, places: number.exponent - right.exponent }, right)
}
