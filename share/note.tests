import ./margin { Margin }
import ./notation { NumberText, value_of }

fn note_on(typed: NumberText, answer: NumberText, margin: Margin = 0) -> Note? {
  find(value_of(typed).rounded(3), Target { correct: value_of(answer).rounded(3), margin })?.0
}

fn moved(places: Int) -> Note { Note { is_wrong_sign: false, places } }
fn flipped(places: Int) -> Note { Note { is_wrong_sign: true, places } }

test "a note says how far the point has moved, and whether the sign is wrong" {
  expect note_on("2.45", "24.466") == moved(-1) and note_on("24,500", "24.466") == moved(3)
  expect note_on("-24.5", "24.466") == flipped(0) and note_on("-0.0245", "24.466") == flipped(-3)
  expect note_on("44.1", "-44.1") == flipped(0) and note_on("-44,100", "-44.1") == moved(3)
  expect note_on(each("2.44", "0", "24.5"), "24.466") is none
  expect note_on(each("1", "-1", "0"), "0", margin: 10) is none
}

test "a note can be a coincidence, as in README.md" {
  expect note_on("303", "3.00", margin: 1) == moved(2) and note_on("303", "3.00") is none
}

test "a note may span the whole range of numbers" {
  expect note_on("-1e999", "1e-999") == flipped(1_998)
  expect note_on("1.05e-999", "1e999", margin: 5) == moved(-1_998)
}

type Figures = Int where 100 <= it <= 999

fn number_of(figures: Int, power: Int) -> Number {
  notation.read("{figures}e{power}") else panic("unreadable")
}

// The answer is from 100 to 999 in size. Each number from 1,000 to 9,990 in size is tried with both
// signs, and with its point in each of eight places.
test "the notes agree with trying every sign and point" (
  drawn: Figures,
  margin: Margin,
  is_negative: Bool,
) {
  answer = (if is_negative { -1 } else { 1 }) * each(drawn, 100, 999)
  target = Target { correct: number_of(answer, 0), margin }
  for size in 100..=999 {
    for figures in [size, -size] {
      var expected = List<(Note, Number)>()
      for sign in [1, -1] {
        for places in -3..=4 {
          in_thousandths = sign * figures * 10.pow(4 - places)
          if (in_thousandths - 1_000 * answer).abs() * 10 <= margin.units * answer.abs()
              and (sign, places) != (1, 0) {
            note = Note { is_wrong_sign: sign < 0, places }
            expected.push((note, number_of(sign * figures, 1 - places)))
          }
        }
      }

      expect expected.size <= 1 and find(number_of(figures, 1), target) == expected.first()
    }
  }
}
