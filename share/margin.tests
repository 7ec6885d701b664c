import ./notation { NumberText, value_of, write }

fn target(answer: NumberText, margin: Margin) -> Target {
  Target { correct: value_of(answer).rounded(3), margin }
}

fn accepted(target: Target, results: [NumberText]) -> List<Text> {
  results.filter(it => target.accepts(value_of(it).rounded(3))).map(it => Text(it))
}

fn written_ends(target: Target) -> Text {
  (lowest, highest) = target.ends(3)
  "{write(lowest, 3)} to {write(highest, 3)}"
}

test "a margin is a share of the rounded answer, and its ends are included" {
  expect accepted(target("24.466", 2), ["24.0", "24.1", "24.9", "24.96"]) == ["24.1", "24.9"]
  expect accepted(target("-50", 2), ["-48.9", "-49.0", "-51.0", "-51.1", "50.0"])
    == ["-49.0", "-51.0"]
  expect accepted(target("100", 1), ["98.9", "99.0", "101", "102"]) == ["99.0", "101"]
  expect accepted(target("0", 10), ["0", "1e-30", "0.1", "1"]) == ["0"]
  expect accepted(target("24.466", 0), ["24.4", "24.5", "24.6", "2.45", "245", "0"]) == ["24.5"]
}

test "the lowest and highest right numbers may be across a power of ten" {
  expect written_ends(target("24.466", 2)) == "24.1 to 24.9"
  expect written_ends(target("-50", 2)) == "−51.0 to −49.0"
  expect written_ends(target("100", 1)) == "99.0 to 101"
  expect written_ends(target("100", 0.05)) == "100 to 100"
  expect written_ends(target("9.99", 10)) == "9.00 to 10.9"
  expect written_ends(target("0", 10)) == "0 to 0"
}

type Figures = Int where 100 <= it <= 999

// The answer is from 10.0 to 99.9 in size, and each number from 1.00 to 999 is tried against it.
test "the verdicts and the ends agree with plain arithmetic" (
  answer: Figures,
  margin: Margin,
  is_negative: Bool,
) {
  sign = if is_negative { -1 } else { 1 }
  aim = Target { correct: in_hundredths(sign * 10 * answer), margin }
  var right = List<Int>()
  for scale in [1, 10, 100] {
    for figures in 100..=999 {
      is_right = (scale * figures - 10 * answer).abs() * 10_000 <= margin.units * 10 * answer
      expect aim.accepts(in_hundredths(sign * scale * figures)) == is_right
      if is_right { right.push(sign * scale * figures) }
    }
  }

  right.sort()
  expect aim.ends(3) == (in_hundredths(right[0]), in_hundredths(right[right.size - 1]))
}

fn in_hundredths(count: Int) -> Number { notation.read("{count}e-2") else panic("unreadable") }
