import ./model

expect list("Keep it at -10 to 40.5 °C.") == ["-10", "40.5"]
expect list("ボルト４本を三回締める。") == ["４", "三"]
expect list("Use the back-up battery, then wait.") == []
expect list("Go to step 3.") == ["3"]
expect list("Set -.5 mm, +/-0.1.") == ["-.5", "+/-0.1"]

test "any change to a number is noticed" {
  (before, after) = each(
    ("25 N·m", "26 N·m"),
    ("2.5 kg", "25 kg"),
    (".5 mm", "5 mm"),
    ("5 °C", "-5 °C"),
    ("10 to 20", "20 to 10"),
    ("1 of 23", "12 of 3"),
    ("4 bolts", "the bolts"),
    ("4 by 4", "4 by"),
    ("２５本", "２６本"),
    ("三回", "五回"),
    ("½ turn", "¼ turn"),
    ("Set -.5 mm", "Set .5 mm"),
    ("Set +/-5 mm", "Set -5 mm"),
    ("10～20", "10 20"),
    ("1兆", "1"),
    ("手順㉑", "手順㉒"),
    ("J₁", "J₂"),
  )
  expect differ(before, after) and differ(after, before)
}

test "new words round the same numbers aren't a change" {
  expect not differ("Tighten to 25 N·m.", "First, tighten the bolts to 25 N·m")
}

test "each numeral is a number by itself" {
  for numeral in model.numerals { expect list("約{numeral}本") == ["{numeral}"] }
}

test "each mark counts before a numeral, and nowhere else" {
  for mark in model.marks {
    expect list("a{mark}b {mark}1{mark}{mark}2{mark} 3") == ["{mark}1{mark}{mark}2", "3"]
  }
}

fn all_texts(longest: Int) -> List<Text> {
  if longest == 0 { return [""] }
  var texts: List<Text> = [""]
  for rest in all_texts(longest - 1) {
    for first in "1五-. a".chars { texts.push("{first}{rest}") }
  }

  texts
}

test "every short text is read as the plain model reads it" {
  for text in all_texts(6) { expect (text, list(text)) == (text, model.numbers_in(text)) }
}

test "two short texts differ just when the plain model's numbers do" {
  texts = all_texts(3)
  for a in texts {
    for b in texts {
      expect (a, b, differ(a, b)) == (a, b, model.numbers_in(a) != model.numbers_in(b))
    }
  }
}
