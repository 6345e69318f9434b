import ./model

expect list("Keep it at -10 to 40.5 °C.") == ["-10", "40.5"]
expect list("ボルト４本を三回締める。") == ["４", "三"]
expect list("Use the back-up battery, then wait.") == []
expect list("Go to step 3.") == ["3"]
expect list("Set -.5 mm, +/-0.1.") == ["-.5", "+/-0.1"]
expect list("Four of 12, at minus 5 ± 2") == ["four", "12", "minus", "5", "±", "2"]
expect list("Someone often tends it - for seconds -") == []

test "any change to a number is noticed" {
  (before, after) = each(
    ("25 N·m", "26 N·m"),
    ("2.5 kg", "25 kg"),
    (".5 mm", "5 mm"),
    ("5 °C", "-5 °C"),
    ("10 to 20", "20 to 10"),
    ("1 of 23", "12 of 3"),
    ("4 bolts", "the bolts"),
    ("4 by 4", "4 by"),
    ("２５本", "２６本"),
    ("三回", "五回"),
    ("½ turn", "¼ turn"),
    ("Set -.5 mm", "Set .5 mm"),
    ("Set +/-5 mm", "Set -5 mm"),
    ("10～20", "10 20"),
    ("1兆", "1"),
    ("手順㉑", "手順㉒"),
    ("J₁", "J₂"),
  )
  expect differ(before, after) and differ(after, before)
}

test "new words round the same numbers aren't a change" {
  expect not differ("Tighten to 25 N·m.", "First, tighten the bolts to 25 N·m")
}

test "each numeral is a number by itself" {
  for numeral in model.numerals { expect list("約{numeral}本") == ["{numeral}"] }
}

test "each mark counts before a numeral, and only a sign does across a space" {
  for mark in model.marks {
    var expected: List<Text> = ["{mark}1{mark}{mark}2", "3"]
    if model.signs.has(mark) { expected.insert(1, "{mark}") }
    expect list("a{mark}b {mark}1{mark}{mark}2{mark} 3") == expected
  }
}

fn all_texts(longest: Int) -> List<Text> {
  if longest == 0 { return [""] }
  var texts: List<Text> = [""]
  for rest in all_texts(longest - 1) {
    for first in "1五-. a".chars { texts.push("{first}{rest}") }
  }

  texts
}

test "every short text is read as the plain model reads it" {
  for text in all_texts(6) { expect (text, list(text)) == (text, model.numbers_in(text)) }
}

test "two short texts differ just when the plain model's numbers do" {
  texts = all_texts(3)
  for a in texts {
    for b in texts {
      expect (a, b, differ(a, b)) == (a, b, model.numbers_in(a) != model.numbers_in(b))
    }
  }
}

const under_twenty = """
  one two three four five six seven eight nine ten eleven twelve thirteen fourteen fifteen sixteen
  seventeen eighteen nineteen
  """
const tens = "twenty thirty forty fifty sixty seventy eighty ninety"
const ordinals = "second third fourth fifth sixth seventh eighth ninth tenth eleventh twelfth"
const in_kana = "ひとつ ふたつ みっつ よっつ いつつ むっつ ななつ やっつ ここのつ"

// Many ways to write a number, each with its value.
fn spellings() -> List<(Text, Int)> {
  var plain: List<(Text, Int)> = [("one dozen", 12), ("one hundred", 100), ("one thousand", 1000)]
  for value in 1..100 { plain.push(("{value}", value)) }
  for (words, least) in [(under_twenty, 1), ("once twice", 1), (ordinals, 2), (in_kana, 1)] {
    for at, word in words.words().list() { plain.push((word, least + at)) }
  }

  for at, ten in tens.words().list() {
    plain.push((ten, 20 + 10 * at))
    for more, unit in under_twenty.words().list()[..9] {
      plain.push(("{ten}-{unit}", 21 + 10 * at + more))
    }
  }

  var all = plain + plain.map(((text, value)) => (text.upper_ascii(), value))
  for minus in ["-", "- ", "−\u{a0}", "－\u{3000}", "minus ", "マイナス"] {
    all += plain.map(((text, value)) => ("{minus}{text}", -value))
  }

  all
}

test "no two numbers are read alike, however they're written" {
  var values = Map<List<Text>, Int>()
  for (text, value) in spellings() {
    expect (text, values.get_or_insert(list("Set it to {text} now."), value)) == (text, value)
  }
}

test "a number can't be dropped, changed or swapped unnoticed, however it's written" {
  for (a, value) in spellings() {
    expect differ("Fit {a} bolts.", "Fit the bolts.")
    if value == 7 { continue }
    for b in ["7", "seven", "ななつ"] {
      expect differ("Fit {a} bolts.", "Fit {b} bolts.")
      expect differ("Fit {a} bolts in {b} rows.", "Fit {b} bolts in {a} rows.")
    }
  }
}
