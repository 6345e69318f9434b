import ./model

expect list("Keep it at -10 to 40.5 °C.") == ["-10", "40.5 °C"]
expect list("ボルト４本を三回締める。") == ["４", "三"]
expect list("Use the back-up battery, then wait.") == []
expect list("Go to step 3.") == ["3"]
expect list("Set -.5 mm, +/-0.1.") == ["-.5 mm", "+/-0.1"]
expect list("Four of 12, at minus 5 ± 2") == ["four", "12", "minus", "5", "±", "2"]
expect list("Someone often tends it - for seconds -") == []

test "any change to a number is noticed" {
  (before, after) = each(
    ("25 N·m", "26 N·m"),
    ("2.5 kg", "25 kg"),
    (".5 mm", "5 mm"),
    ("5 °C", "-5 °C"),
    ("10 to 20", "20 to 10"),
    ("1 of 23", "12 of 3"),
    ("4 bolts", "the bolts"),
    ("4 by 4", "4 by"),
    ("２５本", "２６本"),
    ("三回", "五回"),
    ("½ turn", "¼ turn"),
    ("Set -.5 mm", "Set .5 mm"),
    ("Set +/-5 mm", "Set -5 mm"),
    ("10～20", "10 20"),
    ("1兆", "1"),
    ("手順㉑", "手順㉒"),
    ("J₁", "J₂"),
  )
  expect differ(before, after) and differ(after, before)
}

test "new words round the same numbers aren't a change" {
  expect not differ("Tighten to 25 N·m.", "First, tighten the bolts to 25 N·m")
}

test "a unit is the longest that's listed, and doesn't run on into a word" {
  (text, read_as) = each(
    ("5 mm/s", "5 mm/s"),
    ("5 mm/sec", "5 mm"),
    ("5 m in all", "5 m"),
    ("5 minutes", "5 minutes"),
    ("5 motors", "5"),
    ("5 MM", "5"),
    ("90°Clockwise", "90 °"),
    ("5mmの隙間", "5 mm"),
    ("5時間ほど", "5 時間"),
    ("5分x", "5 分"),
  )
  expect list(text) == [read_as]
}

expect list("Setup to 5 or lessen it, at most by 6 bolts or more") == ["5", "6"]

expect list("From 5以上10以下 to at least twenty-five mm")
  == ["5 以上", "10 以下", "at least twenty", "-", "five mm"]

test "the units and bounds that the model doesn't list are noticed" {
  for unit in ["\u{3bc}m", "％", "minute", "hour", "day"] {
    expect list("1 {unit} or less") == ["1 {unit} or less"]
  }

  for bound in ["<=", ">=", "＜", "＞", "≦", "≧", "no more than", "no less than"] {
    expect list("Use {bound} 5") == ["{bound} 5"]
  }
}

test "a unit or a bound can't move to another number unnoticed" {
  expect differ("Fit 5 mm by 6.", "Fit 5 by 6 mm.") and differ("Fit <5 by 6.", "Fit 5 by <6.")
}

test "each numeral is a number by itself" {
  for numeral in model.numerals { expect list("約{numeral}本") == ["{numeral}"] }
}

test "each sign or point counts before a numeral, and only a sign does across a space" {
  for c in model.signs_and_points {
    var expected: List<Text> = ["{c}1{c}{c}2", "3"]
    if model.signs.has(c) { expected.insert(1, "{c}") }
    expect list("a{c}b {c}1{c}{c}2{c} 3") == expected
  }
}

fn all_texts(longest: Int) -> List<Text> {
  if longest == 0 { return [""] }
  var texts: List<Text> = [""]
  for rest in all_texts(longest - 1) {
    for first in "1五-. a".chars { texts.push("{first}{rest}") }
  }

  texts
}

test "every short text is read as the plain model reads it" {
  for text in all_texts(6) { expect (text, list(text)) == (text, model.numbers_in(text)) }
}

test "two short texts differ just when the plain model's numbers do" {
  texts = all_texts(3)
  for a in texts {
    for b in texts {
      expect (a, b, differ(a, b)) == (a, b, model.numbers_in(a) != model.numbers_in(b))
    }
  }
}

const under_twenty = """
  one two three four five six seven eight nine ten eleven twelve thirteen fourteen fifteen sixteen
  seventeen eighteen nineteen
  """
const tens = "twenty thirty forty fifty sixty seventy eighty ninety"
const ordinals = "second third fourth fifth sixth seventh eighth ninth tenth eleventh twelfth"
const in_kana = "ひとつ ふたつ みっつ よっつ いつつ むっつ ななつ やっつ ここのつ"

// Many ways to write a number, each with its value.
fn spellings() -> List<(Text, Int)> {
  var plain: List<(Text, Int)> = [("one dozen", 12), ("one hundred", 100), ("one thousand", 1000)]
  for value in 1..100 { plain.push(("{value}", value)) }
  for (words, least) in [(under_twenty, 1), ("once twice", 1), (ordinals, 2), (in_kana, 1)] {
    for at, word in words.words().list() { plain.push((word, least + at)) }
  }

  for at, ten in tens.words().list() {
    plain.push((ten, 20 + 10 * at))
    for more, unit in under_twenty.words().list()[..9] {
      plain.push(("{ten}-{unit}", 21 + 10 * at + more))
    }
  }

  var all = plain + plain.map(((text, value)) => (text.upper_ascii(), value))
  for minus in ["-", "- ", "−\u{a0}", "－\u{3000}", "minus ", "マイナス"] {
    all += plain.map(((text, value)) => ("{minus}{text}", -value))
  }

  all
}

test "no two numbers are read alike, however they're written" {
  var values = Map<List<Text>, Int>()
  for (text, value) in spellings() {
    expect (text, values.get_or_insert(list("Set it to {text} now."), value)) == (text, value)
  }
}

test "a number can't be dropped, changed or swapped unnoticed, however it's written" {
  for (a, value) in spellings() {
    expect differ("Fit {a} bolts.", "Fit the bolts.")
    if value == 7 { continue }
    for b in ["7", "seven", "ななつ"] {
      expect differ("Fit {a} bolts.", "Fit {b} bolts.")
      expect differ("Fit {a} bolts in {b} rows.", "Fit {b} bolts in {a} rows.")
    }
  }
}

// A number's four parts are its bound before, its value, its unit and its bound after. This has the
// choices for each, where "" leaves the part out.
fn choices() -> List<List<Text>> {
  absent: List<Text> = [""]
  [
    absent + model.bounds_before,
    ["5", "-.5", "五", "five", "ふたつ"],
    absent + model.units,
    absent + model.bounds_after,
  ]
}

fn meaning(parts: [Text]) -> Text { parts.filter(it => it != "").join(" ").replace("Nm", "N·m") }

table Style | gap: Str          | has_capitals: Bool {
  plain     | " "               | false
  tight     | ""                | false
  loose     | " \u{a0}\u{3000}" | true
}

fn Style.sentence(self, parts: [Text]) -> Text {
  var text = "Set it to "
  for at, part in parts {
    if model.run_together(text, part) { text.add(" ") }
    is_bound = at is 0 | 3
    text.add(if is_bound and @has_capitals { part.upper_ascii().replace(" ", @gap) } else { part })
    text.add(@gap)
  }

  "{text}."
}

test "every listed unit and bound is read with its number, whatever the spaces and capitals" {
  all = choices()
  for before in all[0] {
    for value in all[1] {
      for unit in all[2] {
        for after in all[3] {
          parts: List<Text> = [before, value, unit, after]
          for style in Style.all { expect list(style.sentence(parts)) == [meaning(parts)] }
        }
      }
    }
  }
}

test "changing, adding or dropping any part of a number is noticed, and nothing else is" (
  drawn: [u8; 4],
  old_style: Style,
  new_style: Style,
) {
  all = choices()
  was = List.filled_by(4, at => all[at][Int(drawn[at]) % all[at].size])
  for at, others in all {
    for other in others {
      var now = copy was
      now[at] = other
      (a, b) = (old_style.sentence(was), new_style.sentence(now))
      expect (a, b, differ(a, b)) == (a, b, meaning(was) != meaning(now))
    }
  }
}

test "the proof about other words covers ordinary edits, even right beside a number" {
  (before, words, after) = each(
    ("", "※", "4本を締める。"),
    ("", "", "ボルト4本を締める。"),
    ("Fit 4 ", "more.", ""),
    ("Fit four ", "small motors", " to the arm."),
    ("Keep at least 5 mm", " clear, as shown", "."),
    ("", "Go up, and turn it", " at most -5°."),
    ("5kg以下", "にして", "ください。"),
  )
  sentence = "{before}{words}{after}".chars.list()
  claim has_only_words_between(sentence, before.chars.list(), after.chars.list())
  expect not differ("{before}{words}{after}", "{before}（注）{after}")
}

test "sentences that were read ahead differ just as they do when they're read afresh" {
  sentences: List<Text> = [
    "5 mm", "Use 5mm", "5 cm", "five mm", "Five mm", "<5 mm", "None", "止", "5 mm",
  ]
  readings = Readings(sentences[..each(0, 4, 9)])
  for a in sentences {
    for b in sentences { expect readings.differ(a, b) == differ(a, b) }
  }
}
