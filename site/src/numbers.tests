expect list("Keep it at -10 to 40.5 °C.") == ["-10", "40.5"]
expect list("ボルト４本を三回締める。") == ["４", "三"]
expect list("Use the back-up battery, then wait.") == []
expect list("Go to step 3.") == ["3"]

test "any change to a number is noticed" {
  (before, after) = each(
    ("25 N·m", "26 N·m"),
    ("2.5 kg", "25 kg"),
    (".5 mm", "5 mm"),
    ("5 °C", "-5 °C"),
    ("10 to 20", "20 to 10"),
    ("1 of 23", "12 of 3"),
    ("4 bolts", "the bolts"),
    ("4 by 4", "4 by"),
    ("２５本", "２６本"),
    ("三回", "五回"),
    ("½ turn", "¼ turn"),
  )
  expect differ(before, after) and differ(after, before)
}

test "new words round the same numbers aren't a change" {
  expect not differ("Tighten to 25 N·m.", "First, tighten the bolts to 25 N·m")
}
