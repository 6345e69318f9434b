import ./instructions { established, introduced }
import ./numbers

test "a phrase is written in each language's own order" {
  phrase = Phrase {
    instruction: established[0],
    part: parts[0],
    number: "2.5",
    occasion: occasions[2],
  }

  expect phrase.written_in(:japanese) == "使用前にベースボルトを2.5N·mで締め付けてください。"
  expect phrase.written_in(:english) == "Tighten the base bolts to 2.5 N·m before use."
  expect phrase.written_in(:german)
    == "Ziehen Sie die Sockelschrauben vor dem Gebrauch mit 2,5 N·m an."
}

test "every translation of an instruction has its part and its number" {
  for instruction in established + introduced {
    phrase = Phrase { instruction, part: parts[0], number: "77", occasion: occasions[1] }
    for language in DemoLanguage.all {
      text = phrase.written_in(language)
      expect text.contains(parts[0].words[Int(language)]) and not text.contains("$")
      expect numbers.list(text).any(it => it.words().list().has("77"))
        == (instruction.numbers != [""])
    }
  }
}

test "two wordings of an instruction have other numbers just when they were given other numbers" {
  language = each(DemoLanguage.japanese, DemoLanguage.english)
  for instruction in established + introduced {
    for was in instruction.numbers {
      before = Phrase { instruction, part: parts[0], number: was, occasion: occasions[0] }
      for number in instruction.numbers {
        for at, part in parts {
          now = Phrase { instruction, part, number, occasion: occasions[at % occasions.size] }
          expect numbers.differ(before.written_in(language), now.written_in(language))
            == (number != was)
        }
      }
    }
  }
}
