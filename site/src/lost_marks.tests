// Which marks a correction loses, and that the page asks before it drops them.
import test_tabs { css, wait }
import ./cases {
  arm_german, arm_polish, gripper_polish, last_csv, mark_of, next_csv, rows_of, three_marks,
}
import ./correction { Carried, carry_over, corrected_to }
import ./drawn
import ./fake_fonts { FakeFonts }
import ./fake_vault { FakeVault }
import ./fonts { Fonts }
import ./loading { read_release }
import ./model
import ./notes
import ./steps {
  agree, expect_left, expect_settled, load_correction, question, reload, with_arm_everywhere,
  with_arm_in_german,
}
import ./vault { Vault }

with Fonts = FakeFonts {}, Vault = FakeVault {}

test "a mark is lost with its manual or its language, whose names are compared exactly" {
  expect corrected_to(next_csv.replace("Gripper", "gripper"), last_csv.replace("German", "german"))
    == Carried {
      kept: [arm_polish],
      lost: [
        Loss { mark: arm_german, reason: :no_language },
        Loss { mark: gripper_polish, reason: :no_manual },
      ],
    }
}

test "a manual that only the last release names has gone" {
  next = next_csv.lines().filter(it => not it.starts_with("Arm")).join("\n")
  expect corrected_to(next, last_csv).kept == [gripper_polish]
}

fn losses_in(carried: Carried) -> List<Text> {
  carried.lost.map(it => {
    :changed_numbers(name) = it.reason else panic("only numbers have changed")
    "{name} {it.mark.language}"
  })
}

test "a changed number, unit or bound costs its manual's marks, and no other's" {
  now = each("35 Nm", "25 Nm", "30 N", "at least 30 Nm", "thirty Nm", "the usual torque")
  carried = corrected_to(next_csv.replace("30 Nm", now), last_csv)
  expect losses_in(carried) == ["Arm 1 German", "Arm 1 Polish"] and carried.kept == [gripper_polish]
}

test "so does a number that's put into a sentence that the last release doesn't have" {
  next = next_csv.replace("a soft cloth", "2 soft cloths")
  expect losses_in(corrected_to(next, last_csv)) == ["Gripper 3 Polish"]
}

test "other words, and sentences that bring no review, cost no mark" {
  (next, asked) = each(
    (next_csv.replace("the bolts to 30 Nm", "each bolt to 30 N·m"), "Arm 1"),
    (next_csv.replace("Arm,1,Tighten the bolts to 30 Nm.\n", ""), ""),
    (next_csv.replace("Arm,1,", "Arm,9,"), "Arm 9"),
    (next_csv + "\nArm,4,Close the door.", "Arm 4"),
    (next_csv + "\nArm,4,Wait 10 seconds.", "Arm 4"),
    (next_csv + "\nCart,1,Tighten the bolts to 40 Nm.", ""),
  )
  carried = corrected_to(next, last_csv)
  expect carried.kept == three_marks and carried.lost == []
  expect carried.new_wording.map(it => it.sentence.name()).join(", ") == asked
}

test "a corrected last release costs a mark only if it brings a review that wasn't there" {
  expect corrected_to(next_csv, last_csv.replace("25 Nm", "20 Nm")).kept == three_marks
  expect losses_in(corrected_to(next_csv, last_csv.replace("the door", "door 2")))
    == ["Arm 3 German", "Arm 3 Polish"]
}

test "an added sentence is compared with its last wording" {
  expect losses_in(corrected_to(next_csv + "\nArm,4,Wait 9 s.", last_csv + "\nArm,4,Pause 3 s.,,"))
    == ["Arm 4 German", "Arm 4 Polish"]
}

test "an added sentence costs a mark in just the languages where its match has other numbers" {
  next = next_csv + "\nArm,4,Keep a gap of 9 mm."
  expect losses_in(corrected_to(next, last_csv, finished: [arm_german, arm_polish]))
    == ["Arm 4 German"]

  // In Polish, only the finished Gripper has a match for it.
  expect losses_in(corrected_to(next, last_csv)) == ["Arm 4 German", "Arm 4 Polish"]
}

test "a sentence that's added to two marked manuals isn't its own translation" {
  next = next_csv + "\nArm,4,Keep a gap of 9 mm.\nGripper,4,Keep a gap of 9 mm."
  expect corrected_to(next, last_csv, finished: [arm_german, mark_of("Gripper", "German")]).kept
    == []
}

test "a sentence that's copied from a manual that's finished in that language needs no review" {
  (next, gripper_german) =
    (next_csv + "\nGripper,4,Tighten the bolts to 30 Nm.", mark_of("Gripper", "German"))
  expect corrected_to(next, last_csv, finished: [arm_german, gripper_german]).lost == []
  expect corrected_to(next, last_csv, finished: [arm_polish, gripper_german]).kept == [arm_polish]
}

test "a row that goes, and comes back with other numbers, costs the marks that covered it" {
  with_payload = read_release(next_csv + "\nArm,4,Lift 5 kg.", last_csv)
  without = notes.pass_on([arm_german], with_payload, read_release(next_csv, last_csv))
  (load, lost) = each(("3 kg", List<Text>.filled(1, "Arm 4 German")), ("5 kg", List<Text>()))
  back =
    notes.pass_on(three_marks, without, read_release(next_csv + "\nArm,4,Lift {load}.", last_csv))
  expect losses_in(carry_over(three_marks, without, Neighbors(back))) == lost
}

test "no mark is kept if there's nothing to compare its numbers with" {
  expect carry_over([arm_german], none, Neighbors(read_release(next_csv, last_csv)))
    == Carried { kept: [], lost: [Loss { mark: arm_german, reason: :unreadable }] }
}

// It tries every choice of the other marks, with the slow model's matching.
fn would_hide_a_change(mark: Mark, finished: [Mark], loaded: Release, corrected: Release) -> Bool {
  var choices: List<List<Mark>> = [[]]
  for other in finished.filter(it => it.language == mark.language and it != mark) {
    choices = choices + choices.map(it => it + [other])
  }

  entries = choices.flat_map(marks => model.matched(corrected, finished: marks))
  entries
    .filter(it => it.sentence.manual == mark.manual and it.language == mark.language)
    .any(entry => {
      now = entry.sentence
      if loaded.sentences.first_where(it => it.name() == now.name()) is some(was) {
        return model.has_changed(was.text, now.text)
          or model.has_changed(now.previous, now.text)
            and not model.has_changed(was.previous, was.text)
      }

      has_translated_copy = loaded.sentences.any(
        it => it.text == now.text and finished.has(Mark { ..mark, manual: it.manual })
      )
      model.has_changed(now.previous, now.text) or entry.needs_review and not has_translated_copy
    })
}

test "the marks that are kept are those that the slow model keeps" (sample: drawn.Correction) {
  (finished, loaded, corrected) = sample.parts()
  expect carry_over(finished, loaded, Neighbors(notes.pass_on(finished, loaded, corrected))).kept
    == finished.filter(it => not would_hide_a_change(it, finished, loaded, corrected))
}

test "a manual that has gone takes its mark with it, but only if we agree" with test_tabs {
  tab = with_arm_in_german()
  tab.click("Polish")
  load_correction(tab, "Manual,Id,Source" + rows_of("Gripper"), last_csv)
  expect question(tab) == [
    "Discard 1 mark that can't be kept?",
    "Arm in German: these files have no such manual to translate.",
  ]
  tab.click(css("dialog.confirm button", text: "Cancel"))
  expect tab.texts(css(".pick, .marks")) == ["Polish", "Arm: German"]
  expect_left(tab, "146", 2)
  tab.click("Load")
  wait(1s)
  agree(tab, "Discard")
  expect_settled(tab, [])
  expect_left(tab, "155", 2)
}

test "a language that has gone takes just its own mark, which doesn't come back with it"
    with test_tabs {
  tab = with_arm_everywhere()
  load_correction(tab, next_csv, last_csv.lines().map(it => it.cut_last(',').0).join("\n"))
  expect question(tab)
    == ["Discard 1 mark that can't be kept?", "Arm in Polish: these files have no such language."]
  agree(tab, "Discard")
  expect_left(tab, "23", 1)
  load_correction(tab, next_csv, last_csv)
  expect_settled(tab, ["Arm: German"])
  expect_left(tab, "169", 3)
}

test "a number that's corrected in a marked manual goes to review" with test_tabs {
  set_time_limit(120s)
  tab = with_arm_everywhere()
  tab.click("Mark Gripper translated")
  load_correction(tab, next_csv.replace("30 Nm", "35 Nm"), last_csv)
  expect question(tab) == [
    "Discard 2 marks that can't be kept?",
    "Arm in German and Polish: the numbers in Arm 1 have changed.",
  ]
  agree(tab, "Discard")
  expect_settled(tab, ["Gripper: German and Polish"])
  expect_left(tab, "74", 2)
  tab.click("Arm 1 German")
  expect tab.texts(css(".review b")) == [
    "Its numbers changed: 25 N·m → 35 N·m.",
    "Its numbers were corrected: 30 N·m as translated, and 35 N·m now.",
  ]
}

test "a correction of a release that can't be read back asks before it drops every mark"
    with test_tabs {
  tab = with_arm_in_german()
  tab.click("Mark Gripper translated")
  Vault.files.clear()
  reload(tab)
  load_correction(tab, next_csv, last_csv)
  expect question(tab)[0] == "Discard 3 marks that can't be kept?"
  expect tab.has_text(css("dialog.confirm"), "Arm in German: this browser can't read the loaded")
  agree(tab, "Discard")
  expect_left(tab, "237", 4)
}
