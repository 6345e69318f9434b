// How the questions are worded and laid out. When each is asked is tested with its rule.
import test_tabs { css, open_tab, wait }
import ./cases { arm_german, arm_polish, gripper_polish, last_csv, mark_of, next_csv }
import ./fake_fonts { FakeFonts }
import ./fake_vault { FakeVault }
import ./fonts { Fonts }
import ./steps {
  agree, expect_left, load, load_correction, loaded_tab, press, question, with_torque_corrected,
}
import ./vault { Vault }

with Fonts = FakeFonts {}, Vault = FakeVault {}

test "the question lists each lost mark under its manual and reason" {
  lost: List<Loss> = [
    Loss { mark: arm_german, reason: :changed_numbers("Arm 1") },
    Loss { mark: gripper_polish, reason: :no_manual },
    Loss { mark: arm_polish, reason: :no_language },
    Loss { mark: mark_of("Arm", "French"), reason: :changed_numbers("Arm 1") },
  ]
  expect about_correcting(Carried { lost }).detail.split_text("\n\n").list() == [
    "Arm in German and French: the numbers in Arm 1 have changed.",
    "Arm in Polish: these files have no such language.",
    "Gripper in Polish: these files have no such manual to translate.",
  ]
}

test "lost marks go in the same question, which gives only the languages that stay marked"
    with test_tabs {
  tab = loaded_tab()
  tab.click("Mark Arm translated")
  load_correction(tab, next_csv + "\nArm,4,Stand clear.", last_csv.replace("Polish", "French"))
  expect question(tab) == [
    "Discard 1 mark that can't be kept, and count 1 added or reworded sentence as translated?",
    "Arm in Polish: these files have no such language. "
      + "This wording is in a manual that stays marked, so it won't be left to translate: "
      + "Arm 4 in German: Stand clear.",
  ]
  agree(tab, "Discard")
  expect tab.count(css("dialog")) == 0 and tab.texts(css(".marks")) == ["Arm: German"]
}

test "the question before a discard names both the marks and the reviews that would be lost"
    with test_tabs {
  tab = with_torque_corrected()
  press(tab, ["Mark Gripper translated", "Back to the demo"])
  expect question(tab) == [
    "Discard next.csv?",
    "You've marked some of it as translated, and those marks will be lost. "
      + "Some numbers were corrected after they were translated, and their reviews will be lost.",
  ]
  tab.click("Cancel")
  expect_left(tab, "74", 1)
}

test "a phone has room for the question about 96 marks with long names" with test_tabs {
  set_time_limit(120s)
  (manuals, languages) = (
    List.filled_by(12, at => "{"M".repeat(80)}{at}"),
    List.filled_by(8, at => "{"L".repeat(80)}{at}"),
  )
  tab = open_tab("/")
  tab.resize(360, 640)
  next = "Manual,Id,Source" + manuals.map(it => "\n{it},1,Go.").join("")
  load(tab, next, "Manual,Id,Source,{languages.join(",")}", name: "{manuals[0]}.csv")
  for manual in manuals {
    tab.click("Mark {manual} translated")
    wait(1s)
  }

  load_correction(tab, next_csv, last_csv)
  expect question(tab)[0] == "Discard 96 marks that can't be kept?"
  covered = "{languages[..7].join(", ")} and {languages[7]}"
  expect manuals.all(it => question(tab)[1].contains("{it} in {covered}: "))
  for part in [".loader", "dialog.confirm", "dialog.confirm p"] {
    expect not tab.overflows_horizontally(css(part))
  }

  expect tab.bounding_boxes(css("dialog.confirm :is(h2, button)"))
    .all(box => box.y >= 0.0 and box.y + box.height <= 640.0)
}
