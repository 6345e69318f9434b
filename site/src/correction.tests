// "Keep our marks": when it's offered, and that marks carry over. A correction's other rules are
// tested in lost_marks, new_wording and notes, and all of them together in correction_runs.
import test_tabs { css, open_tab, wait }
import ./cases { last_csv, next_csv, rows_of, three_marks }
import ./fake_fonts { FakeFonts }
import ./fake_vault { FakeVault }
import ./fonts { Fonts }
import ./loading { read_release }
import ./release { names_of }
import ./steps {
  agree, choose_files, expect_left, expect_settled, load, load_correction, press, reload,
  with_arm_everywhere, with_arm_in_german,
}
import ./vault { Vault }

with Fonts = FakeFonts {}, Vault = FakeVault {}

// What becomes of marks on the two files in `cases`.
pub fn corrected_to(next: Str, last: Str, finished: [Mark] = three_marks) -> Carried {
  carry_over(finished, read_release(next_csv, last_csv), Neighbors(read_release(next, last)))
}

test "marks are kept whatever the order of rows and columns, and new names get none" {
  next = "Source,Id,Manual\nGo.,1,Cart\nKeep a gap of 5 mm.,2,Gripper\nWipe the lens.,2,Arm"
  carried = corrected_to(next, "Polish,French,Source,Id,Manual,German")
  expect carried.kept == three_marks and carried.lost == []
  expect carried.new_wording.map(it => "{it.sentence.name()} {names_of(it.languages)}")
    == ["Arm 2 Polish and German"]
}

test "the same files keep their marks if the box is ticked, and it starts unticked" with test_tabs {
  tab = with_arm_in_german()
  load_correction(tab, next_csv, last_csv)
  for _ in 0..2 {
    expect_settled(tab, ["Arm: German"])
    expect_left(tab, "169", 3)
    reload(tab)
  }

  press(tab, ["Load our manuals", "Keep our marks", "Cancel"])
  choose_files(tab, next_csv, last_csv)
  expect not tab.is_checked("Keep our marks")
  tab.click("Load")
  expect tab.is_visible("Discard next.csv?")
  agree(tab, "Discard")
  expect_settled(tab, [])
  expect_left(tab, "237", 4)
}

test "corrected sentences are matched against a kept manual, which can be put back" with test_tabs {
  set_time_limit(120s)
  tab = with_arm_in_german()
  tab.click("Polish")
  fixed = next_csv.replace("soft", "dry") + "\nGripper,4,Close the door."
  load_correction(tab, fixed, last_csv, name: "fixed.csv")
  expect_settled(tab, ["Arm: German"])
  expect tab.texts(css("hgroup p")) == ["Our manuals · fixed.csv"]
  expect_left(tab, "158", 3)
  expect tab.texts(css("#languages .figure b")) == ["25", "133"]
  expect tab.has_text("Gripper 3 German", "100%")
  tab.click("Gripper 3 German")
  expect tab.texts(css(".charge b")) == ["0"]
  tab.press("escape")
  tab.click("Put Arm back")
  expect_settled(tab, [])
}

test "a new language starts unmarked, and the order of the rows doesn't matter" with test_tabs {
  tab = with_arm_everywhere()
  with_french = last_csv.lines().map(it => "{it},").join("\n").replace("Polish,", "Polish,French")
  load_correction(tab, "Manual,Id,Source" + rows_of("Gripper") + rows_of("Arm"), with_french)
  expect_settled(tab, ["Arm: German and Polish"])
  expect_left(tab, "201", 4)
  expect tab.texts(css("#languages .name, #languages .figure b"))
    == ["German", "23", "Polish", "32", "French", "146"]
  expect tab.texts(css("#manuals .name, #manuals .figure b")) == ["Gripper", "137", "Arm", "64"]
}

test "the box is there only once a loaded release has a mark" with test_tabs {
  tab = open_tab("/")
  press(tab, ["From English", "German", "Mark Safety translated", "Load our manuals"])
  expect not tab.is_visible("Keep our marks")
  press(tab, ["Sample files", "Cancel"])
  load(tab, tab.downloads()[0].body, tab.downloads()[1].body)
  expect_settled(tab, [])
  expect_left(tab, "15,841", 77)
  tab.click("Load our manuals")
  expect not tab.is_visible("Keep our marks")
  press(tab, ["Cancel", "Mark Operation translated", "Load our manuals"])
  expect tab.is_visible("Keep our marks")
}

test "a box that's ticked and then unticked keeps nothing" with test_tabs {
  tab = with_arm_in_german()
  choose_files(tab, next_csv, last_csv)
  press(tab, ["Keep our marks", "Keep our marks", "Load"])
  expect tab.is_visible("Discard next.csv?")
}

test "a refused correction changes nothing" with test_tabs {
  tab = with_arm_in_german()
  tab.click("Polish")
  load_correction(tab, next_csv + "\nArm,2,Close the door.", last_csv)
  expect tab.has_text(css(".loader .alert"), "next.csv, row 8: ")
  expect tab.is_checked("Keep our marks")
  tab.click("Cancel")
  expect_settled(tab, ["Polish", "Arm: German"])
  expect_left(tab, "146", 2)
}

test "a correction that's canceled while it's matching, or declined, changes nothing that's saved"
    with test_tabs {
  tab = with_arm_in_german()
  tab.click("Polish")
  (screen, saved) = (tab.screen(), Vault.on_shelf)
  choose_files(tab, next_csv.replace("30 Nm", "35 Nm"), last_csv)
  press(tab, ["Keep our marks", "Load"])
  expect tab.has_text(css(".loader"), "Matching the sentences")
    and tab.is_disabled("Keep our marks")
  if each(false, true) {
    wait(1s)
    expect tab.is_visible("Discard") and not tab.has_text(css(".loader"), "Matching the sentences")
    tab.press("escape")
  }

  tab.click("Cancel")
  wait(1s)
  expect tab.screen() == screen and Vault.on_shelf == saved
}

test "a correction can be loaded while the page is still matching after a reload" with test_tabs {
  tab = with_arm_in_german()
  tab.reload()
  choose_files(tab, next_csv, last_csv, name: "fixed.csv")
  tab.click("Keep our marks")
  expect tab.count(css(".total")) == 0
  tab.click("Load")
  wait(1s)
  expect_settled(tab, ["Arm: German"])
  expect tab.has_text(css("hgroup"), "fixed.csv")
}
