// Loading corrected files on the page. The first seven tests are the owner's cases.
import test_tabs { BrowserTab, css, open_tab, wait }
import ./cases { last_csv, next_csv }
import ./fake_fonts { FakeFonts }
import ./fake_vault { FakeVault }
import ./fonts { Fonts }
import ./steps {
  agree, choose_files, expect_left, load, load_correction, loaded_tab, press, question, reload,
  with_arm_in_german,
}
import ./vault { Vault }

with test_tabs, Fonts = FakeFonts {}, Vault = FakeVault {}

fn with_arm_everywhere() -> BrowserTab {
  tab = loaded_tab()
  tab.click("Mark Arm translated")
  expect_left(tab, "55", 2)
  tab
}

fn rows_of(manual: Str) -> Text {
  next_csv.lines().filter(it => it.starts_with(manual)).map(it => "\n{it}").join("")
}

// No question is open, and these are the picks and then the marks.
fn expect_settled(tab: BrowserTab, shown: List<Text>) {
  expect tab.count(css("dialog")) == 0 and tab.texts(css(".pick, .marks")) == shown
}

test "the same files keep their marks if the box is ticked, and it starts unticked" {
  tab = with_arm_in_german()
  load_correction(tab, next_csv, last_csv)
  for _ in 0..2 {
    expect_settled(tab, ["Arm: German"])
    expect_left(tab, "169", 3)
    reload(tab)
  }

  press(tab, ["Load our manuals", "Keep our marks", "Cancel"])
  choose_files(tab, next_csv, last_csv)
  expect not tab.is_checked("Keep our marks")
  tab.click("Load")
  expect tab.is_visible("Discard next.csv?")
  agree(tab, "Discard")
  expect_settled(tab, [])
  expect_left(tab, "237", 4)
}

test "corrected sentences are matched against a kept manual, which can be put back" {
  set_time_limit(120s)
  tab = with_arm_in_german()
  tab.click("Polish")
  fixed = next_csv.replace("soft", "dry") + "\nGripper,4,Close the door."
  load_correction(tab, fixed, last_csv, name: "fixed.csv")
  expect_settled(tab, ["Arm: German"])
  expect tab.texts(css("hgroup p")) == ["Our manuals · fixed.csv"]
  expect_left(tab, "158", 3)
  expect tab.texts(css("#languages .figure b")) == ["25", "133"]
  expect tab.has_text("Gripper 3 German", "100%")
  tab.click("Gripper 3 German")
  expect tab.texts(css(".charge b")) == ["0"]
  tab.press("escape")
  tab.click("Put Arm back")
  expect_settled(tab, [])
}

test "a refused correction changes nothing" {
  tab = with_arm_in_german()
  tab.click("Polish")
  load_correction(tab, next_csv + "\nArm,2,Close the door.", last_csv)
  expect tab.has_text(css(".loader .alert"), "next.csv, row 8: ")
  expect tab.is_checked("Keep our marks")
  tab.click("Cancel")
  expect_settled(tab, ["Polish", "Arm: German"])
  expect_left(tab, "146", 2)
}

test "a manual that has gone takes its mark with it, but only if we agree" {
  tab = with_arm_in_german()
  tab.click("Polish")
  load_correction(tab, "Manual,Id,Source" + rows_of("Gripper"), last_csv)
  expect question(tab) == [
    "Discard 1 mark that can't be kept?",
    "Arm in German: these files have no such manual to translate.",
  ]
  tab.click(css("dialog.confirm button", text: "Cancel"))
  expect tab.texts(css(".pick, .marks")) == ["Polish", "Arm: German"]
  expect_left(tab, "146", 2)
  tab.click("Load")
  wait(1s)
  agree(tab, "Discard")
  expect_settled(tab, [])
  expect_left(tab, "155", 2)
}

test "a new language starts unmarked, and the order of the rows doesn't matter" {
  tab = with_arm_everywhere()
  with_french = last_csv.lines().map(it => "{it},").join("\n").replace("Polish,", "Polish,French")
  load_correction(tab, "Manual,Id,Source" + rows_of("Gripper") + rows_of("Arm"), with_french)
  expect_settled(tab, ["Arm: German and Polish"])
  expect_left(tab, "201", 4)
  expect tab.texts(css("#languages .name, #languages .figure b"))
    == ["German", "23", "Polish", "32", "French", "146"]
  expect tab.texts(css("#manuals .name, #manuals .figure b")) == ["Gripper", "137", "Arm", "64"]
}

test "a language that has gone takes just its own mark, which doesn't come back with it" {
  tab = with_arm_everywhere()
  load_correction(tab, next_csv, last_csv.lines().map(it => it.cut_last(',').0).join("\n"))
  expect question(tab)
    == ["Discard 1 mark that can't be kept?", "Arm in Polish: these files have no such language."]
  agree(tab, "Discard")
  expect_left(tab, "23", 1)
  load_correction(tab, next_csv, last_csv)
  expect_settled(tab, ["Arm: German"])
  expect_left(tab, "169", 3)
}

test "the box is there only once a loaded release has a mark" {
  tab = open_tab("/")
  press(tab, ["From English", "German", "Mark Safety translated", "Load our manuals"])
  expect not tab.is_visible("Keep our marks")
  press(tab, ["Sample files", "Cancel"])
  load(tab, tab.downloads()[0].body, tab.downloads()[1].body)
  expect_settled(tab, [])
  expect_left(tab, "15,841", 77)
  tab.click("Load our manuals")
  expect not tab.is_visible("Keep our marks")
  press(tab, ["Cancel", "Mark Operation translated", "Load our manuals"])
  expect tab.is_visible("Keep our marks")
}

test "a number that's corrected in a marked manual goes to review" {
  set_time_limit(120s)
  tab = with_arm_everywhere()
  tab.click("Mark Gripper translated")
  load_correction(tab, next_csv.replace("30 Nm", "35 Nm"), last_csv)
  expect question(tab) == [
    "Discard 2 marks that can't be kept?",
    "Arm in German and Polish: the numbers in Arm 1 have changed.",
  ]
  agree(tab, "Discard")
  expect_settled(tab, ["Gripper: German and Polish"])
  expect_left(tab, "74", 2)
  tab.click("Arm 1 German")
  expect tab.texts(css(".review b")) == [
    "Its numbers changed: 25 N·m → 35 N·m.",
    "Its numbers were corrected: 30 N·m as translated, and 35 N·m now.",
  ]
}

test "a correction that's canceled while it's matching, or declined, changes nothing that's kept" {
  tab = with_arm_in_german()
  tab.click("Polish")
  (screen, stored) = (tab.screen(), Vault.on_shelf)
  choose_files(tab, next_csv.replace("30 Nm", "35 Nm"), last_csv)
  press(tab, ["Keep our marks", "Load"])
  expect tab.has_text(css(".loader"), "Matching the sentences")
    and tab.is_disabled("Keep our marks")
  if each(false, true) {
    wait(1s)
    expect tab.is_visible("Discard") and not tab.has_text(css(".loader"), "Matching the sentences")
    tab.press("escape")
  }

  tab.click("Cancel")
  wait(1s)
  expect tab.screen() == screen and Vault.on_shelf == stored
}

test "a box that's ticked and then unticked keeps nothing" {
  tab = with_arm_in_german()
  choose_files(tab, next_csv, last_csv)
  press(tab, ["Keep our marks", "Keep our marks", "Load"])
  expect tab.is_visible("Discard next.csv?")
}

test "a correction can be loaded while the page is still matching after a reload" {
  tab = with_arm_in_german()
  tab.reload()
  choose_files(tab, next_csv, last_csv, name: "fixed.csv")
  tab.click("Keep our marks")
  expect tab.count(css(".total")) == 0
  tab.click("Load")
  wait(1s)
  expect_settled(tab, ["Arm: German"])
  expect tab.has_text(css("hgroup"), "fixed.csv")
}

test "a correction of a release that can't be read back asks before it drops every mark" {
  tab = with_arm_in_german()
  tab.click("Mark Gripper translated")
  Vault.files.clear()
  reload(tab)
  load_correction(tab, next_csv, last_csv)
  expect question(tab)[0] == "Discard 3 marks that can't be kept?"
  expect tab.has_text(css("dialog.confirm"), "Arm in German: this browser can't read the loaded")
  agree(tab, "Discard")
  expect_left(tab, "237", 4)
}

test "a mark that another tab makes or puts back during a correction stays that way" {
  (label, marks) = each(
    ("Mark Gripper translated", "Arm: German, Gripper: German and Polish"),
    ("Put Arm back", ""),
  )
  (tab, other) = (with_arm_in_german(), open_tab("/"))
  wait(1s)
  choose_files(tab, next_csv, last_csv, name: "fixed.csv")
  press(tab, ["Keep our marks", "Load"])
  other.click(label)
  wait(1s)
  expect tab.has_text(css(".loader .alert"), "Press Load to try again.")
  tab.click("Load")
  wait(1s)
  for it in [tab, other] {
    expect it.has_text(css("hgroup"), "fixed.csv") and it.texts(css(".marks")).join(", ") == marks
  }
}

test "agreeing to drop some marks doesn't drop one that another tab has made since" {
  (tab, other) = (with_arm_in_german(), open_tab("/"))
  wait(1s)
  load_correction(tab, "Manual,Id,Source" + rows_of("Gripper"), last_csv)
  other.click("Mark Arm translated")
  agree(tab, "Discard")
  expect tab.texts(css(".marks")) == ["Arm: German and Polish"]
  tab.click("Load")
  wait(1s)
  expect question(tab)[1]
    == "Arm in German and Polish: these files have no such manual to translate."
}

test "a box that was ticked for one release doesn't keep the marks of another" {
  (tab, other) = (with_arm_in_german(), open_tab("/"))
  wait(1s)
  choose_files(tab, next_csv, last_csv)
  tab.click("Keep our marks")
  load(other, cases.copies(1, "Go."), last_csv, name: "other.csv")
  agree(other, "Discard")
  other.click("Mark Arm translated")
  expect not tab.is_checked("Keep our marks")
  tab.click("Load")
  expect tab.is_visible("Discard other.csv?")
}

test "a phone has room for the question about 96 marks with long names" {
  set_time_limit(120s)
  (manuals, languages) = (
    List.filled_by(12, at => "{"M".repeat(80)}{at}"),
    List.filled_by(8, at => "{"L".repeat(80)}{at}"),
  )
  tab = open_tab("/")
  tab.resize(360, 640)
  next = "Manual,Id,Source" + manuals.map(it => "\n{it},1,Go.").join("")
  load(tab, next, "Manual,Id,Source,{languages.join(",")}", name: "{manuals[0]}.csv")
  for manual in manuals {
    tab.click("Mark {manual} translated")
    wait(1s)
  }

  load_correction(tab, next_csv, last_csv)
  expect question(tab)[0] == "Discard 96 marks that can't be kept?"
  covered = "{languages[..7].join(", ")} and {languages[7]}"
  expect manuals.all(it => question(tab)[1].contains("{it} in {covered}: "))
  for part in [".loader", "dialog.confirm", "dialog.confirm p"] {
    expect not tab.overflows_horizontally(css(part))
  }

  expect tab.bounding_boxes(css("dialog.confirm :is(h2, button)"))
    .all(box => box.y >= 0.0 and box.y + box.height <= 640.0)
}
