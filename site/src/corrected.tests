// What a correction does to sentences that were already translated. The first tests are the owner's
// cases.
import test_tabs { BrowserTab, css, open_tab, wait }
import ./cases { last_csv, next_csv }
import ./exported
import ./fake_fonts { FakeFonts }
import ./fake_vault { FakeVault }
import ./fonts { Fonts }
import ./steps {
  agree, expect_left, load, load_correction, loaded_tab, press, question, reload,
  with_arm_in_german,
}
import ./vault { Vault }

with test_tabs, Fonts = FakeFonts {}, Vault = FakeVault {}

const at_25_nm = next_csv.replace("30 Nm", "25 Nm")

fn with_torque_corrected() -> BrowserTab {
  tab = with_arm_in_german()
  load_correction(tab, at_25_nm, last_csv)
  expect question(tab)
    == ["Discard 1 mark that can't be kept?", "Arm in German: the numbers in Arm 1 have changed."]
  agree(tab, "Discard")
  tab
}

// Its tile, its review if it has one, and its charge.
fn findings(tab: BrowserTab, segment: Str) -> List<Text> {
  tile = tab.texts(segment)
  tab.click(segment)
  inside = tab.texts(css(".review b, .charge b"))
  tab.press("escape")
  tile + inside
}

fn corrected(translated: Str, now: Str) -> Text {
  "Its numbers were corrected: {translated} as translated, and {now} now."
}

test "a number that's corrected to the last release's goes to review, until it's marked again" {
  set_time_limit(120s)
  tab = with_torque_corrected()
  for _ in 0..2 {
    expect tab.count(css(".marks")) == 0
    expect_left(tab, "237", 3)
    expect findings(tab, "Arm 1 German") == ["German 100% #", corrected("30 N·m", "25 N·m"), "14"]
    expect findings(tab, "Arm 1 Polish") == ["Polish New", "27"]
    reload(tab)
  }

  press(tab, ["German", "Mark Arm translated", "Clear selection"])
  expect_left(tab, "169", 2)
  tab.click("Put Arm back")
  expect_left(tab, "237", 3)
}

test "that review outlasts a later correction, and other files ask before they discard it" {
  set_time_limit(120s)
  tab = with_torque_corrected()
  load_correction(tab, at_25_nm.replace("soft", "dry"), last_csv)
  expect tab.count(css("dialog")) == 0 and tab.texts("Arm 1 German") == ["German 100% #"]
  expect_left(tab, "181", 3)
  load(tab, at_25_nm.replace("soft", "dry"), last_csv)
  expect question(tab)[0] == "Discard next.csv?"
  agree(tab, "Discard")
  expect_left(tab, "167", 2)
}

test "each corrected number goes to review in the marked language, even in a new sentence" {
  set_time_limit(120s)
  next = next_csv + "\nArm,4,Set the pressure to 0.8 MPa.\nArm,5,The payload is 5 kg."
  last = last_csv + "\nArm,4,Set the pressure to 0.5 MPa.,Den Druck auf 0.5 MPa einstellen.,"
  tab = open_tab("/")
  load(tab, next, last)
  press(tab, ["German", "Mark Arm translated", "Clear selection"])
  expect_left(tab, "217", 4)
  load_correction(tab, next.replace("0.8", "0.5").replace("5 kg", "3 kg"), last)
  agree(tab, "Discard")
  expect tab.count(css(".marks")) == 0
  expect_left(tab, "319", 6)
  expect findings(tab, "Arm 4 German") == ["German 100% #", corrected("0.8 MPa", "0.5 MPa"), "14"]
  expect findings(tab, "Arm 5 German") == ["German New #", corrected("5 kg", "3 kg"), "20"]
  expect tab.texts("Arm 4 Polish") + tab.texts("Arm 5 Polish") == ["Polish New", "Polish New"]
}

test "the list and the export give the numbers that were translated, in the marked language" {
  tab = loaded_tab()
  press(tab, ["Polish", "Mark Arm translated"])
  load_correction(tab, at_25_nm, last_csv)
  agree(tab, "Discard")
  tab.type("Find a sentence", "bolts")
  expect tab.texts(css(".numbers, .tile"))
    == ["translated: 30 N·m → 25 N·m", "German 100%", "Polish New #"]
  press(tab, ["3 to review for changed numbers", "Arm"])
  expect exported.rows_from(tab).map(it => it.line())
    == ["1,Polish,Tighten the bolts to 25 Nm.,New,,,translated: 30 N·m → 25 N·m,27,27,Arm"]
}

test "going back to the demo asks first while there's such a review, even as the page reopens" {
  tab = with_torque_corrected()
  tab.reload()
  tab.click("Back to the demo")
  expect question(tab) == [
    "Discard next.csv?",
    "Some numbers were corrected after they were translated, and their reviews will be lost.",
  ]
}

test "a number that's corrected back to the one that was translated has nothing to review" {
  tab = with_torque_corrected()
  load_correction(tab, next_csv, last_csv)
  expect findings(tab, "Arm 1 German")
    == ["German 92% #", "Its numbers changed: 25 N·m → 30 N·m.", "14"]
  tab.click("Back to the demo")
  expect tab.is_visible("Invent another")
}

test "new wording in a manual that keeps its mark counts as translated only if we agree" {
  tab = with_arm_in_german()
  next = next_csv.replace(`"Stop the arm, then open the door."`, "Never open the door.")
    + "\nArm,4,Never reach into the cell.\nGripper,4,Close the door."
  load_correction(tab, next, last_csv)
  expect question(tab) == [
    "Count 2 added or reworded sentences as translated?",
    "This wording is in a manual that stays marked, so it won't be left to translate: "
      + "Arm 3 in German: Never open the door. Arm 4 in German: Never reach into the cell.",
  ]
  tab.click(css("dialog.confirm button", text: "Cancel"))
  expect_left(tab, "169", 3)
  tab.click("Load")
  wait(1s)
  expect not tab.has_text(css("dialog.confirm"), "iscard")
  agree(tab, "Count as translated")
  expect tab.texts(css(".marks")) == ["Arm: German"]
  expect_left(tab, "212", 3)
}

test "lost marks go in the same question, which gives only the languages that stay marked" {
  tab = loaded_tab()
  tab.click("Mark Arm translated")
  load_correction(tab, next_csv + "\nArm,4,Stand clear.", last_csv.replace("Polish", "French"))
  expect question(tab) == [
    "Discard 1 mark that can't be kept, and count 1 added or reworded sentence as translated?",
    "Arm in Polish: these files have no such language. "
      + "This wording is in a manual that stays marked, so it won't be left to translate: "
      + "Arm 4 in German: Stand clear.",
  ]
  agree(tab, "Discard")
  expect tab.count(css("dialog")) == 0 and tab.texts(css(".marks")) == ["Arm: German"]
}

test "a removed sentence, or a change to a manual with no mark, brings no question" {
  tab = with_arm_in_german()
  next = next_csv.replace("Arm,2,Wipe the lens with a dry cloth.\n", "").replace("soft", "damp")
  load_correction(tab, next + "\nCart,1,Push the cart.", last_csv)
  expect tab.count(css("dialog")) == 0 and tab.texts(css(".marks")) == ["Arm: German"]
}

// Loads a correction that costs a mark.
fn correct(tab: BrowserTab, next: Str, last: Str = last_csv) {
  load_correction(tab, next, last)
  agree(tab, "Discard")
}

// What the export says of one of Arm's sentences, in German and then in Polish.
fn exported_arm(tab: BrowserTab, id: Str) -> List<(Text, Text, Int, Text)> {
  exported.rows_from(tab)
    .filter(it => it.manual == "Arm" and it.id == id)
    .map(it => (it.class, it.score, it.work, it.numbers))
}

test "a number that's corrected after its mark has gone, and after a reload, goes to review" {
  set_time_limit(120s)
  next = next_csv + "\nArm,4,The payload is 5 kg."
  tab = open_tab("/")
  load(tab, next, last_csv)
  press(tab, ["German", "Mark Arm translated", "Clear selection"])
  expect_left(tab, "189", 3)
  correct(tab, next.replace("30 Nm", "25 Nm"))
  expect tab.count(css(".marks")) == 0
  expect_left(tab, "277", 3)
  reload(tab)
  load_correction(tab, next.replace("30 Nm", "25 Nm").replace("5 kg", "3 kg"), last_csv)
  expect tab.count(css("dialog")) == 0
  expect_left(tab, "277", 4)
  expect exported_arm(tab, "4") == [("New", "", 20, "translated: 5 kg → 3 kg"), ("New", "", 20, "")]
}

test "a review gives the latest numbers that were marked and aren't today's" {
  set_time_limit(120s)
  tab = with_torque_corrected()
  press(tab, ["German", "Mark Arm translated"])
  correct(tab, next_csv)
  expect_left(tab, "237", 4)
  expect exported_arm(tab, "1").map(it => it.3)
    == ["25 N·m → 30 N·m; translated: 25 N·m → 30 N·m", "25 N·m → 30 N·m"]
}

test "a review gives the last release's numbers, then its match's, then those that were translated" {
  set_time_limit(120s)
  (next, last) =
    (next_csv + "\nArm,4,Keep a gap of 7 mm.", last_csv + "\nArm,4,Keep a gap of 6 mm.,,")
  tab = open_tab("/")
  load(tab, next, last)
  press(tab, ["German", "Mark Arm translated"])
  correct(tab, next.replace("7 mm", "9 mm"), last: last)
  expect_left(tab, "266", 6)
  expect exported_arm(tab, "4") == [
    ("Similar", "94", 10, "6 mm → 9 mm; match: 5 mm → 9 mm; translated: 7 mm → 9 mm"),
    ("New", "", 19, "6 mm → 9 mm"),
  ]
  expect findings(tab, "Arm 4 German") == [
    "German 94% #",
    "Its numbers changed: 6 mm → 9 mm.",
    "Its match has other numbers: 5 mm → 9 mm.",
    corrected("7 mm", "9 mm"),
    "10",
  ]
}

test "a row speaks for a language whose number was corrected, before one that has a close match" {
  set_time_limit(120s)
  tab = loaded_tab()
  press(tab, ["Polish", "Mark Arm translated"])
  correct(tab, next_csv.replace("30 Nm", "35 Nm"))
  expect_left(tab, "237", 4)
  tab.type("Find a sentence", "bolts")
  expect tab.texts(css(".numbers, .tile"))
    == ["25 N·m → 35 N·m; translated: 30 N·m → 35 N·m", "German 96% #", "Polish New #"]
  tab.click(css(".changed-text"))
  expect tab.texts(css(`[role="tab"][aria-selected="true"]`)) == ["Polish"]
}

test "the question before a discard names both the marks and the reviews that would be lost" {
  tab = with_torque_corrected()
  press(tab, ["Mark Gripper translated", "Back to the demo"])
  expect question(tab) == [
    "Discard next.csv?",
    "You've marked some of it as translated, and those marks will be lost. "
      + "Some numbers were corrected after they were translated, and their reviews will be lost.",
  ]
  tab.click("Cancel")
  expect_left(tab, "74", 1)
}
