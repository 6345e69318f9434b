// That a number that's corrected after it was translated goes to review, and what the review says.
import test_tabs { BrowserTab, css, open_tab, role }
import ./cases { at_25_nm, last_csv, next_csv }
import ./drawn
import ./exported
import ./fake_fonts { FakeFonts }
import ./fake_vault { FakeVault }
import ./fonts { Fonts }
import ./model
import ./steps {
  agree, expect_left, load, load_correction, loaded_tab, press, question, reload,
  with_arm_in_german, with_torque_corrected,
}
import ./vault { Vault }

with Fonts = FakeFonts {}, Vault = FakeVault {}

test "a correction adds a review for each marked number that it changes, and no other" (
  sample: drawn.Correction,
) {
  (finished, loaded, corrected) = sample.parts()
  remaining = Backlog(Neighbors(pass_on(finished, loaded, corrected)), [])
  expect remaining.segments.map(it => it.needs_review) == model.matched(corrected).map(entry => {
    now = entry.sentence
    was = loaded.sentences.first_where(it => it.name() == now.name())
    entry.needs_review
      or finished.has(Mark { manual: now.manual, language: entry.language })
        and model.has_changed(was?.text, now.text)
  })
}

// Its tile, its review if it has one, and its charge.
fn findings(tab: BrowserTab, segment: Str) -> List<Text> {
  tile = tab.texts(segment)
  tab.click(segment)
  inside = tab.texts(css(".review b, .charge b"))
  tab.press("escape")
  tile + inside
}

fn reason_for(translated: Str, now: Str) -> Text {
  "Its numbers were corrected: {translated} as translated, and {now} now."
}

// Loads a correction that costs a mark.
fn correct(tab: BrowserTab, next: Str, last: Str = last_csv) {
  load_correction(tab, next, last)
  agree(tab, "Discard")
}

// What the export says of one of Arm's sentences, in German and then in Polish.
fn exported_arm(tab: BrowserTab, id: Str) -> List<(Text, Text, Int, Text)> {
  exported.rows_from(tab)
    .filter(it => it.manual == "Arm" and it.id == id)
    .map(it => (it.class, it.score, it.work, it.numbers))
}

test "a number that's corrected to the last release's goes to review, until it's marked again"
    with test_tabs {
  set_time_limit(120s)
  tab = with_torque_corrected()
  for _ in 0..2 {
    expect tab.count(css(".marks")) == 0
    expect_left(tab, "237", 3)
    expect findings(tab, "Arm 1 German") == ["German 100% #", reason_for("30 N·m", "25 N·m"), "14"]
    expect findings(tab, "Arm 1 Polish") == ["Polish New", "27"]
    reload(tab)
  }

  press(tab, ["German", "Mark Arm translated", "Clear selection"])
  expect_left(tab, "169", 2)
  tab.click("Put Arm back")
  expect_left(tab, "237", 3)
}

test "each corrected number goes to review in the marked language, even in a new sentence"
    with test_tabs {
  set_time_limit(120s)
  next = next_csv + "\nArm,4,Set the pressure to 0.8 MPa.\nArm,5,The payload is 5 kg."
  last = last_csv + "\nArm,4,Set the pressure to 0.5 MPa.,Den Druck auf 0.5 MPa einstellen.,"
  tab = open_tab("/")
  load(tab, next, last)
  press(tab, ["German", "Mark Arm translated", "Clear selection"])
  expect_left(tab, "217", 4)
  load_correction(tab, next.replace("0.8", "0.5").replace("5 kg", "3 kg"), last)
  agree(tab, "Discard")
  expect tab.count(css(".marks")) == 0
  expect_left(tab, "319", 6)
  expect findings(tab, "Arm 4 German") == ["German 100% #", reason_for("0.8 MPa", "0.5 MPa"), "14"]
  expect findings(tab, "Arm 5 German") == ["German New #", reason_for("5 kg", "3 kg"), "20"]
  expect tab.texts("Arm 4 Polish") + tab.texts("Arm 5 Polish") == ["Polish New", "Polish New"]
}

test "that review outlasts a later correction, and other files ask before they discard it"
    with test_tabs {
  set_time_limit(120s)
  tab = with_torque_corrected()
  load_correction(tab, at_25_nm.replace("soft", "dry"), last_csv)
  expect tab.count(css("dialog")) == 0 and tab.texts("Arm 1 German") == ["German 100% #"]
  expect_left(tab, "181", 3)
  load(tab, at_25_nm.replace("soft", "dry"), last_csv)
  expect question(tab)[0] == "Discard next.csv?"
  agree(tab, "Discard")
  expect_left(tab, "167", 2)
}

test "a number that's corrected after its mark has gone, and after a reload, goes to review"
    with test_tabs {
  set_time_limit(120s)
  next = next_csv + "\nArm,4,The payload is 5 kg."
  tab = open_tab("/")
  load(tab, next, last_csv)
  press(tab, ["German", "Mark Arm translated", "Clear selection"])
  expect_left(tab, "189", 3)
  correct(tab, next.replace("30 Nm", "25 Nm"))
  expect tab.count(css(".marks")) == 0
  expect_left(tab, "277", 3)
  reload(tab)
  load_correction(tab, next.replace("30 Nm", "25 Nm").replace("5 kg", "3 kg"), last_csv)
  expect tab.count(css("dialog")) == 0
  expect_left(tab, "277", 4)
  expect exported_arm(tab, "4") == [("New", "", 20, "translated: 5 kg → 3 kg"), ("New", "", 20, "")]
}

test "a number that's corrected back to the one that was translated has nothing to review"
    with test_tabs {
  tab = with_torque_corrected()
  load_correction(tab, next_csv, last_csv)
  expect findings(tab, "Arm 1 German")
    == ["German 92% #", "Its numbers changed: 25 N·m → 30 N·m.", "14"]
  tab.click("Back to the demo")
  expect tab.is_visible("Invent another")
}

test "a review gives the latest numbers that were marked and aren't today's" with test_tabs {
  set_time_limit(120s)
  tab = with_torque_corrected()
  press(tab, ["German", "Mark Arm translated"])
  correct(tab, next_csv)
  expect_left(tab, "237", 4)
  expect exported_arm(tab, "1").map(it => it.3)
    == ["25 N·m → 30 N·m; translated: 25 N·m → 30 N·m", "25 N·m → 30 N·m"]
}

test "a review gives the last release's numbers, then its match's, then those that were translated"
    with test_tabs {
  set_time_limit(120s)
  (next, last) =
    (next_csv + "\nArm,4,Keep a gap of 7 mm.", last_csv + "\nArm,4,Keep a gap of 6 mm.,,")
  tab = open_tab("/")
  load(tab, next, last)
  press(tab, ["German", "Mark Arm translated"])
  correct(tab, next.replace("7 mm", "9 mm"), last: last)
  expect_left(tab, "266", 6)
  expect exported_arm(tab, "4") == [
    ("Similar", "94", 10, "6 mm → 9 mm; match: 5 mm → 9 mm; translated: 7 mm → 9 mm"),
    ("New", "", 19, "6 mm → 9 mm"),
  ]
  expect findings(tab, "Arm 4 German") == [
    "German 94% #",
    "Its numbers changed: 6 mm → 9 mm.",
    "Its match has other numbers: 5 mm → 9 mm.",
    reason_for("7 mm", "9 mm"),
    "10",
  ]
}

test "the list and the export give the numbers that were translated, in the marked language"
    with test_tabs {
  tab = loaded_tab()
  press(tab, ["Polish", "Mark Arm translated"])
  load_correction(tab, at_25_nm, last_csv)
  agree(tab, "Discard")
  tab.type("Find a sentence", "bolts")
  expect tab.texts(css(".numbers, .tile"))
    == ["translated: 30 N·m → 25 N·m", "German 100%", "Polish New #"]
  press(tab, ["3 to review for changed numbers", "Arm"])
  expect exported.rows_from(tab).map(it => it.line())
    == ["1,Polish,Tighten the bolts to 25 Nm.,New,,,translated: 30 N·m → 25 N·m,27,27,Arm"]
}

test "a row speaks for a language whose number was corrected, before one that has a close match"
    with test_tabs {
  set_time_limit(120s)
  tab = loaded_tab()
  press(tab, ["Polish", "Mark Arm translated"])
  correct(tab, next_csv.replace("30 Nm", "35 Nm"))
  expect_left(tab, "237", 4)
  tab.type("Find a sentence", "bolts")
  expect tab.texts(css(".numbers, .tile"))
    == ["25 N·m → 35 N·m; translated: 30 N·m → 35 N·m", "German 96% #", "Polish New #"]
  tab.click(css(".changed-text"))
  expect tab.texts(css(`[role="tab"][aria-selected="true"]`)) == ["Polish"]
}

test "going back to the demo asks first while there's such a review, even as the page reopens"
    with test_tabs {
  tab = with_torque_corrected()
  tab.reload()
  tab.click("Back to the demo")
  expect question(tab) == [
    "Discard next.csv?",
    "Some numbers were corrected after they were translated, and their reviews will be lost.",
  ]
}

test "a correction of a release that can't be read back asks before it loses a review"
    with test_tabs {
  tab = with_arm_in_german()
  load_correction(tab, next_csv.replace("30 Nm", "25 Nm"), last_csv)
  agree(tab, "Discard")
  Vault.files.clear()
  reload(tab)
  load_correction(tab, next_csv, last_csv)
  expect question(tab)[1].ends_with("their reviews will be lost.")
}
