// Two tabs that act on one release. Most of these use the browser's own storage, and
// test/windows.mjs tries windows that are too busy to hear of each other.
import json
import test_tabs { css, open_tab, wait }
import ./cases { copies, last_csv, next_csv, nothing_in_german, rows_of }
import ./fake_fonts { FakeFonts }
import ./fake_vault { FakeVault }
import ./fonts { Fonts }
import ./shelf { Loaded, Shelf }
import ./steps {
  agree, choose_files, expect_left, load, load_correction, loaded_tab, press, question, reload,
  with_arm_in_german,
}
import ./vault { Vault }

with test_tabs, Fonts = FakeFonts {}

test "another tab follows a load, drops its picks, and shares the marks" {
  other = open_tab("/")
  other.click("Safety")
  tab = loaded_tab()
  expect_left(other, "237", 4)
  tab.click("German")
  other.click("Polish")
  for it in [tab, other] {
    it.click("Mark Arm translated")
    wait(1s)
  }

  expect tab.texts(css(".marks")) == ["Arm: German and Polish"]
}

test "of two loads at once, one is saved whole, and the other says that it wasn't" {
  (first, second) = (open_tab("/"), open_tab("/"))
  choose_files(first, next_csv, last_csv)
  choose_files(second, copies(1, "Go."), nothing_in_german)
  for tab in [first, second] { tab.click("Load") }
  wait(1s)
  expect second.has_text(css(".loader"), "Nothing was loaded. Another tab")
  reload(second)
  expect_left(second, "237", 4)
}

test "a mark that's made while another tab is matching isn't discarded unasked" {
  (tab, other) = (loaded_tab(), open_tab("/"))
  wait(1s)
  choose_files(other, copies(1, "Go."), nothing_in_german)
  other.click("Load")
  tab.click("Mark Arm translated")
  wait(1s)
  expect tab.texts(css(".marks")) == ["Arm: German and Polish"]
  other.click("Load")
  expect other.is_visible("Discard next.csv?")
}

test "agreeing to discard one loaded release doesn't discard the next" {
  (tab, other) = (loaded_tab(), open_tab("/"))
  press(tab, ["Mark Arm translated", "Back to the demo"])
  load(other, copies(1, "Go."), nothing_in_german)
  agree(other, "Discard")
  tab.click("Discard")
  expect_left(tab, "3", 0)
}

test "a tab that hasn't heard of another load puts no mark on it, and says so"
    with Vault = FakeVault {} {
  tab = loaded_tab()
  newer = Shelf { loaded: Loaded { id: "newer", name: "next.csv" } }
  Vault.on_shelf = json.encode(newer)
  tab.click("Mark Arm translated")
  expect json.decode_saved<Shelf>(Vault.on_shelf else "") == newer
  expect tab.is_visible("Arm wasn't marked, because another tab has changed the release.")
}

test "nor does one that hasn't heard of another invented release" {
  tab = open_tab("/")
  tab.store(:local, "translation-work", `{"seed":2}`, is_heard: false)
  tab.click("Mark Safety translated")
  expect tab.has_text(css("hgroup"), "invented release 2") and tab.count(css(".marks")) == 0
}

test "what one tab couldn't save gives way to what another could, and the page says so" {
  (tab, other) = (loaded_tab(), open_tab("/"))
  wait(1s)
  tab.set_storage_full(true)
  tab.click("Mark Arm translated")
  tab.set_storage_full(false)
  other.click("Mark Gripper translated")
  expect tab.texts(css(".marks b")) == ["Gripper"]
  expect tab.has_text(css("body"), "in place of what this one couldn't save")
}

test "a mark that another tab makes or puts back during a correction stays that way"
    with Vault = FakeVault {} {
  (label, marks) = each(
    ("Mark Gripper translated", "Arm: German, Gripper: German and Polish"),
    ("Put Arm back", ""),
  )
  (tab, other) = (with_arm_in_german(), open_tab("/"))
  wait(1s)
  choose_files(tab, next_csv, last_csv, name: "fixed.csv")
  press(tab, ["Keep our marks", "Load"])
  other.click(label)
  wait(1s)
  expect tab.has_text(css(".loader .alert"), "Press Load to try again.")
  tab.click("Load")
  wait(1s)
  for it in [tab, other] {
    expect it.has_text(css("hgroup"), "fixed.csv") and it.texts(css(".marks")).join(", ") == marks
  }
}

test "agreeing to drop some marks doesn't drop one that another tab has made since"
    with Vault = FakeVault {} {
  (tab, other) = (with_arm_in_german(), open_tab("/"))
  wait(1s)
  load_correction(tab, "Manual,Id,Source" + rows_of("Gripper"), last_csv)
  other.click("Mark Arm translated")
  agree(tab, "Discard")
  expect tab.texts(css(".marks")) == ["Arm: German and Polish"]
  tab.click("Load")
  wait(1s)
  expect question(tab)[1]
    == "Arm in German and Polish: these files have no such manual to translate."
}

test "a box that was ticked for one release doesn't keep the marks of another"
    with Vault = FakeVault {} {
  (tab, other) = (with_arm_in_german(), open_tab("/"))
  wait(1s)
  choose_files(tab, next_csv, last_csv)
  tab.click("Keep our marks")
  load(other, cases.copies(1, "Go."), last_csv, name: "other.csv")
  agree(other, "Discard")
  other.click("Mark Arm translated")
  expect not tab.is_checked("Keep our marks")
  tab.click("Load")
  expect tab.is_visible("Discard other.csv?")
}
