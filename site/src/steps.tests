// The steps that page tests share.
import test_tabs { BrowserTab, css, open_tab, wait }
import ./cases
import ./demo

pub fn press(tab: BrowserTab, labels: [Str]) {
  for label in labels { tab.click(label) }
}

pub fn mark_every_manual(tab: BrowserTab) {
  for manual in demo.manuals { tab.click("Mark {manual} translated") }
}

// Waits for a loaded release to be matched again.
pub fn reload(tab: BrowserTab) {
  tab.reload()
  wait(1s)
}

// Opens the dialog, and gives it both files.
pub fn choose_files(tab: BrowserTab, next: [u8], last: [u8], name: Str = "next.csv") {
  tab.add_file(name, "text/csv", next)
  tab.add_file("last.csv", "text/csv", last)
  tab.click("Load our manuals")
  tab.type(css("#file-next input"), name)
  tab.type(css("#file-last input"), "last.csv")
}

pub fn load(tab: BrowserTab, next: [u8], last: [u8], name: Str = "next.csv") {
  choose_files(tab, next, last, name: name)
  tab.click("Load")
  wait(1s)
}

pub fn load_correction(tab: BrowserTab, next: [u8], last: [u8], name: Str = "next.csv") {
  choose_files(tab, next, last, name: name)
  press(tab, ["Keep our marks", "Load"])
  wait(1s)
}

pub fn expect_left(tab: BrowserTab, work: Str, reviews: Int) {
  expect tab.texts(css(".total strong, .reviews"))
    == [work, "{reviews} to review for changed numbers"]
}

pub fn loaded_tab() -> BrowserTab {
  tab = open_tab("/")
  load(tab, cases.next_csv, cases.last_csv)
  tab
}

pub fn with_arm_in_german() -> BrowserTab {
  tab = loaded_tab()
  press(tab, ["German", "Mark Arm translated", "Clear selection"])
  expect_left(tab, "169", 3)
  tab
}

pub fn question(tab: BrowserTab) -> List<Text> { tab.texts(css("dialog.confirm :is(h2, p)")) }

// Says yes to the question, by the button with this label.
pub fn agree(tab: BrowserTab, label: Str) {
  tab.click(label)
  wait(1s)
}

pub fn with_arm_everywhere() -> BrowserTab {
  tab = loaded_tab()
  tab.click("Mark Arm translated")
  expect_left(tab, "55", 2)
  tab
}

// No question is open, and these are the picks and then the marks.
pub fn expect_settled(tab: BrowserTab, shown: List<Text>) {
  expect tab.count(css("dialog")) == 0 and tab.texts(css(".pick, .marks")) == shown
}

// Arm 1 was marked in German at 30 Nm, and then corrected to the last release's 25.
pub fn with_torque_corrected() -> BrowserTab {
  tab = with_arm_in_german()
  load_correction(tab, cases.at_25_nm, cases.last_csv)
  expect question(tab)
    == ["Discard 1 mark that can't be kept?", "Arm in German: the numbers in Arm 1 have changed."]
  agree(tab, "Discard")
  tab
}
