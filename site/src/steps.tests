// What the page tests of loaded releases share.
import test_tabs { BrowserTab, css, open_tab, wait }
import ./cases

pub fn press(tab: BrowserTab, labels: [Str]) {
  for label in labels { tab.click(label) }
}

// Opens the dialog, and gives it both files.
pub fn choose_files(tab: BrowserTab, next: [u8], last: [u8], name: Str = "next.csv") {
  tab.add_file(name, "text/csv", next)
  tab.add_file("last.csv", "text/csv", last)
  tab.click("Load our manuals")
  tab.type(css("#file-next input"), name)
  tab.type(css("#file-last input"), "last.csv")
}

pub fn load(tab: BrowserTab, next: [u8], last: [u8], name: Str = "next.csv") {
  choose_files(tab, next, last, name: name)
  tab.click("Load")
  wait(1s)
}

pub fn load_correction(tab: BrowserTab, next: [u8], last: [u8], name: Str = "next.csv") {
  choose_files(tab, next, last, name: name)
  press(tab, ["Keep our marks", "Load"])
  wait(1s)
}

pub fn expect_left(tab: BrowserTab, work: Str, reviews: Int) {
  expect tab.texts(css(".total strong, .reviews"))
    == [work, "{reviews} to review for changed numbers"]
}

pub fn loaded_tab() -> BrowserTab {
  tab = open_tab("/")
  load(tab, cases.next_csv, cases.last_csv)
  tab
}

pub fn with_arm_in_german() -> BrowserTab {
  tab = loaded_tab()
  press(tab, ["German", "Mark Arm translated", "Clear selection"])
  expect_left(tab, "169", 3)
  tab
}

pub fn question(tab: BrowserTab) -> List<Text> { tab.texts(css("dialog.confirm :is(h2, p)")) }

pub fn discard(tab: BrowserTab) {
  tab.click("Discard")
  wait(1s)
}

// Says yes to the question, whatever its button is called.
pub fn agree(tab: BrowserTab) {
  tab.click(tab.texts(css("dialog.confirm button")).filter(it => it != "Cancel")[0])
  wait(1s)
}
