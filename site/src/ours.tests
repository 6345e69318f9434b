// Which release is shown. These use the browser's own storage.
import test_tabs { css, open_tab, wait }
import ./cases
import ./fake_fonts { FakeFonts }
import ./fonts { Fonts }
import ./steps { expect_left, load, loaded_tab, press, reload }

with test_tabs, Fonts = FakeFonts {}

test "a loaded release and its marks outlast a reload" {
  tab = loaded_tab()
  press(tab, ["German", "Mark Arm translated", "Clear selection"])
  tab.reload()
  expect tab.has_text(css("main"), "Matching the sentences") and tab.count(css(".total")) == 0
  wait(1s)
  expect_left(tab, "169", 3)
  expect tab.texts(css("#languages .figure b")) == ["23", "146"]
  expect tab.texts(css("#planner .first, .saved b")) == ["Arm", "50", "Gripper", "31"]
  expect tab.has_text(css("hgroup"), "next.csv") and tab.count(css(".alert")) == 0
  tab.click("Gripper 3 German")
  expect tab.has_text(css(".verdict"), "87% match") and tab.texts(css(".charge b")) == ["13"]
}

test "a Japanese file from a spreadsheet reads back as it was loaded" {
  tab = open_tab("/")
  load(tab, cases.japanese_csv, "Manual,Id,Source,Korean", name: "次の版.csv")
  reload(tab)
  expect tab.texts(css("hgroup p, #manuals .name, #languages .name, td .id, td .work"))
    == ["Our manuals · 次の版.csv", "本体", "Korean", "本体 A-1", "10", "本体 A-2", "13"]
}

test "the samples share the invented release's names, and none of its marks" {
  tab = open_tab("/")
  press(tab, ["German", "Mark Safety translated", "Load our manuals", "Sample files", "Cancel"])
  load(tab, tab.downloads()[0].body, tab.downloads()[1].body)
  for label in ["Mark Safety translated", "Mark Operation translated", "Put Safety back"] {
    tab.click(label)
    wait(1s)
  }

  expect tab.texts(css(".marks b")) == ["Operation"]
  press(tab, ["Back to the demo", "Discard"])
  expect tab.texts(css(".marks")) == ["Safety: German"]
}
