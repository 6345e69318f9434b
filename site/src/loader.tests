import test_tabs { css, open_tab, wait }
import ./cases { last_csv, next_csv, nothing_in_german }
import ./fake_fonts { FakeFonts }
import ./fonts { Fonts }
import ./steps { choose_files, expect_left, load, loaded_tab, press }

with test_tabs, Fonts = FakeFonts {}

test "two files are sized under our own names" {
  tab = loaded_tab()
  expect_left(tab, "237", 4)
  expect tab.has_text(css(".context"), " of the 346 ")
  expect tab.texts(css("#manuals .bar")) == ["Arm 136 / 182", "Gripper 101 / 164"]
  expect tab.texts(css("#languages .bar")) == ["German 91 / 173", "Polish 146 / 173"]
  expect tab.texts(css("#planner .first, .saved b")) == ["Arm", "100", "Gripper", "62"]
  expect tab.texts(css("#coverage b")) == ["every language"]
  expect tab.texts(css("hgroup p")) == ["Our manuals · next.csv"]
  expect ["From English", "Invent another", "Sample files"].all(it => not tab.is_visible(it))
  tab.click("Gripper")
  expect_left(tab, "155", 2)
}

test "a loaded sentence is listed by its manual and Id, and opens with its first translation" {
  tab = open_tab("/")
  tab.type("Find a sentence", "SAF-07")
  load(tab, next_csv, last_csv + "\nCart,8,Keep a gap of 5 mm.,Eine Lücke lassen.,")
  expect tab.texts(css("td .id")).sorted()
    == ["Arm 1", "Arm 2", "Arm 3", "Gripper 1", "Gripper 2", "Gripper 3"]
  tab.type("Find a sentence", "gap")
  expect tab.texts(css(".tile")) == ["German 100% #", "Polish New #"]
  tab.click("Gripper 2 German")
  expect tab.is_visible("Gripper manual, sentence 2")
  expect tab.texts(css(".translation, .review b, .charge"))
    == ["Its numbers changed: 8 mm → 5 mm.", "5 mm Abstand halten.", "19 characters at 50% → 10"]
}

test "a refused load leaves the release, its marks and the picks as they were" {
  tab = loaded_tab()
  press(tab, ["German", "Mark Arm translated", "Clear selection", "Polish"])
  shift_jis = concat(["Manual,Id,Source\n", [0x96, 0x7b, 0x91, 0xcc], ",1,", [0x94, 0xe0]])
  for (next, last, reason) in [
    (
      concat([next_csv, "\nArm,2,Close the door."]),
      last_csv,
      "The next release, next.csv, row 8: It has the same Manual and Id as row 4.",
    ),
    (
      concat([next_csv]),
      last_csv.replace("Keep a gap of 8 mm.", ""),
      "The last release, last.csv, row 4: Its Source is empty.",
    ),
    (
      shift_jis,
      last_csv,
      `The next release, next.csv: The text isn't UTF-8. Save the file as "CSV UTF-8", and choose it again.`,
    ),
  ] {
    load(tab, next, last)
    expect tab.texts(css(".loader .alert")) == ["Nothing was loaded. {reason}"]
    tab.click("Cancel")
    expect_left(tab, "146", 2)
    expect tab.texts(css(".pick, .marks")) == ["Polish", "Arm: German"]
  }
}

test "the invented release keeps its marks, and going back asks before it loses ours" {
  tab = open_tab("/")
  press(tab, ["From English", "German", "Mark Safety translated"])
  load(tab, next_csv, last_csv)
  expect_left(tab, "237", 4)
  expect tab.count(css(".pick, .marks")) == 0
  press(tab, ["Mark Arm translated", "Polish", "Back to the demo"])
  expect tab.is_visible("Discard next.csv?")
  tab.click("Cancel")
  expect tab.texts(css(".marks")) == ["Arm: German and Polish"]
  press(tab, ["Back to the demo", "Discard"])
  expect_left(tab, "15,027", 70)
  expect tab.texts(css(".pick, .marks")) == ["Safety: German"]
}

test "other files ask first if there's a mark, and start with no marks and the same rates" {
  tab = loaded_tab()
  tab.click("Rates")
  tab.type("Repeated, at most", "20")
  press(tab, ["Done", "German", "Mark Arm translated"])
  load(tab, cases.copies(2, "Close the door."), nothing_in_german, name: "other.csv")
  tab.press("escape")
  expect tab.texts(css(".pick, .marks")) == ["German", "Arm: German"]
  press(tab, ["Load", "Discard"])
  wait(1s)
  expect_left(tab, "18", 0)
  expect tab.count(css(".pick, .marks")) == 0 and tab.has_text(css("hgroup"), "other.csv")
  tab.click("Back to the demo")
  expect tab.is_visible("Invent another")
}

test "the page says that it's matching, and changes nothing if that's canceled" {
  tab = open_tab("/")
  tab.click("German")
  before = tab.screen()
  choose_files(tab, next_csv, last_csv)
  tab.click("Load")
  expect tab.has_text(css(".loader"), "Matching the sentences")
  if each(true, false) { tab.click("Cancel") } else { tab.press("escape") }
  wait(1s)
  expect tab.screen() == before
}

test "the sample files load to the figures that the invented release has with no marks" {
  (source, left, reviews, saved) =
    each(("From English", "15,841", 77, "4,243"), ("From Japanese", "10,060", 92, "2,659"))
  tab = open_tab("/")
  press(tab, [source, "Mark Safety translated", "Load our manuals", "Sample files", "Cancel"])
  files = tab.downloads()
  expect files.map(it => it.name) == ["sample-next.csv", "sample-last.csv"]
  load(tab, files[0].body, files[1].body)
  expect_left(tab, left, reviews)
  expect tab.texts(css("#planner .first, .saved b"))[..2] == ["Operation", saved]
}

test "a name can be one that the demo or the page itself has a use for" {
  tab = open_tab("/")
  load(
    tab,
    "Manual,Id,Source\nsaved,2 1,Close the door.\nsaved 2,1,Close the door.\n0,1,Open up.",
    "Manual,Id,Source,Japanese,English",
  )
  expect tab.texts(css("td .id, td .work")) == ["saved 2 1", "30", "saved 2 1", "4", "0 1", "16"]
  expect tab.texts(css(".part")) == ["30", "0", "30", "0", "0", "0"]
  press(tab, ["Japanese", "Mark saved translated"])
  expect tab.texts(css(".pick, .marks, .total strong")) == ["Japanese", "8", "saved: Japanese"]
}

test "files can be dropped, and both are needed" {
  tab = open_tab("/")
  tab.click("Load our manuals")
  for (side, text) in [("last", last_csv), ("next", next_csv)] {
    expect tab.is_disabled("Load")
    tab.add_file("{side}.csv", "text/csv", text)
    tab.drop_files(css("#file-{side}"), ["{side}.csv"])
  }

  expect tab.texts(css(".file-name")) == ["next.csv", "last.csv"]
  tab.click("Load")
  wait(1s)
  expect_left(tab, "237", 4)
}

test "long names fit a phone and a tablet, wherever they're shown" {
  set_time_limit(120s)
  (manual, language, id) = ("M".repeat(80), "L".repeat(80), "1".repeat(80))
  rows = List.filled_by(12, at => "\n{manual}{at},{id},{"W".repeat(200)}").join("")
  languages = List.filled_by(8, at => ",{language}{at}").join("")
  (next, last, name) = ("Manual,Id,Source{rows}", "Manual,Id,Source{languages}", "{manual}.csv")
  tab = open_tab("/")
  width = each(360, 768)
  tab.resize(width, 800)
  load(tab, next, last, name: name)
  press(tab, ["{manual}1", "{manual}2", "{language}1", "Mark {manual}0 translated"])
  for part in ["html", ".selection", "#manuals", "#languages", "#sentences", "#planner"] {
    expect not tab.overflows_horizontally(css(part))
  }

  for part in [".tile", ".id", ".changed-text", ".work", ".first", "#planner button", ".marks"] {
    expect tab.bounding_boxes(css(part)).all(box => box.x + box.width <= F64(width))
  }

  tab.click("Clear selection")
  for label in ["{manual}1 {id} {language}2", "Back to the demo"] {
    tab.click(label)
    expect not tab.overflows_horizontally(css("dialog"))
    tab.press("escape")
  }

  load(tab, next + rows, last, name: name)
  expect tab.has_text(css(".alert"), name) and not tab.overflows_horizontally(css("dialog"))
}

test "a refused file can be mended and chosen again" {
  tab = open_tab("/")
  load(tab, next_csv + "\nArm,4", last_csv)
  expect tab.has_text(css(".alert"), "row 8: It has too few cells: 2, where the headings have 3.")
  tab.add_file("next.csv", "text/csv", next_csv)
  tab.type(css("#file-next input"), "next.csv")
  tab.click("Load")
  wait(1s)
  expect_left(tab, "237", 4)
}

test "no one press loses a loaded release's mark, but for the button that puts it back" {
  set_time_limit(120s)
  tab = loaded_tab()
  tab.click("Mark Arm translated")
  tab.focus("Back to the demo")
  for _ in 0..100 {
    if tab.is_focused("Put Arm back") { return }
    for key in ["space", "escape", "tab"] { tab.press(key) }
    expect tab.is_visible("Put Arm back")
  }

  panic("Tab never came to the page's last button")
}

test "no run of clicks, keys and reloads breaks a loaded release" {
  set_time_limit(120s)
  tab = loaded_tab()
  tab.click("Mark Arm translated")
  tab.run_random_steps(80)
}
