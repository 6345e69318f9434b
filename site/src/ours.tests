// Most of these use the browser's own storage. Those that look inside it, or damage it, use a fake.
import test_tabs { BrowserTab, css, open_tab, role, wait }
import ./cases { copies, last_csv, next_csv, nothing_in_german }
import ./fake_fonts { FakeFonts }
import ./fake_vault { FakeVault }
import ./fonts { Fonts }
import ./shelf { Shelf }
import ./steps {
  agree, choose_files, expect_left, load, load_correction, loaded_tab, press, question, reload,
  with_arm_in_german,
}
import ./vault { Vault }

with test_tabs, Fonts = FakeFonts {}

fn id_on(shelf: Text?) -> Text {
  json.decode_saved<Shelf>(shelf else "").loaded?.id else panic("a release is loaded")
}

test "a loaded release and its marks outlast a reload" {
  tab = loaded_tab()
  press(tab, ["German", "Mark Arm translated", "Clear selection"])
  tab.reload()
  expect tab.has_text(css("main"), "Matching the sentences") and tab.count(css(".total")) == 0
  wait(1s)
  expect_left(tab, "169", 3)
  expect tab.texts(css("#languages .figure b")) == ["23", "146"]
  expect tab.texts(css("#planner .first, .saved b")) == ["Arm", "50", "Gripper", "31"]
  expect tab.has_text(css("hgroup"), "next.csv") and tab.count(css(".alert")) == 0
  tab.click("Gripper 3 German")
  expect tab.has_text(css(".verdict"), "87% match") and tab.texts(css(".charge b")) == ["13"]
}

test "a Japanese file from a spreadsheet reads back as it was loaded" {
  tab = open_tab("/")
  load(tab, cases.japanese_csv, "Manual,Id,Source,Korean", name: "次の版.csv")
  reload(tab)
  expect tab.texts(css("hgroup p, #manuals .name, #languages .name, td .id, td .work"))
    == ["Our manuals · 次の版.csv", "本体", "Korean", "本体 A-1", "10", "本体 A-2", "13"]
}

test "a refused load changes nothing that's kept" {
  tab = loaded_tab()
  press(tab, ["German", "Mark Arm translated"])
  load(tab, copies(1, "Go."), "Manual,Id,Source")
  reload(tab)
  expect_left(tab, "169", 3)
}

test "a discarded release is erased, and doesn't come back" with Vault = FakeVault {} {
  tab = loaded_tab()
  first = id_on(Vault.on_shelf)
  load(tab, copies(1, "Go."), nothing_in_german)
  second = id_on(Vault.on_shelf)
  expect first != second and Vault.files.keys() == [second]
  tab.click("Back to the demo")
  reload(tab)
  expect Vault.files.is_empty() and tab.is_visible("Invent another")
}

test "a release that can't be kept is sized with a warning, and the earlier one isn't damaged" {
  tab = loaded_tab()
  tab.set_storage_full(true)
  load(tab, copies(1, "Go."), nothing_in_german)
  expect_left(tab, "3", 0)
  expect tab.has_text(role(:alert), "couldn't keep this release or its marks")
  reload(tab)
  expect_left(tab, "237", 4)
}

test "the warning stays if the marks can be kept, but the files weren't" {
  tab = open_tab("/")
  tab.set_storage_full(true)
  load(tab, next_csv, last_csv)
  tab.set_storage_full(false)
  tab.click("Mark Arm translated")
  expect tab.has_text(role(:alert), "couldn't keep this release or its marks")
}

test "a release that the browser couldn't keep can be corrected until a reload" {
  tab = open_tab("/")
  tab.set_storage_full(true)
  load(tab, next_csv, last_csv)
  press(tab, ["German", "Mark Arm translated"])
  load_correction(tab, next_csv, last_csv)
  expect tab.count(css("dialog")) == 0 and tab.texts(css(".pick, .marks")) == ["Arm: German"]
  expect tab.has_text(css(".alert"), "couldn't keep this release or its marks")

  // Its marks aren't saved without its files.
  tab.set_storage_full(false)
  tab.click("Mark Gripper translated")
  tab.reload()
  expect tab.is_visible("Invent another") and tab.count(css(".alert")) == 0
}

test "a mark that can't be kept brings a warning, until one can" {
  tab = loaded_tab()
  tab.set_storage_full(true)
  press(tab, ["German", "Mark Arm translated", "Clear selection"])
  expect_left(tab, "169", 3)
  expect tab.has_text(role(:alert), "couldn't keep this release or its marks")
  tab.set_storage_full(false)
  tab.click("Mark Gripper translated")
  expect tab.count(css(".alert")) == 0
}

test "the page says so if it can't read a release back, and there's a way on"
    with Vault = FakeVault {} {
  set_time_limit(120s)
  tab = loaded_tab()
  key = id_on(Vault.on_shelf)
  match each("missing", "cut short", "refused", "marks") {
    "missing" => Vault.files.clear()
    "cut short" => Vault.files[key] = `{"next":"Manual,Id,Source\nArm,1,Go."`
    "refused" => Vault.files[key] = `{"next":"Manual,Id,Source","last":""}`
    else => Vault.on_shelf = `{"loaded":{"id":7}}`
  }

  reload(tab)
  expect tab.has_text(role(:alert), "couldn't read back") and tab.count(css(".total")) == 0
  is_loading_again = each(true, false)
  if is_loading_again { load(tab, next_csv, last_csv) } else { tab.click("Back to the demo") }
  reload(tab)
  expect tab.count(css(".alert")) == 0
  expect tab.texts(css(".total strong")) == [if is_loading_again { "237" } else { "10,060" }]
}

test "another tab follows a load, drops its picks, and shares the marks" {
  other = open_tab("/")
  other.click("Safety")
  tab = loaded_tab()
  expect_left(other, "237", 4)
  tab.click("German")
  other.click("Polish")
  for it in [tab, other] {
    it.click("Mark Arm translated")
    wait(1s)
  }

  expect tab.texts(css(".marks")) == ["Arm: German and Polish"]
}

test "of two loads at once, one is kept whole, and the other says that it wasn't" {
  (first, second) = (open_tab("/"), open_tab("/"))
  choose_files(first, next_csv, last_csv)
  choose_files(second, copies(1, "Go."), nothing_in_german)
  for tab in [first, second] { tab.click("Load") }
  wait(1s)
  expect second.has_text(css(".loader"), "Nothing was loaded. Another tab")
  reload(second)
  expect_left(second, "237", 4)
}

test "a mark that's made while another tab is matching isn't discarded unasked" {
  (tab, other) = (loaded_tab(), open_tab("/"))
  wait(1s)
  choose_files(other, copies(1, "Go."), nothing_in_german)
  other.click("Load")
  tab.click("Mark Arm translated")
  wait(1s)
  expect tab.texts(css(".marks")) == ["Arm: German and Polish"]
  other.click("Load")
  expect other.is_visible("Discard next.csv?")
}

test "agreeing to discard one loaded release doesn't discard the next" {
  (tab, other) = (loaded_tab(), open_tab("/"))
  press(tab, ["Mark Arm translated", "Back to the demo"])
  load(other, copies(1, "Go."), nothing_in_german)
  agree(other, "Discard")
  tab.click("Discard")
  expect_left(tab, "3", 0)
}

test "a tab that hasn't heard of another load puts no mark on it, and says so"
    with Vault = FakeVault {} {
  tab = loaded_tab()
  newer = Shelf { loaded: Loaded { id: "newer", name: "next.csv" } }
  Vault.on_shelf = json.encode(newer)
  tab.click("Mark Arm translated")
  expect json.decode_saved<Shelf>(Vault.on_shelf else "") == newer
  expect tab.is_visible("Arm wasn't marked, because another tab has changed the release.")
}

test "nor does one that hasn't heard of another invented release" {
  tab = open_tab("/")
  tab.store(:local, "translation-work", `{"seed":2}`, is_heard: false)
  tab.click("Mark Safety translated")
  expect tab.has_text(css("hgroup"), "invented release 2") and tab.count(css(".marks")) == 0
}

test "the samples share the invented release's names, and none of its marks" {
  tab = open_tab("/")
  press(tab, ["German", "Mark Safety translated", "Load our manuals", "Sample files", "Cancel"])
  load(tab, tab.downloads()[0].body, tab.downloads()[1].body)
  for label in ["Mark Safety translated", "Mark Operation translated", "Put Safety back"] {
    tab.click(label)
    wait(1s)
  }

  expect tab.texts(css(".marks b")) == ["Operation"]
  press(tab, ["Back to the demo", "Discard"])
  expect tab.texts(css(".marks")) == ["Safety: German"]
}

test "a correction of a release that can't be read back asks before it loses a review"
    with Vault = FakeVault {} {
  tab = with_arm_in_german()
  load_correction(tab, next_csv.replace("30 Nm", "25 Nm"), last_csv)
  agree(tab, "Discard")
  Vault.files.clear()
  reload(tab)
  load_correction(tab, next_csv, last_csv)
  expect question(tab)[1].ends_with("their reviews will be lost.")
}

test "what one tab couldn't save gives way to what another could, and the page says so" {
  (tab, other) = (loaded_tab(), open_tab("/"))
  wait(1s)
  tab.set_storage_full(true)
  tab.click("Mark Arm translated")
  tab.set_storage_full(false)
  other.click("Mark Gripper translated")
  expect tab.texts(css(".marks b")) == ["Gripper"]
  expect tab.has_text(css("body"), "in place of what this one couldn't save")
}

test "a release that an earlier version saved opens, takes marks, and is erased once it's replaced" {
  set_time_limit(120s)
  tab = open_tab("/")
  marks = `[{"manual":"Arm","language":"German"}]`
  tab.store_file(
    "our-manuals/7",
    "\{\"next\":{json.encode(Text(next_csv))},\"last\":{json.encode(Text(last_csv))}}",
  )
  tab.store(
    :local,
    "our-manuals",
    "\{\"loaded\":\{\"id\":\"7\",\"name\":\"old.csv\",\"finished\":{marks}}}",
  )
  reload(tab)
  expect_left(tab, "169", 3)
  tab.click("Mark Arm translated")
  reload(tab)
  expect_left(tab, "55", 2)
  is_corrected = each(true, false)
  if is_corrected {
    load_correction(tab, next_csv, last_csv)
  } else {
    press(tab, ["Back to the demo", "Discard"])
  }

  reload(tab)
  expect tab.texts(css(".total strong")) == [if is_corrected { "55" } else { "10,060" }]
  expect tab.stored(:local, "our-manuals") is none and tab.stored_file("our-manuals/7") is none
}

test "a correction that can't be stored is refused, and can be loaded once there's room" {
  tab = with_arm_in_german()
  tab.set_storage_full(true)
  load_correction(tab, next_csv.replace("soft", "dry"), last_csv)
  expect tab.texts(css(".alert")) == [
    "Nothing was loaded. This browser has no room to store the correction. Free some space, and press Load to try again.",
  ]
  expect_left(tab, "169", 3)
  tab.set_storage_full(false)
  tab.click("Load")
  wait(1s)
  reload(tab)
  expect_left(tab, "128", 3)
}

test "a vault that won't open isn't taken for an empty one, and loses nothing"
    with Vault = FakeVault {} {
  tab = with_arm_in_german()
  Vault.shelf.answer_next(:failed)
  reload(tab)
  expect tab.has_text(role(:alert), "couldn't read back")
  tab.click("Back to the demo")
  wait(1s)
  expect_left(tab, "169", 3)
}

test "a correction that the browser refuses once, though it has room, can be loaded again"
    with Vault = FakeVault {} {
  tab = with_arm_in_german()
  Vault.swap.answer_next(:failed(:refused))
  load_correction(tab, next_csv.replace("soft", "dry"), last_csv)
  expect tab.texts(css(".alert"))
    == ["Nothing was loaded. This browser wouldn't store the correction. Press Load to try again."]
  expect_left(tab, "169", 3)
  tab.click("Load")
  wait(1s)
  expect tab.texts(css(".total strong, .marks, .alert")) == ["128", "Arm: German"]
}

test "a discard that can't be saved shows the demo with a warning, and a reload undoes it"
    with Vault = FakeVault {} {
  tab = with_arm_in_german()
  Vault.swap.answer_next(:failed(:refused))
  tab.click("Back to the demo")
  agree(tab, "Discard")
  expect tab.is_visible("Invent another")
    and tab.texts(css(".alert")) == [
      "This browser couldn't save that change, so a release that you discarded may be back after a reload.",
    ]
  reload(tab)
  expect tab.texts(css(".total strong, .marks, .alert")) == ["169", "Arm: German"]
}

// This is written out, so that no change of a name in the code can change it too.
test "a correction's notes open, and are saved again, under the names that they've always had"
    with Vault = FakeVault {} {
  (next, last) = (next_csv.replace("30 Nm", "25 Nm"), Text(last_csv))
  note = `{"manual":"Arm","id":{"loaded":"1"},"text":"Tighten the bolts to 30 Nm.","languages":["German"]}`
  texts = "\{\"next\":{json.encode(next)},\"last\":{json.encode(last)},\"translated\":[{note}]}"
  Vault.files["7"] = texts
  Vault.on_shelf =
    `{"loaded":{"id":"7","name":"old.csv","finished":[],"has_corrected_numbers":true}}`
  tab = open_tab("/")
  wait(1s)
  expect_left(tab, "237", 3)
  load_correction(tab, next, last)
  expect Vault.files.keys() != ["7"] and Vault.files.values() == [texts]
}
