// What's saved, and what happens when the browser won't save or read it. Most of these use the
// browser's own storage. Those that look inside it, or damage it, use a fake.
import test_tabs { css, open_tab, role, wait }
import ./cases { copies, last_csv, next_csv, nothing_in_german }
import ./fake_fonts { FakeFonts }
import ./fake_vault { FakeVault }
import ./fonts { Fonts }
import ./steps {
  agree, expect_left, load, load_correction, loaded_tab, press, reload, with_arm_in_german,
}
import ./vault { Vault }

with test_tabs, Fonts = FakeFonts {}

fn id_on(shelf: Text?) -> Text {
  json.decode_saved<Shelf>(shelf else "").loaded?.id else panic("a release is loaded")
}

test "a refused load changes nothing that's saved" {
  tab = loaded_tab()
  press(tab, ["German", "Mark Arm translated"])
  load(tab, copies(1, "Go."), "Manual,Id,Source")
  reload(tab)
  expect_left(tab, "169", 3)
}

test "a discarded release is erased, and doesn't come back" with Vault = FakeVault {} {
  tab = loaded_tab()
  first = id_on(Vault.on_shelf)
  load(tab, copies(1, "Go."), nothing_in_german)
  second = id_on(Vault.on_shelf)
  expect first != second and Vault.files.keys() == [second]
  tab.click("Back to the demo")
  reload(tab)
  expect Vault.files.is_empty() and tab.is_visible("Invent another")
}

// This is written out, so that no change of a name in the code can change it too.
test "a correction's notes open, and are saved again, under the names that they've always had"
    with Vault = FakeVault {} {
  (next, last) = (next_csv.replace("30 Nm", "25 Nm"), Text(last_csv))
  note = `{"manual":"Arm","id":{"loaded":"1"},"text":"Tighten the bolts to 30 Nm.","languages":["German"]}`
  texts = "\{\"next\":{json.encode(next)},\"last\":{json.encode(last)},\"translated\":[{note}]}"
  Vault.files["7"] = texts
  Vault.on_shelf =
    `{"loaded":{"id":"7","name":"old.csv","finished":[],"has_corrected_numbers":true}}`
  tab = open_tab("/")
  wait(1s)
  expect_left(tab, "237", 3)
  load_correction(tab, next, last)
  expect Vault.files.keys() != ["7"] and Vault.files.values() == [texts]
}

test "a release that can't be saved is sized with a warning, and the earlier one isn't damaged" {
  tab = loaded_tab()
  tab.set_storage_full(true)
  load(tab, copies(1, "Go."), nothing_in_german)
  expect_left(tab, "3", 0)
  expect tab.has_text(role(:alert), "couldn't keep this release or its marks")
  reload(tab)
  expect_left(tab, "237", 4)
}

test "the warning stays if the marks can be saved, but the files weren't" {
  tab = open_tab("/")
  tab.set_storage_full(true)
  load(tab, next_csv, last_csv)
  tab.set_storage_full(false)
  tab.click("Mark Arm translated")
  expect tab.has_text(role(:alert), "couldn't keep this release or its marks")
}

test "a release that the browser couldn't save can be corrected until a reload" {
  tab = open_tab("/")
  tab.set_storage_full(true)
  load(tab, next_csv, last_csv)
  press(tab, ["German", "Mark Arm translated"])
  load_correction(tab, next_csv, last_csv)
  expect tab.count(css("dialog")) == 0 and tab.texts(css(".pick, .marks")) == ["Arm: German"]
  expect tab.has_text(css(".alert"), "couldn't keep this release or its marks")

  // Its marks aren't saved without its files.
  tab.set_storage_full(false)
  tab.click("Mark Gripper translated")
  tab.reload()
  expect tab.is_visible("Invent another") and tab.count(css(".alert")) == 0
}

test "a mark that can't be saved brings a warning, until one can" {
  tab = loaded_tab()
  tab.set_storage_full(true)
  press(tab, ["German", "Mark Arm translated", "Clear selection"])
  expect_left(tab, "169", 3)
  expect tab.has_text(role(:alert), "couldn't keep this release or its marks")
  tab.set_storage_full(false)
  tab.click("Mark Gripper translated")
  expect tab.count(css(".alert")) == 0
}

test "a correction that can't be saved is refused, and can be loaded once there's room" {
  tab = with_arm_in_german()
  tab.set_storage_full(true)
  load_correction(tab, next_csv.replace("soft", "dry"), last_csv)
  expect tab.texts(css(".alert")) == [
    "Nothing was loaded. This browser has no room to store the correction. Free some space, and press Load to try again.",
  ]
  expect_left(tab, "169", 3)
  tab.set_storage_full(false)
  tab.click("Load")
  wait(1s)
  reload(tab)
  expect_left(tab, "128", 3)
}

test "a correction that the browser refuses once, though it has room, can be loaded again"
    with Vault = FakeVault {} {
  tab = with_arm_in_german()
  Vault.swap.answer_next(:failed(:refused))
  load_correction(tab, next_csv.replace("soft", "dry"), last_csv)
  expect tab.texts(css(".alert"))
    == ["Nothing was loaded. This browser wouldn't store the correction. Press Load to try again."]
  expect_left(tab, "169", 3)
  tab.click("Load")
  wait(1s)
  expect tab.texts(css(".total strong, .marks, .alert")) == ["128", "Arm: German"]
}

test "a discard that can't be saved shows the demo with a warning, and a reload undoes it"
    with Vault = FakeVault {} {
  tab = with_arm_in_german()
  Vault.swap.answer_next(:failed(:refused))
  tab.click("Back to the demo")
  agree(tab, "Discard")
  expect tab.is_visible("Invent another")
    and tab.texts(css(".alert")) == [
      "This browser couldn't save that change, so a release that you discarded may be back after a reload.",
    ]
  reload(tab)
  expect tab.texts(css(".total strong, .marks, .alert")) == ["169", "Arm: German"]
}

test "the page says so if it can't read a release back, and there's a way on"
    with Vault = FakeVault {} {
  set_time_limit(120s)
  tab = loaded_tab()
  key = id_on(Vault.on_shelf)
  match each("missing", "cut short", "refused", "marks") {
    "missing" => Vault.files.clear()
    "cut short" => Vault.files[key] = `{"next":"Manual,Id,Source\nArm,1,Go."`
    "refused" => Vault.files[key] = `{"next":"Manual,Id,Source","last":""}`
    else => Vault.on_shelf = `{"loaded":{"id":7}}`
  }

  reload(tab)
  expect tab.has_text(role(:alert), "couldn't read back") and tab.count(css(".total")) == 0
  is_loading_again = each(true, false)
  if is_loading_again { load(tab, next_csv, last_csv) } else { tab.click("Back to the demo") }
  reload(tab)
  expect tab.count(css(".alert")) == 0
  expect tab.texts(css(".total strong")) == [if is_loading_again { "237" } else { "10,060" }]
}

test "a vault that won't open isn't taken for an empty one, and loses nothing"
    with Vault = FakeVault {} {
  tab = with_arm_in_german()
  Vault.shelf.answer_next(:failed)
  reload(tab)
  expect tab.has_text(role(:alert), "couldn't read back")
  tab.click("Back to the demo")
  wait(1s)
  expect_left(tab, "169", 3)
}
