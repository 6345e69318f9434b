import json
import test_tabs { css, open_tab }
import ./cases { last_csv, next_csv }
import ./fake_fonts { FakeFonts }
import ./fonts { Fonts }
import ./steps { expect_left, load_correction, press, reload }

with test_tabs, Fonts = FakeFonts {}

test "a release that an earlier version saved opens, takes marks, and is erased once it's replaced" {
  set_time_limit(120s)
  tab = open_tab("/")
  marks = `[{"manual":"Arm","language":"German"}]`
  tab.store_file(
    "our-manuals/7",
    "\{\"next\":{json.encode(Text(next_csv))},\"last\":{json.encode(Text(last_csv))}}",
  )
  tab.store(
    :local,
    "our-manuals",
    "\{\"loaded\":\{\"id\":\"7\",\"name\":\"old.csv\",\"finished\":{marks}}}",
  )
  reload(tab)
  expect_left(tab, "169", 3)
  tab.click("Mark Arm translated")
  reload(tab)
  expect_left(tab, "55", 2)
  is_corrected = each(true, false)
  if is_corrected {
    load_correction(tab, next_csv, last_csv)
  } else {
    press(tab, ["Back to the demo", "Discard"])
  }

  reload(tab)
  expect tab.texts(css(".total strong")) == [if is_corrected { "55" } else { "10,060" }]
  expect tab.stored(:local, "our-manuals") is none and tab.stored_file("our-manuals/7") is none
}
