import test_tabs { css, open_tab }
import ./cases
import ./fake_fonts { FakeFonts }
import ./fake_vault { FakeVault }
import ./steps { load }
import ./vault { Vault }

with test_tabs, Fonts = FakeFonts { has_japanese: false }, Vault = FakeVault {}

test "a device with no Japanese font starts from English, and is warned about Japanese" {
  tab = open_tab("/")
  expect tab.attribute("From English", "aria-pressed") == "true" and tab.count(css(".alert")) == 0
  tab.click("From Japanese")
  expect tab.has_text(css(".alert"), "no Japanese font")
}

test "a device with no Japanese font is warned just if our files are in Japanese" {
  tab = open_tab("/")
  tab.click("From Japanese")
  load(tab, cases.next_csv, cases.last_csv)
  expect tab.count(css(".alert")) == 0
  load(tab, cases.copies(1, "扉を開ける。"), cases.nothing_in_german)
  expect tab.texts(css(".alert"))
    == ["This device has no Japanese font, so the sentences show as boxes."]
  expect tab.attribute(css(".changed-text"), "lang") == "ja"
}
