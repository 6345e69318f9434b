import test_tabs { css, open_tab }
import ./fake_fonts { FakeFonts }

with test_tabs, Fonts = FakeFonts { has_japanese: false }

test "a device with no Japanese font starts from English, and is warned about Japanese" {
  tab = open_tab("/")
  expect tab.attribute("From English", "aria-pressed") == "true" and tab.count(css(".alert")) == 0
  tab.click("From Japanese")
  expect tab.has_text(css(".alert"), "no Japanese font")
}
