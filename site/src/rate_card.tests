import test_tabs { css, open_tab }
import ./fake_fonts { FakeFonts }
import ./fake_vault { FakeVault }
import ./fonts { Fonts }
import ./model { Entry, first_entries }
import ./steps { press }
import ./vault { Vault }

with test_tabs, Fonts = FakeFonts {}, Vault = FakeVault {}

test "each slider sets its own rate, which lasts until the usual ones are chosen again" {
  tab = open_tab("/")
  tab.click("Rates")
  tab.type("Unchanged", "3")
  tab.type("Repeated, at most", "15")
  tab.type("Similar, 95–99%", "30")
  tab.type("Similar, 85–94%", "55")
  tab.type("Similar, 75–84%", "80")
  tab.type("But if its numbers changed, at least", "65")

  expected =
    model.charged(first_entries).sum(it => (it.characters() * changed_rate(it)).ceil_div(100))
  expect tab.texts(css(".outcome b")) == [expected.with_commas()]
  tab.reload()
  expect tab.texts(css(".total strong")) == [expected.with_commas()]

  press(tab, ["Rates", "Use the usual rates", "Done"])
  expect tab.texts(css(".total strong")) == [model.work(first_entries).with_commas()]
}

fn changed_rate(entry: Entry) -> Int {
  rate = match entry.score {
    100 => 3
    _ if entry.class == "repeated" => 15
    95..=99 => 30
    85..=94 => 55
    75..=84 => 80
    else => 100
  }

  if entry.needs_review { max(rate, 65) } else { rate }
}
