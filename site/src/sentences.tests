import test_tabs { css, open_tab }
import ./named
import ./fake_fonts { FakeFonts }
import ./fake_vault { FakeVault }
import ./fonts { Fonts }
import ./model { first_entries }
import ./steps { mark_every_manual, press }
import ./vault { Vault }

with test_tabs, Fonts = FakeFonts {}, Vault = FakeVault {}

test "a row shows the changed characters, and has a tile for each language" {
  tab = open_tab("/")
  tab.click("From English")
  tab.type("Find a sentence", "SAF-07")
  expect tab.texts(css("td del")) == ["3"] and tab.texts(css("td ins")) == ["2"]
  expect tab.texts(css(".numbers")) == ["more than 3.5 kg → more than 2.5 kg"]
  expect tab.texts(css(".tile")) == ["de 98% #", "fr New #", "es New #", "it New #"]

  // It has 51 characters. German is a review at half of that, and the other three are in full.
  expect tab.texts(css("td .work")) == ["{26 + 3 * 51}"]
}

test "the rows are the selection's sentences, each with its own charge" {
  tab = open_tab("/")
  press(tab, ["Operation", "Spanish"])
  tab.type("Rows per page", "50")
  tab.click("Sentence")
  priced = model.charged(
    first_entries.filter(
      it => it.sentence.manual == named.operation and it.language == named.spanish
    )
  )
  expect tab.texts(css("td .id")) == priced.map(it => it.sentence.name())
  expect tab.texts(css("td .work")) == priced.map(it => "{it.work}")
  expect tab.count(css(".flag")) == priced.count(it => it.needs_review)
  for class in ["unchanged", "repeated", "similar", "new"] {
    expect tab.count(css(".tile.is-{class}")) == priced.count(it => it.class == class)
  }
}

test "a search finds rows without changing what's charged" {
  tab = open_tab("/")
  tab.type("Find a sentence", "VIS-01")
  expect tab.texts(css("td .id")) == ["VIS-01"]
  expect tab.texts(css(".total strong")) == [model.work(first_entries).with_commas()]
}

test "a new selection starts at its first page" {
  tab = open_tab("/")
  tab.click("Page 3")
  tab.click("German")
  expect tab.texts(css("td .id"))[0] == "SAF-01"
}

test "an empty selection says so" {
  tab = open_tab("/")
  tab.click("100%")
  tab.click("0 to review for changed numbers")
  expect tab.has_text(css("#sentences"), "No sentence is in this selection.")
  expect tab.is_visible("There's nothing left to translate in this selection.")
}

test "a row shows the changes for a language that has some" {
  tab = open_tab("/")
  tab.click("From English")
  tab.click("Operation")
  tab.type("Find a sentence", "OPE-01")
  expect tab.texts(css(".tile"))[..2] == ["de 100%", "fr 77%"]
  expect tab.texts(css("td del, td ins")) == ["light curtain", "door switch"]
  tab.click("German")
  expect tab.count(css("td del, td ins")) == 0
}

test "the list says so when everything is translated" {
  tab = open_tab("/")
  tab.click("From English")
  mark_every_manual(tab)
  expect tab.has_text(css("#sentences"), "Everything is translated.")
  expect not tab.has_text(css("#sentences"), "Remove a pick")
}

test "an empty list asks to remove a pick just when that would bring back some work" {
  set_time_limit(120s)
  tab = open_tab("/")
  tab.click("From English")

  // In the last round, all that's left is the English, which isn't on the page.
  for languages in ["German", "French Spanish Italian"] {
    press(tab, languages.words().list())
    mark_every_manual(tab)
    with_picks = tab.texts(css("#sentences"))
    tab.click("Clear selection")
    has_work = tab.count(css("td .id")) > 0
    expect with_picks.map(it => (it.contains("Remove a pick"), it.contains("is translated")))
      == [(has_work, not has_work)]
    expect tab.has_text(css("#sentences"), "Everything is translated.") == not has_work
  }
}
