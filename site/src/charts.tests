import test_tabs { BrowserTab, css, open_tab }
import ./demo
import ./named
import ./fake_fonts { FakeFonts }
import ./fake_vault { FakeVault }
import ./fonts { Fonts }
import ./model { Entry, first_entries, first_release }
import ./rates { Rates }
import ./steps { press }
import ./vault { Vault }

with test_tabs, Fonts = FakeFonts {}, Vault = FakeVault {}

fn figure(entries: [Entry]) -> Text {
  "{entries.sum(it => it.work).with_commas()} / {entries.sum(it => it.characters()).with_commas()}"
}

fn expect_total(tab: BrowserTab, entries: [Entry]) {
  work = model.work(entries).with_commas()
  expect tab.texts(css(".running b, .total strong")) == [work, work]
}

fn expect_languages_and_bands(tab: BrowserTab, entries: [Entry]) {
  priced = model.charged(entries)
  expect tab.texts(css("#languages .figure"))
    == first_release.languages.map(language => figure(priced.filter(it => it.language == language)))
  expect tab.texts(css("#bands .figure"))
    == [(100, 100), (95, 99), (85, 94), (75, 84), (0, 74)].map(
      ((low, high)) => figure(priced.filter(it => low <= it.score <= high))
    )
}

test "every bar's figures agree with the plain model" {
  tab = open_tab("/")
  priced = model.charged(first_entries)
  expect tab.texts(css("#manuals .figure"))
    == demo.manuals.map(manual => figure(priced.filter(it => it.sentence.manual == manual)))
  expect_languages_and_bands(tab, first_entries)
}

test "a manual that's clicked pays for its own repeats, and a second click lets it go" {
  tab = open_tab("/")
  alone = first_entries.filter(it => it.sentence.manual == named.vision)
  share =
    model.charged(first_entries).filter(it => it.sentence.manual == named.vision).sum(it => it.work)
  expect model.work(alone) > share
  tab.click("Vision kit")
  expect_total(tab, alone)
  expect_languages_and_bands(tab, alone)
  tab.click("Vision kit")
  expect_total(tab, first_entries)
}

test "a faded bar says how much it would add" {
  tab = open_tab("/")
  tab.click("Vision kit")
  alone = first_entries.filter(it => it.sentence.manual == named.vision)
  both = first_entries.filter(it => [named.vision, named.installation].has(it.sentence.manual))
  expect tab.texts(css("#manuals .figure b"))[1]
    == "+{(model.work(both) - model.work(alone)).with_commas()}"
  characters = both.sum(it => it.characters()) - alone.sum(it => it.characters())
  expect tab.texts(css("#manuals .figure"))[1].ends_with(" / {characters.with_commas()}")
  tab.click("Installation")
  expect_total(tab, both)
}

test "picks of different kinds narrow each other, and can be taken back" {
  tab = open_tab("/")
  tab.click("German")
  tab.click("85–94%")
  close = first_entries.filter(it => 85 <= it.score <= 94)
  expect_total(tab, close.filter(it => it.language == named.german))
  tab.click("Remove German")
  expect_total(tab, close)
  tab.click("{close.count(it => it.needs_review)} to review for changed numbers")
  expect_total(tab, close.filter(it => it.needs_review))
  tab.click("Clear selection")
  expect_total(tab, first_entries)
}

test "English is dropped from the selection when it becomes the source" {
  tab = open_tab("/")
  tab.click("English")
  tab.click("Safety")
  tab.click("From English")
  expect tab.texts(css(".pick")) == ["Safety"]
}

test "the bars of a chart are drawn to one scale" {
  tab = open_tab("/")
  priced = model.charged(first_entries)
  safety = priced.filter(it => it.sentence.manual == named.safety).sum(it => it.characters())
  scale = tab.bounding_box(css("#manuals .bar:first-child .track")).width / F64(safety)
  for at, manual in demo.manuals {
    for class in ["similar", "new"] {
      work =
        priced.filter(it => it.sentence.manual == manual and it.class == class).sum(it => it.work)
      drawn = tab.bounding_box(css("#manuals .bar:nth-child({at + 1}) .is-{class}")).width
      expect (drawn - scale * F64(work)).abs() < 0.5
    }
  }
}

test "the bars follow the picks, the rates and the finished manuals together" {
  tab = open_tab("/")
  press(tab, ["Mark Safety translated", "Operation", "Vision kit", "French", "Italian", "Rates"])
  tab.type("Unchanged", "5")
  tab.type("But if its numbers changed, at least", "99")
  press(tab, ["Done", "100%", "Under 75%"])

  entries = model.matched(first_release, finished: model.everywhere([named.safety])).filter(
    it => [named.operation, named.vision].has(it.sentence.manual)
      and [named.french, named.italian].has(it.language)
      and (it.score == 100 or it.score < 75)
  )
  priced = model.charged(entries, prices: Rates { unchanged: 5, review: 99 })
  expect tab.texts(css(".total strong")) == [priced.sum(it => it.work).with_commas()]
  expect tab.texts(css(".bar:not(.left-out) .figure")) == [
    figure(priced.filter(it => it.sentence.manual == named.operation)),
    figure(priced.filter(it => it.sentence.manual == named.vision)),
    figure(priced.filter(it => it.language == named.french)),
    figure(priced.filter(it => it.language == named.italian)),
    figure(priced.filter(it => it.score == 100)),
    figure(priced.filter(it => it.score < 75)),
  ]
}
