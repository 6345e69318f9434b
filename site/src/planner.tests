import test_tabs { BrowserTab, css, open_tab }
import ./demo
import ./exported
import ./named
import ./steps { expect_left, mark_every_manual, press }
import ./fake_fonts { FakeFonts }
import ./fake_vault { FakeVault }
import ./fonts { Fonts }
import ./model { first_entries, first_release }
import ./vault { Vault }

with test_tabs, Fonts = FakeFonts {}, Vault = FakeVault {}

fn place_of(manual: Manual) -> Int { demo.manuals.find(manual) else panic("it's invented") }

// The plain model's savings in one language, with the largest first.
fn expected_in(language: release.Language) -> List<Saving> {
  demo.manuals
    .map(first => {
      before = model.charged(
        first_entries.filter(it => it.language == language and it.sentence.manual != first)
      )
      after = model.charged(
        model.matched(first_release, finished: model.everywhere([first]))
          .filter(it => it.language == language)
      )
      var by_manual = List.filled(demo.manuals.size, 0)
      for at, entry in before {
        by_manual[place_of(entry.sentence.manual)] += entry.work - after[at].work
      }

      Saving { first, before: before.sum(it => it.work), saved: by_manual.sum(), by_manual }
    })
    .sorted_by(it => -it.saved)
}

test "the ranking, each part and the advice agree with the plain model" {
  tab = open_tab("/")
  tab.click("Spanish")
  tab.click("Safety")
  expected = expected_in(named.spanish)
  expect tab.texts(css("#planner .first")) == expected.map(it => "{it.first}")
  expect tab.texts(css("#planner .picked")) == ["Safety"]
  expect tab.texts(css(".saved b")) == expected.map(it => it.saved.with_commas())
  expect tab.texts(css(".part")) == expected.flat_map(
    saving => demo.manuals
      .filter(it => it != saving.first)
      .map(it => saving.by_manual[place_of(it)].with_commas())
  )

  best = expected[0]
  expect tab.is_visible("Doing {best.first} first saves {best.saved.with_commas()} on the others")
  fall = "from {best.before.with_commas()} to {(best.before - best.saved).with_commas()}"
  expect tab.texts(css(".advice"))
    == ["Start with {best.first}. The others then fall {fall} characters."]
}

test "marking the best manual leaves the work that was promised, and putting it back undoes that" {
  tab = open_tab("/")
  (best, advice) = (tab.texts(css("#planner .first"))[0], tab.texts(css(".advice"))[0])
  tab.click(best)
  tab.click("Mark {best} translated")
  expect tab.count(css(".pick")) == 0 and tab.has_text(css("#manuals .finished"), best)
  expect advice.ends_with(" to {tab.texts(css(".total strong"))[0]} characters.")
  tab.click("Put {best} back")
  expect tab.texts(css(".total strong")) == [model.work(first_entries).with_commas()]
}

test "a double click marks one manual" {
  tab = open_tab("/")
  tab.double_click("Mark Operation translated")
  expect tab.count(css("#manuals .finished")) == 1
}

test "nothing is left once every manual is translated, until there's another release" {
  tab = open_tab("/")
  mark_every_manual(tab)
  expect tab.texts(css(".total strong")) == ["0"] and tab.is_visible("Every manual is translated.")
  press(tab, ["Invent another", "Discard"])
  expect tab.count(css("#planner .first")) == 6
}

test "each gauge is as long as its saving" {
  tab = open_tab("/")
  saved = tab.texts(css(".saved b")).filter_map(it => it.replace(",", "").to_float())
  widths =
    List.filled_by(6, at => tab.bounding_box(css("#planner tr:nth-child({at + 1}) .gauge i")).width)
  for at, width in widths {
    expect (width - widths[0] * saved[at] / saved[0]).abs() < 0.5
  }
}

test "the savings follow the rates" {
  tab = open_tab("/")
  tab.click("Rates")
  tab.type("Unchanged", "8")
  tab.click("Done")
  (best, advice) = (tab.texts(css("#planner .first"))[0], tab.texts(css(".advice"))[0])
  tab.click("Mark {best} translated")
  expect advice.ends_with(" to {tab.texts(css(".total strong"))[0]} characters.")
}

test "finishing the German leaves the French as it was" {
  tab = open_tab("/")
  press(tab, ["From English", "German", "Mark Safety translated"])
  expect_left(tab, "2,583", 11)
  expect tab.texts(css("#planner .first"))
    == ["Vision kit", "Operation", "Installation", "Troubleshooting", "Maintenance"]
  expect tab.texts(css(".saved b")) == ["861", "705", "372", "292", "111"]
  press(tab, ["German", "French"])
  expect_left(tab, "3,518", 17)
}

test "no mark in one language, made or taken back, changes a row of another" {
  set_time_limit(120s)
  tab = open_tab("/")
  for at, language in first_release.languages {
    manual = demo.manuals[at]
    for button in ["Mark {manual} translated", "Put {manual} back", "Mark Vision kit translated"] {
      before = exported.rows_from(tab)
      press(tab, ["{language}", button, "Clear selection"])
      after = exported.rows_from(tab)
      changed = before.filter(it => not after.has(it)) + after.filter(it => not before.has(it))
      expect Set.of(changed.map(row => row.language)) == Set.of(["{language}"])
    }
  }
}

test "a mark in one language outlasts a reload and a change of source" {
  tab = open_tab("/")
  press(tab, ["From English", "German", "Mark Safety translated", "Clear selection"])
  tab.reload()
  expect_left(tab, "15,027", 70)
  expect saving_of(tab, "Safety") == "2,172"
  tab.click("Safety")
  expect tab.texts(css(".total strong")) == ["2,555"]
  rows = exported.rows_from(tab)
  expect rows.size == 96 and rows.all(row => row.id.starts_with("SAF") and row.language != "German")
  press(tab, ["Clear selection", "From Japanese"])
  expect_left(tab, "9,643", 85)
}

fn saving_of(tab: BrowserTab, manual: Text) -> Text? {
  tab.texts(css(".saved b"))[try tab.texts(css("#planner .first")).find(manual)]
}

test "a saving, a mark and putting back each follow the picked languages" {
  tab = open_tab("/")
  press(tab, ["From English", "German", "Mark Safety translated", "French"])
  expect tab.texts(css(".total strong")) == ["6,101"] and saving_of(tab, "Safety") == "509"
  tab.click("Mark Safety translated")
  expect tab.texts(css(".total strong")) == ["5,279"] and saving_of(tab, "Safety") is none
  expect not tab.has_text(css("#planner thead"), "Safety")
  press(tab, ["French", "Put Safety back", "Clear selection"])
  expect tab.texts(css(".total strong")) == ["15,019"]
  expect tab.texts(css(".marks")) == ["Safety: French"]
}

test "a mark covers every language if none is picked, and so does one from the first version" {
  tab = open_tab("/")
  if each(true, false) {
    press(tab, ["From English", "95–99%", "Mark Safety translated", "Clear selection"])
  } else {
    tab.store(:local, "translation-work", `{"seed":1,"source":"english","finished":["safety"]}`)
    tab.reload()
  }

  expect_left(tab, "11,611", 42)
  tab.click("From Japanese")
  expect_left(tab, "7,395", 54)
  press(tab, ["From English", "German", "Put Safety back", "Clear selection"])
  tab.reload()
  expect_left(tab, "12,425", 49)
}

test "a manual keeps its bar and its pick until it's finished in every language on the page" {
  tab = open_tab("/")
  press(tab, ["From English", "Safety", "German", "French", "Spanish", "Mark Safety translated"])
  expect tab.texts(css(".pick")) == ["Safety", "German", "French", "Spanish"]
  press(tab, ["Italian", "Mark Safety translated"])
  expect not tab.is_visible("Remove Safety") and tab.count(css("#manuals .finished")) == 1

  // Its English is still to do.
  press(tab, ["Clear selection", "From Japanese", "Safety"])
  expect exported.rows_from(tab).all(row => row.language == "English")
  tab.click("From English")
  expect tab.count(css(".pick")) == 0
}

test "the page says which languages a press covers" {
  tab = open_tab("/")
  for (pick, covered) in [
    ("Safety", "every language"),
    ("Italian", "Italian"),
    ("100%", "Italian"),
    ("German", "German and Italian"),
    ("English", "English, German and Italian"),
    ("From English", "German and Italian"),
  ] {
    tab.click(pick)
    expect tab.texts(css("#coverage b")) == [covered]
    expect tab.attribute("Mark Safety translated", "title") == "Into {covered}"
  }
}

test "each manual's finished languages are named, whatever is picked" {
  tab = open_tab("/")
  press(tab, ["Mark Vision kit translated", "English", "Spanish", "Mark Safety translated"])
  for label in ["Clear selection", "From English", "French"] {
    tab.click(label)
    expect tab.texts(css(".marks"))
      == ["Safety: English and Spanish", "Vision kit: English, German, French, Spanish and Italian"]
  }

  expect tab.is_disabled("Put Safety back") and not tab.is_disabled("Put Vision kit back")
  press(tab, ["French", "Put Safety back", "Put Vision kit back"])
  expect not tab.is_visible("Translated so far")
}

test "a language that's all finished isn't passed off as the whole release" {
  tab = open_tab("/")
  tab.click("German")
  mark_every_manual(tab)
  expect tab.texts(css(".advice")) == ["Every manual is translated into German."]
}
