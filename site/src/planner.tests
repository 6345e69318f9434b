import test_tabs { BrowserTab, css, open_tab }
import ./fake_fonts { FakeFonts }
import ./fonts { Fonts }
import ./model { first_entries, first_release }

with test_tabs, Fonts = FakeFonts {}

// The plain model's savings in one language, with the largest first.
fn expected_in(language: release.Language) -> List<Saving> {
  Manual.all
    .map(first => {
      before = model.charged(
        first_entries.filter(it => it.language == language and it.sentence.manual != first)
      )
      after = model.charged(
        model.matched(first_release, finished: [first]).filter(it => it.language == language)
      )
      var by_manual = List.filled(Manual.all.size, 0)
      for at, entry in before {
        by_manual[Int(entry.sentence.manual)] += entry.work - after[at].work
      }

      Saving { first, before: before.sum(it => it.work), saved: by_manual.sum(), by_manual }
    })
    .sorted_by(it => -it.saved)
}

test "the ranking, each part and the advice agree with the plain model" {
  tab = open_tab("/")
  tab.click("Spanish")
  tab.click("Safety")
  expected = expected_in(:spanish)
  expect tab.texts(css("#planner .first")) == expected.map(it => "{it.first.label}")
  expect tab.texts(css("#planner .picked")) == ["Safety"]
  expect tab.texts(css(".saved b")) == expected.map(it => it.saved.with_commas())
  expect tab.texts(css(".part")) == expected.flat_map(
    saving => Manual.all
      .filter(it => it != saving.first)
      .map(it => saving.by_manual[Int(it)].with_commas())
  )

  best = expected[0]
  expect tab.is_visible(
    "Doing {best.first.label} first saves {best.saved.with_commas()} on the others"
  )
  fall = "from {best.before.with_commas()} to {(best.before - best.saved).with_commas()}"
  expect tab.texts(css(".advice"))
    == ["Start with {best.first.label}. The others then fall {fall} characters."]
}

test "marking the best manual leaves the work that was promised, and putting it back undoes that" {
  tab = open_tab("/")
  (best, advice) = (tab.texts(css("#planner .first"))[0], tab.texts(css(".advice"))[0])
  tab.click(best)
  tab.click("Mark {best} translated")
  expect tab.count(css(".pick")) == 0 and tab.has_text(css("#manuals .finished"), best)
  expect advice.ends_with(" to {tab.texts(css(".total strong"))[0]} characters.")
  tab.click("Put {best} back")
  expect tab.texts(css(".total strong")) == [model.work(first_entries).with_commas()]
}

test "a double click marks one manual" {
  tab = open_tab("/")
  tab.double_click("Mark Operation translated")
  expect tab.count(css("#manuals .finished")) == 1
}

test "nothing is left once every manual is translated, until there's another release" {
  tab = open_tab("/")
  for manual in Manual.all { tab.click("Mark {manual.label} translated") }
  expect tab.texts(css(".total strong")) == ["0"] and tab.is_visible("Every manual is translated.")
  for label in ["Invent another", "Discard"] { tab.click(label) }
  expect tab.count(css("#planner .first")) == 6
}

test "each gauge is as long as its saving" {
  tab = open_tab("/")
  saved = tab.texts(css(".saved b")).filter_map(it => it.replace(",", "").to_float())
  widths =
    List.filled_by(6, at => tab.bounding_box(css("#planner tr:nth-child({at + 1}) .gauge i")).width)
  for at, width in widths {
    expect (width - widths[0] * saved[at] / saved[0]).abs() < 0.5
  }
}

test "the savings follow the rates" {
  tab = open_tab("/")
  tab.click("Rates")
  tab.type("Unchanged", "8")
  tab.click("Done")
  (best, advice) = (tab.texts(css("#planner .first"))[0], tab.texts(css(".advice"))[0])
  tab.click("Mark {best} translated")
  expect advice.ends_with(" to {tab.texts(css(".total strong"))[0]} characters.")
}

test "a mark counts in every language, even with one picked" {
  tab = open_tab("/")
  for label in ["German", "Mark Safety translated", "Clear selection"] { tab.click(label) }
  expect tab.texts(css(".total strong"))
    == [model.work(model.matched(first_release, finished: [:safety])).with_commas()]
}

fn press(tab: BrowserTab, labels: [Str]) {
  for label in labels { tab.click(label) }
}

fn expect_left(tab: BrowserTab, work: Str, reviews: Int) {
  expect tab.texts(css(".total strong, .reviews"))
    == [work, "{reviews} to review for changed numbers"]
}

test "finishing the German leaves the French as it was" {
  tab = open_tab("/")
  press(tab, ["From English", "German", "Mark Safety translated"])
  expect_left(tab, "2,583", 11)
  expect tab.texts(css("#planner .first"))
    == ["Vision kit", "Operation", "Installation", "Troubleshooting", "Maintenance"]
  expect tab.texts(css(".saved b")) == ["861", "705", "372", "292", "111"]
  press(tab, ["German", "French"])
  expect_left(tab, "3,518", 17)
}

// Each row has a sentence's language, class, match, review and charge.
fn exported_rows(tab: BrowserTab) -> List<Text> {
  tab.click("Export")
  sheet = tab.downloads().last() else panic("it was just exported")
  sheet.text().replace("\"", "").lines()[1..].map(row => "{row}")
}

test "no mark in one language, made or taken back, changes a row of another" {
  set_time_limit(120s)
  tab = open_tab("/")
  for at, language in first_release.languages {
    manual = Manual.all[at].label
    for button in ["Mark {manual} translated", "Put {manual} back", "Mark Vision kit translated"] {
      before = exported_rows(tab)
      press(tab, [language.label, button, "Clear selection"])
      after = exported_rows(tab)
      changed = before.filter(it => not after.has(it)) + after.filter(it => not before.has(it))
      expect Set.of(changed.map(row => "{row.split(',').list()[1]}"))
        == Set.of(["{language.label}"])
    }
  }
}
