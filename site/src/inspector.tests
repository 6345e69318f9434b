import test_tabs { BrowserTab, css, open_tab, role }
import ./named
import ./fake_fonts { FakeFonts }
import ./fake_vault { FakeVault }
import ./fonts { Fonts }
import ./model { first_entries }
import ./vault { Vault }

with test_tabs, Fonts = FakeFonts {}, Vault = FakeVault {}

fn inspect(tab: BrowserTab, id: Str, language: Str) {
  tab.type("Find a sentence", id)
  tab.click("{id} {language}")
}

test "a tile opens the edits, the review, the past translation and the charge" {
  tab = open_tab("/")
  tab.click("From English")
  inspect(tab, "SAF-07", "German")
  expect tab.has_text(css(".verdict"), "Similar. It's a 98% match")
  expect tab.is_visible("1 edit from the closest match (above) to this release (below)")
  expect tab.texts(css(".edited span")) == ["3", "2"] and tab.count(css(".pair")) == 51
  expect tab.is_visible("Its numbers changed: more than 3.5 kg → more than 2.5 kg.")
  expect tab.texts(css(".translation"))
    == ["Belasten Sie den Werkzeugwechsler mit höchstens 3,5 kg."]
  expect tab.texts(css(".charge")) == ["51 characters at 50% → 26"]

  tab.click(role(:tab, "French"))
  expect tab.has_text(css(".verdict"), "New. Nothing that's been translated into French")
  expect tab.is_visible("1 edit from the last release (above) to this release (below)")
  expect tab.is_visible("Its numbers changed: more than 3.5 kg → more than 2.5 kg.")
    and tab.count(css(".translation")) == 0
  expect tab.texts(css(".charge")) == ["51 characters in full → 51"]

  tab.press("escape")
  inspect(tab, "SAF-02", "Spanish")
  expect tab.has_text(
    css(".verdict"),
    "91% match for a sentence that's been translated into Spanish",
  )
  expect tab.texts(css(".translation")) == ["No anule nunca el escáner láser en modo automático."]
}

test "a repeat names its first copy, is new without it, and is unchanged once that's translated" {
  german = first_entries.filter(it => it.language == named.german and it.score < 75)
  (first, later) = german.filter_map(entry => {
    original = try german.first_where(it => it.sentence.text == entry.sentence.text)
    if original.sentence.manual == entry.sentence.manual {
      none
    } else {
      some((original.sentence, entry.sentence))
    }
  })[0]

  tab = open_tab("/")
  inspect(tab, later.name(), "German")
  expect tab.has_text(css(".verdict"), "Repeated. It's the same as {first.name()},")
  tab.click("Close")
  tab.click("{later.manual}")
  inspect(tab, later.name(), "German")
  size = later.text.char_count()
  expect tab.texts(css(".charge")) == ["{size} characters in full → {size}"]

  tab.click("Close")
  tab.click("Mark {first.manual} translated")
  inspect(tab, later.name(), "German")
  expect tab.has_text(css(".verdict"), "Unchanged.")
  expect tab.is_visible("It's in a manual that you marked as translated.")
}

test "a sentence's own past is shown when it's matched with another" {
  tab = open_tab("/")
  tab.click("From English")
  inspect(tab, "SAF-01", "German")
  expect tab.count(css(".previous")) == 0
  tab.click(role(:tab, "Italian"))
  expect tab.is_visible("Its numbers changed: 1.5 m → 1.8 m.")
  expect tab.texts(css(".previous")) == ["Mount the light curtain 1.5 m away from the arm."]
}

test "a sentence that another tab takes away doesn't open again by itself" {
  (tab, other) = (open_tab("/"), open_tab("/"))
  tab.click(css("tbody tr:first-child .changed-text"))
  expect tab.is_visible("Safety manual, sentence 1")
  other.click("Mark Safety translated")
  other.click("Put Safety back")
  expect not tab.is_visible("Safety manual, sentence 1")
}

test "a review shows on the tile and in the inspector, whatever the class" {
  class = each("unchanged", "repeated", "similar", "new")
  entry = model.charged(model.matched(model.first_release, finished: model.everywhere([
    named.safety,
  ]))).first_where(it => it.needs_review and it.class == class)
    else panic("each class has a review")
  tile = "{entry.sentence.name()} {entry.language}"

  tab = open_tab("/")
  tab.click("Mark Safety translated")
  tab.type("Find a sentence", entry.sentence.name())
  expect tab.has_text(tile, "#")
  expect (tab.attribute(tile, "aria-description") else "").ends_with(", to review")
  tab.click(tile)
  expect tab.has_text(css(".review"), "It goes to review, however close the match.")
}

// SAF-09 said 45 °C in the last release too. Its match is another sentence, which says 35.
test "a match's other numbers aren't passed off as a change to the sentence" {
  tab = open_tab("/")
  inspect(tab, "SAF-09", "German")
  expect tab.has_text(css(".previous"), "45℃")
  expect tab.texts(css(".review b")) == ["Its match has other numbers: 35 ℃ 以下 → 45 ℃ 以下."]
  expect tab.texts(css(".numbers")) == ["match: 35 ℃ 以下 → 45 ℃ 以下"]
}

test "a sentence that differs from both its past and its match shows both" {
  tab = open_tab("/")
  tab.click("Invent another")
  inspect(tab, "MNT-32", "German")
  expect tab.texts(css(".review b"))
    == ["Its numbers changed: 20 分 → 15 分.", "Its match has other numbers: 10 分 → 15 分."]
}
