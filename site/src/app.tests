import test_tabs { css, open_tab }
import ./exported
import ./named
import ./fake_fonts { FakeFonts }
import ./fake_vault { FakeVault }
import ./model
import ./progress { Mark }
import ./rates { Rates }
import ./steps { press }

with test_tabs, Fonts = FakeFonts {}, Vault = FakeVault {}

test "another release and another source language are each sized afresh" {
  tab = open_tab("/")
  tab.click("Invent another")
  expect tab.texts(css(".total strong"))
    == [model.work(model.matched(invent.next_release(2, :japanese))).with_commas()]
  tab.click("From English")
  expect tab.texts(css(".total strong"))
    == [model.work(model.matched(invent.next_release(2, :english))).with_commas()]
}

test "a stray click on Invent another loses no progress" {
  tab = open_tab("/")
  press(tab, ["Mark Safety translated", "Invent another"])
  tab.press("escape")
  expect tab.is_visible("Put Safety back") and tab.has_text(css("hgroup"), "invented release 1")
}

test "no one press loses a mark, but for the button that puts it back" {
  set_time_limit(240s)
  tab = open_tab("/")
  tab.click("Mark Safety translated")
  tab.focus("From Japanese")
  for _ in 0..200 {
    tab.press("tab")
    if tab.is_focused("Put Safety back") { return }
    for key in ["space", "escape"] { tab.press(key) }
    expect tab.is_visible("Put Safety back")
  }

  panic("Tab never came to the page's last button")
}

test "agreeing to discard one release doesn't discard the next" {
  (tab, other) = (open_tab("/"), open_tab("/"))
  press(tab, ["Mark Safety translated", "Invent another"])
  press(other, ["Invent another", "Discard", "Mark Operation translated"])
  tab.click("Discard")
  expect tab.is_visible("Put Operation back") and tab.has_text(css("hgroup"), "invented release 2")
}

test "Invent another asks first, even if the only mark is in a language that isn't on the page" {
  tab = open_tab("/")
  press(tab, ["English", "Mark Safety translated", "From English", "Invent another"])
  expect tab.is_visible("Discard release 1?")
}

test "two tabs mark one manual in their own languages, and neither loses the other's" {
  (first, second) = (open_tab("/"), open_tab("/"))
  first.click("German")
  second.click("French")
  for tab in [first, second] { tab.click("Mark Safety translated") }
  press(first, ["Put Safety back", "Clear selection"])
  left = model.matched(model.first_release, finished: [
    Mark { manual: named.safety, language: named.french },
  ])
  expect first.texts(css(".total strong")) == [model.work(left).with_commas()]
}

test "the first version's release, source and rates still open" {
  tab = open_tab("/")
  tab.store(:local, "translation-work", `{"seed":2,"source":"english","prices":{"high":5}}`)
  tab.reload()
  entries = model.matched(invent.next_release(2, :english))
  expect tab.texts(css(".total strong"))
    == [model.charged(entries, prices: Rates { high: 5 }).sum(it => it.work).with_commas()]
}

test "the second version's marks still open" {
  tab = open_tab("/")
  marks = `[{"manual":"vision","language":"german"},{"manual":"safety","language":"english"}]`
  tab.store(:local, "translation-work", "\{\"stet_version\":2,\"finished\":{marks}}")
  tab.reload()
  expect tab.texts(css(".marks")) == ["Safety: English", "Vision kit: German"]
}

test "two tabs share their progress, and keep their own selections" {
  (first, second) = (open_tab("/"), open_tab("/"))
  press(first, ["Safety", "German"])
  second.click("Mark Safety translated")
  first.click("Mark Operation translated")
  expect first.texts(css(".pick")) == ["German"]
  finished =
    model.everywhere([named.safety]) + [Mark { manual: named.operation, language: named.german }]
  left = model.work(model.matched(model.first_release, finished: finished))
  expect second.texts(css(".total strong")) == [left.with_commas()]
  first.reload()
  expect first.texts(css(".total strong")) == [left.with_commas()]
}

test "a saved rate that would charge repeats in full is ignored" {
  tab = open_tab("/")
  tab.store(:local, "translation-work", `{"prices":{"repeated":99}}`)
  expect tab.texts(css(".total strong")) != [model.work(model.first_entries).with_commas()]
  tab.store(:local, "translation-work", `{"prices":{"repeated":100}}`)
  tab.reload()
  expect tab.texts(css(".total strong")) == [model.work(model.first_entries).with_commas()]
}

test "there's another release after the largest that can be saved" {
  tab = open_tab("/")
  tab.store(:local, "translation-work", `{"seed":9223372036854775807}`)
  tab.click("Invent another")
  expect tab.texts(css(".total strong")) == [model.work(model.first_entries).with_commas()]
}

test "the export has the selection, and adds up to its work" {
  tab = open_tab("/")
  tab.click("French")
  rows = exported.rows_from(tab)
  expect rows.all(it => it.language == "French")
  expect rows.sum(it => it.work)
    == model.work(model.first_entries.filter(it => it.language == named.french))
}

test "the page fits a phone and a tablet" {
  tab = open_tab("/")
  tab.resize(each(360, 768), 800)
  expect not tab.overflows_horizontally(css("html"))
}

test "no run of clicks, keys and reloads breaks the page" {
  set_time_limit(120s)
  open_tab("/").run_random_steps(120)
}
