import test_tabs { css, open_tab }
import ./named
import ./fake_fonts { FakeFonts }
import ./fake_vault { FakeVault }
import ./fonts { Fonts }
import ./model { first_entries }
import ./vault { Vault }

with test_tabs, Fonts = FakeFonts {}, Vault = FakeVault {}

test "the headline, the legend and the funnel agree with the plain model" {
  tab = open_tab("/")
  entries = model.charged(first_entries)
  (all_work, whole) = (entries.sum(it => it.work), entries.sum(it => it.characters()))
  expect tab.texts(css(".total strong")) == [all_work.with_commas()]
  expect tab.has_text(
    css(".context"),
    "That's {(100 * all_work + whole / 2) / whole}% of the {whole.with_commas()} that",
  )

  for class in Class.all {
    own = entries.filter(it => it.class == class.name)
    (work, characters) = (own.sum(it => it.work), own.sum(it => it.characters()))
    expect tab.texts(css(".legend .is-{class.name} dd"))
      == ["{characters.with_commas()} → {work.with_commas()}", "{own.size} sentences"]
    for (bar, size) in [("text", characters), ("work", work)] {
      width = tab.attribute(css(".funnel .is-{class.name} .{bar}"), "width")?.to_float()
        else panic("it has a width")
      expect (width * F64(whole) / 100.0).round() == F64(size)
    }
  }
}

test "each of the funnel's bars starts where the last one ends" {
  tab = open_tab("/")
  for bar in ["text", "work"] {
    boxes = Class.all.map(class => tab.bounding_box(css(".funnel .is-{class.name} .{bar}")))
    for at in 1..boxes.size {
      expect (boxes[at - 1].x + boxes[at - 1].width - boxes[at].x).abs() < 0.5
    }
  }
}

test "the review count has sentences of every class" {
  tab = open_tab("/")
  tab.click("Mark Safety translated")
  reviews = model.charged(model.matched(model.first_release, finished: model.everywhere([
    named.safety,
  ]))).filter(it => it.needs_review)
  expect Class.all.all(class => reviews.any(it => it.class == class.name))
  expect tab.is_visible("{reviews.size} to review for changed numbers")
}
