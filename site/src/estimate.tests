import ./demo { DemoManual }
import ./named
import ./release { Release, Sentence, Translation }
import ./sample { Pick, Scene, backlog_of, small_release }
import ./selection { Facet }

fn charges(picked: List<Facet>, prices: Rates = Rates {}) -> List<(Class, Int)> {
  lines(backlog_of(small_release()), Selection { picked }, prices)
    .map(it => (it.class, Int(it.work)))
}

test "each class is charged at its rate, and a review at no less than its own" {
  expect charges([:language(named.german)]) == [
    (:unchanged, 0), (:new, 20), (:similar, 9), (:repeated, 2), (:repeated, 2), (:similar, 6),
    (:new, 20),
  ]
}

test "a repeat pays in full when its first copy isn't selected, once in each language" {
  expect charges([:manual(named.operation), :band(:no_match)])
    == [(:new, 20), (:new, 20), (:repeated, 2), (:repeated, 2)]
}

test "two picks of one kind select both" {
  expect charges([:manual(named.safety), :language(named.french), :manual(named.vision)])
    == [(:unchanged, 0), (:new, 20), (:new, 17), (:new, 20)]
}

test "a review doesn't lower a higher rate" {
  expect charges([:review], prices: Rates { review: 0 }) == [(:similar, 7), (:new, 17)]
}

test "a repeated close match costs no more than its first copy" {
  expect Rates { repeated: 90 }.for_band(:high, true) == 20
  expect Rates {}.for_band(:high, true) == 10
}

// There are few of these, so that generated releases are full of repeats and close matches.
table Wording | text: Str {
  four        | "Fit 4 bolts."
  six         | "Fit 6 bolts."
  stop        | "止"
}

test "a new sentence is charged in full once per language, in any selection and at any rates" (
  written: List<(DemoManual, Wording)>,
  translated: Wording?,
  picks: List<Pick>,
  prices: Rates,
) {
  next = Release(
    manuals: demo.manuals,
    languages: [named.german, named.french],
    sentences: List.filled_by(written.size, at => Sentence {
      manual: written[at].0.manual(),
      id: named.id(written[at].0, at + 1),
      text: written[at].1.text,
    }),
    past: if translated is some(it) {
      [Translation { language: named.german, source: it.text, target: "" }]
    } else {
      []
    },
  )

  found = lines(backlog_of(next), Selection { picked: picks.map(it => it.facet()) }, prices)
  for line in found {
    copies = found.filter(it => it.segment.is_copy_of(line.segment))
    in_full = copies.count(it => it.work == it.segment.sentence.text.char_count())
    expect in_full == Int(line.segment.closest is none)
  }
}

test "any small release is classed, flagged and charged as the plain model does it" (scene: Scene) {
  expect scene.lines().map(
    it => (
      it.segment.sentence,
      it.segment.language,
      "{it.class.name}",
      it.segment.needs_review,
      Int(it.work),
    )
  ) == scene.expected().map(it => (it.sentence, it.language, it.class, it.needs_review, it.work))
}
