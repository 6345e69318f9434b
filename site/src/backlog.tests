import ./demo
import ./named
import ./model
import ./estimate { Line }
import ./rates { Rates }
import ./release { Translation }
import ./sample { backlog_of, small_release }
import ./selection { Selection }

test "each band begins where its label says" {
  (score, band) = each(
    (100, Band.exact),
    (99, Band.high),
    (95, Band.high),
    (94, Band.medium),
    (85, Band.medium),
    (84, Band.low),
    (75, Band.low),
  )
  expect band_of(Match { source: "", score }) == band
}

test "each sentence is matched in each language" {
  segments = backlog_of(small_release()).segments
  expect segments.filter(it => it.language == named.german).map(it => it.band())
    == [:exact, :no_match, :medium, :no_match, :no_match, :medium, :no_match]
  expect segments.filter(it => it.language == named.french).map(it => it.band())
    == [:exact, :no_match, :no_match, :no_match, :no_match, :medium, :no_match]
}

test "changed numbers go to review even in a language that has no match" {
  segments = backlog_of(small_release()).segments
  expect segments.filter(it => it.needs_review).map(it => it.name())
    == ["SAF-03 German", "SAF-03 French"]
}

test "changed numbers go to review even with a perfect match" {
  sentence = Sentence {
    manual: named.safety,
    id: named.id(:safety, 1),
    text: "最大12kg",
    previous: "最大10kg",
  }

  segment = Segment(sentence, named.german, Match { source: "最大12kg", score: 100 })
  expect segment.needs_review and segment.characters == 6
}

test "a number that's spelled out, or whose sign stands apart, goes to review too" {
  missed = [
    ("Fit four bolts.", "Fit five bolts."),
    ("Store at - 5 °C.", "Store at + 5 °C."),
    ("マイナス5℃で保管", "5℃で保管"),
    ("ねじをふたつ外す", "ねじをみっつ外す"),
  ].filter(((previous, text)) => {
    not Segment(
      Sentence { manual: named.safety, id: named.id(:safety, 1), text, previous },
      named.german,
      none,
    ).needs_review
  })

  expect missed == []
}

test "an added sentence goes to review if its match has other numbers" {
  sentence = Sentence { manual: named.safety, id: named.id(:safety, 1), text: "Wait 5 minutes." }
  expect Segment(sentence, named.german, Match {
    source: "Wait 3 minutes.",
    score: 93,
  }).needs_review

  expect not Segment(sentence, named.german, Match {
    source: "Wait 5 minutes!",
    score: 93,
  }).needs_review
}

test "a finished manual leaves the backlog, and the others match against it" {
  german = backlog_of(small_release(), finished: model.everywhere([named.safety])).segments
    .filter(it => it.language == named.german)
  expect german.map(it => it.band()) == [:exact, :exact, :medium, :high]
}

// Charges `text` at the usual rates, with `past` as the only translation.
fn line_for(text: Text, past: Text? = none, previous: Text? = none) -> Line {
  next = Release(
    manuals: demo.manuals,
    languages: [named.german],
    sentences: [Sentence { manual: named.safety, id: named.id(:safety, 1), text, previous }],
    past: if past is some(source) {
      [Translation { language: named.german, source, target: "" }]
    } else {
      []
    },
  )

  estimate.lines(backlog_of(next), Selection {}, Rates {})[0]
}

test "another unit or bound than the match's goes to review" {
  (past, text, score, work, note) = each(
    ("Keep a gap of 5 mm.", "Keep a gap of 5 cm.", 94, 10, "match: 5 mm → 5 cm"),
    ("Keep the load <5 kg.", "Keep the load >5 kg.", 95, 10, "match: < 5 kg → > 5 kg"),
    (
      "荷重は5kg以下にしてください。",
      "荷重は5kg以上にしてください。",
      93,
      8,
      "match: 5 kg 以下 → 5 kg 以上",
    ),
  )
  line = line_for(text, past: past)
  expect line.segment.needs_review and line.segment.number_change() == note
  expect line.segment.closest?.score == score and line.work == work
}

test "another unit or bound than the last release's goes to review" {
  (previous, text, note) = each(
    ("Wait five seconds.", "Wait five minutes.", "five seconds → five minutes"),
    ("Keep at least 5 mm clear.", "Keep 5 mm clear.", "at least 5 mm → 5 mm"),
  )
  line = line_for(text, previous: previous)
  expect line.segment.needs_review and line.segment.number_change() == note and line.class == :new
}

test "other words, and another spelling of a unit, bring no review" {
  (was, text) = each(
    ("ボルト4本を締める。", "※ボルト4本を締める。"),
    ("Fit 4 more.", "Fit 4 again."),
    ("Tighten to 25 N·m.", "Tighten to 25Nm."),
    ("以下の手順を3回行う。", "以上の手順を3回行う。"),
  )
  expect not line_for(text, past: was, previous: was).segment.needs_review
}
