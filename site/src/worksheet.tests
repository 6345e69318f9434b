import ./demo
import ./named
import ./model
import ./rates { Rates }
import ./release { Release, Sentence, Translation }
import ./sample { Scene, backlog_of, small_release }
import ./selection { Selection }

test "each line is a row, with its match, its review and its charge" {
  lines = estimate.lines(backlog_of(small_release()), Selection { picked: [:review] }, Rates {})
  expect as_csv(lines).replace("\"", "").lines()[1..] == [
    "SAF-03,German,Tighten to 30 N·m,Similar,94,Tighten to 20 N·m,20 N·m → 30 N·m,17,9",
    "SAF-03,French,Tighten to 30 N·m,New,,,20 N·m → 30 N·m,17,17",
  ]
}

test "a review gives the match's numbers as well as the last release's" {
  next = Release(
    manuals: demo.manuals,
    languages: [named.german],
    sentences: [
      Sentence {
        manual: named.safety,
        id: named.id(:safety, 1),
        text: "Fit 4 bolts.",
        previous: "Fit 6 bolts.",
      },
    ],
    past: [Translation { language: named.german, source: "Fit 8 bolts.", target: "" }],
  )

  sheet = as_csv(estimate.lines(backlog_of(next), Selection {}, Rates {}))
  expect csv.decode<Exported>(sheet, ',').map(it => it.numbers) == ["6 → 4; match: 8 → 4"]
}

data Exported {
  source: Text,
  class: Text,
  closest: Text,
  numbers: Text,
  characters: Int,
  work: Int,
}

Exported is csv.Csv {
  source as "Source",
  class as "Class",
  closest as "Closest match",
  numbers as "Numbers to review",
  characters as "Characters",
  work as "Work"
}

test "any estimate reads back with the plain model's reviews and charges" (scene: Scene) {
  exported = csv.decode<Exported>(as_csv(scene.lines()), ',')
  expect exported.map(
    it => (it.source, it.class.lower_ascii(), it.numbers != "", it.characters, it.work)
  )
    == scene.expected()
      .map(it => (it.sentence.text, it.class, it.needs_review, it.characters(), it.work))
}

fn written(text: Str) -> Text {
  found = model.numbers_in(text)
  if found.is_empty() { "none" } else { found.join(", ") }
}

test "any review gives all the earlier numbers, and says whose they were" (scene: Scene) {
  expected = scene.expected()
  for at, row in csv.decode<Exported>(as_csv(scene.lines()), ',') {
    now = written(row.source)
    last = written(expected[at].sentence.previous else row.source)
    matched = if row.closest.is_empty() { now } else { written(row.closest) }
    told = csv.unescape_formula(row.numbers).split_text("; ").list().filter(it => it != "")
    expect told.has("{last} → {now}") == (last != now)
    expect told.has("match: {matched} → {now}") == (matched != now and matched != last)
    expect told.size == Set.of([now, last, matched]).size - 1
  }
}
