import ./demo
import ./named
import ./rates { Rates }
import ./release { Release, Sentence, Translation }
import ./sample { Scene, backlog_of }
import ./selection { Selection }

test "with no corrected number, a row's language, changes and numbers come from its first close match" {
  next = Release(
    manuals: demo.manuals,
    languages: [named.german, named.french, named.spanish],
    sentences: [Sentence { manual: named.safety, id: named.id(:safety, 1), text: "Fit 4 bolts." }],
    past: [
      Translation { language: named.german, source: "Fit 4 bolts.", target: "" },
      Translation { language: named.french, source: "Fit 6 bolts.", target: "" },
      Translation { language: named.spanish, source: "Fit 8 bolts.", target: "" },
    ],
  )

  lines = estimate.lines(backlog_of(next), Selection {}, Rates {})
  expect rows_for(by_sentence(lines)) == [
    Row {
      id: "6 SAF-01",
      name: "SAF-01",
      text: "Fit 4 bolts.",
      work: 12,
      language: named.french,
      earlier: "Fit 6 bolts.",
      number_change: "match: 6 → 4",
    },
  ]
}

test "each selected sentence has one row, with the work in all its languages" (scene: Scene) {
  expected = scene.expected()
  listed = rows_for(by_sentence(scene.lines()))
  expect listed.size == Set.of(expected.map(it => it.sentence)).size
  for entry in expected {
    work = expected.filter(it => it.sentence == entry.sentence).sum(it => it.work)
    expect listed.filter(it => it.name == entry.sentence.name()).map(it => (it.text, it.work))
      == [(entry.sentence.text, work)]
  }
}
