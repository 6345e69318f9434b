import ./rates { Rates }
import ./release { Release, Sentence, Translation }
import ./sample { Scene, backlog_of }
import ./selection { Selection }

test "a row's language, changes and numbers all come from its first close match" {
  next = Release(
    languages: [:german, :french, :spanish],
    sentences: [Sentence { manual: :safety, number: 1, text: "Fit 4 bolts." }],
    past: [
      Translation { language: :german, source: "Fit 4 bolts.", target: "" },
      Translation { language: :french, source: "Fit 6 bolts.", target: "" },
      Translation { language: :spanish, source: "Fit 8 bolts.", target: "" },
    ],
  )

  lines = estimate.lines(backlog_of(next), Selection {}, Rates {})
  expect rows_for(by_sentence(lines)) == [
    Row {
      id: "SAF-01",
      text: "Fit 4 bolts.",
      work: 12,
      language: :french,
      earlier: "Fit 6 bolts.",
      number_change: "match: 6 → 4",
    },
  ]
}

test "each selected sentence has one row, with the work in all its languages" (scene: Scene) {
  expected = scene.expected()
  listed = rows_for(by_sentence(scene.lines()))
  expect listed.size == Set.of(expected.map(it => it.sentence)).size
  for entry in expected {
    work = expected.filter(it => it.sentence == entry.sentence).sum(it => it.work)
    expect listed.filter(it => it.id == entry.sentence.id()).map(it => (it.text, it.work))
      == [(entry.sentence.text, work)]
  }
}
