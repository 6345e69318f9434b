import ./cases
import ./demo
import ./exported { rows_in }
import ./invent { Source }
import ./loading { read_release }
import ./named
import ./model
import ./rates { Rates }
import ./release { Sentence, Translation }
import ./sample { Scene, backlog_of, small_release }
import ./selection { Selection }

test "each line is a row, with its match, its review and its charge" {
  lines = estimate.lines(backlog_of(small_release()), Selection { picked: [:review] }, Rates {})
  expect rows_in(as_csv(lines)).map(it => it.line()) == [
    "SAF-03,German,Tighten to 30 N·m,Similar,94,Tighten to 20 N·m,20 N·m → 30 N·m,17,9,Safety",
    "SAF-03,French,Tighten to 30 N·m,New,,,20 N·m → 30 N·m,17,17,Safety",
  ]
}

test "a review gives the match's numbers as well as the last release's" {
  next = Release(
    manuals: demo.manuals,
    languages: [named.german],
    sentences: [
      Sentence {
        manual: named.safety,
        id: named.id(:safety, 1),
        text: "Fit 4 bolts.",
        previous: "Fit 6 bolts.",
      },
    ],
    past: [Translation { language: named.german, source: "Fit 8 bolts.", target: "" }],
  )

  sheet = as_csv(estimate.lines(backlog_of(next), Selection {}, Rates {}))
  expect rows_in(sheet).map(it => it.numbers) == ["6 → 4; match: 8 → 4"]
}

test "any estimate reads back with the plain model's reviews and charges" (scene: Scene) {
  expect rows_in(as_csv(scene.lines()))
      .map(it => (it.source, it.class.lower_ascii(), it.numbers != "", it.characters, it.work))
    == scene.expected()
      .map(it => (it.sentence.text, it.class, it.needs_review, it.characters(), it.work))
}

fn written(text: Str) -> Text {
  found = model.numbers_in(text)
  if found.is_empty() { "none" } else { found.join(", ") }
}

test "any review gives all the earlier numbers, and says whose they were" (scene: Scene) {
  expected = scene.expected()
  for at, row in rows_in(as_csv(scene.lines())) {
    now = written(row.source)
    last = written(expected[at].sentence.previous else row.source)
    matched = if row.closest.is_empty() { now } else { written(row.closest) }
    told = csv.unescape_formula(row.numbers).split_text("; ").list().filter(it => it != "")
    expect told.has("{last} → {now}") == (last != now)
    expect told.has("match: {matched} → {now}") == (matched != now and matched != last)
    expect told.size == Set.of([now, last, matched]).size - 1
  }
}

fn export_of(next: Release) -> Text {
  as_csv(estimate.lines(backlog_of(next), Selection {}, Rates {}))
}

test "a loaded sentence is exported with its Id first, and its manual last" {
  rows = rows_in(export_of(read_release(cases.next_csv, cases.last_csv)))
  expect rows.map(it => it.manual) == List<Text>.filled(6, "Arm") + List<Text>.filled(6, "Gripper")
  expect [0, 2, 6, 8, 9].map(at => rows[at].line()) == [
    "1,German,Tighten the bolts to 30 Nm.,Similar,92,Tighten the bolts to 25 Nm.,25 N·m → 30 N·m,27,14,Arm",
    "2,German,Wipe the lens with a dry cloth.,New,,,,31,31,Arm",
    "1,German,Wipe the lens with a dry cloth.,Repeated,,,,31,4,Gripper",
    "2,German,Keep a gap of 5 mm.,Unchanged,100,Keep a gap of 5 mm.,8 mm → 5 mm,19,10,Gripper",
    "2,Polish,Keep a gap of 5 mm.,New,,,8 mm → 5 mm,19,19,Gripper",
  ]
}

test "nothing that was loaded can run as a formula in the export" {
  loaded = read_release("Manual,Id,Source\n=A1,@B1,+C1()", "Manual,Id,Source,-D1()")
  row = rows_in(export_of(loaded))[0]
  expect (row.id, row.language, row.source, row.manual) == ("'@B1", "'-D1()", "'+C1()", "'=A1")
}

test "the sample files load to the invented release's own estimate and translations" {
  invented = invent.next_release(each(1..=4), each(Source.japanese, Source.english))
  (next, last) = sample_files(invented)
  loaded = read_release(next, last)
  expect [next, last, export_of(loaded)].all(it => it.starts_with("\u{feff}"))
  expect export_of(loaded) == export_of(invented)
  expect Set.of(loaded.past) == Set.of(invented.past)
}
