import ./cases { copies, last_csv, next_csv, nothing_in_german }
import ./drawn { Row }
import ./estimate { Line }
import ./model
import ./rates { Rates }
import ./refusal { Fault }
import ./sample { backlog_of }
import ./selection { Selection }

fn lines_for(next: Str, last: Str) -> List<Line> {
  estimate.lines(backlog_of(read_release(next, last)), Selection {}, Rates {})
}

fn refusal_of(next: Str, last: Str) -> Refusal? {
  _ = read_release(next, last) catch refused { return refused }
  none
}

test "each manual is read through in turn, and a sentence's past goes by its Manual and Id" {
  loaded = read_release(next_csv, last_csv)
  expect loaded.manuals == [Manual("Arm"), Manual("Gripper")]
  expect loaded.languages == [Language("German"), Language("Polish")]
  expect loaded.sentences.map(it => (it.name(), it.previous else "none")) == [
    ("Arm 1", "Tighten the bolts to 25 Nm."),
    ("Arm 2", "none"),
    ("Arm 3", "Stop the arm, then open the door."),
    ("Gripper 1", "none"),
    ("Gripper 2", "Keep a gap of 8 mm."),
    ("Gripper 3", "none"),
  ]
  expect loaded.past.map(it => "{it.language}: {it.target}") == [
    "German: Die Schrauben mit 25 Nm anziehen.",
    "German: Den Arm anhalten, dann die Tür öffnen.",
    "German: 5 mm Abstand halten.",
  ]
}

test "the manuals are in the order of their first rows, and Ids don't order the sentences" {
  loaded = read_release("Manual,Id,Source\nZ,9,a\nA,1,b\nZ,1,c", nothing_in_german)
  expect loaded.sentences.map(it => it.name()) == ["Z 9", "Z 1", "A 1"]
}

test "a Japanese file from a spreadsheet is counted in characters" {
  expect lines_for(cases.japanese_csv, "Manual,Id,Source,Korean")
      .map(it => (it.segment.name(), it.class, Int(it.work)))
    == [("本体 A-1 Korean", :new, 10), ("本体 A-2 Korean", :new, 13)]
}

test "the most sentences, and the longest, are sized" {
  lines = lines_for(copies(3000, "Close the door."), nothing_in_german)
  expect lines.sum(it => it.work) == 6013 and lines[0].work == 15
  expect lines_for(copies(1, "a".repeat(500)), nothing_in_german).map(it => it.work) == [500]
  expect refusal_of(copies(3001, "Close the door."), nothing_in_german)?.message("next.csv")
    == "The next release, next.csv, row 3002: The file has more than 3,000 sentences."
  expect refusal_of(copies(1, "a".repeat(501)), nothing_in_german)?.message("next.csv")
    == "The next release, next.csv, row 2: Its Source has more than 500 characters."
}

test "empty columns are ignored, and so is any other column of the next release" {
  loaded = read_release(
    ",Manual,Id,Source,Notes,Notes,\n,Arm,1,Go.,a,b,c",
    "Japanese,,Manual,Id,Source,German,german,\n進む,,Arm,1,Go.,,Los.,",
  )
  expect loaded.languages.map(it => "{it}") == ["Japanese", "German", "german"]
  expect loaded.past.map(it => "{it.language}: {it.target}") == ["Japanese: 進む", "german: Los."]
}

test "each language needs a name of its own" {
  (last, fault) = each(
    ("Manual,Id,Source,German,\nArm,1,Go.,,Los.", Fault.unnamed_language(5)),
    ("German,Manual,Id,Source, German", Fault.repeated_language("German")),
    ("Manual,Id,Source", Fault.no_language),
    ("Manual,Id,Source,\nArm,1,Go.,", Fault.no_language),
    ("Manual,Id,Source,a,b,c,d,e,f,g,h,i", Fault.too_many_languages),
  )
  expect refusal_of(next_csv, last) == Refusal { side: :last, problem: Problem { fault, row: 1 } }
}

test "the next release needs a sentence" {
  expect refusal_of("Manual,Id,Source\n,,\n", last_csv)?.message("a.csv")
    == "The next release, a.csv: There are no sentences to translate."
}

test "there can be 8 languages, 12 manuals to translate, and any number of old ones" {
  rows = List.filled_by(13, at => "Manual {at},1,Go.")
  last = "Manual,Id,Source,a,b,c,d,e,f,g,h,\n" + rows.map(it => "{it},,,,,,,,,").join("\n")
  expect lines_for("Manual,Id,Source\n" + rows[..12].join("\n"), last).size == 12 * 8
  expect refusal_of("Manual,Id,Source\n" + rows.join("\n"), last)
    == Refusal { side: :next, problem: Problem { fault: :too_many_manuals, row: 14 } }
}

test "a load is refused, or sizes each row once in each language" (
  next: List<Row>,
  last: List<Row>,
) {
  files = (drawn.next_file(next), drawn.last_file(last))
  has_repeat = [next, last].any(rows => Set.of(rows.map(it => (it.manual, it.id))).size < rows.size)
  if next.is_empty() or has_repeat {
    expect refusal_of(files.0, files.1) is not none
    return
  }

  lines = lines_for(files.0, files.1)
  expect lines.size == 2 * next.size
  for row in next {
    own = lines.filter(it => it.segment.sentence.name() == "M{row.manual} {row.id}")
    expect own.map(it => "{it.segment.language}: {it.segment.sentence.text}")
      == ["A: {row.source()}", "B: {row.source()}"]
    was = last.first_where(it => it.manual == row.manual and it.id == row.id) else row
    expect own[0].segment.needs_review == model.has_changed(was.source(), row.source())
  }
}
