// Generated files to load, and generated corrections of them.
import ./loading { read_release }
import ./progress { Mark }
import ./release { Language, Manual, Release }

// With so few, a file has repeats, and shares most of its names, Ids and wordings with another.
pub type Few = Int where 0 <= it <= 2
pub data Row { manual: Few, id: Few, wording: Few, number: Few }

pub fn Row.source(self) -> Text {
  wordings = ["Fit # bolts to the base.", "Fit # bolts to the case.", "Wait # s."]
  wordings[@wording].replace("#", "{@number}")
}

pub fn next_file(rows: [Row]) -> Text { file_of("Manual,Id,Source", rows, "") }

// Nothing is translated into A, and everything into B.
pub fn last_file(rows: [Row]) -> Text { file_of("Manual,Id,Source,A,B", rows, ",,b") }

fn file_of(headings: Str, rows: [Row], end: Str) -> Text {
  headings + rows.map(it => "\nM{it.manual},{it.id},{it.source()}{end}").join("")
}

// A row takes the place of any earlier one with its Manual and Id.
fn latest(rows: [Row]) -> List<Row> { Map.of(rows, it => ((it.manual, it.id), it)).values() }

fn release_of(next: [Row], last: [Row]) -> Release {
  read_release(next_file(latest(next)) + "\nOther,1,Go.", last_file(latest(last)))
}

pub data Correction {
  next: List<Row>,
  last: List<Row>,
  edits: (Row, Row?, Row?),
  marks: List<(Few, Bool)>,
}

// The marks, the release that they were made on, and the corrected files' release.
pub fn Correction.parts(self) -> (List<Mark>, Release, Release) {
  loaded = release_of(@next, @last)
  corrected = release_of(
    @next + [@edits.0] + [@edits.1].filter_map(it => it),
    @last + [@edits.2].filter_map(it => it),
  )
  marks = @marks.map(it => Mark {
    manual: Manual("M{it.0}"),
    language: Language(if it.1 { "A" } else { "B" }),
  })

  (Set.of(marks).keys().filter(it => loaded.manuals.has(it.manual)), loaded, corrected)
}
