// The CSV files that the page saves: an estimate to hand to translators, and samples to load.
import csv
import ./estimate { Line }
import ./release { Release }

const headings: List<Text> = [
  "Sentence", "Language", "Source", "Class", "Match %", "Closest match", "Numbers to review",
  "Characters", "Work", "Manual",
]

pub fn as_csv(lines: [Line]) -> Text {
  var sheet = csv.Writer.for_people(',')
  sheet.write_row(headings)
  for line in lines {
    segment = line.segment
    sheet.write_row([
      segment.sentence.id.text(),
      "{segment.language}",
      segment.sentence.text,
      line.class.label,
      segment.closest.map(it => "{it.score}") else "",
      segment.closest?.source else "",
      segment.number_change() else "",
      "{segment.characters}",
      "{line.work}",
      "{segment.sentence.manual}",
    ])
  }

  for_excel(sheet.take_text())
}

// Without a byte order mark, Excel misreads the Japanese.
fn for_excel(text: Str) -> Text { "\u{feff}{text}" }

// The next and last releases' files, as `loading` reads them. Only invented text is written this
// way, so no cell needs an apostrophe to stop it from running as a formula.
pub fn sample_files(invented: Release) -> (Text, Text) {
  columns: List<Text> = ["Manual", "Id", "Source"]
  var next = csv.Writer.for_programs(','), last = csv.Writer.for_programs(',')
  next.write_row(columns)
  last.write_row(columns + invented.languages.map(it => "{it}"))
  for sentence in invented.sentences {
    (manual, id) = ("{sentence.manual}", sentence.id.text())
    next.write_row([manual, id, sentence.text])
    previous = sentence.previous else continue
    for cell in [manual, id, previous] { last.write_cell(cell) }
    for language in invented.languages {
      past = invented.past.first_where(it => it.language == language and it.source == previous)
      last.write_cell(past?.target else "")
    }

    last.end_row()
  }

  (for_excel(next.take_text()), for_excel(last.take_text()))
}
