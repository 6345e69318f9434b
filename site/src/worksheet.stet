// An estimate as a CSV file, to hand to translators.
import csv
import ./estimate { Line }

const headings: List<Text> = [
  "Sentence", "Language", "Source", "Class", "Match %", "Closest match", "Numbers to review",
  "Characters", "Work",
]

pub fn as_csv(lines: [Line]) -> Text {
  var sheet = csv.Writer.for_people(',')
  sheet.write_row(headings)
  for line in lines {
    segment = line.segment
    sheet.write_row([
      segment.sentence.id.text(),
      "{segment.language}",
      segment.sentence.text,
      line.class.label,
      segment.closest.map(it => "{it.score}") else "",
      segment.closest?.source else "",
      segment.number_change() else "",
      "{segment.characters}",
      "{line.work}",
    ])
  }

  // Without this mark, Excel misreads the Japanese.
  "\u{feff}{sheet.take_text()}"
}
