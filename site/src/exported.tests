// Reads the export back.
import csv
import test_tabs { BrowserTab, wait }

pub data Exported {
  id: Text,
  language: Text,
  source: Text,
  class: Text,
  score: Text,
  closest: Text,
  numbers: Text,
  characters: Int,
  work: Int,
  manual: Text,
}

Exported is csv.Csv {
  id as "Sentence",
  language as "Language",
  source as "Source",
  class as "Class",
  score as "Match %",
  closest as "Closest match",
  numbers as "Numbers to review",
  characters as "Characters",
  work as "Work",
  manual as "Manual"
}

// Its cells, in the columns' order and with no quotes.
pub fn Exported.line(self) -> Text {
  "{@id},{@language},{@source},{@class},{@score},{@closest},{@numbers},{@characters},{@work},{@manual}"
}

pub fn rows_in(sheet: Str) -> List<Exported> {
  expect csv.rows(sheet, ',')[0].join(",")
    == "Sentence,Language,Source,Class,Match %,Closest match,Numbers to review,Characters,Work,Manual"
  csv.decode<Exported>(sheet, ',')
}

// Presses Export, and reads what it saves.
pub fn rows_from(tab: BrowserTab) -> List<Exported> {
  // A browser drops downloads after the tenth in a burst.
  wait(2s)
  earlier = tab.downloads().size
  tab.click("Export")
  rows_in(tab.downloads()[earlier].text())
}
