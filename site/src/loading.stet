// Makes a release from the two files that translators load.
import ./refusal { Problem, most_languages, most_manuals }
import ./release { Language, Manual, Release, Sentence, Translation, has_none_twice }
import ./sheet { Entry, Sheet }

pub table Side | label: Str {
  next         | "The next release"
  last         | "The last release"
}

pub data Refusal { side: Side, problem: Problem }

pub fn Refusal.message(self, file_name: Str) -> Text {
  row = if @problem.row is some(number) { ", row {number}" } else { "" }
  "{@side.label}, {file_name}{row}: {@problem.fault.message()}"
}

pub fn read_release(next: [u8], last: [u8]) -> Release {
  release_of(sheet_for(:next, next), sheet_for(:last, last))
}

fn sheet_for(side: Side, bytes: [u8]) -> Sheet {
  Sheet(bytes) catch problem { fail Refusal { side, problem } }
}

spec fn stands_for(sentence: Sentence, entry: Entry) -> Bool {
  sentence.manual == entry.manual
    and sentence.id == :loaded(entry.id)
    and sentence.text == entry.source
}

fn release_of(next: Sheet, last: Sheet) -> Release {
  // Each row is one sentence, and there are no others.
  claim if succeeds { result.sentences.size == next.entries.size }
  claim if succeeds {
    every entry in next.entries { result.sentences.count(it => stands_for(it, entry)) == 1 }
  }

  claim if succeeds {
    every it in result.sentences { has_last_wording(it, last) }
  }

  claim if succeeds {
    every it in result.past { is_in_a_cell(it, last) }
  }

  claim if succeeds { has_each_language(result.languages, last) }

  claim if succeeds {
    1 <= result.manuals.size <= 12 and 1 <= result.languages.size <= 8
  }

  manuals = manuals_in(next) catch problem { fail Refusal { side: :next, problem } }
  columns = language_columns(last) catch problem { fail Refusal { side: :last, problem } }
  in_order =
    next.entries.sorted_by(it => manuals.find(it.manual) else panic("each manual is listed"))
  past = last.entries.flat_map(
    entry => columns.filter(it => entry.cells[it.at] != "").map(it => Translation {
      language: it.language,
      source: entry.source,
      target: entry.cells[it.at],
    })
  )

  Release(manuals, columns.map(it => it.language), in_order.map(it => sentence_for(it, last)), past)
}

spec fn has_each_language(languages: [Language], last: Sheet) -> Bool {
  every at in last.other_columns {
    last.headings.cells.get(at) is some(name) and (name == "" or languages.has(Language(name)))
  }
}

// Nothing counts as translated unless its row has something in that language's column.
spec fn is_in_a_cell(past: Translation, last: Sheet) -> Bool {
  past.target != "" and any entry in last.entries {
    entry.source == past.source and any at in last.other_columns {
      last.headings.cells.get(at) == Text(past.language) and entry.cells.get(at) == past.target
    }
  }
}

// It has the wording of the old row with its Manual and Id, and none just when there's no such row.
spec fn has_last_wording(sentence: Sentence, last: Sheet) -> Bool {
  own = last.entries.filter(it => it.manual == sentence.manual and sentence.id == :loaded(it.id))
  (sentence.previous is none) == own.is_empty()
    and every it in own { sentence.previous == it.source }
}

fn sentence_for(entry: Entry, last: Sheet) -> Sentence {
  claim stands_for(result, entry) and has_last_wording(result, last)

  earlier: read Entry? =
    last.entries.first_where(it => it.id == entry.id and it.manual == entry.manual)
  Sentence {
    manual: entry.manual,
    id: :loaded(entry.id),
    text: entry.source,
    previous: earlier?.source,
  }
}

fn manuals_in(next: Sheet) -> List<Manual> {
  claim if succeeds { 1 <= result.size <= 12 and has_none_twice(result) }
  claim if succeeds {
    every it in next.entries { result.has(it.manual) }
  }

  if next.entries.is_empty() { fail Problem { fault: :no_sentences } }
  var manuals = List<Manual>()
  for entry in next.entries {
    if manuals.has(entry.manual) { continue }
    if manuals.size == most_manuals { fail Problem { fault: :too_many_manuals, row: entry.row } }
    manuals.push(entry.manual)
  }

  manuals
}

data Column { at: Int, language: Language }

fn language_columns(last: Sheet) -> List<Column> {
  claim if succeeds {
    1 <= result.size <= 8
      and has_none_twice(result.map(it => it.language))
      and has_each_language(result.map(it => it.language), last)
      and every it in result {
        last.other_columns.has(it.at) and last.headings.cells.get(it.at) == Text(it.language)
      }
  }

  row = last.headings.number
  var columns = List<Column>()
  for at in last.other_columns {
    name = last.headings.cells[at]
    if name == "" {
      if last.entries.all(it => it.cells[at] == "") { continue }
      fail Problem { fault: :unnamed_language(at + 1), row }
    }

    language = Language(name)
    if columns.any(it => it.language == language) {
      fail Problem { fault: :repeated_language(name), row }
    }

    if columns.size == most_languages { fail Problem { fault: :too_many_languages, row } }
    columns.push(Column { at, language })
  }

  if columns.is_empty() { fail Problem { fault: :no_language, row } }
  columns
}
