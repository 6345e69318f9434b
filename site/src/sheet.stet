// Reads one CSV file of sentences, and checks all that the two releases' files have in common.
import csv
import unicode
import ./refusal { Problem, longest_source, most_characters, most_sentences }
import ./release { Manual }

// `number` is the one that a spreadsheet shows beside the row.
pub data Cells { number: Int, cells: List<Text> }

// One sentence. `cells` has its whole row.
pub data Entry { row: Int, manual: Manual, id: Text, source: Text, cells: List<Text> }

// `other_columns` are the places of those that aren't Manual, Id or Source.
pub type Sheet {
  pub readonly headings: Cells,
  pub readonly other_columns: List<Int>,
  pub readonly entries: List<Entry>,
}
  claim are_allowed(@entries)

pub spec fn are_allowed(entries: [Entry]) -> Bool {
  entries.size <= 3000
    and entries.sum(it => it.source.char_count()) <= 150_000
    and (every it in entries {
      Text(it.manual) != "" and it.id != "" and it.source != "" and it.source.char_count() <= 500
    })
    and every later, entry in entries {
      every earlier in 0..later {
        entries[earlier].manual != entry.manual or entries[earlier].id != entry.id
      }
    }
}

pub fn Sheet.new(bytes: [u8]) -> Sheet {
  text = bytes.utf8() else fail Problem { fault: :not_utf8 }
  sheet_of(filled_rows(text))
}

spec fn is_under(entry: Entry, cell: Text, headings: Cells, name: Str) -> Bool {
  any at, heading in headings.cells {
    heading.equals_no_case_ascii(name) and entry.cells.get(at) == cell
  }
}

fn sheet_of(rows: [Cells]) -> Sheet {
  // No row under the headings is dropped, and each cell is read as its heading says.
  claim if succeeds {
    every it in result.entries {
      is_under(it, Text(it.manual), rows[0], "Manual")
        and is_under(it, it.id, rows[0], "Id")
        and is_under(it, it.source, rows[0], "Source")
    }
  }

  claim if succeeds {
    result.entries.map(it => it.cells) == rows[1..].map(it => it.cells)
  }

  headings = rows.first() else fail Problem { fault: :missing_column("Manual") }
  (manual, id, source) =
    (column_for(headings, "Manual"), column_for(headings, "Id"), column_for(headings, "Source"))
  entries = rows[1..].map(it => Entry {
    row: it.number,
    manual: Manual(it.cells[manual]),
    id: it.cells[id],
    source: it.cells[source],
    cells: it.cells,
  })

  check_entries(entries)
  columns = List.filled_by(headings.cells.size, at => Int(at))
  Sheet { headings, other_columns: columns.filter(it => not [manual, id, source].has(it)), entries }
}

// The rows that have anything in them. They're all as long as the first.
fn filled_rows(text: Str) -> List<Cells> {
  body = text.strip_prefix("\u{feff}") else text
  strict = csv.repair(body, ',', csv.Leniency { trim_around_quotes: true })
  var reader = csv.reader_with_blank_lines(strict, ','), rows = List<Cells>(), number = 0

  // One sentence too many is enough to refuse a file, however large it is.
  while rows.size <= most_sentences + 1 {
    number += 1
    has_row = reader.next() catch e {
      fault: refusal.Fault = if e.kind == :bare_cr { :mixed_line_ends } else { :broken_quotes }
      fail Problem { fault, row: number }
    }

    if not has_row { break }
    cells = reader.row.map(cell => unicode.trim(cell).replace("\r\n", "\n").replace("\r", "\n"))
    if cells.all(cell => cell.is_empty()) { continue }
    if rows.first() is some(headings) and headings.cells.size != cells.size {
      fail Problem { fault: :cell_count(cells.size, headings.cells.size), row: number }
    }

    rows.push(Cells { number, cells })
  }

  rows
}

fn column_for(headings: Cells, name: Str) -> Int {
  row = headings.number
  at = headings.cells.find_where(it => it.equals_no_case_ascii(name))
    else fail Problem { fault: :missing_column(name), row }
  if headings.cells.count(it => it.equals_no_case_ascii(name)) > 1 {
    fail Problem { fault: :repeated_column(name), row }
  }

  at
}

fn check_entries(entries: [Entry]) {
  claim succeeds == are_allowed(entries)

  var first_rows = Map<(Manual, Text), Int>(), characters = 0
  for at, entry in entries {
    invariant characters == entries[..at].sum(it => it.source.char_count())
      and characters <= 150_000
    invariant every place, _ in first_rows {
      any earlier in 0..at {
        entries[earlier].manual == place.0 and entries[earlier].id == place.1
      }
    }

    row = entry.row
    if at == most_sentences { fail Problem { fault: :too_many_sentences, row } }
    if Text(entry.manual) == "" { fail Problem { fault: :empty_cell("Manual"), row } }
    if entry.id == "" { fail Problem { fault: :empty_cell("Id"), row } }
    if entry.source == "" { fail Problem { fault: :empty_cell("Source"), row } }
    if entry.source.char_count() > longest_source { fail Problem { fault: :long_source, row } }
    if first_rows.get((entry.manual, entry.id)) is some(first) {
      fail Problem { fault: :repeated_id(first), row }
    }

    first_rows[(entry.manual, entry.id)] = row
    characters += entry.source.char_count()
    if characters > most_characters { fail Problem { fault: :too_many_characters, row } }
  }
}
