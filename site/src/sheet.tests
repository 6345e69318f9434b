import ./cases { copies }
import ./refusal { Fault }

fn sentences_in(text: Str) -> List<(Int, Text, Text, Text)> {
  Sheet(text).entries.map(it => (it.row, Text(it.manual), it.id, it.source))
}

fn problem_in(bytes: [u8]) -> Problem? {
  _ = Sheet(bytes) catch problem { return problem }
  none
}

test "headings come in any order and capitals, after any byte order mark and empty rows" {
  (start, end) = (each("", "\u{feff}"), each("\n", "\r\n", "\r"))
  expect sentences_in("{start}\"SOURCE\",Notes, id ,manual{end}Stop.,,1,Arm{end}")
    == [(2, "Arm", "1", "Stop.")]
  expect sentences_in("{start}{end},,{end}Manual,Id,Source{end}Arm,1,Stop.")
    == [(4, "Arm", "1", "Stop.")]
}

test "spaces round a cell are dropped, even outside its quotes, and those inside it are kept" {
  expect sentences_in("Manual,Id,Source\n\u{3000}Arm\t,\" 01 \", \"Stop,  \"\"now\"\".\" \n")
    == [(2, "Arm", "01", "Stop,  \"now\".")]
}

test "a line break in a cell is one character, and starts no row" {
  gap = each("\n", "\r\n", "\r")
  expect sentences_in("Manual,Id,Source\nArm,1,\"Stop.{gap}Go.\"\n\n , ,,,\nArm,2,Go.")
    == [(2, "Arm", "1", "Stop.\nGo."), (5, "Arm", "2", "Go.")]
}

test "names are compared exactly, and an Id only has to be unique in its manual" {
  expect sentences_in("Manual,Id,Source\nArm,a,X\narm,a,X\nArm,A,X\nArm,1,X\nArm,01,X").size == 5
}

test "a faulty row is named as a spreadsheet numbers it" {
  (row, fault) = each(
    ("Arm,2,\"Stop.\nArm,3,Go.", Fault.broken_quotes),
    ("Arm,2,\"Stop\" now.", Fault.broken_quotes),
    ("Arm,2,Fit a 5\" pipe.", Fault.broken_quotes),
    ("Arm,2,Stop.\rGo.", Fault.mixed_line_ends),
    ("Arm,2,Stop, then go.", Fault.cell_count(4, 3)),
    ("Arm,2,Stop.,", Fault.cell_count(4, 3)),
    ("Arm,2", Fault.cell_count(2, 3)),
    (" ,2,Stop.", Fault.empty_cell("Manual")),
    ("Arm,\"\",Stop.", Fault.empty_cell("Id")),
    ("Arm,2,\u{3000}", Fault.empty_cell("Source")),
    ("Arm , 1,Stop.", Fault.repeated_id(2)),
  )
  expect problem_in("Manual,Id,Source\nArm,1,\"Two\nlines\"\n\n,,\n{row}\n")
    == Problem { fault, row: 5 }
}

test "Manual, Id and Source each need just one column" {
  (headings, fault) = each(
    ("Id,Source", Fault.missing_column("Manual")),
    ("Manual,Source", Fault.missing_column("Id")),
    ("Manual,Id,Sources", Fault.missing_column("Source")),
    ("Manual,Id,Source,MANUAL", Fault.repeated_column("Manual")),
    ("id,Manual,Id,Source", Fault.repeated_column("Id")),
    ("Manual,Id,Source,source", Fault.repeated_column("Source")),
  )
  expect problem_in(headings) == Problem { fault, row: 1 }
  expect problem_in("") == Problem { fault: :missing_column("Manual") }
}

test "Shift JIS and UTF-16 are refused" {
  expect problem_in(concat(["Manual,Id,Source\nA,1,", [0x94, 0xe0]]))?.fault == :not_utf8
  expect problem_in([0xff, 0xfe, 'M', 0])?.fault == :not_utf8
}

test "each limit can be reached, but not passed" {
  expect problem_in(copies(3000, "a") + "\n,,\n") is none
  expect problem_in(copies(each(3001, 4000), "a"))
    == Problem { fault: :too_many_sentences, row: 3002 }
  expect problem_in(copies(300, "𠮷".repeat(500))) is none
  expect problem_in(copies(1, "a".repeat(501))) == Problem { fault: :long_source, row: 2 }
  expect problem_in(copies(300, "a".repeat(500)) + "Cart,1,a")
    == Problem { fault: :too_many_characters, row: 302 }
}

table Piece | text: Str {
  word      | "Arm"
  kanji     | "𠮷"
  comma     | ","
  quote     | "\""
  space     | " "
  newline   | "\n"
  carriage  | "\r"
}

fn joined(pieces: [Piece]) -> Text { pieces.map(it => "{it.text}").join("") }

// These stay within a file's limits.
type Source = List<Piece> where it.size <= 160
type Sources = List<Source> where it.size <= 300

test "any text that's written as a cell reads back" (sources: Sources) {
  var file = csv.Writer.for_programs(',')
  file.write_row(["Manual", "Id", "Source"])
  texts = sources.map(it => "<{joined(it)}>")
  for at, text in texts { file.write_row(["Arm", "{at}", text]) }
  expect Sheet(file.take_text()).entries.map(it => it.source)
    == texts.map(it => it.split_text("\r\n").list().join("\n").replace("\r", "\n"))
}

test "any jumble under the headings is read, or refused for a row" (pieces: List<Piece>) {
  problem = problem_in("Manual,Id,Source\n{joined(pieces)}") else return
  expect (problem.row else 0) >= 2
}
