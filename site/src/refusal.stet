// Why a file can't be loaded.

pub const most_manuals = 12
pub const most_languages = 8
pub const longest_source = 500
pub const most_sentences = 3000
pub const most_characters = 150_000

pub type Fault =
  | not_utf8
  | broken_quotes
  | mixed_line_ends
  | cell_count(found: Int, wanted: Int)
  | missing_column(Text)
  | repeated_column(Text)
  | unnamed_language(column: Int)
  | repeated_language(Text)
  | no_language
  | no_sentences
  | empty_cell(Text)
  | repeated_id(first_row: Int)
  | too_many_manuals
  | too_many_languages
  | long_source
  | too_many_sentences
  | too_many_characters

pub fn Fault.message(self) -> Text {
  match self {
    :not_utf8 => "The text isn't UTF-8. Save the file as \"CSV UTF-8\", and choose it again."
    :broken_quotes =>
      "Its quotes are broken. A cell that has a quote goes in quotes, with its own doubled."
    :mixed_line_ends => "It has a line break that's outside quotes, and unlike the others."
    :cell_count(found, wanted) => {
      amount = if found > wanted { "many" } else { "few" }
      "It has too {amount} cells: {found}, where the headings have {wanted}."
    }
    :missing_column(heading) => "There's no {heading} column."
    :repeated_column(heading) => "There's more than one {heading} column."
    :unnamed_language(column) =>
      "Column {column} has translations, but no heading to name their language."
    :repeated_language(name) => "The language {name} has more than one column."
    :no_language => "There's no language. Give each one a column, with its name as the heading."
    :no_sentences => "There are no sentences to translate."
    :empty_cell(heading) => "Its {heading} is empty."
    :repeated_id(first_row) => "It has the same Manual and Id as row {first_row}."
    :too_many_manuals => "There are more than {most_manuals} manuals to translate."
    :too_many_languages => "There are more than {most_languages} languages."
    :long_source => "Its Source has more than {longest_source} characters."
    :too_many_sentences => "The file has more than {most_sentences.with_commas()} sentences."
    :too_many_characters =>
      "The file has more than {most_characters.with_commas()} source characters."
  }
}

// `row` is as a spreadsheet numbers it.
pub data Problem { fault: Fault, row: Int? = none }
