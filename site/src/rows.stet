// Gathers an estimate's lines into one row for each sentence.
import fields
import ./estimate { Line }
import ./release { Language, Sentence }

// Languages may have different matches. `earlier` and `number_change` are those of `language`.
pub data Row {
  id: Text,
  name: Text,
  text: Text,
  work: Int,
  language: Language,
  earlier: Text?,
  number_change: Text?,
}

pub Row is fields.Fields

// Names won't do, since "Arm 2 1" may be Arm's sentence "2 1", or the first of "Arm 2".
fn row_id(sentence: Sentence) -> Text { "{Text(sentence.manual).size} {sentence.name()}" }

pub fn by_sentence(lines: [Line]) -> Map<Text, List<Line>> {
  var gathered = Map<Text, List<Line>>()
  for line in lines {
    gathered.get_or_insert(row_id(line.segment.sentence), []).push(line)
  }

  gathered
}

// The sentences that were revised come first, and those that need no work come last.
pub fn rows_for(gathered: Map<Text, List<Line>>) -> List<Row> {
  gathered.values()
    .sorted_by(lines => {
      sentence = lines[0].segment.sentence
      is_revised = sentence.previous is some(previous) and previous != sentence.text
      (not is_revised, not lines.any(has_close_match), lines.all(line => line.work == 0))
    })
    .map(lines => row_for(lines))
}

fn has_close_match(line: Line) -> Bool { line.segment.band() is :high | :medium | :low }

fn was_corrected(line: Line) -> Bool {
  line.segment.sentence.differing_note(line.segment.language) is not none
}

fn row_for(lines: [Line]) -> Row {
  shown =
    lines[lines.find_where(was_corrected) else lines.find_where(has_close_match) else 0].segment
  Row {
    id: row_id(shown.sentence),
    name: shown.sentence.name(),
    text: shown.sentence.text,
    work: lines.sum(line => line.work),
    language: shown.language,
    earlier: shown.earlier_wording(),
    number_change: shown.number_change(),
  }
}
