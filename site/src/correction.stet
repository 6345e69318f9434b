// Which marks carry over when corrected files take the place of the loaded release.
import ./memory { Memory, Neighbors }
import ./numbers { Readings }
import ./progress { Mark }
import ./release { Language, Manual, Release, Sentence, names_of }

// `changed_numbers` has the name of the first sentence that the mark would keep from review.
pub type Reason = no_manual | no_language | unreadable | changed_numbers(Text)

fn Reason.message(self) -> Text {
  match self {
    :no_manual => "these files have no such manual to translate"
    :no_language => "these files have no such language"
    :unreadable => "this browser can't read the loaded release back, to compare its numbers"
    :changed_numbers(sentence) => "the numbers in {sentence} have changed"
  }
}

pub data Loss { mark: Mark, reason: Reason }

// A line for each manual and reason, such as "Arm in German and Polish: …".
pub fn listed(lost: [Loss]) -> Text {
  var groups = Map<(Manual, Reason), List<Language>>()
  for it in lost.sorted_by(it => Text(it.mark.manual)) {
    groups.get_or_insert((it.mark.manual, it.reason), []).push(it.mark.language)
  }

  groups
    .map((group, languages) => "{group.0} in {names_of(languages)}: {group.1.message()}.")
    .join("\n\n")
}

pub data Carried { kept: List<Mark>, lost: List<Loss> }

// `loaded` is the release that the marks were made on, or none if it couldn't be read back.
pub fn carry_over(finished: [Mark], loaded: Release?, corrected: Neighbors) -> Carried {
  // Nothing becomes finished, and no mark goes without being named.
  claim every mark in result.kept { finished.has(mark) }
  claim every mark: Mark {
    result.lost.any(it => it.mark == mark) == (finished.has(mark) and not result.kept.has(mark))
  }

  reviews = loaded.map(it => new_reviews(finished, it, corrected))
  lost = finished.filter_map(mark => loss_of(mark, corrected.next, reviews))
  Carried { kept: finished.filter(mark => not lost.any(it => it.mark == mark)), lost }
}

fn loss_of(mark: Mark, corrected: Release, reviews: List<Loss>?) -> Loss? {
  if not corrected.manuals.has(mark.manual) { return Loss { mark, reason: :no_manual } }
  if not corrected.languages.has(mark.language) { return Loss { mark, reason: :no_language } }
  known = reviews else return Loss { mark, reason: :unreadable }
  known.first_where(it => it.mark == mark)
}

// A mark finished the reviews that its manual had then. These are the ones that it didn't.
fn new_reviews(finished: [Mark], loaded: Release, corrected: Neighbors) -> List<Loss> {
  // Whichever marks are kept, a sentence's match is the one that it has in one of these.
  choices = corrected.next.manuals.map(manual => finished.filter(it => it.manual == manual)) + [[]]
  memories = choices.map(marks => Memory(corrected, marks))
  corrected.next.sentences.flat_map(
    sentence => marks_in_the_way(sentence, finished, loaded, memories, corrected.readings)
      .map(mark => Loss { mark, reason: :changed_numbers(sentence.name()) })
  )
}

fn marks_in_the_way(
  sentence: Sentence,
  finished: [Mark],
  loaded: Release,
  memories: [Memory],
  readings: Readings,
) -> List<Mark> {
  marks = finished.filter(it => it.manual == sentence.manual)
  before: read Sentence? =
    loaded.sentences.first_where(it => it.id == sentence.id and it.manual == sentence.manual)
  if marks.is_empty() or has_new_numbers(sentence, before, readings) { return marks }
  if before is not none { return [] }

  // It's been added, so its match's numbers count too, unless these very words were translated.
  copies = loaded.sentences.filter(it => it.text == sentence.text)
  marks.filter(
    mark => not copies.any(it => finished.has(Mark { ..mark, manual: it.manual }))
      and memories.any(
        it => differs_from(it.closest(sentence.text, mark.language)?.source, sentence, readings)
      )
  )
}

// Its numbers aren't those that were translated, or only now differ from the last release's.
fn has_new_numbers(sentence: Sentence, before: read Sentence?, readings: Readings) -> Bool {
  differs_from(before?.text, sentence, readings)
    or differs_from(sentence.previous, sentence, readings)
      and not differs_from(before?.previous, sentence, readings)
}

fn differs_from(wording: Text?, sentence: Sentence, readings: Readings) -> Bool {
  wording is some(text) and readings.differ(text, sentence.text)
}
