// Each correction notes how the marked sentences read. The notes outlast the marks, so a number
// that is corrected after it was translated goes to review, however much later that is.
import ./backlog { Backlog, Segment }
import ./memory { Neighbors }
import ./numbers
import ./progress { Mark }
import ./release { Language, Note, Release, Sentence, is_same_row }

part proofs/notes

// Gives `corrected` a note of each sentence that's marked in `loaded`, and all the earlier notes.
pub fn pass_on(finished: [Mark], loaded: Release, corrected: Release) -> Release {
  claim every it in loaded.notes { result.notes.has(it) }
  claim every was in loaded.sentences {
    every mark in finished {
      mark.manual != was.manual or result.notes.any(it => is_note_of(it, was, mark.language))
    }
  }

  claim result.sentences_have_their_notes()

  latest = loaded.sentences.map(it => note_of(it, finished))
  corrected.with_notes(
    Set.of(latest.filter(it => not it.languages.is_empty()) + loaded.notes).keys()
  )
}

spec fn is_note_of(note: Note, was: Sentence, language: Language) -> Bool {
  note.manual == was.manual
    and note.id == was.id
    and note.text == was.text
    and note.languages.has(language)
}

fn note_of(sentence: Sentence, finished: [Mark]) -> Note {
  languages = finished.filter(it => it.manual == sentence.manual).map(it => it.language)
  Note { manual: sentence.manual, id: sentence.id, text: sentence.text, languages }
}

// A marked sentence whose numbers are corrected goes to review, whatever it matches, for as long as
// it's left to do.
pub proof fn a_corrected_number_goes_to_review(
  finished: List<Mark>,
  loaded: Release,
  corrected: Release,
  neighbors: Neighbors,
  was: Sentence,
  later_marks: List<Mark>,
  segment: Segment,
) {
  require neighbors.next == pass_on(finished, loaded, corrected)
  require loaded.sentences.has(was) and is_same_row(was, segment.sentence)
  require finished.has(Mark { manual: was.manual, language: segment.language })
  require numbers.differ(was.text, segment.sentence.text)
  require Backlog(neighbors, later_marks).segments.has(segment)
  claim segment.needs_review

  if neighbors.next.notes.first_where(it => is_note_of(it, was, segment.language)) is some(note) {
    a_differing_note_brings_a_review(neighbors, note, later_marks, segment)
  }
}

// So does one that's corrected after its mark has gone, however many corrections later.
pub proof fn a_number_that_is_corrected_later_goes_to_review(
  finished: List<Mark>,
  loaded: Release,
  corrected: Release,
  neighbors: Neighbors,
  note: Note,
  later_marks: List<Mark>,
  segment: Segment,
) {
  require neighbors.next == pass_on(finished, loaded, corrected)
  require loaded.notes.has(note) and note.languages.has(segment.language)
  require note.differs_from(segment.sentence)
  require Backlog(neighbors, later_marks).segments.has(segment)
  claim segment.needs_review

  a_differing_note_brings_a_review(neighbors, note, later_marks, segment)
}
