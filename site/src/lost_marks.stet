// The marks that a correction can't keep: those whose manual or language has gone, and those that
// would keep a changed number from review.
import ./memory { Memory, Neighbors }
import ./numbers { Readings }
import ./progress { Mark }
import ./release { Language, Release, Sentence, is_same_row }

part proofs/lost_marks

// `changed_numbers` has the name of the first sentence that the mark would keep from review.
pub type Reason = no_manual | no_language | unreadable | changed_numbers(Text)

pub data Loss { mark: Mark, reason: Reason }

// `loaded` is none if it couldn't be read back.
pub fn among(finished: [Mark], loaded: read Release?, neighbors: Neighbors) -> List<Loss> {
  to_numbers = loaded.map(it => lost_to_numbers(finished, it, neighbors))
  finished.filter_map(mark => loss_of(mark, neighbors.next, to_numbers))
}

fn loss_of(mark: Mark, corrected: Release, to_numbers: List<Loss>?) -> Loss? {
  if not corrected.manuals.has(mark.manual) { return Loss { mark, reason: :no_manual } }
  if not corrected.languages.has(mark.language) { return Loss { mark, reason: :no_language } }
  known = to_numbers else return Loss { mark, reason: :unreadable }
  known.first_where(it => it.mark == mark)
}

// A mark finished the reviews that its manual had then, so it's lost to any sentence with a new
// one.
fn lost_to_numbers(finished: [Mark], loaded: Release, neighbors: Neighbors) -> List<Loss> {
  claim every mark in finished {
    result.any(it => it.mark == mark)
      == any now in neighbors.next.sentences { hides(mark, now, finished, loaded, neighbors) }
  }

  // Whichever marks are kept, a sentence's match is the one that it has in one of these.
  choices = neighbors.next.manuals.map(manual => finished.filter(it => it.manual == manual)) + [[]]
  memories = choices.map(marks => Memory(neighbors, marks))
  var lost = List<Loss>()
  for at, sentence in neighbors.next.sentences {
    invariant every mark in finished {
      lost.any(it => it.mark == mark) == any now in neighbors.next.sentences[..at] {
        hides(mark, now, finished, loaded, neighbors)
      }
    }

    reason = Reason.changed_numbers(sentence.name())
    marks = marks_in_the_way(sentence, finished, loaded, neighbors, memories)
    lost += marks.map(mark => Loss { mark, reason })
  }

  lost
}

fn marks_in_the_way(
  now: Sentence,
  finished: [Mark],
  loaded: Release,
  neighbors: Neighbors,
  memories: [Memory],
) -> List<Mark> {
  proved require neighbors.next.sentences.has(now)
  proved require are_memories_for(memories, finished, neighbors)
  claim every mark: Mark {
    result.has(mark) == (finished.has(mark) and hides(mark, now, finished, loaded, neighbors))
  }

  marks = finished.filter(it => it.manual == now.manual)
  was: read Sentence? =
    loaded.sentences.first_where(it => it.id == now.id and it.manual == now.manual)
  if marks.is_empty() or has_new_numbers(now, was, neighbors.readings) { return marks }
  if was is not none { return [] }

  // It's been added. If an earlier correction removed its row, a note may have its old numbers.
  over_a_returned_row = marks.filter(it => now.differing_note(it.language) is not none)
  over_a_returned_row + marks_over_a_mismatch(marks, now, finished, loaded, neighbors, memories)
}

// Its numbers aren't those that were translated, or only now differ from the last release's.
fn has_new_numbers(now: Sentence, was: read Sentence?, readings: Readings) -> Bool {
  differs_from(was?.text, now, readings)
    or differs_from(now.previous, now, readings) and not differs_from(was?.previous, now, readings)
}

// An added sentence's match may have other numbers. That counts unless its very words were
// translated.
fn marks_over_a_mismatch(
  marks: [Mark],
  now: Sentence,
  finished: [Mark],
  loaded: Release,
  neighbors: Neighbors,
  memories: [Memory],
) -> List<Mark> {
  proved require neighbors.next.sentences.has(now)
  proved require are_memories_for(memories, finished, neighbors)
  claim every mark: Mark {
    result.has(mark)
      == (marks.has(mark) and has_unseen_mismatch(now, mark.language, finished, loaded, neighbors))
  }

  copies = loaded.sentences.filter(it => it.text == now.text)
  var found = List<Mark>()
  for at, mark in marks {
    invariant every it: Mark {
      found.has(it)
        == (marks[..at].has(it)
          and has_unseen_mismatch(now, it.language, finished, loaded, neighbors))
    }

    is_translated = copies.any(it => finished.has(Mark { ..mark, manual: it.manual }))
    prove is_translated == was_translated(now.text, mark.language, finished, loaded)
    if is_translated { continue }
    is_in_doubt = memories.any(
      it => differs_from(it.closest(now.text, mark.language)?.source, now, neighbors.readings)
    )
    prove is_in_doubt
      == any it in memories { is_mismatched(now, mark.language, neighbors, it.finished) }

    prove is_in_doubt == could_be_mismatched(now, mark.language, neighbors, finished)
    if is_in_doubt { found.push(mark) }
  }

  found
}

fn differs_from(wording: Text?, now: Sentence, readings: Readings) -> Bool {
  claim result == has_changed(wording, now)

  wording is some(text) and readings.differ(text, now.text)
}

// The rest says the same slowly and plainly, for the claims to check the code above against.

pub spec fn is_named_in(corrected: Release, mark: Mark) -> Bool {
  corrected.manuals.has(mark.manual) and corrected.languages.has(mark.language)
}

spec fn has_changed(wording: Text?, now: Sentence) -> Bool {
  wording is some(text) and not numbers.are_same(text, now.text)
}

pub spec fn was_translated(
  text: Text,
  language: Language,
  finished: [Mark],
  loaded: Release,
) -> Bool {
  any was in loaded.sentences {
    was.text == text and finished.has(Mark { manual: was.manual, language })
  }
}

spec fn is_mismatched(
  now: Sentence,
  language: Language,
  neighbors: Neighbors,
  marks: [Mark],
) -> Bool {
  has_changed(neighbors.first_translated(now.text, language, marks)?.source, now)
}

spec fn could_be_mismatched(
  now: Sentence,
  language: Language,
  neighbors: Neighbors,
  finished: [Mark],
) -> Bool {
  is_mismatched(now, language, neighbors, []) or any manual in neighbors.next.manuals {
    is_mismatched(now, language, neighbors, finished.filter(it => it.manual == manual))
  }
}

spec fn has_unseen_mismatch(
  now: Sentence,
  language: Language,
  finished: [Mark],
  loaded: Release,
  neighbors: Neighbors,
) -> Bool {
  not was_translated(now.text, language, finished, loaded)
    and could_be_mismatched(now, language, neighbors, finished)
}

// Keeping the mark would pass over a change in this sentence's numbers that nobody has seen.
pub spec fn hides(
  mark: Mark,
  now: Sentence,
  finished: [Mark],
  loaded: Release,
  neighbors: Neighbors,
) -> Bool {
  opaque

  if now.manual != mark.manual { return false }
  if loaded.sentences.first_where(it => is_same_row(it, now)) is some(was) {
    return has_changed(was.text, now)
      or has_changed(now.previous, now) and not has_changed(was.previous, now)
  }

  has_changed(now.previous, now)
    or now.differing_note(mark.language) is not none
    or has_unseen_mismatch(now, mark.language, finished, loaded, neighbors)
}
