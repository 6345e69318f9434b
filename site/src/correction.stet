// What carries over when corrected files take the place of the loaded release.
import ./backlog { Backlog, Segment }
import ./memory { Memory, Neighbors }
import ./numbers { Readings }
import ./progress { Mark }
import ./release { Language, Manual, Release, Sentence, is_same_row, names_of }

part proofs/correction

// `changed_numbers` has the name of the first sentence that the mark would keep from review.
pub type Reason = no_manual | no_language | unreadable | changed_numbers(Text)

fn Reason.message(self) -> Text {
  match self {
    :no_manual => "these files have no such manual to translate"
    :no_language => "these files have no such language"
    :unreadable => "this browser can't read the loaded release back, to compare its numbers"
    :changed_numbers(sentence) => "the numbers in {sentence} have changed"
  }
}

pub data Loss { mark: Mark, reason: Reason }

// A line for each manual and reason, such as "Arm in German and Polish: …".
fn listed(lost: [Loss]) -> Text {
  var groups = Map<(Manual, Reason), List<Language>>()
  for it in lost.sorted_by(it => Text(it.mark.manual)) {
    groups.get_or_insert((it.mark.manual, it.reason), []).push(it.mark.language)
  }

  groups
    .map((group, languages) => "{group.0} in {names_of(languages)}: {group.1.message()}.")
    .join("\n\n")
}

// A sentence that was added or reworded, and the languages that it will count as translated in.
pub data NewWording { sentence: Sentence, languages: List<Language> }

pub data Carried {
  kept: List<Mark> = [],
  lost: List<Loss> = [],
  new_wording: List<NewWording> = [],
}

pub fn Carried.needs_asking(self) -> Bool { not @lost.is_empty() or not @new_wording.is_empty() }

pub fn Carried.question(self) -> Text {
  marks = "{@lost.size.with_noun("mark", "marks")} that can't be kept"
  sentences =
    @new_wording.size.with_noun("added or reworded sentence", "added or reworded sentences")
  if @new_wording.is_empty() { return "Discard {marks}?" }
  if @lost.is_empty() { return "Count {sentences} as translated?" }
  "Discard {marks}, and count {sentences} as translated?"
}

pub fn Carried.details(self) -> Text {
  var parts = List<Text>()
  if not @lost.is_empty() { parts.push(listed(@lost)) }
  if not @new_wording.is_empty() {
    parts.push("This wording is in a manual that stays marked, so it won't be left to translate:")
  }

  for it in @new_wording {
    parts.push("{it.sentence.name()} in {names_of(it.languages)}: {it.sentence.text}")
  }

  parts.join("\n\n")
}

// `loaded` is the release that the marks were made on, or none if it couldn't be read back.
pub fn carry_over(finished: [Mark], loaded: Release?, corrected: Neighbors) -> Carried {
  // Nothing becomes finished, and no mark goes without being named.
  claim every mark in result.kept { finished.has(mark) }
  claim every mark: Mark {
    result.lost.any(it => it.mark == mark) == (finished.has(mark) and not result.kept.has(mark))
  }

  claim every mark in finished {
    result.kept.has(mark)
      == (is_named_in(corrected.next, mark)
        and loaded is some(earlier)
        and every now in corrected.next.sentences {
          not hides(mark, now, finished, earlier, corrected)
        })
  }

  // A kept mark covers no wording that it didn't cover before, unless that's named.
  claim if loaded is some(earlier) {
    is_all_new_wording(result.new_wording, result.kept, earlier, corrected.next)
  }

  reviews = loaded.map(it => new_reviews(finished, it, corrected))
  lost = finished.filter_map(mark => loss_of(mark, corrected.next, reviews))
  kept = finished.filter(mark => not lost.any(it => it.mark == mark))
  Carried {
    kept,
    lost,
    new_wording: loaded.map(it => new_wording_in(corrected.next, it, kept)) else [],
  }
}

spec fn is_new(now: Sentence, loaded: Release) -> Bool {
  every was in loaded.sentences { not is_same_row(was, now) or was.text != now.text }
}

spec fn is_all_new_wording(
  named: [NewWording],
  kept: [Mark],
  loaded: Release,
  next: Release,
) -> Bool {
  (every it in named {
    next.sentences.has(it.sentence)
      and is_new(it.sentence, loaded)
      and it.languages.size > 0
      and it.languages == marked_in(it.sentence, kept, next)
  })
    and every now in next.sentences {
      if is_new(now, loaded) and marked_in(now, kept, next).size > 0 {
        named.any(it => it.sentence == now)
      }
    }
}

spec fn marked_in(now: Sentence, kept: [Mark], next: Release) -> [Language] {
  next.languages.filter(language => kept.has(Mark { manual: now.manual, language }))
}

fn new_wording_in(next: Release, loaded: Release, kept: [Mark]) -> List<NewWording> {
  claim is_all_new_wording(result, kept, loaded, next)

  earlier = Set.of(loaded.sentences.map(it => (it.manual, it.id, it.text)))
  prove every now in next.sentences {
    earlier.has((now.manual, now.id, now.text)) != is_new(now, loaded)
  }

  next.sentences
    .filter(it => not earlier.has((it.manual, it.id, it.text)))
    .map(sentence => NewWording {
      sentence,
      languages: progress.finished_languages(kept, sentence.manual, next.languages),
    })
    .filter(it => not it.languages.is_empty())
}

spec fn is_named_in(next: Release, mark: Mark) -> Bool {
  next.manuals.has(mark.manual) and next.languages.has(mark.language)
}

spec fn has_changed(wording: Text?, now: Sentence) -> Bool {
  wording is some(text) and not numbers.are_same(text, now.text)
}

spec fn was_translated(text: Text, language: Language, finished: [Mark], loaded: Release) -> Bool {
  any was in loaded.sentences {
    was.text == text and finished.has(Mark { manual: was.manual, language })
  }
}

spec fn is_mismatched(
  now: Sentence,
  language: Language,
  corrected: Neighbors,
  marks: [Mark],
) -> Bool {
  has_changed(corrected.first_translated(now.text, language, marks)?.source, now)
}

spec fn could_be_mismatched(
  now: Sentence,
  language: Language,
  corrected: Neighbors,
  finished: [Mark],
) -> Bool {
  is_mismatched(now, language, corrected, []) or any manual in corrected.next.manuals {
    is_mismatched(now, language, corrected, finished.filter(it => it.manual == manual))
  }
}

// Keeping the mark would pass over a change in this sentence's numbers that nobody has seen.
spec fn hides(
  mark: Mark,
  now: Sentence,
  finished: [Mark],
  loaded: Release,
  corrected: Neighbors,
) -> Bool {
  opaque

  if now.manual != mark.manual { return false }
  if loaded.sentences.first_where(it => is_same_row(it, now)) is some(was) {
    return has_changed(was.text, now)
      or has_changed(now.previous, now) and not has_changed(was.previous, now)
  }

  has_changed(now.previous, now)
    or now.differing_note(mark.language) is not none
    or not was_translated(now.text, mark.language, finished, loaded)
      and could_be_mismatched(now, mark.language, corrected, finished)
}

// No sentence stays finished with other numbers than those that were translated.
pub proof fn no_changed_number_stays_finished(
  finished: List<Mark>,
  loaded: Release,
  corrected: Neighbors,
  was: Sentence,
  now: Sentence,
) {
  require loaded.sentences.has(was) and corrected.next.sentences.has(now) and is_same_row(was, now)
  require numbers.differ(was.text, now.text)
  claim every mark in carry_over(finished, loaded, corrected).kept { mark.manual != now.manual }

  prove loaded.sentences.first_where(it => is_same_row(it, now)) == was
}

// Put a kept mark back, with any of the others, and each review that appears is of a sentence that
// was there when it was marked: under its Id, or translated in the very same words.
pub proof fn no_added_review_is_hidden(
  finished: List<Mark>,
  loaded: Release,
  corrected: Neighbors,
  others: List<Mark>,
  segment: Segment,
) {
  require every it in others { finished.has(it) }
  require Backlog(corrected, others).segments.has(segment) and segment.needs_review
  require carry_over(finished, loaded, corrected).kept
    .has(Mark { manual: segment.sentence.manual, language: segment.language })
  claim loaded.sentences.any(was => is_same_row(was, segment.sentence))
    or was_translated(segment.sentence.text, segment.language, finished, loaded)

  (now, language) = (segment.sentence, segment.language)
  prove corrected.next.sentences.has(now)
  prove not hides(Mark { manual: now.manual, language }, now, finished, loaded, corrected)
  one_manual_decides(now, language, corrected, finished, others)
}

// Rewording a manual, shortening it or correcting the others never costs its mark.
pub proof fn rewording_keeps_a_mark(
  finished: List<Mark>,
  loaded: Release,
  corrected: Neighbors,
  mark: Mark,
) {
  require finished.has(mark) and is_named_in(corrected.next, mark)
  require every now in corrected.next.sentences {
    now.manual != mark.manual or any was in loaded.sentences {
      is_same_row(was, now)
        and was.previous == now.previous
        and not numbers.differ(was.text, now.text)
    }
  }

  claim carry_over(finished, loaded, corrected).kept.has(mark)
}

fn loss_of(mark: Mark, corrected: Release, reviews: List<Loss>?) -> Loss? {
  if not corrected.manuals.has(mark.manual) { return Loss { mark, reason: :no_manual } }
  if not corrected.languages.has(mark.language) { return Loss { mark, reason: :no_language } }
  known = reviews else return Loss { mark, reason: :unreadable }
  known.first_where(it => it.mark == mark)
}

// A mark finished the reviews that its manual had then. These are the ones that it didn't.
fn new_reviews(finished: [Mark], loaded: Release, corrected: Neighbors) -> List<Loss> {
  claim every mark in finished {
    result.any(it => it.mark == mark)
      == any now in corrected.next.sentences { hides(mark, now, finished, loaded, corrected) }
  }

  // Whichever marks are kept, a sentence's match is the one that it has in one of these.
  choices = corrected.next.manuals.map(manual => finished.filter(it => it.manual == manual)) + [[]]
  memories = choices.map(marks => Memory(corrected, marks))
  var reviews = List<Loss>()
  for at, sentence in corrected.next.sentences {
    invariant every mark in finished {
      reviews.any(it => it.mark == mark) == any now in corrected.next.sentences[..at] {
        hides(mark, now, finished, loaded, corrected)
      }
    }

    reason = Reason.changed_numbers(sentence.name())
    marks = marks_in_the_way(sentence, finished, loaded, corrected, memories)
    reviews += marks.map(mark => Loss { mark, reason })
  }

  reviews
}

fn marks_in_the_way(
  sentence: Sentence,
  finished: [Mark],
  loaded: Release,
  corrected: Neighbors,
  memories: [Memory],
) -> List<Mark> {
  proved require corrected.next.sentences.has(sentence)
  proved require are_memories_for(memories, finished, corrected)
  claim every mark: Mark {
    result.has(mark) == (finished.has(mark) and hides(mark, sentence, finished, loaded, corrected))
  }

  readings = corrected.readings
  marks = finished.filter(it => it.manual == sentence.manual)
  before: read Sentence? =
    loaded.sentences.first_where(it => it.id == sentence.id and it.manual == sentence.manual)
  if marks.is_empty() or has_new_numbers(sentence, before, readings) { return marks }
  if before is not none { return [] }

  // It's been added, so its match's numbers count too, unless these very words were translated.
  copies = loaded.sentences.filter(it => it.text == sentence.text)
  var in_the_way = List<Mark>()
  for at, mark in marks {
    invariant every it: Mark {
      in_the_way.has(it)
        == (marks[..at].has(it) and hides(it, sentence, finished, loaded, corrected))
    }

    // Its row may have gone, and come back with other numbers.
    if sentence.differing_note(mark.language) is not none {
      in_the_way.push(mark)
      continue
    }

    is_translated = copies.any(it => finished.has(Mark { ..mark, manual: it.manual }))
    prove is_translated == was_translated(sentence.text, mark.language, finished, loaded)
    if is_translated { continue }
    is_in_doubt = memories.any(
      it => differs_from(it.closest(sentence.text, mark.language)?.source, sentence, readings)
    )
    prove is_in_doubt == any it in memories {
      is_mismatched(sentence, mark.language, corrected, it.finished)
    }

    prove is_in_doubt == could_be_mismatched(sentence, mark.language, corrected, finished)
    if is_in_doubt { in_the_way.push(mark) }
  }

  in_the_way
}

// Its numbers aren't those that were translated, or only now differ from the last release's.
fn has_new_numbers(sentence: Sentence, before: read Sentence?, readings: Readings) -> Bool {
  differs_from(before?.text, sentence, readings)
    or differs_from(sentence.previous, sentence, readings)
      and not differs_from(before?.previous, sentence, readings)
}

fn differs_from(wording: Text?, sentence: Sentence, readings: Readings) -> Bool {
  claim result == has_changed(wording, sentence)

  wording is some(text) and readings.differ(text, sentence.text)
}
