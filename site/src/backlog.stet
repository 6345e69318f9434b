// All that's left to translate, with each sentence matched against the memory. Nothing here depends
// on what's selected, or on the rates.
import ./memory { Match, Memory, Neighbors, is_closest }
import ./numbers { Readings }
import ./progress { Mark }
import ./release { Id, Language, Manual, Release, Sentence }

// How close a sentence is to a past translation. Repeats aren't a band: every copy of a sentence is
// in the same one, so choosing a band never parts a repeat from the copy that pays for it.
pub table Band | label: Str {
  exact        | "100%"
  high         | "95–99%"
  medium       | "85–94%"
  low          | "75–84%"
  no_match     | "Under 75%"
}

fn band_of(closest: Match?) -> Band {
  claim (result == :no_match) == (closest is none)
  claim if closest is some(found) {
    (result == :exact) == (found.score == 100)
      and (result == :high) == (95 <= found.score <= 99)
      and (result == :medium) == (85 <= found.score <= 94)
  }

  found = closest else return :no_match
  match found.score {
    100 => :exact
    95..=99 => :high
    85..=94 => :medium
    else => :low
  }
}

// One sentence, to go into one language.
pub type Segment {
  pub readonly sentence: Sentence,
  pub readonly language: Language,
  pub readonly closest: Match?,
  pub readonly characters: Size,
  pub readonly needs_review: Bool,
}
  // Workload is counted in the source's characters, and not in its bytes.
  claim @characters == @sentence.text.char_count()
  // The score plays no part in this. Even a perfect match from elsewhere in the manuals can't hide
  // that this sentence gave another number in the last release, or when it was translated.
  claim @needs_review
    == (@sentence.previous is some(previous) and numbers.differ(previous, @sentence.text)
      or @closest is some(found) and numbers.differ(found.source, @sentence.text)
      or @sentence.differing_note(@language) is not none)

// `readings` only saves time.
pub fn Segment.new(
  sentence: Sentence,
  language: Language,
  closest: Match?,
  readings: Readings = Readings([]),
) -> Segment {
  claim result.sentence == sentence and result.language == language and result.closest == closest

  needs_review = sentence.previous is some(previous) and readings.differ(previous, sentence.text)
    or closest is some(found) and readings.differ(found.source, sentence.text)
    or sentence.differing_note(language) is not none
  Segment { sentence, language, closest, characters: sentence.text.char_count(), needs_review }
}

// What happened to its numbers since the last release.
pub fn Segment.own_change(self) -> Text? {
  claim (result is not none)
    == (@sentence.previous is some(previous) and numbers.differ(previous, @sentence.text))

  change_from(@sentence.previous, @sentence.text)
}

// What has to happen to the numbers in its match's translation, unless `own_change` says the same.
pub fn Segment.match_change(self) -> Text? {
  change = change_from(@closest?.source, @sentence.text)
  if change == @own_change() { none } else { change }
}

// The numbers that it was translated with, and today's, if a correction has changed them.
pub fn Segment.corrected_numbers(self) -> (Text, Text)? {
  note = try @sentence.differing_note(@language)
  (numbers_or_none(note.text), numbers_or_none(@sentence.text))
}

// All of those, as in "25 → 30; match: 20 → 30; translated: 35 → 30".
pub fn Segment.number_change(self) -> Text? {
  // The list and the export show a review by this.
  claim (result is not none) == @needs_review

  var changes = List<Text>()
  if @own_change() is some(own) { changes.push(own) }
  if @match_change() is some(change) { changes.push("match: {change}") }
  if @corrected_numbers() is some((was, now)) { changes.push("translated: {was} → {now}") }
  if changes.is_empty() { none } else { changes.join("; ") }
}

// Says how the numbers differ, as in "25 → 30", if they do.
fn change_from(earlier: Text?, text: Str) -> Text? {
  was = try earlier
  if numbers.differ(was, text) { "{numbers_or_none(was)} → {numbers_or_none(text)}" } else { none }
}

fn numbers_or_none(text: Str) -> Text {
  found = numbers.list(text)
  if found.is_empty() { "none" } else { found.join(", ") }
}

// What to show the changes against. That's the close match that a translator would start from, or
// else the last release's wording, if it was different.
pub fn Segment.earlier_wording(self) -> Text? {
  if @closest is some(found) and found.score < 100 { return found.source }
  if @sentence.previous == @sentence.text { none } else { @sentence.previous }
}

pub fn Segment.band(self) -> Band { band_of(@closest) }

pub fn Segment.name(self) -> Text { "{@sentence.name()} {@language}" }

pub fn Segment.place(self) -> (Manual, Id, Language) { (@sentence.manual, @sentence.id, @language) }

pub fn Segment.is_copy_of(self, other: Segment) -> Bool {
  @language == other.language and @sentence.text == other.sentence.text
}

spec fn copies_agree(segments: [Segment]) -> Bool {
  every a in segments {
    every b in segments {
      if a.is_copy_of(b) { a.closest == b.closest }
    }
  }
}

spec fn are_matched_in(segments: [Segment], known: Memory) -> Bool {
  every it in segments { it.closest == known.closest(it.sentence.text, it.language) }
}

spec fn has_no_place_twice(segments: [Segment]) -> Bool {
  every later in 0..segments.size {
    every earlier in 0..later { segments[earlier].place() != segments[later].place() }
  }
}

pub spec fn jobs(segments: [Segment]) -> [(Sentence, Language)] {
  segments.map(it => (it.sentence, it.language))
}

// A sentence, once in each language that its manual isn't finished in.
pub spec fn jobs_for(
  sentence: Sentence,
  languages: [Language],
  finished: [Mark],
) -> [(Sentence, Language)] {
  languages
    .filter(language => not finished.has(Mark { manual: sentence.manual, language }))
    .map(language => (sentence, language))
}

pub spec fn still_to_do(
  sentences: [Sentence],
  languages: [Language],
  finished: [Mark],
) -> [(Sentence, Language)] {
  sentences.flat_map(sentence => jobs_for(sentence, languages, finished))
}

// The segments are in the release's order.
pub type Backlog {
  pub readonly manuals: List<Manual>,
  pub readonly languages: List<Language>,
  pub readonly segments: List<Segment>,
}
  claim every it in @segments { @manuals.count(manual => manual == it.sentence.manual) == 1 }
  claim every it in @segments { @languages.count(language => language == it.language) == 1 }
  claim copies_agree(@segments)
  claim has_no_place_twice(@segments)

// In each language that it's `finished` in, a manual leaves the backlog, and joins the memory that
// the others are matched against.
pub fn Backlog.new(neighbors: Neighbors, finished: [Mark]) -> Backlog {
  claim result.manuals == neighbors.next.manuals and result.languages == neighbors.next.languages
  claim jobs(result.segments)
    == still_to_do(neighbors.next.sentences, neighbors.next.languages, finished)
  claim every it in result.segments {
    is_closest(it.closest, it.sentence.text, it.language, neighbors.next, finished)
  }

  claim every it in result.segments {
    it.closest == neighbors.first_translated(it.sentence.text, it.language, finished)
  }

  next = neighbors.next
  known = Memory(neighbors, finished)
  var segments = List<Segment>()
  for at, sentence in next.sentences {
    invariant are_matched_in(segments, known) and has_no_place_twice(segments)
    invariant jobs(segments) == still_to_do(next.sentences[..at], next.languages, finished)
    invariant every it in segments { next.sentences[..at].has(it.sentence) }

    spec earlier = jobs(segments)
    for done, language in next.languages {
      invariant jobs(segments) == earlier + jobs_for(sentence, next.languages[..done], finished)
      invariant has_no_place_twice(segments)
      invariant every it in segments {
        next.sentences[..at].has(it.sentence)
          or it.sentence == sentence and next.languages[..done].has(it.language)
      }

      if finished.has(Mark { manual: sentence.manual, language }) { continue }
      closest = known.closest(sentence.text, language)
      segments.push(Segment(sentence, language, closest, readings: neighbors.readings))
    }
  }

  Backlog { manuals: next.manuals, languages: next.languages, segments }
}

pub fn Backlog.only(self, is_kept: fn(Segment) -> Bool) -> Backlog {
  claim result.manuals == @manuals and result.segments == @segments.filter(is_kept)

  Backlog { ..self, segments: @segments.filter(is_kept) }
}
