// The translation memory, which finds the closest sentence that a language has already translated.
import ./distance { Score }
import ./numbers { Readings }
import ./progress { Mark, agree_in }
import ./release { Language, Manual, Release, Sentence }

part proofs/memory

// Under this, it's quicker to translate afresh than to mend an old translation.
pub const least_score = 75

pub data Match { source: Text, score: Score }

spec fn likeness(source: Str, text: Str) -> Int {
  distance.likeness(source.chars.list(), text.chars.list())
}

pub spec fn is_translated(
  next: Release,
  finished: [Mark],
  language: Language,
  source: Text,
) -> Bool {
  next.past.any(it => it.language == language and it.source == source)
    or next.languages.has(language) and is_in_finished(next.sentences, finished, language, source)
}

spec fn is_in_finished(
  sentences: [Sentence],
  finished: [Mark],
  language: Language,
  source: Text,
) -> Bool {
  sentences.any(it => finished.has(Mark { manual: it.manual, language }) and it.text == source)
}

// Of all that has been translated into `language`, `found` is the most like `text`, and it has the
// same numbers if any that's as close does. It's none just when nothing there scores 75%.
pub spec fn is_closest(
  found: Match?,
  text: Text,
  language: Language,
  next: Release,
  finished: [Mark],
) -> Bool {
  best = found else return every source: Text {
    if is_translated(next, finished, language, source) { likeness(source, text) < 75 }
  }

  is_translated(next, finished, language, best.source)
    and is_match(best, text)
    and every source: Text {
      if is_translated(next, finished, language, source) { is_no_worse(best.source, source, text) }
    }
}

spec fn is_match(found: Match, text: Str) -> Bool {
  found.score == likeness(found.source, text) and found.score >= 75
}

spec fn is_no_worse(source: Str, other: Str, text: Str) -> Bool {
  likeness(source, text) > likeness(other, text)
    or likeness(source, text) == likeness(other, text)
      and (numbers.are_same(source, text) or not numbers.are_same(other, text))
}

spec fn are_ranked(close: [Match], text: Str) -> Bool {
  (every it in close { is_match(it, text) }) and every later in 0..close.size {
    every earlier in 0..later {
      is_no_worse(close[earlier].source, close[later].source, text)
    }
  }
}

// Where a match can come from: one language's past translations, or a manual once it's finished.
type Origin = past(Language) | manual(Manual)

spec fn comes_from(origin: Origin, next: Release, source: Text) -> Bool {
  match origin {
    :past(language) => next.past.any(it => it.language == language and it.source == source)
    :manual(manual) => next.sentences.any(it => it.manual == manual and it.text == source)
  }
}

spec fn are_neighbors(close: [Match], text: Str, next: Release) -> Bool {
  are_ranked(close, text) and every origin: Origin {
    every source: Text {
      if comes_from(origin, next, source) and likeness(source, text) >= 75 {
        close.any(
          it => comes_from(origin, next, it.source) and is_no_worse(it.source, source, text)
        )
      }
    }
  }
}

// For each sentence of a release, the closest sentence from each origin, best first. No other could
// be its match, whatever is finished. This is the slow part, so it's worked out once. It holds the
// release, so that it can't be used with another.
pub type Neighbors {
  pub readonly next: Release,
  pub readonly readings: Readings,
  by_text: Map<Text, List<Match>>,
}
  claim every sentence in @next.sentences { @by_text.has(sentence.text) }
  claim every text, close in @by_text { are_neighbors(close, text, @next) }

// Some of a release's sentences and their neighbors, so that several cores can share the work.
pub type Share { next: Release, by_text: Map<Text, List<Match>> }
  claim every text, close in @by_text { are_neighbors(close, text, @next) }

// Deals the sentences into `hands`, and matches one hand.
pub fn Share.new(next: Release, hand: Size, hands: Size) -> Share {
  require hand < hands

  texts = Set.of(next.sentences.map(it => it.text)).keys()
  dealt = texts.chunks(hands).filter_map(round => round.get(hand))
  var by_text = Map<Text, List<Match>>()
  add_neighbors(edit by_text, dealt, next, readings_of(next))
  Share { next, by_text }
}

// Whatever the `shares` leave out is matched here.
pub fn Neighbors.new(next: Release, shares: [Share] = []) -> Neighbors {
  claim result.next == next

  var by_text = Map<Text, List<Match>>()
  for share in shares {
    if share.next != next { continue }
    for text, close in share.by_text { by_text[text] = close }
  }

  readings = readings_of(next)
  add_neighbors(edit by_text, next.sentences.map(it => it.text), next, readings)
  Neighbors { next, readings, by_text }
}

spec fn are_read(next: Release, readings: Readings) -> Bool {
  (every it in next.past { readings.kind_of(it.source) is not none })
    and every it in next.sentences { readings.kind_of(it.text) is not none }
}

fn readings_of(next: Release) -> Readings {
  claim are_read(next, result)

  texts = next.past.map(it => it.source)
    + next.sentences.map(it => it.text)
    + next.sentences.filter_map(it => it.previous)
  Readings(Set.of(texts).keys())
}

data Candidate { source: Text, chars: List<Char>, numbers: Int? }

fn add_neighbors(
  edit by_text: Map<Text, List<Match>>,
  texts: [Text],
  next: Release,
  readings: Readings,
) {
  proved require are_read(next, readings)
  proved require every text in texts { next.sentences.any(it => it.text == text) }
  proved require every text, close in by_text { are_neighbors(close, text, next) }
  claim every text in texts { by_text.has(text) }
  claim every text, close in by_text { are_neighbors(close, text, next) }

  if texts.all(text => by_text.has(text)) { return }
  held = holdings(next)
  sources = Set.of(held.map(it => it.1)).keys()
  candidates = sources.map(it => candidate_for(it, readings))
  groups = groups_of(held, sources)
  for text in texts {
    if by_text.has(text) { continue }
    own = candidate_for(text, readings)
    ranks = candidates.map(it => rank_of(it, own))
    best = best_of_each(groups, ranks)
    close = best.map(at => Match { source: sources[at], score: ranks[at] / 2 })
    proof best_are_neighbors(close, text, next, held, groups, sources, ranks, best)
    by_text[text] = close
  }
}

fn holdings(next: Release) -> List<(Origin, Text)> {
  claim every origin: Origin {
    every source: Text {
      result.has((origin, source)) == comes_from(origin, next, source)
    }
  }

  next.past.map(it => (Origin.past(it.language), it.source))
    + next.sentences.map(it => (Origin.manual(it.manual), it.text))
}

// Where one origin's sentences are among the sources.
data Group { origin: Origin, places: List<Int> }

spec fn are_groups(groups: [Group], held: [(Origin, Text)], sources: [Text]) -> Bool {
  (every it in held { groups.any(group => group.origin == it.0) }) and every group in groups {
    (every at in group.places { 0 <= at < sources.size })
      and every at, source in sources { group.places.has(at) == held.has((group.origin, source)) }
  }
}

fn groups_of(held: [(Origin, Text)], sources: [Text]) -> List<Group> {
  claim are_groups(result, held, sources)

  pairs = Set.of(held)
  places = List.filled_by(sources.size, at => at)
  Set.of(held.map(it => it.0))
    .keys()
    .map(origin => Group { origin, places: places.filter(at => pairs.has((origin, sources[at]))) })
}

fn candidate_for(source: Text, readings: Readings) -> Candidate {
  Candidate { source, chars: source.chars.list(), numbers: readings.kind_of(source) }
}

// Twice the score, or 0 for no match. Of two equally close sentences, one with the same numbers is
// the safer to start from, so that has one more.
spec fn rank(source: Str, text: Str) -> Int {
  if likeness(source, text) < 75 { return 0 }
  2 * likeness(source, text) + Int(numbers.are_same(source, text))
}

fn rank_of(candidate: Candidate, own: Candidate) -> Int {
  proved require candidate.chars == candidate.source.chars.list()
    and own.chars == own.source.chars.list()
  proved require (candidate.numbers == own.numbers)
    == numbers.are_same(candidate.source, own.source)
  claim result == rank(candidate.source, own.source) and 0 <= result <= 201

  score = distance.score(candidate.chars, own.chars, least_score) else return 0
  2 * score + Int(candidate.numbers == own.numbers)
}

// The place of each group's best match, best first. Any tie goes to the earlier place.
fn best_of_each(groups: [Group], ranks: [Int]) -> List<Int> {
  proved require every group in groups {
    every at in group.places { 0 <= at < ranks.size }
  }

  claim are_best(result, groups, ranks)

  groups
    .filter_map(group => group.places.max_by(at => ranks[at]))
    .filter(at => ranks[at] > 0)
    .sorted_by(at => (-ranks[at], at))
}

spec fn are_best(best: [Int], groups: [Group], ranks: [Int]) -> Bool {
  (every at in best { 0 <= at < ranks.size and ranks[at] > 0 })
    and (every later in 0..best.size {
      every earlier in 0..later { ranks[best[earlier]] >= ranks[best[later]] }
    })
    and every group in groups {
      every at in group.places {
        if 0 <= at < ranks.size and ranks[at] > 0 {
          best.any(it => group.places.has(it) and ranks[it] >= ranks[at])
        }
      }
    }
}

// This settles any tie that `is_closest` leaves open.
pub spec fn Neighbors.first_translated(
  self,
  text: Text,
  language: Language,
  finished: [Mark],
) -> Match? {
  close = @by_text.get(text) else return none
  close.first_where(it => is_translated(@next, finished, language, it.source))
}

pub proof fn other_marks_change_no_match(
  neighbors: Neighbors,
  text: Text,
  language: Language,
  a: [Mark],
  b: [Mark],
) {
  require agree_in(language, a, b)
  claim neighbors.first_translated(text, language, a)
    == neighbors.first_translated(text, language, b)
}

pub type Memory {
  pub readonly neighbors: read Neighbors,
  translated: Set<(Language, Text)>,
  pub readonly finished: ProofOnly<List<Mark>>,
}
  claim every language: Language {
    every source: Text {
      @translated.has((language, source))
        == is_translated(@neighbors.next, @finished, language, source)
    }
  }

// Holds the past translations, and each manual in the languages that it's `finished` in.
pub fn Memory.new(neighbors: Neighbors, finished: [Mark]) -> Memory {
  claim identical(result.neighbors, neighbors) and result.finished == finished

  next = neighbors.next
  var translated = Set.of(next.past.map(it => (it.language, it.source)))
  spec past = translated
  for at, sentence in next.sentences {
    invariant every language: Language {
      every source: Text {
        translated.has((language, source))
          == (past.has((language, source))
            or next.languages.has(language)
              and is_in_finished(next.sentences[..at], finished, language, source))
      }
    }

    spec earlier = translated
    for done, language in next.languages {
      invariant every other: Language {
        every source: Text {
          translated.has((other, source))
            == (earlier.has((other, source))
              or source == sentence.text
                and next.languages[..done].has(other)
                and finished.has(Mark { manual: sentence.manual, language: other }))
        }
      }

      if finished.has(Mark { manual: sentence.manual, language }) {
        translated.add((language, sentence.text))
      }
    }
  }

  Memory { neighbors, translated, finished: proof_only(finished) }
}

pub fn Memory.closest(self, text: Text, language: Language) -> Match? {
  proved require @neighbors.next.sentences.any(it => it.text == text)
  claim is_closest(result, text, language, @neighbors.next, @finished)
  claim result == @neighbors.first_translated(text, language, @finished)

  close = try @neighbors.by_text.get(text)
  proof first_is_closest(close, text, language, @neighbors.next, @finished)
  close.first_where(it => @translated.has((language, it.source)))
}
