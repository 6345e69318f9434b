// The translation memory, which finds the closest sentence that a language has already translated.
import ./distance { Score }
import ./numbers
import ./progress { Mark, agree_in }
import ./release { Language, Release, Sentence }

// Under this, it's quicker to translate afresh than to mend an old translation.
pub const least_score = 75

pub data Match { source: Text, score: Score }

spec fn likeness(source: Str, text: Str) -> Int {
  distance.likeness(source.chars.list(), text.chars.list())
}

pub spec fn is_translated(
  next: Release,
  finished: [Mark],
  language: Language,
  source: Text,
) -> Bool {
  next.past.any(it => it.language == language and it.source == source)
    or next.languages.has(language) and is_in_finished(next.sentences, finished, language, source)
}

spec fn is_in_finished(
  sentences: [Sentence],
  finished: [Mark],
  language: Language,
  source: Text,
) -> Bool {
  sentences.any(it => finished.has(Mark { manual: it.manual, language }) and it.text == source)
}

// Of all that has been translated into `language`, `found` is the most like `text`, and it has the
// same numbers if any that's as close does. It's none just when nothing there scores 75%.
pub spec fn is_closest(
  found: Match?,
  text: Text,
  language: Language,
  next: Release,
  finished: [Mark],
) -> Bool {
  best = found else return every source: Text {
    if is_translated(next, finished, language, source) { likeness(source, text) < 75 }
  }

  is_translated(next, finished, language, best.source)
    and is_match(best, text)
    and every source: Text {
      if is_translated(next, finished, language, source) { is_no_worse(best.source, source, text) }
    }
}

spec fn is_match(found: Match, text: Str) -> Bool {
  found.score == likeness(found.source, text) and found.score >= 75
}

spec fn is_no_worse(source: Str, other: Str, text: Str) -> Bool {
  likeness(source, text) > likeness(other, text)
    or likeness(source, text) == likeness(other, text)
      and (numbers.are_same(source, text) or not numbers.are_same(other, text))
}

spec fn are_ranked(close: [Match], text: Str) -> Bool {
  (every it in close { is_match(it, text) }) and every later in 0..close.size {
    every earlier in 0..later {
      is_no_worse(close[earlier].source, close[later].source, text)
    }
  }
}

spec fn is_in_release(next: Release, source: Text) -> Bool {
  next.past.any(it => it.source == source) or next.sentences.any(it => it.text == source)
}

spec fn are_neighbors(close: [Match], text: Str, next: Release) -> Bool {
  are_ranked(close, text) and every source: Text {
    if is_in_release(next, source) and likeness(source, text) >= 75 {
      close.any(it => it.source == source)
    }
  }
}

// For each sentence of a release, the old and new sentences that are close to it, best first. This
// is the slow part, and it's the same for every language, so it's worked out once. It holds the
// release, so that it can't be used with another.
pub type Neighbors { pub readonly next: Release, by_text: Map<Text, List<Match>> }
  claim every sentence in @next.sentences { @by_text.has(sentence.text) }
  claim every text, close in @by_text { are_neighbors(close, text, @next) }

pub fn Neighbors.new(next: Release) -> Neighbors {
  claim result.next == next

  var chars = Map<Text, List<Char>>()
  for text in next.past.map(it => it.source) + next.sentences.map(it => it.text) {
    if not chars.has(text) { chars[text] = text.chars.list() }
  }

  var by_text = Map<Text, List<Match>>()
  prove every source: Text {
    if is_in_release(next, source) { chars.has(source) }
  }

  for sentence in next.sentences {
    if not by_text.has(sentence.text) { by_text[sentence.text] = close_to(sentence.text, chars) }
  }

  Neighbors { next, by_text }
}

// Of two equally close sentences, one with the same numbers is the safer to start from.
fn close_to(text: Str, candidates: Map<Text, List<Char>>) -> List<Match> {
  proved require every source, source_chars in candidates { source_chars == source.chars.list() }
  claim are_ranked(result, text)
  claim every source, _ in candidates {
    if likeness(source, text) >= 75 { result.any(it => it.source == source) }
  }

  chars = text.chars.list()
  var found = List<Match>()
  for source, source_chars in candidates {
    score = distance.score(source_chars, chars, least_score) else continue
    found.push(Match { source, score })
  }

  found.sorted_by(it => (-it.score, numbers.differ(it.source, text)))
}

// This settles any tie that `is_closest` leaves open.
pub spec fn Neighbors.first_translated(
  self,
  text: Text,
  language: Language,
  finished: [Mark],
) -> Match? {
  close = @by_text.get(text) else return none
  close.first_where(it => is_translated(@next, finished, language, it.source))
}

pub proof fn other_marks_change_no_match(
  neighbors: Neighbors,
  text: Text,
  language: Language,
  a: [Mark],
  b: [Mark],
) {
  require agree_in(language, a, b)
  claim neighbors.first_translated(text, language, a)
    == neighbors.first_translated(text, language, b)
}

pub type Memory {
  pub readonly neighbors: read Neighbors,
  translated: Set<(Language, Text)>,
  pub readonly finished: ProofOnly<List<Mark>>,
}
  claim every language: Language {
    every source: Text {
      @translated.has((language, source))
        == is_translated(@neighbors.next, @finished, language, source)
    }
  }

// Holds the past translations, and each manual in the languages that it's `finished` in.
pub fn Memory.new(neighbors: Neighbors, finished: [Mark]) -> Memory {
  claim identical(result.neighbors, neighbors) and result.finished == finished

  next = neighbors.next
  var translated = Set.of(next.past.map(it => (it.language, it.source)))
  spec past = translated
  for at, sentence in next.sentences {
    invariant every language: Language {
      every source: Text {
        translated.has((language, source))
          == (past.has((language, source))
            or next.languages.has(language)
              and is_in_finished(next.sentences[..at], finished, language, source))
      }
    }

    spec earlier = translated
    for done, language in next.languages {
      invariant every other: Language {
        every source: Text {
          translated.has((other, source))
            == (earlier.has((other, source))
              or source == sentence.text
                and next.languages[..done].has(other)
                and finished.has(Mark { manual: sentence.manual, language: other }))
        }
      }

      if finished.has(Mark { manual: sentence.manual, language }) {
        translated.add((language, sentence.text))
      }
    }
  }

  Memory { neighbors, translated, finished: proof_only(finished) }
}

pub fn Memory.closest(self, text: Text, language: Language) -> Match? {
  proved require @neighbors.next.sentences.any(it => it.text == text)
  claim is_closest(result, text, language, @neighbors.next, @finished)
  claim result == @neighbors.first_translated(text, language, @finished)

  close = try @neighbors.by_text.get(text)
  close.first_where(it => @translated.has((language, it.source)))
}
