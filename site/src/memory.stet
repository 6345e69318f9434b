// The translation memory, which finds the closest sentence that a language has already translated.
import ./distance { Score }
import ./numbers
import ./release { Language, Manual, Release }

// Under this, it's quicker to translate afresh than to mend an old translation.
pub const least_score = 75

pub data Match { source: Text, score: Score }

// For each sentence of a release, the old and new sentences that are close to it, best first. This
// is the slow part, and it's the same for every language, so it's worked out once. It holds the
// release, so that it can't be used with another.
pub type Neighbors { pub readonly next: Release, by_text: Map<Text, List<Match>> }

pub fn Neighbors.new(next: Release) -> Neighbors {
  var chars = Map<Text, List<Char>>()
  for text in next.past.map(it => it.source) + next.sentences.map(it => it.text) {
    if not chars.has(text) { chars[text] = text.chars.list() }
  }

  var by_text = Map<Text, List<Match>>()
  for sentence in next.sentences {
    if not by_text.has(sentence.text) { by_text[sentence.text] = close_to(sentence.text, chars) }
  }

  Neighbors { next, by_text }
}

// Of two equally close sentences, one with the same numbers is the safer to start from.
fn close_to(text: Str, candidates: Map<Text, List<Char>>) -> List<Match> {
  chars = text.chars.list()
  var found = List<Match>()
  for source, source_chars in candidates {
    score = distance.score(source_chars, chars, least_score) else continue
    found.push(Match { source, score })
  }

  found.sorted_by(it => (-it.score, numbers.differ(it.source, text)))
}

pub type Memory { neighbors: read Neighbors, translated: Set<(Language, Text)> }

// Holds the past translations, and the `finished` manuals in every language.
pub fn Memory.new(neighbors: Neighbors, finished: [Manual]) -> Memory {
  next = neighbors.next
  var translated = Set.of(next.past.map(it => (it.language, it.source)))
  for sentence in next.sentences {
    if not finished.has(sentence.manual) { continue }
    for language in next.languages { translated.add((language, sentence.text)) }
  }

  Memory { neighbors, translated }
}

pub fn Memory.closest(self, text: Text, language: Language) -> Match? {
  close = try @neighbors.by_text.get(text)
  close.first_where(it => @translated.has((language, it.source)))
}
