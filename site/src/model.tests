// A slow, plain version of the estimate, for tests to compare the page with. It shares only the
// invented release with the real code.
import ./invent
import ./release { Language, Manual, Release, Sentence }

pub data Entry {
  sentence: Sentence,
  language: Language,
  score: Int,
  needs_review: Bool,
  class: Text = "",
  work: Int = 0,
}

pub fn edits_between(a: [Char], b: [Char]) -> Int {
  var above = List.filled_by(b.size + 1, j => Int(j))
  for i, x in a {
    var row: List<Int> = [i + 1]
    for j, y in b {
      row.push(if x == y { above[j] } else { 1 + min(above[j], min(above[j + 1], row[j])) })
    }

    above = row
  }

  above[b.size]
}

fn score_of(a: Str, b: Str) -> Int {
  longest = max(a.char_count(), b.char_count())
  100 - (100 * edits_between(a.chars.list(), b.chars.list())).ceil_div(longest)
}

fn digits(text: Str) -> List<Char> { text.chars.list().filter(c => c.is_digit()) }

// Matches every sentence of the unfinished manuals against every translation.
pub fn matched(next: Release, finished: List<Manual> = []) -> List<Entry> {
  done = next.sentences.filter(it => finished.has(it.manual)).map(it => it.text)
  sources = Set.of(next.past.map(it => it.source) + done)
  var entries = List<Entry>()
  for sentence in next.sentences.filter(it => not finished.has(it.manual)) {
    var ranks = Map<Text, (Int, Bool)>()
    for source in sources {
      ranks[source] = (score_of(source, sentence.text), digits(source) == digits(sentence.text))
    }

    was_renumbered = digits(sentence.previous else sentence.text) != digits(sentence.text)
    for language in next.languages {
      known = next.past.filter(it => it.language == language).map(it => it.source) + done
      (score, has_same_digits) = known.filter_map(it => ranks.get(it)).max() else (0, true)
      entries.push(Entry {
        sentence,
        language,
        score,
        needs_review: was_renumbered or score >= 75 and not has_same_digits,
      })
    }
  }

  entries
}

// Charges the entries as one selection, at the usual rates.
pub fn charged(entries: [Entry]) -> List<Entry> {
  var priced = List<Entry>()
  for at, entry in entries {
    is_repeat = entries[..at].any(
      it => it.language == entry.language and it.sentence.text == entry.sentence.text
    )
    (class, rate) = match entry.score {
      100 => ("unchanged", 0)
      _ if is_repeat => ("repeated", 10)
      95..=99 => ("similar", 20)
      85..=94 => ("similar", 40)
      75..=84 => ("similar", 60)
      else => ("new", 100)
    }

    work = (entry.characters() * max(rate, if entry.needs_review { 50 } else { 0 }) + 99) / 100
    priced.push(Entry { ..entry, class, work })
  }

  priced
}

pub fn Entry.characters(self) -> Int { @sentence.text.char_count() }

pub fn work(entries: [Entry]) -> Int { charged(entries).sum(it => it.work) }

pub const first_release = invent.next_release(1, :japanese)
pub const first_entries = matched(first_release)
