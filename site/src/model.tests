// A slow, plain version of the estimate, for tests to compare the page with. It shares only the
// invented release and the types of its inputs with the real code.
import ./invent
import ./progress { Mark }
import ./rates { Rates }
import ./release { Language, Manual, Release, Sentence }
import ./selection { Facet }
import ./demo

pub data Entry {
  sentence: Sentence,
  language: Language,
  score: Int,
  needs_review: Bool,
  class: Text = "",
  work: Int = 0,
}

pub fn edits_between(a: [Char], b: [Char]) -> Int {
  var above = List.filled_by(b.size + 1, j => Int(j))
  for i, x in a {
    var row: List<Int> = [i + 1]
    for j, y in b {
      row.push(if x == y { above[j] } else { 1 + min(above[j], min(above[j + 1], row[j])) })
    }

    above = row
  }

  above[b.size]
}

fn score_of(a: Str, b: Str) -> Int {
  longest = max(a.char_count(), b.char_count())
  100 - (100 * edits_between(a.chars.list(), b.chars.list())).ceil_div(longest)
}

// These aren't all of Unicode's numerals, but there are some of each kind.
pub const numerals = Set.of(
  "0123456789０１２３４５６７８９〇零一二三四五六七八九十百千万億兆半½⅓²⁴₂①㉑❶Ⅳ٣".chars.list()
)

pub const signs = "+＋⁺±∓-－⁻−\u{2010}\u{2011}\u{2012}\u{2013}/\u{ff0f}\u{2044}~～〜".chars.list()
pub const signs_and_points = Set.of(signs + ".．,，:：".chars.list())

// The units and bounds that the translators asked for. The page knows a few more.
pub const units: List<Text> = [
  "µm", "mm", "cm", "m", "mm/s", "m/s", "g", "kg", "N", "N·m", "Nm", "V", "A", "mA", "W", "kW",
  "Hz", "kPa", "MPa", "°C", "°F", "℃", "°", "%", "ms", "s", "min", "h", "seconds", "minutes",
  "hours", "days", "秒", "分", "時間", "日", "度",
]

pub const bounds_before: List<Text> = [
  "<", ">", "≤", "≥", "at least", "at most", "more than", "less than", "up to", "最大", "最小",
]

pub const bounds_after: List<Text> = [
  "or more", "or less", "or above", "or below", "以上", "以下", "未満", "以内",
]

pub fn run_together(left: Str, right: Str) -> Bool {
  [left.bytes.last(), right.bytes.first()].all(it => it is some('a'..='z' | 'A'..='Z'))
}

// Adds the unit and the bounds to a number, given the text on each side of it.
fn with_measure(before: Str, number: Str, after: Str) -> Text {
  lead = before.trim().lower_ascii()
  opening = bounds_before.first_where(
    it => lead.strip_suffix(it) is some(rest) and not run_together(rest, it)
  )
  unit = units.filter(it => begins_with(after.trim(), it)).max_by(it => it.size) else ""
  tail = after.trim()[unit.size..].trim().lower_ascii()
  closing = bounds_after.first_where(it => begins_with(tail, it))
  parts: List<Text> = [opening else "", number, unit.replace("Nm", "N·m"), closing else ""]
  parts.filter(it => it != "").join(" ")
}

fn begins_with(text: Str, start: Str) -> Bool {
  text.strip_prefix(start) is some(rest) and not run_together(start, rest)
}

// Reads the text from its end. It leaves out number words, which numbers.tests checks by value.
pub fn numbers_in(text: Str) -> List<Text> {
  chars = text.chars.list()
  var spans = List<(Int, Int)>(), is_inside = false, is_leading_up = false
  for at, c in reverse chars {
    if is_inside and (numerals.has(c) or signs_and_points.has(c)) {
      spans[0].0 = at
      continue
    }

    is_inside = numerals.has(c)
    is_leading_up = is_inside or is_leading_up and (c == ' ' or signs.has(c))
    if is_leading_up and c != ' ' { spans.insert(0, (at, at + 1)) }
  }

  spans.map(
    ((from, to)) => with_measure(
      Text.from_chars(chars[..from]),
      Text.from_chars(chars[from..to]),
      Text.from_chars(chars[to..]),
    )
  )
}

pub fn has_changed(from: Text?, to: Str) -> Bool { numbers_in(from else to) != numbers_in(to) }

pub fn everywhere(manuals: [Manual]) -> List<Mark> {
  manuals.flat_map(manual => demo.targets.map(language => Mark { manual, language }))
}

// In each language, matches every sentence of the unfinished manuals against every translation.
pub fn matched(next: Release, finished: List<Mark> = []) -> List<Entry> {
  marked = next.sentences.filter(it => finished.any(mark => mark.manual == it.manual))
  sources =
    Map.of(next.past.map(it => it.source) + marked.map(it => it.text), it => (it, numbers_in(it)))
  var entries = List<Entry>()
  for sentence in next.sentences {
    own_numbers = numbers_in(sentence.text)
    var ranks = Map<Text, (Int, Bool)>()
    for source, its_numbers in sources {
      ranks[source] = (score_of(source, sentence.text), its_numbers == own_numbers)
    }

    was_renumbered = numbers_in(sentence.previous else sentence.text) != own_numbers
    for language in next.languages {
      manuals = finished.filter(it => it.language == language).map(it => it.manual)
      if manuals.has(sentence.manual) { continue }
      done = marked.filter(it => manuals.has(it.manual)).map(it => it.text)
      known = next.past.filter(it => it.language == language).map(it => it.source) + done
      (score, has_same_numbers) = known.filter_map(it => ranks.get(it)).max() else (0, true)
      entries.push(Entry {
        sentence,
        language,
        score,
        needs_review: was_renumbered or score >= 75 and not has_same_numbers,
      })
    }
  }

  entries
}

pub fn Entry.is_in(self, picked: [Facet]) -> Bool {
  (manuals, languages, bands) = (
    picked.filter(it => it is :manual(_)),
    picked.filter(it => it is :language(_)),
    picked.filter(it => it is :band(_)),
  )
  band: Facet = match @score {
    100 => :band(:exact)
    95..=99 => :band(:high)
    85..=94 => :band(:medium)
    75..=84 => :band(:low)
    else => :band(:no_match)
  }

  (manuals.is_empty() or manuals.has(:manual(@sentence.manual)))
    and (languages.is_empty() or languages.has(:language(@language)))
    and (bands.is_empty() or bands.has(band))
    and (@needs_review or not picked.has(:review))
}

const usual_rates = Rates { unchanged: 0, repeated: 10, high: 20, medium: 40, low: 60, review: 50 }

// Charges the entries as one selection.
pub fn charged(entries: [Entry], prices: Rates = usual_rates) -> List<Entry> {
  var priced = List<Entry>()
  for at, entry in entries {
    is_repeat = entries[..at].any(
      it => it.language == entry.language and it.sentence.text == entry.sentence.text
    )
    (first_class, first_rate) = match entry.score {
      100 => ("unchanged", Int(prices.unchanged))
      95..=99 => ("similar", Int(prices.high))
      85..=94 => ("similar", Int(prices.medium))
      75..=84 => ("similar", Int(prices.low))
      else => ("new", 100)
    }

    var class: Text = first_class, rate = first_rate
    if is_repeat and entry.score < 100 { (class, rate) = ("repeated", min(rate, prices.repeated)) }
    if entry.needs_review { rate = max(rate, prices.review) }
    var work = (entry.characters() * rate + 99) / 100
    if class != "new" and work == entry.characters() { work -= 1 }
    priced.push(Entry { ..entry, class, work })
  }

  priced
}

pub fn Entry.characters(self) -> Int { @sentence.text.char_count() }

pub fn work(entries: [Entry]) -> Int { charged(entries).sum(it => it.work) }

pub const first_release = invent.next_release(1, :japanese)
pub const first_entries = matched(first_release)
