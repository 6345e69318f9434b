// Finds the numbers in a sentence. A wrong torque or payload in a manual can hurt someone, so
// wherever it's unsure, this errs toward calling something a number.
import unicode
import ./measures { Measure }
import ./number_words { is_edge }

part proofs/numbers

fn is_numeral(c: Char) -> Bool {
  match c {
    '0'..='9' => true
    '\u{0}'..='\u{7f}' => false
    '〇' | '零' | '一' | '二' | '三' | '四' | '五' | '六' | '七' | '八' | '九' => true
    '十' | '百' | '千' | '万' | '億' | '兆' | '半' => true
    else => unicode.category(c) is :decimal_number | :letter_number | :other_number
  }
}

// What joins a fraction or a range counts as a sign too.
fn is_sign(c: Char) -> Bool {
  match c {
    '+' | '＋' | '⁺' | '±' | '∓' => true
    '-' | '－' | '⁻' | '−' | '\u{2010}'..='\u{2013}' => true
    '/' | '\u{ff0f}' | '\u{2044}' | '~' | '～' | '〜' => true
    else => false
  }
}

// Commas and colons count as points.
fn is_sign_or_point(c: Char) -> Bool { is_sign(c) or c is '.' | '．' | ',' | '，' | ':' | '：' }

// Signs and points belong to the numeral that they lead up to, so 2.5 isn't 25, and -.5 isn't .5. A
// full stop after a number is no part of it.
spec fn starts_with_number(chars: [Char]) -> Bool {
  first = chars.first() else return false
  is_numeral(first) or is_sign_or_point(first) and starts_with_number(chars[1..])
}

// The numbers that are in numerals, as they're written, in order, with a space after each.
spec fn numbers_in(chars: [Char]) -> [Char] {
  first = chars.first() else return []
  rest = chars[1..]
  if not starts_with_number(chars) { return numbers_in(rest) }
  if starts_with_number(rest) {
    [first] + numbers_in(rest)
  } else {
    [first, ' '] + numbers_in(rest)
  }
}

fn is_in_number(chars: [Char], at: Int) -> Bool {
  require 0 <= at <= chars.size
  claim result == starts_with_number(chars[at..])

  for ahead in at..chars.size {
    if is_numeral(chars[ahead]) { return true }
    if not is_sign_or_point(chars[ahead]) { return false }
  }

  false
}

// A number that's spelled out, or a sign that leads up to a number without touching a numeral.
fn word_at(chars: [Char], at: Int) -> [Char]? {
  if not is_sign(chars[at]) { return number_words.starting_at(chars, at) }
  next = at + try chars[at..].find_where(c => not is_sign(c) and not c.is_space())
  if not is_in_number(chars, next) and number_words.starting_at(chars, next) is none { return none }
  chars[at..at + 1]
}

// Where the numerals, signs and points from `from` onward end.
fn end_of_numerals(chars: [Char], from: Int) -> Int {
  require 0 <= from <= chars.size
  claim from <= result <= chars.size and not starts_with_number(chars[result..])
  claim every at in from..result { starts_with_number(chars[at..]) }

  for at in from..chars.size {
    if not is_in_number(chars, at) { return at }
  }

  chars.size
}

// A number's value is as it's written, but for a word's capitals.
data Number { value: [Char], is_in_numerals: Bool, measure: Measure }

// The number that starts at `at`, if one does.
fn number_at(chars: [Char], at: Int) -> Number? {
  require 0 <= at < chars.size
  claim never panics
  claim if result is some(it) { it.measure.is_around(chars, at, at + it.value.size) }

  is_in_numerals = is_in_number(chars, at)
  if is_in_numerals and at > 0 and is_in_number(chars, at - 1) { return none }
  value = if is_in_numerals {
    chars[at..end_of_numerals(chars, at)]
  } else {
    try word_at(chars, at)
  }

  Number { value, is_in_numerals, measure: measures.around(chars, at, at + value.size) }
}

spec fn numbers_from(chars: [Char], at: Int) -> [Number] {
  require 0 <= at <= chars.size
  decreases chars.size - at

  if at == chars.size { return [] }
  number = number_at(chars, at) else return numbers_from(chars, at + 1)
  [number] + numbers_from(chars, at + 1)
}

spec fn numerals_of(found: [Number]) -> [Char] {
  found.flat_map(it => if it.is_in_numerals { it.value + [' '] } else { [] })
}

fn read_numbers(chars: [Char]) -> List<Number> {
  claim result == numbers_from(chars, 0)
  claim numerals_of(result) == numbers_in(chars)
  claim numerals_of(result).filter(is_numeral) == chars.filter(is_numeral)

  proof numerals_are_read(chars, 0)
  proof numerals_are_kept(chars)
  var found = List<Number>()
  for at in 0..chars.size {
    if number_at(chars, at) is some(number) { found.push(number) }
  }

  found
}

pub spec fn are_same(a: Str, b: Str) -> Bool {
  opaque

  numbers_from(a.chars.list(), 0) == numbers_from(b.chars.list(), 0)
}

pub fn differ(a: Str, b: Str) -> Bool {
  claim result == not are_same(a, b)

  // No numeral can be added, dropped, changed or swapped with another unnoticed.
  claim if a.chars.list().filter(is_numeral) != b.chars.list().filter(is_numeral) { result }
  claim if numbers_in(a.chars.list()) != numbers_in(b.chars.list()) { result }
  claim if a == b { not result }

  a != b and read_numbers(a.chars.list()) != read_numbers(b.chars.list())
}

// Reading a sentence's numbers is slow, so this reads each once. Two sentences are of one kind just
// when they have the same numbers.
pub type Readings { kinds: Map<Text, Int> }
  claim every a, kind in @kinds {
    every b, other in @kinds { (kind == other) == are_same(a, b) }
  }

pub fn Readings.new(sentences: [Text]) -> Readings {
  claim every it in sentences { result.kinds.has(it) }

  chars = sentences.map(it => it.chars.list())
  found = List.filled_by(chars.size, at => read_numbers(chars[at]))
  var firsts = Map<List<Number>, Int>(), kinds = Map<Text, Int>()
  for at, sentence in sentences {
    invariant every numbers, first in firsts { 0 <= first < at and found[first] == numbers }
    invariant every text, kind in kinds { firsts.get(numbers_from(text.chars.list(), 0)) == kind }

    kinds[sentence] = firsts.get_or_insert(found[at], at)
  }

  Readings { kinds }
}

pub fn Readings.kind_of(self, sentence: Str) -> Int? { @kinds.get(sentence) }

pub fn Readings.differ(self, a: Str, b: Str) -> Bool {
  claim result == not are_same(a, b)

  if @kinds.get(a) is some(kind) and @kinds.get(b) is some(other) {
    kind != other
  } else {
    differ(a, b)
  }
}

spec fn is_number(chars: [Char]) -> Bool {
  chars.last() is some(last)
    and is_numeral(last)
    and every c in chars { is_numeral(c) or is_sign_or_point(c) }
}

// A number can't be replaced by another unnoticed, even if only a sign or a point changes, whatever
// comes before and after it.
pub proof fn another_number_is_noticed(before: [Char], was: [Char], now: [Char], after: [Char]) {
  require is_number(was) and is_number(now) and was != now
  claim numbers_in(before + was + after) != numbers_in(before + now + after)

  reads_whole_number(was, after)
  reads_whole_number(now, after)
  start_hides_nothing(before, was + after, now + after)
}

// Nor can anything be put between two numerals, or taken from there, so "1 of 23" isn't "123".
pub proof fn a_break_is_noticed(
  before: [Char],
  left: Char,
  gap: [Char],
  right: Char,
  after: [Char],
) {
  require is_numeral(left) and is_numeral(right) and gap.size > 0
  claim numbers_in(before + [left] + gap + [right] + after)
    != numbers_in(before + [left, right] + after)

  gap_adds(gap, [right] + after)
  start_hides_nothing(before, [left] + (gap + ([right] + after)), [left] + ([right] + after))
}

spec fn is_plain(chars: [Char]) -> Bool {
  chars.size > 0 and every c in chars { not is_numeral(c) and not is_sign_or_point(c) }
}

// The words round the numerals don't change how those are read.
pub proof fn other_words_keep_the_numerals(
  before: [Char],
  was: [Char],
  now: [Char],
  after: [Char],
) {
  require is_plain(was) and is_plain(now)
  claim numbers_in(before + was + after) == numbers_in(before + now + after)

  skips_words(was, after)
  skips_words(now, after)  // So either way, only the numbers in `after` are left.
  start_hides_nothing(before, was + after, now + after)
}

// `chars[from..to]` isn't blank, and cuts no Latin word in two. It has no sign, and no part of a
// number, a listed word, a unit, or a bound and the spaces round it. It may stand right beside one.
spec fn are_other_words(chars: [Char], from: Int, to: Int) -> Bool {
  require 0 <= from <= to <= chars.size

  is_edge(chars, from)
    and is_edge(chars, to)
    and (any at in from..to { not chars[at].is_space() })
    and (every at in from..to {
      not is_sign(chars[at]) and not starts_with_number(chars[at..])
    })
    and every start in 0..to {
      every end in from + 1..=chars.size {
        not number_words.is_listed(chars, start, end) and not measures.is_listed(chars, start, end)
      }
    }
}

// The sentence has other words between `before` and `after`. At its start or end, it may have none.
spec fn has_only_words_between(sentence: [Char], before: [Char], after: [Char]) -> Bool {
  (from, to) = (before.size, sentence.size - after.size)
  from <= to
    and sentence[..from] == before
    and sentence[to..] == after
    and (are_other_words(sentence, from, to) or from == to and (from == 0 or to == sentence.size))
}

// Changing other words raises no review, and nor does adding or dropping some at either end.
pub proof fn other_words_are_no_change(a: Str, b: Str, before: [Char], after: [Char]) {
  require has_only_words_between(a.chars.list(), before, after)
  require has_only_words_between(b.chars.list(), before, after)
  claim not differ(a, b)

  words_add_nothing(a.chars.list(), before, after)
  words_add_nothing(b.chars.list(), before, after)
}

pub fn list(sentence: Str) -> List<Text> {
  read_numbers(sentence.chars.list()).map(it => it.measure.written_with(it.value))
}
