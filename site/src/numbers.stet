// Finds the numbers in a sentence. A wrong torque or payload in a manual can hurt someone, so
// wherever it's unsure, this errs toward calling something a number.
import unicode

fn is_numeral(c: Char) -> Bool {
  match c {
    '0'..='9' => true
    '\u{0}'..='\u{7f}' => false
    '〇' | '零' | '一' | '二' | '三' | '四' | '五' | '六' | '七' | '八' | '九' => true
    '十' | '百' | '千' | '万' | '億' | '兆' | '半' => true
    else => unicode.category(c) is :decimal_number | :letter_number | :other_number
  }
}

// A mark is a sign, a point, or what joins a fraction or a range.
fn is_mark(c: Char) -> Bool {
  match c {
    '+' | '＋' | '⁺' | '±' | '∓' => true
    '-' | '－' | '⁻' | '−' | '\u{2010}'..='\u{2013}' => true
    '.' | '．' | ',' | '，' | ':' | '：' => true
    '/' | '\u{ff0f}' | '\u{2044}' | '~' | '～' | '〜' => true
    else => false
  }
}

// Marks belong to the numeral that they lead up to, so 2.5 isn't 25, and -.5 isn't .5. A full stop
// after a number is no part of it.
fn is_in_number(chars: [Char], at: Int) -> Bool {
  for c in chars[at..] {
    if is_numeral(c) { return true }
    if not is_mark(c) { return false }
  }

  false
}

// The sentence's numbers as they're written, in order, with a space after each.
fn keep_numbers(chars: [Char]) -> List<Char> {
  claim result.filter(is_numeral) == chars.filter(is_numeral)

  var kept = List<Char>()
  for at, c in chars {
    if not is_in_number(chars, at) { continue }
    kept.push(c)
    if not is_in_number(chars, at + 1) { kept.push(' ') }
  }

  kept
}

pub fn differ(a: Str, b: Str) -> Bool {
  // No numeral can be added, dropped, changed or swapped with another unnoticed.
  claim if a.chars.list().filter(is_numeral) != b.chars.list().filter(is_numeral) { result }
  claim if a == b { not result }

  a != b and keep_numbers(a.chars.list()) != keep_numbers(b.chars.list())
}

pub fn list(sentence: Str) -> List<Text> {
  Text.from_chars(keep_numbers(sentence.chars.list())).words().list().map(word => "{word}")
}
