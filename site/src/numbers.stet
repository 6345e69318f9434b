// Finds the numbers in a sentence. A wrong torque or payload in a manual can hurt someone, so
// wherever it's unsure, this errs toward calling something a number.
import unicode

fn is_numeral(c: Char) -> Bool {
  match c {
    '0'..='9' => true
    '\u{0}'..='\u{7f}' => false
    '〇' | '一' | '二' | '三' | '四' | '五' | '六' | '七' | '八' | '九' => true
    '十' | '百' | '千' | '万' | '億' | '半' => true
    '¼'..='¾' | '¹' | '²' | '³' | '⁰'..='⁹' | '⅐'..='ⅿ' | '①'..='⑳' => true
    else => unicode.is_digit(c)
  }
}

// A sign or a point belongs to the number that follows it, so -5 isn't 5, and 2.5 isn't 25.
fn is_in_number(chars: [Char], at: Int) -> Bool {
  if is_numeral(chars[at]) { return true }
  is_sign = chars[at] is '-' | '+' | '±' | '−' | '–' | '－' | '＋'
  is_point = chars[at] is '.' | ',' | '/' | ':' | '．' | '，' | '\u{ff0f}' | '：'
  (is_sign or is_point) and at + 1 < chars.size and is_numeral(chars[at + 1])
}

// The sentence's numbers as they're written, in order, with a space after each.
fn keep_numbers(chars: [Char]) -> List<Char> {
  claim result.filter(is_numeral) == chars.filter(is_numeral)

  var kept = List<Char>()
  for at, c in chars {
    if not is_in_number(chars, at) { continue }
    kept.push(c)
    if at + 1 == chars.size or not is_in_number(chars, at + 1) { kept.push(' ') }
  }

  kept
}

pub fn differ(a: Str, b: Str) -> Bool {
  // No numeral can be added, dropped, changed or swapped with another unnoticed.
  claim if a.chars.list().filter(is_numeral) != b.chars.list().filter(is_numeral) { result }
  claim if a == b { not result }

  a != b and keep_numbers(a.chars.list()) != keep_numbers(b.chars.list())
}

pub fn list(sentence: Str) -> List<Text> {
  Text.from_chars(keep_numbers(sentence.chars.list())).words().list().map(word => "{word}")
}
