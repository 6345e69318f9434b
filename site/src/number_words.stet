// Numbers that are spelled out in one of the source languages.

part proofs/number_words

// "First" is left out, since it usually opens a step. A change to "second" is still noticed.
const english_words = """
  zero one two three four five six seven eight nine ten eleven twelve thirteen fourteen fifteen
  sixteen seventeen eighteen nineteen twenty thirty forty fifty sixty seventy eighty ninety
  hundred thousand million billion dozen half quarter once twice single double triple plus minus
  second third fourth fifth sixth seventh eighth ninth tenth eleventh twelfth
  """

// Kanji such as 三 are numerals, so only kana are here.
const japanese_words = """
  ゼロ ひとつ ふたつ みっつ よっつ いつつ むっつ ななつ やっつ ここのつ ひとり ふたり プラス マイナス
  """

const words: List<List<Char>> =
  (english_words.words().list() + japanese_words.words().list()).map(word => word.chars.list())

const initials = Set.of(words.map(word => word[0]))
const has_every_initial: Bool = words.all(word => word.size > 0 and initials.has(word[0]))

fn is_latin(c: Char) -> Bool { c is 'a'..='z' | 'A'..='Z' }

// An English word has to be whole, so "often" has no ten in it. Japanese has no spaces to go by.
pub fn is_edge(chars: [Char], at: Int) -> Bool {
  not (0 < at < chars.size and is_latin(chars[at - 1]) and is_latin(chars[at]))
}

spec fn spans(word: [Char], chars: [Char], from: Int) -> Bool {
  0 <= from
    and from + word.size <= chars.size
    and is_edge(chars, from)
    and is_edge(chars, from + word.size)
    and every at, letter in word { chars[from + at].lower_ascii() == letter }
}

fn is_at(word: [Char], chars: [Char], from: Int) -> Bool {
  proved require 0 <= from <= chars.size and is_edge(chars, from)
  claim result == spans(word, chars, from)

  if word.size > chars.size - from { return false }
  for at, letter in word {
    if chars[from + at].lower_ascii() != letter { return false }
  }

  is_edge(chars, from + word.size)
}

fn find_word(chars: [Char], at: Int) -> Size? {
  proved require 0 <= at <= chars.size and is_edge(chars, at)
  claim if result is some(found) { found < words.size and spans(words[found], chars, at) }
  claim every earlier in 0..(result else words.size) { not spans(words[earlier], chars, at) }

  words.find_where(word => is_at(word, chars, at))
}

pub fn starting_at(chars: [Char], at: Int) -> [Char]? {
  require 0 <= at < chars.size
  claim if result is some(word) {
    word.size > 0 and spans(word, chars, at) and any listed in words { listed == word }
  } else {
    every word in words { not spans(word, chars, at) }
  }

  prove has_every_initial

  if not is_edge(chars, at) or not initials.has(chars[at].lower_ascii()) { return none }
  words[try find_word(chars, at)]
}

pub spec fn is_listed(chars: [Char], from: Int, to: Int) -> Bool {
  any word in words { word.size == to - from and spans(word, chars, from) }
}
