// Numbers that are spelled out in one of the source languages.

// "First" is left out, since it usually opens a step. A change to "second" is still noticed.
const english_words = """
  zero one two three four five six seven eight nine ten eleven twelve thirteen fourteen fifteen
  sixteen seventeen eighteen nineteen twenty thirty forty fifty sixty seventy eighty ninety
  hundred thousand million billion dozen half quarter once twice single double triple plus minus
  second third fourth fifth sixth seventh eighth ninth tenth eleventh twelfth
  """

// Kanji such as 三 are numerals, so only kana are here.
const japanese_words = """
  ゼロ ひとつ ふたつ みっつ よっつ いつつ むっつ ななつ やっつ ここのつ ひとり ふたり プラス マイナス
  """

const english = Set.of(english_words.words().list().map(word => word.chars.list()))
const japanese = japanese_words.words().list().map(word => word.chars.list())
const japanese_initials = Set.of(japanese.map(word => word[0]))

fn is_latin(c: Char) -> Bool { c is 'a'..='z' | 'A'..='Z' }

// An English word has to be whole, so "often" has no ten in it. Japanese has no spaces to go by.
pub fn starting_at(chars: [Char], at: Int) -> Text? {
  require 0 <= at < chars.size

  rest = chars[at..]
  if japanese_initials.has(rest[0]) {
    return Text.from_chars(try japanese.first_where(it => rest.starts_with(it)))
  }

  if not is_latin(rest[0]) or at > 0 and is_latin(chars[at - 1]) { return none }
  end = rest.find_where(c => not is_latin(c)) else rest.size
  word = rest[..end].map(c => c.lower_ascii())
  if english.has(word) { Text.from_chars(word) } else { none }
}
