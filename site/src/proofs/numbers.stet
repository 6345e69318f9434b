part of numbers

// Two texts that begin alike have the same numbers just when the rest of them do.
proof fn start_hides_nothing(start: [Char], a: [Char], b: [Char]) {
  require starts_with_number(a) == starts_with_number(b)
  claim starts_with_number(start + a) == starts_with_number(start + b)
  claim (numbers_in(start + a) == numbers_in(start + b)) == (numbers_in(a) == numbers_in(b))

  if start.size > 0 { start_hides_nothing(start[1..], a, b) }
}

proof fn reads_whole_number(number: [Char], rest: [Char]) {
  require is_number(number)
  claim starts_with_number(number + rest)
  claim numbers_in(number + rest)
    == number + (if starts_with_number(rest) { [] } else { [' '] }) + numbers_in(rest)

  if number.size > 1 { reads_whole_number(number[1..], rest) }
}

proof fn skips_words(words: [Char], rest: [Char]) {
  require is_plain(words)
  claim not starts_with_number(words + rest) and numbers_in(words + rest) == numbers_in(rest)

  if words.size > 1 { skips_words(words[1..], rest) }
}

proof fn gap_adds(gap: [Char], rest: [Char]) {
  claim numbers_in(gap + rest).size
    >= numbers_in(rest).size + Int(gap.size > 0 and starts_with_number(gap + rest))

  if gap.size > 0 { gap_adds(gap[1..], rest) }
}

proof fn numerals_are_kept(chars: [Char]) {
  claim numbers_in(chars).filter(is_numeral) == chars.filter(is_numeral)

  if chars.size > 0 { numerals_are_kept(chars[1..]) }
}

proof fn reads_to_the_end(chars: [Char], from: Int, to: Int) {
  require 0 <= from < to <= chars.size and not starts_with_number(chars[to..])
  require every at in from..to { starts_with_number(chars[at..]) }
  claim numbers_in(chars[from..]) == chars[from..to] + [' '] + numbers_in(chars[to..])
  decreases to - from

  if from + 1 < to { reads_to_the_end(chars, from + 1, to) }
}

// From the middle of a number, the next that's read is the one after it.
proof fn numerals_are_read(chars: [Char], at: Int) {
  require 0 <= at <= chars.size

  spec next = if at > 0 and is_in_number(chars, at - 1) { end_of_numerals(chars, at) } else { at }
  claim numerals_of(numbers_from(chars, at)) == numbers_in(chars[next..])

  decreases chars.size - at

  if at < chars.size {
    numerals_are_read(chars, at + 1)
    if is_in_number(chars, at) {
      prove end_of_numerals(chars, at) == end_of_numerals(chars, at + 1)
      reads_to_the_end(chars, at, end_of_numerals(chars, at))
    }
  }
}
