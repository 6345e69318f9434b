part of numbers

// Two texts that begin alike have the same numbers just when the rest of them do.
proof fn start_hides_nothing(start: [Char], a: [Char], b: [Char]) {
  require starts_with_number(a) == starts_with_number(b)
  claim starts_with_number(start + a) == starts_with_number(start + b)
  claim (numbers_in(start + a) == numbers_in(start + b)) == (numbers_in(a) == numbers_in(b))

  if start.size > 0 { start_hides_nothing(start[1..], a, b) }
}

proof fn reads_whole_number(number: [Char], rest: [Char]) {
  require is_number(number)
  claim starts_with_number(number + rest)
  claim numbers_in(number + rest)
    == number + (if starts_with_number(rest) { [] } else { [' '] }) + numbers_in(rest)

  if number.size > 1 { reads_whole_number(number[1..], rest) }
}

proof fn skips_words(words: [Char], rest: [Char]) {
  require is_plain(words)
  claim not starts_with_number(words + rest) and numbers_in(words + rest) == numbers_in(rest)

  if words.size > 1 { skips_words(words[1..], rest) }
}

proof fn gap_adds(gap: [Char], rest: [Char]) {
  claim numbers_in(gap + rest).size
    >= numbers_in(rest).size + Int(gap.size > 0 and starts_with_number(gap + rest))

  if gap.size > 0 { gap_adds(gap[1..], rest) }
}

proof fn numerals_are_kept(chars: [Char]) {
  claim numbers_in(chars).filter(is_numeral) == chars.filter(is_numeral)

  if chars.size > 0 { numerals_are_kept(chars[1..]) }
}

proof fn reads_to_the_end(chars: [Char], from: Int, to: Int) {
  require 0 <= from < to <= chars.size and not starts_with_number(chars[to..])
  require every at in from..to { starts_with_number(chars[at..]) }
  claim numbers_in(chars[from..]) == chars[from..to] + [' '] + numbers_in(chars[to..])
  decreases to - from

  if from + 1 < to { reads_to_the_end(chars, from + 1, to) }
}

// From the middle of a number, the next that's read is the one after it.
proof fn numerals_are_read(chars: [Char], at: Int) {
  require 0 <= at <= chars.size

  spec next = if at > 0 and is_in_number(chars, at - 1) { end_of_numerals(chars, at) } else { at }
  claim numerals_of(numbers_from(chars, at)) == numbers_in(chars[next..])

  decreases chars.size - at

  if at < chars.size {
    numerals_are_read(chars, at + 1)
    if is_in_number(chars, at) { reads_to_the_end(chars, at, end_of_numerals(chars, at)) }
  }
}

proof fn words_add_nothing(chars: [Char], before: [Char], after: [Char]) {
  require has_only_words_between(chars, before, after)
  claim numbers_from(chars, 0) == numbers_from(before, 0) + numbers_from(after, 0)

  (from, to) = (before.size, chars.size - after.size)
  if from < to {
    side_is_read_alone(chars, from, to, 0, from, 0)
    words_have_no_number(chars, from, to, from)
    side_is_read_alone(chars, from, to, to, chars.size, to)
  }
}

proof fn no_number_starts(chars: [Char], from: Int, to: Int, at: Int) {
  require 0 <= from <= at < to <= chars.size and are_other_words(chars, from, to)
  claim number_words.starting_at(chars, at) is none and number_at(chars, at) is none

  if number_words.starting_at(chars, at) is some(word) {
    prove number_words.is_listed(chars, at, at + word.size)
  }
}

proof fn words_have_no_number(chars: [Char], from: Int, to: Int, at: Int) {
  require 0 <= from <= at <= to <= chars.size and are_other_words(chars, from, to)
  claim numbers_from(chars, at) == numbers_from(chars, to)
  decreases to - at

  if at < to {
    no_number_starts(chars, from, to, at)
    words_have_no_number(chars, from, to, at + 1)
  }
}

// `low..high` is all that comes before the other words in `from..to`, or all that comes after.
spec fn is_side(chars: [Char], from: Int, to: Int, low: Int, high: Int) -> Bool {
  0 <= from < to <= chars.size
    and are_other_words(chars, from, to)
    and (low == 0 and high == from or low == to and high == chars.size)
}

proof fn side_is_read_alone(chars: [Char], from: Int, to: Int, low: Int, high: Int, at: Int) {
  require is_side(chars, from, to, low, high) and low <= at <= high
  claim numbers_from(chars, at)
    == numbers_from(chars[low..high], at - low) + numbers_from(chars, high)
  decreases high - at

  if at < high {
    same_number_at(chars, from, to, low, high, at)
    side_is_read_alone(chars, from, to, low, high, at + 1)
  }
}

proof fn same_numerals_at(chars: [Char], low: Int, high: Int, at: Int) {
  require 0 <= low <= at <= high <= chars.size and not starts_with_number(chars[high..])
  claim starts_with_number(chars[low..high][at - low..]) == starts_with_number(chars[at..])
  decreases high - at

  if at < high { same_numerals_at(chars, low, high, at + 1) }
}

proof fn same_word_at(chars: [Char], from: Int, to: Int, low: Int, high: Int, at: Int) {
  require is_side(chars, from, to, low, high) and low <= at < high
  claim word_at(chars[low..high], at - low) == word_at(chars, at)

  number_words.reads_part_alike(chars, low, high, at)
  if is_sign(chars[at]) {
    next =
      at + (chars[at..].find_where(c => not is_sign(c) and not c.is_space()) else chars.size - at)
    if next < high {
      same_numerals_at(chars, low, high, next)
      number_words.reads_part_alike(chars, low, high, next)
    } else if next < chars.size {
      no_number_starts(chars, from, to, next)
    }
  }
}

proof fn same_number_at(chars: [Char], from: Int, to: Int, low: Int, high: Int, at: Int) {
  require is_side(chars, from, to, low, high) and low <= at < high
  claim number_at(chars[low..high], at - low) == number_at(chars, at)

  part = chars[low..high]
  same_numerals_at(chars, low, high, at)
  if at > low { same_numerals_at(chars, low, high, at - 1) }
  if is_in_number(chars, at) {
    end = end_of_numerals(chars, at)
    prove end <= high
    same_numerals_at(chars, low, high, end)
    same_numerals_at(chars, low, high, low + end_of_numerals(part, at - low))
    prove end_of_numerals(part, at - low) == end - low
    prove part[at - low..end - low] == chars[at..end]
  } else {
    same_word_at(chars, from, to, low, high, at)
  }

  if number_at(chars, at) is some(number) {
    prove at + number.value.size <= high
    prove high == chars.size or measures.after_spaces(chars, high) < to
    measures.reads_part_alike(chars, low, high, at, at + number.value.size)
  }
}
