part of number_words

// A part of a text has the same number words as it does there, unless it cuts one in two.
pub proof fn reads_part_alike(chars: [Char], low: Int, high: Int, at: Int) {
  require 0 <= low <= at < high <= chars.size and is_edge(chars, low) and is_edge(chars, high)
  require every to in high + 1..=chars.size { not is_listed(chars, at, to) }
  claim starting_at(chars[low..high], at - low) == starting_at(chars, at)

  part = chars[low..high]
  prove every word in words { spans(word, part, at - low) == spans(word, chars, at) } by {
    prove at + word.size <= high or not is_listed(chars, at, at + word.size)
  }
}
