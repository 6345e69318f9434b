part of measures

proof fn squeezes_in_parts(chars: [Char], from: Int, middle: Int, to: Int) {
  require 0 <= from <= middle <= to <= chars.size
  claim squeezed(chars[from..to]) == squeezed(chars[from..middle]) + squeezed(chars[middle..to])

  prove chars[from..to] == chars[from..middle] + chars[middle..to]
}

proof fn squeezes_one(chars: [Char], at: Int) {
  require 0 <= at < chars.size
  claim squeezed(chars[at..at + 1])
    == if chars[at].is_space() { [] } else { [chars[at].lower_ascii()] }
}

// A longer stretch starts as a shorter one does, and has more letters if it goes on with the word.
proof fn reading_forward(chars: [Char], from: Int, at: Int) {
  require 0 <= from <= at < chars.size

  spec so_far = squeezed(chars[from..at + 1])
  claim so_far
    == squeezed(chars[from..at]) + if chars[at].is_space() { [] } else { [chars[at].lower_ascii()] }
  claim every to in at + 1..=chars.size {
    squeezed(chars[from..to]).starts_with(so_far)
      and (to == at + 1 or is_edge(chars, at + 1) or squeezed(chars[from..to]).size > so_far.size)
  }

  squeezes_in_parts(chars, from, at, at + 1)
  squeezes_one(chars, at)
  prove every to in at + 2..=chars.size {
    squeezed(chars[from..to]).starts_with(so_far)
      and (is_edge(chars, at + 1) or squeezed(chars[from..to]).size > so_far.size)
  } by {
    squeezes_in_parts(chars, from, at + 1, to)
    squeezes_in_parts(chars, at + 1, at + 2, to)
    squeezes_one(chars, at + 1)
  }
}

// The same holds of its end.
proof fn reading_back(chars: [Char], at: Int, to: Int) {
  require 0 <= at < to <= chars.size

  spec so_far = squeezed(chars[at..to])
  claim so_far
    == (if chars[at].is_space() { [] } else { [chars[at].lower_ascii()] })
      + squeezed(chars[at + 1..to])
  claim every from in 0..=at {
    squeezed(chars[from..to]).ends_with(so_far)
      and (from == at or is_edge(chars, at) or squeezed(chars[from..to]).size > so_far.size)
  }

  squeezes_in_parts(chars, at, at + 1, to)
  squeezes_one(chars, at)
  prove every from in 0..at {
    squeezed(chars[from..to]).ends_with(so_far)
      and (is_edge(chars, at) or squeezed(chars[from..to]).size > so_far.size)
  } by {
    squeezes_in_parts(chars, from, at, to)
    squeezes_in_parts(chars, from, at - 1, at)
    squeezes_one(chars, at - 1)
  }
}
