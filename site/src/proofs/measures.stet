part of measures

proof fn squeezes_in_parts(chars: [Char], from: Int, middle: Int, to: Int) {
  require 0 <= from <= middle <= to <= chars.size
  claim squeezed(chars[from..to]) == squeezed(chars[from..middle]) + squeezed(chars[middle..to])

  prove chars[from..to] == chars[from..middle] + chars[middle..to]
}

proof fn squeezes_one(chars: [Char], at: Int) {
  require 0 <= at < chars.size
  claim squeezed(chars[at..at + 1])
    == if chars[at].is_space() { [] } else { [chars[at].lower_ascii()] }
}

// A longer stretch starts as a shorter one does, and has more letters if it goes on with the word.
proof fn reading_forward(chars: [Char], from: Int, at: Int) {
  require 0 <= from <= at < chars.size

  spec so_far = squeezed(chars[from..at + 1])
  claim so_far
    == squeezed(chars[from..at]) + if chars[at].is_space() { [] } else { [chars[at].lower_ascii()] }
  claim every to in at + 1..=chars.size {
    squeezed(chars[from..to]).starts_with(so_far)
      and (to == at + 1 or is_edge(chars, at + 1) or squeezed(chars[from..to]).size > so_far.size)
  }

  squeezes_in_parts(chars, from, at, at + 1)
  squeezes_one(chars, at)
  prove every to in at + 2..=chars.size {
    squeezed(chars[from..to]).starts_with(so_far)
      and (is_edge(chars, at + 1) or squeezed(chars[from..to]).size > so_far.size)
  } by {
    squeezes_in_parts(chars, from, at + 1, to)
    squeezes_in_parts(chars, at + 1, at + 2, to)
    squeezes_one(chars, at + 1)
  }
}

// The same holds of its end.
proof fn reading_back(chars: [Char], at: Int, to: Int) {
  require 0 <= at < to <= chars.size

  spec so_far = squeezed(chars[at..to])
  claim so_far
    == (if chars[at].is_space() { [] } else { [chars[at].lower_ascii()] })
      + squeezed(chars[at + 1..to])
  claim every from in 0..=at {
    squeezed(chars[from..to]).ends_with(so_far)
      and (from == at or is_edge(chars, at) or squeezed(chars[from..to]).size > so_far.size)
  }

  squeezes_in_parts(chars, at, at + 1, to)
  squeezes_one(chars, at)
  prove every from in 0..at {
    squeezed(chars[from..to]).ends_with(so_far)
      and (is_edge(chars, at) or squeezed(chars[from..to]).size > so_far.size)
  } by {
    squeezes_in_parts(chars, from, at, to)
    squeezes_in_parts(chars, from, at - 1, at)
    squeezes_one(chars, at - 1)
  }
}

spec fn is_part(chars: [Char], low: Int, high: Int) -> Bool {
  0 <= low <= high <= chars.size and is_edge(chars, low) and is_edge(chars, high)
}

proof fn spans_alike(chars: [Char], low: Int, high: Int, from: Int, to: Int) {
  require is_part(chars, low, high) and low <= from <= to <= high
  claim chars[low..high][from - low..to - low] == chars[from..to]
  claim is_edge(chars[low..high], from - low) == is_edge(chars, from)
  claim is_edge(chars[low..high], to - low) == is_edge(chars, to)
}

proof fn unit_ends_alike(chars: [Char], low: Int, high: Int, from: Int) {
  require is_part(chars, low, high) and low <= from <= high and is_edge(chars, from)
  require unit_end(chars, from) <= high
  claim unit_end(chars[low..high], from - low) == unit_end(chars, from) - low

  spans_alike(chars, low, high, from, unit_end(chars, from))
  spans_alike(chars, low, high, from, low + unit_end(chars[low..high], from - low))
}

proof fn starts_alike(bound: Bound, chars: [Char], low: Int, high: Int, from: Int) {
  require is_part(chars, low, high) and low <= from <= high and is_edge(chars, from)
  require every to in high + 1..=chars.size { not bound.spans(chars, from, to) }
  claim bound.starts_at(chars[low..high], from - low) == bound.starts_at(chars, from)

  part = chars[low..high]
  prove every to in from..=high {
    if bound.spans(chars, from, to) { bound.starts_at(part, from - low) }
  } by {
    spans_alike(chars, low, high, from, to)
    prove bound.spans(part, from - low, to - low)
  }

  prove every to in from - low..=part.size {
    if bound.spans(part, from - low, to) { bound.starts_at(chars, from) }
  } by {
    spans_alike(chars, low, high, from, low + to)
    prove bound.spans(chars, from, low + to)
  }
}

proof fn ends_alike(bound: Bound, chars: [Char], low: Int, high: Int, to: Int) {
  require is_part(chars, low, high) and low <= to <= high and is_edge(chars, to)
  require every from in 0..low { not bound.spans(chars, from, to) }
  claim bound.ends_at(chars[low..high], to - low) == bound.ends_at(chars, to)

  part = chars[low..high]
  prove every from in low..=to {
    if bound.spans(chars, from, to) { bound.ends_at(part, to - low) }
  } by {
    spans_alike(chars, low, high, from, to)
    prove bound.spans(part, from - low, to - low)
  }

  prove every from in 0..=to - low {
    if bound.spans(part, from, to - low) { bound.ends_at(chars, to) }
  } by {
    spans_alike(chars, low, high, low + from, to)
    prove bound.spans(chars, low + from, to)
  }
}

// A number has the same measure in a part of a text, unless that cuts off a unit or a bound.
pub proof fn reads_part_alike(chars: [Char], low: Int, high: Int, from: Int, to: Int) {
  require 0 <= low <= from <= to <= high <= chars.size
  require is_edge(chars, low)
    and is_edge(chars, high)
    and is_edge(chars, from)
    and is_edge(chars, to)
  require every start in 0..low { not is_listed(chars, start, from) }
  require every start in to..=after_spaces(chars, high) {
    every end in high + 1..=chars.size { not is_listed(chars, start, end) }
  }

  claim around(chars[low..high], from - low, to - low) == around(chars, from, to)

  part = chars[low..high]
  prove every it in openings { it.ends_at(part, from - low) == it.ends_at(chars, from) } by {
    ends_alike(it, chars, low, high, from)
  }

  prove find_opening(part, from - low) == find_opening(chars, from)

  start = after_spaces(chars, to)
  end = unit_end(chars, start)
  if start < high {
    prove after_spaces(part, to - low) == start - low
    unit_ends_alike(chars, low, high, start)
    prove part[start - low..end - low] == chars[start..end]
    prove every it in closings { it.starts_at(part, end - low) == it.starts_at(chars, end) } by {
      starts_alike(it, chars, low, high, end)
    }

    prove find_closing(part, end - low) == find_closing(chars, end)
  } else {
    prove start == after_spaces(chars, high) and end == start
    prove after_spaces(part, to - low) == part.size and unit_end(part, part.size) == part.size
    prove every it in closings {
      not it.starts_at(part, part.size) and not it.starts_at(chars, end)
    }
  }
}
