part of measures

// A longer stretch ends as a shorter one does, and has more letters if it starts inside a word.
proof fn reading_back(chars: [Char], at: Int, to: Int) {
  require 0 <= at < to <= chars.size

  spec so_far = squeezed(chars[at..to])
  claim so_far
    == (if chars[at].is_space() { [] } else { [chars[at].lower_ascii()] })
      + squeezed(chars[at + 1..to])
  claim every from in 0..=at {
    squeezed(chars[from..to]).ends_with(so_far)
      and (from == at or is_edge(chars, at) or squeezed(chars[from..to]).size > so_far.size)
  }
}

spec fn is_part(chars: [Char], low: Int, high: Int) -> Bool {
  0 <= low <= high <= chars.size and is_edge(chars, low) and is_edge(chars, high)
}

proof fn unit_ends_alike(chars: [Char], low: Int, high: Int, from: Int) {
  require is_part(chars, low, high) and low <= from <= high and is_edge(chars, from)
  require unit_end(chars, from) <= high
  claim unit_end(chars[low..high], from - low) == unit_end(chars, from) - low
}

proof fn starts_alike(bound: Bound, chars: [Char], low: Int, high: Int, from: Int) {
  require is_part(chars, low, high) and low <= from <= high and is_edge(chars, from)
  require every to in high + 1..=chars.size { not bound.spans(chars, from, to) }
  claim bound.starts_at(chars[low..high], from - low) == bound.starts_at(chars, from)
}

// A number has the same measure in a part of a text, unless that cuts off a unit or a bound.
pub proof fn reads_part_alike(chars: [Char], low: Int, high: Int, from: Int, to: Int) {
  require 0 <= low <= from <= to <= high <= chars.size
  require is_edge(chars, low)
    and is_edge(chars, high)
    and is_edge(chars, from)
    and is_edge(chars, to)
  require every start in 0..low { not is_listed(chars, start, from) }
  require every start in to..=after_spaces(chars, high) {
    every end in high + 1..=chars.size { not is_listed(chars, start, end) }
  }

  claim around(chars[low..high], from - low, to - low) == around(chars, from, to)

  part = chars[low..high]
  prove every it in openings { it.ends_at(part, from - low) == it.ends_at(chars, from) }

  prove find_opening(part, from - low) == find_opening(chars, from)

  start = after_spaces(chars, to)
  end = unit_end(chars, start)
  if start < high {
    prove after_spaces(part, to - low) == start - low
    unit_ends_alike(chars, low, high, start)
    prove part[start - low..end - low] == chars[start..end]
    prove every it in closings { it.starts_at(part, end - low) == it.starts_at(chars, end) } by {
      starts_alike(it, chars, low, high, end)
    }

    prove find_closing(part, end - low) == find_closing(chars, end)
  } else {
    prove start == after_spaces(chars, high) and end == start
    prove every it in closings {
      not it.starts_at(part, part.size) and not it.starts_at(chars, end)
    }
  }
}
