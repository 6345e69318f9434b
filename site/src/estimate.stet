// Classes and charges the sentences of a selection. Every figure on the page is a sum of these
// lines.
import ./backlog { Backlog, Segment }
import ./rates { Rate, Rates, discounted, is_share }
import ./release { Language }
import ./selection { Selection }

pub table Class | label: Str {
  unchanged     | "Unchanged"
  repeated      | "Repeated"
  similar       | "Similar"
  new           | "New"
}

// `rate` is none for a full charge, and `work` is the charge in source characters.
pub data Line { segment: Segment, class: Class, rate: Rate?, work: Size }

// The README's table of classes and charges, in terms of the score itself.
spec fn is_charged_right(line: Line, is_repeat: Bool, prices: Rates) -> Bool {
  found = line.segment.closest else {
    if is_repeat {
      return line.class == :repeated and is_charged_at(line, prices.repeated, prices)
    }

    return line.class == :new and line.rate is none and is_in_full(line)
  }

  if found.score == 100 {
    return line.class == :unchanged and is_charged_at(line, prices.unchanged, prices)
  }

  similar = if found.score >= 95 {
    prices.high
  } else if found.score >= 85 {
    prices.medium
  } else {
    prices.low
  }

  if is_repeat {
    line.class == :repeated and is_charged_at(line, min(similar, prices.repeated), prices)
  } else {
    line.class == :similar and is_charged_at(line, similar, prices)
  }
}

spec fn is_charged_at(line: Line, usual: Rate, prices: Rates) -> Bool {
  rate = if line.segment.needs_review { max(usual, prices.review) } else { usual }
  line.rate == rate and is_share(line.work, line.segment.characters, rate)
}

// Nobody checks a changed number for less than the review rate, unless one more character would be
// the full charge.
spec fn pays_for_review(line: Line, prices: Rates) -> Bool {
  characters = line.segment.characters
  100 * line.work >= characters * prices.review or line.work == characters - 1
}

fn line_for(segment: Segment, is_repeat: Bool, prices: Rates) -> Line {
  claim is_charged_right(result, is_repeat, prices)
  claim result.segment == segment and result.work <= segment.characters
  claim (result.class == :new) == (segment.closest is none and not is_repeat)
  claim segment.characters == 0 or is_in_full(result) == (result.class == :new)
  claim if segment.needs_review { result.work >= discounted(segment.characters, prices.review) }
  claim if segment.needs_review { pays_for_review(result, prices) }

  class: Class = match segment.band() {
    :exact => :unchanged
    _ if is_repeat => :repeated
    :no_match => :new
    else => :similar
  }

  usual = prices.for_band(segment.band(), is_repeat)
    else return Line { segment, class, rate: none, work: segment.characters }
  rate = if segment.needs_review { max(usual, prices.review) } else { usual }
  Line { segment, class, rate, work: discounted(segment.characters, rate) }
}

spec fn is_in_full(line: Line) -> Bool { line.work == line.segment.characters }

spec fn full_charges(lines: [Line], segment: Segment) -> Int {
  lines.count(line => line.segment.is_copy_of(segment) and is_in_full(line))
}

spec fn is_unmatched(segment: Segment) -> Bool {
  segment.closest is none and segment.characters > 0
}

spec fn has_copy(lines: [Line], segment: Segment) -> Bool {
  any line in lines { line.segment.is_copy_of(segment) }
}

// A line is a repeat if an earlier one has the same sentence in the same language.
pub spec fn are_charged_right(lines: [Line], prices: Rates) -> Bool {
  every at, line in lines {
    is_charged_right(line, has_copy(lines[..at], line.segment), prices)
  }
}

// Repeats are found after selecting. If they were found before, a selection that left out the first
// copy of a sentence would get all the others at a discount, with nobody paid to translate it.
pub fn lines(remaining: Backlog, chosen: Selection, prices: Rates) -> List<Line> {
  claim result.map(line => line.segment) == remaining.segments.filter(it => chosen.has(it))
  claim every it in remaining.segments {
    if chosen.has(it) and is_unmatched(it) { full_charges(result, it) == 1 }
  }

  claim are_charged_right(result, prices)
  claim every line in result {
    if line.segment.needs_review { pays_for_review(line, prices) }
  }

  var seen = Set<(Language, Text)>(), found = List<Line>()
  for at, segment in remaining.segments {
    invariant every it in remaining.segments[..at] {
      if chosen.has(it) { seen.has((it.language, it.sentence.text)) }
    }

    invariant every it in remaining.segments {
      if is_unmatched(it) {
        full_charges(found, it) == Int(seen.has((it.language, it.sentence.text)))
      }
    }

    invariant are_charged_right(found, prices)
    invariant every it in remaining.segments {
      seen.has((it.language, it.sentence.text)) == has_copy(found, it)
    }

    if not chosen.has(segment) { continue }
    wording = (segment.language, segment.sentence.text)
    found.push(line_for(segment, seen.has(wording), prices))
    seen.add(wording)
  }

  found
}

// The rules leave no choice of class or charge.
pub proof fn one_way_to_charge(a: [Line], b: [Line], prices: Rates) {
  require a.map(line => line.segment) == b.map(line => line.segment)
  require are_charged_right(a, prices) and are_charged_right(b, prices)
  claim a == b

  if a.size > 0 { one_way_to_charge(a[..a.size - 1], b[..b.size - 1], prices) }
}
