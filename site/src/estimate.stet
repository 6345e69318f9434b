// Classes and charges the sentences of a selection. Every figure on the page is a sum of these
// lines.
import ./backlog { Backlog, Segment }
import ./rates { Rate, Rates, discounted }
import ./release { Language }
import ./selection { Selection }

pub table Class | label: Str {
  unchanged     | "Unchanged"
  repeated      | "Repeated"
  similar       | "Similar"
  new           | "New"
}

// `rate` is none for a full charge, and `work` is the charge in source characters.
pub data Line { segment: Segment, class: Class, rate: Rate?, work: Size }

fn line_for(segment: Segment, is_repeat: Bool, prices: Rates) -> Line {
  claim result.segment == segment and result.work <= segment.characters
  claim (result.class == :new) == (segment.closest is none and not is_repeat)
  claim segment.characters == 0 or is_in_full(result) == (result.class == :new)
  claim if segment.needs_review { result.work >= discounted(segment.characters, prices.review) }

  class: Class = match segment.band() {
    :exact => :unchanged
    _ if is_repeat => :repeated
    :no_match => :new
    else => :similar
  }

  usual = prices.for_band(segment.band(), is_repeat)
    else return Line { segment, class, rate: none, work: segment.characters }
  rate = if segment.needs_review { max(usual, prices.review) } else { usual }
  Line { segment, class, rate, work: discounted(segment.characters, rate) }
}

spec fn is_in_full(line: Line) -> Bool { line.work == line.segment.characters }

spec fn full_charges(lines: [Line], segment: Segment) -> Int {
  lines.count(line => line.segment.is_copy_of(segment) and is_in_full(line))
}

spec fn is_unmatched(segment: Segment) -> Bool {
  segment.closest is none and segment.characters > 0
}

// Repeats are found after selecting. If they were found before, a selection that left out the first
// copy of a sentence would get all the others at a discount, with nobody paid to translate it.
pub fn lines(remaining: Backlog, chosen: Selection, prices: Rates) -> List<Line> {
  claim result.map(line => line.segment) == remaining.segments.filter(it => chosen.has(it))
  claim every it in remaining.segments {
    if chosen.has(it) and is_unmatched(it) { full_charges(result, it) == 1 }
  }

  var seen = Set<(Language, Text)>(), found = List<Line>()
  for at, segment in remaining.segments {
    invariant every it in remaining.segments[..at] {
      if chosen.has(it) { seen.has((it.language, it.sentence.text)) }
    }

    invariant every it in remaining.segments {
      if is_unmatched(it) {
        full_charges(found, it) == Int(seen.has((it.language, it.sentence.text)))
      }
    }

    if not chosen.has(segment) { continue }
    wording = (segment.language, segment.sentence.text)
    found.push(line_for(segment, seen.has(wording), prices))
    seen.add(wording)
  }

  found
}
