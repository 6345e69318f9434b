part of savings

proof fn finishing_drops_a_manual(
  sentences: [Sentence],
  languages: [Language],
  finished: [Mark],
  more: [Mark],
  first: Manual,
) {
  require every mark: Mark {
    more.has(mark) == (finished.has(mark) or mark.manual == first and languages.has(mark.language))
  }

  claim still_to_do(sentences, languages, more)
    == still_to_do(sentences, languages, finished).filter(job => job.0.manual != first)

  if sentences.last() is some(last) {
    earlier = sentences[..sentences.size - 1]
    finishing_drops_a_manual(earlier, languages, finished, more, first)
    last_sentence_comes_last(sentences, languages, finished)

    // The other side of the claim splits in the same way.
    last_sentence_comes_last(sentences, languages, more)
    own = jobs_for(last, languages, finished)
    prove own.filter(job => job.0.manual != first) == if last.manual == first { [] } else { own }
    if last.manual == first {
      prove jobs_for(last, languages, more).size == 0
    } else {
      proof same_marks_same_jobs(last, languages, finished, more)
    }
  }
}

proof fn same_marks_same_jobs(sentence: Sentence, languages: [Language], a: [Mark], b: [Mark]) {
  require every language: Language {
    a.has(Mark { manual: sentence.manual, language })
      == b.has(Mark { manual: sentence.manual, language })
  }

  claim jobs_for(sentence, languages, a) == jobs_for(sentence, languages, b)

  if languages.size > 0 {
    same_marks_same_jobs(sentence, languages[..languages.size - 1], a, b)
  }
}

proof fn last_sentence_comes_last(sentences: [Sentence], languages: [Language], finished: [Mark]) {
  require sentences.size > 0
  claim still_to_do(sentences, languages, finished)
    == still_to_do(sentences[..sentences.size - 1], languages, finished)
      + jobs_for(sentences[sentences.size - 1], languages, finished)
}

proof fn manuals_add_up(manuals: [Manual], lines: [Line]) {
  require every line in lines { manuals.count(it => it == line.segment.sentence.manual) == 1 }
  claim manuals.sum(manual => share_of(lines, manual)) == lines.sum(line => line.work)

  if lines.last() is some(last) {
    earlier = lines[..lines.size - 1]
    manuals_add_up(manuals, earlier)
    a_line_adds_to_its_manual(manuals, earlier, last)
  }
}

proof fn a_line_adds_to_its_manual(manuals: [Manual], lines: [Line], added: Line) {
  claim manuals.sum(manual => share_of(lines + [added], manual))
    == manuals.sum(manual => share_of(lines, manual))
      + added.work * manuals.count(it => it == added.segment.sentence.manual)

  if manuals.size > 0 {
    a_line_adds_to_its_manual(manuals[..manuals.size - 1], lines, added)
  }
}

proof fn jobs_outside(segments: [Segment], first: Manual) {
  claim jobs(segments.filter(it => it.sentence.manual != first))
    == jobs(segments).filter(job => job.0.manual != first)
}

proof fn same_jobs_kept(
  a: [Segment],
  keeps_a: fn(Segment) -> Bool,
  b: [Segment],
  keeps_b: fn(Segment) -> Bool,
) {
  require jobs(a) == jobs(b) and a.size == b.size
  require every at in 0..a.size { keeps_a(a[at]) == keeps_b(b[at]) }
  claim jobs(a.filter(keeps_a)) == jobs(b.filter(keeps_b))

  if a.size > 0 {
    same_jobs_kept(a[..a.size - 1], keeps_a, b[..b.size - 1], keeps_b)
  }
}

proof fn places_name_the_selected(remaining: Backlog, chosen: Selection, lines: [Line]) {
  require lines.map(line => line.segment) == remaining.segments.filter(it => chosen.has(it))
  claim every line in lines {
    every it in remaining.segments { line.segment.place() != it.place() or chosen.has(it) }
  }

  prove every at, line in lines {
    remaining.segments.has(line.segment) and chosen.has(line.segment)
  } by {
    prove lines.map(it => it.segment)[at] == line.segment
  }
}
