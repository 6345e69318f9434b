part of savings

proof fn finishing_drops_a_manual(
  sentences: [Sentence],
  languages: [Language],
  finished: [Manual],
  first: Manual,
) {
  claim still_to_do(sentences, languages, finished + [first])
    == still_to_do(sentences, languages, finished).filter(job => job.0.manual != first)

  if sentences.last() is some(last) {
    earlier = sentences[..sentences.size - 1]
    finishing_drops_a_manual(earlier, languages, finished, first)
    last_sentence_comes_last(sentences, languages, finished)

    // The other side of the claim splits in the same way.
    last_sentence_comes_last(sentences, languages, finished + [first])
    own = languages.map(language => (last, language))
    prove own.filter(job => job.0.manual != first) == if last.manual == first { [] } else { own }
  }
}

proof fn last_sentence_comes_last(
  sentences: [Sentence],
  languages: [Language],
  finished: [Manual],
) {
  require sentences.size > 0

  spec last = sentences[sentences.size - 1]
  claim still_to_do(sentences, languages, finished)
    == still_to_do(sentences[..sentences.size - 1], languages, finished)
      + if finished.has(last.manual) { [] } else { languages.map(language => (last, language)) }
}

proof fn manuals_add_up(lines: [Line]) {
  claim Manual.all.map(manual => share_of(lines, manual)).sum() == lines.sum(line => line.work)

  if lines.last() is some(last) {
    earlier = lines[..lines.size - 1]
    manuals_add_up(earlier)
    prove every manual: Manual {
      share_of(lines, manual)
        == share_of(earlier, manual)
          + if last.segment.sentence.manual == manual { last.work } else { 0 }
    }
  }
}

proof fn jobs_outside(segments: [Segment], first: Manual) {
  claim jobs(segments.filter(it => it.sentence.manual != first))
    == jobs(segments).filter(job => job.0.manual != first)
}

proof fn same_jobs_kept(
  a: [Segment],
  keeps_a: fn(Segment) -> Bool,
  b: [Segment],
  keeps_b: fn(Segment) -> Bool,
) {
  require jobs(a) == jobs(b) and a.size == b.size
  require every at in 0..a.size { keeps_a(a[at]) == keeps_b(b[at]) }
  claim jobs(a.filter(keeps_a)) == jobs(b.filter(keeps_b))

  if a.size > 0 {
    same_jobs_kept(a[..a.size - 1], keeps_a, b[..b.size - 1], keeps_b)
  }
}
