part of progress

spec fn segments_in(language: Language, segments: [Segment]) -> [Segment] {
  segments.filter(it => it.language == language)
}

spec fn jobs_in(language: Language, all: [(Sentence, Language)]) -> [(Sentence, Language)] {
  all.filter(job => job.1 == language)
}

spec fn are_backlog(segments: [Segment], neighbors: Neighbors, finished: [Mark]) -> Bool {
  jobs(segments) == still_to_do(neighbors.next.sentences, neighbors.next.languages, finished)
    and every it in segments {
      it.closest == neighbors.first_translated(it.sentence.text, it.language, finished)
    }
}

proof fn same_segments(
  neighbors: Neighbors,
  language: Language,
  a: [Mark],
  b: [Mark],
  of_a: [Segment],
  of_b: [Segment],
) {
  require agree_in(language, a, b)
  require are_backlog(of_a, neighbors, a) and are_backlog(of_b, neighbors, b)
  claim segments_in(language, of_a) == segments_in(language, of_b)

  same_jobs(neighbors.next.sentences, neighbors.next.languages, language, a, b)
  jobs_of_a_language(language, of_a)
  jobs_of_a_language(language, of_b)
  (left, right) = (segments_in(language, of_a), segments_in(language, of_b))
  prove every at in 0..left.size { left[at] == right[at] } by {
    memory.other_marks_change_no_match(neighbors, left[at].sentence.text, language, a, b)
  }
}

proof fn jobs_of_a_language(language: Language, segments: [Segment]) {
  claim jobs(segments_in(language, segments)) == jobs_in(language, jobs(segments))
}

proof fn same_jobs(
  sentences: [Sentence],
  languages: [Language],
  language: Language,
  a: [Mark],
  b: [Mark],
) {
  require agree_in(language, a, b)
  claim jobs_in(language, still_to_do(sentences, languages, a))
    == jobs_in(language, still_to_do(sentences, languages, b))

  if sentences.last() is some(last) {
    earlier = sentences[..sentences.size - 1]
    same_jobs(earlier, languages, language, a, b)
    same_jobs_for(last, languages, language, a, b)
  }
}

proof fn same_jobs_for(
  sentence: Sentence,
  languages: [Language],
  language: Language,
  a: [Mark],
  b: [Mark],
) {
  require agree_in(language, a, b)
  claim jobs_in(language, jobs_for(sentence, languages, a))
    == jobs_in(language, jobs_for(sentence, languages, b))

  if languages.size > 0 {
    same_jobs_for(sentence, languages[..languages.size - 1], language, a, b)
  }
}

proof fn same_lines(language: Language, a: Backlog, b: Backlog, chosen: Selection, prices: Rates) {
  require segments_in(language, a.segments) == segments_in(language, b.segments)
  claim lines_in(language, estimate.lines(a, chosen, prices))
    == lines_in(language, estimate.lines(b, chosen, prices))

  (of_a, of_b) = (estimate.lines(a, chosen, prices), estimate.lines(b, chosen, prices))
  segments_of_a_language(language, of_a)
  segments_of_a_language(language, of_b)  // Each step is taken for both estimates.
  selecting_commutes(language, a.segments, chosen)
  selecting_commutes(language, b.segments, chosen)
  a_language_is_charged_alone(language, of_a, prices)
  a_language_is_charged_alone(language, of_b, prices)  // So no repeat crosses languages.
  estimate.one_way_to_charge(lines_in(language, of_a), lines_in(language, of_b), prices)
}

proof fn segments_of_a_language(language: Language, lines: [Line]) {
  claim lines_in(language, lines).map(line => line.segment)
    == segments_in(language, lines.map(line => line.segment))
}

proof fn selecting_commutes(language: Language, segments: [Segment], chosen: Selection) {
  claim segments_in(language, segments.filter(it => chosen.has(it)))
    == segments_in(language, segments).filter(it => chosen.has(it))
}

proof fn a_language_is_charged_alone(language: Language, lines: [Line], prices: Rates) {
  require are_charged_right(lines, prices)
  claim are_charged_right(lines_in(language, lines), prices)

  if lines.size > 0 {
    a_language_is_charged_alone(language, lines[..lines.size - 1], prices)
  }
}
