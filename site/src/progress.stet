// Which manuals have been translated, and into which languages.
import json { Json }
import ./backlog { Backlog, Segment, jobs, jobs_for, still_to_do }
import ./estimate { Line, are_charged_right }
import ./memory { Neighbors }
import ./rates { Rates }
import ./release { Language, Manual, Sentence }
import ./selection { Selection }

part proofs/progress

// A manual that's finished in one language.
pub data Mark { manual: Manual, language: Language }

pub Mark is Json

pub fn marks_for(manual: Manual, languages: [Language]) -> List<Mark> {
  claim every mark: Mark {
    result.has(mark) == (mark.manual == manual and languages.has(mark.language))
  }

  languages.map(language => Mark { manual, language })
}

// A press covers the picked languages, or all the `targets` if none is picked. No other pick
// narrows it.
spec fn is_covered(mark: Mark, manual: Manual, targets: [Language], chosen: Selection) -> Bool {
  mark.manual == manual and targets.has(mark.language) and chosen.lets_in(:language(mark.language))
}

pub fn marked(
  finished: [Mark],
  manual: Manual,
  targets: [Language],
  chosen: Selection,
) -> List<Mark> {
  claim every mark: Mark {
    result.has(mark) == (finished.has(mark) or is_covered(mark, manual, targets, chosen))
  }

  put_back(finished, manual, targets, chosen) + marks_for(manual, chosen.among(targets))
}

pub fn put_back(
  finished: [Mark],
  manual: Manual,
  targets: [Language],
  chosen: Selection,
) -> List<Mark> {
  claim every mark: Mark {
    result.has(mark) == (finished.has(mark) and not is_covered(mark, manual, targets, chosen))
  }

  covered = marks_for(manual, chosen.among(targets))
  finished.filter(mark => not covered.has(mark))
}

pub fn is_finished(finished: [Mark], manual: Manual, languages: [Language]) -> Bool {
  claim result == every language in languages { finished.has(Mark { manual, language }) }

  languages.all(language => finished.has(Mark { manual, language }))
}

pub fn finished_languages(finished: [Mark], manual: Manual, targets: [Language]) -> List<Language> {
  targets.filter(language => finished.has(Mark { manual, language }))
}

pub spec fn agree_in(language: Language, a: [Mark], b: [Mark]) -> Bool {
  every manual: Manual {
    a.has(Mark { manual, language }) == b.has(Mark { manual, language })
  }
}

spec fn lines_in(language: Language, lines: [Line]) -> [Line] {
  lines.filter(line => line.segment.language == language)
}

// No press changes a line of a language that it doesn't cover, in any selection and at any rates. A
// line has its sentence's match, review and charge.
pub proof fn other_languages_are_untouched(
  neighbors: Neighbors,
  before: List<Mark>,
  after: List<Mark>,
  manual: Manual,
  targets: List<Language>,
  pressed_with: Selection,
  language: Language,
  chosen: Selection,
  prices: Rates,
) {
  require after == marked(before, manual, targets, pressed_with)
    or after == put_back(before, manual, targets, pressed_with)
  require not pressed_with.lets_in(:language(language))
  claim lines_in(language, estimate.lines(Backlog(neighbors, after), chosen, prices))
    == lines_in(language, estimate.lines(Backlog(neighbors, before), chosen, prices))

  // The press leaves this language's marks alone, and its lines depend on no others.
  prove agree_in(language, after, before)

  (now, was) = (Backlog(neighbors, after), Backlog(neighbors, before))
  same_segments(neighbors, language, after, before, now.segments, was.segments)
  same_lines(language, now, was, chosen, prices)
}
