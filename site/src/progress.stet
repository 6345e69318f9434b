// Which manuals have been translated, and into which languages.
import json { Json }
import ./release { Language, Manual, targets }
import ./selection { Selection }

// A manual that's finished in one language.
pub data Mark { manual: Manual, language: Language }

pub Mark is Json

pub fn marks_for(manual: Manual, languages: [Language]) -> List<Mark> {
  claim every mark: Mark {
    result.has(mark) == (mark.manual == manual and languages.has(mark.language))
  }

  languages.map(language => Mark { manual, language })
}

// A press covers the picked languages, or every one if none is picked. No other pick narrows it.
spec fn is_covered(mark: Mark, manual: Manual, chosen: Selection) -> Bool {
  mark.manual == manual and mark.language != :japanese and chosen.lets_in(:language(mark.language))
}

pub fn covered_by(chosen: Selection) -> List<Language> { chosen.among(targets) }

pub fn marked(finished: [Mark], manual: Manual, chosen: Selection) -> List<Mark> {
  claim every mark: Mark {
    result.has(mark) == (finished.has(mark) or is_covered(mark, manual, chosen))
  }

  put_back(finished, manual, chosen) + marks_for(manual, covered_by(chosen))
}

pub fn put_back(finished: [Mark], manual: Manual, chosen: Selection) -> List<Mark> {
  claim every mark: Mark {
    result.has(mark) == (finished.has(mark) and not is_covered(mark, manual, chosen))
  }

  covered = marks_for(manual, covered_by(chosen))
  finished.filter(mark => not covered.has(mark))
}

pub fn is_finished(finished: [Mark], manual: Manual, languages: [Language]) -> Bool {
  languages.all(language => finished.has(Mark { manual, language }))
}

pub fn finished_languages(finished: [Mark], manual: Manual) -> List<Language> {
  targets.filter(language => finished.has(Mark { manual, language }))
}
