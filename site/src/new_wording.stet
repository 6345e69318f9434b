// The added and reworded sentences that a kept mark would count as translated.
import ./progress { Mark }
import ./release { Language, Release, Sentence, is_same_row }

// `languages` are those that it will count as translated in.
pub data NewWording { sentence: Sentence, languages: List<Language> }

pub fn under(kept: [Mark], loaded: Release, corrected: Release) -> List<NewWording> {
  claim is_all_new_wording(result, kept, loaded, corrected)

  earlier = Set.of(loaded.sentences.map(it => (it.manual, it.id, it.text)))
  prove every now in corrected.sentences {
    earlier.has((now.manual, now.id, now.text)) != is_new(now, loaded)
  }

  corrected.sentences
    .filter(it => not earlier.has((it.manual, it.id, it.text)))
    .map(sentence => NewWording {
      sentence,
      languages: progress.finished_languages(kept, sentence.manual, corrected.languages),
    })
    .filter(it => not it.languages.is_empty())
}

pub spec fn is_all_new_wording(
  named: [NewWording],
  kept: [Mark],
  loaded: Release,
  corrected: Release,
) -> Bool {
  (every it in named {
    corrected.sentences.has(it.sentence)
      and is_new(it.sentence, loaded)
      and it.languages.size > 0
      and it.languages == marked_in(it.sentence, kept, corrected)
  })
    and every now in corrected.sentences {
      if is_new(now, loaded) and marked_in(now, kept, corrected).size > 0 {
        named.any(it => it.sentence == now)
      }
    }
}

spec fn is_new(now: Sentence, loaded: Release) -> Bool {
  every was in loaded.sentences { not is_same_row(was, now) or was.text != now.text }
}

spec fn marked_in(now: Sentence, kept: [Mark], corrected: Release) -> [Language] {
  corrected.languages.filter(language => kept.has(Mark { manual: now.manual, language }))
}
