// What the dashboard is given: the next release's sentences, and what has been translated before.
import json { Json }
import ./numbers

// A manual or a language is known by its name.
pub type Manual = distinct Text
pub type Language = distinct Text

pub fn names_of(languages: [Language]) -> Text {
  names = languages.map(it => "{it}")
  if names.size < 2 { return names.join("") }
  "{names[..names.size - 1].join(", ")} and {names[names.size - 1]}"
}

// What tells a sentence from the others in its manual. An invented one has its manual's code and a
// number.
pub type Id = invented(code: Text, number: Int) | loaded(Text)

pub Id is Json

pub fn Id.text(self) -> Text {
  match self {
    :invented(code, number) => "{code}-{number.zero_pad(2)}"
    :loaded(id) => id
  }
}

// How a sentence read before a correction, while its manual was marked in these languages.
pub data Note { manual: Manual, id: Id, text: Text, languages: List<Language> }

pub Note is Json

// It's a note of this sentence, with other numbers than it has now.
pub fn Note.differs_from(self, now: Sentence) -> Bool {
  @manual == now.manual and @id == now.id and numbers.differ(@text, now.text)
}

// `previous` is how this sentence read in the last release, if it was there. `differing_notes` are
// the release's notes of it that have other numbers, latest first.
pub data Sentence {
  manual: Manual,
  id: Id,
  text: Text,
  previous: Text? = none,
  differing_notes: List<Note> = [],
}

// It has one if its numbers were corrected after it was translated into this language.
pub fn Sentence.differing_note(self, language: Language) -> read Note? {
  @differing_notes.first_where(it => it.languages.has(language))
}

pub spec fn is_same_row(a: Sentence, b: Sentence) -> Bool { a.manual == b.manual and a.id == b.id }

// What the page calls it, such as "SAF-07" or "Arm 3".
pub fn Sentence.name(self) -> Text {
  if @id is :loaded(id) { "{@manual} {id}" } else { @id.text() }
}

pub data Translation { language: Language, source: Text, target: Text }

// The sentences are in reading order, which decides where a repeated one is first met. `notes`
// has what the marks covered at each correction so far, latest first.
pub type Release {
  pub readonly manuals: List<Manual>,
  pub readonly languages: List<Language>,
  pub readonly sentences: List<Sentence>,
  pub readonly past: List<Translation>,
  pub readonly notes: List<Note> = [],
}
  claim has_none_twice(@manuals) and has_none_twice(@languages) and has_no_id_twice(@sentences)
  claim every it in @sentences { @manuals.has(it.manual) }

// A language that was listed twice would be charged twice, and a manual would have two bars.
pub spec fn has_none_twice<T: Equal>(names: [T]) -> Bool {
  every later in 0..names.size {
    every earlier in 0..later { names[earlier] != names[later] }
  }
}

// The list and the savings tell sentences apart by their manual and Id.
pub spec fn has_no_id_twice(sentences: [Sentence]) -> Bool {
  every later, sentence in sentences {
    every earlier in 0..later {
      sentences[earlier].manual != sentence.manual or sentences[earlier].id != sentence.id
    }
  }
}

pub fn Release.new(
  take manuals: List<Manual>,
  take languages: List<Language>,
  take sentences: List<Sentence>,
  take past: List<Translation>,
) -> Release {
  proved require has_none_twice(manuals) and has_none_twice(languages)
  proved require has_no_id_twice(sentences) and every it in sentences { manuals.has(it.manual) }

  Release { manuals, languages, sentences, past }
}

pub spec fn Release.sentences_have_their_notes(self) -> Bool {
  every now in @sentences {
    now.differing_notes == @notes.filter(it => it.differs_from(now))
  }
}

pub fn Release.with_notes(self, notes: List<Note>) -> Release {
  claim result.manuals == @manuals and result.languages == @languages and result.past == @past
  claim result.notes == notes and result.sentences.size == @sentences.size
  claim every at, now in @sentences {
    result.sentences[at]
      == Sentence { ..now, differing_notes: result.sentences[at].differing_notes }
  }

  claim result.sentences_have_their_notes()

  sentences = @sentences.map(now => Sentence {
    ..now,
    differing_notes: notes.filter(it => it.differs_from(now)),
  })

  Release { ..self, sentences, notes }
}

pub fn Release.has_corrected_numbers(self) -> Bool {
  @sentences.any(it => @languages.any(language => it.differing_note(language) is not none))
}
