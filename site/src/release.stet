// What the dashboard is given: the next release's sentences, and what has been translated before.
import json { Json }

// The manuals are in reading order, which decides where a repeated sentence is first met.
pub table Manual  | label: Str        | code: Str {
  safety          | "Safety"          | "SAF"
  installation    | "Installation"    | "INS"
  operation       | "Operation"       | "OPE"
  maintenance     | "Maintenance"     | "MNT"
  troubleshooting | "Troubleshooting" | "TRB"
  vision          | "Vision kit"      | "VIS"
}

pub Manual is Json

// If two manuals shared a code, the list would put their sentences in one row.
claim every a: Manual {
  every b: Manual { a == b or a.code != b.code }
}

pub table Language | label: Str | code: Literal {
  japanese         | "Japanese" | "ja"
  english          | "English"  | "en"
  german           | "German"   | "de"
  french           | "French"   | "fr"
  spanish          | "Spanish"  | "es"
  italian          | "Italian"  | "it"
}

pub Language is Json

// The manuals are written in Japanese, so nothing is translated into it, whichever the source.
pub const targets = Language.all.filter(it => it != :japanese)

// `previous` is how this sentence read in the last release, if it was there.
pub data Sentence { manual: Manual, number: Int, text: Text, previous: Text? = none }

pub fn Sentence.id(self) -> Text { "{@manual.code}-{@number.zero_pad(2)}" }

pub data Translation { language: Language, source: Text, target: Text }

pub type Release {
  pub readonly languages: List<Language>,
  pub readonly sentences: List<Sentence>,
  pub readonly past: List<Translation>,
}
  claim has_no_language_twice(@languages) and has_no_id_twice(@sentences)

// A language that was listed twice would be charged twice.
spec fn has_no_language_twice(languages: [Language]) -> Bool {
  every later in 0..languages.size {
    every earlier in 0..later { languages[earlier] != languages[later] }
  }
}

// The list and the savings tell sentences apart by their manual and number.
pub spec fn has_no_id_twice(sentences: [Sentence]) -> Bool {
  every later, sentence in sentences {
    every earlier in 0..later {
      sentences[earlier].manual != sentence.manual or sentences[earlier].number != sentence.number
    }
  }
}

pub fn Release.new(
  take languages: List<Language>,
  take sentences: List<Sentence>,
  take past: List<Translation>,
) -> Release {
  proved require has_no_language_twice(languages) and has_no_id_twice(sentences)

  Release { languages, sentences, past }
}
