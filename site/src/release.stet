// What the dashboard is given: the next release's sentences, and what has been translated before.
import json { Json }

// The manuals are in reading order, which decides where a repeated sentence is first met.
pub table Manual  | label: Str        | code: Str {
  safety          | "Safety"          | "SAF"
  installation    | "Installation"    | "INS"
  operation       | "Operation"       | "OPE"
  maintenance     | "Maintenance"     | "MNT"
  troubleshooting | "Troubleshooting" | "TRB"
  vision          | "Vision kit"      | "VIS"
}

pub Manual is Json

pub table Language | label: Str | code: Literal {
  japanese         | "Japanese" | "ja"
  english          | "English"  | "en"
  german           | "German"   | "de"
  french           | "French"   | "fr"
  spanish          | "Spanish"  | "es"
  italian          | "Italian"  | "it"
}

// `previous` is how this sentence read in the last release, if it was there.
pub data Sentence { manual: Manual, number: Int, text: Text, previous: Text? = none }

pub fn Sentence.id(self) -> Text { "{@manual.code}-{@number.zero_pad(2)}" }

pub data Translation { language: Language, source: Text, target: Text }

pub data Release { languages: List<Language>, sentences: List<Sentence>, past: List<Translation> }
