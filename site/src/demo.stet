// The manuals and languages that releases are invented with.
import json { Json }
import ./release { Language, Manual }

// The manuals are in reading order.
pub table DemoManual | label: Str        | code: Str {
  safety             | "Safety"          | "SAF"
  installation       | "Installation"    | "INS"
  operation          | "Operation"       | "OPE"
  maintenance        | "Maintenance"     | "MNT"
  troubleshooting    | "Troubleshooting" | "TRB"
  vision             | "Vision kit"      | "VIS"
}

pub DemoManual is Json

// If two manuals shared a code, the list would give two sentences one name.
claim every a: DemoManual {
  every b: DemoManual { a == b or a.code != b.code }
}

pub fn DemoManual.manual(self) -> Manual { Manual("{@label}") }

pub table DemoLanguage | label: Str | code: Literal {
  japanese             | "Japanese" | "ja"
  english              | "English"  | "en"
  german               | "German"   | "de"
  french               | "French"   | "fr"
  spanish              | "Spanish"  | "es"
  italian              | "Italian"  | "it"
}

pub DemoLanguage is Json

pub fn DemoLanguage.language(self) -> Language { Language("{@label}") }

pub const manuals = DemoManual.all.map(it => it.manual())

// The manuals are written in Japanese, so nothing is translated into it, whichever the source.
pub const targets = DemoLanguage.all.filter(it => it != :japanese).map(it => it.language())

pub fn code_of(language: Language) -> Literal? {
  DemoLanguage.all.first_where(it => it.language() == language)?.code
}
