// A release that's small enough to work out by hand, and others that are generated.
import ./demo { DemoLanguage, DemoManual }
import ./named
import ./backlog { Backlog, Band }
import ./estimate { Line }
import ./memory { Neighbors }
import ./model { Entry }
import ./progress { Mark }
import ./rates { Rates }
import ./release { Release, Sentence, Translation }
import ./selection { Facet, Selection }

pub fn small_release() -> Release {
  Release(
    manuals: demo.manuals,
    languages: [named.german, named.french],
    sentences: [
      // These three have 15, 20 and 17 characters.
      Sentence {
        manual: named.safety,
        id: named.id(:safety, 1),
        text: "Close the gate.",
        previous: "Close the gate.",
      },
      Sentence { manual: named.safety, id: named.id(:safety, 2), text: "Never lift the robot" },
      Sentence {
        manual: named.safety,
        id: named.id(:safety, 3),
        text: "Tighten to 30 N·m",
        previous: "Tighten to 20 N·m",
      },
      Sentence {
        manual: named.operation,
        id: named.id(:operation, 1),
        text: "Never lift the robot",
      },
      Sentence {
        manual: named.operation,
        id: named.id(:operation, 2),
        text: "Never lift the robot",
      },
      Sentence { manual: named.operation, id: named.id(:operation, 3), text: "Close the cage." },
      Sentence { manual: named.vision, id: named.id(:vision, 1), text: "Never lift the cobot" },
    ],
    past: [
      Translation { language: named.german, source: "Close the gate.", target: "Tor schließen." },
      Translation { language: named.french, source: "Close the gate.", target: "Fermez la porte." },
      Translation {
        language: named.german,
        source: "Tighten to 20 N·m",
        target: "Mit 20 N·m anziehen",
      },
    ],
  )
}

pub fn backlog_of(next: Release, finished: List<Mark> = []) -> Backlog {
  Backlog(Neighbors(next), finished)
}

// These are few and alike, so that a generated release has repeats, ties and every band.
table Wording   | text: Str {
  half          | "Set the gap to .5 mm"
  minus_half    | "Set the gap to -.5 mm"
  five          | "Set the gap to 5 mm"
  centimeters   | "Set the gap to 5 cm"
  up_to         | "Set the gap up to 5 mm"
  cap           | "Set the cap to .5 mm"
  caps          | "Set the caps to -.5 mm"
  tool          | "Set the tool to .5 mm"
  three_times   | "三回押す"
  five_times    | "五回押す"
  one_character | "𠮟"
}

data Written { manual: DemoManual, now: Wording, before: Wording? }

// A generated name would seldom be one of the release's, so these stand for them.
pub type Pick = manual(DemoManual) | language(DemoLanguage) | band(Band) | review

pub fn Pick.facet(self) -> Facet {
  match self {
    :manual(it) => :manual(it.manual())
    :language(it) => :language(it.language())
    :band(it) => :band(it)
    :review => :review
  }
}

// Many picks would seldom leave anything selected, and the model is slow on many sentences.
type Picks = List<Pick> where it.size <= 3
type Finished = List<(DemoManual, DemoLanguage)> where it.size <= 12
type Script = List<Written> where it.size <= 40

// All that an estimate depends on.
pub data Scene {
  written: Script,
  past: List<(DemoLanguage, Wording)>,
  marks: Finished,
  picks: Picks,
  prices: Rates,
}

pub fn Scene.picked(self) -> List<Facet> { @picks.map(it => it.facet()) }

pub fn Scene.finished(self) -> List<Mark> {
  @marks.map(it => Mark { manual: it.0.manual(), language: it.1.language() })
}

pub fn Scene.release(self) -> Release {
  var sentences = List<Sentence>()
  for it in @written {
    number = sentences.count(earlier => earlier.manual == it.manual.manual()) + 1
    previous = it.before.map(before => "{before.text}")
    sentences.push(Sentence {
      manual: it.manual.manual(),
      id: named.id(it.manual, number),
      text: it.now.text,
      previous,
    })
  }

  Release(
    manuals: demo.manuals,
    languages: [named.english, named.german, named.french, named.spanish],
    sentences: sentences,
    past: @past.map(((language, source)) => Translation {
      language: language.language(),
      source: source.text,
      target: "",
    }),
  )
}

pub fn Scene.lines(self) -> List<Line> {
  estimate.lines(
    backlog_of(@release(), finished: @finished()),
    Selection { picked: @picked() },
    @prices,
  )
}

// The plain model's version of `lines`.
pub fn Scene.expected(self) -> List<Entry> { @expected_for(@picked()) }

pub fn Scene.expected_for(self, picked: [Facet]) -> List<Entry> {
  entries = model.matched(@release(), finished: @finished())
  model.charged(entries.filter(it => it.is_in(picked)), prices: @prices)
}
