// A release that's small enough to work out by hand, and others that are generated.
import ./backlog { Backlog }
import ./estimate { Line }
import ./memory { Neighbors }
import ./model { Entry }
import ./progress { Mark }
import ./rates { Rates }
import ./release { Language, Manual, Release, Sentence, Translation }
import ./selection { Facet, Selection }

pub fn small_release() -> Release {
  Release(
    languages: [:german, :french],
    sentences: [
      // These three have 15, 20 and 17 characters.
      Sentence { manual: :safety, number: 1, text: "Close the gate.", previous: "Close the gate." },
      Sentence { manual: :safety, number: 2, text: "Never lift the robot" },
      Sentence {
        manual: :safety,
        number: 3,
        text: "Tighten to 30 N·m",
        previous: "Tighten to 20 N·m",
      },
      Sentence { manual: :operation, number: 1, text: "Never lift the robot" },
      Sentence { manual: :operation, number: 2, text: "Never lift the robot" },
      Sentence { manual: :operation, number: 3, text: "Close the cage." },
      Sentence { manual: :vision, number: 1, text: "Never lift the cobot" },
    ],
    past: [
      Translation { language: :german, source: "Close the gate.", target: "Tor schließen." },
      Translation { language: :french, source: "Close the gate.", target: "Fermez la porte." },
      Translation { language: :german, source: "Tighten to 20 N·m", target: "Mit 20 N·m anziehen" },
    ],
  )
}

pub fn backlog_of(next: Release, finished: List<Mark> = []) -> Backlog {
  Backlog(Neighbors(next), finished)
}

// These are few and alike, so that a generated release has repeats, ties and every band.
table Wording   | text: Str {
  half          | "Set the gap to .5 mm"
  minus_half    | "Set the gap to -.5 mm"
  five          | "Set the gap to 5 mm"
  centimeters   | "Set the gap to 5 cm"
  up_to         | "Set the gap up to 5 mm"
  cap           | "Set the cap to .5 mm"
  caps          | "Set the caps to -.5 mm"
  tool          | "Set the tool to .5 mm"
  three_times   | "三回押す"
  five_times    | "五回押す"
  one_character | "𠮟"
}

data Written { manual: Manual, now: Wording, before: Wording? }

// Many picks would seldom leave anything selected, and the model is slow on many sentences.
type Picks = List<Facet> where it.size <= 3
type Finished = List<Mark> where it.size <= 12
type Script = List<Written> where it.size <= 40

// All that an estimate depends on.
pub data Scene {
  written: Script,
  past: List<(Language, Wording)>,
  finished: Finished,
  picked: Picks,
  prices: Rates,
}

pub fn Scene.release(self) -> Release {
  var sentences = List<Sentence>()
  for it in @written {
    number = sentences.count(earlier => earlier.manual == it.manual) + 1
    previous = it.before.map(before => "{before.text}")
    sentences.push(Sentence { manual: it.manual, number, text: it.now.text, previous })
  }

  Release(
    languages: [:english, :german, :french, :spanish],
    sentences: sentences,
    past: @past.map(((language, source)) => Translation {
      language,
      source: source.text,
      target: "",
    }),
  )
}

pub fn Scene.lines(self) -> List<Line> {
  estimate.lines(
    backlog_of(@release(), finished: @finished),
    Selection { picked: @picked },
    @prices,
  )
}

// The plain model's version of `lines`.
pub fn Scene.expected(self) -> List<Entry> { @expected_for(@picked) }

pub fn Scene.expected_for(self, picked: [Facet]) -> List<Entry> {
  entries = model.matched(@release(), finished: @finished)
  model.charged(entries.filter(it => it.is_in(picked)), prices: @prices)
}
