// A release that's small enough to work out by hand.
import ./backlog { Backlog }
import ./memory { Neighbors }
import ./release { Manual, Release, Sentence, Translation }

pub fn small_release() -> Release {
  Release(
    languages: [:german, :french],
    sentences: [
      // These three have 15, 20 and 17 characters.
      Sentence { manual: :safety, number: 1, text: "Close the gate.", previous: "Close the gate." },
      Sentence { manual: :safety, number: 2, text: "Never lift the robot" },
      Sentence {
        manual: :safety,
        number: 3,
        text: "Tighten to 30 N·m",
        previous: "Tighten to 20 N·m",
      },
      Sentence { manual: :operation, number: 1, text: "Never lift the robot" },
      Sentence { manual: :operation, number: 2, text: "Never lift the robot" },
      Sentence { manual: :operation, number: 3, text: "Close the cage." },
      Sentence { manual: :vision, number: 1, text: "Never lift the cobot" },
    ],
    past: [
      Translation { language: :german, source: "Close the gate.", target: "Tor schließen." },
      Translation { language: :french, source: "Close the gate.", target: "Fermez la porte." },
      Translation { language: :german, source: "Tighten to 20 N·m", target: "Mit 20 N·m anziehen" },
    ],
  )
}

pub fn backlog_of(next: Release, finished: List<Manual> = []) -> Backlog {
  Backlog(Neighbors(next), finished)
}
