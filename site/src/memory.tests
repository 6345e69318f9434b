import ./demo
import ./loading
import ./named
import ./sample { Scene }
import ./release { Sentence, Translation }

fn closest_in(language: Language, text: Text, in_german: List<Text>) -> Match? {
  next = Release(
    manuals: demo.manuals,
    languages: [named.german, named.french],
    sentences: [Sentence { manual: named.safety, id: named.id(:safety, 1), text }],
    past: in_german.map(source => Translation { language: named.german, source, target: "" }),
  )

  Memory(Neighbors(next), []).closest(text, language)
}

test "the closest past sentence wins, wherever it's listed" {
  found = closest_in(named.german, "Check the belt.", [
    "Check the gate.", "Check the bolt.", "Check a belt.",
  ])
  expect found == Match { source: "Check the bolt.", score: 93 }
}

test "one language's translations don't help another" {
  expect closest_in(named.french, "Check the belt.", ["Check the belt."]) is none
}

test "a match needs 75%" {
  expect closest_in(named.german, "belt", ["bolt"])?.score == 75
  expect closest_in(named.german, "Check the belt.", ["Check the door."]) is none  // That's 73%.
}

test "a tie goes to the sentence with the same numbers" {
  expect closest_in(named.german, "Use 4 bolts.", ["Use 6 bolts.", "Use 4 belts."])?.source
    == "Use 4 belts."
  expect closest_in(named.german, "Set -.5 mm", ["Set +.5 mm", "Sit -.5 mm", "Set -.6 mm"])?.source
    == "Sit -.5 mm"
}

test "a closer sentence wins even if it has other numbers" {
  expect closest_in(named.german, "Use 4 bolts.", ["Use 4 bells.", "Use 6 bolts."])?.source
    == "Use 6 bolts."
}

test "a tie between the past and a finished manual goes to the past, and then to the earlier" {
  next = loading.read_release(
    "Manual,Id,Source\nA,1,Check the bell.\nB,1,Check the melt.\nC,1,Check the belt.",
    "Manual,Id,Source,German,French\nA,1,Check the bolt.,x,\nA,2,Check the felt.,x,",
  )
  finished = next.manuals[..2].flat_map(it => progress.marks_for(it, next.languages))
  neighbors = Neighbors(next)
  known = Memory(neighbors, finished)
  expect next.languages.map(it => known.closest("Check the belt.", it)?.source else "")
    == ["Check the bolt.", "Check the bell."]
}

test "a sentence keeps one neighbor from each origin, however many are close" {
  rows = List.filled_by(40, at => "\nM{at % 2},{at},Tighten bolt {at} now.").join("")
  next = loading.read_release("Manual,Id,Source{rows}", "Manual,Id,Source,German")
  expect Neighbors(next).by_text.all((_, close) => close.size == 2)
}

test "shares give the same neighbors, even if some are missing or from another release" (
  scene: Scene,
) {
  next = scene.release()
  other = Release(next.manuals, next.languages, next.sentences, [])
  shares = [Share(next, 0, 3), Share(next, 2, 3), Share(other, 1, 3)]
  expect Neighbors(next, shares: shares).by_text == Neighbors(next).by_text
  expect [0, 1, 2].sum(hand => Share(next, hand, 3).by_text.size) == Neighbors(next).by_text.size
}
