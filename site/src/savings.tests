import ./demo
import ./named
import ./model
import ./sample { Scene, small_release }
import ./selection { Facet }

fn savings_for(picked: List<Facet>, finished: List<Mark> = []) -> List<Saving> {
  ranked(head_starts(Neighbors(small_release()), finished), Selection { picked }, Rates {})
}

test "a manual saves on the others' repeats of it, and on their close matches" {
  // Operation's 20 + 2 become unchanged, and Vision's 20 becomes a 95% match at 4.
  expect savings_for([:language(named.german)])[0]
    == Saving { first: named.safety, before: 48, saved: 38, by_manual: [0, 0, 22, 0, 0, 16] }
}

test "a sentence that two of the others share is saved once" {
  // Safety's copy falls from 20 to 4, and Operation's are repeats either way.
  vision = savings_for([:language(named.german)]).first_where(it => it.first == named.vision)
  expect vision?.by_manual == [16, 0, 0, 0, 0, 0]
}

test "a sentence that moves out of the selected band isn't counted as free" {
  best = savings_for([:manual(named.vision), :band(:no_match)])[0]
  expect best.before == 40 and best.saved == 32
}

test "a finished manual isn't offered, and what it saved isn't saved again" {
  left = savings_for([], finished: model.everywhere([named.safety]))
  expect left.size == 5 and left.all(it => it.first != named.safety and it.saved == 0)
}

test "any small release's savings are the plain model's" (scene: Scene) {
  next = scene.release()
  now = model.matched(next, finished: scene.finished()).filter(it => it.is_in(scene.picked()))
  choices = head_starts(Neighbors(next), scene.finished())
  ranking = ranked(choices, Selection { picked: scene.picked() }, scene.prices)
  picked = next.languages.filter(
    it => scene.picked().has(:language(it)) or not scene.picked().any(pick => pick is :language(_))
  )
  expect ranking.map(it => it.first).sorted_by(it => next.manuals.find(it) else -1)
    == demo.manuals.filter(manual => picked.any(language => not scene.finished()
      .has(Mark { manual, language })))

  for saving in ranking {
    before = now.filter(it => it.sentence.manual != saving.first)
    after = model.matched(next, finished: scene.finished() + model.everywhere([saving.first]))
      .filter(it => before.any(was => was.sentence == it.sentence and was.language == it.language))
    expect saving.before == model.charged(before, prices: scene.prices).sum(it => it.work)
    expect saving.before - saving.saved
      == model.charged(after, prices: scene.prices).sum(it => it.work)
  }
}
