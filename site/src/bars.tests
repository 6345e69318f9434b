import ./sample { Scene, backlog_of }

test "a faded bar shows the share that it would have, and never lowers the work" (scene: Scene) {
  remaining = backlog_of(scene.release(), finished: scene.finished())
  work = scene.expected().sum(it => it.work)
  for axis in Axis.all {
    for bar in bars_for(axis, remaining, Selection { picked: scene.picked() }, scene.prices) {
      if not bar.is_left_out { continue }
      widened = scene.expected_for(scene.picked() + [bar.facet])
      share = widened.filter(it => it.is_in([bar.facet]))
      expect bar.figure == widened.sum(it => it.work) - work and bar.figure >= 0
      expect bar.sums.all.characters == share.sum(it => it.characters())
      for (class, amount) in bar.sums.by_class {
        expect amount.work == share.filter(it => it.class == class.name).sum(it => it.work)
      }
    }
  }
}
