part of memory

proof fn best_are_neighbors(
  close: [Match],
  text: Text,
  next: Release,
  held: [(Origin, Text)],
  groups: [Group],
  sources: [Text],
  ranks: [Int],
  best: [Int],
) {
  require every origin: Origin {
    every source: Text {
      held.has((origin, source)) == comes_from(origin, next, source)
    }
  }

  require (every it in held { sources.has(it.1) }) and are_groups(groups, held, sources)
  require ranks.size == sources.size
    and every at, source in sources { ranks[at] == rank(source, text) }
  require are_best(best, groups, ranks) and close.size == best.size
  require every at, it in close {
    it.source == sources[best[at]] and it.score == ranks[best[at]] / 2
  }

  claim are_neighbors(close, text, next)
}

// Whatever is translated comes from an origin that's all translated, and that origin's best is
// kept.
proof fn first_is_closest(
  close: [Match],
  text: Text,
  language: Language,
  next: Release,
  finished: [Mark],
) {
  require are_neighbors(close, text, next)
  claim is_closest(
    close.first_where(it => is_translated(next, finished, language, it.source)),
    text,
    language,
    next,
    finished,
  )

  prove every source: Text {
    if is_translated(next, finished, language, source) and likeness(source, text) >= 75 {
      close.any(
        it => is_translated(next, finished, language, it.source)
          and is_no_worse(it.source, source, text)
      )
    }
  } by {
    if comes_from(:past(language), next, source) {
      prove close.any(
        it => comes_from(:past(language), next, it.source) and is_no_worse(it.source, source, text)
      )
    } else if next.sentences.first_where(
      it => finished.has(Mark { manual: it.manual, language }) and it.text == source
    ) is some(own) {
      prove comes_from(:manual(own.manual), next, source)
    }
  }
}
