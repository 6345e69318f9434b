// What carries over when corrected files take the place of the loaded release. Here and in the
// modules that it uses, `loaded` is the release that the marks were made on, `corrected` is the one
// that takes its place, and `neighbors` are the corrected one's.
import ./backlog { Backlog, Segment }
import ./lost_marks { Loss, hides, is_named_in, was_translated }
import ./memory { Neighbors }
import ./new_wording { NewWording, is_all_new_wording }
import ./numbers
import ./progress { Mark }
import ./release { Release, Sentence, is_same_row }

pub data Carried {
  kept: List<Mark> = [],
  lost: List<Loss> = [],
  new_wording: List<NewWording> = [],
}

pub fn Carried.needs_asking(self) -> Bool { not @lost.is_empty() or not @new_wording.is_empty() }

// `loaded` is none if it couldn't be read back.
pub fn carry_over(finished: [Mark], loaded: read Release?, neighbors: Neighbors) -> Carried {
  // Nothing becomes finished, and no mark goes without being named.
  claim every mark in result.kept { finished.has(mark) }
  claim every mark: Mark {
    result.lost.any(it => it.mark == mark) == (finished.has(mark) and not result.kept.has(mark))
  }

  claim every mark in finished {
    result.kept.has(mark)
      == (is_named_in(neighbors.next, mark)
        and loaded is some(earlier)
        and every now in neighbors.next.sentences {
          not hides(mark, now, finished, earlier, neighbors)
        })
  }

  // A kept mark covers no wording that it didn't cover before, unless that's named.
  claim if loaded is some(earlier) {
    is_all_new_wording(result.new_wording, result.kept, earlier, neighbors.next)
  }

  lost = lost_marks.among(finished, loaded, neighbors)
  kept = finished.filter(mark => not lost.any(it => it.mark == mark))
  Carried {
    kept,
    lost,
    new_wording: loaded.map(it => new_wording.under(kept, it, neighbors.next)) else [],
  }
}

// No sentence stays finished with other numbers than those that were translated.
pub proof fn no_changed_number_stays_finished(
  finished: List<Mark>,
  loaded: Release,
  neighbors: Neighbors,
  was: Sentence,
  now: Sentence,
) {
  require loaded.sentences.has(was) and neighbors.next.sentences.has(now) and is_same_row(was, now)
  require numbers.differ(was.text, now.text)
  claim every mark in carry_over(finished, loaded, neighbors).kept { mark.manual != now.manual }

  prove loaded.sentences.first_where(it => is_same_row(it, now)) == was
}

// Put a kept mark back, with any of the others, and each review that appears is of a sentence that
// was there when it was marked: under its Id, or translated in the very same words.
pub proof fn no_added_review_is_hidden(
  finished: List<Mark>,
  loaded: Release,
  neighbors: Neighbors,
  others: List<Mark>,
  segment: Segment,
) {
  require every it in others { finished.has(it) }
  require Backlog(neighbors, others).segments.has(segment) and segment.needs_review
  require carry_over(finished, loaded, neighbors).kept
    .has(Mark { manual: segment.sentence.manual, language: segment.language })
  claim loaded.sentences.any(was => is_same_row(was, segment.sentence))
    or was_translated(segment.sentence.text, segment.language, finished, loaded)

  (now, language) = (segment.sentence, segment.language)
  prove neighbors.next.sentences.has(now)
  prove not hides(Mark { manual: now.manual, language }, now, finished, loaded, neighbors)
  lost_marks.one_manual_decides(now, language, neighbors, finished, others)
}

// Rewording a manual, shortening it or correcting the others never costs its mark.
pub proof fn rewording_keeps_a_mark(
  finished: List<Mark>,
  loaded: Release,
  neighbors: Neighbors,
  mark: Mark,
) {
  require finished.has(mark) and is_named_in(neighbors.next, mark)
  require every now in neighbors.next.sentences {
    now.manual != mark.manual or any was in loaded.sentences {
      is_same_row(was, now)
        and was.previous == now.previous
        and not numbers.differ(was.text, now.text)
    }
  }

  claim carry_over(finished, loaded, neighbors).kept.has(mark)
}
