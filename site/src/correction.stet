// Which marks carry over when corrected files take the place of the loaded release.
import ./progress { Mark }
import ./release { Release }

pub type Reason = no_manual | no_language

pub data Loss { mark: Mark, reason: Reason }

pub data Carried { kept: List<Mark>, lost: List<Loss> }

pub fn carry_over(finished: [Mark], corrected: Release) -> Carried {
  // Nothing becomes finished, and no mark goes without being named.
  claim every mark in result.kept { finished.has(mark) }
  claim every mark: Mark {
    result.lost.any(it => it.mark == mark) == (finished.has(mark) and not result.kept.has(mark))
  }

  lost = finished.filter_map(mark => why_lost(mark, corrected).map(reason => Loss { mark, reason }))
  Carried { kept: finished.filter(mark => not lost.any(it => it.mark == mark)), lost }
}

fn why_lost(mark: Mark, corrected: Release) -> Reason? {
  if not corrected.manuals.has(mark.manual) { return :no_manual }
  if not corrected.languages.has(mark.language) { return :no_language }
  none
}
