// What the person has chosen, and the estimate that follows from it.
import ./backlog { Backlog }
import ./estimate
import ./invent { Source }
import ./memory { Neighbors }
import ./rates { Rates }
import ./release { Manual }
import ./selection { Facet, Selection }
import ./totals { Totals }

pub var source = Source.japanese
pub var seed = 1
pub var finished: List<Manual> = []
pub var chosen = Selection {}
pub var prices = Rates {}

pub live release = invent.next_release(@seed, @source)
pub live neighbors = Neighbors(@release)
pub live remaining = Backlog(@release, @neighbors, @finished)
pub live lines = estimate.lines(@remaining, @chosen, @prices)
pub live sums = Totals(@lines)

pub fn toggle(facet: Facet) { @chosen = @chosen.toggled(facet) }

pub fn select_everything() { @chosen = Selection {} }

pub fn set_source(next: Source) {
  @source = next
  @chosen.picked.retain(pick => pick != :language(next.language))
}

pub fn invent_another() {
  @seed += 1
  @finished = []
}

pub fn mark_translated(manual: Manual) {
  if not @finished.has(manual) { @finished.push(manual) }
  @chosen.picked.retain(pick => pick != :manual(manual))
}

pub fn put_back(manual: Manual) { @finished.retain(it => it != manual) }
