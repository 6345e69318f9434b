// What the person has chosen, and the estimate that follows from it.
import ./backlog { Backlog }
import ./estimate
import ./invent { Source }
import ./memory { Neighbors }
import ./rates { Rates }
import ./selection { Selection }
import ./totals { Totals }

pub var source = Source.japanese
pub var seed = 1

pub live release = invent.next_release(@seed, @source)
pub live neighbors = Neighbors(@release)
pub live remaining = Backlog(@release, @neighbors, [])
pub live lines = estimate.lines(@remaining, Selection {}, Rates {})
pub live sums = Totals(@lines)

pub fn set_source(chosen: Source) { @source = chosen }

pub fn invent_another() { @seed += 1 }
