// How much translating one manual first would save on the others.
import fields
import ./backlog { Backlog }
import ./estimate { Line }
import ./memory { Neighbors }
import ./rates { Rates }
import ./release { Manual, Release }
import ./selection { Selection }

// The other manuals' segments, as they stand now and once `first` has been translated.
pub data HeadStart { first: Manual, before: Backlog, after: Backlog }

pub fn head_starts(neighbors: Neighbors, finished: List<Manual>) -> List<HeadStart> {
  remaining = Backlog(neighbors, finished)
  Manual.all.filter(it => not finished.has(it)).map(first => HeadStart {
    first,
    before: remaining.only(segment => segment.sentence.manual != first),
    after: Backlog(neighbors, (copy finished) + [first]),
  })
}

// `before` is the work in the other manuals, and `by_manual` splits `saved` in the order of
// `Manual.all`. A part can be under zero, since a closer match that has other numbers brings a
// review with it.
pub data Saving { key first: Manual, before: Int, saved: Int, by_manual: List<Int> }

pub Saving is fields.Fields

// The others are charged as one selection, so a sentence that two of them share is only saved once.
fn HeadStart.saving(self, chosen: Selection, prices: Rates) -> Saving {
  before = estimate.lines(@before, chosen, prices)

  // A better match can move a sentence out of a selected band, and what's left of its work still
  // counts.
  selected = Set.of(before.map(line => line.segment.place()))
  after = estimate.lines(@after.only(it => selected.has(it.place())), Selection {}, prices)

  by_manual = Manual.all.map(manual => work_in(before, manual) - work_in(after, manual))
  Saving { first: @first, before: before.sum(line => line.work), saved: by_manual.sum(), by_manual }
}

fn work_in(lines: [Line], manual: Manual) -> Int {
  lines.sum(line => if line.segment.sentence.manual == manual { line.work } else { 0 })
}

// The largest saving comes first.
pub fn ranked(choices: [HeadStart], chosen: Selection, prices: Rates) -> List<Saving> {
  choices.map(it => it.saving(chosen, prices)).sorted_by(it => -it.saved)
}
