// How much translating one manual first would save on the others.
import fields
import ./backlog { Backlog, Segment, jobs, jobs_for, still_to_do }
import ./estimate { Line }
import ./memory { Neighbors, is_closest }
import ./progress { Mark, is_finished, marks_for }
import ./rates { Rates }
import ./release { Language, Manual, Sentence }
import ./selection { Selection }

part proofs/savings

// The other manuals' segments, as they stand now and once `first` has been translated into the
// languages that it's `unfinished` in.
pub type HeadStart { first: Manual, unfinished: List<Language>, before: Backlog, after: Backlog }
  claim @before.manuals == @after.manuals and jobs(@before.segments) == jobs(@after.segments)

// It starts from the backlog, and ends with the closest matches that there would be.
spec fn HeadStart.is_for(self, neighbors: Neighbors, finished: [Mark], remaining: Backlog) -> Bool {
  opaque

  next = neighbors.next
  @unfinished
      == next.languages.filter(language => not finished.has(Mark { manual: @first, language }))
    and @before.manuals == next.manuals
    and @before.segments == remaining.segments.filter(it => it.sentence.manual != @first)
    and every it in @after.segments {
      is_closest(
        it.closest,
        it.sentence.text,
        it.language,
        next,
        finished + marks_for(@first, next.languages),
      )
    }
}

fn head_start(
  first: Manual,
  neighbors: Neighbors,
  finished: List<Mark>,
  remaining: Backlog,
) -> HeadStart {
  proved require jobs(remaining.segments)
    == still_to_do(neighbors.next.sentences, neighbors.next.languages, finished)
  proved require remaining.manuals == neighbors.next.manuals
  claim result.first == first and result.is_for(neighbors, finished, remaining)

  languages = neighbors.next.languages
  more = (copy finished) + marks_for(first, languages)
  proof finishing_drops_a_manual(neighbors.next.sentences, languages, finished, more, first)
  proof jobs_outside(remaining.segments, first)
  HeadStart {
    first,
    unfinished: languages.filter(language => not finished.has(Mark { manual: first, language })),
    before: remaining.only(segment => segment.sentence.manual != first),
    after: Backlog(neighbors, more),
  }
}

pub fn head_starts(neighbors: Neighbors, finished: List<Mark>) -> List<HeadStart> {
  claim result.map(it => it.first)
    == neighbors.next.manuals.filter(it => not is_finished(finished, it, neighbors.next.languages))
  claim every it in result { it.is_for(neighbors, finished, Backlog(neighbors, finished)) }

  remaining = Backlog(neighbors, finished)
  neighbors.next.manuals
    .filter(it => not is_finished(finished, it, neighbors.next.languages))
    .map(first => head_start(first, neighbors, finished, remaining))
}

// `before` is the work in the other manuals, and `by_manual` splits `saved` in the order of
// the release's manuals. A part can be under zero, since a closer match that has other numbers
// brings a review with it.
pub data Saving { key first: Manual, before: Int, saved: Int, by_manual: List<Int> }

pub Saving is fields.Fields

// The others are charged as one selection, so a sentence that two of them share is only saved once.
fn HeadStart.estimates(self, chosen: Selection, prices: Rates) -> (List<Line>, List<Line>) {
  claim result.0 == estimate.lines(@before, chosen, prices)

  // Nothing is saved by leaving a sentence out.
  claim jobs(result.1.map(line => line.segment)) == jobs(result.0.map(line => line.segment))
  claim every line in result.1 { @after.segments.has(line.segment) }
  claim estimate.are_charged_right(result.1, prices)

  before = estimate.lines(@before, chosen, prices)

  // A better match can move a sentence out of a selected band, and what's left of its work still
  // counts.
  selected = Set.of(before.map(line => line.segment.place()))
  proof places_name_the_selected(@before, chosen, before)
  prove every it in @before.segments { selected.has(it.place()) == chosen.has(it) }
  proof same_jobs_kept(
    @before.segments,
    it => chosen.has(it),
    @after.segments,
    it => selected.has(it.place()),
  )
  (before, estimate.lines(@after.only(it => selected.has(it.place())), Selection {}, prices))
}

fn HeadStart.saving(self, chosen: Selection, prices: Rates) -> Saving {
  spec both = @estimates(chosen, prices)
  claim result.first == @first and result.before == both.0.sum(line => line.work)
  claim result.before - result.saved == both.1.sum(line => line.work)
  claim result.by_manual == @before.manuals.map(it => share_of(both.0, it) - share_of(both.1, it))
  claim result.by_manual.sum() == result.saved

  (before, after) = @estimates(chosen, prices)
  proof manuals_add_up(@before.manuals, before)
  proof manuals_add_up(@before.manuals, after)
  by_manual = @before.manuals.map(manual => work_in(before, manual) - work_in(after, manual))
  prove by_manual.sum()
    == @before.manuals.sum(it => share_of(before, it))
      - @before.manuals.sum(it => share_of(after, it))
  Saving { first: @first, before: before.sum(line => line.work), saved: by_manual.sum(), by_manual }
}

spec fn share_of(lines: [Line], manual: Manual) -> Int {
  lines.filter(line => line.segment.sentence.manual == manual).sum(line => line.work)
}

fn work_in(lines: [Line], manual: Manual) -> Int {
  claim result == share_of(lines, manual)

  lines.sum(line => if line.segment.sentence.manual == manual { line.work } else { 0 })
}

fn HeadStart.is_open(self, chosen: Selection) -> Bool {
  claim result == any language in @unfinished { chosen.lets_in(:language(language)) }

  not chosen.among(@unfinished).is_empty()
}

// Has the manuals that are unfinished in some selected language, with the largest saving first.
pub fn ranked(choices: [HeadStart], chosen: Selection, prices: Rates) -> List<Saving> {
  claim is_permutation(
    result,
    choices.filter(it => it.is_open(chosen)).map(it => it.saving(chosen, prices)),
  )
  claim every at in 1..result.size { result[at - 1].saved >= result[at].saved }

  choices
    .filter(it => it.is_open(chosen))
    .map(it => it.saving(chosen, prices))
    .sorted_by(it => -it.saved)
}
