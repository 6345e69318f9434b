// What a workload chart shows for one manual, language or band.
import ./backlog { Backlog, Band }
import ./estimate { Line }
import ./rates { Rates }
import ./selection { Facet, Selection }
import ./totals { Totals }

part proofs/bars

// What a chart splits the work by.
pub type Axis = manuals | languages | bands

fn Axis.facets(self, remaining: Backlog) -> List<Facet> {
  // No segment is missing from a chart, or is in two of its bars.
  claim every it in remaining.segments { result.count(facet => facet.has(it)) == 1 }
  claim not result.has(:review)

  match self {
    :manuals => remaining.manuals.map(it => Facet.manual(it))
    :languages => remaining.languages.map(it => Facet.language(it))
    :bands => Band.all.map(it => Facet.band(it))
  }
}

// `sums` is the facet's share of the selection, or the share that it would have if it were added.
// `figure` is the work in that share, or else how much the selection's work would grow. Those can
// differ, since a manual that's added may take over the first copy of a repeated sentence.
pub data Bar { key facet: Facet, sums: Totals, is_left_out: Bool, figure: Int }

spec fn sum_of_selected(bars: [Bar], amount: fn(Bar) -> Int) -> Int {
  bars.sum(bar => if bar.is_left_out { 0 } else { amount(bar) })
}

pub fn bars_for(axis: Axis, remaining: Backlog, chosen: Selection, prices: Rates) -> List<Bar> {
  spec lines = estimate.lines(remaining, chosen, prices)
  claim every bar in result { bar.is_left_out == not chosen.lets_in(bar.facet) }
  claim every bar in result {
    bar.is_left_out
      or bar.sums.are_of(lines.filter(line => bar.facet.has(line.segment)))
        and bar.figure == bar.sums.all.work
  }

  // The bars that aren't faded add up to the headline.
  claim sum_of_selected(result, bar => bar.figure) == lines.sum(line => line.work)
  claim sum_of_selected(result, bar => bar.sums.all.characters)
    == lines.sum(line => line.segment.characters)

  // A faded bar's figure is just what a click on it would add to the headline.
  claim every bar in result {
    if bar.is_left_out {
      estimate.lines(remaining, chosen.toggled(bar.facet), prices).sum(line => line.work)
        == lines.sum(line => line.work) + bar.figure
    }
  }

  selected = estimate.lines(remaining, chosen, prices)
  facets = axis.facets(remaining)
  proof shares_add_up(facets, selected, line => line.work)
  proof shares_add_up(facets, selected, line => line.segment.characters)
  prove every facet in facets {
    chosen.lets_in(facet) or selected.filter(line => facet.has(line.segment)).size == 0
  }

  facets.map(facet => {
    if not chosen.leaves_out(facet) {
      sums = share_of(selected, facet)
      return Bar { facet, figure: sums.all.work, sums, is_left_out: false }
    }

    widened = estimate.lines(remaining, chosen.toggled(facet), prices)
    figure = widened.sum(line => line.work) - selected.sum(line => line.work)
    Bar { facet, figure, sums: share_of(widened, facet), is_left_out: true }
  })
}

fn share_of(lines: [Line], facet: Facet) -> Totals {
  Totals(lines.filter(line => facet.has(line.segment)))
}
