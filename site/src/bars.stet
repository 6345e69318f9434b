// What a workload chart shows for one manual, language or band.
import ./backlog { Backlog }
import ./estimate
import ./rates { Rates }
import ./selection { Facet, Selection }
import ./totals { Totals }

// `sums` is the facet's share of the selection, or the share that it would have if it were added.
// `figure` is the work in that share, or else how much the selection's work would grow. Those can
// differ, since a manual that's added may take over the first copy of a repeated sentence.
pub data Bar { key facet: Facet, sums: Totals, is_left_out: Bool, figure: Int }

pub fn bars_for(
  facets: [Facet],
  remaining: Backlog,
  chosen: Selection,
  prices: Rates,
) -> List<Bar> {
  selected = estimate.lines(remaining, chosen, prices)
  facets.map(facet => {
    if not chosen.leaves_out(facet) {
      sums = share_of(selected, facet)
      return Bar { facet, figure: sums.all.work, sums, is_left_out: false }
    }

    widened = estimate.lines(remaining, chosen.toggled(facet), prices)
    figure = widened.sum(line => line.work) - selected.sum(line => line.work)
    Bar { facet, figure, sums: share_of(widened, facet), is_left_out: true }
  })
}

fn share_of(lines: [estimate.Line], facet: Facet) -> Totals {
  Totals(lines.filter(line => facet.has(line.segment)))
}
