// The three workload charts. Each bar is a button that adds its facet to the selection, or removes
// it.
import icons { Icon }
import ./bars { Axis, Bar, bars_for }
import ./dashboard
import ./totals { percent }

pub view Charts() {
  <div class="charts">
    <Chart id="manuals" title="By manual" axis={:manuals}>
      "A repeat is charged to the first selected manual that has it, so a manual can cost more alone."
    </Chart>
    <Chart id="languages" title="By language" axis={:languages}>
      "Each language has its own past translations. The pale track is all the text, and the colors are the work."
    </Chart>
    <Chart id="bands" title="By similarity" axis={:bands}>
      "How much of a sentence matches its closest past translation, by edit distance."
    </Chart>
  </div>
}

view Chart(title: Str, axis: Axis, children: view(), ...section) {
  live bars = bars_for(axis, dashboard.remaining, dashboard.chosen, dashboard.prices)
  live longest = @bars.map(bar => bar.sums.all.characters).max() else 0

  <section class="panel" ...>
    <header><h2>{title}</h2><span class="hint">"work / all characters"</span></header>
    <div class="bars">
      for bar in @bars {
        if bar.facet is :manual(manual) and dashboard.done_manuals.has(manual) {
          <div class="bar finished">"{manual}"<span class="success">"Translated"</span></div>
        } else {
          <BarButton bar={bar} longest={@longest}/>
        }
      }
    </div>
    <p class="hint">
      if @bars.any(bar => bar.is_left_out) {
        "Click a faded bar to add it to the selection. Its + figure is how much the work would grow."
      } else {
        children()
      }
    </p>
  </section>
}

view BarButton(bar: Bar, longest: Int) {
  live is_picked = dashboard.chosen.picked.has(bar.facet)
  live figure = (if bar.is_left_out { "+" } else { "" }) + bar.figure.with_commas()
  live characters = bar.sums.all.characters

  <button
    class="plain bar"
    class.left-out={bar.is_left_out}
    aria-label={bar.facet.label()}
    aria-description="{@figure} of {@characters.with_commas()} characters"
    aria-pressed={@is_picked}
    on.click={dashboard.toggle(bar.facet)}
  >
    <span class="name">
      if @is_picked { <Icon name={icons.check}/> }{bar.facet.label()}
    </span>
    <span class="figure"><b>{@figure}</b>" / {@characters.with_commas()}"</span>
    <span class="track" style.width="{percent(@characters, longest)}%">
      for (class, amount) in bar.sums.by_class key class {
        <i class="is-{class.name}" style.width="{percent(amount.work, @characters)}%"></i>
      }
    </span>
  </button>
}
