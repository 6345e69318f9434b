// Sliders for the rates. Each takes effect as it's moved, so there's nothing to save or to lose.
import widgets/dialog
import ./backlog { Band }
import ./dashboard { set_rates }
import ./rates { Rate, Rates }

pub view RateCard(on.close) {
  now = dashboard.prices

  <dialog.Sheet side={:right} class="stack" aria-label="Rate card" on.close={on.close()}>
    <h2>"Rates"</h2>
    <p class="muted">
      "A new sentence is charged in full. Any other is charged this share of its characters, rounded up, "
      "but never as far as the full charge."
    </p>
    <Slider
      label="Unchanged"
      rate={now.unchanged}
      on.slide={set_rates(Rates { ..now, unchanged: value })}
    />
    <Slider
      label="Repeated, at most"
      rate={now.repeated}
      on.slide={set_rates(Rates { ..now, repeated: value })}
    />
    <Slider
      label="Similar, {Band.high.label}"
      rate={now.high}
      on.slide={set_rates(Rates { ..now, high: value })}
    />
    <Slider
      label="Similar, {Band.medium.label}"
      rate={now.medium}
      on.slide={set_rates(Rates { ..now, medium: value })}
    />
    <Slider
      label="Similar, {Band.low.label}"
      rate={now.low}
      on.slide={set_rates(Rates { ..now, low: value })}
    />
    <Slider
      label="But if its numbers changed, at least"
      rate={now.review}
      on.slide={set_rates(Rates { ..now, review: value })}
    />
    <p class="outcome">
      <b>{dashboard.sums.all.work.with_commas()}</b> " characters of work in this selection"
    </p>
    <div class="row">
      <button disabled={now == Rates {}} on.click={set_rates(Rates {})}>
        "Use the usual rates"
      </button>
      <button class="primary end" on.click={on.close()}>"Done"</button>
    </div>
  </dialog.Sheet>
}

view Slider(label: Str, rate: Rate, on.slide: Rate) {
  <label>
    <span class="row">{label}<b class="end">"{rate}%"</b></span>
    <input
      type="range"
      min="0"
      max="99"
      aria-label={label}
      value={rate}
      on.input={on.slide(value)}
    />
  </label>
}
