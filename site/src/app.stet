import browser
import icons { Icon }
import ./charts { Charts }
import ./dashboard
import ./fonts { DeviceFonts, Fonts }
import ./invent { Source }
import ./planner { Planner }
import ./rate_card { RateCard }
import ./sentences { Sentences }
import ./summary { Summary }
import ./worksheet

with Fonts = DeviceFonts {}

view Page() {
  <main class="dashboard">
    <Masthead/>
    <SelectionBar/>
    if dashboard.source == :japanese and not dashboard.can_draw_japanese {
      <p class="alert warning">
        "This device has no Japanese font, so the sentences show as boxes. Choose From English to read them."
      </p>
    }
    <Summary/>
    <Charts/>
    <Sentences/>
    <Planner/>
  </main>
}

fn download_selection() {
  Files.download(File([worksheet.as_csv(dashboard.lines)], "translation-work.csv"))
}

view Masthead() {
  var is_editing_rates = false

  <header class="masthead">
    <span class="seal"><Icon name={icons.languages}/></span>
    <hgroup>
      <h1>"Translation work remaining"</h1>
      <p>"Tsubame Robotics · arm manuals · invented release {dashboard.seed}"</p>
    </hgroup>
    <div class="row tools">
      <div class="segmented" role="group" aria-label="Source language">
        for source in Source.all {
          <button aria-pressed={dashboard.source == source} on.click={dashboard.set_source(source)}>
            "From {source.language.label}"
          </button>
        }
      </div>
      <button on.click={dashboard.invent_another()}>
        <Icon name={icons.dices}/>"Invent another"
      </button>
      <button on.click={@is_editing_rates = true}><Icon name={icons.percent}/>"Rates"</button>
      <button disabled={dashboard.lines.is_empty()} on.click={download_selection()}>
        <Icon name={icons.download}/>"Export"
      </button>
    </div>
  </header>
  if @is_editing_rates { <RateCard on.close={@is_editing_rates = false}/> }
}

// This stays at the top of the window, since everything below follows it.
view SelectionBar() {
  <div class="selection" role="group" aria-label="Selection" tabindex="-1">
    <b>"Sizing"</b>
    if dashboard.chosen.picked.is_empty() {
      <span class="muted">
        "everything."
        <span class="wide-only">" Click a manual, language or band to narrow it."</span>
      </span>
    } else {
      for facet in dashboard.chosen.picked key facet {
        <button
          class="small pick"
          aria-label="Remove {facet.label()}"
          on.click={dashboard.toggle(facet)}
        >
          {facet.label()}<Icon name={icons.x}/>
        </button>
      }
      <button class="small ghost" on.click={dashboard.select_everything()}>
        "Clear selection"
      </button>
    }
    <span class="running" role="status"><b>{dashboard.sums.all.work.with_commas()}</b>" left"</span>
  </div>
}
