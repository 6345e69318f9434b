import browser
import icons { Icon }
import widgets/dialog
import widgets/toasts
import ./charts { Charts }
import ./dashboard
import ./fonts { DeviceFonts, Fonts }
import ./invent { Source }
import ./loader { Loader }
import ./ours
import ./planner { Planner }
import ./presses
import ./questions
import ./rate_card { RateCard }
import ./saving
import ./sentences { Sentences }
import ./summary { Summary }
import ./vault { BrowserVault, Vault }
import ./worksheet

with Fonts = DeviceFonts {}, Vault = BrowserVault {}

// No load finishes anything that wasn't finished, or loses a mark without asking.
claim before ours.switch_to(load) {
  every mark in load.carried.kept { load.seen is some(loaded) and loaded.finished.has(mark) }
}

claim before ours.switch_to(load) {
  (every mark in load.seen?.finished else [] { load.carried.kept.has(mark) })
    or dialog.confirm returned true
}

// Nor does one keep a mark over new wording without asking.
claim before ours.switch_to(load) {
  load.carried.new_wording.is_empty() or dialog.confirm returned true
}

view Page() {
  <main
    class="dashboard"
    on.pointerdown={presses.note_pointer_down(event)}
    on.pointerup={presses.note_pointer_up()}
  >
    if ours.stage != :opening { <Masthead/> }
    if saving.has_unsaved_change {
      <p class="alert warning" role="alert">
        if dashboard.is_demo {
          "This browser couldn't save that change, so a release that you discarded may be back after a reload."
        } else {
          "This browser couldn't keep this release or its marks, so they may be gone after a reload."
        }
      </p>
    }
    match ours.stage {
      :opening => <p role="status">"Opening…"</p>
      :demo | :ready => <Estimate key={ours.id else ""}/>
      :matching => <section class="panel"><loader.Matching/></section>
      :unreadable => <p class="alert danger" role="alert">
        "This browser couldn't read back the release that you loaded. Reload to try again, load its files again, or go back to the demo."
      </p>
    }
  </main>
  <dialog.ConfirmDialog/>
  <toasts.ToastList/>
}

view Estimate() {
  <SelectionBar/>
  if dashboard.is_japanese and not dashboard.can_draw_japanese {
    <p class="alert warning">
      "This device has no Japanese font, so the sentences show as boxes."
      if dashboard.is_demo { " Choose From English to read them." }
    </p>
  }
  <Summary/>
  <Charts/>
  <Sentences/>
  <Planner/>
}

fn download_selection() {
  Files.download(File([worksheet.as_csv(dashboard.lines)], "translation-work.csv"))
}

// There's no way back to a release, so this asks first if it has any progress.
action leave_release() {
  skip if running

  seed = dashboard.seed
  is_wanted = dashboard.finished.is_empty() or await questions.about_leaving(seed).ask()

  // Another tab may have moved on while this one was asking.
  if is_wanted and dashboard.seed == seed { dashboard.invent_another() }
}

view Masthead() {
  var is_editing_rates = false
  var is_loading = false

  <header class="masthead">
    <span class="seal"><Icon name={icons.languages}/></span>
    <hgroup>
      <h1>"Translation work remaining"</h1>
      if dashboard.is_demo {
        <p>"Tsubame Robotics · arm manuals · invented release {dashboard.seed}"</p>
      } else {
        <p>
          "Our manuals"
          if ours.loaded is some(loaded) { " · {loaded.name}" }
        </p>
      }
    </hgroup>
    <div class="row tools">
      if dashboard.is_demo {
        <div class="segmented" role="group" aria-label="Source language">
          for source in Source.all {
            <button
              aria-pressed={dashboard.source == source}
              on.click={dashboard.set_source(source)}
            >
              "From {source.language.label}"
            </button>
          }
        </div>
        <button on.click={leave_release()}>
          <Icon name={icons.dices}/>"Invent another"
        </button>
      } else {
        <button on.click={loader.back_to_the_demo()}>
          <Icon name={icons.undo_2}/>"Back to the demo"
        </button>
      }
      <button on.click={@is_loading = true}>
        <Icon name={icons.folder_open}/>"Load our manuals"
      </button>
      <button disabled={ours.stage is :matching | :unreadable} on.click={@is_editing_rates = true}>
        <Icon name={icons.percent}/>"Rates"
      </button>
      <button disabled={dashboard.lines.is_empty()} on.click={download_selection()}>
        <Icon name={icons.download}/>"Export"
      </button>
    </div>
  </header>
  if @is_loading { <Loader on.close={@is_loading = false}/> }
  if @is_editing_rates { <RateCard on.close={@is_editing_rates = false}/> }
}

// This stays at the top of the window, since everything below follows it.
view SelectionBar() {
  <div class="selection" role="group" aria-label="Selection" tabindex="-1">
    <b>"Sizing"</b>
    if dashboard.chosen.picked.is_empty() {
      <span class="muted">
        "everything."
        <span class="wide-only">" Click a manual, language or band to narrow it."</span>
      </span>
    } else {
      for facet in dashboard.chosen.picked key facet {
        <button
          class="small pick"
          aria-label="Remove {facet.label()}"
          on.click={dashboard.toggle(facet)}
        >
          <span title={facet.label()}>{facet.label()}</span><Icon name={icons.x}/>
        </button>
      }
      <button class="small ghost" on.click={dashboard.select_everything()}>
        "Clear selection"
      </button>
    }
    <span class="running" role="status">
      if presses.under_way.last() is some(press) {
        <span class="spinner"></span><b class="doing">{press.doing()}</b>
      } else {
        <b>{dashboard.sums.all.work.with_commas()}</b>" left"
      }
    </span>
  </div>
}
