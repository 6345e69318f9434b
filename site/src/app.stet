import icons { Icon }
import ./dashboard
import ./invent { Source }
import ./summary { Summary }

view Page() {
  <main class="dashboard">
    <Masthead/>
    <Summary/>
  </main>
}

view Masthead() {
  <header class="masthead">
    <span class="seal"><Icon name={icons.languages}/></span>
    <hgroup>
      <h1>"Translation work remaining"</h1>
      <p>"Tsubame Robotics · arm manuals · invented release {dashboard.seed}"</p>
    </hgroup>
    <div class="row tools">
      <div class="segmented" role="group" aria-label="Source language">
        for source in Source.all {
          <button aria-pressed={dashboard.source == source} on.click={dashboard.set_source(source)}>
            "From {source.language.label}"
          </button>
        }
      </div>
      <button on.click={dashboard.invent_another()}>
        <Icon name={icons.dices}/>"Invent another"
      </button>
    </div>
  </header>
}
