// The headline figure, and a drawing of how the source text shrinks to it.
import icons { Icon }
import ./dashboard
import ./estimate { Class }
import ./totals { Totals, percent }

pub view Summary() {
  live all = dashboard.sums.all

  <section class="panel summary" aria-label="Summary">
    <div class="headline">
      <h2>"Real work left"</h2>
      <p class="total"><strong>{@all.work.with_commas()}</strong> " source characters"</p>
      <p class="context">
        if @all.sentences == 0 {
          "There's nothing left to translate in this selection."
        } else {
          "That's " <b>"{percent(@all.work, @all.characters).to_fixed(0)}%"</b>
          " of the {@all.characters.with_commas()} that it would take with no matches or repeats."
        }
      </p>
      if dashboard.ranking.first() is some(best) and best.saved > 0 {
        <a href="#planner">
          "Doing {best.first} first saves {best.saved.with_commas()} on the others"
        </a>
      }
      <button
        class="reviews for-review"
        aria-pressed={dashboard.chosen.picked.has(:review)}
        on.click={dashboard.toggle(:review)}
      >
        <Icon name={icons.hash}/>"{dashboard.sums.reviews} to review for changed numbers"
      </button>
    </div>
    <figure>
      <Legend sums={dashboard.sums}/>
      <span class="edge">"All the text, once for each language"</span>
      <Funnel sums={dashboard.sums}/>
      <span class="edge">"What's charged, on the same scale"</span>
    </figure>
  </section>
}

view Legend(sums: Totals) {
  <dl class="legend">
    for (class, amount) in sums.by_class key class {
      <div class="is-{class.name}">
        <dt><i class="swatch"></i>{class.label}</dt>
        <dd>"{amount.characters.with_commas()} → " <b>{amount.work.with_commas()}</b></dd>
        <dd class="muted">{amount.sentences.with_noun("sentence", "sentences")}</dd>
      </div>
    }
  </dl>
}

// Where a class starts and ends, in percent of the drawing's width.
data Span { left: F64, right: F64 }
data Ribbon { key class: Class, top: Span, bottom: Span }

fn ribbons(sums: Totals) -> List<Ribbon> {
  whole = sums.all.characters
  var found = List<Ribbon>()
  var top_left = 0.0
  var bottom_left = 50.0 - percent(sums.all.work, whole) / 2.0
  for (class, amount) in sums.by_class {
    top = Span { left: top_left, right: top_left + percent(amount.characters, whole) }
    bottom = Span { left: bottom_left, right: bottom_left + percent(amount.work, whole) }
    found.push(Ribbon { class, top, bottom })
    (top_left, bottom_left) = (top.right, bottom.right)
  }

  found
}

view Funnel(sums: Totals) {
  <svg
    class="funnel"
    viewBox="0 0 100 100"
    preserveAspectRatio="none"
    role="img"
    aria-label="{sums.all.characters} characters of text come to {sums.all.work} of work"
  >
    for ribbon in ribbons(sums) {
      Ribbon { class, top, bottom } = ribbon
      <g class="is-{class.name}">
        <path d="M{top.left} 18 C{top.left} 55 {bottom.left} 45 {bottom.left} 82 H{bottom.right} C{bottom.right} 45 {top.right} 55 {top.right} 18 Z"/>
        <rect class="text" x={top.left} y="0" width={top.right - top.left} height="18"/>
        <rect class="work" x={bottom.left} y="82" width={bottom.right - bottom.left} height="18"/>
      </g>
    }
  </svg>
}
