// Ranks the manuals by what each would save on the others, and lets one be marked as translated.
import icons { Icon }
import extra/data_table { Column }
import ./dashboard
import ./presses
import ./progress
import ./release { Manual, names_of }
import ./savings { Saving }
import ./totals { percent }

// A manual's column is known by its place in the release, since its name could be any other
// field's.
fn columns_for(manuals: [Manual], ranking: [Saving]) -> List<Column> {
  var columns: List<Column> = [
    data_table.column("first", "Translate first", sortable: false, width: 140),
    data_table.column("saved", "Saves in all", sortable: false),
  ]
  for at, manual in manuals {
    if not ranking.any(saving => saving.first == manual) { continue }
    columns.push(
      data_table.column("{at}", "{manual}", numeric: true, cell_class: "wide-only", has_data: false)
    )
  }

  columns + [data_table.actions_column("Progress", width: 140)]
}

live covered = dashboard.chosen.among(dashboard.targets)
live coverage = if @covered == dashboard.targets { "every language" } else { names_of(@covered) }

pub view Planner() {
  live most_saved = dashboard.ranking.first()?.saved else 0
  live largest_part = dashboard.ranking.flat_map(it => it.by_manual).max() else 0
  live columns = columns_for(dashboard.release.manuals, dashboard.ranking)
  live table = data_table.table(dashboard.ranking, saving => "{saving.first}", @columns)

  <section class="panel stack" id="planner" tabindex="-1">
    <header>
      <h2>"Which manual first?"</h2><p class="advice"><Advice ranking={dashboard.ranking}/></p>
    </header>
    <p id="coverage">"Marking a manual, or putting it back, covers " <b>{@coverage}</b> "."</p>
    <data_table.Table table={@table} label="Savings" empty="Put a manual back to plan it again.">
      view cell(saving, field) {
        match field {
          "first" => <span
            class="first"
            class.picked={dashboard.chosen.picked.has(:manual(saving.first))}
          >
            "{saving.first}"
          </span>
          "saved" => <Saved saving={saving} most={@most_saved}/>
          "actions" => <MarkButton manual={saving.first}/>
          else => if field.to_int() is some(at)
              and dashboard.release.manuals.get(at) is some(other)
              and other != saving.first {
            <Part saved={saving.by_manual[at]} largest={@largest_part}/>
          }
        }
      }
    </data_table.Table>
    <Finished/>
    <p class="hint">
      "Once a manual is translated, the others can match against it. Each row has the source characters that it saves on all the "
      "others together, and on each, in the selected languages and bands. The total at the top already allows for repeats, so only "
      "part of a saving comes off that. Marking a manual finishes its reviews too. Pick languages above to mark it in just those."
    </p>
  </section>
}

view Advice(ranking: List<Saving>) {
  match ranking.first() {
    none => if dashboard.done_manuals == dashboard.release.manuals {
      "Every manual is translated."
    } else {
      "Every manual is translated into {names_of(dashboard.selected_languages)}."
    }
    some(best) if best.saved > 0 => {
      "Start with " <b>"{best.first}"</b> ". The others then fall from "
      "{best.before.with_commas()} to "
      <b>{(best.before - best.saved).with_commas()}</b>
      " characters."
    }
    else => "No manual would save anything on another."
  }
}

view Saved(saving: Saving, most: Int) {
  <span class="saved">
    <span class="gauge"><i style.width="{percent(max(saving.saved, 0), most)}%"></i></span>
    <b>{saving.saved.with_commas()}</b>
  </span>
}

view Part(saved: Int, largest: Int) {
  <span
    class="part"
    style.background-color="rgb(47 160 120 / {0.55 * percent(max(saved, 0), largest)}%)"
  >
    {saved.with_commas()}
  </span>
}

view MarkButton(manual: Manual) {
  <button
    class="small"
    aria-label="Mark {manual} translated"
    title="Into {@coverage}"
    class.working={presses.under_way.has(:mark(manual))}
    on.click={presses.make(:mark(manual), event)}
  >
    "Mark translated"
  </button>
}

view Finished() {
  if dashboard.finished.is_empty() { return }
  <div class="progress">
    <span class="success">"Translated so far"</span>
    for manual in dashboard.release.manuals {
      languages = progress.finished_languages(dashboard.finished, manual, dashboard.targets)
      if languages.is_empty() { continue }
      <div class="row">
        <button
          class="small"
          title="In {@coverage}"
          disabled={not languages.any(it => @covered.has(it))}
          class.working={presses.under_way.has(:put_back(manual))}
          on.click={presses.make(:put_back(manual), event)}
        >
          <Icon name={icons.undo_2}/>"Put {manual} back"
        </button>
        <span class="marks"><b>"{manual}"</b>": {names_of(languages)}"</span>
      </div>
    }
  </div>
}
