// The selected sentences, with their changed characters and how each fares in each language.
import extra/data_table { Query }
import ./changes
import ./dashboard
import ./estimate { Line }
import ./inspector { Inspector }
import ./presses
import ./release { Language }
import ./rows { Row }

pub view Sentences() {
  var query = Query { page_size: 10 }
  var opened: (Text, Language)? = none

  live gathered = rows.by_sentence(dashboard.lines)
  live listed = rows.rows_for(@gathered)
  live columns = [
    data_table.column("name", "Sentence", width: if dashboard.is_demo { 96 } else { 160 }),
    data_table.column("text", "Source text", cell_class: "wrap", also_shows: ["earlier"]),
    data_table.column("tiles", "In each language", has_data: false),
    data_table.column("work", "Work", width: 72, cell_class: "card-top", searchable: false),
  ]
  live table = data_table.table(@listed, row => row.id, @columns, @query, on.query: @query = value)
  live why_empty = if dashboard.remaining.segments.is_empty() {
    "Everything is translated."
  } else {
    "No sentence is in this selection. Remove a pick at the top of the page to widen it."
  }

  // Another tab can change the list too, even while a sentence is open in this one.
  task start_over {
    restart on dashboard.chosen, dashboard.seed, dashboard.source, dashboard.finished

    @opened = none
    @query = @query.with_page(1)
  }

  // The planner is below this list.
  task follow_the_query {
    restart on @query

    presses.note_that_rows_may_move()
  }

  <section class="panel stack" id="sentences">
    <header>
      <div>
        <h2>"Changed characters"</h2>
        <p class="hint">
          <del>"Removed"</del>
          " and "
          <ins>"added"</ins>
          " since an earlier sentence. A tile with "
          <b class="for-review">"#"</b> " goes to review. Click any tile to see how it's charged."
        </p>
      </div>
      <data_table.Search table={@table} label="Find a sentence"/>
    </header>
    <data_table.Table table={@table} label="Sentences" empty={@why_empty}>
      view cell(row, field) {
        match field {
          "name" => <span class="id">{row.name}</span>
          "text" => <ChangedText row={row} on.click={@opened = (row.id, row.language)}/>
          "work" => <b class="work">"{row.work}"</b>
          else => if @gathered.get(row.id) is some(lines) {
            <Tiles
              lines={lines}
              languages={dashboard.selected_languages}
              on.open={@opened = (row.id, value)}
            />
          }
        }
      }
    </data_table.Table>
    <data_table.Footer table={@table}/>
  </section>
  if @opened is some((id, language)) and @gathered.get(id) is some(lines) {
    <Inspector lines={lines} first_language={language} on.close={@opened = none}/>
  }
}

view ChangedText(row: Row, ...button) {
  <button class="plain changed-text" lang={dashboard.source_code} ...>
    for at, stretch in changes.stretches(row.earlier else row.text, row.text) key at {
      {stretch.kept}
      if not stretch.removed.is_empty() { <del>{stretch.removed}</del> }
      if not stretch.added.is_empty() { <ins>{stretch.added}</ins> }
    }
    if row.number_change is some(change) { " " <span class="numbers for-review">{change}</span> }
  </button>
}

// A language that's finished, or whose line isn't in the selected band, leaves a gap, so that the
// tiles stay in columns.
view Tiles(lines: List<Line>, languages: List<Language>, on.open: Language) {
  <span class="tiles" class.named={not dashboard.is_demo}>
    for language in languages {
      if lines.first_where(it => it.segment.language == language) is some(line) {
        <Tile line={line} on.click={on.open(language)}/>
      } else {
        <span></span>
      }
    }
  </span>
}

view Tile(line: Line, ...button) {
  review = if line.segment.needs_review { ", to review" } else { "" }
  <button
    class="plain tile is-{line.class.name}"
    aria-label={line.segment.name()}
    aria-description="{line.class.label}{review}"
    ...
  >
    <small>
      if dashboard.code_of(line.segment.language) is some(code) {
        {code}
      } else {
        "{line.segment.language}"
      }
    </small>
    match line.class {
      :new => "New"
      :repeated => "Repeat"
      :unchanged | :similar => if line.segment.closest is some(found) { "{found.score}%" }
    }
    if line.segment.needs_review { <span class="flag">"#"</span> }
  </button>
}
