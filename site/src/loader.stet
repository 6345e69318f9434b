// The dialog that loads our own manuals, and the way back from them.
import browser
import icons { Icon }
import uploads
import widgets/dialog
import ./dashboard
import ./incoming { BadFile }
import ./loading { Side }
import ./ours
import ./questions
import ./saving { Outcome }
import ./shelf { Loaded }
import ./worksheet

// There's no way back to a loaded release's marks or corrected numbers, so this asks first if it
// has any.
fn may_discard(loaded: Loaded?) -> Bool {
  it = loaded else return true
  not it.has_progress() or await questions.about_discarding(it).ask()
}

pub action back_to_the_demo() {
  skip if running

  seen = ours.loaded
  if await may_discard(seen) { await ours.discard(seen) }
}

fn download_samples() {
  (next, last) = worksheet.sample_files(dashboard.invented)
  Files.download(File([next], "sample-next.csv"))
  Files.download(File([last], "sample-last.csv"))
}

fn problem_with_file(bad: BadFile) -> Text {
  bad.refusal?.message(bad.name)
    else "{bad.name} couldn't be read. If you've changed it, choose it again."
}

fn problem_with_save(outcome: Outcome, is_correction: Bool) -> Text? {
  match outcome {
    :done => none
    :overtaken => {
      advice = if is_correction { "try again" } else { "replace them" }
      "Another tab has just changed the release or its marks. Press Load to {advice}."
    }
    :not_saved(:no_room) => "This browser has no room to store the correction. "
      + "Free some space, and press Load to try again."
    :not_saved(:refused) => "This browser wouldn't store the correction. Press Load to try again."
  }
}

pub view Loader(on.close) {
  var next: File? = none
  var last: File? = none
  var problem: Text? = none
  var is_matching = false
  var is_saving = false

  // The load that "Keep our marks" was ticked for, since another tab may put another in its place.
  var ticked_for: Text? = none

  // Nothing changes until both files have been read and every sentence has been matched.
  action load() {
    skip if running

    (@problem, @is_matching) = (none, false)
    chosen = await incoming.read(@next else return, @last else return) catch bad {
      @problem = problem_with_file(bad)
      return
    }

    seen = ours.loaded
    kind = await incoming.kind_of(seen, @ticked_for)
    if kind.is_a_discard() and not await may_discard(seen) { return }
    @is_matching = true
    ready = await incoming.matched(chosen, seen, kind)

    // The page isn't working while it waits for an answer. With nothing to ask, it goes on saying
    // that it's matching until the load is saved.
    if ready.carried.needs_asking() {
      @is_matching = false
      if not await questions.about_correcting(ready.carried).ask() { return }
    }

    @is_saving = true
    on_exit(() => @is_saving = false)
    @problem = problem_with_save(await ours.switch_to(ready), ready.is_correction)
    if @problem is none { await on.close() }
  }

  // Once it's being saved, it can't be taken back.
  fn cancel() {
    if @is_saving { return }
    load.stop()
    on.close()
  }

  <dialog.AlertDialog class="stack loader" aria-label="Our files" on.close={cancel()}>
    <h2>"Load our manuals"</h2>
    <p class="muted">
      "Choose two files that are saved as CSV UTF-8, each with the headings Manual, Id and Source. "
      "Ids must stay the same between releases. Nothing leaves your browser."
    </p>
    <Chooser side={:next} file={edit @next} is_disabled={load.running}>
      "A row for each sentence to translate."
    </Chooser>
    <Chooser side={:last} file={edit @last} is_disabled={load.running}>
      "A row for each old sentence, if any, and a column of past translations for each language."
    </Chooser>
    if ours.loaded is some(loaded) and loaded.has_progress() {
      <label>
        <input
          type="checkbox"
          aria-describedby="keeping"
          checked={@ticked_for == loaded.id}
          disabled={load.running}
          on.change={@ticked_for = if checked { loaded.id } else { none }}
        />
        "Keep our marks"
      </label>
      <small class="muted" id="keeping">
        "For files that correct {loaded.name}. A marked manual stays finished unless its numbers "
        "changed, and corrected numbers go to review. You're asked before a mark is dropped, or new "
        "wording counts as translated."
      </small>
    }
    if @problem is some(message) {
      <p class="alert danger" role="alert">"Nothing was loaded. {message}"</p>
    }
    if load.running and @is_matching { <Matching/> }
    <div class="row">
      <button
        class="ghost"
        title="The invented release, as two such files"
        on.click={download_samples()}
      >
        <Icon name={icons.download}/>"Sample files"
      </button>
      <span class="row end">
        <button disabled={@is_saving} on.click={cancel()}>"Cancel"</button>
        <button class="primary" disabled={@next is none or @last is none} on.click={load()}>
          "Load"
        </button>
      </span>
    </div>
  </dialog.AlertDialog>
}

view Chooser(side: Side, edit file: File?, is_disabled: Bool, children: view()) {
  var name = "No file chosen"

  fn choose(files: List<File>) {
    chosen = files.first() else return
    if is_disabled { return }
    @name = Files.name(chosen)
    @file = chosen
  }

  <uploads.DropZone class="chooser" id="file-{side.name}" on.files={choose(value)}>
    <b>{side.label}</b>
    <small class="muted">children()</small>
    <span class="row">
      <uploads.FileButton
        class="small"
        accept=".csv,text/csv"
        multiple={false}
        disabled={is_disabled}
        on.files={choose(value)}
      >
        "Choose the {side.name} release"
      </uploads.FileButton>
      <span class="file-name">{@name}</span>
    </span>
  </uploads.DropZone>
}

pub view Matching() {
  <p class="matching" role="status">
    <span class="spinner"></span>"Matching the sentences. A large release can take half a minute."
  </p>
}
