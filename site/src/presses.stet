// Presses that mark a manual or put it back. A busy page goes on showing its old rows, but gives a
// press to whichever row is under the pointer once it has caught up. So a press counts only if it
// began after the rows were last seen to change.
import browser
import widgets/toasts
import ./dashboard
import ./ours
import ./release { Manual }
import ./saving

pub type Press = mark(Manual) | put_back(Manual)

// These are still being saved or worked out.
pub var under_way = List<Press>()

// The times are on the clock of an event's `time_stamp`.
var changed_at = 0.0
var is_painted = true
var pointer_down_at: F64? = none
var is_stray = false

pub action note_that_rows_may_move() {
  restart if running

  @is_painted = false
  await next_draw()
  @changed_at = window.performance.now()
  await next_paint()
  (@changed_at, @is_painted) = (window.performance.now(), true)
}

task follow_the_estimate {
  restart on dashboard.chosen,
    dashboard.finished,
    dashboard.prices,
    dashboard.seed,
    dashboard.source,
    ours.stage,
    saving.has_unsaved_change,
    @under_way

  note_that_rows_may_move()
}

// A frame begins only once the one before has been painted. A hidden tab has none.
fn next_paint() {
  for _ in 0..2 {
    if not Window.is_visible() { return }
    await race(
      () => _ = await Window.next_frame(),
      () => await Window.wait_for(["visibilitychange"]),
    )
  }
}

// The page calls these two wherever the pointer is. A stray press on no control may have been meant
// for a button that has moved away.
pub fn note_pointer_down(pointer: PointerEvent) {
  @pointer_down_at = pointer.time_stamp
  @is_stray = not was_shown_at(pointer.time_stamp) and not is_on_a_control(pointer)
}

pub fn note_pointer_up() {
  if @is_stray { say_ignored() }
  @is_stray = false
}

fn is_on_a_control(pointer: PointerEvent) -> Bool {
  target = browser.event_of(pointer.handle)?.target?.as<browser.Element>()
  target?.closest("a, button, input, label, select, dialog") is not none
}

fn was_shown_at(time: F64) -> Bool { @is_painted and time >= @changed_at }

// A key, unlike the pointer, names its button even before that's painted.
fn was_aimed(click: PointerEvent) -> Bool {
  if click.click_count == 0 { return click.time_stamp >= @changed_at }
  was_shown_at(@pointer_down_at.take() else click.time_stamp)
}

action say_ignored() {
  restart if running

  _ = await toasts.show_with_button(
    "Nothing was marked or put back by your last press, because the page was busy.",
    "OK",
    kind: :warning,
    duration: 0s,
  )
}

pub action make(press: Press, click: PointerEvent) {
  overlap if running

  if not was_aimed(click) { return say_ignored() }
  say_ignored.stop()
  meant = dashboard.scope
  @under_way.push(press)
  on_exit(() => @under_way.retain(it => it != press))

  // A loaded release can take seconds to work out again, so this shows that it's working first.
  if not dashboard.is_demo { await next_paint() }
  (is_done, refusal) = match press {
    :mark(manual) => (await dashboard.mark_translated(manual, meant), "{manual} wasn't marked")
    :put_back(manual) => (await dashboard.put_back(manual, meant), "{manual} wasn't put back")
  }

  if not is_done {
    toasts.show(
      "{refusal}, because another tab has changed the release.",
      kind: :warning,
      duration: 0s,
    )
  }
}

pub fn Press.doing(self) -> Text {
  match self {
    :mark(manual) => "Marking {manual}…"
    :put_back(manual) => "Putting {manual} back…"
  }
}
