// Saves the loaded release and its marks, and reads them back. A change that can't be saved lasts
// in just this tab.
import json { Json }
import widgets/toasts
import ./loading
import ./old_storage
import ./other_tabs
import ./release { Note, Release }
import ./shelf { Loaded, Shelf }
import ./vault { Contents, Trouble, Vault }

// The two files' text, and the notes of any corrections.
pub data Texts { next: Text, last: Text, notes: List<Note> = [] }

// "translated" is the name that earlier versions saved the notes under.
pub Texts is Json {
  is_saved = true
  notes as "translated"
}

// The vault's shelf, as this tab last heard of it. The vault is out of reach if something has been
// saved there, and it wouldn't open.
data Heard { shelf: Text? = none, is_out_of_reach: Bool = false }

var heard: Heard? = none

// This tab's own shelf, while it has a change that couldn't be saved.
var unsaved: Shelf? = none

// It's none if it can't be read.
live saved: Shelf? = if @heard?.shelf is some(text) {
  json.decode_saved<Shelf>(text) catch _ { none }
} else if @heard?.is_out_of_reach == true {
  none
} else {
  old_storage.shelf
}

pub type Latest = not_yet_known | unreadable | known(Shelf)

// The shelf that this tab goes by.
pub live latest: Latest = if @heard is none {
  :not_yet_known
} else if (@unsaved else @saved) is some(it) {
  :known(it)
} else {
  :unreadable
}

pub live has_unsaved_change = @unsaved is not none

pub fn is_saved(wanted: Loaded?) -> Bool { wanted is some(it) and @saved?.loaded?.id == it.id }

task look_at_first { look_in_vault() }

pub action look_in_vault() {
  queue if running

  if await Vault.shelf() is :found(text) {
    hear(Heard { shelf: text })
  } else {
    hear(Heard { shelf: @heard?.shelf, is_out_of_reach: other_tabs.were_ever_told() })
  }
}

fn hear(news: Heard) {
  if news.shelf != @heard?.shelf and @unsaved is not none {
    toasts.show(
      "Another tab has changed the release or its marks, in place of what this one couldn't save.",
      kind: :warning,
      duration: 0s,
    )
    @unsaved = none
  }

  @heard = news
}

// It's none if the files of the load with this id can't be read back.
pub fn read_back(id: Str) -> Release? {
  texts = json.decode_saved<Texts>(try await saved_texts(id)) catch _ { return none }
  next = loading.read_release(texts.next, texts.last) catch _ { return none }
  next.with_notes(texts.notes)
}

fn saved_texts(id: Str) -> Text? {
  if await Vault.texts(id) is :found(some(text)) { return text }
  await old_storage.texts(id)
}

// It's :overtaken if another tab has changed what the change was meant for.
pub type Outcome = done | overtaken | not_saved(Trouble)

// Makes a change to the latest shelf, which is the only way that it's ever written. A change that
// can't be saved is still shown in this tab, unless it `must_be_saved`.
pub fn save(
  contents: Contents,
  change: pure fn(edit Shelf) -> Bool,
  must_be_saved: Bool = false,
) -> Outcome {
  loop {
    var next = copy (@unsaved else @saved else Shelf {})
    if not change(edit next) { return :overtaken }
    text = if next.loaded is none { none } else { some(json.encode(next)) }

    // Marks without their files would take the place of a release that's whole.
    if contents is :unchanged and not is_saved(next.loaded) { return show_unsaved(next) }
    match await Vault.swap(@heard?.shelf, text, contents) {
      :saved => {
        if contents is not :unchanged { old_storage.erase() }
        other_tabs.tell_of_save()
        (@heard, @unsaved) = (Heard { shelf: text }, none)
        return :done
      }
      :changed(newer) => hear(Heard { ..(@heard else Heard {}), shelf: newer })
      :failed(trouble) if must_be_saved => return :not_saved(trouble)
      :failed(_) => return show_unsaved(next)
      :malformed | :canceled | :timed_out => panic("the vault always answers")
    }
  }
}

fn show_unsaved(next: Shelf) -> Outcome {
  @unsaved = if next == @saved { none } else { next }
  :done
}
