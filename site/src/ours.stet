// The release that was loaded from our own files, if there is one. It and its marks are kept apart
// from the invented release's.
import browser
import json { Json }
import page
import storage
import worker
import widgets/toasts
import ./correction { Carried }
import ./loading
import ./memory { Neighbors, Share }
import ./progress { Mark }
import ./release { Note, Release }
import ./shelf { Loaded, Shelf }
import ./vault { Contents, Trouble, Vault }

// The two files' text, and the notes of any corrections. It's read and matched again each time
// that the page opens.
pub data Texts { next: Text, last: Text, notes: List<Note> = [] }

// "translated" is the name that earlier versions saved the notes under.
Texts is Json {
  is_saved = true
  notes as "translated"
}

// Earlier versions of the page kept the shelf in this slot, and the files in this folder. The slot
// counts until the vault has a shelf, and both stay until their release is replaced.
const old_slot_key = "our-manuals"
const old_folder = "our-manuals/"

live old_slot = storage.slot(old_slot_key, Shelf {}, shows_notice: false)

// The vault's shelf as this tab last heard of it, once it has.
var stored: Text? = none
var has_heard = false

// Something has been saved there, and the vault wouldn't open.
var is_out_of_reach = false

// This tab's own shelf, while it has a change that couldn't be saved.
var unsaved: Shelf? = none

// It's none if it can't be read.
live saved: Shelf? = match @stored {
  some(text) => json.decode_saved<Shelf>(text) catch _ { none }
  none => if @old_slot.is_unreadable or @is_out_of_reach { none } else { @old_slot.value }
}

live shown = @unsaved else @saved

// What this tab made of one load. It has no `neighbors` if the files couldn't be read back.
data Opened { id: Text, neighbors: Neighbors? }

var opened: Opened? = none

pub type Stage = opening | demo | matching | ready | unreadable

pub live loaded = if @has_heard { @shown?.loaded } else { none }
pub live id = @loaded?.id
pub live neighbors = if @opened is some(it) and it.id == @id { it.neighbors } else { none }

pub live stage: Stage = if not @has_heard {
  :opening
} else if @loaded is none {
  if @shown is none { :unreadable } else { :demo }
} else if @opened?.id != @id {
  :matching
} else if @neighbors is none {
  :unreadable
} else {
  :ready
}

pub live is_kept = @unsaved is none

// The vault tells no other tab of a change, so each save also changes this key.
const bell_key = "our-manuals-changed"

live other_tabs = storage.watch(bell_key, on.outside_change: look_in_vault())

task look_at_first { look_in_vault() }

action look_in_vault() {
  queue if running

  answer = await Vault.shelf()
  @is_out_of_reach = answer is not :found(_) and Storage.get(:local, bell_key) is not none
  if answer is :found(text) { hear(text) }
  @has_heard = true
}

fn hear(text: Text?) {
  if text == @stored { return }
  if @unsaved is not none {
    toasts.show(
      "Another tab has changed the release or its marks, in place of what this one couldn't save.",
      kind: :warning,
      duration: 0s,
    )
  }

  (@stored, @unsaved) = (text, none)
}

// This follows a reload, and a load in another tab.
task reopen {
  restart on @id

  if @opened?.id == @id { return }
  @opened = none
  wanted = @id else return
  found = if await read_back(wanted) is some(next) { some(await matched(next)) } else { none }
  @opened = Opened { id: wanted, neighbors: found }
}

fn read_back(wanted: Str) -> Release? {
  texts = json.decode_saved<Texts>(try await saved_texts(wanted)) catch _ { return none }
  next = loading.read_release(texts.next, texts.last) catch _ { return none }
  next.with_notes(texts.notes)
}

fn saved_texts(wanted: Str) -> Text? {
  if await Vault.texts(wanted) is :found(some(text)) { return text }
  :found(file) = await Storage.get_file(old_folder + wanted) else return none
  await Files.read_text(file)
}

// It's none if the files can't be read back. This doesn't wait for them to be matched.
pub fn release_of(wanted: Loaded) -> Release? {
  if @id == wanted.id and @neighbors is some(found) { return found.next }
  await read_back(wanted.id)
}

const workers = 4

// This can take many seconds, so it's done off the page's thread if it can be.
pub fn matched(next: Release) -> Neighbors {
  hands = List.filled_by(workers, hand => hand)
  shares = await all_of(hands, hand => await worker.run(() => Share(next, hand, workers)))
  Neighbors(next, shares: shares.filter_map(it => it))
}

// It's :overtaken if another tab has changed what the change was meant for.
pub type Outcome = done | overtaken | not_stored(Trouble)

// Makes a change to the latest shelf, which is the only way that it's ever written. A change that
// can't be stored is still shown in this tab, unless it `must_be_stored`.
fn save(
  contents: Contents,
  change: pure fn(edit Shelf) -> Bool,
  must_be_stored: Bool = false,
) -> Outcome {
  loop {
    var next = copy (@shown else Shelf {})
    if not change(edit next) { return :overtaken }
    text = if next.loaded is none { none } else { some(json.encode(next)) }

    // Marks without their files would take the place of a release that's whole.
    if contents is :keep and not is_saved(next.loaded) { return show_unsaved(next) }
    match await Vault.swap(@stored, text, contents) {
      :saved => {
        if contents is not :keep { erase_old_copies() }
        _ = Storage.set(:local, bell_key, page.uuid())
        (@stored, @unsaved, @is_out_of_reach) = (text, none, false)
        return :done
      }
      :changed(latest) => hear(latest)
      :failed(trouble) if must_be_stored => return :not_stored(trouble)
      :failed(_) => return show_unsaved(next)
      :malformed | :canceled | :timed_out => panic("the vault always answers")
    }
  }
}

fn is_saved(wanted: Loaded?) -> Bool { wanted is some(it) and @saved?.loaded?.id == it.id }

fn show_unsaved(next: Shelf) -> Outcome {
  @unsaved = if next == @saved { none } else { next }
  :done
}

action erase_old_copies() {
  queue if running

  _ = Storage.set(:local, old_slot_key, none)
  @old_slot.read_again()
  for (key, _) in await Storage.files(old_folder) else return {
    _ = await Storage.set_file(key, none)
  }
}

// Puts the release and its marks in the place of `seen`, in one step. A correction of a saved
// release has to be stored, or marks would go on being made on files that a reload takes away.
pub fn switch_to(
  seen: Loaded?,
  name: Text,
  found: Neighbors,
  texts: Texts,
  carried: Carried,
  is_correction: Bool,
) -> Outcome {
  fresh = Loaded {
    id: page.uuid(),
    name,
    finished: carried.kept,
    has_corrected_numbers: found.next.has_corrected_numbers(),
  }

  outcome = await save(
    :replace(fresh.id, json.encode(texts)),
    it => it.replace(seen, fresh),
    must_be_stored: is_correction and is_saved(seen),
  )
  if outcome is :done { @opened = Opened { id: fresh.id, neighbors: found } }
  outcome
}

pub fn discard(seen: Loaded?) { _ = await save(:erase, it => it.replace(seen, none)) }

// Returns false if the release with this id is no longer the one that's loaded.
pub fn change_marks(meant: Text, change: pure fn(List<Mark>) -> List<Mark>) -> Bool {
  await save(:keep, it => it.change_marks(meant, change)) is :done
}
