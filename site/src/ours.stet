// The release that was loaded from our own files, if there is one. It and its marks are kept apart
// from the invented release's.
import browser
import json { Json }
import page
import storage
import worker
import ./correction { Carried }
import ./loading
import ./memory { Neighbors, Share }
import ./progress { Mark }
import ./release { Release, Translated }
import ./shelf { Loaded, Shelf }

// The two files' text, and what was translated before each correction. It can be too large for a
// slot, so it's stored as a file, under its load's id. It's read and matched again each time that
// the page opens.
pub data Texts { next: Text, last: Text, translated: List<Translated> = [] }

Texts is Json { is_saved = true }

const slot_key = "our-manuals"
const folder = "our-manuals/"

live saved = storage.slot(slot_key, Shelf {}, shows_notice: false)

// What this tab made of one load. It has no `neighbors` if the files couldn't be read back.
data Opened { id: Text, neighbors: Neighbors?, is_stored: Bool }

var opened: Opened? = none

pub type Stage = demo | matching | ready | unreadable

pub live loaded = @saved.value.loaded
pub live id = @loaded?.id
pub live neighbors = if @opened is some(it) and it.id == @id { it.neighbors } else { none }

pub live stage: Stage = if @loaded is none {
  if @saved.is_unreadable { :unreadable } else { :demo }
} else if @opened?.id != @id {
  :matching
} else if @neighbors is none {
  :unreadable
} else {
  :ready
}

pub live is_kept = not @saved.has_failed and (@stage != :ready or @opened?.is_stored == true)

// This follows a reload, and a load in another tab.
task reopen {
  restart on @id

  if @opened?.id == @id { return }
  @opened = none
  wanted = @id else return
  found = if await read_back(wanted) is some(next) { some(await matched(next)) } else { none }
  @opened = Opened { id: wanted, neighbors: found, is_stored: true }
}

fn read_back(wanted: Str) -> Release? {
  :found(file) = await Storage.get_file(folder + wanted) else return none
  texts = json.decode_saved<Texts>(try await Files.read_bytes(file)) catch _ { return none }
  next = loading.read_release(texts.next, texts.last) catch _ { return none }
  next.remembering(texts.translated)
}

// It's none if the files can't be read back. This doesn't wait for them to be matched.
pub fn release_of(wanted: Loaded) -> Release? {
  if @id == wanted.id and @neighbors is some(found) { return found.next }
  await read_back(wanted.id)
}

const workers = 4

// This can take many seconds, so it's done off the page's thread if it can be.
pub fn matched(next: Release) -> Neighbors {
  hands = List.filled_by(workers, hand => hand)
  shares = await all_of(hands, hand => await worker.run(() => Share(next, hand, workers)))
  Neighbors(next, shares: shares.filter_map(it => it))
}

// Stores the release, and only then puts it and its marks in the place of `seen`, in one step.
// Returns false if another tab has changed that meanwhile.
pub fn switch_to(
  seen: Loaded?,
  name: Text,
  found: Neighbors,
  texts: Texts,
  carried: Carried,
) -> Bool {
  fresh = Loaded {
    id: page.uuid(),
    name,
    finished: carried.kept,
    has_corrected_numbers: found.next.has_corrected_numbers(),
  }

  is_stored = await Storage.set_file(folder + fresh.id, File([json.encode(texts)], "manuals.json"))
  is_loaded = @saved.change(it => it.replace(seen, fresh))
  if is_loaded {
    @opened = Opened { id: fresh.id, neighbors: found, is_stored }
  }

  erase_other_files()
  is_loaded
}

pub fn discard(seen: Loaded?) {
  if not @saved.change(it => it.replace(seen, none)) { return }

  // A slot that can't be read seems empty already, so that change saved nothing.
  if @saved.is_unreadable { _ = Storage.set(:local, slot_key, none) }
  erase_other_files()
}

action erase_other_files() {
  queue if running

  for (key, _) in await Storage.files(folder) else return {
    // If the slot couldn't be saved, a reload will ask for the earlier files.
    if @saved.has_failed { return }
    if key != folder + (@id else "") { _ = await Storage.set_file(key, none) }
  }
}

pub fn change_marks(change: pure fn(List<Mark>) -> List<Mark>) {
  shown = @id else return
  @saved.change(it => it.change_marks(shown, change))
}
