// Which of our own releases is shown, if any, and the three ways to change that or its marks. The
// invented release and its marks are in `dashboard`.
import json
import page
import ./incoming { Incoming }
import ./matching
import ./memory { Neighbors }
import ./progress { Mark }
import ./release { Release }
import ./saving { Outcome }
import ./shelf { Loaded }

// What this tab made of one load. It has no `neighbors` if the files couldn't be read back.
data Opened { id: Text, neighbors: Neighbors? }

var opened: Opened? = none

pub live loaded = if saving.latest is :known(it) { it.loaded } else { none }
pub live id = @loaded?.id
pub live neighbors = if @opened is some(it) and it.id == @id { it.neighbors } else { none }

pub type Stage = opening | demo | matching | ready | unreadable

pub live stage: Stage = match saving.latest {
  :not_yet_known => :opening
  :unreadable => :unreadable
  _ if @loaded is none => :demo
  _ if @opened?.id != @id => :matching
  _ if @neighbors is none => :unreadable
  else => :ready
}

// This follows a reload, and a load in another tab. Matches aren't saved, so it finds them again.
task reopen {
  restart on @id

  if @opened?.id == @id { return }
  @opened = none
  wanted = @id else return
  found = if await saving.read_back(wanted) is some(next) {
    some(await matching.neighbors_of(next))
  } else {
    none
  }

  @opened = Opened { id: wanted, neighbors: found }
}

// It's none if the files can't be read back. This doesn't wait for them to be matched.
pub fn release_of(wanted: Loaded) -> Release? {
  if @id == wanted.id and @neighbors is some(found) { return found.next }
  await saving.read_back(wanted.id)
}

// Saves the release and its marks in one step. A correction of a saved release has to be saved too,
// or marks would go on being made on files that a reload takes away.
pub fn switch_to(ready: Incoming) -> Outcome {
  fresh = Loaded {
    id: page.uuid(),
    name: ready.name,
    finished: ready.carried.kept,
    has_corrected_numbers: ready.neighbors.next.has_corrected_numbers(),
  }

  outcome = await saving.save(
    :replace(fresh.id, json.encode(ready.texts)),
    it => it.replace(ready.seen, fresh),
    must_be_saved: ready.is_correction and saving.is_saved(ready.seen),
  )
  if outcome is :done {
    @opened = Opened { id: fresh.id, neighbors: ready.neighbors }
  }

  outcome
}

pub fn discard(seen: Loaded?) { _ = await saving.save(:erase, it => it.replace(seen, none)) }

// Returns false if the release with this id is no longer the one that's loaded.
pub fn change_marks(meant: Text, change: pure fn(List<Mark>) -> List<Mark>) -> Bool {
  await saving.save(:unchanged, it => it.change_marks(meant, change)) is :done
}
