// The release that was loaded from our own files, if there is one, and its marks. They're apart
// from the invented release's.
import page
import worker
import ./memory { Neighbors }
import ./progress { Mark }
import ./release { Release }

// Each load has its own `id`, even of the same files. `name` is the next release's file's.
pub data Loaded { id: Text, name: Text, finished: List<Mark> = [] }

pub var loaded: Loaded? = none
pub var neighbors: Neighbors? = none

// This can take many seconds, so it's done off the page's thread if it can be.
pub fn matched(next: Release) -> Neighbors {
  await worker.run(() => Neighbors(next)) else Neighbors(next)
}

pub fn replace_with(name: Text, found: Neighbors) {
  @loaded = Loaded { id: page.uuid(), name }
  @neighbors = found
}

pub fn discard() {
  @loaded = none
  @neighbors = none
}

pub fn change_marks(change: pure fn(List<Mark>) -> List<Mark>) {
  if edit @loaded is some(it) { it.finished = change(it.finished) }
}
