// Which of our own releases is loaded, and its marks. Every tab shares this, and one of them may
// not have heard of another's change, so each change says which release it was meant for.
import json { Json }
import ./progress { Mark }

// Each load has its own `id`, even of the same files. `name` is that of the next release's file.
// `has_corrected_numbers` is known here so that the page can ask before it has read the files back.
pub data Loaded {
  id: Text,
  name: Text,
  finished: List<Mark> = [],
  has_corrected_numbers: Bool = false,
}

// Whether it has anything that its files alone wouldn't bring back.
pub fn Loaded.has_progress(self) -> Bool { not @finished.is_empty() or @has_corrected_numbers }

pub Loaded is Json

pub data Shelf { loaded: Loaded? = none }

pub Shelf is Json

// `seen` is what the person agreed to give up. Returns false if that's no longer what's there.
pub fn Shelf.replace(edit self, seen: Loaded?, next: Loaded?) -> Bool {
  claim result == (old @loaded == seen)
  claim if result { @loaded == next } else { identical(self, old self) }

  if @loaded != seen { return false }
  @loaded = next
  true
}

// Returns false if some other release is loaded, or none.
pub fn Shelf.change_marks(edit self, id: Text, change: pure fn(List<Mark>) -> List<Mark>) -> Bool {
  claim result == (old @loaded?.id == id)
  claim if old @loaded is some(was) and was.id == id {
    @loaded == Loaded { ..was, finished: change(was.finished) }
  } else {
    identical(self, old self)
  }

  if edit @loaded is some(it) and it.id == id { it.finished = change(it.finished) }
  @loaded?.id == id
}
