// The steps that get two chosen files ready to take the loaded release's place. None of them
// changes or asks anything.
import browser
import ./correction { Carried }
import ./loading { Refusal }
import ./matching
import ./memory { Neighbors }
import ./notes
import ./ours
import ./release { Release }
import ./saving { Texts }
import ./shelf { Loaded }

// `name` is that of the next release's file.
pub data Chosen { name: Text, texts: Texts, release: Release }

// It has no `refusal` if the browser couldn't read the file at all.
pub data BadFile { name: Text, refusal: Refusal? = none }

pub fn read(next: File, last: File) -> Chosen {
  next_bytes = await Files.read_bytes(next) else fail BadFile { name: Files.name(next) }
  last_bytes = await Files.read_bytes(last) else fail BadFile { name: Files.name(last) }
  found = loading.read_release(next_bytes, last_bytes) catch refusal {
    fail BadFile { name: Files.name(if refusal.side == :next { next } else { last }), refusal }
  }

  texts = Texts { next: next_bytes.utf8_lossy(), last: last_bytes.utf8_lossy() }
  Chosen { name: Files.name(next), texts, release: found }
}

// A correction is blind if the loaded release can't be read back. It then loses every mark, and the
// reviews of any corrected numbers.
pub type Kind = other_files | correction(loaded: Release) | blind_correction(loses_reviews: Bool)

// `ticked_for` is the id of the load that "Keep our marks" was ticked for.
pub fn kind_of(seen: Loaded?, ticked_for: Text?) -> Kind {
  it = seen else return :other_files
  if ticked_for != it.id { return :other_files }
  loaded =
    await ours.release_of(it) else return :blind_correction(loses_reviews: it.has_corrected_numbers)
  :correction(loaded)
}

// The page asks about these before it matches, as it does before it goes back to the demo. With the
// others it has to match first, to know what to ask.
pub fn Kind.is_a_discard(self) -> Bool {
  self is :other_files | :blind_correction(loses_reviews: true)
}

// It takes the place of `seen`, which is the loaded release as it was when the load began.
pub data Incoming {
  seen: Loaded?,
  is_correction: Bool,
  name: Text,
  texts: Texts,
  neighbors: Neighbors,
  carried: Carried,
}

pub fn matched(take chosen: Chosen, seen: Loaded?, kind: Kind) -> Incoming {
  Chosen { name, texts, release: found } = take chosen
  finished = seen?.finished else []
  next = if kind is :correction(loaded) { notes.pass_on(finished, loaded, found) } else { found }
  neighbors = await matching.neighbors_of(next)
  carried = match kind {
    :correction(loaded) => correction.carry_over(finished, loaded, neighbors)
    :blind_correction(loses_reviews: false) => correction.carry_over(finished, none, neighbors)
    // The question before a discard has already covered every mark.
    :blind_correction(loses_reviews: true) | :other_files => Carried {}
  }

  Incoming {
    seen,
    is_correction: kind is not :other_files,
    name,
    texts: Texts { ..texts, notes: next.notes },
    neighbors,
    carried,
  }
}
