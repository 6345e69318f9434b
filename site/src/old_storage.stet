// What earlier versions of the page saved, before there was a vault: the shelf in a slot, and the
// files in a folder. It counts until the vault has a shelf, and stays until its release is
// replaced.
import browser
import storage
import ./shelf { Shelf }

const slot_key = "our-manuals"
const folder = "our-manuals/"

live slot = storage.slot(slot_key, Shelf {}, shows_notice: false)

// It's none if it can't be read.
pub live shelf: Shelf? = if @slot.is_unreadable { none } else { @slot.value }

pub fn texts(id: Str) -> Text? {
  :found(file) = await Storage.get_file(folder + id) else return none
  await Files.read_text(file)
}

pub action erase() {
  queue if running

  _ = Storage.set(:local, slot_key, none)
  @slot.read_again()
  for (key, _) in await Storage.files(folder) else return { _ = await Storage.set_file(key, none) }
}
