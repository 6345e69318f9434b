// The vault tells no other tab of a change, so each save also changes a key that they all watch.
import browser
import page
import storage
import ./saving

const key = "our-manuals-changed"

live watcher = storage.watch(key, on.outside_change: saving.look_in_vault())

pub fn tell_of_save() { _ = Storage.set(:local, key, page.uuid()) }

pub fn were_ever_told() -> Bool { Storage.get(:local, key) is not none }
