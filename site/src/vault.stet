// Where the loaded release is saved. The shelf and its release's files change together, in one
// IndexedDB transaction, so no crash, full disk or other tab can come between them.
//
// A slot won't do, since a busy tab reads an old copy of it, and a crash can undo its last minute.
// Nor will Storage's files, which can't be tested and changed in one step.
import browser

// What becomes of the saved files. They're saved under their load's id.
pub type Contents = unchanged | replace(id: Text, texts: Text) | erase

pub type Trouble = no_room | refused

pub port Vault {
  shelf() within forever -> found(Text?) | failed
  texts(id: Str) within forever -> found(Text?) | failed

  // Changes nothing unless the shelf is still `expected`. It's on disk by the time that it's
  // :saved.
  swap(expected: Text?, next: Text?, contents: Contents) keeps within forever
    -> saved | changed(Text?) | failed(Trouble)
}

pub data BrowserVault {}

const store_name = "our-manuals"
const shelf_key = "shelf"

pub BrowserVault is Vault {
  fn shelf(self) -> Vault.shelf {
    :found(await text_at(shelf_key) catch _ { return :failed })
  }

  fn texts(self, id: Str) -> Vault.texts {
    :found(await text_at(id) catch _ { return :failed })
  }

  fn swap(self, expected: Text?, next: Text?, contents: Contents) -> Vault.swap {
    await swap_in_one_step(expected, next, contents) catch e {
      :failed(if e.name == "QuotaExceededError" { :no_room } else { :refused })
    }
  }
}

fn swap_in_one_step(expected: Text?, next: Text?, contents: Contents) -> Vault.swap {
  transaction = await begin(:readwrite)
  store = transaction.object_store(store_name)
  found = (await store.get(shelf_key).finished())?.as_text()
  if found != expected { return :changed(found) }
  if contents is not :unchanged { _ = store.clear() }
  if contents is :replace(id, texts) { _ = store.put(texts, id) }
  if next is some(text) { _ = store.put(text, shelf_key) }
  await transaction.finished()
  :saved
}

fn text_at(key: Str) -> Text? {
  store = (await begin(:readonly)).object_store(store_name)
  (await store.get(key).finished())?.as_text()
}

fn begin(mode: IDBTransactionMode) -> IDBTransaction {
  opening = window.indexed_db.open("translation-work", 1)
  opening.on_upgradeneeded(_ => _ = database_of(opening).create_object_store(store_name))
  _ = await opening.finished()
  database = database_of(opening)
  transaction = database.transaction(store_name, mode: mode, durability: :strict)

  // It stays open until the transaction has ended.
  database.close()
  transaction
}

fn database_of(opening: IDBOpenDBRequest) -> IDBDatabase {
  opening.result?.as<IDBDatabase>() else panic("it has just been opened")
}
