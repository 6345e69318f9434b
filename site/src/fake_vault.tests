// With this a page test doesn't need Chromium, and can see or damage what's saved.
import ./vault { Contents, Vault }

pub data FakeVault { on_shelf: Text? = none, files: Map<Text, Text> = Map() }

pub FakeVault is Vault {
  fn shelf(self) -> Vault.shelf { :found(@on_shelf) }

  fn texts(self, id: Str) -> Vault.texts { :found(@files.get(id)) }

  fn swap(edit self, expected: Text?, next: Text?, contents: Contents) -> Vault.swap {
    if @on_shelf != expected { return :changed(@on_shelf) }
    if contents is not :unchanged { @files.clear() }
    if contents is :replace(id, texts) { @files[id] = texts }
    @on_shelf = next
    :saved
  }
}
