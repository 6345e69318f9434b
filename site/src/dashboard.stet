// What the person has chosen, and the estimate that follows from it.
import json { Json }
import storage
import ./backlog { Backlog }
import ./demo { DemoLanguage, DemoManual }
import ./estimate
import ./fonts { Fonts }
import ./invent { Source }
import ./memory { Neighbors }
import ./ours
import ./progress { Mark }
import ./rates { Rates }
import ./release { Language, Manual, Release }
import ./savings
import ./selection { Facet, Selection }
import ./totals { Totals }

// This outlasts a reload, and is shared by every tab. Each tab has a selection of its own.
data Saved {
  seed: Int = 1,
  source: Source? = none,
  finished: List<Mark> = [],
  prices: Rates = Rates {},
}

Saved is Json {
  is_saved = true
  version = 3

  fn upgrade(take old: SavedV2) -> Saved {
    marks =
      old.finished.map(it => Mark { manual: it.manual.manual(), language: it.language.language() })
    Saved { seed: old.seed, source: old.source, finished: marks, prices: old.prices }
  }
}

// In the second version, a mark could only name an invented manual and language.
data MarkV2 { manual: DemoManual, language: DemoLanguage }

MarkV2 is Json

data SavedV2 {
  seed: Int = 1,
  source: Source? = none,
  finished: List<MarkV2> = [],
  prices: Rates = Rates {},
}

SavedV2 is Json {
  version = 2

  fn upgrade(take old: SavedV1) -> SavedV2 {
    languages = DemoLanguage.all.filter(it => it != :japanese)
    marks = old.finished.flat_map(manual => languages.map(language => MarkV2 { manual, language }))
    SavedV2 { seed: old.seed, source: old.source, finished: marks, prices: old.prices }
  }
}

// In the first version, a mark covered every language.
data SavedV1 {
  seed: Int = 1,
  source: Source? = none,
  finished: List<DemoManual> = [],
  prices: Rates = Rates {},
}

SavedV1 is Json

live saved = storage.slot("translation-work", Saved {})

pub var can_draw_japanese = Fonts.can_draw_japanese()
pub live seed = @saved.value.seed

pub live source: Source = @saved.value.source
  else if @can_draw_japanese { :japanese } else { :english }

pub live invented = invent.next_release(@seed, @source)
pub live is_demo = ours.stage == :demo
pub live finished = if @is_demo { @saved.value.finished } else { ours.loaded?.finished else [] }
pub live prices = @saved.value.prices
pub var chosen = Selection {}

// Until a loaded release is ready, there's nothing to size.
live neighbors = if @is_demo {
  Neighbors(@invented)
} else {
  ours.neighbors else Neighbors(Release([], [], [], []))
}

pub live release = @neighbors.next
pub live targets = if @is_demo { demo.targets } else { @release.languages }
pub live selected_languages = @chosen.among(@release.languages)

// A loaded file doesn't say what language it's in, but only Japanese has kana.
pub live is_japanese = if @is_demo {
  @source == :japanese
} else {
  @release.sentences.any(it => it.text.chars.list().any(c => c is 'ぁ'..='ヺ'))
}

pub live source_code: Literal = if @is_japanese { "ja" } else if @is_demo { "en" } else { "" }

// A loaded language goes by its own name alone.
pub fn code_of(language: Language) -> Literal? {
  if @is_demo { demo.code_of(language) } else { none }
}

// These are finished in every language on the page.
pub live done_manuals =
  @release.manuals.filter(it => progress.is_finished(@finished, it, @release.languages))

pub live remaining = Backlog(@neighbors, @finished)
pub live lines = estimate.lines(@remaining, @chosen, @prices)
pub live sums = Totals(@lines)

// A picked manual is still compared with all the others, or it would have nothing to save on.
live head_starts = savings.head_starts(@neighbors, @finished)
pub live ranking = savings.ranked(@head_starts, @chosen.in_every_manual(), @prices)

// The source language and a manual that's done have no bar, so they can't stay picked.
task drop_stale_picks {
  restart on @source, @finished

  var stale = @done_manuals.map(it => Facet.manual(it))
  if @is_demo { stale.push(:language(@source.language.language())) }
  if @chosen.picked.any(pick => stale.has(pick)) {
    @chosen.picked.retain(pick => not stale.has(pick))
  }
}

// One release's picks mean nothing in another.
task start_with_no_picks {
  restart on ours.id

  select_everything()
}

pub fn toggle(facet: Facet) { @chosen = @chosen.toggled(facet) }

pub fn select_everything() { @chosen = Selection {} }

pub fn set_source(next: Source) { @saved.change(it => it.source = next) }

pub fn set_rates(next: Rates) { @saved.change(it => it.prices = next) }

pub fn invent_another() {
  @saved.change(it => {
    it.seed = it.seed.checked_add(1) else 1
    it.finished = []
  })
}

// The release that a press is meant for, and the picks that say which languages it covers.
pub type Scope { loaded_id: Text?, seed: Int, targets: List<Language>, chosen: Selection }

pub live scope = Scope { loaded_id: ours.id, seed: @seed, targets: @targets, chosen: @chosen }

// These return false if another tab has moved on to another release.
pub fn mark_translated(manual: Manual, meant: Scope) -> Bool {
  await change_marks(meant, marks => progress.marked(marks, manual, meant.targets, meant.chosen))
}

pub fn put_back(manual: Manual, meant: Scope) -> Bool {
  await change_marks(meant, marks => progress.put_back(marks, manual, meant.targets, meant.chosen))
}

fn change_marks(meant: Scope, change: pure fn(List<Mark>) -> List<Mark>) -> Bool {
  if meant.loaded_id is some(id) { return await ours.change_marks(id, change) }
  @saved.change(it => {
    if it.seed == meant.seed { it.finished = change(it.finished) }
    it.seed == meant.seed
  })
}
