// Draws runs of marks, corrections and reloads, and compares the page with a note of what the
// translators saw when they marked each manual.
import random { Rng }
import test_tabs { BrowserTab, css, open_tab, wait }
import ./exported
import ./fake_fonts { FakeFonts }
import ./fake_vault { FakeVault }
import ./fonts { Fonts }
import ./steps { agree, choose_files, load, press, question }
import ./vault { Vault }

with test_tabs, Fonts = FakeFonts {}, Vault = FakeVault {}

// No row is like another, and there's no last release, so only a correction can bring a review.
table Row | manual: Str | words: Str {
  bolts   | "Arm"       | "Tighten the bolts to"
  gap     | "Arm"       | "Keep a gap of"
  cable   | "Arm"       | "Each cable is cut at"
  lens    | "Gripper"   | "Focus the lens from"
  jaws    | "Gripper"   | "Its jaws open by"
}

const languages: List<Text> = ["German", "Polish"]
const last_csv = "Manual,Id,Source,German,Polish"

data Wording { number: Int, is_urgent: Bool = false }

fn source(row: Row, wording: Wording) -> Text {
  "{row.words} {wording.number} mm{if wording.is_urgent { " now" } else { "" }}."
}

data History {
  rows: Map<Row, Wording> = Map.of(Row.all, it => (it, Wording { number: 0 })),
  // How each row read when it was last marked in a language, unless that mark was put back.
  translated: Map<(Row, Text), Wording> = Map(),
  // Every number that any mark has covered.
  ever_marked: Set<(Row, Text, Int)> = Set(),
}

fn History.next_csv(self) -> Text {
  "Manual,Id,Source\nOther,1,Go."
    + @rows.map((row, wording) => "\n{row.manual},{row.name},{source(row, wording)}").join("")
}

fn is_marked(tab: BrowserTab, manual: Str, language: Str) -> Bool {
  tab.texts(css(".marks")).any(it => it.starts_with(manual) and it.contains(language))
}

// Notes that whatever the page shows as finished counts as translated.
fn History.note_marks(edit self, tab: BrowserTab) {
  for row, wording in copy @rows {
    for language in languages.filter(it => is_marked(tab, row.manual, it)) {
      @translated[(row, language)] = wording
      @ever_marked.add((row, language, wording.number))
    }
  }
}

fn History.mark_or_put_back(edit self, tab: BrowserTab, edit rng: Rng) {
  manual = (rng.choice(@rows.keys()) else return).manual
  language = languages[rng.below(2)]
  if is_marked(tab, manual, language) {
    press(tab, [language, "Put {manual} back", "Clear selection"])
    @translated.retain((place, _) => place.0.manual != manual or place.1 != language)
  } else {
    press(tab, [language, "Mark {manual} translated", "Clear selection"])
    @note_marks(tab)
  }
}

fn History.correct(edit self, tab: BrowserTab, edit rng: Rng) {
  has_progress = tab.count(css(".marks, .flag")) > 0
  before = copy @rows
  for row in rng.sample(Row.all, rng.below(3)) {
    was = @rows.get(row) else Wording { number: 0 }
    match rng.below(5) {
      0 => _ = @rows.swap_remove(row)
      1 | 2 => @rows[row] = Wording { ..was, is_urgent: not was.is_urgent }
      else => @rows[row] = Wording { ..was, number: rng.below(3) }
    }
  }

  choose_files(tab, @next_csv(), last_csv)
  expect tab.is_visible("Keep our marks") == has_progress
  if has_progress { tab.click("Keep our marks") } else { self = History { rows: @rows } }
  tab.click("Load")
  wait(1s)
  asked = question(tab).join(" ")
  if asked != "" {
    agree(tab, if asked.starts_with("Discard") { "Discard" } else { "Count as translated" })
  }

  // Just the wording that's new, and now counts as translated, was asked about.
  for row, now in @rows {
    finished = languages.filter(it => is_marked(tab, row.manual, it)).join(" and ")
    name = "{row.manual} {row.name} in "
    if finished != "" and before.get(row) != now {
      expect asked.contains("{name}{finished}: {source(row, now)}")
    } else {
      expect not asked.contains(name)
    }
  }
}

fn History.expect_reviews(self, tab: BrowserTab) {
  sheet = exported.rows_from(tab)
  for row, now in @rows {
    for language in languages {
      review = sheet.first_where(it => it.id == row.name and it.language == language)?.numbers
      if @translated.get((row, language)) is some(was) and was.number != now.number {
        expect review == "translated: {was.number} mm → {now.number} mm"
      } else if (review else "") != "" {
        expect @ever_marked.keys().any(
          it => (it.0, it.1) == (row, language)
            and it.2 != now.number
            and review == "translated: {it.2} mm → {now.number} mm"
        )
      }
    }
  }
}

test "whatever is marked and corrected, a number that nobody translated goes to review, and wording is asked about" {
  set_time_limit(300s)
  var rng = random.new(each(0..8)), history = History {}
  tab = open_tab("/")
  load(tab, history.next_csv(), last_csv)
  for _ in 0..20 {
    match rng.below(10) {
      0..=3 => history.mark_or_put_back(tab, edit rng)
      4..=8 => history.correct(tab, edit rng)
      else => tab.reload()
    }

    history.expect_reviews(tab)
    history.note_marks(tab)
  }
}
