// Which characters changed between two sentences.
import ./distance

// One column of two sentences that are lined up. A side is none where only the other has a
// character.
pub data Pair { before: Char?, after: Char? }

pub fn Pair.is_edit(self) -> Bool { @before != @after }

// Lines the sentences up with as few edits as there can be.
pub fn line_up(before: Str, after: Str) -> List<Pair> {
  (a, b) = (before.chars.list(), after.chars.list())

  // Pairing the shared start first makes "cable" to "cable in use" add " in use", and not "e in
  // us".
  var shared = 0
  while shared < min(a.size, b.size) and a[shared] == b[shared] { shared += 1 }
  a[..shared].map(c => Pair { before: c, after: c }) + trace_back(a[shared..], b[shared..])
}

fn trace_back(a: [Char], b: [Char]) -> List<Pair> {
  rows = distance.all_rows(a, b)
  var pairs = List<Pair>(), i = a.size, j = b.size
  while i > 0 or j > 0 {
    can_pair = i > 0 and j > 0 and rows[i][j] == rows[i - 1][j - 1] + Int(a[i - 1] != b[j - 1])
    can_remove = i > 0 and rows[i][j] == rows[i - 1][j] + 1
    can_add = j > 0 and rows[i][j] == rows[i][j - 1] + 1

    // Where it costs no more, a gap goes on, so that a word is added or removed in one piece.
    widens_gap = pairs.last() is some(last)
      and (can_remove and last.after is none or can_add and last.before is none)
    pair = if can_pair and not widens_gap {
      Pair { before: a[i - 1], after: b[j - 1] }
    } else if can_remove {
      Pair { before: a[i - 1], after: none }
    } else {
      Pair { before: none, after: b[j - 1] }
    }

    if pair.before is not none { i -= 1 }
    if pair.after is not none { j -= 1 }
    pairs.push(pair)
  }

  pairs.reversed()
}

// Some text that was kept, and the change that follows it.
pub data Stretch { kept: Text = "", removed: Text = "", added: Text = "" }

fn Stretch.has_change(self) -> Bool { not (@removed.is_empty() and @added.is_empty()) }

// This many bytes is three Latin letters, or one Japanese character.
const chance_match_bytes = 3

// The changes as a person would read them. Two different words often share a letter or two by
// chance, so changes that are only that far apart are joined.
pub fn stretches(before: Str, after: Str) -> List<Stretch> {
  var joined = List<Stretch>()
  for next in exact_stretches(line_up(before, after)) {
    if joined.is_empty() or not next.has_change() or next.kept.size > chance_match_bytes {
      joined.push(next)
    } else {
      edit last = joined[joined.size - 1]
      last.removed += next.kept + next.removed
      last.added += next.kept + next.added
    }
  }

  joined
}

fn exact_stretches(pairs: [Pair]) -> List<Stretch> {
  var found = List<Stretch>(), open = Stretch {}
  for pair in pairs {
    if pair.is_edit() {
      if pair.before is some(c) { open.removed.push_char(c) }
      if pair.after is some(c) { open.added.push_char(c) }
    } else if pair.after is some(c) {
      if open.has_change() { found.push(replace(edit open, Stretch {})) }
      open.kept.push_char(c)
    }
  }

  found + [open]
}
