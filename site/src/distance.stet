// Edit distance between two sentences, counted in characters, and the score that follows from it.

// How alike two sentences are, in percent.
pub type Score = Int where 0 <= it <= 100

// Levenshtein's definition: the fewest insertions, deletions and replacements that turn the first
// `i` characters of `a` into the first `j` of `b`.
spec fn fewest_edits(a: [Char], b: [Char], i: Int, j: Int) -> Int {
  require 0 <= i <= a.size and 0 <= j <= b.size
  claim max(i - j, j - i) <= result <= max(i, j)
  decreases i + j

  if i == 0 or j == 0 { return i + j }
  replacing = fewest_edits(a, b, i - 1, j - 1) + Int(a[i - 1] != b[j - 1])
  min(replacing, min(fewest_edits(a, b, i - 1, j), fewest_edits(a, b, i, j - 1)) + 1)
}

spec fn is_row(row: [Int], a: [Char], b: [Char], i: Int) -> Bool {
  0 <= i <= a.size
    and row.size == b.size + 1
    and every j in 0..=b.size { row[j] == fewest_edits(a, b, i, j) }
}

// Row `i` of the table has the distance from the first `i` characters of `a` to each prefix of `b`.
// This turns it into the next row.
fn advance(edit row: List<Int>, a: [Char], b: [Char], i: Int) {
  proved require i < a.size and is_row(row, a, b, i)
  claim is_row(row, a, b, i + 1)

  var diagonal = row[0]
  row[0] = i + 1
  for j in 0..b.size {
    invariant row.size == b.size + 1 and diagonal == fewest_edits(a, b, i, j)

    // The cells up to j belong to the new row.
    invariant every k in 0..=j { row[k] == fewest_edits(a, b, i + 1, k) }

    // The rest still belong to the old one.
    invariant every k in j + 1..=b.size { row[k] == fewest_edits(a, b, i, k) }

    above = row[j + 1]
    row[j + 1] = min(diagonal + Int(a[i] != b[j]), min(above, row[j]) + 1)
    diagonal = above
  }
}

proof fn only_equals_need_no_edits(a: [Char], b: [Char], size: Int) {
  require 0 <= size <= min(a.size, b.size)
  claim (fewest_edits(a, b, size, size) == 0) == every i in 0..size { a[i] == b[i] }
  decreases size

  if size > 0 { only_equals_need_no_edits(a, b, size - 1) }
}

// A diagonal of the table has the cells where `shift` more characters of `b` have been read than of
// `a`. With this many `edits`, it can be followed just as far as row `reach`.
spec fn is_reach(a: [Char], b: [Char], edits: Int, shift: Int, reach: Int) -> Bool {
  every i in max(0, -shift)..=min(a.size, b.size - shift) {
    (fewest_edits(a, b, i, i + shift) <= edits) == (i <= reach)
  }
}

// How far one more edit gets along a diagonal, from how far the others got along it and beside it.
fn next_reach(
  a: [Char],
  b: [Char],
  edits: Int,
  shift: Int,
  left: Int,
  own: Int,
  right: Int,
) -> Int {
  proved require -min(edits, a.size) <= shift <= min(edits, b.size) and own >= -1
  proved require is_reach(a, b, edits - 1, shift - 1, left)
    and is_reach(a, b, edits - 1, shift, own)
    and is_reach(a, b, edits - 1, shift + 1, right)
  claim is_reach(a, b, edits, shift, result) and result >= 0

  end = min(a.size, b.size - shift)
  var reach = min(max(left, max(own, right) + 1), end)
  while reach < end and a[reach] == b[reach + shift] { reach += 1 }
  reach
}

// Returns the distance, unless it's over `limit`. This is Ukkonen's method, which takes about
// `limit`² / 2 steps for sentences that are nothing alike, and far fewer for close ones.
fn within(a: [Char], b: [Char], limit: Size) -> Int? {
  spec fewest = fewest_edits(a, b, a.size, b.size)
  claim if result is some(found) { found == fewest and fewest <= limit } else { fewest > limit }

  goal = b.size - a.size
  if goal.abs() > limit { return none }
  middle = limit + 1
  var reaches = List.filled(2 * middle + 1, -1)
  for edits in 0..=limit {
    invariant fewest >= edits and reaches.size == 2 * middle + 1
    invariant every at, reach in reaches {
      reach == -1 or reach >= 0 and (at - middle).abs() < edits
    }

    // With one edit fewer, each diagonal that could still lead to the goal has its true reach.
    invariant every at, reach in reaches {
      if (at - middle - goal).abs() <= limit - edits + 1 {
        is_reach(a, b, edits - 1, at - middle, reach)
      }
    }

    // From any other diagonal, there aren't enough edits left to get to the goal's.
    spare = limit - edits
    first = max(-min(edits, a.size), goal - spare)
    last = min(min(edits, b.size), goal + spare)
    spec before = reaches
    var left = reaches[middle + first - 1]
    for shift in first..=last {
      invariant every at, reach in reaches {
        if first <= at - middle < shift {
          reach >= 0 and is_reach(a, b, edits, at - middle, reach)
        } else {
          reach == before[at]
        }
      }

      own = reaches[middle + shift]
      reaches[middle + shift] =
        next_reach(a, b, edits, shift, left, own, reaches[middle + shift + 1])
      left = own
    }

    if reaches[middle + goal] >= a.size { return edits }
  }

  none
}

// The share of the longer sentence that needs no edit. It's rounded down, so a single edit in a
// very long sentence still scores under 100.
pub spec fn likeness(a: [Char], b: [Char]) -> Int {
  opaque

  size = max(a.size, b.size)
  if size == 0 { 100 } else { 100 * (size - fewest_edits(a, b, a.size, b.size)) / size }
}

// Returns their likeness, unless it's under `least`.
pub fn score(a: [Char], b: [Char], least: Score) -> Score? {
  spec exact = likeness(a, b)
  claim if result is some(found) { found == exact and exact >= least } else { exact < least }
  claim (result == 100) == (a == b)

  proof only_equals_need_no_edits(a, b, min(a.size, b.size))
  longest = max(a.size, b.size)
  if longest == 0 { return 100 }
  edits = try within(a, b, longest * (100 - least) / 100)
  100 * (longest - edits) / longest
}

// The whole table, from which the edits themselves can be read back.
pub fn all_rows(a: [Char], b: [Char]) -> List<List<Int>> {
  var row = List.filled_by(b.size + 1, j => Int(j))
  var rows: List<List<Int>> = [row]
  for i in 0..a.size {
    advance(edit row, a, b, i)
    rows.push(row)
  }

  rows
}
