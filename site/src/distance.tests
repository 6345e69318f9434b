import ./model

fn edits(a: Str, b: Str) -> Int? { within(a.chars.list(), b.chars.list(), 100) }

fn percent(a: Str, b: Str, least: Score = 0) -> Score? {
  score(a.chars.list(), b.chars.list(), least)
}

expect edits("kitten", "sitting") == 3
expect edits("", "arm") == 3 and edits("arm", "") == 3
expect edits("ab", "ba") == 2

test "a Japanese character is one edit, though it takes three bytes" {
  expect edits("モータを交換", "モーターを交換") == 1
  expect percent("モータを交換", "モーターを交換") == 85
}

test "one edit in a long sentence isn't rounded up to a perfect score" {
  expect percent("a".repeat(300), "a".repeat(301)) == 99
}

test "only equal sentences score 100, whichever comes first" (a: Text, b: Text) {
  expect percent(a, a) == 100
  expect (percent(a, b) == 100) == (a == b)
  expect percent(a, b) == percent(b, a)
}

test "a score that's exactly the least wanted is kept" {
  expect percent("bolt", "belt", least: 75) == 75
  expect percent("bolt", "belt", least: 76) is none
}

// With so few letters, any two sentences have much in common.
type Letters = List<Bool> where it.size <= 40

test "the distance is the plain model's, if it's within the limit" (
  a: Letters,
  b: Letters,
  limit: u8,
) {
  (left, right) =
    (a.map(it => if it { 'あ' } else { 'い' }), b.map(it => if it { 'あ' } else { 'い' }))
  fewest = model.edits_between(left, right)
  for most in [Int(limit), max(fewest - 1, 0), fewest] {
    expect within(left, right, most) == if fewest <= most { some(fewest) } else { none }
  }
}
