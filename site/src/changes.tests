import ./model

fn bracketed(before: Str, after: Str) -> Text {
  stretches(before, after)
    .map(it => if it.has_change() { "{it.kept}[{it.removed}|{it.added}]" } else { it.kept })
    .join("")
}

expect bracketed("25N·mで締める", "28N·mで締める") == "2[5|8]N·mで締める"
expect bracketed("モータを交換", "モーターを交換") == "モータ[|ー]を交換"
expect bracketed("the cable.", "the cable in use.") == "the cable[| in use]."
expect bracketed("Test the gate now", "Test the cage now") == "Test the [gat|cag]e now"
expect bracketed("Stop arm at gate", "Stop the arm at the gate") == "Stop [|the ]arm at[| the] gate"
expect bracketed("same", "same") == "same" and bracketed("gone", "") == "[gone|]"

// Sentences are short, and the table for two long texts would make the test slow.
type Letters = List<u8> where it.size <= 150

fn spelled(letters: [u8]) -> Text {
  Text.from_chars(letters.map(it => "ab腕".chars.list()[it % 3]))
}

test "the pairs have the fewest edits, and both views spell both sentences" (
  a: Letters,
  b: Letters,
) {
  (before, after) = (spelled(a), spelled(b))
  pairs = line_up(before, after)
  expect pairs.count(it => it.is_edit())
    == model.edits_between(before.chars.list(), after.chars.list())
  expect Text.from_chars(pairs.filter_map(it => it.before)) == before
  expect Text.from_chars(pairs.filter_map(it => it.after)) == after
  expect stretches(before, after).map(it => it.kept + it.removed).join("") == before
  expect stretches(before, after).map(it => it.kept + it.added).join("") == after
}
