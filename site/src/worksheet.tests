import ./rates { Rates }
import ./sample { backlog_of, small_release }
import ./selection { Selection }

test "each line is a row, with its match, its review and its charge" {
  lines = estimate.lines(backlog_of(small_release()), Selection { picked: [:review] }, Rates {})
  expect as_csv(lines).replace("\"", "").lines()[1..] == [
    "SAF-03,German,Tighten to 30 N·m,Similar,94,Tighten to 20 N·m,20 → 30,17,9",
    "SAF-03,French,Tighten to 30 N·m,New,,,20 → 30,17,17",
  ]
}
