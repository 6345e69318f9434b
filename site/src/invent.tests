import ./named
import ./backlog { Band }
import ./estimate { Class }
import ./rates { Rates }
import ./sample { backlog_of }
import ./selection { Selection }

test "a seed gives one release, and another seed gives another" {
  expect next_release(1, :japanese) == next_release(1, :japanese)
  expect next_release(1, :japanese) != next_release(2, :japanese)
}

test "the English master is the same release, and isn't translated into English" {
  (original, master) = (next_release(1, :japanese), next_release(1, :english))
  expect master.sentences.map(it => it.name()) == original.sentences.map(it => it.name())
  expect original.languages == [named.english] + master.languages
}

test "a release has every class and band, and something to review" {
  remaining = backlog_of(next_release(each(1..=3), each(Source.japanese, Source.english)))
  lines = estimate.lines(remaining, Selection {}, Rates {})
  expect Class.all.all(class => lines.any(it => it.class == class))
  expect Band.all.all(band => lines.any(it => it.segment.band() == band))
  expect lines.any(it => it.segment.needs_review)
}
