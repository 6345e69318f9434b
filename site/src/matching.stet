// Matches a release on workers, since that can take many seconds.
import worker
import ./memory { Neighbors, Share }
import ./release { Release }

const workers = 4

// Any share that a worker can't do is done on the page's own thread.
pub fn neighbors_of(next: Release) -> Neighbors {
  hands = List.filled_by(workers, hand => hand)
  shares = await all_of(hands, hand => await worker.run(() => Share(next, hand, workers)))
  Neighbors(next, shares: shares.filter_map(it => it))
}
