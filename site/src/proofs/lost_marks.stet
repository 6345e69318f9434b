part of lost_marks

// There's a memory for each manual's marks, and a last one for none.
spec fn are_memories_for(memories: [Memory], finished: [Mark], neighbors: Neighbors) -> Bool {
  manuals = neighbors.next.manuals
  memories.size == manuals.size + 1
    and (every it in memories { identical(it.neighbors, neighbors) })
    and memories[manuals.size].finished == []
    and every at, manual in manuals {
      memories[at].finished == finished.filter(it => it.manual == manual)
    }
}

// A match comes from the past or from one manual, so that manual's marks alone would find it.
pub proof fn one_manual_decides(
  now: Sentence,
  language: Language,
  neighbors: Neighbors,
  finished: [Mark],
  others: [Mark],
) {
  require every it in others { finished.has(it) }
  claim if is_mismatched(now, language, neighbors, others) {
    could_be_mismatched(now, language, neighbors, finished)
  }
}
