part of notes

proof fn a_differing_note_brings_a_review(
  neighbors: Neighbors,
  note: Note,
  marks: [Mark],
  segment: Segment,
) {
  require neighbors.next.sentences_have_their_notes()
  require neighbors.next.notes.has(note) and note.languages.has(segment.language)
  require note.manual == segment.sentence.manual and note.id == segment.sentence.id
  require numbers.differ(note.text, segment.sentence.text)
  require Backlog(neighbors, marks).segments.has(segment)
  claim segment.needs_review

  prove neighbors.next.sentences.has(segment.sentence)
}
