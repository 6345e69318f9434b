// The part of a release that's being sized.
import ./backlog { Band, Segment }
import ./release { Language, Manual }

// Something that can be clicked, to narrow the selection.
pub type Facet = manual(Manual) | language(Language) | band(Band) | review

pub fn Facet.label(self) -> Text {
  match self {
    :manual(manual) => "{manual}"
    :language(language) => "{language}"
    :band(band) => band.label
    :review => "Numbers changed"
  }
}

pub fn Facet.has(self, segment: Segment) -> Bool {
  match self {
    :manual(manual) => segment.sentence.manual == manual
    :language(language) => segment.language == language
    :band(band) => segment.band() == band
    :review => segment.needs_review
  }
}

pub table are_same_kind(a: Facet, b: Facet) -> Bool {
  :manual(_)   | :manual(_)   => true
  :language(_) | :language(_) => true
  :band(_)     | :band(_)     => true
  :review      | :review      => true
  _            | _            => false
}

// With nothing picked, it has the whole release.
pub data Selection { picked: List<Facet> = [] }

// It's picked, or nothing of its kind is.
pub spec fn Selection.lets_in(self, facet: Facet) -> Bool {
  @picked.has(facet) or match facet {
    :manual(_) => not @picked.any(pick => pick is :manual(_))
    :language(_) => not @picked.any(pick => pick is :language(_))
    :band(_) => not @picked.any(pick => pick is :band(_))
    :review => true
  }
}

// Picks of one kind widen each other, and picks of different kinds narrow each other.
pub fn Selection.has(self, segment: Segment) -> Bool {
  claim result
    == (@lets_in(:manual(segment.sentence.manual))
      and @lets_in(:language(segment.language))
      and @lets_in(:band(segment.band()))
      and (segment.needs_review or not @picked.has(:review)))

  @picked.all(pick => @picked.any(other => are_same_kind(pick, other) and other.has(segment)))
}

// A facet is left out when others of its kind are picked, and it isn't.
pub fn Selection.leaves_out(self, facet: Facet) -> Bool {
  claim result == not @lets_in(facet)

  not @picked.has(facet) and @picked.any(pick => are_same_kind(pick, facet))
}

pub fn Selection.among(self, languages: [Language]) -> List<Language> {
  claim every language: Language {
    result.has(language) == (languages.has(language) and @lets_in(:language(language)))
  }

  languages.filter(it => not @leaves_out(:language(it)))
}

pub fn Selection.toggled(self, facet: Facet) -> Selection {
  claim every pick: Facet {
    result.picked.has(pick) == (@picked.has(pick) != (pick == facet))
  }

  if @picked.has(facet) {
    return Selection { picked: @picked.filter(pick => pick != facet) }
  }

  Selection { picked: @picked + [facet] }
}

pub fn Selection.in_every_manual(self) -> Selection {
  claim every pick: Facet {
    result.picked.has(pick) == (@picked.has(pick) and pick is not :manual(_))
  }

  Selection { picked: @picked.filter(pick => pick is not :manual(_)) }
}
