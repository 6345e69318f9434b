// Everything behind one sentence's charge in one language.
import icons { Icon }
import widgets/dialog
import widgets/tabs
import ./backlog { Segment }
import ./changes
import ./dashboard
import ./estimate { Line }
import ./memory { least_score }
import ./release { Language }

// `lines` has one sentence, in each of its selected languages.
pub view Inspector(lines: List<Line>, first_language: Language, on.close) {
  var language = first_language

  line = lines.first_where(it => it.segment.language == @language) else return
  sentence = line.segment.sentence
  number = if sentence.id is :invented(_, place) { "{place}" } else { sentence.id.text() }

  <dialog.Dialog class="inspector" aria-label="Sentence {sentence.name()}" on.close={on.close()}>
    <header>
      <h2>"{sentence.manual} manual, sentence {number}"</h2>
      <button class="ghost icon" aria-label="Close" on.click={on.close()}>
        <Icon name={icons.x}/>
      </button>
    </header>
    <tabs.Tabs
      id="language"
      aria-label="Language"
      items={lines.map(it => it.segment.language)}
      selected={@language}
      on.select={@language = value}
    >
      view label(item) { "{item}" }
    </tabs.Tabs>
    <tabs.Panel id="language" class="findings">
      <p class="verdict is-{line.class.name}">
        <i class="swatch"></i> " " <b>"{line.class.label}."</b> " {reason(line, dashboard.lines)}"
      </p>
      <Squares segment={line.segment}/>
      if line.segment.needs_review { <Review segment={line.segment}/> }
      <LastRelease segment={line.segment}/>
      <PastTranslation segment={line.segment}/>
      <Charge line={line}/>
    </tabs.Panel>
  </dialog.Dialog>
}

fn reason(line: Line, selected: [Line]) -> Text {
  language = line.segment.language
  match line.class {
    :unchanged => "This very sentence has already been translated into {language}."
    :new => "Nothing that's been translated into {language} is a {least_score}% match."
    :similar => {
      found = line.segment.closest else panic("a similar sentence has a match")
      "It's a {found.score}% match for a sentence that's been translated into {language}."
    }
    :repeated => {
      first = selected.first_where(it => it.segment.is_copy_of(line.segment)) else line
      "It's the same as {first.segment.sentence.name()}, where this selection pays for its {language}."
    }
  }
}

// The sentence under its earlier wording, a character to a square, as on Japanese manuscript paper.
view Squares(segment: Segment) {
  text = segment.sentence.text
  earlier = segment.earlier_wording()
  pairs = changes.line_up(earlier else text, text)

  <figure>
    <figcaption>
      if earlier is none {
        "The source text"
      } else {
        <b>{pairs.count(it => it.is_edit()).with_noun("edit", "edits")}</b>
        if earlier == segment.closest?.source {
          " from the closest match"
        } else {
          " from the last release"
        }
        " (above) to this release (below)"
      }
    </figcaption>
    <div
      class="squares"
      lang={dashboard.source_code}
      role="img"
      aria-label={if earlier is some(was) { "{was} → {text}" } else { text }}
    >
      for at, pair in pairs key at {
        <span class="pair" class.edited={pair.is_edit()}>
          if earlier is not none { <Square class="before" character={pair.before}/> }
          <Square class="after" character={pair.after}/>
        </span>
      }
    </div>
  </figure>
}

view Square(character: Char?, ...span) {
  <span class.gap={character is none} ...>
    if character is some(c) { "{c}" }
  </span>
}

view Review(segment: Segment) {
  <p class="review for-review">
    if segment.own_change() is some(change) { <b>"Its numbers changed: {change}."</b> " " }
    if segment.match_change() is some(change) {
      <b>"Its match has other numbers: {change}."</b> " "
    }
    if segment.corrected_numbers() is some((was, now)) {
      <b>"Its numbers were corrected: {was} as translated, and {now} now."</b> " "
    }
    "It goes to review, however close the match."
  </p>
}

// The closest match may be some other sentence, and then the squares don't show this one's own
// past.
view LastRelease(segment: Segment) {
  previous = segment.sentence.previous else return

  if previous == (segment.earlier_wording() else previous) { return }
  <figure>
    <figcaption>"In the last release, this sentence read"</figcaption>
    <p class="previous" lang={dashboard.source_code}>{previous}</p>
  </figure>
}

view PastTranslation(segment: Segment) {
  found = segment.closest else return
  past = dashboard.release.past.first_where(
    it => it.language == segment.language and it.source == found.source
  )

  <figure>
    <figcaption>"The match's {segment.language} translation"</figcaption>
    if past is some(translation) {
      <p class="translation" lang={dashboard.code_of(segment.language) else ""}>
        {translation.target}
      </p>
    } else {
      <p class="translation muted">"It's in a manual that you marked as translated."</p>
    }
  </figure>
}

view Charge(line: Line) {
  <figure>
    <figcaption>"The work"</figcaption>
    <p class="charge">
      "{line.segment.characters} characters "
      if line.rate is some(rate) { "at {rate}%" } else { "in full" }
      " → " <b>"{line.work}"</b>
    </p>
  </figure>
}
