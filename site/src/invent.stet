// Invents a release and its past translations. A seed always gives the same one.
import json { Json }
import random
import ./instructions { established, introduced }
import ./phrasebook { Instruction, Part, Phrase, occasions, parts, respellings }
import ./demo { DemoLanguage, DemoManual }
import ./release { Release, Sentence, Translation, has_no_id_twice }

// The European languages can be translated from the Japanese, or by way of an English master.
pub table Source | language: DemoLanguage {
  japanese       | :japanese
  english        | :english
}

pub Source is Json

// How much of the last release was translated. Italy is the company's newest market.
const coverage: List<(DemoLanguage, F64)> = [
  (:english, 1.0), (:german, 0.95), (:french, 0.85), (:spanish, 0.7), (:italian, 0.35),
]

// A sentence, and what it was in the last release.
data Revision { now: Phrase, before: Phrase?, has_old_spelling: Bool = false }

pub fn next_release(seed: Int, source: Source) -> Release {
  var rng = random.new(seed), written = List<Revision>()
  var sentences = List<Sentence>(), last_release = Map<Text, Phrase>()
  for done, manual in DemoManual.all {
    invariant has_no_id_twice(sentences)
      and every it in sentences { demo.manuals[..done].has(it.manual) }

    for at, revision in write_manual(edit rng, manual, edit written) {
      invariant every it in sentences {
        demo.manuals[..done].has(it.manual)
          or it.manual == manual.manual() and it.id is :invented(_, number) and number <= at
      }

      // The vision kit is a new product, so its manual has no earlier release.
      var previous: Text? = none
      if revision.before is some(before) and manual != :vision {
        wording = old_wording(before.written_in(source.language), revision.has_old_spelling)
        last_release[wording] = before
        previous = wording
      }

      text = revision.now.written_in(source.language)
      sentences.push(Sentence {
        manual: manual.manual(),
        id: :invented(manual.code, at + 1),
        text,
        previous,
      })
    }
  }

  Release(
    manuals: demo.manuals,
    languages: demo.targets.filter(it => it != source.language.language()),
    sentences,
    past: translate(edit rng, last_release).filter(it => it.language != source.language.language()),
  )
}

// Manuals share many sentences with each other, but one seldom repeats itself.
fn write_manual(
  edit rng: random.Rng,
  manual: DemoManual,
  edit written: List<Revision>,
) -> List<Revision> {
  var kept = List<Revision>(), texts = Set<Text>()
  for _ in 0..rng.between(32, 56) {
    revision = next_revision(edit rng, manual, written)
    text = revision.now.written_in(:japanese)
    if texts.has(text) and rng.chance(0.9) { continue }
    texts.add(text)
    written.push(revision)
    kept.push(revision)
  }

  kept
}

// Writers copy a sentence that they already have, so one part never gets two different numbers.
fn next_revision(edit rng: random.Rng, manual: DemoManual, written: [Revision]) -> Revision {
  is_introduced = rng.chance(if manual == :vision { 0.7 } else { 0.22 })
  choices = if is_introduced { introduced } else { established }
  instruction = pick(edit rng, choices.filter(it => it.manuals.has(manual)))
  part = pick(edit rng, parts_for(instruction))
  if written.first_where(it => it.now.part == part and it.now.instruction == instruction)
      is some(earlier) {
    return if rng.chance(0.4) { earlier } else { for_another_occasion(edit rng, earlier) }
  }

  now = Phrase {
    instruction,
    part,
    number: pick(edit rng, instruction.numbers),
    occasion: pick(edit rng, occasions),
  }

  if is_introduced { Revision { now, before: none } } else { with_a_past(edit rng, now) }
}

fn for_another_occasion(edit rng: random.Rng, take revision: Revision) -> Revision {
  revision.now.occasion = pick(edit rng, occasions)
  if edit revision.before is some(before) { before.occasion = revision.now.occasion }
  revision
}

// A pick may be what the sentence already has, which leaves it unchanged.
fn with_a_past(edit rng: random.Rng, now: Phrase) -> Revision {
  var before = now
  match rng.below(10) {
    0..=2 => before.number = pick(edit rng, now.instruction.numbers)
    3..=4 => before.occasion = pick(edit rng, occasions)
    5 => before.part = pick(edit rng, parts_for(now.instruction))
    6..=7 => return Revision { now, before, has_old_spelling: true }
    else => {}
  }

  Revision { now, before }
}

fn old_wording(text: Text, has_old_spelling: Bool) -> Text {
  if not has_old_spelling { return text }
  (spelling, old_spelling) = respellings.first_where(it => text.contains(it.0)) else return text
  text.replace(spelling, old_spelling)
}

fn translate(edit rng: random.Rng, last_release: Map<Text, Phrase>) -> List<Translation> {
  var past = List<Translation>()
  for source, phrase in last_release {
    for (language, share) in coverage {
      if rng.chance(share) {
        past.push(Translation {
          language: language.language(),
          source,
          target: phrase.written_in(language),
        })
      }
    }
  }

  past
}

fn parts_for(instruction: Instruction) -> List<Part> {
  parts.filter(it => it.kind == instruction.kind)
}

fn pick<T: Copy>(edit rng: random.Rng, choices: [T]) -> T {
  rng.choice(choices) else panic("the phrasebook has something for every manual and every kind")
}
