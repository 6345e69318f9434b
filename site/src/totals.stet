// Adds up an estimate's lines.
import ./estimate { Class, Line }

pub data Amount { sentences: Int, characters: Int, work: Int }

pub data Totals { all: Amount, by_class: List<(Class, Amount)>, reviews: Int }

spec fn Amount.is_sum_of(self, lines: [Line]) -> Bool {
  @sentences == lines.size
    and @characters == lines.sum(line => line.segment.characters)
    and @work == lines.sum(line => line.work)
}

pub spec fn Totals.are_of(self, lines: [Line]) -> Bool {
  @all.is_sum_of(lines)
    and @reviews == lines.count(line => line.segment.needs_review)
    and @by_class.map(it => it.0) == Class.all
    and every it in @by_class { it.1.is_sum_of(lines.filter(line => line.class == it.0)) }
}

pub fn Totals.new(lines: [Line]) -> Totals {
  claim result.are_of(lines)

  // The legend adds up to the headline.
  claim result.by_class.sum(it => it.1.work) == result.all.work
  claim result.by_class.sum(it => it.1.characters) == result.all.characters
  claim result.by_class.sum(it => it.1.sentences) == result.all.sentences

  proof classes_add_up(lines, line => line.work)
  proof classes_add_up(lines, line => line.segment.characters)
  Totals {
    all: amount_of(lines),
    by_class: Class.all.map(class => (class, amount_of(lines.filter(line => line.class == class)))),
    reviews: lines.count(line => line.segment.needs_review),
  }
}

proof fn classes_add_up(lines: [Line], amount: fn(Line) -> Int) {
  claim Class.all.sum(class => lines.filter(line => line.class == class).sum(amount))
    == lines.sum(amount)
}

fn amount_of(lines: [Line]) -> Amount {
  claim result.is_sum_of(lines)

  Amount {
    sentences: lines.size,
    characters: lines.sum(line => line.segment.characters),
    work: lines.sum(line => line.work),
  }
}

pub fn percent(part: Int, whole: Int) -> F64 {
  if whole == 0 { 0.0 } else { 100.0 * F64(part) / F64(whole) }
}
