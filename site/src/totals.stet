// Adds up an estimate's lines.
import ./estimate { Class, Line }

pub data Amount { sentences: Int, characters: Int, work: Int }

pub data Totals { all: Amount, by_class: List<(Class, Amount)>, reviews: Int }

pub fn Totals.new(lines: [Line]) -> Totals {
  Totals {
    all: amount_of(lines),
    by_class: Class.all.map(class => (class, amount_of(lines.filter(line => line.class == class)))),
    reviews: lines.count(line => line.segment.needs_review),
  }
}

fn amount_of(lines: [Line]) -> Amount {
  Amount {
    sentences: lines.size,
    characters: lines.sum(line => line.segment.characters),
    work: lines.sum(line => line.work),
  }
}

pub fn percent(part: Int, whole: Int) -> F64 {
  if whole == 0 { 0.0 } else { 100.0 * F64(part) / F64(whole) }
}
