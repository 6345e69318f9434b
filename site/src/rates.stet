// What each kind of help from the memory is worth.
import json { Json }
import ./backlog { Band }

// A percentage of a sentence's characters. It stops short of 100, so whatever rates someone
// chooses, only a new sentence is charged in full.
pub type Rate = Int where 0 <= it <= 99

// `review` is the least that's charged for a sentence whose numbers changed.
pub data Rates {
  unchanged: Rate = 0,
  repeated: Rate = 10,
  high: Rate = 20,
  medium: Rate = 40,
  low: Rate = 60,
  review: Rate = 50,
}

pub Rates is Json

// Returns none if there's no discount. A repeat never costs more than the first copy did.
pub fn Rates.for_band(self, band: Band, is_repeat: Bool) -> Rate? {
  first_time = match band {
    :exact => return @unchanged
    :high => @high
    :medium => @medium
    :low => @low
    :no_match => return if is_repeat { @repeated } else { none }
  }

  if is_repeat { min(first_time, @repeated) } else { first_time }
}

// `work` is the fewest whole characters that cover `rate` percent of them, unless that would be the
// full charge. Then it's one short of that.
pub spec fn is_share(work: Int, characters: Int, rate: Int) -> Bool {
  if characters == 0 { return work == 0 }
  if characters * rate > 100 * (characters - 1) { return work == characters - 1 }
  100 * (work - 1) < characters * rate <= 100 * work
}

pub fn discounted(characters: Size, rate: Rate) -> Size {
  claim is_share(result, characters, rate)
  claim result < characters or characters == 0 == result

  if characters == 0 { return 0 }
  min((Int(characters) * rate).ceil_div(100), characters - 1)
}

expect discounted(20, 10) == 2 and discounted(21, 10) == 3
expect discounted(20, 0) == 0 and discounted(20, 99) == 19
expect discounted(1, 50) == 0 and discounted(2, 1) == 1
