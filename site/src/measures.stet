// The units and bounds that belong to a number. Only those that are listed here are noticed.
import ./number_words { is_edge }

part proofs/measures

// The first two are the micro sign and the Greek letter, which look alike.
const unit_names = """
  µm μm mm cm m mm/s m/s g kg N N·m Nm V A mA W kW Hz kPa MPa °C °F ℃ ° % ％
  ms s min h seconds minute minutes hour hours day days 秒 分 時間 日 度
  """

const units: List<List<Char>> = unit_names.words().list().map(name => name.chars.list())
const newton_meter: List<Char> = "N·m".chars.list()
const short_newton_meter: List<Char> = "Nm".chars.list()

// `letters` is the label without its spaces.
pub data Bound { label: Text, letters: List<Char> }

fn bounds(labels: [Str]) -> List<Bound> {
  labels.map(label => Bound { label, letters: label.replace(" ", "").chars.list() })
}

// The first that fits is taken, so "no more than" comes ahead of "more than".
const openings = bounds([
  "<", ">", "≤", "≥", "<=", ">=", "＜", "＞", "≦", "≧", "at least", "at most", "no more than",
  "no less than", "more than", "less than", "up to", "最大", "最小",
])

const closings =
  bounds(["or more", "or less", "or above", "or below", "以上", "以下", "未満", "以内"])

spec fn is_unit(chars: [Char], from: Int, to: Int) -> Bool {
  0 <= from < to <= chars.size
    and is_edge(chars, from)
    and is_edge(chars, to)
    and any unit in units { unit == chars[from..to] }
}

spec fn squeezed(chars: [Char]) -> [Char] {
  chars.filter(c => not c.is_space()).map(c => c.lower_ascii())
}

// It's whole words, with any spaces and capitals.
spec fn Bound.spans(self, chars: [Char], from: Int, to: Int) -> Bool {
  0 <= from < to <= chars.size
    and is_edge(chars, from)
    and is_edge(chars, to)
    and @letters.size > 0
    and squeezed(chars[from..to]) == @letters
}

pub fn after_spaces(chars: [Char], at: Int) -> Int {
  require 0 <= at <= chars.size
  claim at <= result <= chars.size and (result == chars.size or not chars[result].is_space())
  claim every skipped in at..result { chars[skipped].is_space() }

  at + (chars[at..].find_where(c => not c.is_space()) else chars.size - at)
}

// Where the longest unit that starts at `from` ends, or `from` if there's none.
fn unit_end(chars: [Char], from: Int) -> Int {
  proved require 0 <= from <= chars.size and is_edge(chars, from)
  claim result == from or is_unit(chars, from, result)
  claim every to in result + 1..=chars.size { not is_unit(chars, from, to) }

  var longest = from
  for unit in units {
    if chars[from..].starts_with(unit) and is_edge(chars, from + unit.size) {
      longest = max(longest, from + unit.size)
    }
  }

  longest
}

fn Bound.starts_at(self, chars: [Char], from: Int) -> Bool {
  proved require 0 <= from <= chars.size and is_edge(chars, from)
  claim result == any to in from..=chars.size { @spans(chars, from, to) }

  var matched = 0
  for at in from..chars.size {
    invariant (matched == 0 or 0 < matched < @letters.size)
      and squeezed(chars[from..at]) == @letters[..matched]

    if chars[at].is_space() { continue }
    if @letters.get(matched) != chars[at].lower_ascii() { return false }
    matched += 1
    if matched == @letters.size { return is_edge(chars, at + 1) }
  }

  false
}

fn Bound.ends_at(self, chars: [Char], to: Int) -> Bool {
  proved require 0 <= to <= chars.size and is_edge(chars, to)
  claim result == any from in 0..=to { @spans(chars, from, to) }

  var left = @letters.size
  for at in reverse 0..to {
    invariant (left == @letters.size or 0 < left < @letters.size)
      and squeezed(chars[at..to]) == @letters[left..]

    proof reading_back(chars, at, to)
    if chars[at].is_space() { continue }
    if @letters.get(left - 1) != chars[at].lower_ascii() { return false }
    left -= 1
    if left == 0 { return is_edge(chars, at) }
  }

  false
}

fn find_opening(chars: [Char], to: Int) -> Size? {
  proved require 0 <= to <= chars.size and is_edge(chars, to)
  claim if result is some(found) { found < openings.size and openings[found].ends_at(chars, to) }
  claim every earlier in 0..(result else openings.size) { not openings[earlier].ends_at(chars, to) }

  openings.find_where(it => it.ends_at(chars, to))
}

fn find_closing(chars: [Char], from: Int) -> Size? {
  proved require 0 <= from <= chars.size and is_edge(chars, from)
  claim if result is some(found) {
    found < closings.size and closings[found].starts_at(chars, from)
  }

  claim every earlier in 0..(result else closings.size) {
    not closings[earlier].starts_at(chars, from)
  }

  closings.find_where(it => it.starts_at(chars, from))
}

// `unit` is empty if there's none.
pub data Measure { opening: read Bound?, unit: [Char], closing: read Bound? }

// What's read with the number in `chars[from..to]`.
pub fn around(chars: [Char], from: Int, to: Int) -> Measure {
  proved require 0 <= from <= to <= chars.size and is_edge(chars, from) and is_edge(chars, to)
  claim result.is_around(chars, from, to)

  start = after_spaces(chars, to)
  end = unit_end(chars, start)
  Measure {
    opening: if find_opening(chars, from) is some(at) { openings[at] } else { none },
    unit: if chars[start..end] == short_newton_meter { newton_meter } else { chars[start..end] },
    closing: if find_closing(chars, end) is some(at) { closings[at] } else { none },
  }
}

// It has the longest listed unit after the number, and on each side, any listed bound that's there.
pub spec fn Measure.is_around(self, chars: [Char], from: Int, to: Int) -> Bool {
  require 0 <= from <= to <= chars.size and is_edge(chars, to)

  start = after_spaces(chars, to)
  end = unit_end(chars, start)
  written = chars[start..end]
  (@unit == written and written != short_newton_meter
      or @unit == newton_meter and written == short_newton_meter)
    and is_found(@opening, openings, it => any at in 0..=from { it.spans(chars, at, from) })
    and is_found(@closing, closings, it => any at in end..=chars.size { it.spans(chars, end, at) })
}

spec fn is_found(found: read Bound?, listed: [Bound], is_there: fn(Bound) -> Bool) -> Bool {
  if found is some(bound) {
    listed.has(bound) and is_there(bound)
  } else {
    not listed.any(is_there)
  }
}

pub fn Measure.written_with(self, value: [Char]) -> Text {
  parts: List<Text> = [
    @opening?.label else "",
    Text.from_chars(value),
    Text.from_chars(@unit),
    @closing?.label else "",
  ]
  parts.filter(it => it != "").join(" ")
}

pub spec fn is_listed(chars: [Char], from: Int, to: Int) -> Bool {
  is_unit(chars, from, to)
    or (any it in openings { it.spans(chars, from, to) })
    or any it in closings { it.spans(chars, from, to) }
}
