// The units and bounds that belong to a number. Only those that are listed here are noticed.
import ./number_words { is_edge }

// The first two are the micro sign and the Greek letter, which look alike.
const unit_names = """
  µm μm mm cm m mm/s m/s g kg N N·m Nm V A mA W kW Hz kPa MPa °C °F ℃ ° % ％
  ms s min h seconds minute minutes hour hours day days 秒 分 時間 日 度
  """

const units: List<List<Char>> = unit_names.words().list().map(name => name.chars.list())
const newton_meter: List<Char> = "N·m".chars.list()
const short_newton_meter: List<Char> = "Nm".chars.list()

// `letters` is the label without its spaces.
pub data Bound { label: Text, letters: List<Char> }

fn bounds(labels: [Str]) -> List<Bound> {
  labels.map(label => Bound { label, letters: label.replace(" ", "").chars.list() })
}

// The first that fits is taken, so "no more than" comes ahead of "more than".
const openings = bounds([
  "<", ">", "≤", "≥", "<=", ">=", "＜", "＞", "≦", "≧", "at least", "at most", "no more than",
  "no less than", "more than", "less than", "up to", "最大", "最小",
])

const closings =
  bounds(["or more", "or less", "or above", "or below", "以上", "以下", "未満", "以内"])

fn after_spaces(chars: [Char], at: Int) -> Int {
  at + (chars[at..].find_where(c => not c.is_space()) else chars.size - at)
}

// Where the longest unit that starts at `from` ends, or `from` if there's none.
fn unit_end(chars: [Char], from: Int) -> Int {
  var longest = from
  for unit in units {
    if chars[from..].starts_with(unit) and is_edge(chars, from + unit.size) {
      longest = max(longest, from + unit.size)
    }
  }

  longest
}

fn Bound.starts_at(self, chars: [Char], from: Int) -> Bool {
  var matched = 0
  for at in from..chars.size {
    if chars[at].is_space() { continue }
    if @letters.get(matched) != chars[at].lower_ascii() { return false }
    matched += 1
    if matched == @letters.size { return is_edge(chars, at + 1) }
  }

  false
}

fn Bound.ends_at(self, chars: [Char], to: Int) -> Bool {
  var left = @letters.size
  for at in reverse 0..to {
    if chars[at].is_space() { continue }
    if @letters.get(left - 1) != chars[at].lower_ascii() { return false }
    left -= 1
    if left == 0 { return is_edge(chars, at) }
  }

  false
}

// `unit` is empty if there's none.
pub data Measure { opening: read Bound?, unit: [Char], closing: read Bound? }

// What's read with the number in `chars[from..to]`.
pub fn around(chars: [Char], from: Int, to: Int) -> Measure {
  start = after_spaces(chars, to)
  end = unit_end(chars, start)
  Measure {
    opening: openings.first_where(it => it.ends_at(chars, from)),
    unit: if chars[start..end] == short_newton_meter { newton_meter } else { chars[start..end] },
    closing: closings.first_where(it => it.starts_at(chars, end)),
  }
}

pub fn Measure.written_with(self, value: [Char]) -> Text {
  parts: List<Text> = [
    @opening?.label else "",
    Text.from_chars(value),
    Text.from_chars(@unit),
    @closing?.label else "",
  ]
  parts.filter(it => it != "").join(" ")
}
