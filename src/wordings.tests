// Ways to word a range and to see how it's read, for the tests of quantities and of units.
import ./claimed_ranges
import ./comparison
import ./quantities { find_all }
import ./ranges { End }

fn shown(end: End?) -> Text {
  value = end?.value.to_float() else return ""
  "{value}"
}

// Writes each quantity as an interval in its base unit.
pub fn read(sentence: Str) -> Text {
  find_all(sentence)
    .map(found => {
      open = if found.range.low?.is_included == true { "[" } else { "(" }
      close = if found.range.high?.is_included == true { "]" } else { ")" }
      hedge = if found.is_approximate { "~" } else { "" }
      measure = if found.measure is :other(name) { name } else { "{found.measure}" }
      "{hedge}{open}{shown(found.range.low)},{shown(found.range.high)}{close} {measure}"
    })
    .join("; ")
}

pub fn quotes(sentence: Str) -> List<Text> {
  find_all(sentence).map(found => found.quote(sentence))
}

pub fn has_point(sentence: Str) -> Bool {
  find_all(sentence).any(found => found.range.low == found.range.high)
}

// What's drawn without both of these ends, in a sentence that has one range.
pub fn fragments(sentence: Str, low: Str, high: Str) -> List<Text> {
  quotes(sentence)
    .filter(quote => not quote.contains(low) or not quote.contains(high))
    .map(quote => "{quote}, of: {sentence}")
}

// Expects the range that the wording means, or else no bar.
pub fn expect_right_or_absent(wording: Str, meant: Str) {
  found = read(wording)
  if not found.is_empty() { expect "{wording}: {found}" == "{wording}: {meant}" }
}

// The passage's bars under the feature's only one, as in "broader, point inside".
pub fn bars(wording: Str, passage: Str) -> Text {
  [only] = comparison.compare(claimed_ranges.in_wording(wording), passage)
    else return "not one claimed bar"
  only.disclosed
    .map(found => {
      range = found.quantity.range
      "{if range.low == range.high { "point " } else { "" }}{found.relation.word}"
    })
    .join(", ")
}

// A feature for those bars to lie under.
pub const glycerol = "5 to 15 wt% glycerol"

// A test words a range with these ends, and expects to read those and no others.
pub data Ends { low: Step, width: Step }
pub type Step = Int where 1 <= it <= 6

pub fn Ends.high(self) -> Int { @low + @width }

// Returns a wording with these ends, and the interval that it means. `floor` is the measure's own.
pub fn framed(ends: Ends, low: Str, high: Str, floor: Str, frame: u8) -> (Text, Text) {
  (a, b) = (ends.low, ends.high())
  match frame % 8 {
    0 => ("from {low} to {high}", "[{a},{b}]")
    1 => ("between {low} and {high}", "[{a},{b}]")
    2 => ("{low} to {high}", "[{a},{b}]")
    3 => ("{low} - {high}", "[{a},{b}]")
    4 => ("above {low} but not more than {high}", "({a},{b}]")
    5 => ("{low} or higher and {high} or lower", "[{a},{b}]")
    6 => ("above {low}", "({a},)")
    else => ("below {high}", "{floor},{b})")
  }
}
