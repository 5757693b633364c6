// What's proved about the ranges that are drawn. The claims begin from the numbers and the marking
// words that were recognized. Recognizing them is only tested.
part of quantities

// It's from a clear phrase, has each of that phrase's ends, and is quoted up to its last word.
spec fn is_drawn_from(found: Quantity, text: Tokens, reading: Reading) -> Bool {
  phrase = reading.phrase
  unit = reading.unit()
  phrase.is_clear
    and found.measure == unit.measure
    and has_its_ends(found.range, phrase, unit)
    and text.all.get(phrase.next - 1)?.end == found.end
}

spec fn has_its_ends(range: Range, phrase: Phrase, unit: Unit) -> Bool {
  first = phrase.first
  if phrase.second is some(second) {
    return (is_end(range.low, first, unit) and is_end(range.high, second, unit))
      or (first.side == :exact
        and second.side == :exact
        and is_end(range.low, second, unit)
        and is_end(range.high, first, unit))
  }

  // A limit is never a single value, except in "at most 0".
  match first.side {
    :exact => is_end(range.low, first, unit) and is_end(range.high, first, unit)
    :lower => is_end(range.low, first, unit) and not is_point(range)
    :upper => is_end(range.high, first, unit)
      and if range.low is some(low) { low.value.point().n == 0 }
  }
}

// The end is the limit's number, converted from its own unit if it has one, and is as open as its
// words are.
spec fn is_end(end: End?, limit: Limit, shared_unit: Unit) -> Bool {
  drawn = end else return false
  unit = limit.unit else shared_unit
  drawn.is_included == limit.is_included
    and drawn.value.point()
      == product_of(sum_of(limit.value.point(), unit.offset.point()), unit.factor.point())
}

spec fn is_point(range: Range) -> Bool {
  range.low is some(low)
    and range.high is some(high)
    and not is_below(low.value.point(), high.value.point())
}

// Some readings have been made unclear, and nothing else has changed.
spec fn only_rules_out(before: [Reading], after: [Reading]) -> Bool {
  after.size == before.size and every at, reading in after {
    reading == before[at]
      or (not reading.phrase.is_clear
        and reading
          == Reading { ..before[at], phrase: Phrase { ..before[at].phrase, is_clear: false } })
  }
}
