// What's proved about the ranges that are drawn. The claims begin from the numbers and the marking
// words that were recognized. Recognizing them is only tested.
part of quantities

// It's from a clear phrase, has each of that phrase's ends, and is quoted up to its last word.
spec fn is_drawn_from(found: Quantity, text: Tokens, reading: Reading) -> Bool {
  phrase = reading.phrase
  unit = reading.unit()
  phrase.is_clear
    and found.measure == unit.measure
    and has_its_ends(found.range, phrase, unit)
    and text.all.get(phrase.next - 1)?.end == found.end
}

spec fn has_its_ends(range: Range, phrase: Phrase, unit: Unit) -> Bool {
  first = phrase.first
  if phrase.second is some(second) {
    return (is_end(range.low, first, unit) and is_end(range.high, second, unit))
      or (first.side == :exact
        and second.side == :exact
        and is_end(range.low, second, unit)
        and is_end(range.high, first, unit))
  }

  // A limit is never a single value, except in "at most 0".
  match first.side {
    :exact => is_end(range.low, first, unit) and is_end(range.high, first, unit)
    :lower => is_end(range.low, first, unit) and not is_point(range)
    :upper => is_end(range.high, first, unit)
      and if range.low is some(low) { low.value.point().n == 0 }
  }
}

// The end is the limit's number, converted from its own unit if it has one, and is as open as its
// words are.
spec fn is_end(end: End?, limit: Limit, shared_unit: Unit) -> Bool {
  drawn = end else return false
  unit = limit.unit else shared_unit
  drawn.is_included == limit.is_included
    and drawn.value.point()
      == product_of(sum_of(limit.value.point(), unit.offset.point()), unit.factor.point())
}

spec fn is_point(range: Range) -> Bool {
  range.low is some(low)
    and range.high is some(high)
    and not is_below(low.value.point(), high.value.point())
}

// Some readings have been made unclear, and nothing else has changed.
spec fn only_rules_out(before: [Reading], after: [Reading]) -> Bool {
  after.size == before.size and every at, reading in after {
    reading == before[at]
      or (not reading.phrase.is_clear
        and reading
          == Reading { ..before[at], phrase: Phrase { ..before[at].phrase, is_clear: false } })
  }
}

// Part of rule 8 in NOTES.md: no reading that's still a single value is marked as a limit or an
// end.
spec fn has_no_marked_value(text: Tokens, readings: [Reading]) -> Bool {
  every at, reading in readings {
    if reading.phrase.is_value() {
      not is_marked(text, reading, words_start(readings, at), at + 1 == readings.size)
    }
  }
}

// Where the words before this reading begin.
spec fn words_start(readings: [Reading], at: Int) -> Int {
  readings.get(at - 1)?.phrase.next else 0
}

spec fn is_marked(text: Tokens, reading: Reading, start: Int, is_last: Bool) -> Bool {
  is_marked_before(text, start, reading.start)
    or (is_last and is_marked_after(text, reading.phrase.next))
    or is_led_up_to(text, reading, start)
}

// As in "the upper limit is preferably 12 wt%".
spec fn is_marked_before(text: Tokens, start: Int, number: Int) -> Bool {
  any at in start..number {
    marker_at(text, at) is not none
      and is_unbroken(text, at, number)
      and is_outside_idioms(text, start, at)
  }
}

// As in "12 wt% is the maximum", where no other number follows that the word could be about.
spec fn is_marked_after(text: Tokens, start: Int) -> Bool {
  any at in start..text.all.size {
    marker_at(text, at) is some(:noun | :phrase)
      and is_unbroken(text, start, at + 1)
      and is_outside_idioms(text, start, at)
  }
}

// As in "from 12 wt%", but not "made from 12 wt%".
spec fn is_led_up_to(text: Tokens, reading: Reading, start: Int) -> Bool {
  text.word(reading.start) == "between"
    or (start < reading.start and text.word(reading.start - 1) == "between")
    or (start < reading.start
      and text.word(reading.start - 1) == "from"
      and not vocabulary.sources.has(text.word(reading.start - 2)))
}

// No comma, conjunction or full stop comes between, so it's all one clause.
spec fn is_unbroken(text: Tokens, start: Int, end: Int) -> Bool {
  every at in start..end { not is_break(text, at) and not ends_sentence(text, at) }
}

spec fn is_outside_idioms(text: Tokens, start: Int, at: Int) -> Bool {
  every opening in start..at + 1 {
    if text.after_any(opening, vocabulary.idioms) is some(end) { end <= at }
  }
}

// No word from `start` up to `first` is in one clause with the number, with nothing to part them.
spec fn begins_clause_at(text: Tokens, first: Int, start: Int, number: Int) -> Bool {
  first == start or (start <= first <= number and not is_unbroken(text, first - 1, number))
}

// "To" or a dash comes straight after it, and then a second number that may be of its kind. That
// leaves out "5 g to 100 mL", "solution 2 to pH 7" and "C10-14 alkyl".
spec fn has_second_end(text: Tokens, first: Limit) -> Bool {
  (first.next < 2 or text.word(first.next - 2) != "c")
    and text.after_any(first.next, vocabulary.range_words) is some(next)
    and read_limit(text, next, not first.is_ph()) is some(second)
    and first.may_go_with(second)
    and not second.is_ph()
}

// They're a lower and an upper limit that would make one range.
spec fn are_halves(lower: Reading, upper: Reading) -> Bool {
  lower.phrase.is_one_sided()
    and lower.phrase.first.side == :lower
    and upper.phrase.is_one_sided()
    and upper.phrase.first.side == :upper
    and is_below(
      lower.phrase.first.end(lower.unit()).value.point(),
      upper.phrase.first.end(upper.unit()).value.point(),
    )
}

// Within a dozen numbers of this limit, there's one about the same thing that makes a range with
// it.
spec fn has_other_half(readings: [Reading], topics: [Topic], at: Int) -> Bool {
  0 <= at < readings.size and topics.size == readings.size and any nearby, other in readings {
    (at - nearby).abs() <= 12
      and (are_halves(readings[at], other) or are_halves(other, readings[at]))
      and topics[at].agrees_with(topics[nearby])
  }
}
