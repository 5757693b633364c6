// A range with alternative ends, as in "from 6, 8 or 10% to 20 or 30%", is many ranges. None of
// them is drawn, and nor is any of its numbers.
part of quantities

fn rule_out_alternatives(text: Tokens, edit readings: List<Reading>) {
  claim only_rules_out(old readings, readings)

  for index in 0..readings.size {
    range = readings[index].phrase
    if range.second is none or is_chain(text, readings[index].start) { continue }

    var first = index, last = index
    while first > 0
        and is_listed(text, readings[first - 1], readings[first])
        and range.could_begin_at(readings[first - 1].phrase) {
      first -= 1
    }

    while last + 1 < readings.size
        and is_listed(text, readings[last], readings[last + 1])
        and range.could_end_at(readings[last + 1].phrase) {
      last += 1
    }

    // A comma alone may part two ingredients, as in "salt at 1%, 2 to 8% oil".
    has_comma = has_word(text, readings[index].start, range.next, word => word == ",")
    is_list = text.word(readings[first].start - 1) == "from"
      or has_or(text, readings[first], readings[index])
    if not is_list { first = index }
    if last == index + 1 and not has_or(text, readings[index], readings[last]) { last = index }

    // As in "8%, preferably 10%, to 20%".
    if first == index
        and has_comma
        and readings.get(index - 1) is some(earlier)
        and are_adverbs(text, earlier.phrase.next, readings[index].start)
        and range.could_begin_at(earlier.phrase) {
      first -= 1
    }

    if first < last {
      for edit reading in readings[first..last + 1] { reading.phrase.is_clear = false }
    } else if edit readings.get(index + 1) is some(next) and range.is_extended_by(text, next) {
      next.phrase.is_clear = false
    }
  }
}

// The items may each name the same ingredient, as in "20% salt or 30% salt".
fn is_listed(text: Tokens, earlier: Reading, later: Reading) -> Bool {
  var end = text.after(earlier.phrase.next, ".") else earlier.phrase.next
  for word in keywords_at(text, later.phrase.next) { end = text.after(end, word) else end }
  text.after_any(end, vocabulary.separators) == later.start
}

fn has_or(text: Tokens, earlier: Reading, later: Reading) -> Bool {
  earlier.start < later.start
    and has_word(text, earlier.phrase.next, later.start, word => word == "or")
}

fn Phrase.could_begin_at(self, other: Phrase) -> Bool {
  @second is some(second) and @could_replace(@first, second, other)
}

fn Phrase.could_end_at(self, other: Phrase) -> Bool {
  @second is some(second) and @could_replace(second, @first, other)
}

// The 25 in "60 to 80 °C or 25 °C" can't stand for 80, since it's on the wrong side of 60.
fn Phrase.could_replace(self, end: Limit, far_end: Limit, other: Phrase) -> Bool {
  unit = @unit() else other.unit() else Unit { measure: :bare }
  far = far_end.end(unit).value
  is_on_its_side = other.first.end(unit).value.compare(far) == end.end(unit).value.compare(far)
  ours = Limit { ..end, unit }
  other.is_value()
    and ours.may_go_with(other.first)
    and (is_on_its_side or end.side != :exact or not ours.goes_with(other.first))
}

// True for "from 1 to 9%, preferably to 8%".
fn Phrase.is_extended_by(self, text: Tokens, later: Reading) -> Bool {
  @next < later.start
    and text.word(later.start - 1) == "to"
    and @could_end_at(later.phrase)
    and are_adverbs(text, @next, later.start - 1)
}
