// A limit whose other end couldn't be read with it is only half of a range. Drawn alone, it would
// take in numbers that the sentence rules out, so it isn't drawn.
part of quantities

const max_numbers_apart = 12  // How far off a number's other half, or its subject, is looked for.

fn rule_out_halves(text: Tokens, edit readings: List<Reading>) {
  claim only_rules_out(old readings, readings)
  claim every at, reading in readings {
    if (old readings)[at].phrase.is_one_sided()
        and has_other_half(old readings, find_topics(text, old readings), at) {
      not reading.phrase.is_clear
    }
  }

  if not readings.any(reading => reading.phrase.is_one_sided()) { return }

  topics = find_topics(text, readings)
  are_half = List.filled_by(readings.size, index => is_half(text, readings, topics, index))
  for index in 0..readings.size {
    if are_half[index] { readings[index].phrase.is_clear = false }
  }
}

fn is_half(text: Tokens, readings: [Reading], topics: [Topic], index: Size) -> Bool {
  require index < readings.size and topics.size == readings.size

  claim if has_other_half(readings, topics, index) { result }

  reading = readings[index]
  if not reading.phrase.is_one_sided() { return false }
  if reading.has_end_in_words(text, gap_start(readings, index)) { return true }

  first = max(index - max_numbers_apart, 0)
  end = min(index + max_numbers_apart + 1, readings.size)
  for other in first..end {
    invariant every done in first..other {
      not ((are_halves(reading, readings[done]) or are_halves(readings[done], reading))
        and topics[index].agrees_with(topics[done]))
    }

    if reading.is_closed_by(readings[other]) and topics[index].agrees_with(topics[other]) {
      return true
    }
  }

  false
}

fn Phrase.is_one_sided(self) -> Bool { @is_clear and @second is none and @first.side != :exact }

const max_end_tokens = 12  // How far before an "and" an end in words is looked for.

// True for "from a trace up to 5%" and "above 60 °C but below the boiling point".
fn Reading.has_end_in_words(self, text: Tokens, start: Int) -> Bool {
  limit = @phrase.first
  if limit.side == :upper and @ends_opened_range(text, start) { return true }

  next = text.after(@phrase.next, ".") else @phrase.next
  if text.word(next) == "to" and text.word(@start - 1) == "from" { return true }

  at = text.after_any(next, [", and", ", but", "and", "but"]) else next
  if is_limit_in_words(text, at, limit.side.opposite) { return true }

  // The other end may come first, a few words before the "and".
  link = @start - 1
  text.word(link) is "and" | "but" and any before in max(start, link - max_end_tokens)..link - 1 {
    is_limit_in_words(text, before, limit.side.opposite)
  }
}

fn is_limit_in_words(text: Tokens, at: Int, side: Side) -> Bool {
  // "At least one oil" limits no amount, but "at least one hour" does.
  is_idiom = text.after_any(at, vocabulary.idioms) is some(next)
    and after_unit(text, next) == next
    and text.word(next) != "half"
  read_prefix(text, at)?.side == side
    and not is_idiom
    and not text.word(at) is "over" | "under"
    and read_limit(text, at, true) is none
}

// Whether the other reading has a limit on this one's open side. One that's unclear may be.
fn Reading.is_closed_by(self, other: Reading) -> Bool {
  claim if are_halves(self, other) or are_halves(other, self) { result }

  first = other.phrase.first
  second = other.phrase.second else return @is_closed_at(first, other)

  // A range such as "10 to less than 20" is whole in itself.
  if other.phrase.is_clear and (first.side == :exact or second.side == :exact) { return false }
  @is_closed_at(first, other) or @is_closed_at(second, other)
}

fn Reading.is_closed_at(self, theirs: Limit, other: Reading) -> Bool {
  ours = @phrase.first
  if not units.can_compare(@unit().measure, other.unit().measure) {
    return theirs.side == ours.side.opposite
  }

  if other.phrase.is_clear and theirs.side != ours.side.opposite { return false }
  order = theirs.end(other.unit()).value.compare(ours.end(@unit()).value)
  if ours.side == :lower { order > 0 } else { order < 0 }
}

// What a number is about, as far as that can be told.
type Topic { sentence: Int, measure: Measure, ingredient: Ingredient }

fn Topic.is_like(self, other: Topic) -> Bool {
  @sentence == other.sentence and units.can_compare(@measure, other.measure)
}

fn Topic.agrees_with(self, other: Topic) -> Bool {
  @sentence == other.sentence
    and units.may_be_alike(@measure, other.measure)
    and not @ingredient.surely_differs(other.ingredient)
}

fn find_topics(text: Tokens, readings: [Reading]) -> List<Topic> {
  claim result.size == readings.size

  var topics = List<Topic>(), sentence = 0
  for index, reading in readings {
    var start = gap_start(readings, index), is_first = index == 0
    for at in start..reading.start {
      if text.word(at) == "." and ends_sentence(text, at) {
        (sentence, start, is_first) = (sentence + 1, at + 1, true)
      }
    }

    var topic = Topic {
      sentence,
      measure: reading.unit().measure,
      ingredient: reading.ingredient(text, start, is_first),
    }

    // A number with no subject of its own is about the same thing as the last one of its kind.
    recent = topics.last_items(max_numbers_apart)
    if topic.ingredient.has_no_subject()
        and recent.last_where(each => each.is_like(topic)) is some(earlier) {
      topic.ingredient.carry_on_from(earlier.ingredient)
    }

    topics.push(topic)
  }

  topics
}
