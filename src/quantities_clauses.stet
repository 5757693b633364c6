// A number that couldn't be read as part of a range may still be one. This finds those that their
// clause marks as a limit or an end, so that they aren't drawn as single values.
part of quantities

// A noun such as "maximum" speaks for its whole clause. The others are used up by one range.
table Marker | can_follow: Bool {
  noun       | true
  phrase     | true
  lead       | false
}

fn marker_at(text: Tokens, at: Int) -> Marker? {
  if text.after(at - 1, "to limit") is not none { return :lead }
  if text.after(at - 1, "a range of") is some(next) and is_subject(text, next) { return none }
  if text.after_any(at, vocabulary.marker_nouns) is not none { return :noun }
  if text.after_any(at, vocabulary.marker_phrases) is not none { return :phrase }
  if suffix_at(text, at) is some(suffix) and suffix.marks_clause(text) { return :phrase }
  is_prefix =
    read_plain_prefix(text, at) is not none and not vocabulary.prepositions.has(text.word(at))
  if is_prefix or text.after_any(at, vocabulary.marker_leads) is not none { :lead } else { none }
}

// The markers from `start` up to `end`, with their positions.
fn markers(text: Tokens, start: Int, end: Int) -> List<(Int, Marker)> {
  claim every at in start..end {
    if marker_at(text, at) is some(marker) and is_outside_idioms(text, start, at) {
      result.has((at, marker))
    }
  }

  var found = List<(Int, Marker)>(), at = start
  while at < end {
    invariant at >= start

    if text.after_any(at, vocabulary.idioms) is some(next) {
      at = next
      continue
    }

    if marker_at(text, at) is some(marker) { found.push((at, marker)) }
    at += 1
  }

  found
}

// Where clauses begin, among the words between two numbers. A clause ends with its sentence, or,
// once it has had a verb or a number, at a comma or a conjunction that brings a new subject.
fn clause_starts(text: Tokens, start: Int, end: Int) -> List<Int> {
  claim every first in result {
    start < first <= end and (is_break(text, first - 1) or ends_sentence(text, first - 1))
  }

  var found = List<Int>(), is_complete = start > 0
  for at in start..end {
    opening = text.word(found.last() else 0)
    is_fronted = text.word(at) == ","  // As in "To limit drying, the gel has".
      and opening is "to" | "for" | "in" | "with" | "although" | "because" | "since" | "when"
      and marker_at(text, at - 1) is none

    if ends_sentence(text, at) {
      found.push(at + 1)
      is_complete = false
    } else if (is_complete or is_fronted)
        and is_break(text, at)
        and has_subject(text, at + 1, end) {
      found.push(at + 1)
      is_complete = false
    } else if is_verb(text, at) {
      is_complete = true
    }
  }

  found
}

// True for "the gel has" and "glycerol at", but not for "more preferably" or "that of glycerol is".
fn has_subject(text: Tokens, start: Int, end: Int) -> Bool {
  var stop = start
  while stop < end and not is_break(text, stop) and not ends_sentence(text, stop) { stop += 1 }

  opening = text.word(start)
  if stop < end and is_remark(opening) { return false }
  if has_word(text, start, stop, word => vocabulary.containing_verbs.has(word)) { return true }
  if is_remark(opening) or opening is "that" | "of" { return false }

  var is_named = false
  for at in start..stop {
    if is_named and is_verb(text, at) { return true }
    is_named = is_named or is_subject(text, at) or text.word(at) == "range"
  }

  is_named and stop == end and text.word(end - 1) is "at" | "of" | "="
}

// Whether the number at `start` is what the words before it were about, as in "a maximum of 5%".
fn is_introduced(text: Tokens, start: Int) -> Bool {
  before = text.word(if text.word(start - 1).ends_with("ly") { start - 2 } else { start - 1 })
  is_copula(before)
    or before is "of" | "to" | "from"
    or text.word(start) == "between"
    or marker_at(text, start - 1) is not none
}

// Whether a preposition from `start` on leads straight to it, as in "below a level of 5%".
fn Reading.follows_preposition(self, text: Tokens, start: Int) -> Bool {
  claim if is_led_up_to(text, self, start) { result }

  if text.word(@start) == "between" { return true }

  for at in reverse start..@start {
    word = text.word(at)
    if vocabulary.prepositions.has(word) {
      is_source = word == "from" and vocabulary.sources.has(text.word(at - 1))
      return not is_source and not is_condition(word, @phrase.first)
    }

    is_direct = text.word(@start - 1) is "of" | "the" and not is_verb(text, at)
    if not is_direct or word is "," | "at" | "in" | "with" | "for" | "and" { break }
  }

  false
}

// Whether it ends a range that was opened from `start` on, as in "from a trace to 5%".
fn Reading.ends_opened_range(self, text: Tokens, start: Int) -> Bool {
  joiner = if text.word(@start) == "up" { "to" } else { text.word(@start - 1) }
  for at in reverse start..@start {
    if (text.word(at), joiner) is ("from", "to" | "through") | ("between", "and") {
      return at < @start - 1 and not vocabulary.sources.has(text.word(at - 1))
    }

    if text.word(at) is "," | "at" | "with" or is_verb(text, at) or ends_sentence(text, at) {
      break
    }
  }

  false
}

// Whether a marker before `end` looks back to it, as in "12% is the maximum". It `has_next` if
// the clause goes on with another number at `end`.
fn Reading.precedes_marker(self, text: Tokens, end: Int, has_next: Bool) -> Bool {
  claim if not has_next and any at in @phrase.next..end {
    marker_at(text, at) is some(:noun | :phrase) and is_outside_idioms(text, @phrase.next, at)
  } {
    result
  }

  start = @phrase.next

  // As in "8% to roughly 12%" and "8% up to saturation".
  is_joined =
    has_next and text.word(start) == "to" and start + 1 < end and are_adverbs(text, start + 1, end)
  if is_joined or (start < end and text.after(start, "up to") is not none) { return true }

  markers(text, start, end).any(((at, marker)) => {
    leads_on = has_next and is_introduced(text, end) and last_break(text, at + 1, end) is none
    marker.can_follow and not leads_on
  })
}

fn last_break(text: Tokens, start: Int, end: Int) -> Int? {
  claim if result is some(at) { start <= at < end and is_break(text, at) }

  for at in reverse start..end {
    if is_break(text, at) { return at }
  }

  none
}

// What the clause has said so far. A marker `is_waiting` until it has met its number, and `limit`
// is the last one that wasn't drawn, whose alternatives may follow.
type Clause { has_noun: Bool = false, is_waiting: Bool = false, limit: Limit? = none }

// Takes in the words from `start` up to a number at `end`.
fn Clause.read_lead_up(edit self, text: Tokens, start: Int, end: Int) {
  claim every at in start..end {
    if marker_at(text, at) is not none and is_outside_idioms(text, start, at) { @is_waiting }
  }

  found = markers(text, start, end)
  @has_noun = @has_noun or found.any(((_, marker)) => marker == :noun)

  // A noun waits again at each "is", as in "the upper limit of polysorbate 80 is 5%".
  @is_waiting =
    @is_waiting or not found.is_empty() or (@has_noun and has_word(text, start, end, is_copula))
}

// Takes in a number, which `is_limit` if it's a single value that was found to be marked.
fn Clause.move_past(edit self, text: Tokens, reading: Reading, is_limit: Bool) {
  // Alternatives may follow any limit that isn't drawn, and any range that's given as a "maximum".
  phrase = reading.phrase
  if is_limit or not phrase.is_clear or (@is_waiting and @has_noun) {
    @limit = Limit { ..phrase.first, unit: phrase.unit(), next: phrase.next }
  }

  // The C12 in "up to a C12 alcohol content of 5%" isn't what the marker was waiting for.
  if is_introduced(text, reading.start) and not is_chain(text, reading.start) {
    @is_waiting = false
  }
}

// True for the 10 in "the maximum is 12%, preferably 10%".
fn Clause.continues_with(self, text: Tokens, start: Int, reading: Reading) -> Bool {
  limit = @limit else return false
  if reading.begins_clause(text) { return false }

  is_linked = @has_noun or has_word(text, start, reading.start, word => word == "to")
  limit.may_go_with(reading.phrase.first)
    and (is_linked or not limit.surely_differs(text, reading.phrase.first))
}

// True for the 7 in ", but 7% glycerol was used".
fn Reading.begins_clause(self, text: Tokens) -> Bool {
  name_size = keywords_at(text, @phrase.next).size
  text.after_any(@start - 2, [", and", ", but"]) is not none
    and name_size > 0
    and is_verb(text, @phrase.next + name_size)
}

// Makes each single value unclear if its clause marks it as a limit or an end.
fn rule_out_limits(text: Tokens, edit readings: List<Reading>) {
  claim has_no_marked_value(text, readings)
  claim only_rules_out(old readings, readings)

  if not readings.any(reading => reading.phrase.is_value()) { return }

  // The words before a number count from `start` on, and `starts` are where clauses begin in them.
  var clause = Clause {}, start = 0
  var starts = clause_starts(text, 0, readings[0].start)
  for index in 0..readings.size {
    invariant every at in 0..index {
      if readings[at].phrase.is_value() {
        not is_marked(text, readings[at], words_start(readings, at), at + 1 == readings.size)
      }
    }

    invariant if index < readings.size {
      begins_clause_at(text, start, words_start(readings, index), readings[index].start)
    }

    invariant if index < readings.size {
      every first in starts {
        begins_clause_at(text, first, words_start(readings, index), readings[index].start)
      }
    }

    reading = readings[index]
    phrase = reading.phrase
    if starts.last() is some(first) { (clause, start) = (Clause {}, first) }

    clause.read_lead_up(text, start, reading.start)

    // The words after it count only as far as the next number, or the end of its clause.
    end = readings.get(index + 1)?.start else text.all.size
    starts = clause_starts(text, phrase.next, end)
    has_next = starts.is_empty() and index + 1 < readings.size
    looks_back =
      phrase.is_value() and reading.precedes_marker(text, starts.first() else end, has_next)
    is_limit = phrase.is_value()
      and (clause.is_waiting
        or looks_back
        or reading.follows_preposition(text, start)
        or reading.ends_opened_range(text, start)
        or clause.continues_with(text, start, reading))

    clause.move_past(text, reading, is_limit)

    // A marker that looked back doesn't reach past a comma or a conjunction to the next number too.
    start = if looks_back {
      last_break(text, phrase.next, end) else phrase.next
    } else {
      phrase.next
    }

    if is_limit { readings[index].phrase.is_clear = false }
  }
}
