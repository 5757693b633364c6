// Finds the ranges and single values in a sentence. Wording that can't be read with confidence is
// passed over, since a wrong picture would mislead the examiner more than a missing one.
part quantities_alternatives
part quantities_asides
part quantities_clauses
part quantities_ends
part quantities_exclusions
part quantities_grammar
part quantities_halves
part quantities_inequalities
part quantities_ingredients
part quantities_joins
part quantities_limits
part quantities_meaning
part quantities_names
part quantities_subjects
part quantities_suffixes

import ./fraction { Fraction, is_below, product_of, sum_of }
import ./prose
import ./ranges { End, Range }
import ./tokens { Token, Tokens }
import ./units { Measure, Unit }
import ./vocabulary { Side, comparative_side, side_of }

// `start` and `end` are the byte offsets of its wording. The range is in the measure's base unit.
pub data Quantity { start: Size, end: Size, measure: Measure, range: Range, is_approximate: Bool }

pub fn Quantity.quote(self, sentence: Str) -> Text { sentence[@start..@end] }

// The few words after it, which often name the ingredient.
pub fn Quantity.following(self, sentence: Str) -> Text {
  clause = sentence[@end..].cut_in(ascii_set(",;.()0123456789")).0
  var words = clause.words().list()
  words.truncate(min(4, words.find_where(word => word is "and" | "or" | "-") else words.size))
  while words.last() is some(word) and prose.is_filler(word) { _ = words.pop() }
  words.map(word => " {word}").join("")
}

pub fn find_all(sentence: Str) -> List<Quantity> {
  claim every found in result {
    any reading in read_with_care(Tokens(sentence)) {
      is_drawn_from(found, Tokens(sentence), reading)
    }
  }

  text = Tokens(sentence)
  read_with_care(text)
    .filter_map(reading => reading.phrase.quantity(text, reading.start, reading.subject))
}

// Reads every number, and then makes unclear those that mustn't be drawn.
fn read_with_care(text: Tokens) -> List<Reading> {
  claim rule_out_halves returned _
  claim has_no_marked_value(text, result)
  claim only_rules_out(read_all(text), result)

  var readings = read_all(text)
  rule_out_joined(text, edit readings)
  rule_out_alternatives(text, edit readings)
  rule_out_limits(text, edit readings)
  rule_out_open_ends(text, edit readings)
  rule_out_halves(text, edit readings)
  readings
}

// A phrase, where it starts, and the measure that was named before it.
type Reading { start: Int, phrase: Phrase, subject: Measure? }

fn Reading.unit(self) -> Unit { @phrase.unit() else Unit { measure: @subject else :bare } }

// Where the words between this reading and the one before it begin.
fn gap_start(readings: [Reading], index: Int) -> Int { readings.get(index - 1)?.phrase.next else 0 }

fn read_all(text: Tokens) -> List<Reading> {
  claim every reading in result {
    if reading.phrase.is_value() and text.word(reading.start) != "between" {
      not has_second_end(text, reading.phrase.first)
    }
  }

  var found = List<Reading>(), at = 0
  var subject: Measure? = none, named_at = 0, is_subject_used = false
  while at < text.all.size {
    if can_start(text, at) and read_phrase(text, at) is some(phrase) {
      if phrase.has_letter and is_subject_used { subject = none }
      for inner in at..phrase.next {
        if named_measure(text, inner) is some(named) { (subject, named_at) = (named, inner) }
      }

      if subject is not none and phrase.quantity(text, at, subject)?.measure == subject {
        is_subject_used = true
      }

      found.push(Reading { start: at, phrase, subject })
      at = phrase.next
      continue
    }

    // A subject lasts through "pH of 5 to 6, preferably 5.5", but not into "and an HLB of 12".
    word = text.word(at)
    if named_measure(text, at) is some(named) {
      (subject, named_at, is_subject_used) = (named, at, false)
    } else if word is "." | ";"
        or (is_subject_used and is_name(text, at))
        or (subject is not none and brings_new_subject(text, at, named_at)) {
      subject = none
    }

    at += 1
  }

  found
}

// The byte offsets of the words that say how much, and not of what. A range can have both kinds
// between its ends, and a noun, as in "8 to 18 carbon atoms", says what.
pub fn amount_words(sentence: Str) -> Set<Size> {
  text = Tokens(sentence)
  var starts = Set<Size>()
  for start in 0..text.all.size {
    limit = read_limit(text, start, true) else continue
    if limit.unit?.measure is some(:other(_)) { continue }

    end = limit.name_start else text.after_any(limit.next, vocabulary.range_words) else limit.next
    for at in start..end {
      if named_measure(text, at) is none { _ = starts.add(text.all[at].start) }
    }
  }

  starts
}

// The measures that are named before their numbers.
fn named_measure(text: Tokens, at: Int) -> Measure? {
  if text.word(at) == "ph" { return :acidity }

  is_mw = text.word(at) == "mw" and not text.is_kind(at - 1, :numeral)  // "5 mW" is a power.
  if is_mw or text.after(at - 1, "molecular weight") is not none { :molar_mass } else { none }
}

// True for the 3 in "for Example 3", but not in "for example 3 to 5" or "in this step 3 to 5%".
fn is_reference(text: Tokens, at: Int) -> Bool {
  is_for_example = text.word(at - 2) == "for" and text.all[at - 1].text == "example"
  text.is_kind(at, :numeral)
    and vocabulary.references.has(text.word(at - 1).trim_suffix("s"))
    and not is_for_example
    and text.word(at - 2) != "this"
}

// Whether a phrase may begin here, and not in the middle of something else.
fn can_start(text: Tokens, at: Int) -> Bool {
  not is_reference(text, at)
    and not follows_unread_number(text, at)
    and not follows_unread_prefix(text, at)
    and not is_inside_word(text, at)
}

// True for the tail of a range, a ratio or a product. If that could have been read, its phrase
// would have begun at the number before.
fn follows_unread_number(text: Tokens, at: Int) -> Bool {
  text.word(at - 1) is "to" | "-" | "~" | "/" | ":" | "x" | "×" | "·" | "±"
    and text.is_kind(at - 2, :numeral)
}

// Likewise, a limit that could have been read would have begun at the words that end here. The
// "max" of "Tween 80 content max. 12%" was taken for the 80's. Since its point may also end a
// sentence, it counts only straight before a numeral.
fn follows_unread_prefix(text: Tokens, at: Int) -> Bool {
  match text.word(at - 1) {
    "than" | "equal" => true
    "." => text.word(at - 2) == "max" and text.is_kind(at, :numeral)
    word => vocabulary.hedges.has(word)
  }
}

// True for the numbers in "PEG-40" and "H2O", but not in "pH7", "(5%)" or "x<1".
fn is_inside_word(text: Tokens, at: Int) -> Bool {
  before = text.word(at - 1)
  if not text.is_glued(at) or before == "ph" { return false }
  if text.is_kind(at - 1, :symbol) { return before is "-" | "+" | "/" | "^" | "°" }
  not text.word(at) is "<" | ">" | "≤" | "≥"
}

// One limit or two, the lower one first if their words say which that is. `next` is the position
// after them. `is_clear` is false if they mean something, but it isn't certain what.
type Phrase {
  first: Limit,
  second: Limit? = none,
  next: Int,
  is_clear: Bool = true,
  has_letter: Bool = false,       // It names its own subject, as "0 < x < 1" does.
  has_restatement: Bool = false,  // Its first end has one in brackets, so its second may too.
}
  // Its words are quoted up to `next`, so that has to take in both ends.
  claim @first.next <= @next and if @second is some(last) { last.next <= @next }

fn Phrase.is_value(self) -> Bool { @is_clear and @second is none and @first.side == :exact }

fn read_phrase(text: Tokens, at: Int) -> Phrase? {
  phrase = try read_ends(text, at)
  read_exclusion(text, phrase)
    else Phrase { ..phrase, next: after_restatement(text, phrase) else phrase.next }
}

fn read_ends(text: Tokens, at: Int) -> Phrase? {
  // A value that follows "between" is ruled out later.
  claim if result is some(phrase) and phrase.is_value() and text.word(at) != "between" {
    not has_second_end(text, phrase.first)
  }

  follows_ph = text.word(at - 1) == "ph" or text.after(at - 2, "ph of") is not none
  after_between = text.after(at, "between")
  var first = try read_limit(text, after_between else at, not follows_ph)
  if follows_ph and first.unit is none { first.unit = Unit { measure: :acidity } }

  takes_unit = not first.is_ph()
  if first.side != :exact {
    if after_denied_pair(text, at, first) is some(next) { return Phrase.unclear(first, next) }
    if follows_denial(text, at) or ends_inequality(text, at) {
      return Phrase.unclear(first, first.next)
    }
  }

  if text.after_any(first.next, ["±", "+ / -"]) is some(next) {
    margin = read_limit(text, next, takes_unit) else return Phrase.unclear(first, first.next)
    return with_margin(first, margin)
  }

  read_inequality(text, first)
    else read_joined(text, at, first, takes_unit)
    else read_two_sided(text, at, first)
    else read_list(text, first)
    else Phrase { first, next: first.next }
}

fn Phrase.unclear(take first: Limit, next: Int) -> Phrase {
  proved require first.next <= next

  Phrase { first, next, is_clear: false }
}

const max_denial_tokens = 6  // How far before a limit its denial is looked for.

// As in "must not be allowed to exceed 5%", where the limit means the opposite of what it says.
fn follows_denial(text: Tokens, at: Int) -> Bool {
  if text.after_any(at - 2, ["free of", "free from"]) is not none
      or text.word(at - 1) is "avoid" | "avoids" | "avoiding" {
    return true
  }

  for before in reverse at - max_denial_tokens..at {
    if is_denial(text, before) { return true }
    if text.is_kind(before, :numeral) or text.word(before) is "." | ";" { return false }
  }

  false
}

// Returns the position after "not less than 5% or more than 9%", whose "not" may deny both limits.
fn after_denied_pair(text: Tokens, start: Int, first: Limit) -> Int? {
  claim if result is some(end) { end >= first.next }

  if not is_denial(text, start) and not follows_denial(text, start) { return none }

  for aside in asides(text, first.next, false) {
    next = text.after(aside.next, "or") else continue
    if read_plain_prefix(text, next) is not none { return read_limit(text, next, true)?.next }
  }

  none
}

// Reads the rest of "at least 5, 10 or 15%", whose later numbers aren't single values.
fn read_list(text: Tokens, first: Limit) -> Phrase? {
  claim if result is some(phrase) { not phrase.is_value() }

  if first.side == :exact { return none }

  var end = first.next, unit = first.unit
  while text.after_any(end, vocabulary.separators) is some(next)
      and read_limit(text, next, true) is some(item)
      and item.side == :exact
      and read_sign(text, item.next) is none
      and first.may_go_with(item) {
    (end, unit) = (item.next, unit else item.unit)
  }

  if end == first.next { none } else { Phrase.unclear(Limit { ..first, unit }, end) }
}

// Reads "5.5 ± 0.2". In "100 °C ± 5%" or "10% ± 5%" the margin may be relative.
fn with_margin(middle: Limit, margin: Limit) -> Phrase {
  proved require middle.next <= margin.next

  unit = middle.unit else margin.unit
  has_two_units = middle.unit is not none and margin.unit is not none
  Phrase {
    first: Limit { ..middle, unit, value: middle.value.minus(margin.value) },
    second: Limit { ..middle, unit, value: middle.value.plus(margin.value) },
    next: margin.next,
    is_clear: middle.side == :exact
      and margin.side == :exact
      and (margin.multiplicand is none or middle.multiplicand is not none)
      and (not has_two_units or (middle.unit == margin.unit and unit?.measure != :share)),
  }
}

// The unit for a number that has none of its own. In "500 ppm to 1 wt%" it's the more exact one.
fn Phrase.unit(self) -> Unit? {
  last = @second?.unit else return @first.unit
  if last.measure == :share { @first.unit else last } else { last }
}

fn Phrase.quantity(self, text: Tokens, start: Int, subject: Measure?) -> Quantity? {
  claim if result is some(found) {
    is_drawn_from(found, text, Reading { start, phrase: self, subject })
  }

  if not @is_clear { return none }
  unit = @unit() else Unit { measure: subject else :bare }
  is_lone_number = @unit() is none and @is_value()
  if is_lone_number and not introduces_value(text, start - 1, subject) { return none }

  // "pH 5 to 7" is quoted by its numbers, but "pH 5 to pH 7" would read oddly that way.
  after_label = text.after_any(start, vocabulary.ph_labels) else start
  is_repeated = text.all[after_label..@next].any(token => token.lower == "ph")
  Quantity {
    start: text.all[if is_repeated { start } else { after_label }].start,
    end: text.all[@next - 1].end,
    measure: unit.measure,
    range: try @range(unit),
    is_approximate: @first.is_approximate or @second?.is_approximate == true,
  }
}

// Tells "an HLB of 12" and "pH 7" from "polysorbate 80".
fn introduces_value(text: Tokens, at: Int, subject: Measure?) -> Bool {
  if subject is none { return text.word(at) is "of" | "is" | "was" | "=" }
  named_measure(text, at) is not none or not is_name(text, at)
}

fn Phrase.range(self, unit: Unit) -> Range? {
  claim if result is some(range) { has_its_ends(range, self, unit) }

  first = @first.end(unit)
  range = match (@first.side, @second) {
    (:exact, some(second)) if second.side == :exact => {
      last = second.end(unit)
      Range.of(first, last) else Range.of(last, first)  // A ratio often runs "10:1 to 1:10".
    }
    (_, some(second)) => Range.of(first, second.end(unit))
    (:exact, none) => Range.of(first, first)
    (:lower, none) => Range.of(first, ceiling(unit.measure, first))
    (:upper, none) => Range.of(floor(unit.measure), first)
  }

  is_negative = range?.low is some(low) and low.value.compare(Fraction(0)) < 0
  if is_negative and not unit.measure.can_be_negative() { none } else { range }
}

// "Up to 5 wt%" begins at zero.
fn floor(measure: Measure) -> End? {
  if measure.can_be_negative() { none } else { End { value: Fraction(0) } }
}

// "At least 95 wt%" ends at 100. A plain percentage, such as an elongation, may go higher.
fn ceiling(measure: Measure, low: End) -> End? {
  whole = Fraction(100)
  is_part = measure.is_share() and measure != :share and low.value.compare(whole) < 0
  if is_part { End { value: whole } } else { none }
}
