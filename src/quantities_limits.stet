// One number with the words around it, such as "at least about 5 wt%" or "40 °C or lower".
part of quantities

// `next` is the position after it.
type Limit {
  value: Fraction,
  multiplicand: Fraction? = none,  // The 5 of "5 million".
  unit: Unit?,
  side: Side = :exact,
  is_included: Bool = true,
  is_approximate: Bool = false,
  next: Int,
  name_start: Int? = none,  // Where its ingredient is named, if that's before its last words.
}

fn Limit.end(self, shared_unit: Unit) -> End {
  End { value: (@unit else shared_unit).to_base(@value), is_included: @is_included }
}

// Whether the two can be drawn as the ends of one bar.
fn Limit.goes_with(self, other: Limit) -> Bool {
  (some(ours), some(theirs)) = (@unit, other.unit) else return true
  units.can_compare(ours.measure, theirs.measure)
}

// True for "100 MPa to 2 GPa" too, but not for "5 g to 100 mL of water".
fn Limit.may_go_with(self, other: Limit) -> Bool {
  (some(ours), some(theirs)) = (@unit, other.unit) else return true
  units.may_be_alike(ours.measure, theirs.measure)
}

fn Limit.is_ph(self) -> Bool { @unit?.measure == :acidity }

fn Limit.is_ratio(self) -> Bool { @unit?.measure == :ratio }

fn Limit.is_share(self) -> Bool { @unit?.measure.is_share() == true }

// The words before a number that make it a limit. `next` is the position after them.
type Prefix { side: Side, is_included: Bool, next: Int }

fn read_prefix(text: Tokens, at: Int) -> Prefix? {
  // "Not more than 5" is the opposite of "more than 5".
  if text.after_any(at, vocabulary.denials) is some(after_not) {
    denied =
      try read_plain_prefix(text, text.after_any(after_not, vocabulary.denial_links) else after_not)
    return Prefix {
      side: denied.side.opposite,
      is_included: not denied.is_included,
      next: denied.next,
    }
  }

  read_plain_prefix(text, at)
}

fn read_plain_prefix(text: Tokens, at: Int) -> Prefix? {
  claim if result is some(prefix) { prefix.next >= at }

  after_equal = text.after_any(at, ["equal to or", "equal or"])
  comparative = after_equal else at
  if text.word(comparative + 1) == "than" and side_of(text.word(comparative)) is some(side) {
    or_equal = text.after_any(comparative + 2, ["or equal to", "or equal"])
    is_included = after_equal is not none or or_equal is not none
    return Prefix { side, is_included, next: or_equal else comparative + 2 }
  }

  for (side, is_included, phrases) in vocabulary.fixed_prefixes {
    if text.after_any(at, phrases) is some(next) { return Prefix { side, is_included, next } }
  }

  none
}

// Reads the words after an amount that make it a limit, as in "5% or more" and "5% max".
fn read_side_words(text: Tokens, at: Int, amount: Limit) -> (Side, Int)? {
  if text.word(at) is "max" | "maximum" | "minimum" and not text.is_kind(at + 1, :numeral) {
    return (if text.word(at) == "minimum" { :lower } else { :upper }, at + 1)
  }

  suffix = try suffix_at(text, at)
  if suffix.makes_limit(text, amount) { (suffix.side, suffix.next) } else { none }
}

// Reads the rest of "12% or less" or "12% glycerol or less", but not of "12% ethanol or lower
// alcohols" or "12% glycerol at room temperature or below".
fn Limit.read_side(edit self, text: Tokens) {
  claim @next >= old @next

  for aside in asides(text, @next, false) {
    last = text.word(aside.next - 1)
    if last is "at" | "in" | "with" | "for" | "one" | "two" or is_verb(text, aside.next - 1) {
      return
    }

    (side, next) = read_side_words(text, aside.next, self) else continue
    if aside.words > 0 or aside.has_comma {
      if not text.word(aside.next) is "or" | "and" or begins_name(text, next) { return }
      @name_start = @next
    } else if aside.next > @next and keywords_at(text, next).is_empty() and is_label(text, @next) {
      @name_start = @next
    }

    (@side, @next) = (side, next)
    return
  }
}

fn read_limit(text: Tokens, at: Int, takes_unit: Bool) -> Limit? {
  claim if result is some(read) { read.next > at }

  prefix = read_prefix(text, at)
  var limit = try read_hedged(text, prefix?.next else at, takes_unit)

  if prefix is some(words) {
    if is_condition(text.word(at), limit) { return none }
    (limit.side, limit.is_included) = (words.side, words.is_included)
  } else {
    limit.read_side(text)
    if takes_unit and limit.side != :exact { limit.read_unit(text) }
  }

  limit
}

// "Added over 30 minutes" and "heated under 5 bar" aren't limits.
fn is_condition(word: Str, amount: Limit) -> Bool {
  (word, amount.unit?.measure) is ("over", some(:duration)) | ("under", some(:pressure))
}

// Reads "about 5%", "about pH 7" or "a pH of about 7".
fn read_hedged(text: Tokens, at: Int, takes_unit: Bool) -> Limit? {
  claim if result is some(read) { read.next > at }

  after_hedge = text.after_any(at, vocabulary.hedges)
  after_label = text.after_any(after_hedge else at, vocabulary.ph_labels)
  last_hedge = if after_label is some(next) {
    text.after_any(next, vocabulary.hedges)
  } else {
    none
  }

  number_at = last_hedge else after_label else after_hedge else at

  var limit = try read_amount(text, number_at, takes_unit and after_label is none)
  limit.is_approximate = (after_hedge else last_hedge) is not none
  if after_label is not none { limit.unit = Unit { measure: :acidity } }
  limit
}

// Takes a unit only from the table.
fn read_limit_without_noun(text: Tokens, at: Int) -> Limit? {
  if read_limit(text, at, false) is some(bare) and units.read_unit(text, bare.next) is none {
    return bare
  }

  read_limit(text, at, true)
}

// A chain length, as in "C12-C18 alkyl".
fn is_chain(text: Tokens, at: Int) -> Bool {
  text.word(at) == "c" and text.is_glued(at + 1) and text.is_kind(at + 1, :numeral)
}

fn read_amount(text: Tokens, at: Int, takes_unit: Bool) -> Limit? {
  claim if result is some(read) { read.next > at }

  (value, next) = try text.number(if is_chain(text, at) { at + 1 } else { at })
  var limit = Limit { value, multiplicand: text.multiplicand(at, next), unit: none, next }
  if is_chain(text, at) { limit.unit = Unit { measure: :other("carbon") } }

  if text.word(next) == ":" and text.number(next + 1) is some((divisor, end)) {
    // "Component 2: 5 wt%" is no ratio.
    if text.word(end) == ":" or units.read_unit(text, end)?.0.measure.is_share() == true {
      return none
    }

    return Limit { value: try value.over(divisor), unit: Unit { measure: :ratio }, next: end }
  }

  if takes_unit { limit.read_unit(text) }
  if limit.next == next and runs_on(text, next) { none } else { limit }
}

// Whether the number before `at` is part of something else, as in "2a", "1/2" or "2-propanol".
fn runs_on(text: Tokens, at: Int) -> Bool {
  if not text.is_glued(at) { return false }
  is_prefix =
    text.word(at) == "-" and text.is_kind(at + 1, :word) and not text.word(at + 1) is "c" | "ph"
  is_prefix or text.is_kind(at, :word) or text.word(at) == "/"
}

// Reads a unit, unless it has one already.
fn Limit.read_unit(edit self, text: Tokens) {
  claim @next >= old @next

  if @unit is not none { return }
  is_noun = not text.is_glued(@next) and text.after_any(@next, vocabulary.range_words) is none
  noun = if is_noun { units.read_noun(text, @next) } else { none }
  if (units.read_unit(text, @next) else units.read_scale(text, @next) else noun)
      is some((unit, next)) {
    (@unit, @next) = (unit, next)
  } else if text.word(@next) == "°" {
    @next += 1  // In "20° to 30° C." the scale comes last.
  }

  // The point in "80° C. to 90° C." doesn't end the sentence.
  goes_on = text.all.get(@next + 1) is some(token) and token.text is "to" | "and" | "or" | "-" | "±"
  is_point = @unit is not none and text.word(@next) == "."
  if is_point and (goes_on or read_sign(text, @next + 1) is not none) { @next += 1 }
}
