// What was read may be joined to more that wasn't, as in "5 to almost 10%" or "1 h 30 min". It's
// then only a piece of a range or of a number, and isn't drawn.
part of quantities

const max_padding_tokens = 4  // How many may come between "to" and an end, as "very nearly" does.

fn rule_out_joined(text: Tokens, edit readings: List<Reading>) {
  claim only_rules_out(old readings, readings)

  are_pieces = List.filled_by(readings.size, index => {
    is_piece_of_range(text, readings, index) or is_piece_of_number(text, readings, index)
  })

  for index in 0..readings.size {
    if are_pieces[index] { readings[index].phrase.is_clear = false }
  }
}

fn is_piece_of_range(text: Tokens, readings: [Reading], index: Size) -> Bool {
  reading = readings[index]
  if readings.get(index - 1) is some(earlier)
      and joined_end(text, earlier.phrase.next) is some(end)
      and end >= reading.start
      and not are_two_amounts(text, earlier, reading) {
    return true
  }

  if joined_end(text, reading.phrase.next) is not none {
    later = readings.get(index + 1) else return true
    if not are_two_amounts(text, reading, later) { return true }
  }

  for at in gap_start(readings, index)..reading.start {
    if is_end_like(text, at)
        and joined_end(text, after_unit(text, at + 1)) is some(end)
        and end >= reading.start {
      return true
    }
  }

  false
}

// As in "5 g to 100 mL", which `join_ends` has weighed and kept apart.
fn are_two_amounts(text: Tokens, earlier: Reading, later: Reading) -> Bool {
  earlier.phrase.is_value()
    and text.after_any(earlier.phrase.next, vocabulary.range_words) == later.start
}

// True for "− 20 °C", whose dash may be a sign, "(1 to 5) × 10⁶" and each half of "1 h 30 min".
fn is_piece_of_number(text: Tokens, readings: [Reading], index: Size) -> Bool {
  reading = readings[index]
  (text.word(reading.start - 1) == "-" and reading.unit().measure.can_be_negative())
    or (text.after(reading.phrase.next, ")") is some(next) and text.is_multiplier(next))
    or reading.may_be_in_thousands(text)
    or (readings.get(index - 1) is some(earlier) and are_one_time(text, earlier, reading))
    or (readings.get(index + 1) is some(later) and are_one_time(text, reading, later))
}

// The K of "PEG 20K" or "a molecular weight of 20 K" isn't kelvin.
fn Reading.may_be_in_thousands(self, text: Tokens) -> Bool {
  @unit().measure == :temperature and text.all[@start..@phrase.next].any(token => {
    token.text == "K" and (token.is_glued or @subject == :molar_mass)
  })
}

fn are_one_time(text: Tokens, earlier: Reading, later: Reading) -> Bool {
  (some(large), some(small)) = (earlier.phrase.unit(), later.phrase.first.unit) else return false
  (text.after(earlier.phrase.next, "and") else earlier.phrase.next) == later.start
    and large.measure == :duration
    and small.measure == :duration
    and large.factor.compare(small.factor) > 0
}

fn is_end_like(text: Tokens, at: Int) -> Bool {
  text.is_kind(at, :numeral) or vocabulary.ends_in_words.has(text.word(at))
}

// Skips the "hours" of "twelve hours".
fn after_unit(text: Tokens, at: Int) -> Int { units.read_unit(text, at)?.1 else at }

// If "to" or a sign like it comes at `start`, returns the position of the end that follows.
fn joined_end(text: Tokens, start: Int) -> Int? {
  var joiner = start
  while text.word(joiner) is ")" | "]" | "°" or is_abbreviation_point(text, joiner) { joiner += 1 }

  is_sign = text.is_kind(joiner, :symbol) and not vocabulary.parting_symbols.has(text.word(joiner))
  next = text.after_any(joiner, vocabulary.range_words + [". ."])
    else if is_sign { joiner + 1 } else { return none }
  for at in next..=next + max_padding_tokens {
    if is_end_like(text, at) { return at }
    if not is_padding(text.word(at)) { break }
  }

  none
}

fn is_padding(word: Str) -> Bool {
  word.ends_with("ly")
    or side_of(word) is not none
    or word is "about" | "approx" | "almost" | "just" | "some" | "very" | "over" | "under" | "than"
      | "the" | "-" | "." | "("
}
