// Words after a range that take an end away from it, as in "0.5% or less (excluding 0%)".
part of quantities

// Returns the phrase with those words, if it has any. It's clear only if they exclude just a low
// end of zero.
fn read_exclusion(text: Tokens, phrase: Phrase) -> Phrase? {
  claim if result is some(whole) { not whole.is_value() }

  if phrase.is_value() { return none }

  for aside in asides(text, phrase.next, false) {
    start = aside.next
    end = after_exclusion(text, start) else continue
    numerals = text.all[start..end].filter(token => token.kind == :numeral).map(token => token.text)

    // "Excluding water" is about no end.
    is_about_end = not numerals.is_empty()
      or has_word(
        text,
        start,
        end,
        word => word is "zero" | "end" | "ends" | "endpoints" | "limits",
      )
      or any at in start..end {
        text.word(at) is "exclusive" | "inclusive" and text.word(at + 1) != "of"
      }

    if not is_about_end { continue }

    if numerals == ["0"] and phrase.above_zero() is some((low, high)) {
      return Phrase { ..phrase, first: low, second: high, next: end }
    }

    return Phrase { ..phrase, next: end, is_clear: false }
  }

  none
}

// If brackets or a remark that exclude something begin at `start`, returns the position after them.
fn after_exclusion(text: Tokens, start: Int) -> Int? {
  claim if result is some(end) { end >= start }

  if after_brackets(text, start) is some(end) {
    return if any at in start..end { is_exclusion(text, at) } { end } else { none }
  }

  opening = text.after(start, "but") else start
  if not is_exclusion(text, opening) { return none }

  var end = opening
  while end < text.all.size and not is_break(text, end) and not ends_sentence(text, end) {
    end += 1
  }

  end
}

fn is_exclusion(text: Tokens, at: Int) -> Bool {
  text.after_any(at, vocabulary.exclusions) is not none
    or (text.word(at) == "not" and text.is_kind(at + 1, :numeral))
}

// The ends of a range that begins at zero, with the zero left out.
fn Phrase.above_zero(self) -> (Limit, Limit)? {
  claim if result is some((low, high)) { low.next <= @next and high.next <= @next }

  if (try @unit()).measure.can_be_negative() { return none }

  zero = Limit { ..@first, value: Fraction(0), side: :lower, is_included: false }
  high = @second else return if @first.side == :upper { (zero, @first) } else { none }
  if @first.value.compare(Fraction(0)) == 0 { (zero, high) } else { none }
}
