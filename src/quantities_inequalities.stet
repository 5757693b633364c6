// A letter between two limits, as in "0.9 ≤ x ≤ 1.1". It may also be a name or a short formula.
part of quantities

const max_formula_tokens = 12

fn read_sign(text: Tokens, at: Int) -> Prefix? {
  if text.is_kind(at, :symbol) { read_plain_prefix(text, at) } else { none }
}

// The first sign from `start` on, if only a formula comes before it. `step` is 1, or -1 to look
// back.
fn find_sign(text: Tokens, start: Int, step: Int) -> Int? {
  for distance in 0..=max_formula_tokens {
    at = start + step * distance
    if read_sign(text, at) is not none { return at }
    if text.word(at) is "." | ";" | "and" | "or" | "but" | "where" | "is" { return none }
  }

  none
}

// Reads the rest of an inequality that begins with a number.
fn read_inequality(text: Tokens, first: Limit) -> Phrase? {
  claim if result is some(phrase) { not phrase.is_value() }

  sign = try read_sign(text, first.next)
  if first.side != :exact { return none }

  // In "Tween 20 < 5 wt%" the sign belongs to the number after it, but not in "0 < 1 − x < 1".
  second_sign = find_sign(text, sign.next, 1)
  if read_limit_without_noun(text, first.next) is some(own)
      and (own.unit is not none or second_sign is none) {
    return none
  }

  unclear = Phrase.unclear(first, sign.next)
  at = second_sign else return unclear
  if text.all[sign.next..at].any(token => token.text == ",") { return unclear }

  // The last word of "0 < x < 1 holds" isn't a unit.
  last = if first.unit is none {
    read_limit_without_noun(text, at)
  } else {
    read_limit(text, at, true)
  }

  second = last else return unclear

  near = Limit { ..first, side: sign.side.opposite, is_included: sign.is_included }
  (low, high) = if near.side == :lower { (near, second) } else { (second, near) }
  goes_on = text.word(second.next) is "+" | "-" and text.word(second.next + 1).size == 1
  Phrase {
    first: low,
    second: high,
    next: second.next,
    is_clear: second.side == sign.side and first.goes_with(second) and not goes_on,
    has_letter: true,
  }
}

// Whether the sign at `at` is the second in an inequality such as "1/3 ≤ x ≤ 0.9".
fn ends_inequality(text: Tokens, at: Int) -> Bool {
  if read_sign(text, at) is none { return false }
  earlier = find_sign(text, at - 1, -1) else return false
  read_limit(text, earlier, true) is none
}
