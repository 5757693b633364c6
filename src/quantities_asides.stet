// What may come between the parts of one range: a few words, brackets, and a remark between commas.
part of quantities

// `next` is the position after it, and `words` counts those that aren't set off.
type Aside { next: Int, words: Int = 0, has_comma: Bool = false, has_restatement: Bool = false }

const max_aside_words = 6  // How many words may come between the parts of one range.
const max_bracket_depth = 2

// Each place from `start` on where a range could carry on, the nearest first. An aside may be
// longer if the range `is_opened` by "from" or the like, or if it says what a percentage is based
// on.
fn asides(text: Tokens, start: Int, is_opened: Bool) -> List<Aside> {
  claim result.first()?.next == start
  claim every each in result { each.next >= start }

  var aside = Aside { next: start }, found: List<Aside> = [aside], may_be_long = is_opened
  loop {
    at = aside.next
    may_be_long = may_be_long or text.word(at) is "based" | "relative"
    has_room = aside.words < max_aside_words or (may_be_long and not is_verb(text, at))
    if text.word(at) == "," {
      found.push(Aside { ..aside, next: at + 1, has_comma: true })
      if after_remark(text, at) is some(next) {
        found.push(Aside { ..aside, next, has_comma: true })
      }

      return found
    } else if after_brackets(text, at) is some(next) {
      aside.next = next
      aside.has_restatement = aside.has_restatement or has_numeral(text, at, next)
    } else if (text.word(at) == "." and not ends_sentence(text, at)) or continues_name(text, at) {
      aside.next += 1
    } else if text.is_kind(at, :word) and text.word(at) != "and" and has_room {
      (aside.next, aside.words) = (at + 1, aside.words + 1)
    } else {
      return found
    }

    found.push(aside)
  }
}

fn after_brackets(text: Tokens, start: Int) -> Int? {
  claim if result is some(end) { end > start }

  if not text.word(start) is "(" | "[" { return none }

  var depth = 0
  for at in start..text.all.size {
    if text.word(at) is "(" | "[" { depth += 1 }
    if text.word(at) is ")" | "]" { depth -= 1 }
    if depth == 0 { return at + 1 }
    if depth > max_bracket_depth { break }
  }

  none
}

// Skips ", based on 100 parts of resin,", but not the next item of a list, or ", preferably 8%,".
fn after_remark(text: Tokens, comma: Int) -> Int? {
  if text.word(comma + 1) is "and" | "or" | "but" | "a" | "an" { return none }

  var may_have_number = false
  for at in comma + 1..text.all.size {
    if text.word(at) == "," { return at + 1 }
    if ends_sentence(text, at) or (text.is_kind(at, :numeral) and not may_have_number) { break }
    may_have_number = may_have_number or text.word(at) is "based" | "relative" | "measured" | "at"
  }

  none
}

// Returns the position after "(158° F.)", if that only says the phrase again in another unit.
fn after_restatement(text: Tokens, phrase: Phrase) -> Int? {
  claim if result is some(after) { after > phrase.next }

  is_point = text.word(phrase.next) == "." and not ends_sentence(text, phrase.next)
  open = if is_point { phrase.next + 1 } else { phrase.next }
  end = try after_brackets(text, open)
  if phrase.has_restatement and has_numeral(text, open, end) { return end }

  inner = try read_phrase(text, text.after_any(open + 1, ["i . e . ,", "i . e ."]) else open + 1)
  (ours, theirs) = (try phrase.unit(), try inner.unit())
  if (text.after(inner.next, ".") else inner.next) != end - 1 or ours == theirs { return none }
  if units.can_compare(ours.measure, theirs.measure) {
    return if phrase.is_value() and not inner.is_value() { none } else { end }
  }

  // "At least 50 psi (345 kPa)" is one limit, but "at least 500 cP (25 °C)" has a condition.
  if not phrase.is_value() and inner.is_value() and not is_setting(theirs.measure) {
    end
  } else {
    none
  }
}

// Whether it's a condition, and no amount of anything.
fn is_setting(measure: Measure?) -> Bool { measure is some(:temperature | :duration | :acidity) }
