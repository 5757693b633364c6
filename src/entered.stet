// Reads a range that the examiner has written herself, at a question or in a `range:` line.
import unicode
import ./quantities { Quantity }

pub table Flaw | message: Str {
  no_range     | "No range can be read in that. Give its unit, or write it like \"pH 6\" or \"x = 12\"."
  many_ranges  | "That reads as more than one range."
  stray_digit  | "That has a digit that isn't part of its range."
}

pub fn read_range(text: Str) -> Quantity {
  claim if succeeds { quantities.find_all(text) == [result] }

  found = quantities.find_all(text)
  if found.size > 1 { fail Flaw.many_ranges }
  only = found.first() else fail Flaw.no_range
  if has_digit_outside(text, [(only.start, only.end)]) { fail Flaw.stray_digit }
  only
}

// Each span is a pair of byte offsets. ½, ² and ₂ count as digits.
pub fn has_digit_outside(text: Str, spans: [(Size, Size)]) -> Bool {
  unicode.char_indices(text).any(((at, char)) => {
    unicode.category(char) is :decimal_number | :letter_number | :other_number
      and not spans.any(((start, end)) => start <= at < end)
  })
}
