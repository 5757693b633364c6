expect Tokens("5–15wt% (C12), 1,250.5 µm.").all.map(token => token.text).join("|")
  == "5|-|15|wt|%|(|C|12|)|,|1,250.5|μm|."

fn reads_as(text: Str, decimal: Str) -> Bool {
  tokens = Tokens(text)
  (value, next) = tokens.number(0) else return false
  next == tokens.all.size and Fraction.read(decimal)?.compare(value) == 0
}

test "numbers are read as chemists write them" {
  cases = [
    (".5", "0.5"),
    ("0,5", "0.5"),
    ("0,125", "0.125"),
    ("12,500", "12500"),
    ("1,250,000.5", "1250000.5"),
    ("10 000", "10000"),
    ("−20", "-20"),
    ("minus 20", "-20"),
    ("1.5 × 10⁻³", "0.0015"),
    ("2x10^4", "20000"),
    ("2 x 10-4", "0.0002"),
    ("5E-2", "0.05"),
    ("10⁶", "1000000"),
  ]
  for (text, decimal) in cases { expect reads_as(text, decimal) }
}

test "a number that could be misread isn't read" {
  text = each("80 100", "1.2.3", "1,2,3", "1.000,5", "2 x 10", "2 x 10 5", "5²", "1e99999", "- 5")
  expect Tokens(text).number(0) is none
}

test "tokens hold all of any text but its spaces" (text: Text) {
  joined = Tokens(text).all.map(token => Text(text[token.start..token.end])).join("")
  expect unicode.words(joined).join("") == unicode.words(text).join("")
}
