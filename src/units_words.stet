// A unit that isn't in the table is known by its words, so this finds all of them, and keeps the
// capitals that matter.
part of units

// The name that two amounts have to share.
fn unit_name(text: Tokens, start: Int, end: Int) -> Text {
  var name = ""
  for at in start..end {
    is_gap = text.word(at) == "." or (text.word(at) == "-" and text.is_kind(at + 1, :word))
    if not is_gap { name.add(name_part(text.all[at])) }
  }

  name
}

// A word loses its capitals and its plural. A symbol keeps them, since MW isn't mW, nor ns N.
fn name_part(token: Token) -> Text {
  if token.lower == "per" { return "/" }
  if token.lower == "percent" { return "%" }
  if token.text is "L" | "mL" | "dL" | "μL" { return token.lower }
  if token.text.char_count() <= 2 or has_inner_capital(token.text) { return token.text }

  // A Cal is a thousand cal.
  keeps_capitals = has_prefix(token.lower) or token.lower == "cal"
  (if keeps_capitals { token.text } else { token.lower }).trim_suffix("s").replace("metre", "meter")
}

fn has_inner_capital(word: Str) -> Bool {
  later = word[word.first_chars(1).size..]
  later != later.lower_ascii() and word != word.upper_ascii()
}

const prefixed_roots =
  prose.word_set("ohm amp eq ev erg osm atm rad rayl mol bar torr bit byte gauss hz sv gy")

// Whether it may begin with milli or pico, which are mega and peta as capitals. No English word has
// a consonant after its first m.
fn has_prefix(lower: Str) -> Bool {
  root = lower.strip_prefix("m") else lower.strip_prefix("p") else return false
  prefixed_roots.has(root)
    or prefixed_roots.has(root.trim_suffix("s"))
    or (lower.starts_with("m") and not root.get(0) is some('a' | 'e' | 'i' | 'o' | 'u'))
}

// These multiply or change whatever unit comes before them, as in "ohm cm" and "kg force".
const later_words = prose.word_set("""
  m cm mm ft lb h hr sec seconds minute minutes hour hours meter meters metre metres centimeter
  centimeters centimetre centimetres millimeter millimeters millimetre millimetres inch inches foot
  feet gram grams kilogram kilograms pound pounds ohm ohms Ω volt volts watt watts amp amps ampere
  amperes rad rads tons ounces gallons candles lamberts moles equivalents force squared cubed shore
  rockwell % percent ppm ppb
  """)

// These are no unit without another word.
const modifiers = prose.word_set("""
  square sq cubic cu fluid fl metric imperial us dry wet atomic international standard milli micro
  nano kilo mega sh shore rockwell hardness
  """)

// A capital after one of these begins an ingredient, as in "5 Torr Ar".
const whole_words = prose.word_set("""
  torr tesla gauss hertz poise mesh denier dtex mole equiv part fold carbon week month year psig
  psia barg kcal sccm
  """)

// These say that an amount is a limit or an end, or begin another.
const stop_words = vocabulary.limit_openings.union(prose.word_set("ph"))

// Skips a later word of the unit that ends at `at`. If that `is_known`, it's whole in itself.
fn after_later_word(text: Tokens, at: Int, is_known: Bool) -> Int? {
  claim if result is some(end) { end >= at }

  // After "%" or a bracket, the next word is the ingredient's.
  if not text.is_kind(at - 1, :word) { return none }
  if after_special_word(text, at) is some(end) { return end }

  next = if is_word_link(text, at) { at + 1 } else { at }
  if changes_any_unit(text, next) { return next + 1 }
  if is_known { return none }

  // Only a scale goes with "degree", so "degree angle" is just degrees.
  if is_degree(text.word(at - 1)) {
    return if is_scale(text, next) { next + 1 } else { none }
  }

  after_missing_part(text, at - 1, next)
}

// True for the hyphen of "ohm-meters" and the point of "sq. cm".
fn is_word_link(text: Tokens, at: Int) -> Bool {
  (text.word(at) == "-" and text.is_glued(at) and text.is_glued(at + 1))
    or (text.word(at) == "." and text.word(at - 1) is "sq" | "cu" | "fl" | "deg")
}

// Whether it's one of `later_words`. Capitals count in a symbol, and the m of "m-xylene" isn't one.
fn changes_any_unit(text: Tokens, at: Int) -> Bool {
  token = text.all.get(at) else return false
  begins_name = text.word(at + 1) == "-" and text.is_kind(at + 2, :word)
  (token.kind == :word or token.text == "%")
    and later_words.has(if token.text.size <= 2 { token.text } else { token.lower })
    and not begins_name
}

// The word at `last` may be just the start of an unknown unit, as "square" and "Shore" are. If so,
// this skips the rest of it, which would begin at `next`.
fn after_missing_part(text: Tokens, last: Int, next: Int) -> Int? {
  claim if result is some(end) { end >= next }

  token = try text.all.get(next)
  is_modifier = modifiers.has(text.word(last))
  if not is_modifier and is_whole(text, last) { return none }

  // A unit from the table, as in "dry wt%". The "min" of "content min. 5%" isn't minutes.
  if find_longest(text, next) is some((_, end)) and not stop_words.has(token.lower) { return end }

  // A scale's label, as in "Shore (B)", "Shore A" or "Shore 00", though "a" is a filler.
  if token.text == "(" { return after_bracketed_letter(text, next) }
  is_label = (token.text is "A" | "00" | "000" or (text.word(last), token.text) is ("shore", "a"))
    and text.after_any(next, ["a minimum of", "a maximum of"]) is none

  // A modifier needs another word. After any other, a word in lower case is usually the ingredient,
  // but the capitals of "Saybolt Furol" and the letter of "Asker c" belong to the unit.
  is_part =
    is_modifier or token.text != token.lower or token.text.size == 1 or token.text == "units"
  if is_label or (is_part and is_plain_word(text, next)) { next + 1 } else { none }
}

// Skips the words that go only with some units, as in "bar gauge" and "inches of water".
fn after_special_word(text: Tokens, at: Int) -> Int? {
  claim if result is some(end) { end >= at }

  match text.word(at - 1) {
    "molar" | "mol" | "mole" | "moles" | "weight" | "mass" | "volume" =>
      text.after_any(at, proportions)
    "v" | "mv" | "kv" | "volt" | "volts" => text.after_any(at, ["ac", "dc", "rms"])
    "psi" | "bar" | "bars" | "mbar" | "pa" | "kpa" | "mpa" | "atm" | "torr" | "db" =>
      after_bracketed_letter(text, at) else text.after_any(at, ["gauge", "absolute", "abs"])
    "mm" | "cm" if text.all[at - 1].text != "mM" => text.after_any(at, ["of mercury", "mercury"])
    "inch" | "inches" | "feet" =>
      text.after_any(text.after(at, "of") else at, ["mercury", "water", "hg", "gauge", "absolute"])
    else => none
  }
}

const proportions: List<Str> = [
  "fraction", "ratio", "excess", "part", "parts", "equivalent", "equiv", "eq",
]

fn after_bracketed_letter(text: Tokens, at: Int) -> Int? {
  is_letter = text.is_kind(at + 1, :word) and text.word(at + 1).size <= 3
  if text.word(at) == "(" and is_letter and text.word(at + 2) == ")" { at + 3 } else { none }
}

// Whether the word at `at` needs no other to be a unit, as a symbol or a plural doesn't.
fn is_whole(text: Tokens, at: Int) -> Bool {
  token = text.all[at]
  word = token.lower
  word.char_count() <= 3
    or has_inner_capital(token.text)
    or has_prefix(word)
    or word.ends_with("mol")
    or (word.ends_with("s") and not word.ends_with("ss"))
    or whole_words.has(word)
    or later_words.has(word)
    or find_unit(token.text) is not none
    or is_degree(text.word(at - 1))
    or text.word(at - 1) is "by" | "in"
}

// Rules out words of grammar, and the C of "C12".
fn is_plain_word(text: Tokens, at: Int) -> Bool {
  word = text.word(at)
  text.is_kind(at, :word)
    and not prose.is_filler(word)
    and not stop_words.has(word)
    and text.word(at + 1) != "than"
    and not (text.is_kind(at + 1, :numeral) and text.is_glued(at + 1))
}

fn is_degree(word: Str) -> Bool { word is "°" | "deg" | "degree" | "degrees" }

const scales = prose.word_set("c f k celsius centigrade fahrenheit kelvin rankine brix baume baumé")

// True for the last word of "degrees Brix", but not of "degree angle".
fn is_scale(text: Tokens, at: Int) -> Bool {
  is_plain_word(text, at) and (scales.has(text.word(at)) or text.all[at].text != text.word(at))
}

// Reads "°Bé" or "° Brix".
pub fn read_scale(text: Tokens, at: Int) -> (Unit, Int)? {
  claim if result is some((_, after)) { after > at }

  if text.word(at) == "°" and is_scale(text, at + 1) { other_unit(text, at, at + 2) } else { none }
}
