// Splits a passage into words, numerals and symbols, and reads numbers from them.
import unicode
import ./fraction { Fraction }

pub type Kind = word | numeral | superscript | symbol

// `start` and `end` are byte offsets. A token is glued if there's no space before it. Every kind of
// dash has the text "-", and `lower` is the text in lower case.
pub data Token { kind: Kind, text: Text, lower: Text, start: Size, end: Size, is_glued: Bool }

pub data Tokens { all: List<Token> }

pub fn Tokens.new(text: Str) -> Tokens {
  var all = List<Token>(), at: Size = 0, is_glued = false
  while text[at..].chars.first() is some(first) {
    rest = text[at..]
    if first.is_space() {
      at += first.utf8_size()
      is_glued = false
      continue
    }

    is_point = first == '.' and not is_glued and rest.get(1) is some('0'..='9')
    (kind, size): (Kind, Size) = match first {
      _ if first.is_digit() or is_point => (:numeral, numeral_size(rest))
      _ if is_vulgar_fraction(first) => (:numeral, first.utf8_size())
      '₀'..='₉' => (:numeral, prefix_size(rest, char => char is '₀'..='₉'))
      _ if is_superscript(first) => (:superscript, prefix_size(rest, is_superscript))
      _ if is_word_letter(first) => (:word, prefix_size(rest, is_word_letter))
      else => (:symbol, first.utf8_size())
    }

    plain = plain_spelling(rest[..size])
    all.push(Token {
      kind,
      text: plain,
      lower: plain.lower_ascii(),
      start: at,
      end: at + size,
      is_glued,
    })

    at += size
    is_glued = true
  }

  Tokens { all }
}

fn prefix_size(text: Str, accepts: fn(Char) -> Bool) -> Size {
  unicode.split_prefix_where(text, accepts).0.size
}

fn is_superscript(char: Char) -> Bool { char is '⁰' | '¹' | '²' | '³' | '⁴'..='⁹' | '⁻' }

fn is_vulgar_fraction(char: Char) -> Bool { char is '¼'..='¾' | '⅐'..='⅞' }

// Scanned patents often have the letter º in place of a degree sign.
fn is_word_letter(char: Char) -> Bool { unicode.is_letter(char) and char != 'º' }

fn plain_spelling(text: Str) -> Text {
  if text.is_ascii() { return text }
  if text is "‐" | "‑" | "‒" | "–" | "—" | "―" { return "-" }
  if text is "˜" | "∼" | "〜" { return "~" }
  if text is "⋅" | "∙" { return "·" }
  if text is "º" | "˚" { return "°" }
  unicode.nfkc(text).replace("−", "-")
}

// A numeral runs on over a point or a comma between digits, and over a space before three digits.
fn numeral_size(text: Str) -> Size {
  var end = text.bytes.skip(1, digits), takes_group = is_first_group(text[..end])
  loop {
    next = text.bytes.skip(min(end + 1, text.size), digits)
    is_part = match text.get(end) {
      some('.' | ',') => next > end + 1
      some(' ') => next == end + 4 and takes_group
      else => false
    }

    if not is_part { return end + tail_size(text[end..]) }
    takes_group = takes_group and text[end] == ' '
    end = next
  }
}

// The rest of "1 1/2", "1½", "10'000" or "0·5". Such a numeral isn't read, and so no part of it is.
fn tail_size(text: Str) -> Size {
  rest = text.trim_prefix(" ")
  mark = rest.chars.first() else return 0
  gap = text.size - rest.size
  if is_vulgar_fraction(mark) { return gap + mark.utf8_size() }

  after_mark = rest[mark.utf8_size()..]
  figures = if gap > 0 and mark.is_digit() {
    after_mark.strip_prefix("/") else after_mark.strip_prefix("\u{2044}") else return 0
  } else if gap == 0 and mark is '\'' | '’' | '·' | '⋅' | '∙' {
    after_mark
  } else {
    return 0
  }

  count = figures.bytes.skip(0, digits)
  is_power = mark is '·' | '⋅' | '∙' and figures[..count] == "10"  // As in "2·10⁴".
  if count == 0 or is_power { 0 } else { text.size - figures.size + count }
}

const digits = ascii_set("0123456789")

// Whether these are digits in groups of three, such as 1,250,000.
fn is_grouped(numeral: Str) -> Bool {
  groups = numeral.split(',').list()
  [first, _, ..] = groups else return false
  is_first_group(first) and groups[1..].all(group => group.size == 3 and are_digits(group))
}

fn is_first_group(group: Str) -> Bool {
  1 <= group.size <= 3 and not group.starts_with("0") and are_digits(group)
}

fn are_digits(text: Str) -> Bool { text.bytes.all(byte => byte.is_digit()) }

// Returns none where it would have to guess: "80 100 mg" may be one number or two.
fn numeral_value(numeral: Str) -> Fraction? {
  whole = numeral.cut('.').0
  if numeral.has(' ') {
    return if numeral.contains(" 0") { Fraction.read(numeral.replace(" ", "")) } else { none }
  }

  Fraction.read(numeral.replace(",", if is_grouped(whole) { "" } else { "." }))
}

// The token's text in lower case, or "" beyond either end.
pub fn Tokens.word(self, at: Int) -> Str {
  token = @all.get(at) else return ""
  token.lower
}

pub fn Tokens.is_kind(self, at: Int, kind: Kind) -> Bool { @all.get(at)?.kind == kind }

pub fn Tokens.is_glued(self, at: Int) -> Bool { @all.get(at)?.is_glued == true }

// If the phrase's words begin at `at`, returns the position after them.
pub fn Tokens.after(self, at: Int, phrase: Str) -> Int? {
  claim if result is some(end) { end >= at }

  var next = at
  for word in phrase.words() {
    if @word(next) != word { return none }
    next += 1
  }

  next
}

// The same, for the first of these phrases that's there.
pub fn Tokens.after_any(self, at: Int, phrases: [Str]) -> Int? {
  claim if result is some(end) { end >= at }

  first = @word(at)
  for phrase in phrases {
    if phrase.starts_with(first) and @after(at, phrase) is some(next) { return next }
  }

  none
}

// Reads a number such as "-20", "0,5", "10,000" or "1.5 × 10⁻³", and returns the position after it.
pub fn Tokens.number(self, at: Int) -> (Fraction, Int)? {
  claim if result is some((_, after)) { after > at }

  is_negative = @word(at) == "minus" or (@word(at) == "-" and @is_glued(at + 1))
  is_positive = @word(at) == "+" and @is_glued(at + 1)
  first = if is_negative or is_positive { at + 1 } else { at }

  // A number that's spelled out counts only where it begins a range, as in "zero to 5%".
  if @word(at + 1) == "to" and small_numbers.find(@word(at)) is some(spelled) {
    return (Fraction(spelled), at + 1)
  }

  if not @is_kind(first, :numeral) { return none }

  value = (try numeral_value(@word(first))).times(Fraction(if is_negative { -1 } else { 1 }))
  next = first + 1
  if power_named(@word(next)) is some(power) { return (value.times_ten_to(power), next + 1) }

  exponent_at = match @word(next) {
    _ if @is_multiplier(next) => next + 2
    "e" if @is_glued(next) and @is_glued(next + 1) => next + 1
    _ if @word(next) == "^" or @is_kind(next, :superscript) => {
      if @word(at) != "10" { return none }
      (exponent, end) = try @exponent(next)
      return (Fraction(1).times_ten_to(exponent), end)
    }
    else => return (value, next)
  }

  (exponent, end) = try @exponent(exponent_at)
  (value.times_ten_to(exponent), end)
}

table power_named(word: Str) -> Int? {
  "thousand" => 3
  "million"  => 6
  "billion"  => 9
  else       => none
}

// Whether "million", "× 10⁶" or the like begins at `at`.
pub fn Tokens.is_multiplier(self, at: Int) -> Bool {
  power_named(@word(at)) is not none
    or (@word(at) is "x" | "×" | "*" | "·" and @word(at + 1) == "10")
}

// The 5 of "5 million", if the number from `start` up to `end` has such a multiplier.
pub fn Tokens.multiplicand(self, start: Int, end: Int) -> Fraction? {
  for at in start + 1..end {
    if @is_multiplier(at) { return numeral_value(@word(at - 1)) }
  }

  none
}

const small_numbers: List<Str> = [
  "zero", "one", "two", "three", "four", "five", "six", "seven", "eight", "nine", "ten",
]

// A float's exponent has three digits at most too.
const max_exponent_digits = 3

fn Tokens.exponent(self, at: Int) -> (Int, Int)? {
  if not @is_glued(at) { return none }
  sign_at = @after(at, "^") else at
  digits_at = @after_any(sign_at, ["-", "+"]) else sign_at
  if @word(digits_at).trim_prefix("-").size > max_exponent_digits { return none }
  exponent = try @word(digits_at).to_int()
  (if @word(sign_at) == "-" { -exponent } else { exponent }, digits_at + 1)
}
