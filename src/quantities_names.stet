// Reads the name of what an amount is of. There are two readings, since quantities_ingredients asks
// two opposite questions, and each has to err toward drawing no bar:
// - Keywords leave out whatever could vary between two mentions of one thing, such as order,
//   capitals, articles and "content". Two that still differ are surely of different things.
// - A full name keeps whatever could tell two things apart, such as labels and "in the core". Two
//   that are still the same are surely of one thing.
part of quantities

// The keywords from `start` on, such as "sodium chloride" or the "a" of "(A)".
fn keywords_at(text: Tokens, start: Int) -> List<Text> {
  var found = List<Text>()
  for at in start..text.all.size {
    word = text.word(at)
    if is_name(text, at) or continues_name(text, at) or text.all[at].text == "A" {
      if not vocabulary.generic_words.has(word) { found.push(word) }
    } else if not word is "of" | "the" | "said" | "a" | "an" | "(" | ")" {
      break
    }
  }

  found
}

fn Limit.keywords(self, text: Tokens) -> List<Text> { keywords_at(text, @name_start else @next) }

// The keywords that come before a number, without those of remarks such as "from the viewpoint of
// cost". Unless the number `is_first` in its sentence, the first words belong to the number before
// it.
fn keywords_before(text: Tokens, start: Int, end: Int, is_first: Bool) -> List<Text> {
  var words = List<Text>(), counts = is_first
  for at in start..end {
    word = text.word(at)
    if is_break(text, at) or word is "with" | ";" {
      counts = not is_remark(text.word(at + 1)) and text.after(at + 1, "e . g") is none
    } else if counts and is_subject(text, at) and marker_at(text, at) is none {
      is_grammar =
        vocabulary.helping_verbs.has(word) or word.ends_with("ed") or side_of(word) is not none
      if not is_grammar and word != "upper" { words.push(word) }
    }
  }

  words
}

// `words` include any label, and `details` are what its clause goes on to say, such as "in the
// core".
type FullName { words: List<Text>, details: List<Text>, is_definite: Bool }

const max_name_tokens = 24  // How much of a full name is read, with its details.

// Reads the name that's given from `start` on, and before `stop`.
fn full_name_at(text: Tokens, start: Int, stop: Int) -> FullName {
  var at = start, is_definite = false
  while at < stop and after_opening(text, at) is some(next) {
    is_definite = is_definite or text.word(at) is "the" | "said" | "total"
    at = next
  }

  end = min(stop, at + max_name_tokens)
  var words = List<Text>(), details = List<Text>()
  while at < end and after_name_part(text, at, words.is_empty()) is some(next) {
    if not is_bracketed_remark(text, at) {
      words.extend(text.all[at..next].filter_map(token => name_word(token)))
    }

    at = next
  }

  while at < end and not ends_details(text, at) {
    details.push(text.word(at))
    at += 1
  }

  FullName { words, details, is_definite }
}

// Skips what may come between an amount and its name, as in "5%, based on the gel, of the salt".
fn after_opening(text: Tokens, at: Int) -> Int? {
  if text.all[at].text is "a" | "an" { return at + 1 }
  if text.word(at) == "," and after_remark(text, at) is some(next) and text.word(next) == "of" {
    return next
  }

  text.after_any(at, vocabulary.name_openings) else after_bracketed_amount(text, at)
}

// Skips "(140 °F)" or "(10 nm)", but not "(1)".
fn after_bracketed_amount(text: Tokens, start: Int) -> Int? {
  end = try after_brackets(text, start)
  if any at in start..end { has_unit(text, at) } { end } else { none }
}

// Whether brackets with no amount in them begin here.
fn is_label(text: Tokens, at: Int) -> Bool {
  after_brackets(text, at) is not none and after_bracketed_amount(text, at) is none
}

fn has_unit(text: Tokens, at: Int) -> Bool {
  text.is_kind(at, :numeral) and read_amount(text, at, true)?.unit is not none
}

// True for "(on a dry basis)" and "(inclusive)".
fn is_bracketed_remark(text: Tokens, at: Int) -> Bool {
  opening = text.word(at + 1)
  text.word(at) is "(" | "["
    and ((is_remark(opening) and not is_element(text, at + 1))
      or vocabulary.trailing_words.has(opening))
}

// These symbols are spelled like words of grammar.
fn is_element(text: Tokens, at: Int) -> Bool { text.all.get(at)?.text is some("In" | "As" | "Be") }

fn after_name_part(text: Tokens, at: Int, is_first: Bool) -> Int? {
  if after_brackets(text, at) is some(end) {
    return if is_label(text, at) { end } else { none }
  }

  (word, next) = (text.word(at), text.word(at + 1))
  is_part = match word {
    "," | "." | ";" | ":" | ")" | "]" => false
    _ if text.is_glued(at) and not is_first => true
    _ if text.is_kind(at, :numeral) => units.read_unit(text, at + 1) is none
    "a" | "+" | "further" | "having" | "containing" | "comprising" => true
    "based" => not next is "on" | "upon"
    "of" => not next is "the" | "said" | "total"
    "and" | "or" => not is_first and lists_another(text, at)
    else => is_element(text, at)
      or (begins_name(text, at)
        and is_name(text, at)
        and not vocabulary.preference_adverbs.has(word))
  }

  if is_part { at + 1 } else { none }
}

// True for the "and" of "starch and sugar" or "(a) and (b)".
fn lists_another(text: Tokens, link: Int) -> Bool {
  (is_name(text, link + 1) or text.word(link + 1) == "(")
    and suffix_at(text, link) is none
    and read_prefix(text, link + 1) is none
}

// Capitals count in a label or a symbol, so (a) isn't (A), nor Co CO.
fn name_word(token: Token) -> Text? {
  word = token.lower
  if word is "(" | ")" | "[" | "]" | "of" | "weight" | "mass" | "content" { return none }
  if word.size <= 2 { token.text } else { word }
}

fn ends_details(text: Tokens, at: Int) -> Bool {
  is_break(text, at)
    or ends_sentence(text, at)
    or is_verb(text, at)
    or suffix_at(text, at) is not none
    or text.word(at) is "based" | "relative"
}

fn Limit.full_name(self, text: Tokens, stop: Int) -> FullName {
  if @name_start is some(start) {
    inner = full_name_at(text, start, stop)
    if not inner.words.is_empty() { return inner }
  }

  full_name_at(text, @next, stop)
}

// "12% of the composition" names no ingredient.
fn FullName.is_unnamed(self) -> Bool {
  @words.is_empty() or (@is_definite and @words.all(word => vocabulary.generic_words.has(word)))
}
