// Two limits that each name an ingredient make one range only if the names are the same. If they
// may or may not be, the limits are neither joined nor drawn apart.
part of quantities

// `name` includes any label, and `details` are what its clause goes on to say, such as "in the
// core".
type Ingredient { name: List<Text>, details: List<Text>, is_definite: Bool }

const max_ingredient_tokens = 24

const name_openings: List<Str> = [
  "of", "the", "said", "total", "each", "is", "being", "at least one", "one or more", "two or more",
  "by dry weight", "by weight",
]

// Reads the ingredient that's named from `start` on, and before `stop`.
fn ingredient_at(text: Tokens, start: Int, stop: Int) -> Ingredient {
  var at = start, is_definite = false
  while at < stop and after_opening(text, at) is some(next) {
    is_definite = is_definite or text.word(at) is "the" | "said" | "total"
    at = next
  }

  end = min(stop, at + max_ingredient_tokens)
  var name = List<Text>(), details = List<Text>()
  while at < end and after_name_part(text, at, name.is_empty()) is some(next) {
    if not is_bracketed_remark(text, at) {
      name.extend(text.all[at..next].filter_map(token => name_word(token)))
    }

    at = next
  }

  while at < end and not ends_details(text, at) {
    details.push(text.word(at))
    at += 1
  }

  Ingredient { name, details, is_definite }
}

// Skips what may come between an amount and its name, as in "5%, based on the gel, of the salt".
fn after_opening(text: Tokens, at: Int) -> Int? {
  if text.all[at].text is "a" | "an" { return at + 1 }
  if text.word(at) == "," and after_remark(text, at) is some(next) and text.word(next) == "of" {
    return next
  }

  text.after_any(at, name_openings) else after_bracketed_amount(text, at)
}

// Skips "(140 °F)" or "(10 nm)", but not "(1)".
fn after_bracketed_amount(text: Tokens, start: Int) -> Int? {
  end = try after_brackets(text, start)
  if any at in start..end { has_unit(text, at) } { end } else { none }
}

// Whether brackets with no amount in them begin here.
fn is_label(text: Tokens, at: Int) -> Bool {
  after_brackets(text, at) is not none and after_bracketed_amount(text, at) is none
}

fn has_unit(text: Tokens, at: Int) -> Bool {
  text.is_kind(at, :numeral) and read_amount(text, at, true)?.unit is not none
}

// True for "(on a dry basis)" and "(inclusive)".
fn is_bracketed_remark(text: Tokens, at: Int) -> Bool {
  opening = text.word(at + 1)
  text.word(at) is "(" | "["
    and ((is_remark(opening) and not is_element(text, at + 1)) or trailing_words.has(opening))
}

// These symbols are spelled like words of grammar.
fn is_element(text: Tokens, at: Int) -> Bool { text.all.get(at)?.text is some("In" | "As" | "Be") }

fn after_name_part(text: Tokens, at: Int, is_first: Bool) -> Int? {
  if after_brackets(text, at) is some(end) {
    return if is_label(text, at) { end } else { none }
  }

  (word, next) = (text.word(at), text.word(at + 1))
  is_part = match word {
    "," | "." | ";" | ":" | ")" | "]" => false
    _ if text.is_glued(at) and not is_first => true
    _ if text.is_kind(at, :numeral) => units.read_unit(text, at + 1) is none
    "a" | "+" | "further" | "having" | "containing" | "comprising" => true
    "based" => not next is "on" | "upon"
    "of" => not next is "the" | "said" | "total"
    "and" | "or" => not is_first and lists_another(text, at)
    else => is_element(text, at)
      or (begins_name(text, at) and is_name(text, at) and not preference_adverbs.has(word))
  }

  if is_part { at + 1 } else { none }
}

// True for the "and" of "starch and sugar" or "(a) and (b)".
fn lists_another(text: Tokens, link: Int) -> Bool {
  (is_name(text, link + 1) or text.word(link + 1) == "(")
    and suffix_at(text, link) is none
    and read_prefix(text, link + 1) is none
}

// Capitals count in a label or a symbol, so (a) isn't (A), nor Co CO.
fn name_word(token: Token) -> Text? {
  word = token.lower
  if word is "(" | ")" | "[" | "]" | "of" | "weight" | "mass" | "content" { return none }
  if word.size <= 2 { token.text } else { word }
}

fn ends_details(text: Tokens, at: Int) -> Bool {
  is_break(text, at)
    or ends_sentence(text, at)
    or is_verb(text, at)
    or suffix_at(text, at) is not none
    or text.word(at) is "based" | "relative"
}

fn Limit.ingredient(self, text: Tokens, stop: Int) -> Ingredient {
  if @name_start is some(start) {
    inner = ingredient_at(text, start, stop)
    if not inner.name.is_empty() { return inner }
  }

  ingredient_at(text, @next, stop)
}

// Whether each names an ingredient, and it isn't surely the same one. `link` is where the word that
// joins them is.
fn may_be_on_two_things(text: Tokens, first: Limit, link: Int, second: Limit) -> Bool {
  (ours, theirs) = (first.ingredient(text, link), second.ingredient(text, text.all.size))
  shared = min(ours.details.size, theirs.details.size)
  not ours.name.is_empty()
    and not theirs.is_unnamed()
    and (ours.name != theirs.name
      or ours.details[..shared] != theirs.details[..shared]
      or ours.details.has("(") != theirs.details.has("("))
}

// "12% of the composition" names no ingredient.
fn Ingredient.is_unnamed(self) -> Bool {
  @name.is_empty() or (@is_definite and @name.all(word => generic_words.has(word)))
}

// What leads from a name to its amount, as in "silicon in an amount of".
const amount_links = prose.word_set(
  ": is are was were be must should present used at in an amount content concentration level"
)

// True for "a solids content of at least 10% and less than 12% of water", whose first limit is at
// `start`. "12% of the gel" only says what it's a share of.
fn follows_other_ingredient(text: Tokens, start: Int, second: Limit) -> Bool {
  theirs = second.ingredient(text, text.all.size)
  unit = second.unit else return false
  if not units.is_concentration(unit.measure) or theirs.is_unnamed() { return false }

  var end = start
  while amount_links.has(text.word(end - 1)) or text.word(end - 1) is "of" | "preferably" {
    end -= 1
  }

  var first = end
  while end - first < max_ingredient_tokens
      and (is_name(text, first - 1)
        or text.is_glued(first - 1)
        or text.word(first - 1) is "(" | "[") {
    first -= 1
  }

  ours = ingredient_at(text, first, end).name
  is_linked = has_word(text, end, start, word => amount_links.has(word))
    or (text.word(first - 1) == "of" and amount_links.has(text.word(first - 2)))

  // The words after "12% (dry basis)" or "12% is" may name nothing, and "12% Si:" begins an entry.
  is_plain = not theirs.is_definite
    and not text.word(second.next) is "(" | "is"
    and theirs.details.first() != ":"
  not ours.is_empty()
    and ours != theirs.name
    and ((is_linked and is_plain) or ours[0] == theirs.name[0])
}

const chemical_endings: List<Str> = [
  "ide", "ate", "ite", "ol", "ane", "ene", "acid", "oil", "ester", "ether",
]

// True for "component (a)" and "component (b)", or "silicon" and "silicon carbide". The last word
// of "glycerol gives" may be no part of the name.
fn are_variants(ours: [Text], theirs: [Text]) -> Bool {
  if ours.is_empty() or ours.first() != theirs.first() { return false }

  added = ours.get(theirs.size) else theirs.get(ours.size) else ""
  differ(ours, theirs) or chemical_endings.any(ending => added.ends_with(ending))
}
