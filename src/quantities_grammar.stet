// The little English grammar that the other parts share: where sentences and clauses end, and which
// words are verbs, names or adverbs.
part of quantities

fn has_word(text: Tokens, start: Int, end: Int, accepts: fn(Str) -> Bool) -> Bool {
  text.all[start..end].any(token => accepts(token.lower))
}

fn has_numeral(text: Tokens, start: Int, end: Int) -> Bool {
  text.all[start..end].any(token => token.kind == :numeral)
}

// --- Sentences and clauses ---

// A semicolon counts too. The point in "90° C. (194° F.)" or "max. 5%" doesn't.
fn ends_sentence(text: Tokens, at: Int) -> Bool {
  if text.word(at) != "." { return text.word(at) == ";" }
  next = text.all.get(at + 1) else return true
  before = text.word(at - 1)
  is_abbreviation = text.is_kind(at - 1, :word) and (before.size <= 3 or before == "approx")
  not next.is_glued and (next.text.get(0) is some('A'..='Z') or not is_abbreviation)
}

fn is_abbreviation_point(text: Tokens, at: Int) -> Bool {
  text.word(at) == "." and text.is_kind(at - 1, :word) and not ends_sentence(text, at)
}

// A comma or a conjunction at which a clause may end.
fn is_break(text: Tokens, at: Int) -> Bool {
  text.word(at) is "," | "and" | "but" | "while" | "whereas" | "where" | "wherein" | "although"
}

// The same, or one of the weaker conjunctions, such as "or" and "until".
fn is_link(text: Tokens, at: Int) -> Bool {
  is_break(text, at) or vocabulary.conjunctions.has(text.word(at))
}

// Whether this word begins a remark, such as "when it's dry" or "from the viewpoint of cost".
fn is_remark(word: Str) -> Bool {
  word is "when" | "if" | "which" | "as" | "based" | "relative" | "from" | "for" | "in" | "on"
    | "to"
}

// --- Verbs ---

fn is_copula(word: Str) -> Bool { vocabulary.copulas.has(word) or word is ":" | "=" }

// Whether it's surely a verb.
fn is_verb(text: Tokens, at: Int) -> Bool { vocabulary.verbs.has(text.word(at)) }

// Whether it may be one. That takes in nouns such as "ranges", and adjectives such as "purified".
fn is_any_verb(text: Tokens, at: Int) -> Bool {
  word = text.word(at)
  is_verb(text, at)
    or is_copula(word)
    or vocabulary.helping_verbs.has(word)
    or vocabulary.measuring_verbs.has(word)
    or (word.ends_with("ed") and not vocabulary.determiners.has(text.word(at - 1)))
}

// --- Names ---

// Any word but one of grammar.
fn is_name(text: Tokens, at: Int) -> Bool {
  text.is_kind(at, :word) and not prose.is_filler(text.word(at))
}

// A name that could tell one ingredient from another.
fn is_subject(text: Tokens, at: Int) -> Bool {
  is_name(text, at)
    and not vocabulary.generic_words.has(text.word(at))
    and not text.word(at).ends_with("ly")
}

// The later parts of "PEG-40" or "water/ethanol".
fn continues_name(text: Tokens, at: Int) -> Bool {
  is_link = text.word(at) is "-" | "/" and text.is_kind(at - 1, :word) and text.is_glued(at + 1)
  is_part = text.is_kind(at, :numeral) and not text.word(at - 1) is "(" | "["
  text.is_glued(at) and (is_link or is_part)
}

fn begins_noun(text: Tokens, at: Int) -> Bool {
  is_name(text, at) or text.word(at) is "a" | "an" | "the"
}

// The same, but not for a word that only carries the sentence on.
fn begins_name(text: Tokens, at: Int) -> Bool {
  begins_noun(text, at) and not vocabulary.trailing_words.has(text.word(at))
}

// --- Adverbs and denials ---

fn is_adverb(word: Str) -> Bool {
  word.ends_with("ly") or word is "or" | "more" | "most" | "even" | "for" | "example" | "e" | "g"
}

// Whether there's nothing from `start` up to `end` but "more preferably", "for example" or the
// like.
fn are_adverbs(text: Tokens, start: Int, end: Int) -> Bool {
  not has_word(text, start, end, word => not is_adverb(word) and not word is "." | ",")
}

// The "t" is that of "isn't".
fn is_denial(text: Tokens, at: Int) -> Bool {
  vocabulary.denials.has(text.word(at)) or (text.word(at) == "t" and text.word(at - 1) is "'" | "’")
}
