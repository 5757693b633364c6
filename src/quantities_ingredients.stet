// Whether two limits are on one ingredient. They're joined into one range unless they `may_differ`,
// and each gets a bar of its own only if one `surely_differs` from the other. In between, they get
// no bar. So mend the first if two ingredients share a bar, and the second if the ends of one range
// are drawn apart. quantities_names reads the names that each goes by.
part of quantities

// Whether each names an ingredient, and it isn't surely the same one. `link` is where the word that
// joins them is.
fn Limit.may_differ(self, text: Tokens, link: Int, later: Limit) -> Bool {
  (ours, theirs) = (@full_name(text, link), later.full_name(text, text.all.size))
  shared = min(ours.details.size, theirs.details.size)
  not ours.words.is_empty()
    and not theirs.is_unnamed()
    and (ours.words != theirs.words
      or ours.details[..shared] != theirs.details[..shared]
      or ours.details.has("(") != theirs.details.has("("))
}

// True for "a solids content of at least 10% and less than 12% of water", whose first limit is at
// `start`. "12% of the gel" only says what it's a share of.
fn follows_other_ingredient(text: Tokens, start: Int, second: Limit) -> Bool {
  theirs = second.full_name(text, text.all.size)
  unit = second.unit else return false
  if not units.is_concentration(unit.measure) or theirs.is_unnamed() { return false }

  var end = start
  while vocabulary.amount_links.has(text.word(end - 1))
      or text.word(end - 1) is "of" | "preferably" {
    end -= 1
  }

  var first = end
  while end - first < max_name_tokens
      and (is_name(text, first - 1)
        or text.is_glued(first - 1)
        or text.word(first - 1) is "(" | "[") {
    first -= 1
  }

  ours = full_name_at(text, first, end).words
  is_linked = has_word(text, end, start, word => vocabulary.amount_links.has(word))
    or (text.word(first - 1) == "of" and vocabulary.amount_links.has(text.word(first - 2)))

  // The words after "12% (dry basis)" or "12% is" may name nothing, and "12% Si:" begins an entry.
  is_plain = not theirs.is_definite
    and not text.word(second.next) is "(" | "is"
    and theirs.details.first() != ":"
  not ours.is_empty()
    and ours != theirs.words
    and ((is_linked and is_plain) or ours[0] == theirs.words[0])
}

// True for "at least 2% salt" and "at most 9% oil". This is for two amounts that their wording may
// link, as "up to" does, so a label alone isn't enough to part them.
fn Limit.surely_differs(self, text: Tokens, other: Limit) -> Bool {
  have_other_words(@keywords(text), other.keywords(text))
}

// Each has a word that the other lacks. One name may be the other with more words, or be missing.
fn have_other_words(ours: [Text], theirs: [Text]) -> Bool {
  not ours.all(word => theirs.has(word)) and not theirs.all(word => ours.has(word))
}

// All that a sentence says of what a number is about, for comparing limits that nothing links. It
// has the keywords `before` and `after` the number, and the words of its full name.
type Ingredient { before: List<Text>, after: List<Text>, full_name: List<Text> }

// The words that lead up to it begin at `start`, and it `is_first` if no number comes before it in
// its sentence.
fn Reading.ingredient(self, text: Tokens, start: Int, is_first: Bool) -> Ingredient {
  Ingredient {
    before: keywords_before(text, start, @start, is_first),
    after: keywords_at(text, @phrase.first.name_start else @phrase.next),
    full_name: @phrase.first.full_name(text, text.all.size).words,
  }
}

fn Ingredient.has_no_subject(self) -> Bool { @before.is_empty() }

// Takes an earlier number's subject, and its name too if this one has none.
fn Ingredient.carry_on_from(edit self, earlier: Ingredient) {
  @before = earlier.before
  if @after.is_empty() { @after = earlier.after }
}

// Keywords can't tell "component (a)" from "component (b)", or "silicon" from "silicon carbide", so
// two full names that begin alike count too.
fn Ingredient.surely_differs(self, other: Ingredient) -> Bool {
  if have_other_words(@before + @after, other.before + other.after) { return true }

  (ours, theirs) = (@full_name, other.full_name)
  if ours.is_empty() or ours.first() != theirs.first() { return false }

  // The last word of "glycerol gives" may be no part of the name, but a chemical's name is.
  added = ours.get(theirs.size) else theirs.get(ours.size) else ""
  have_other_words(ours, theirs)
    or vocabulary.chemical_endings.any(ending => added.ends_with(ending))
}
