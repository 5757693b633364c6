// "Or more" and its like leave an amount open on one side. `suffix_at` finds them all, and is the
// place to add a wording. Three questions are asked of what it finds, and the more harm a wrong yes
// would do, the fewer wordings a question accepts:
// - `makes_limit` has the amount drawn as a limit, so a wrong yes would draw a false bar.
// - `marks_clause` can take the bar from a single value on either side of it, or further off.
// - `may_be_about` takes the bar from just the amount before it, if that wasn't read as the limit.
part of quantities

// `start` is the position of its "or" or "and", and `next` is the one after its comparative. Any
// words between those two soften it, as in "or even more".
type Suffix { start: Int, next: Int, side: Side, is_or: Bool }

fn Suffix.comparative(self, text: Tokens) -> Str { text.word(@next - 1) }

fn Suffix.softener_count(self) -> Int { @next - @start - 2 }

// True for "or more", "or lower" and "or over", but not for "or finer" or "or better", which may
// speak of some other quality than the amount.
fn Suffix.is_plain(self, text: Tokens) -> Bool {
  side_of(@comparative(text)) is not none or @comparative(text) is "over" | "under"
}

fn Suffix.is_preposition(self, text: Tokens) -> Bool {
  @comparative(text) is "above" | "below" | "over" | "under" | "beyond"
}

// How many words may soften it. "Or, if desired, a little bit more" has seven, with its commas.
const max_softener_tokens = 7

// Finds "or more", "and higher", "or even slightly less" and the like.
fn suffix_at(text: Tokens, start: Int) -> Suffix? {
  claim if result is some(found) { found.next > start }

  if not text.word(start) is "or" | "and" { return none }

  is_or = text.word(start) == "or"
  for at in start + 1..=start + 1 + max_softener_tokens {
    word = text.word(at)
    if text.after(at, "up to") is not none { break }
    if comparative_side(word) is some(side) { return Suffix { start, next: at + 1, side, is_or } }

    is_softener = vocabulary.softeners.has(word) or word.ends_with("ly")
    if not (word == "even" or (is_or and is_softener)) { break }
  }

  none
}

// Whether it surely makes a limit of the amount before it.
fn Suffix.makes_limit(self, text: Tokens, amount: Limit) -> Bool {
  // "And more" and "and higher" often go on to something else, as "and above" seldom does.
  is_sure_wording = @is_plain(text) and @softener_count() == 0 and (@is_or or @is_preposition(text))

  // As in "or more than 8%", "or above 8%" and "or more preferably 8%".
  has_own_amount =
    text.word(@next) == "than" or text.is_kind(@next, :numeral) or @may_modify_adverb(text)

  // "25 °C or under argon" isn't a limit, but "8% or over glycerol" is.
  has_own_noun = @comparative(text) is "over" | "under"
    and begins_noun(text, @next)
    and not (@is_or and amount.is_share())
  is_sure_wording and not has_own_amount and not has_own_noun
}

// Whether it marks a limit even if it's too far from its number to have been read with it.
fn Suffix.marks_clause(self, text: Tokens) -> Bool {
  // Far from a number, "and" usually just carries the sentence on.
  if not @is_or { return @comparative(text) == "up" and @softener_count() == 0 }

  is_sure_wording = @is_plain(text)
    and (@softener_count() == 0
      or (@softener_count() == 1 and vocabulary.degree_adverbs.has(text.word(@start + 1))))

  // A noun after "or more" is what's counted, but "or lower alcohols" describes its noun.
  is_sure_wording and match @comparative(text) {
    "less" => true
    "more" => not @may_modify_adverb(text)
    else => not begins_noun(text, @next)
  }
}

// Whether its "more" or "less" may belong to an adverb, as in "or more preferably 8%" or "or more
// gently at 60 °C".
fn Suffix.may_modify_adverb(self, text: Tokens) -> Bool {
  adverb = text.word(@next)
  @comparative(text) is "more" | "less"
    and adverb.ends_with("ly")
    and (vocabulary.preference_adverbs.has(adverb)
      or prose.is_filler(text.word(@next + 1))
      or read_hedged(text, @next + 1, true) is not none)
}

// Makes each amount unclear that a suffix may leave open, unless it was read as open on that side.
fn rule_out_open_ends(text: Tokens, edit readings: List<Reading>) {
  claim only_rules_out(old readings, readings)

  are_open = List.filled_by(readings.size, index => is_left_open(text, readings, index))
  for index in 0..readings.size {
    if are_open[index] { readings[index].phrase.is_clear = false }
  }
}

fn is_left_open(text: Tokens, readings: [Reading], index: Size) -> Bool {
  reading = readings[index]
  phrase = reading.phrase
  is_named = readings.get(index + 1) is some(next) and next.is_in_name(text, phrase.next)
  later = readings.get(if is_named { index + 2 } else { index + 1 })
  end = later?.start else text.all.size
  for at in phrase.next..end {
    if text.word(at) == "and" and is_any_verb(text, at + 1) { break }

    suffix = suffix_at(text, at) else continue
    is_open_already = phrase.is_one_sided() and phrase.first.side == suffix.side
    if not is_open_already and suffix.may_be_about(text, reading, later) {
      return clause_starts(text, phrase.next, end).all(start => start > at)
    }
  }

  false
}

// True for the 80 of "10% polysorbate 80", where the ingredient's name begins at `start`.
fn Reading.is_in_name(self, text: Tokens, start: Int) -> Bool {
  @unit().measure is :bare | :other(_)
    and (is_chain(text, @start) or (start < @start and is_name(text, @start - 1)))
    and every at in start..@start { is_name(text, at) or text.word(at) == "of" }
}

// Whether it may leave this reading open. In doubt it does, since a bar that stops short could be
// taken for a contained one. `later` is the next amount.
fn Suffix.may_be_about(self, text: Tokens, reading: Reading, later: Reading?) -> Bool {
  is_adjacent = @is_adjacent(text, reading)

  // As in "5% glycerol at room temperature or above".
  if not is_adjacent and is_standard(text.word(@start - 1)) { return false }
  if later is some(other) and @runs_into(text, other) {
    return @may_still_be_about(text, reading, other)
  }

  if @states_preference(text) { return not @offers_alternative(text, reading, later) }

  // "And more than that" points back at the amount.
  if text.after_any(@next, ["than that", "than this"]) is not none { return true }
  if @has_other_sense(text) { return false }
  is_adjacent or @may_reach_past_name(text)
}

// Whether no word comes between the reading and its "or" or "and".
fn Suffix.is_adjacent(self, text: Tokens, reading: Reading) -> Bool {
  every at in reading.phrase.next..@start { text.is_kind(at, :symbol) }
}

// Whether "or more" after this word is about the word itself.
fn is_standard(word: Str) -> Bool {
  vocabulary.standards.has(word)
    or vocabulary.ends_in_words.has(word)
    or comparative_side(word) is not none
    or vocabulary.valence_endings.any(ending => word.ends_with(ending))
}

// Whether it seems to be the start of the other amount, as in "or more than 8%" or "or above 20%".
fn Suffix.runs_into(self, text: Tokens, other: Reading) -> Bool {
  other.start < @next or (@is_preposition(text) and other.start == @next)
}

// Whether it may be about the reading after all, though it runs into the other amount.
fn Suffix.may_still_be_about(self, text: Tokens, reading: Reading, other: Reading) -> Bool {
  // "2% or above 2%" is one limit, said twice.
  if other.unit() == reading.unit() {
    return @is_or
      and @is_adjacent(text, reading)
      and other.phrase.first.value.compare(reading.phrase.first.value) == 0
  }

  // The number in "2% or above 316 steel" may be part of a name. After "and", that's likely only of
  // a share, since "10 °C and above 50 psi" reads just the same.
  @is_preposition(text)
    and other.unit().measure is :other(_)
    and (@is_or or (@is_adjacent(text, reading) and reading.unit().measure.is_share()))
}

// True for "or more preferably" and "or less typically".
fn Suffix.states_preference(self, text: Tokens) -> Bool {
  @comparative(text) is "more" | "less" and vocabulary.preference_adverbs.has(text.word(@next))
}

// Whether the thing that's preferred follows. If it doesn't, the "more" may be the amount's.
fn Suffix.offers_alternative(self, text: Tokens, reading: Reading, later: Reading?) -> Bool {
  has_comma = text.word(@start - 1) == "," or text.word(@start + 1) == ","

  // As in "5% glycerol or more preferably sorbitol". In "5% or more commonly used solvents" and "5%
  // or more typically glycerol", the name is that of the amount's own ingredient.
  names_one = (has_comma or not @is_adjacent(text, reading))
    and begins_name(text, @next + 1)
    and not text.word(@next + 1).ends_with("ed")
  names_one or (later is some(other) and @brings_in(text, reading, other, has_comma or not @is_or))
}

// Whether this "or more preferably" leads to `other`, as an alternative to the reading. If it
// `is_set_off` by a comma or "and", any words may come between.
fn Suffix.brings_in(
  self,
  text: Tokens,
  reading: Reading,
  other: Reading,
  is_set_off: Bool,
) -> Bool {
  // "5% or more preferably 8% or more" has probably lost a comma.
  is_echoed = reading.phrase.is_value()
    and other.phrase.first.side == @side
    and read_prefix(text, other.start) is none

  units.may_be_alike(reading.unit().measure, other.unit().measure)
    and (is_set_off or not is_echoed)
    and every at in @next + 1..other.start {
      if is_set_off {
        not ends_sentence(text, at)
      } else {
        vocabulary.amount_leads.has(text.word(at))
      }
    }
}

// True for "or under argon", "and more than half" and "and later filtered".
fn Suffix.has_other_sense(self, text: Tokens) -> Bool {
  (word, following) = (@comparative(text), text.word(@next))
  (word is "over" | "under" and vocabulary.settings.has(following))
    or (not @is_or and (following == "than" or word is "later" | "earlier"))
}

// Whether it may be about an amount whose ingredient comes between, as in "5% glycerol and up".
fn Suffix.may_reach_past_name(self, text: Tokens) -> Bool {
  (word, following) = (@comparative(text), text.word(@next))

  // "Or" may, unless it offers another ingredient, as in "ethanol or lower alcohols".
  if @is_or {
    is_class = vocabulary.chemical_classes.has(following.trim_suffix("s"))
    return not (word is "higher" | "lower" and is_class)
  }

  // "And above the melting point", "and more water" and "clear and softer" are about other things.
  if @is_preposition(text) { return not vocabulary.determiners.has(following) }
  (side_of(word) is not none or word.starts_with("up")) and not begins_name(text, @next)
}
