// Reads the second end of a range, and tells two ends from two amounts.
part of quantities

// Reads the rest of "5 to 10%" or "between 5% of the gel and 10%". Taking those for two single
// values would be the worst mistake, since one could be inside a range that the whole only
// overlaps.
fn read_joined(text: Tokens, start: Int, first: Limit, takes_unit: Bool) -> Phrase? {
  claim if result is some(phrase) { not phrase.is_value() }
  claim if text.word(start) != "between"
      and takes_unit == not first.is_ph()
      and has_second_end(text, first) {
    result is not none
  }

  is_between = text.word(start) == "between"
  is_opened = is_between or text.word(start - 1) == "from"
  joiners: List<Str> = if is_between {
    vocabulary.range_words + ["and"]
  } else {
    vocabulary.range_words
  }

  for index, aside in asides(text, first.next, is_opened) {
    invariant index == 0
      or is_between
      or takes_unit == first.is_ph()
      or not has_second_end(text, first)

    join = aside.next
    next = text.after_any(join, joiners) else continue
    if join > first.next and continues_name(text, join) { continue }

    ends_chain = text.word(join - 2) == "c" and text.is_glued(next)  // As in "C10-14 alkyl".
    if read_limit(text, next, takes_unit and not ends_chain) is some(second) {
      return join_ends(text, start, is_opened, first, aside, second)
    }

    if join == first.next and text.is_kind(next, :numeral) {
      return Phrase.unclear(first, first.next)
    }
  }

  none
}

// What two numbers are, that have "to" or the like between them.
type Pairing = ends | two_amounts | doubtful

// Returns none if they're two amounts, and not the ends of a range. The range `is_opened` if "from"
// or "between" comes before it, and the aside ends where the "to" is.
fn join_ends(
  text: Tokens,
  start: Int,
  is_opened: Bool,
  first: Limit,
  aside: Aside,
  second: Limit,
) -> Phrase? {
  proved require first.next <= second.next

  // "Add 5 g to 100 mL".
  if not first.may_go_with(second) { return none }

  // "Bring solution 2 to pH 7".
  if second.is_ph() and first.unit is none and not is_opened and is_name(text, start - 1) {
    return none
  }

  has_aside = aside.next > first.next
  match if has_aside {
    pairing_across(text, is_opened, first, aside, second)
  } else {
    Pairing.ends
  } {
    :two_amounts => none
    :doubtful => Phrase.unclear(first, second.next)
    :ends => Phrase {
      first,
      second,
      next: second.next,
      is_clear: are_clear_ends(text, first, aside.next, second),
      has_restatement: aside.has_restatement,
    }
  }
}

// Once anything comes between the first number and its "to", it takes more to make them one range.
fn pairing_across(
  text: Tokens,
  is_opened: Bool,
  first: Limit,
  aside: Aside,
  second: Limit,
) -> Pairing {
  joiner = text.word(aside.next)

  // A unit is shared only across brackets or a remark, as in "from 8, based on the gel, to 20%".
  may_share_unit = is_opened and aside.words == 0
  if (first.unit is none or second.unit is none) and not may_share_unit { return :two_amounts }

  // "Up to" can begin a limit of its own, as in "from 2% salt with up to 9% oil".
  if joiner == "up" and first.surely_differs(text, second) { return :two_amounts }

  // "From" and "between" promise a second end.
  if is_opened { return :ends }

  // After a comma, a dash or "up to" begins the next item of a list.
  if aside.has_comma and joiner != "to" { return :two_amounts }
  if aside.words > 0 {
    return if may_be_one_range(text, first, aside.next, second) { :doubtful } else { :two_amounts }
  }

  // "Add 5 g (dry) to 100 g" is a recipe's step, but "5 g (0.2 oz) to 100 g" reads as a range.
  is_added = first.unit?.measure is some(:mass | :volume) and not aside.has_restatement
  if is_added { :two_amounts } else { :ends }
}

// "5 g of salt to 100 g of water" is two amounts, but "5% salt to 10%" could be either.
fn may_be_one_range(text: Tokens, first: Limit, joiner: Int, second: Limit) -> Bool {
  is_one_thing = not first.keywords(text).is_empty()
    and not first.surely_differs(text, second)
    and text.word(joiner - 1) != "relative"  // As in "5 g relative to 100 g".
  first.side == :exact and (is_one_thing or (first.is_share() and second.is_share()))
}

// Whether a range with these ends can be drawn. `joiner` is where the "to" is.
fn are_clear_ends(text: Tokens, first: Limit, joiner: Int, second: Limit) -> Bool {
  // "From 5 to more than 50%" has no end on one side.
  faces_outward = first.side == :upper or second.side == :lower

  // As in "from 0% (exclusive) to 5%".
  leaves_end_out =
    has_word(text, first.next, joiner, word => word == "not" or word.starts_with("exclu"))

  // The words after a temperature, a time or a pH name no ingredient, so they needn't match.
  not faces_outward
    and not leaves_end_out
    and first.goes_with(second)
    and not reads_two_ways(text, first, joiner, second)
    and (is_setting(first.unit?.measure) or not first.may_differ(text, joiner, second))
}

// Whether an end may mean something else than it would alone. `joiner` is where the "to" is.
fn reads_two_ways(text: Tokens, first: Limit, joiner: Int, second: Limit) -> Bool {
  // "10-3 M" is more likely a power of ten that lost its superscript than a falling range, and
  // "5 °C--80 °C" a long dash.
  is_odd_fall = text.word(joiner) == "-"
    and (first.unit is none or text.word(joiner + 1) == "-")
    and first.value.compare(second.value) > 0

  // The 2 in "1 hour to 2 or 3 weeks" isn't in hours.
  awaits_unit = first.unit is not none
    and second.unit is none
    and text.after_any(second.next, vocabulary.separators) is some(next)
    and read_limit(text, next, true) is some(item)
    and not first.goes_with(item)
    and first.may_go_with(item)

  // The 1 in "1 to 5 million" may be a million, but not the 1,000 in "1,000 to 5 million".
  shares_multiplier = first.unit is none
    and first.multiplicand is none
    and second.multiplicand is some(written)
    and not (written.compare(first.value) < 0 and first.value.compare(second.value) < 0)

  // The ends of "1:2-10" and "10 to 50:100" share a term. In "2 to 5:1" that changes nothing.
  shares_term = first.is_ratio() != second.is_ratio()
    and (first.is_ratio() or text.word(second.next - 1) != "1")

  is_odd_fall or awaits_unit or shares_multiplier or shares_term
}

// Reads the rest of "at least 5% but less than 10%".
fn read_two_sided(text: Tokens, start: Int, first: Limit) -> Phrase? {
  claim if result is some(phrase) { not phrase.is_value() }

  if first.side == :exact { return none }

  for aside in asides(text, first.next, true) {
    is_adjacent = aside.next <= (text.after(first.next, ",") else first.next)
    next = text.after_any(aside.next, ["and", "but"]) else aside.next
    if next == aside.next and not is_adjacent { continue }

    other = if first.is_ph() {
      read_limit_without_noun(text, next)
    } else {
      read_limit(text, next, true)
    }

    second = other else continue
    if second.side != first.side.opposite
        or first.may_differ(text, aside.next, second)
        or follows_other_ingredient(text, start, second) {
      return none
    }

    (low, high) = if first.side == :lower { (first, second) } else { (second, first) }
    both = Phrase {
      first: low,
      second: high,
      next: second.next,
      has_restatement: aside.has_restatement,
    }

    // "Below 5 °C and above 40 °C" is two ranges.
    is_range = both.range(both.unit() else Unit { measure: :bare }) is not none
    return if first.goes_with(second) and is_range { both } else { none }
  }

  none
}
