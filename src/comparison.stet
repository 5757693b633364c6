// Sets each range of a feature beside the ranges in a passage that measure the same thing.
import ./claimed_ranges { Claimed }
import ./entered
import ./quantities { Quantity }
import ./ranges { Relation }
import ./units
import ./verdicts { Choice }

// One of the passage's ranges, or else one that the examiner has `typed`.
pub data Disclosed { quantity: Quantity, relation: Relation, typed: Text? = none }

pub fn Disclosed.quote(self, passage: Str) -> Text { @typed else @quantity.quote(passage) }

pub fn Disclosed.following(self, passage: Str) -> Text {
  if @typed is none { @quantity.following(passage) } else { "" }
}

// `disclosed` is in the passage's order. The program can't tell which of them is about the
// feature's ingredient, so it keeps them all, and only she can say which is `chosen`.
pub type Comparison {
  pub readonly claimed: Claimed,
  pub readonly disclosed: List<Disclosed>,
  pub readonly chosen: Disclosed?,
}
  claim every found in @disclosed { is_told_truly(found, @claimed.quantity) }
  claim if @chosen is some(found) { is_told_truly(found, @claimed.quantity) }

pub fn Comparison.new(claimed: Claimed, passage: Str, choices: [Choice]) -> Comparison {
  Comparison.among(claimed, passage, quantities.find_all(passage), choices)
}

// Reading a passage is slow, so several claimed ranges can share the ranges that are `in_passage`.
fn Comparison.among(
  claimed: Claimed,
  passage: Str,
  in_passage: [Quantity],
  choices: [Choice],
) -> Comparison {
  Comparison {
    claimed,
    disclosed: comparable(claimed.quantity, in_passage),
    chosen: chosen_range(claimed, passage, choices),
  }
}

// The passage's ranges, and then her choice if she typed it.
pub fn Comparison.bars(self) -> List<Disclosed> {
  claim every found in result { is_told_truly(found, @claimed.quantity) }

  if @chosen is some(found) and found.typed is not none { @disclosed + [found] } else { @disclosed }
}

// They measure the same thing, and the words for the screen and for the chart are both true.
pub spec fn is_told_truly(found: Disclosed, claimed: Quantity) -> Bool {
  units.can_compare(found.quantity.measure, claimed.measure)
    and ranges.is_true_of(found.relation.word, found.quantity.range, claimed.range)
    and ranges.is_true_of(found.relation.label, found.quantity.range, claimed.range)
}

pub fn compare(in_feature: [Claimed], passage: Str, choices: [Choice] = []) -> List<Comparison> {
  // The claimed ranges are the feature's, and the disclosed ones are the passage's.
  claim every each in result {
    in_feature.has(each.claimed)
      and every found in each.disclosed { quantities.find_all(passage).has(found.quantity) }
  }

  claim every each in result { each.chosen == chosen_range(each.claimed, passage, choices) }

  // No range that could be compared is left out, which could hide an overlap behind an "inside".
  claim leaves_none_out(result, in_feature, quantities.find_all(passage))

  if in_feature.is_empty() { return [] }

  in_passage = quantities.find_all(passage)
  in_feature
    .map(claimed => Comparison.among(claimed, passage, in_passage, choices))
    .filter(
      each => not each.disclosed.is_empty()
        or each.chosen is not none
        or not may_be_name(each.claimed)
    )
}

spec fn leaves_none_out(all: [Comparison], in_feature: [Claimed], in_passage: [Quantity]) -> Bool {
  every claimed in in_feature {
    every theirs in in_passage {
      if units.can_compare(theirs.measure, claimed.quantity.measure) {
        any each in all { each.claimed == claimed and lists(each.disclosed, theirs) }
      }
    }
  }
}

spec fn lists(disclosed: [Disclosed], quantity: Quantity) -> Bool {
  any found in disclosed { found.quantity == quantity }
}

// The range that she chose for this claimed one, if she has a choice that counts.
pub fn chosen_range(claimed: Claimed, passage: Str, choices: [Choice]) -> Disclosed? {
  claim if result is some(found) {
    found.relation == ranges.relate(found.quantity.range, claimed.quantity.range)
  }

  claim if result is some(found) {
    is_told_truly(found, claimed.quantity) and any choice in choices {
      choice.claimed == claimed.name and names(choice, passage, found.quantity)
    }
  }

  choice = try choices.first_where(each => each.claimed == claimed.name)
  quantity = if choice.start is some(start) {
    try quantities.find_all(passage)
      .first_where(each => each.start == start and each.quote(passage) == choice.words)
  } else {
    entered.read_range(choice.words) catch _ { return none }
  }

  if not units.can_compare(quantity.measure, claimed.quantity.measure) { return none }
  Disclosed {
    quantity,
    relation: ranges.relate(quantity.range, claimed.quantity.range),
    typed: if choice.start is none { choice.words } else { none },
  }
}

// It's the range that's read at the choice's place in the passage, or the only one in what she
// typed.
pub spec fn names(choice: Choice, passage: Str, quantity: Quantity) -> Bool {
  start = choice.start else return quantities.find_all(choice.words) == [quantity]
  quantities.find_all(passage).has(quantity) and quantity.start == start
}

fn comparable(claimed: Quantity, candidates: [Quantity]) -> List<Disclosed> {
  claim every found in result {
    is_told_truly(found, claimed) and candidates.has(found.quantity)
  }

  claim every theirs in candidates {
    if units.can_compare(theirs.measure, claimed.measure) { lists(result, theirs) }
  }

  candidates
    .filter(quantity => units.can_compare(quantity.measure, claimed.measure))
    .map(quantity => Disclosed { quantity, relation: ranges.relate(quantity.range, claimed.range) })
}

// The "80 surfactant" in "a polysorbate 80 surfactant" reads like "12 carbon atoms".
fn may_be_name(claimed: Claimed) -> Bool {
  range = claimed.quantity.range
  not claimed.is_entered and claimed.quantity.measure is :other(_) and range.low == range.high
}

// What the examiner has to weigh, since the numbers alone don't settle it.
pub fn cautions(claimed: Quantity, disclosed: Quantity) -> List<Text> {
  var found = List<Text>()
  if claimed.is_approximate or disclosed.is_approximate {
    found.push("\"about\" is taken as exact")
  }

  if claimed.measure != disclosed.measure {
    found.push("only one side says by weight, volume or moles")
  }

  if claimed.measure == :bare { found.push("neither has a unit") }
  found
}
