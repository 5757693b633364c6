// Sets each range of a feature beside the ranges in a passage that measure the same thing.
import ./quantities { Quantity }
import ./ranges { Relation }
import ./units

pub data Disclosed { quantity: Quantity, relation: Relation }

// `disclosed` is in the passage's order. The program can't tell which of them is about the
// feature's ingredient, so it keeps them all.
pub data Comparison { claimed: Quantity, disclosed: List<Disclosed> }

pub fn compare(wording: Str, passage: Str) -> List<Comparison> {
  in_feature = quantities.find_all(wording)
  if in_feature.is_empty() { return [] }

  in_passage = quantities.find_all(passage)
  in_feature
    .map(claimed => Comparison { claimed, disclosed: comparable(claimed, in_passage) })
    .filter(each => not each.disclosed.is_empty() or not may_be_name(each.claimed))
}

fn comparable(claimed: Quantity, candidates: [Quantity]) -> List<Disclosed> {
  candidates
    .filter(quantity => units.can_compare(quantity.measure, claimed.measure))
    .map(quantity => Disclosed { quantity, relation: ranges.relate(quantity.range, claimed.range) })
}

// The "80 surfactant" in "a polysorbate 80 surfactant" reads like "12 carbon atoms".
fn may_be_name(quantity: Quantity) -> Bool {
  quantity.measure is :other(_) and quantity.range.low == quantity.range.high
}

// What the examiner has to weigh, since the numbers alone don't settle it.
pub fn cautions(claimed: Quantity, disclosed: Quantity) -> List<Text> {
  var found = List<Text>()
  if claimed.is_approximate or disclosed.is_approximate {
    found.push("\"about\" is taken as exact")
  }

  if claimed.measure != disclosed.measure {
    found.push("only one side says by weight, volume or moles")
  }

  if claimed.measure == :bare { found.push("neither has a unit") }
  found
}
