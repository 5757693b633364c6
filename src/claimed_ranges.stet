// The ranges that a feature claims: those read in its wording, or else the examiner's own.
import ./claims { Feature }
import ./entered
import ./mentions
import ./quantities { Quantity }

// `following` are the next few words of the feature, and `is_entered` is true of a `range:` line's.
pub data Claimed { words: Text, following: Text, quantity: Quantity, is_entered: Bool }

pub fn of(feature: Feature) -> List<Claimed> {
  claim if feature.ranges is some(given) {
    result.size == given.size and every at, each in result {
      each.is_entered
        and each.words == given[at]
        and quantities.find_all(given[at]) == [each.quantity]
    }
  } else {
    result.size == quantities.find_all(feature.wording).size
      and every at, each in result { each.quantity == quantities.find_all(feature.wording)[at] }
  }

  given = feature.ranges else return in_wording(feature.wording)
  given.map(words => Claimed {
    words,
    following: "",
    quantity: entered.read_range(words) catch _ { panic("claims.txt would have been refused") },
    is_entered: true,
  })
}

pub fn in_wording(wording: Str) -> List<Claimed> {
  claim every each in result {
    each.words == each.quantity.quote(wording) and not each.is_entered
  }

  quantities.find_all(wording).map(quantity => Claimed {
    words: quantity.quote(wording),
    following: quantity.following(wording),
    quantity,
    is_entered: false,
  })
}

// Whether the wording has a digit that may belong to a range which wasn't read.
pub fn may_hide_one(feature: Feature) -> Bool {
  if feature.ranges is not none { return false }

  read = quantities.find_all(feature.wording).map(quantity => (quantity.start, quantity.end))
  entered.has_digit_outside(feature.wording, read + mentions.number_offsets(feature.wording))
}
