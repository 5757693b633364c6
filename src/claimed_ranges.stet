// The ranges that a feature claims: those read in its wording, or else the examiner's own.
import ./claims { Feature }
import ./entered
import ./mentions
import ./quantities { Quantity }

// What a saved choice knows its claimed range by. A feature may have several ranges with the same
// words, and this is the `nth` of `count`. If the count changes, there's no telling which is which.
pub data Name { words: Text, nth: Int = 1, count: Int = 1 }

// `following` are the next few words of the feature, and `is_entered` is true of a `range:` line's.
pub data Claimed { name: Name, following: Text, quantity: Quantity, is_entered: Bool }

pub fn of(feature: Feature) -> List<Claimed> {
  claim if feature.ranges is some(given) {
    result.size == given.size and every at, each in result {
      each.is_entered
        and each.name.words == given[at]
        and quantities.find_all(given[at]) == [each.quantity]
    }
  } else {
    result.size == quantities.find_all(feature.wording).size
      and every at, each in result { each.quantity == quantities.find_all(feature.wording)[at] }
  }

  // One choice can't serve for two ranges.
  claim result.all_distinct(each => each.name)

  given = feature.ranges else return in_wording(feature.wording)
  names = names_of(given)
  List.filled_by(given.size, at => Claimed {
    name: names[at],
    following: "",
    quantity: entered.read_range(given[at]) catch _ { panic("claims.txt would have been refused") },
    is_entered: true,
  })
}

pub fn in_wording(wording: Str) -> List<Claimed> {
  claim every each in result {
    each.name.words == each.quantity.quote(wording) and not each.is_entered
  }

  claim result.all_distinct(each => each.name)

  read = quantities.find_all(wording)
  names = names_of(read.map(quantity => quantity.quote(wording)))
  List.filled_by(read.size, at => Claimed {
    name: names[at],
    following: read[at].following(wording),
    quantity: read[at],
    is_entered: false,
  })
}

fn names_of(all: [Text]) -> List<Name> {
  claim result.size == all.size and every at, name in result { name.words == all[at] }
  claim every later in 0..result.size {
    every at in 0..later { result[at] != result[later] }
  }

  var names = List<Name>()
  for at, words in all {
    invariant every name in names { name.nth <= all[..at].count(each => each == name.words) }

    nth = all[..at].count(each => each == words) + 1
    names.push(Name { words, nth, count: all.count(each => each == words) })
  }

  names
}

// Whether the wording has a digit that may belong to a range which wasn't read.
pub fn may_hide_one(feature: Feature) -> Bool {
  if feature.ranges is not none { return false }

  read = quantities.find_all(feature.wording).map(quantity => (quantity.start, quantity.end))
  entered.has_digit_outside(feature.wording, read + mentions.number_offsets(feature.wording))
}
