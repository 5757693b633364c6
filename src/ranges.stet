// Ranges of numbers, and how a range that a document discloses lies against one that's claimed.
part ranges_meaning

import ./fraction { Fraction, Point, is_below }

pub data End { value: Fraction, is_included: Bool = true }

// A missing end means that there's no limit on that side. A single value has two equal ends.
pub type Range { pub readonly low: End?, pub readonly high: End? }
  // A range is never empty.
  claim ends_meet(@low, @high)

// The three groups of relations that a grade, a color and a search's bonus each go by.
pub type Fit = contained | overlapping | outside

pub table Relation | fit: Fit     | word: Str  | label: Str {
  same             | :contained   | "same"     | "is the same as"
  inside           | :contained   | "inside"   | "is contained in"
  surrounds        | :overlapping | "broader"  | "is broader than"
  overlaps         | :overlapping | "overlaps" | "overlaps, but isn't contained in,"
  touches          | :overlapping | "touches"  | "shares only an end point with"
  apart            | :outside     | "outside"  | "is outside"
}

// Returns none if no number lies between the ends.
pub fn Range.of(take low: End?, take high: End?) -> Range? {
  if meet(low, high) { Range { low, high } } else { none }
}

pub fn relate(disclosed: Range, claimed: Range) -> Relation {
  claim (result is :same | :inside) == is_subset(disclosed, claimed)
  claim (result is :same | :surrounds) == is_subset(claimed, disclosed)
  claim (result is :apart) == not share_a_value(disclosed, claimed)
  claim if result is :touches { share_one_value_at_most(disclosed, claimed) }
  claim is_true_of(result.word, disclosed, claimed) and is_true_of(result.label, disclosed, claimed)

  // Neither range is empty, so one that's within the other isn't apart from it.
  proof find_shared_point(disclosed, disclosed)
  proof find_shared_point(claimed, claimed)
  match (disclosed.is_within(claimed), claimed.is_within(disclosed)) {
    (true, true) => :same
    (true, false) => :inside
    (false, true) => :surrounds
    _ if not disclosed.intersects(claimed) => :apart
    _ if is_same_value(disclosed.low, claimed.high) => :touches
    _ if is_same_value(disclosed.high, claimed.low) => :touches
    else => :overlaps
  }
}

fn Range.is_within(self, outer: Range) -> Bool {
  claim result == is_subset(self, outer)

  proof find_point_outside(self, outer)
  starts_by(outer.low, @low) and ends_by(@high, outer.high)
}

fn Range.intersects(self, other: Range) -> Bool {
  claim result == share_a_value(self, other)

  proof find_shared_point(self, other)
  meet(@low, other.high) and meet(other.low, @high)
}

// Whether some number is within both a low end and a high end.
fn meet(low: End?, high: End?) -> Bool {
  claim result == ends_meet(low, high)

  (some(from), some(to)) = (low, high) else return true
  order = from.value.compare(to.value)
  order < 0 or (order == 0 and from.is_included and to.is_included)
}

// Whether the low end `first` lets in all that the low end `second` does.
fn starts_by(first: End?, second: End?) -> Bool {
  claim result == is_looser_low(first, second)

  a = first else return true
  b = second else return false
  order = a.value.compare(b.value)
  order < 0 or (order == 0 and (a.is_included or not b.is_included))
}

// Whether the high end `second` lets in all that the high end `first` does.
fn ends_by(first: End?, second: End?) -> Bool {
  claim result == is_tighter_high(first, second)

  b = second else return true
  a = first else return false
  order = a.value.compare(b.value)
  order < 0 or (order == 0 and (b.is_included or not a.is_included))
}

fn is_same_value(first: End?, second: End?) -> Bool {
  first is some(a) and second is some(b) and a.value.compare(b.value) == 0
}
