// What a range means, and the lemmas that tie comparing ends to comparing sets of numbers.
part of ranges

pub spec fn Range.has(self, x: Point) -> Bool {
  x.d > 0 and is_from(@low, x) and is_up_to(@high, x)
}

spec fn is_from(low: End?, x: Point) -> Bool {
  end = low else return true
  if end.is_included { not is_below(x, end.value.point()) } else { is_below(end.value.point(), x) }
}

spec fn is_up_to(high: End?, x: Point) -> Bool {
  end = high else return true
  if end.is_included { not is_below(end.value.point(), x) } else { is_below(x, end.value.point()) }
}

pub spec fn is_subset(inner: Range, outer: Range) -> Bool {
  every x: Point {
    if inner.has(x) { outer.has(x) }
  }
}

pub spec fn share_a_value(a: Range, b: Range) -> Bool {
  any x: Point { a.has(x) and b.has(x) }
}

spec fn share_one_value_at_most(a: Range, b: Range) -> Bool {
  every x: Point {
    every y: Point {
      if a.has(x) and b.has(x) and a.has(y) and b.has(y) { not is_below(x, y) }
    }
  }
}

// What each wording tells the examiner. They're spelled out again here, so that a slip in the table
// of relations can't go unnoticed.
pub spec fn is_true_of(words: [u8], disclosed: Range, claimed: Range) -> Bool {
  (is_within, is_around) = (is_subset(disclosed, claimed), is_subset(claimed, disclosed))
  meet_in_part = share_a_value(disclosed, claimed) and not is_within and not is_around
  if words == "same" or words == "is the same as" { return is_within and is_around }
  if words == "inside" or words == "is contained in" { return is_within and not is_around }
  if words == "broader" or words == "is broader than" { return is_around and not is_within }
  if words == "overlaps" or words == "overlaps, but isn't contained in," { return meet_in_part }
  if words == "touches" or words == "shares only an end point with" {
    return meet_in_part and share_one_value_at_most(disclosed, claimed)
  }

  (words == "outside" or words == "is outside") and not share_a_value(disclosed, claimed)
}

spec fn comes_before(a: End, b: End, wins_tie: Bool) -> Bool {
  is_below(a.value.point(), b.value.point())
    or (wins_tie and not is_below(b.value.point(), a.value.point()))
}

spec fn ends_meet(low: End?, high: End?) -> Bool {
  (some(a), some(b)) = (low, high) else return true
  comes_before(a, b, a.is_included and b.is_included)
}

spec fn is_looser_low(first: End?, second: End?) -> Bool {
  a = first else return true
  second is some(b) and comes_before(a, b, a.is_included or not b.is_included)
}

spec fn is_tighter_high(first: End?, second: End?) -> Bool {
  b = second else return true
  first is some(a) and comes_before(a, b, b.is_included or not a.is_included)
}

// A number within both ends, if there is one.
spec fn point_between(low: End?, high: End?) -> Point {
  claim result.d > 0
  claim if ends_meet(low, high) { is_from(low, result) and is_up_to(high, result) }

  match (low.map(end => end.value.point()), high.map(end => end.value.point())) {
    (some(a), some(b)) => Point { n: a.n + b.n, d: a.d + b.d }
    (some(a), none) => Point { n: a.n + 1, d: a.d }
    (none, some(b)) => Point { n: b.n - 1, d: b.d }
    (none, none) => Point { n: 0, d: 1 }
  }
}

// The end that lets in just what this one keeps out, if it's used on the other side.
spec fn flipped(end: End) -> End { End { value: end.value, is_included: not end.is_included } }

// If the ends say that `inner` sticks out of `outer`, then some number shows it.
proof fn find_point_outside(inner: Range, outer: Range) {
  claim if not is_looser_low(outer.low, inner.low) { not is_subset(inner, outer) }
  claim if not is_tighter_high(inner.high, outer.high) { not is_subset(inner, outer) }

  if outer.low is some(start) and not is_looser_low(outer.low, inner.low) {
    high: End? = if is_tighter_high(inner.high, flipped(start)) {
      inner.high
    } else {
      flipped(start)
    }

    x = point_between(inner.low, high)
    prove inner.has(x) and not outer.has(x)
  }

  if outer.high is some(stop) and not is_tighter_high(inner.high, outer.high) {
    low: End? = if is_looser_low(flipped(stop), inner.low) { inner.low } else { flipped(stop) }
    x = point_between(low, inner.high)
    prove inner.has(x) and not outer.has(x)
  }
}

// If each range starts before the other ends, then some number is in both.
proof fn find_shared_point(a: Range, b: Range) {
  claim if ends_meet(a.low, b.high) and ends_meet(b.low, a.high) { share_a_value(a, b) }

  if ends_meet(a.low, b.high) and ends_meet(b.low, a.high) {
    low = if is_looser_low(a.low, b.low) { b.low } else { a.low }
    high = if is_tighter_high(a.high, b.high) { a.high } else { b.high }
    x = point_between(low, high)
    prove a.has(x) and b.has(x)
  }
}
