// Reads interval notation, such as "[5,15)" or "(,3]".
pub fn interval(text: Str) -> Range {
  (low, some(high)) = text[1..text.size - 1].cut(',') else panic("an interval has a comma")
  Range.of(
    Fraction.read(low).map(value => End { value, is_included: text.starts_with("[") }),
    Fraction.read(high).map(value => End { value, is_included: text.ends_with("]") }),
  ) else panic("{text} is empty")
}

test "each way of lying against 5 to 15" {
  claimed = interval("[5,15]")
  cases: List<(Str, Relation)> = [
    ("[5.0,15.00]", :same),
    ("[5,15)", :inside),
    ("[15,15]", :inside),
    ("[5,15.000000000000000000001]", :surrounds),
    ("(,)", :surrounds),
    ("[4.999999999999999999999,10]", :overlaps),
    ("(5,)", :overlaps),
    ("[15,20]", :touches),
    ("(,5]", :touches),
    ("(15,20]", :apart),
  ]
  for (disclosed, expected) in cases { expect relate(interval(disclosed), claimed) == expected }
}

// Every range whose ends are among 0, 2, 4 and 6, with the numbers from -1 to 7 that are in it.
fn small_ranges() -> List<(Range, Set<Int>)> {
  var ends: List<(Int, Bool)?> = [none], ranges = List<(Range, Set<Int>)>()
  for value in [0, 2, 4, 6] { ends.extend([(value, true), (value, false)]) }
  for low in ends {
    for high in ends {
      var members = Set<Int>()
      for x in -1..=7 {
        is_too_low = low is some((from, is_in)) and (x < from or (x == from and not is_in))
        is_too_high = high is some((to, is_in)) and (x > to or (x == to and not is_in))
        if not is_too_low and not is_too_high { _ = members.add(x) }
      }

      range = Range.of(
        low.map(((value, is_included)) => End { value: Fraction(value), is_included }),
        high.map(((value, is_included)) => End { value: Fraction(value), is_included }),
      )
      expect (range is none) == members.is_empty()
      if range is some(made) { ranges.push((made, members)) }
    }
  }

  ranges
}

test "every pair of small ranges relates as their members do" {
  ranges = small_ranges()
  for (disclosed, ours) in ranges {
    for (claimed, theirs) in ranges {
      both = ours.intersection(theirs).keys()
      expected: Relation = match both {
        _ if ours == theirs => :same
        _ if theirs.has_all(ours) => :inside
        _ if ours.has_all(theirs) => :surrounds
        [] => :apart
        [only] if only % 2 == 0 => :touches  // An odd number stands for all between two ends.
        else => :overlaps
      }

      expect relate(disclosed, claimed) == expected
    }
  }
}
