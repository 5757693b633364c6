import ./samples

// The only feature's grade, with a confirmed passage for each list of choices. A choice is a
// claimed range's words, and those that she typed for it.
fn grade_of(feature: Str, passages: [List<(Str, Str)>]) -> Grade? {
  case = samples.case_of("Claim 1\n- {feature}", [("a", "One.\n\nTwo.\n\nThree.")])
  var given = Verdicts.new()
  for passage, typed in passages {
    choices = typed.map(((claimed, words)) => samples.choice(claimed, "", words))
    given.set(Question { feature: 0, document: 0, passage }, :discloses, choices)
  }

  of_feature(case, given, 0, 0)
}

test "each way that a choice can lie has its grade" {
  (words, expected) = each(
    ("1 to 3 g", Grade.within),
    ("3000 mg", Grade.within),
    ("0 to 4 g", Grade.overlapping),
    ("2 to 3.0001 g", Grade.overlapping),
    ("3 to 4 g", Grade.overlapping),
    ("more than 3 g", Grade.outside),
    ("2 mL", Grade.unstated),
  )
  expect grade_of("1 to 3 g salt", [[("1 to 3 g", words)]]) == expected
}

test "a passage has its worst range's grade, and a feature its best passage's" {
  feature = "1 to 3 g salt for 5 to 9 hours"
  apart: List<(Str, Str)> = [("1 to 3 g", "2 g"), ("5 to 9 hours", "1 hour")]
  overlapping: List<(Str, Str)> = [("1 to 3 g", "2 to 4 g"), ("5 to 9 hours", "6 hours")]
  expect grade_of(feature, [[("1 to 3 g", "2 g")]]) == :unstated
  expect grade_of(feature, [[], apart]) == :outside
  expect grade_of(feature, [apart, overlapping, []]) == :overlapping
}

test "a feature that may hide a range is unstated, and any other without one has no grade" {
  expect grade_of("1 to 3 g of vitamin B3", [[("1 to 3 g", "2 g")]]) == :unstated
  expect grade_of("vitamin B3", [[]]) == :unstated
  expect grade_of(each("salt", "1 to 3 g of vitamin B3\n  range: none"), [[]]) is none
  expect grade_of("1 to 3 g salt", []) is none
}

test "one choice doesn't serve for two ranges with the same words" {
  expect grade_of("1 to 3 g salt and 1 to 3 g ice", [[("1 to 3 g", "2 g")]]) == :unstated
}
