import ./wordings { bars, expect_right_or_absent, read }

test "a limit isn't taken for a single value, or for its opposite" {
  for wording in [
    "max. 5 wt%",
    "5 wt% maximum",
    "as much as 5 wt%",
    "without exceeding 5 wt%",
    "less than or equal 5 wt%",
    "5 wt% or less",
  ] {
    expect (wording, read(wording)) == (wording, "[0,5] weight_share")
  }

  expect read("up to, but not including, 5%") == "[0,5) share"
  expect read("equal or greater than 5%") == "[5,) share"
  for wording in [
    "must not be allowed to exceed 5%",
    "does not, in general, exceed 5%",
    "at least 5, 10 or 15 wt%",
    "at least 5%, 10%, or 15%",
  ] {
    expect (wording, read(wording)) == (wording, "")
  }
}

test "a limit's words may follow its ingredient" {
  name = each("", " glycerol", " of the PEG-40 oil", " glycerol,", ", based on the total weight,")
  upper = each("or less", "or under", "or lower", "and below", "and under")
  expect read("It has 12 wt%{name} {upper}.") == "[0,12] weight_share"
  lower = upper
    .replace("less", "more")
    .replace("under", "over")
    .replace("lower", "higher")
    .replace("below", "above")
  expect read("It has 8 wt%{name} {lower}.") == "[8,100] weight_share"
  expect read("It has 8 wt%{name} {lower} and 12 wt%{name} {upper}.") == "[8,12] weight_share"
}

test "no bar takes in an amount that its sentence forbids" {
  denial = each(
    "is not",
    "is never",
    "cannot be",
    "isn't",
    "can't be",
    "shouldn’t be",
    "DOESN'T contain",
    "is free of",
    "avoids",
  )
  thirty = Range.of(End { value: Fraction(30) }, End { value: Fraction(30) }) else panic("a point")
  for forbidden in [
    "more than 20 wt%",
    "less than 40 wt%",
    "20 wt% or more",
    "less than 5 wt% or more than 20 wt%",
    "below 5 wt%, or above 20 wt%",
    "above 50 wt% or below 40 wt%",
    "less than 5 or more than 20 wt%",
  ] {
    sentence = "It {denial} {forbidden}."
    wrong = find_all(sentence).filter(found => ranges.relate(found.range, thirty) != :apart)
    expect wrong.map(found => "{found.quote(sentence)}, of: {sentence}") == []
  }

  expect read("The free acid is less than 5%") == "[0,5) share"
  expect read("It is free of parabens and has less than 5% salt") == "[0,5) share"
}

test "however a number is written, it's drawn at its own value or not at all" {
  (written, value) = each(
    ("0·5", "0.5"),
    ("12·75", "12.75"),
    ("10'000", "10000"),
    ("10’500", "10500"),
    ("½", "0.5"),
    ("1½", "1.5"),
    ("1 ½", "1.5"),
    ("1 1/2", "1.5"),
    ("2 3\u{2044}4", "2.75"),
    ("− 20", "-20"),
    ("- 20", "-20"),
    ("20 thousand", "20000"),
    ("1.5 million", "1500000"),
    ("2·10⁴", "20000"),
  )
  expect_right_or_absent("at {written} °C", "[{value},{value}] temperature")
  expect_right_or_absent("at least {written} °C", "[{value},) temperature")
  expect_right_or_absent("at {written} to 9000000 °C", "[{value},9000000] temperature")
  expect_right_or_absent("at -90 °C to {written} °C", "[-90,{value}] temperature")
}

test "a unit's letters may belong to another unit" {
  expect read("at 5 {each("mm Hg", "cm H2O", "mg%", "Pa sec")}").cut(' ').1
    is not some("length" | "mass" | "pressure")
  expect not read("a molecular weight of {each("10K to 50K", "10 K to 50 K")}")
    .contains("temperature")
  expect not read("PEG 20K").contains("temperature")
  expect read("5 parts by volume") != read("5 parts by mole")
  expect read("at 5 mW and a ratio of 1 to 3") == "[5,5] mW; [1,3] bare"
}

test "no word that marks a limit is taken for part of the unit before it" {
  opening =
    each("Tween 80 Content", "Grade 2 standard", "It has 5 mg/tablet", "At 50 Shore", "At 45°")
  marks = vocabulary.marker_nouns
    + vocabulary.marker_phrases
    + vocabulary.fixed_prefixes.flat_map(each => each.2)
    + ["lower than", "never above", "cannot exceed"]
  for mark in marks {
    for sentence in ["{opening} {mark} 12 wt%", "{opening} {mark.upper_ascii()} 12 wt%"] {
      expect [sentence].filter(each => read(each).contains("[12,12]")) == []
    }
  }
}

test "a limit that's denied isn't drawn as its opposite" {
  expect bars("at least 3 wt% glycerol", "The glycerol doesn't exceed 5 wt%") == ""
  expect bars("at least 3 wt% glycerol", "It's not less than 1 wt% or more than 5 wt%") == ""
}
