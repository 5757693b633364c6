import ./wordings { bars, expect_right_or_absent, fragments, quotes, read }

test "a range isn't taken for two single values" {
  expect read("from about 20° C. to about 30° C. for 5 min. to 10 min. Then")
    == "~[20,30] temperature; [300,600] duration"
  expect read("-5°C to +10°C") == "[-5,10] temperature"
  expect read("from 5 wt% of the gel to 10 wt% of the gel") == "[5,10] weight_share"
  expect read("between 5% glycerol and 10% glycerol") == "[5,10] share"
  expect read("zero to 5 wt%") == "[0,5] weight_share"
  expect read("add 5 g of salt to 100 g of water") == "[5,5] mass; [100,100] mass"
  expect read("2% salt and water to 100%") == "[2,2] share; [100,100] share"
  expect read("2 wt% salt is added to the gel") == "[2,2] weight_share"
  for wording in ["5% glycerol to 10% glycerol", "5 vol% to 10 wt%", "12 500 to about 20,000 ppm"] {
    expect (wording, read(wording)) == (wording, "")
  }
}

test "amounts that only look like a range are kept apart" {
  expect read("add 5 g to 100 mL over 30 min")
    == "[5,5] mass; [0.1,0.1] volume; [1800,1800] duration"
}

test "an amount that's given against another is still a value" {
  link = each("relative to", "with respect to", "based on")
  expect read("5 wt% {link} 100 parts of the mixture") == "[5,5] weight_share; [100,100] part"
}

test "a pH is joined only to another pH" {
  expect read("pH 6–pH 8") == "[6,8] acidity"
  expect quotes("from pH 6 to pH 8, or at pH 7") == ["pH 6 to pH 8", "7"]
  expect read("from about pH 6 to about pH 8, preferably 7") == "~[6,8] acidity; [7,7] acidity"
  expect read("above pH 5 and below 80 °C") == "(5,) acidity; (,80) temperature"
  expect read("Bring solution 2 to pH 7") == "[7,7] acidity"
  expect read("Add 5 wt% acid to pH 7") == "[5,5] weight_share; [7,7] acidity"
}

// The units in each row measure one thing, whether or not the table has them. Of two that can be
// converted, the smaller comes first.
const kindred_units: List<List<Str>> = [
  ["kPa", "MPa", "GPa", "Torr", "psi"],
  ["ms", "s", "hours", "days", "weeks"],
  ["ng", "mg", "g", "tonnes"],
  ["Å", "nm", "mm", "inches"],
  ["μg/kg", "mg/kg", "g/kg"],
  ["pM", "mM", "g/L", "ppm", "wt%", "vol%"],
]

test "whatever units its ends have, a range is drawn whole or not at all" {
  row = each(kindred_units)
  frames: List<Str> = [
    "_ to #",
    "_ - #",
    "_ up to #",
    "from _ to #",
    "between _ and #",
    "_ salt to # salt",
    "from _ salt to # salt",
    "at least _ and at most #",
    "_ or more, and preferably # or less",
    "at least 5, and preferably at most #",
    "_ to 70 or #",
    "2 to _ or #",
    "at least _ or #",
  ]
  for frame in frames {
    for at, first in row {
      for second in row[at..] {
        sentence = "It is " + frame.replace("_", "5 {first}").replace("#", "80 {second}")
        expect fragments(sentence, "5", "80") == []
      }
    }
  }
}

test "a part that two ends may share isn't given to just one of them" {
  scale = each("million", "× 10⁶", "x 10^6")
  expect_right_or_absent("1 to 5 {scale} Da", "[1000000,5000000] molar_mass")
  expect_right_or_absent("(1 to 5) {scale} Da", "[1000000,5000000] molar_mass")
  expect_right_or_absent("5 ± 1 {scale}", "[4000000,6000000] bare")
  expect read("2 {scale} to 5 {scale} Da") == "[2000000,5000000] molar_mass"
  expect read("1,000 to 5 {scale} Da") == "[1000,5000000] molar_mass"

  expect_right_or_absent("1:{each("2-10", "2 to 10")}", "[0.1,0.5] ratio")
  expect_right_or_absent("10 to 50:100", "[0.1,0.5] ratio")
  expect read("2 to 5:1") == "[2,5] ratio"
  expect_right_or_absent("Component 2: 5 wt%", "[5,5] weight_share")
}

expect read("5 °C--80 °C") == ""

test "a range that changes its unit isn't taken for two values" {
  expect bars("50 to 200 MPa", "It is pressed at 100 MPa to 2 GPa") == ""
  expect bars("0.5 to 2 h", "It is aged for at least 1 hour and at most 2 weeks") == ""
  expect bars("1 to 9 mg/kg", "Give 5 mg/kg body weight to 50 mg/kg body weight") == ""
}
