import ./wordings { Ends, bars, expect_right_or_absent, fragments, framed, glycerol, quotes, read }

// --- Any range ---

test "ranges with two ends" {
  for wording in [
    "5 to 15 wt%",
    "5-15 wt.%",
    "5 – 15% by weight",
    "from 5 wt% up to 15 wt%",
    "between 5 and 15 weight percent",
    "at least 5 but not more than 15 wt%",
    "10 ± 5 wt%",
    "5 wt% or more and 15 wt% or less",
    "at most 15 wt%, and at least 5 wt%",
    "50,000 ppm to 15 wt%",
  ] {
    expect read("water and {wording} of glycerol.") == "[5,15] weight_share"
  }

  expect read("more than 0 to less than 2 mM") == "(0,0.002) molarity"
  expect read("from about 5% to about 15%") == "~[5,15] share"
  expect read("−20 to -5 °C") == "[-20,-5] temperature"
  expect read("5°C-10°C") == "[5,10] temperature"
  expect read("a ratio of 10:1 to 1:4") == "[0.25,10] ratio"
  expect read("C8-C18, C₁₂ or C10-14 alkyl") == "[8,18] carbon; [12,12] carbon; [10,14] carbon"
  expect read("8 to 18 carbon atoms at 5 psi to 9 psi") == "[8,18] carbon; [5,9] psi"
}

test "ranges with one end" {
  expect read("up to 5 wt%") == "[0,5] weight_share"
  expect read("<5 wt%") == "[0,5) weight_share"
  expect read("does not contain more than 5 wt%") == "[0,5] weight_share"
  expect read("less than or equal to 5 °C") == "(,5] temperature"
  expect read("equal to or greater than 95 mol%") == "[95,100] mole_share"
  expect read("no less than about 300%") == "~[300,) share"
  expect read("6 or more carbons") == "[6,) carbon"
  expect read("below 5 °C and above 40 °C") == "(,5) temperature; (40,) temperature"
  expect read("5% or more preferably 8%") == "[5,5] share; [8,8] share"
}

test "a quantity knows where its wording is" {
  sentence = "It has ≥ 5 % (w/w) salt."
  expect find_all(sentence).map(found => Text(sentence[found.start..found.end])) == ["≥ 5 % (w/w)"]
}

const pieces: List<Str> = [
  "5", "10", "0.5", " ", " ", "-", " to ", " and ", "between ", "not ", "less than ", " or more",
  "wt%", "°C", "pH", "C", ":", "±", "/", "(", ")", ".", "about ", "x", "^", "salt", ", ", " or ",
  "<", "≥", " from ", " maximum ", " is ", " up to ", "; ", " preferably ", " higher", " Shore",
  " A", " square", "°", " at", " of ", " at least ", " at most ", "Ω", "M",
]

test "any wording gives quantities in order, that don't overlap" (choices: List<u8>) {
  sentence = choices.map(choice => pieces[Int(choice) % pieces.size]).join("")
  var end = 0
  for found in find_all(sentence) {
    expect end <= found.start < found.end <= sentence.size
    end = found.end
  }
}

test "everyday wording that only looks like a suffix, a name or a unit keeps its bar" {
  (sentence, meant) = each(
    ("It is stirred at 80 °C and later filtered", "[80,80] temperature"),
    ("With 5 to 9% glycerol the film is clear and softer", "[5,9] share"),
    ("It has 5 to 9% of an alkyl or lower alkoxy silane", "[5,9] share"),
    ("from 20 °C (room temperature) to 80 °C (reflux)", "[20,80] temperature"),
    ("Between 5% glycerol and 9% glycerol gives good results", "[5,9] share"),
    ("The filler is 5% or more and 9% or less because it cracks otherwise", "[5,9] share"),
    ("The filler is at least 5% and at most 9% (dry basis)", "[5,9] share"),
    ("A filler content of at least 5% and at most 9% is suitable", "[5,9] share"),
    ("C: 5% or more and 9% or less Si: 1%", "[5,9] share; [1,1] share"),
    ("Add 2 equiv NaH", "[2,2] equiv"),
    ("a 2 m gauge length", "[2,2] length"),
  )
  expect read(sentence) == meant
}

// --- Numbers that aren't amounts ---

test "names, references and unclear wording give no range" {
  for wording in [
    "PEG-40 oil",
    "1,3-butanediol",
    "H2O2",
    "C12H25",
    "claims 1 to 3",
    "10-3 M",
    "1/2 wt%",
    "5 to 12 500 ppm",
    "12 500 to 20,000 ppm",
    "1:2:3",
    "1:0",
    "100 °C ± 5%",
    "from 5 to more than 50 wt%",
    "-5 wt%",
    "less than 0 wt%",
    "compound 2a",
  ] {
    expect (wording, read(wording)) == (wording, "")
  }
}

test "the words that lead up to a range don't change it" (ends: Ends, frame: u8) {
  (wording, _) = framed(ends, "{ends.low} wt%", "{ends.high()} wt%", "[0", frame)
  leads =
    vocabulary.references.map(word => "In this {word}") + ["For example", "Such as", "Preferably"]
  for lead in leads { expect read("{lead} {wording} is used") == read(wording) }

  expect read("It takes for example {ends.low} to {ends.high()} s")
    == "[{ends.low},{ends.high()}] duration"
}

expect read("The yield for Example 3 rose, as in Table 2 - 5 wt%") == ""

test "\"for example\" doesn't make a range the number of an example" {
  expect bars(glycerol, "It has glycerol, for example 8 to 12 wt%") == "inside"
  expect bars(glycerol, "It has glycerol, for example 8 wt% or more and 12 wt% or less") == "inside"
}

// --- Two ends, or two amounts ---

test "a range isn't taken for two single values" {
  expect read("from about 20° C. to about 30° C. for 5 min. to 10 min. Then")
    == "~[20,30] temperature; [300,600] duration"
  expect read("-5°C to +10°C") == "[-5,10] temperature"
  expect read("from 5 wt% of the gel to 10 wt% of the gel") == "[5,10] weight_share"
  expect read("between 5% glycerol and 10% glycerol") == "[5,10] share"
  expect read("zero to 5 wt%") == "[0,5] weight_share"
  expect read("add 5 g of salt to 100 g of water") == "[5,5] mass; [100,100] mass"
  expect read("2% salt and water to 100%") == "[2,2] share; [100,100] share"
  expect read("2 wt% salt is added to the gel") == "[2,2] weight_share"
  for wording in ["5% glycerol to 10% glycerol", "5 vol% to 10 wt%", "12 500 to about 20,000 ppm"] {
    expect (wording, read(wording)) == (wording, "")
  }
}

test "amounts that only look like a range are kept apart" {
  expect read("add 5 g to 100 mL over 30 min")
    == "[5,5] mass; [0.1,0.1] volume; [1800,1800] duration"
}

test "an amount that's given against another is still a value" {
  link = each("relative to", "with respect to", "based on")
  expect read("5 wt% {link} 100 parts of the mixture") == "[5,5] weight_share; [100,100] part"
}

test "a pH is joined only to another pH" {
  expect read("pH 6–pH 8") == "[6,8] acidity"
  expect quotes("from pH 6 to pH 8, or at pH 7") == ["pH 6 to pH 8", "7"]
  expect read("from about pH 6 to about pH 8, preferably 7") == "~[6,8] acidity; [7,7] acidity"
  expect read("above pH 5 and below 80 °C") == "(5,) acidity; (,80) temperature"
  expect read("Bring solution 2 to pH 7") == "[7,7] acidity"
  expect read("Add 5 wt% acid to pH 7") == "[5,5] weight_share; [7,7] acidity"
}

// The units in each row measure one thing, whether or not the table has them. Of two that can be
// converted, the smaller comes first.
const kindred_units: List<List<Str>> = [
  ["kPa", "MPa", "GPa", "Torr", "psi"],
  ["ms", "s", "hours", "days", "weeks"],
  ["ng", "mg", "g", "tonnes"],
  ["Å", "nm", "mm", "inches"],
  ["μg/kg", "mg/kg", "g/kg"],
  ["pM", "mM", "g/L", "ppm", "wt%", "vol%"],
]

test "whatever units its ends have, a range is drawn whole or not at all" {
  row = each(kindred_units)
  frames: List<Str> = [
    "_ to #",
    "_ - #",
    "_ up to #",
    "from _ to #",
    "between _ and #",
    "_ salt to # salt",
    "from _ salt to # salt",
    "at least _ and at most #",
    "_ or more, and preferably # or less",
    "at least 5, and preferably at most #",
    "_ to 70 or #",
    "2 to _ or #",
    "at least _ or #",
  ]
  for frame in frames {
    for at, first in row {
      for second in row[at..] {
        sentence = "It is " + frame.replace("_", "5 {first}").replace("#", "80 {second}")
        expect fragments(sentence, "5", "80") == []
      }
    }
  }
}

test "a part that two ends may share isn't given to just one of them" {
  scale = each("million", "× 10⁶", "x 10^6")
  expect_right_or_absent("1 to 5 {scale} Da", "[1000000,5000000] molar_mass")
  expect_right_or_absent("(1 to 5) {scale} Da", "[1000000,5000000] molar_mass")
  expect_right_or_absent("5 ± 1 {scale}", "[4000000,6000000] bare")
  expect read("2 {scale} to 5 {scale} Da") == "[2000000,5000000] molar_mass"
  expect read("1,000 to 5 {scale} Da") == "[1000,5000000] molar_mass"

  expect_right_or_absent("1:{each("2-10", "2 to 10")}", "[0.1,0.5] ratio")
  expect_right_or_absent("10 to 50:100", "[0.1,0.5] ratio")
  expect read("2 to 5:1") == "[2,5] ratio"
  expect_right_or_absent("Component 2: 5 wt%", "[5,5] weight_share")
}

expect read("5 °C--80 °C") == ""

test "a range that changes its unit isn't taken for two values" {
  expect bars("50 to 200 MPa", "It is pressed at 100 MPa to 2 GPa") == ""
  expect bars("0.5 to 2 h", "It is aged for at least 1 hour and at most 2 weeks") == ""
  expect bars("1 to 9 mg/kg", "Give 5 mg/kg body weight to 50 mg/kg body weight") == ""
}
