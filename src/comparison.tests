fn compare_texts(wording: Str, passage: Str) -> List<Comparison> {
  compare(claimed_ranges.in_wording(wording), passage)
}

fn relations(wording: Str, passage: Str) -> List<List<Relation>> {
  compare_texts(wording, passage).map(each => each.disclosed.map(disclosed => disclosed.relation))
}

test "each claimed range meets the passage's ranges of its own kind" {
  wording = "5 to 15 wt% glycerol at 20 to 37 °C"
  passage = "Use 10–20 wt%, preferably 12 wt%, or 8 vol%, at 98.6 °F to 120 °F."
  expect relations(wording, passage) == [[:overlaps, :inside], [:touches]]
  expect relations(wording, "Use glycerol.") == [[], []]
  expect relations("a polysorbate 80 surfactant", "Use 5 wt%.").is_empty()
}

test "ends that floats would get wrong are compared exactly" {
  expect relations("0.07 to 0.29%", "700 to 2900 ppm") == [[:same]]
  expect relations("a ratio of 1:3 to 1:1", "0.3333333333333333:1 to 1:2") == [[:overlaps]]
  expect relations("less than 5 wt%", "1 to 5 wt%") == [[:overlaps]]
  expect relations("up to 5 wt%", "1 to 5 wt%") == [[:inside]]
}

test "what the numbers don't settle is pointed out" {
  warnings = compare_texts("5 to 15 wt%", "6 wt%, about 7 wt% or 8%").flat_map(
    each => each.disclosed.map(disclosed => cautions(each.claimed.quantity, disclosed.quantity))
  )
  expect warnings
    == [[], ["\"about\" is taken as exact"], ["only one side says by weight, volume or moles"]]
}

// Words a range whose ends are in tenths of a percent by weight.
fn worded(low: Int, high: Int, style: Int) -> Text {
  (a, b) = ("{low / 10}.{low % 10}", "{high / 10}.{high % 10}")
  match style {
    0 => "{a} to {b} wt%"
    1 => "{a}–{b}% by weight"
    2 => "between {a} wt. % and {b} wt. %"
    3 => "not less than {a} and not more than {b} mass%"
    4 => "from {low * 1000} ppm to {b}% (w/w)"
    else => "{a.replace(".", ",")} wt% or more but {b.replace(".", ",")} wt% or less"
  }
}

type Tenths = Int where 0 <= it <= 12

test "however two ranges are worded, an overlap is never taken for containment" (
  first: [Tenths; 2],
  second: [Tenths; 2],
  styles: [u8; 2],
) {
  (claimed, disclosed) = (first.sorted(), second.sorted())
  wording = "salt at {worded(claimed[0], claimed[1], styles[0] % 6)}"
  passage = "The salt is {worded(disclosed[0], disclosed[1], styles[1] % 6)} of the gel."
  [[relation]] = relations(wording, passage) else panic("each has one range")
  expect (relation is :same | :inside)
    == (claimed[0] <= disclosed[0] and disclosed[1] <= claimed[1])
  expect (relation is :apart) == (disclosed[1] < claimed[0] or claimed[1] < disclosed[0])
}

// The passage's bars under the feature's only one, as in "broader, point inside".
fn bars(wording: Str, passage: Str) -> Text {
  [only] = compare_texts(wording, passage) else return "not one claimed bar"
  only.disclosed
    .map(found => {
      range = found.quantity.range
      "{if range.low == range.high { "point " } else { "" }}{found.relation.word}"
    })
    .join(", ")
}

test "a letter between two limits is one range" {
  (passage, expected) = each(
    ("The oxide has 0 < x < 1", "overlaps"),
    ("The oxide has 0.95 ≤ x ≤ 1.05", "inside"),
    ("The oxide has 0<x≤0.9", "touches"),
    ("The oxide has 0 < x < 0.9", "outside"),
    ("The oxide has 1.1 ≥ x ≥ 0.9", "same"),
    ("In the oxide, x is 0.5", "point outside"),
  )
  expect bars("LixCoO2 where 0.9 ≤ x ≤ 1.1", passage) == expected
  expect bars("5 to 15 wt% glycerol", "The glycerol content x satisfies 8 wt% ≤ x ≤ 20 wt%")
    == "overlaps"
}

test "pH may come before each number" {
  (passage, expected) = each(
    ("It is buffered from pH 6 to pH 8", "overlaps"),
    ("It is buffered between pH 6 and pH 8", "overlaps"),
    ("It is kept below pH 6", "overlaps"),
    ("It is kept above pH 7", "outside"),
  )
  expect bars("a pH of 5 to 7", passage) == expected
  expect bars("from pH 5 to pH 7", "The pH is 6") == "point inside"
}

test "an aside doesn't split a range" {
  heated = "It is heated at from 70° C. (158° F.) to 90° C. (194° F.)"
  expect bars("heating at 60 to 80 °C", heated) == "overlaps"
  based = "Glycerol is present from 8 wt%, based on the total weight of the composition, to 20 wt%"
  expect bars("5 to 15 wt% glycerol", based) == "overlaps"
}

const glycerol = "5 to 15 wt% glycerol"

test "a limit isn't drawn as a single value" {
  expect bars(glycerol, "The gel contains 12 wt% glycerol or less") == "overlaps"
  expect bars(glycerol, "The gel contains 8 wt% or over of glycerol") == "overlaps"
  expect bars(glycerol, "Glycerol is added up to a concentration of 12 wt%") == ""
  expect bars(glycerol, "The upper limit of the glycerol content is preferably 12 wt%") == ""
  expect bars(glycerol, "The maximum glycerol content is 12 wt%") == ""
}

test "a real single value is still a point" {
  expect bars(glycerol, "Glycerol is present at 12 wt%") == "point inside"
  expect bars(glycerol, "Glycerol is present at 5 to 20 wt%, preferably 12 wt%")
    == "broader, point inside"
  expect bars(glycerol, "Example 1 has 12 wt% glycerol and water to 100 wt%")
    == "point inside, point outside"
}

test "alternative ends aren't drawn as values" {
  passage = "Glycerol is present from 6 wt%, 8 wt%, or 10 wt% to 20 wt%, 25 wt%, or 30 wt%"
  expect bars(glycerol, passage) == ""
  expect bars(glycerol, "Glycerol is present from 6 wt% to 20 wt%, 14 wt%, or 12 wt%") == ""
}

test "a range isn't drawn without one of its ends" {
  expect bars("at least 5 wt% glycerol, with an upper limit of 15 wt%", "Glycerol is 30 wt%")
    == "not one claimed bar"
  expect bars(glycerol, "Glycerol is at least 8 wt%, and preferably at most 12 wt%") == ""
}

test "the word after a unit isn't run into it" {
  expect bars("0.1 to 1 M salt", "The salt is 0.5 M in ethanol") == "point inside"
  expect bars("stirring for 1 to 9 min", "The salt is 5 M in water, in a pipe 5 m in length") == ""
}

test "an amount isn't found inside a range of another unit that's spelled much like it" {
  (claimed, disclosed) = each(
    ("mW", "MW"),
    ("mHz", "MHz"),
    ("meV", "MeV"),
    ("mPa", "Mpa"),
    ("mbar", "Mbar"),
    ("g/L", "Mg/L"),
    ("ms", "mS"),
    ("ns", "N"),
    ("mm/min", "mM/min"),
    ("mg", "mg kg-1"),
    ("g", "g L⁻¹"),
    ("g cm-3", "g m-3"),
    ("°C", "°C min-1"),
    ("cm", "cm-1"),
    ("g", "g/10 min"),
    ("mg/10 mL", "mg/100 mL"),
    ("g per 1 kg", "g per 100 g"),
  )
  expect bars("0.001 to 9 {claimed}", "It is 5 {disclosed} in all") == ""
  expect bars("0.001 to 9 {disclosed}", "It is 5 {disclosed} in all") == "point inside"
}

test "a unit that isn't in the table still meets its usual spellings" {
  (claimed, disclosed) = each(
    ("rpm", "RPM"),
    ("mL/min", "ml per min"),
    ("lb", "lbs"),
    ("mg kg-1", "mg kg⁻¹"),
    ("mg/100 ml", "mg per 100 mL"),
  )
  expect bars("1 to 9 {claimed}", "It is 5 {disclosed}") == "point inside"
}

test "a dash or a slash after a unit needn't make it another one" {
  expect bars("0.1 to 3 h", "It takes {each("0.5 h-1 h", "30 min-2 hours", "0.5h-3h")}") == "inside"
  expect bars("0.1 to 3 psi", "It is at 0.5 psi-2 psi") == "inside"
  expect bars("0.1 to 3 wt%", "It has 5000 ppm-1 wt%") == "inside"
  expect bars("1 to 9 g", "Add 5 g {each("laureth-2", "IL-2", "omega-3")}") == "point inside"
  expect bars("60 to 90 °C", "It cures at 80 °C/2 h") == "point inside"
}

test "a range that changes its unit isn't taken for two values" {
  expect bars("50 to 200 MPa", "It is pressed at 100 MPa to 2 GPa") == ""
  expect bars("0.5 to 2 h", "It is aged for at least 1 hour and at most 2 weeks") == ""
  expect bars("1 to 9 mg/kg", "Give 5 mg/kg body weight to 50 mg/kg body weight") == ""
}

test "an end isn't drawn alone because the rest of its range is oddly written" {
  heating = "heating at 25 to 85 °C"
  expect bars(heating, "It is heated at 20° to 30° C.") == "overlaps"
  expect bars(glycerol, "It has 2˜10 wt % glycerol") == "overlaps"
  expect bars(glycerol, "It has 2 to almost 10 wt% glycerol") == ""
  expect bars(heating, "It is heated at 80 °C to reflux") == ""
  expect bars("below 90 °C", "It is kept above room temperature and below 80 °C") == ""
}

test "part of a number isn't taken for the whole of it" {
  expect bars("4 to 6 wt% glycerol", "It has 0·5 wt% glycerol") == ""
  expect bars("10 to 40 °C", "It is kept at from − 20 to 30 °C") == ""
  expect bars("0.5 to 1 h", "It is stirred for 30 minutes to 1 hour 30 minutes") == ""
  expect bars("a ratio of 1:2 to 10:1", "The ratio is 1:2-10") == ""
  expect bars("1 to 3 million Da", "It has 500,000 to 2 million Da") == "not one claimed bar"
  expect bars("1000000 to 3000000 Da", "It has 500,000 to 2 million Da") == "overlaps"
}

test "a limit that's denied isn't drawn as its opposite" {
  expect bars("at least 3 wt% glycerol", "The glycerol doesn't exceed 5 wt%") == ""
  expect bars("at least 3 wt% glycerol", "It's not less than 1 wt% or more than 5 wt%") == ""
}

test "an end that's excluded afterwards isn't drawn as included" {
  expect bars("0.5% or less (excluding 0%) of Si", "It has 0 to 0.3% Si") == "overlaps"
  expect bars("0% Si", "It has Si: 0.5% or less (not including 0%)") == "outside"
  expect bars("5 to 10 wt% (exclusive) glycerol", "It has 10 wt% glycerol") == "not one claimed bar"
}

test "a unit isn't taken for one that measures something else" {
  expect bars(glycerol, "It has 10% {each("m/v", "weight by volume", "(v/w)")} glycerol") == ""
  expect bars(glycerol, "Glycerol is 10%. Volume is lost on drying") == "point inside"
  expect bars("drying below 30 °C", "It has a molecular weight of 10K to 50K") == ""
  expect bars("a film of 1 to 20 mm", "The film is dried at 10 mm Hg") == ""
  expect bars("a pressure of 1 to 20 Pa", "Its viscosity is 10 Pa⋅s") == ""
  expect bars("0.001 to 1 wt% silica", "It expands by 50 ppm/°C") == ""
}

test "\"for example\" doesn't make a range the number of an example" {
  expect bars(glycerol, "It has glycerol, for example 8 to 12 wt%") == "inside"
  expect bars(glycerol, "It has glycerol, for example 8 wt% or more and 12 wt% or less") == "inside"
}

fn warnings(wording: Str, passage: Str) -> List<Text> {
  compare_texts(wording, passage).flat_map(
    each => each.disclosed.flat_map(found => cautions(each.claimed.quantity, found.quantity))
  )
}

test "ppm by mole is compared as a percentage by moles is" {
  (by_weight, by_moles) = ("0.01 to 0.05 wt% water", "0.01 to 0.05 mol% water")
  passage = "It has 200 to 300 ppm by mole of water"
  expect bars(by_weight, passage) == ""
  expect bars(by_moles, passage) == "inside" and warnings(by_moles, passage).is_empty()

  plain = "It has 200 to 300 ppm of water"
  for wording in [by_weight, by_moles] {
    expect bars(wording, plain) == "inside"
    expect warnings(wording, plain) == ["only one side says by weight, volume or moles"]
  }
}

test "another quantity isn't taken for a pH" {
  other = "The pH is adjusted and the HLB is 10 to 12"
  expect bars("a pH of 9 to 13", other) == "" and bars("an HLB of 9 to 13", other) == "inside"
  for passage in [
    "The pH is adjusted with soda and is then 10 to 12",
    "The pH of the gel, at 25 °C, is 10 to 12",
  ] {
    expect bars("a pH of 9 to 13", passage) == "inside"
  }
}

fn chosen_words(wording: Str, passage: Str, choice: Choice) -> Text {
  compare(claimed_ranges.in_wording(wording), passage, [choice])
    .map(
      each => each.chosen.map(found => found.quote(passage) + found.following(passage)) else "none"
    )
    .join(", ")
}

test "a choice is of one place in the passage, for one claimed range" {
  choice = Choice {
    claimed: claimed_ranges.Name { words: "1 to 3 wt%", nth: 2, count: 2 },
    words: "2 wt%",
    start: 15,
  }

  passage = "2 wt% salt and 2 wt% zinc"
  expect chosen_words("1 to 3 wt% salt and 1 to 3 wt% zinc", passage, choice) == "none, 2 wt% zinc"
  expect chosen_words("1 to 2 wt% salt and 1 to 3 wt% zinc", passage, choice) == "none, none"
}

test "a choice that can't be found or compared doesn't count" {
  (words, start) =
    each(("7", some(Size(2))), ("6", some(Size(3))), ("7 wt%", none), ("pH 7 or 8", none))
  choice = Choice { claimed: claimed_ranges.Name { words: "5 to 9" }, words, start }
  expect chosen_words("a pH of 5 to 9", "pH 7", choice) == "none"
  expect chosen_words("a pH of 5 to 9", "pH 7", Choice { ..choice, words: "7", start: 3 }) == "7"
  expect chosen_words("an HLB of 5 to 9", "pH 7", Choice { ..choice, words: "7", start: 3 })
    == "none"
}

test "\"or more\" is a limit before any ingredient" {
  claimed = "8 to 14 wt% poly(vinyl alcohol)"
  rest = each(
    "or more poly(vinyl alcohol)",
    "or more finely divided silica",
    "or more partially hydrolyzed PVA",
    "or greater poly(ethylene glycol)",
  )
  expect bars(claimed, "The film has 10 wt% {rest}.") == "overlaps"
  expect bars("10 to 100 wt%", "The film has 10 wt% {rest}.") == "same"
  expect bars("10 wt% {rest}", "The film has 20 wt% poly(vinyl alcohol).") == "point inside"
}

test "\"or higher\" after an ingredient is a limit, though the sentence goes on" {
  rest = each("or higher relative to the total weight", "or lower depending on the use")
  expect bars("8 to 14 wt% glycerol", "The gel has 10 wt% glycerol {rest}.") == "overlaps"
}

test "\"or more\" needn't be about the amount before it" {
  claimed = "8 to 14 wt% glycerol"
  expect bars(claimed, "The gel has 5 to 20 wt% or more preferably 10 to 12 wt% glycerol.")
    == "broader, inside"
  expect bars(claimed, "The gel has 10 wt% glycerol and one or more dyes.") == "point inside"
}

test "limits on two labeled components aren't one range" {
  claimed = "8 to 14 wt% of component (a)"
  passage = "The blend has at least 10 wt% of component (_) and at most 12 wt% of component (#)."
  (first, second) = each(("a", "b"), ("1", "2"))
  expect bars(claimed, passage.replace("_", first).replace("#", second)) == "overlaps, overlaps"

  for whole in [
    passage.replace("_", first).replace("#", first),
    "The blend has at least 10 wt% and at most 12 wt% of component (a).",
  ] {
    expect bars(claimed, whole) == "inside" and bars("10 to 12 wt%", whole) == "same"
  }
}

test "an amount isn't compared with a range in a unit that only begins or looks the same" {
  (claimed, disclosed) = each(
    ("1 to 10 MΩ", "5 mΩ"),
    ("1 to 10 Mrad", "5 mrad"),
    ("40 to 60 Shore A", "50 Shore D"),
    ("60 to 90 degree Celsius", "70 degree Fahrenheit"),
    ("1 to 10 atomic % boron", "5 atomic ppm boron"),
    ("200 to 400 square meters per gram", "300 square centimeters per gram"),
  )
  expect bars(claimed, "It has {disclosed}.") == ""
}

expect bars("1 to 10 MΩ", "It has 5 MΩ.") == "point inside"

// No two units in a row are the same size, or else they measure different things.
const different_units: List<List<Str>> = [
  ["Shore A", "Shore D", "Shore OO", "Shore 00", "Shore", "Shore hardness C"],
  ["Shore-A", "Shore-D", "Shore (B)", "Shore (C)"],
  ["Rockwell B", "Rockwell C", "Asker C", "Asker F"],
  ["Saybolt Universal seconds", "Saybolt Furol seconds"],
  ["degree Celsius", "degree Fahrenheit", "degrees Brix", "degrees Baumé", "degrees", "deg. Plato"],
  ["° Brix", "° API", "°Bé", "°dH", "degree F", "degree C"],
  ["atomic %", "atomic ppm", "atomic ppb", "atomic mass units"],
  ["at%", "at. ppm", "dry wt%", "dry vol%", "% by area", "% by number", "wt%"],
  ["square meters", "square centimeters", "square feet", "sq. m", "sq. cm", "cubic feet"],
  ["square meters per gram", "square meters per kilogram", "cubic meters per gram"],
  ["g per square meter", "g per square foot", "g per cubic meter", "g/sq ft", "g/sq m"],
  ["fluid ounces", "fluid drams", "US gallons", "US pints", "metric tons", "metric carats"],
  ["ohm", "ohm cm", "ohm m", "Ω cm", "Ω m", "ohm-inches", "ohm-meters", "ohms per square"],
  ["watt hours", "watt seconds", "newton meters", "newton centimeters", "N m", "N"],
  ["milli ohms", "milli amps", "kilo volts", "kilo watts"],
  ["kg", "kg force", "kg cm", "kg m", "pounds", "pounds force"],
  ["Pa", "Pa seconds", "Pa m1/2", "meters", "meters squared", "meters cubed"],
  ["psi gauge", "psi absolute", "bar gauge", "bar absolute", "bar(g)", "dB(A)", "dB(C)"],
  ["inches", "inches of water", "inches of mercury", "mm", "mm of mercury", "V AC", "V DC"],
  ["molar", "molar equivalents", "mole fraction", "mole ratio", "mol"],
  ["weight fraction", "weight ratio", "weight parts", "long tons", "foot candles", "foot pounds"],
  ["points Shore A", "points Shore D", "pounds per square inch gauge", "pounds per square inch"],
  ["g/mL", "g/ML", "μg", "μG", "G/L", "g/L", "cal", "Cal"],
]

test "units that differ in a later word are never taken for one, and each is quoted whole" {
  row = each(different_units)
  for claimed in row {
    wording = "4 to 6 {claimed}"
    expect claimed_ranges.in_wording(wording).map(each => each.name.words) == [wording]
    for ending in [".", " after curing.", " in all.", ", as a rule."] {
      passages = row.map(disclosed => "It has 5 {disclosed}{ending}")
      expect (
        wording,
        passages.filter(passage => not bars(wording, passage) is "" | "point outside"),
      ) == (wording, ["It has 5 {claimed}{ending}"])
    }
  }
}

test "a prefix's capital counts before any unit, and in any part of a compound" {
  root = each(
    "Ω",
    "ohm",
    "ohms",
    "Ohm",
    "rad",
    "rads",
    "mol",
    "bar",
    "Bar",
    "torr",
    "bit",
    "gauss",
    "eq",
    "eV",
    "ev",
    "Hz",
    "hz",
    "Sv",
    "amp",
    "J",
    "W",
    "rayl",
    "osm",
  )
  for (large, small) in [("M", "m"), ("P", "p")] {
    for frame in ["_", "_/cm", "_·cm", "_ cm", "g/_", "J per _"] {
      (ours, theirs) = (frame.replace("_", large + root), frame.replace("_", small + root))
      expect (ours, bars("4 to 6 {ours}", "It has 5 {theirs}.")) == (ours, "")
      expect (ours, bars("4 to 6 {ours}", "It has 5 {ours}.")) == (ours, "point inside")
    }
  }
}

test "what follows a whole unit, and how a word is spelled, don't make it another" {
  (claimed, disclosed) = each(
    ("phr silica", "phr carbon black"),
    ("psi", "psi nitrogen"),
    ("Torr", "torr argon"),
    ("mesh", "Mesh sieve"),
    ("parts", "Parts A"),
    ("months", "month later"),
    ("carbon atoms", "carbons"),
    ("degrees", "degree angle"),
    ("mmol", "mmol L-lysine"),
    ("g", "g m-xylene"),
    ("g", "g absolute ethanol"),
    ("g", "g second polymer"),
    ("mm", "mm thick"),
    ("wt%", "wt% micron sized silica"),
    ("parts by volume", "parts by volume glycerol"),
    ("mg/kg", "mg/kg body weight"),
    ("Shore A", "shore A hardness"),
    ("atomic %", "atomic percent boron"),
    ("square meters per gram", "square metres/gram"),
  )
  expect bars("4 to 6 {claimed}", "It has 5 {disclosed}.") == "point inside"
}
