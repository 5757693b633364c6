import ./samples { pick }

fn shown(end: End?) -> Text {
  value = end?.value.to_float() else return ""
  "{value}"
}

// Writes each quantity as an interval in its base unit.
fn read(sentence: Str) -> Text {
  find_all(sentence)
    .map(found => {
      open = if found.range.low?.is_included == true { "[" } else { "(" }
      close = if found.range.high?.is_included == true { "]" } else { ")" }
      hedge = if found.is_approximate { "~" } else { "" }
      measure = if found.measure is :other(name) { name } else { "{found.measure}" }
      "{hedge}{open}{shown(found.range.low)},{shown(found.range.high)}{close} {measure}"
    })
    .join("; ")
}

test "ranges with two ends" {
  for wording in [
    "5 to 15 wt%",
    "5-15 wt.%",
    "5 – 15% by weight",
    "from 5 wt% up to 15 wt%",
    "between 5 and 15 weight percent",
    "at least 5 but not more than 15 wt%",
    "10 ± 5 wt%",
    "5 wt% or more and 15 wt% or less",
    "at most 15 wt%, and at least 5 wt%",
    "50,000 ppm to 15 wt%",
  ] {
    expect read("water and {wording} of glycerol.") == "[5,15] weight_share"
  }

  expect read("more than 0 to less than 2 mM") == "(0,0.002) molarity"
  expect read("from about 5% to about 15%") == "~[5,15] share"
  expect read("−20 to -5 °C") == "[-20,-5] temperature"
  expect read("5°C-10°C") == "[5,10] temperature"
  expect read("a ratio of 10:1 to 1:4") == "[0.25,10] ratio"
  expect read("C8-C18, C₁₂ or C10-14 alkyl") == "[8,18] carbon; [12,12] carbon; [10,14] carbon"
  expect read("8 to 18 carbon atoms at 5 psi to 9 psi") == "[8,18] carbon; [5,9] psi"
}

test "ranges with one end" {
  expect read("up to 5 wt%") == "[0,5] weight_share"
  expect read("<5 wt%") == "[0,5) weight_share"
  expect read("does not contain more than 5 wt%") == "[0,5] weight_share"
  expect read("less than or equal to 5 °C") == "(,5] temperature"
  expect read("equal to or greater than 95 mol%") == "[95,100] mole_share"
  expect read("no less than about 300%") == "~[300,) share"
  expect read("6 or more carbons") == "[6,) carbon"
  expect read("below 5 °C and above 40 °C") == "(,5) temperature; (40,) temperature"
  expect read("5% or more preferably 8%") == "[5,5] share; [8,8] share"
}

test "a measure can be named before its numbers" {
  expect read("pH 7 buffer, or pH<4") == "[7,7] acidity; [0,4) acidity"
  expect read("The pH of the final lotion is 5 to 6, preferably 5.5, and its HLB is 12.")
    == "[5,6] acidity; [5.5,5.5] acidity; [12,12] bare"
  expect read("The pH was set as in Example 3 for polysorbate 80. It took 4 to 5.") == "[4,5] bare"
  expect read("a molecular weight of 10,000 to 50,000") == "[10000,50000] molar_mass"
}

test "amounts that only look like a range are kept apart" {
  expect read("add 5 g to 100 mL over 30 min")
    == "[5,5] mass; [0.1,0.1] volume; [1800,1800] duration"
}

test "names, references and unclear wording give no range" {
  for wording in [
    "PEG-40 oil",
    "1,3-butanediol",
    "H2O2",
    "C12H25",
    "claims 1 to 3",
    "10-3 M",
    "1/2 wt%",
    "5 to 12 500 ppm",
    "12 500 to 20,000 ppm",
    "1:2:3",
    "1:0",
    "100 °C ± 5%",
    "from 5 to more than 50 wt%",
    "-5 wt%",
    "less than 0 wt%",
    "compound 2a",
  ] {
    expect (wording, read(wording)) == (wording, "")
  }
}

test "a quantity knows where its wording is" {
  sentence = "It has ≥ 5 % (w/w) salt."
  expect find_all(sentence).map(found => Text(sentence[found.start..found.end])) == ["≥ 5 % (w/w)"]
}

const pieces: List<Str> = [
  "5", "10", "0.5", " ", " ", "-", " to ", " and ", "between ", "not ", "less than ", " or more",
  "wt%", "°C", "pH", "C", ":", "±", "/", "(", ")", ".", "about ", "x", "^", "salt", ", ", " or ",
  "<", "≥", " from ", " maximum ", " is ", " up to ", "; ", " preferably ", " higher", " Shore",
  " A", " square", "°", " at", " of ", " at least ", " at most ", "Ω", "M",
]

test "any wording gives quantities in order, that don't overlap" (choices: List<u8>) {
  sentence = choices.map(choice => pieces[Int(choice) % pieces.size]).join("")
  var end = 0
  for found in find_all(sentence) {
    expect end <= found.start < found.end <= sentence.size
    end = found.end
  }
}

test "a range isn't taken for two single values" {
  expect read("from about 20° C. to about 30° C. for 5 min. to 10 min. Then")
    == "~[20,30] temperature; [300,600] duration"
  expect read("-5°C to +10°C") == "[-5,10] temperature"
  expect read("from 5 wt% of the gel to 10 wt% of the gel") == "[5,10] weight_share"
  expect read("between 5% glycerol and 10% glycerol") == "[5,10] share"
  expect read("zero to 5 wt%") == "[0,5] weight_share"
  expect read("add 5 g of salt to 100 g of water") == "[5,5] mass; [100,100] mass"
  expect read("2% salt and water to 100%") == "[2,2] share; [100,100] share"
  expect read("2 wt% salt is added to the gel") == "[2,2] weight_share"
  for wording in ["5% glycerol to 10% glycerol", "5 vol% to 10 wt%", "12 500 to about 20,000 ppm"] {
    expect (wording, read(wording)) == (wording, "")
  }
}

test "a limit isn't taken for a single value, or for its opposite" {
  for wording in [
    "max. 5 wt%",
    "5 wt% maximum",
    "as much as 5 wt%",
    "without exceeding 5 wt%",
    "less than or equal 5 wt%",
    "5 wt% or less",
  ] {
    expect (wording, read(wording)) == (wording, "[0,5] weight_share")
  }

  expect read("up to, but not including, 5%") == "[0,5) share"
  expect read("equal or greater than 5%") == "[5,) share"
  for wording in [
    "must not be allowed to exceed 5%",
    "does not, in general, exceed 5%",
    "at least 5, 10 or 15 wt%",
    "at least 5%, 10%, or 15%",
  ] {
    expect (wording, read(wording)) == (wording, "")
  }
}

// The tests below word ranges whose ends they know, and expect to read those ends and no others.
type Step = Int where 1 <= it <= 6
type Ends { low: Step, width: Step }

fn Ends.high(self) -> Int { @low + @width }

fn quotes(sentence: Str) -> List<Text> { find_all(sentence).map(found => found.quote(sentence)) }

test "an inequality has both its ends, whichever way it's written" (
  ends: Ends,
  is_included: [Bool; 2],
  is_falling: Bool,
  choices: [u8; 5],
) {
  (space, unit) = (pick([" ", ""], choices[0]), pick(["", " wt%", "° C.", " psi"], choices[1]))
  measure = pick(["bare", "weight_share", "temperature", "psi"], choices[1])
  letter = pick(["x", "a", "m", "δ", "x+y", "1-x", "a/(a+b)", "D50", "the content"], choices[2])
  (strict, loose) = if is_falling { (">", ["≥", "≧", ">="]) } else { ("<", ["≤", "≦", "<="]) }
  signs = is_included.map(included => if included { pick(loose, choices[3]) } else { strict })
  parts = ["{ends.low}{unit}", signs[0], letter, signs[1], "{ends.high()}{unit}"]
  wording = (if is_falling { parts.reversed() } else { parts[..] }).join(space)

  sentence = pick(["_", "LixCoO2 (_) is used", "Here _ holds", "So _, as a rule"], choices[4])
    .replace("_", wording)
  open = if is_included[0] { "[" } else { "(" }
  close = if is_included[1] { "]" } else { ")" }
  expect read(sentence) == "{open}{ends.low},{ends.high()}{close} {measure}"
  expect quotes(sentence) == [wording.trim_suffix(".")]
}

test "an inequality with an end that can't be read isn't drawn" {
  wording = each(
    "1/3 ≤ x ≤ 0.9",
    "a ≤ x ≤ 1.1",
    "8 wt% ≤ x ≤ y",
    "0 ≤ x ≤ 1+y",
    "0 < x < y < 1",
    "0.9 ≤ x, y ≤ 1.1",
    "0.9 ≤ x ≥ 1.1",
    "1.1 < x < 0.9",
    "8 wt% ≤ x ≤ 20 vol%",
  )
  expect read(wording) == ""
}

test "each inequality has its own subject" {
  expect read("0<x<1, 2≤y≤3 and z>4") == "(0,1) bare; [2,3] bare; (4,) bare"
  expect read("5 ≤ pH ≤ 7 and 0 < x < 1") == "[5,7] acidity; (0,1) bare"
  expect read("The pH x satisfies 5 ≤ x ≤ 7") == "[5,7] acidity"
  expect read("Tween 20 < 5 wt%, at 25 °C >99% pure")
    == "[0,5) weight_share; [25,25] temperature; (99,) share"
}

// Returns a wording with these ends, and the interval that it means. `floor` is the measure's own.
fn framed(ends: Ends, low: Str, high: Str, floor: Str, frame: u8) -> (Text, Text) {
  (a, b) = (ends.low, ends.high())
  match frame % 8 {
    0 => ("from {low} to {high}", "[{a},{b}]")
    1 => ("between {low} and {high}", "[{a},{b}]")
    2 => ("{low} to {high}", "[{a},{b}]")
    3 => ("{low} - {high}", "[{a},{b}]")
    4 => ("above {low} but not more than {high}", "({a},{b}]")
    5 => ("{low} or higher and {high} or lower", "[{a},{b}]")
    6 => ("above {low}", "({a},)")
    else => ("below {high}", "{floor},{b})")
  }
}

test "naming pH before a number changes nothing about its range" (ends: Ends, choices: [u8; 4]) {
  labels: List<Str> = ["pH ", "pH", "a pH of ", "a pH value of ", "pH = "]
  low = "{pick(labels, choices[0])}{ends.low}"
  high = "{pick(labels + [""], choices[1])}{ends.high()}"
  (wording, interval) = framed(ends, low, high, "[0", choices[2])
  ending = pick([".", " throughout.", " with citric acid."], choices[3])
  if wording.contains("pH") {
    expect read("It is kept {wording}{ending}") == "{interval} acidity"
  }

  expect read("The pH is {wording}.") == "{interval} acidity"
}

test "a pH is joined only to another pH" {
  expect read("pH 6–pH 8") == "[6,8] acidity"
  expect quotes("from pH 6 to pH 8, or at pH 7") == ["pH 6 to pH 8", "7"]
  expect read("from about pH 6 to about pH 8, preferably 7") == "~[6,8] acidity; [7,7] acidity"
  expect read("above pH 5 and below 80 °C") == "(5,) acidity; (,80) temperature"
  expect read("Bring solution 2 to pH 7") == "[7,7] acidity"
  expect read("Add 5 wt% acid to pH 7") == "[5,5] weight_share; [7,7] acidity"
}

// The frames with two ends, whose first words say that a limit is coming.
type Opened = u8 where it is 0 | 1 | 4

test "an aside changes nothing about a range" (ends: Ends, frame: Opened, choices: [u8; 2]) {
  aside = pick(
    [
      ", based on the total weight of the composition,",
      ", relative to the total of (A) and (B),",
      ", based on 100 wt% of the gel,",
      " based on the total weight of the final composition",
      " (on a dry basis)",
      " [measured at 25 °C (77 °F)]",
      " of water-soluble PEG-40",
      " glycerol (USP), by dry weight,",
    ],
    choices[0],
  )
  (wording, interval) = framed(ends, "{ends.low} wt%{aside}", "{ends.high()} wt%", "[0", frame)
  ending = pick([".", ", based on the gel.", " in all. It is clear."], choices[1])
  expect read("It has {wording}{ending}") == "{interval} weight_share"
}

test "a restatement in brackets gets no bar" (ends: Ends, frame: u8, style: u8) {
  restated = [ends.low, ends.high()].map(degrees => {
    pick(["_° C. (#° F.)", "_ °C (about # °F)", "_°C [i.e., # K]"], style)
      .replace("_", "{degrees}")
      .replace("#", "{degrees + 40}")
  })

  (wording, interval) = framed(ends, restated[0], restated[1], "(", frame)
  expect read("It is kept {wording} all night.") == "{interval} temperature"
}

test "brackets that restate nothing keep their bars" {
  expect read("70 to 90° C. (158 to 194° F.)") == "[70,90] temperature"
  expect read("at 70° C. (158° F.)") == "[70,70] temperature"
  expect read("from 50 psi (345 kPa) to 99 psi (683 kPa)") == "[50,99] psi"
  expect read("at least 50 psi (345 kPa)") == "[50,) psi"
  expect read("at 50 psi (3 Pa)") == "[50,50] psi; [3,3] pressure"
  expect read("at least 500 cP (25 °C)") == "[500,) viscosity; [25,25] temperature"
  expect read("5 to 20 wt% (e.g. 12 wt%)") == "[5,20] weight_share; [12,12] weight_share"
  expect read("8 wt%, based on the gel, to 20 wt%") == "[8,20] weight_share"
  expect read("from 8, based on the gel, to 20 wt%") == "[8,20] weight_share"
  expect read("from 0 wt% (exclusive) to 5 wt%") == ""
}

test "separate amounts aren't joined across an aside" {
  expect read("Add 5 g, with stirring, to 100 g of water") == "[5,5] mass; [100,100] mass"
  expect read("Add 5 g (dry) to 100 g of water") == "[5,5] mass; [100,100] mass"
  expect read("2% salt, gum, water to 100%") == "[2,2] share; [100,100] share"
  expect read("2% salt, gum, up to 9% oil") == "[2,2] share; [0,9] share"
  expect read("2% salt (NaCl) with up to 9% oil") == "[2,2] share; [0,9] share"
  expect read("at least 2% salt and at most 9% oil") == "[2,) share; [0,9] share"
  expect read("at least 2% of (A) and at most 9% of (B)") == "[2,) share; [0,9] share"
  expect read("It was at 70° C. Heat it to 90° C.") == "[70,70] temperature; [90,90] temperature"
}

test "a limit's words may follow its ingredient" {
  name = each("", " glycerol", " of the PEG-40 oil", " glycerol,", ", based on the total weight,")
  upper = each("or less", "or under", "or lower", "and below", "and under")
  expect read("It has 12 wt%{name} {upper}.") == "[0,12] weight_share"
  lower = upper
    .replace("less", "more")
    .replace("under", "over")
    .replace("lower", "higher")
    .replace("below", "above")
  expect read("It has 8 wt%{name} {lower}.") == "[8,100] weight_share"
  expect read("It has 8 wt%{name} {lower} and 12 wt%{name} {upper}.") == "[8,12] weight_share"
}

fn has_point(sentence: Str) -> Bool {
  find_all(sentence).any(found => found.range.low == found.range.high)
}

// In each of these, _ is a limit or one end of a range.
const limit_clauses: List<Str> = [
  "it is added up to a concentration of _",
  "it is added up to a C12 alcohol content of _",
  "it should not exceed a level of _",
  "it is kept below a total content of _",
  "it is less than a level of _",
  "it is at least, as a rule, _",
  "it is ≤ roughly _",
  "it is limited to _",
  "it is present from _",
  "it is present from _ upwards",
  "it is present from a level of _",
  "it is present from a trace to _",
  "it is present from _ to saturation",
  "it is present at _ up to saturation",
  "it lies between _ and the solubility",
  "it lies between the solubility and _",
  "its range begins at _",
  "the upper limit of the glycerol content is preferably _",
  "the lower limit of the glycerol, sorbitol and xylitol content is _",
  "the upper limit of polysorbate 80 is _",
  "the upper limit is not particularly limited, but from the viewpoint of cost is _",
  "the upper limit, based on the total weight of the gel, is _",
  "the upper limit is, when the gel is used on skin, _",
  "the maximum content is _, more preferably _, and in some embodiments _",
  "the maximum for ethanol is _, and that of glycerol is _",
  "the minimum content (dry basis) is _",
  "as a maximum, the gel contains _",
  "_ is the upper limit",
  "_ glycerol, which is the maximum, is added",
  "it has _ glycerol at most",
  "it has _ (max.)",
  "it has _ of a glycerol that is used in the trade or less",
  "_ must not be exceeded",
  "it has _ or even less",
  "it has _ at the very most",
  "it has _ to roughly _",
  "it has _ to, for example, _",
  "it has more glycerol than a level of _",
]

// In each of these, _ is a single value, whatever other words are near it.
const value_clauses: List<Str> = [
  "the gel has _ glycerol",
  "glycerol is present at _",
  "Example 1 has _ glycerol and at least one oil",
  "at least one polyol is present at _",
  "the gel has _ glycerol with one or more of the oils",
  "the gel has _ ethanol or lower alcohols",
  "the gel is prepared from _ glycerol",
  "glycerol from Sigma is used at a level of _",
  "the gel described above has _ glycerol",
  "the gel has _ glycerol for maximum stability",
  "the gel has _ glycerol at room temperature or below",
  "the gel has _ glycerol to limit drying",
  "the gel has _ glycerol, which is within the claimed range",
  "a range of gels was made with _ glycerol",
  "apart from _ glycerol, the gel is water",
  "the gel is softer than the control at _ glycerol",
  "the gel has _ of a polyol, including but not limited to glycerol",
]

const amounts: List<Str> = ["12 wt%", "about 12% by weight", "12 °C", "12 mg/kg", "pH 12"]

test "a limit is never a point, and a value beside it still is" (choices: [u8; 4], is_first: Bool) {
  limit = pick(limit_clauses, choices[0]).replace("_", pick(amounts, choices[1]))
  expect not has_point("{limit}.")

  value = pick(value_clauses, choices[2]).replace("_", "7 wt%")
  link = pick([". ", "; "], choices[3])
  sentence = if is_first { "{value}{link}{limit}." } else { "{limit}{link}{value}." }
  expect read(capitalized(sentence)) == "[7,7] weight_share"
}

fn capitalized(passage: Str) -> Text {
  passage.split_text(". ").map(part => part.first_bytes(1).upper_ascii() + part[1..]).join(". ")
}

test "a limit's words reach no further than its own clause" {
  passage = each(
    "The maximum temperature is 80 °C, and the gel has 7 wt% glycerol",
    "The maximum water content is 80 wt%, and glycerol is present at 7 wt%",
    "There is no upper limit on water, but Example 1 has 7 wt% glycerol",
    "The upper limit is 20 wt%, but 7 wt% glycerol was used in Example 1",
    "To limit drying, the gel contains 7 wt% glycerol",
    "Within this range, 7 wt% is preferred",
    "Glycerol is 7 wt%, although the upper limit is not critical",
    "Glycerol is 7 wt% and the upper limit is 12 wt%",
    "It is heated up to a temperature of 80 °C with 7 wt% glycerol",
    "7 wt% glycerol is heated to a maximum temperature of 80 °C",
    "It has 12 wt% ethanol at most, and 7 wt% glycerol",
    "It has at least 5, 10 or 15 wt% ethanol and 7 wt% glycerol",
  )
  expect read(passage) == "[7,7] weight_share"
}

test "a range in an ingredient's name doesn't use up a limit's words" {
  expect read("the upper limit of C8-C18 alcohols is {each(amounts)}") == "[8,18] carbon"
}

test "a range uses up the words that introduce it" {
  opening = each("from", "in the range of", "ranging from", "within a range of from")
  expect read("It is {opening} 5 to 20 wt%, preferably 12 wt%.")
    == "[5,20] weight_share; [12,12] weight_share"
  expect read("12 wt% glycerol, at a pH {opening} 5 to 7") == "[12,12] weight_share; [5,7] acidity"
  expect read("over a period of 1 min under a pressure of 5 Pa or under argon")
    == "[60,60] duration; [5,5] pressure"
}

type Count = Int where 1 <= it <= 3

// Such as "6, 7 or 8 wt%".
fn alternatives(first: Int, count: Count, style: u8) -> Text {
  hedge = pick(["", "", "about "], style)
  unit = pick([" wt%", ""], style)
  items = List.filled_by(count - 1, at => "{hedge}{first + at}{unit}")
  last = "{hedge}{first + count - 1} wt%"
  if count == 1 { last } else { items.join(", ") + pick([" or ", ", or "], style / 6) + last }
}

test "a range with a choice of ends is drawn only if there's one of each" (
  counts: [Count; 2],
  choices: [u8; 3],
) {
  wording = pick(["from _ to #", "between _ and #", "_ to #", "from _ up to #"], choices[0])
    .replace("_", alternatives(6, counts[0], choices[1]))
    .replace("#", alternatives(20, counts[1], choices[2]))
  whole = if counts == [1, 1] { "[6,20] weight_share; " } else { "" }
  expect read("It has {wording} glycerol and 2 wt% salt.").replace("~", "")
    == "{whole}[2,2] weight_share"
}

test "a list of whole ranges, or of values, is still drawn" {
  expect read("from 1 to 9%, 2 to 8%, or 3-7%") == "[1,9] share; [2,8] share; [3,7] share"
  expect read("at 1%, 2% or 3%") == "[1,1] share; [2,2] share; [3,3] share"
  expect read("salt at 1%, 2 to 8% oil, 3% gum") == "[1,1] share; [2,8] share; [3,3] share"
  expect read("from 1 to 9%, preferably to 8%") == "[1,9] share"
  expect read("8%, preferably 10%, to 20%") == ""
  expect read("from 6% salt to 20% salt or 12% salt") == ""
  expect read("6 to 20% salt or 12% sugar") == "[6,20] share; [12,12] share"
  expect read("60 to 80 °C or 25 °C") == "[60,80] temperature; [25,25] temperature"
  expect read("1 to 5 g/to 8") == "[1,5] g/to"
  expect read("x<1, 2≤y≤3") == "(,1) bare; [2,3] bare"
}

const lower_limits: List<Str> = [
  "glycerol is at least _",
  "the glycerol content is _ or more",
  "the gel has more than _ glycerol",
  "the lower limit of glycerol is _",
  "glycerol is at least 0.5 wt%, preferably at least _",
  "glycerol is at least _ at 25 °C",
  "glycerol is at least 0.2, 0.5 or _",
  "glycerol is present from _",
]

const upper_limits: List<Str> = [
  " and at most _",
  ", and preferably _ or less",
  " but must not be more than _",
  " but should not be allowed to exceed _",
  " but is kept below _",
  " and, from the viewpoint of stickiness, less than _",
  ", with an upper limit of _",
  ", and the glycerol content is ≤ _",
  " and up to a concentration of _",
  " and at most 50 wt%, more preferably at most _",
]

test "a range that's drawn has both the ends that its sentence gives" (
  ends: Ends,
  choices: [u8; 2],
) {
  sentence = pick(lower_limits, choices[0]).replace("_", "{ends.low} wt%")
    + pick(upper_limits, choices[1]).replace("_", "{ends.high()} wt%")
  for found in read(sentence).split_text("; ") {
    if found is "" | "[25,25] temperature" { continue }
    expect found.starts_with("[{ends.low},") or found.starts_with("({ends.low},")
    expect found[3..].starts_with("{ends.high()}") or found[3..].starts_with("50")
  }
}

test "an end that isn't a number, or is given apart, still counts" {
  wording = each(
    "from room temperature up to 80 °C",
    "from a trace to less than 12 wt%",
    "from at least 8 wt% to saturation",
    "above 60 °C but below the boiling point",
    "x > 0, y > 0, x < 1 and y < 1",
    "0.9 ≤ x and x ≤ 1.1",
  )
  expect read(wording) == ""
}

test "the limits of different things are each drawn" {
  wording = each(
    "Glycerol is at least 5% and ethanol is at most 9%",
    "Glycerol is at least 5% of the gel, and the ethanol, if present, is at most 9% of the gel",
    "The gel has at least 5% sodium chloride and preferably at most 9% sodium sulfate",
    "It has 5% glycerol or more and 9% ethanol or less",
    "It has at least 5% glycerol with an ethanol content of at most 9%",
    "The yield is at least 5%. The loss is at most 9%",
    "It has at least 5% glycerol and at least one oil, at up to 9%",
  )
  expect read(wording) == "[5,) share; [0,9] share"
  expect read("x ≥ 1 and y ≤ 2") == "[1,) bare; (,2] bare"
  expect read("at least 5%, preferably at least 8%") == "[5,) share; [8,) share"
}

// The units in each row measure one thing, whether or not the table has them. Of two that can be
// converted, the smaller comes first.
const kindred_units: List<List<Str>> = [
  ["kPa", "MPa", "GPa", "Torr", "psi"],
  ["ms", "s", "hours", "days", "weeks"],
  ["ng", "mg", "g", "tonnes"],
  ["Å", "nm", "mm", "inches"],
  ["μg/kg", "mg/kg", "g/kg"],
  ["pM", "mM", "g/L", "ppm", "wt%", "vol%"],
]

// What's drawn without both of these ends, in a sentence that has one range.
fn fragments(sentence: Str, low: Str, high: Str) -> List<Text> {
  quotes(sentence)
    .filter(quote => not quote.contains(low) or not quote.contains(high))
    .map(quote => "{quote}, of: {sentence}")
}

test "whatever units its ends have, a range is drawn whole or not at all" {
  row = each(kindred_units)
  frames: List<Str> = [
    "_ to #",
    "_ - #",
    "_ up to #",
    "from _ to #",
    "between _ and #",
    "_ salt to # salt",
    "from _ salt to # salt",
    "at least _ and at most #",
    "_ or more, and preferably # or less",
    "at least 5, and preferably at most #",
    "_ to 70 or #",
    "2 to _ or #",
    "at least _ or #",
  ]
  for frame in frames {
    for at, first in row {
      for second in row[at..] {
        sentence = "It is " + frame.replace("_", "5 {first}").replace("#", "80 {second}")
        expect fragments(sentence, "5", "80") == []
      }
    }
  }
}

test "an amount that's given against another is still a value" {
  link = each("relative to", "with respect to", "based on")
  expect read("5 wt% {link} 100 parts of the mixture") == "[5,5] weight_share; [100,100] part"
}

test "whatever joins its ends, a range is drawn whole or not at all" {
  joiner = each(
    "to",
    "thru",
    "~",
    "˜",
    "∼",
    "〜",
    "―",
    "─",
    "--",
    "÷",
    "…",
    "...",
    "→",
    "\u{ad}",
    "to almost",
    "to approx",
    "to just under",
    "to slightly less than",
    "to very nearly",
    "to some",
  )
  for low in ["5", "5°", "5 °C", "5° C.", "(5)", "(-5 °C)"] {
    for space in [" ", ""] {
      if space == "" and joiner.starts_with("t") { continue }
      expect fragments("It is {low}{space}{joiner}{space}80° C. here", "5", "80") == []
    }
  }
}

test "a range with an end that can't be read isn't drawn" {
  end = each("twelve", "one hour", "one half", "1/2", "2/3 hours", "twenty-four hours", "overnight")
  for frame in ["_ to #", "_ - #", "_ to about #", "from _ to #", "at least _ and at most #"] {
    expect read("It takes " + frame.replace("_", end).replace("#", "80 hours")) == ""
    expect read("It takes " + frame.replace("_", "5 min").replace("#", end)) == ""
  }
}

test "a range that runs on into another isn't drawn" {
  expect read(each("5 to 10 to 20", "5-10-20", "5 ± 1 to 10 ± 1")) == ""
}

test "\"to\" beside a value needn't make it an end" {
  sentence = each(
    "It is heated to 80 °C",
    "It is kept at 80 °C to remove water",
    "It is kept at 80 °C to completely dry one side",
    "Raise the temperature to about 80 °C",
    "Heat the two phases to 80 °C",
    "Heat the gel of Example 3 slowly to 80 °C",
  )
  expect read(sentence).trim_prefix("~") == "[80,80] temperature"
}

expect read("5 °C--80 °C") == ""

// Expects the range that the wording means, or else no bar.
fn expect_right_or_absent(wording: Str, meant: Str) {
  found = read(wording)
  if not found.is_empty() { expect "{wording}: {found}" == "{wording}: {meant}" }
}

test "however a number is written, it's drawn at its own value or not at all" {
  (written, value) = each(
    ("0·5", "0.5"),
    ("12·75", "12.75"),
    ("10'000", "10000"),
    ("10’500", "10500"),
    ("½", "0.5"),
    ("1½", "1.5"),
    ("1 ½", "1.5"),
    ("1 1/2", "1.5"),
    ("2 3\u{2044}4", "2.75"),
    ("− 20", "-20"),
    ("- 20", "-20"),
    ("20 thousand", "20000"),
    ("1.5 million", "1500000"),
    ("2·10⁴", "20000"),
  )
  expect_right_or_absent("at {written} °C", "[{value},{value}] temperature")
  expect_right_or_absent("at least {written} °C", "[{value},) temperature")
  expect_right_or_absent("at {written} to 9000000 °C", "[{value},9000000] temperature")
  expect_right_or_absent("at -90 °C to {written} °C", "[-90,{value}] temperature")
}

test "a part that two ends may share isn't given to just one of them" {
  scale = each("million", "× 10⁶", "x 10^6")
  expect_right_or_absent("1 to 5 {scale} Da", "[1000000,5000000] molar_mass")
  expect_right_or_absent("(1 to 5) {scale} Da", "[1000000,5000000] molar_mass")
  expect_right_or_absent("5 ± 1 {scale}", "[4000000,6000000] bare")
  expect read("2 {scale} to 5 {scale} Da") == "[2000000,5000000] molar_mass"
  expect read("1,000 to 5 {scale} Da") == "[1000,5000000] molar_mass"

  expect_right_or_absent("1:{each("2-10", "2 to 10")}", "[0.1,0.5] ratio")
  expect_right_or_absent("10 to 50:100", "[0.1,0.5] ratio")
  expect read("2 to 5:1") == "[2,5] ratio"
  expect_right_or_absent("Component 2: 5 wt%", "[5,5] weight_share")
}

test "a time in two units is one time" {
  time = each("1 h 30 min", "1 hour and 30 minutes")
  expect_right_or_absent("for {time}", "[5400,5400] duration")
  expect_right_or_absent("for 30 min to {time}", "[1800,5400] duration")
  expect_right_or_absent("for {time} to 3 h", "[5400,10800] duration")
  expect read("for 30 min and 1 h") == "[1800,1800] duration; [3600,3600] duration"
}

test "no bar takes in an amount that its sentence forbids" {
  denial = each(
    "is not",
    "is never",
    "cannot be",
    "isn't",
    "can't be",
    "shouldn’t be",
    "DOESN'T contain",
    "is free of",
    "avoids",
  )
  thirty = Range.of(End { value: Fraction(30) }, End { value: Fraction(30) }) else panic("a point")
  for forbidden in [
    "more than 20 wt%",
    "less than 40 wt%",
    "20 wt% or more",
    "less than 5 wt% or more than 20 wt%",
    "below 5 wt%, or above 20 wt%",
    "above 50 wt% or below 40 wt%",
    "less than 5 or more than 20 wt%",
  ] {
    sentence = "It {denial} {forbidden}."
    wrong = find_all(sentence).filter(found => ranges.relate(found.range, thirty) != :apart)
    expect wrong.map(found => "{found.quote(sentence)}, of: {sentence}") == []
  }

  expect read("The free acid is less than 5%") == "[0,5) share"
  expect read("It is free of parabens and has less than 5% salt") == "[0,5) share"
}

test "no bar takes in an end that its sentence excludes" {
  (range, end) = each(
    ("5% or less", 0),
    ("up to 5 wt%", 0),
    ("0 to 5%", 0),
    ("0 to 5%", 5),
    ("between 2 and 5 wt%", 2),
    ("at least 2%", 2),
    ("at most 5 °C", 0),
  )
  point = Range.of(End { value: Fraction(end) }, End { value: Fraction(end) }) else panic("a point")
  for name in ["", " Si", " of silicon"] {
    for exclusion in [
      " (excluding _)",
      " (not including _%)",
      " (exclusive of _)",
      " (_ is not included)",
      " [_ excluded]",
      " (except _)",
      " (but not _)",
      " (exclusive)",
      " (not inclusive)",
      ", excluding _,",
      " but not including _",
      ", exclusive of the end points,",
    ] {
      sentence = "It has {range}{name}{exclusion.replace("_", "{end}")} in all."
      wrong = find_all(sentence).filter(found => ranges.relate(found.range, point) != :apart)
      expect wrong.map(found => "{found.quote(sentence)}, of: {sentence}") == []
    }
  }
}

test "a range keeps its bar if zero is excluded, or something that's no end" {
  expect read("Si: {each("0.5% or less", "0 to 0.5%")} (excluding 0%), Mn: 1%")
    == "(0,0.5] share; [1,1] share"
  expect quotes("up to 5% Si, not including 0%, and Mn") == ["up to 5% Si, not including 0%"]
  expect read("1 to 5% solids{each(" (excluding water)", ", exclusive of water,")}")
    == "[1,5] share"
}

test "a unit's letters may belong to another unit" {
  expect read("at 5 {each("mm Hg", "cm H2O", "mg%", "Pa sec")}").cut(' ').1
    is not some("length" | "mass" | "pressure")
  expect not read("a molecular weight of {each("10K to 50K", "10 K to 50 K")}")
    .contains("temperature")
  expect not read("PEG 20K").contains("temperature")
  expect read("5 parts by volume") != read("5 parts by mole")
  expect read("at 5 mW and a ratio of 1 to 3") == "[5,5] mW; [1,3] bare"
}

test "the words that lead up to a range don't change it" (ends: Ends, frame: u8) {
  (wording, _) = framed(ends, "{ends.low} wt%", "{ends.high()} wt%", "[0", frame)
  leads = references.map(word => "In this {word}") + ["For example", "Such as", "Preferably"]
  for lead in leads { expect read("{lead} {wording} is used") == read(wording) }

  expect read("It takes for example {ends.low} to {ends.high()} s")
    == "[{ends.low},{ends.high()}] duration"
}

expect read("The yield for Example 3 rose, as in Table 2 - 5 wt%") == ""

const named_measures: List<(Str, Str)> = [("pH", "acidity"), ("molecular weight", "molar_mass")]

test "a clause with its own subject reads as it would alone, whatever was named before it" {
  opening = each(
    "The _ is adjusted",
    "The _ of the gel was raised with soda",
    "The _ rises",
    "The gel has a high _",
    "Soda is added to raise the _ of the gel",
  )
  for link in [" and", ", and", ",", " but", " while", ", whereas", " so that", " until", " or"] {
    for clause in [
      "the HLB is 10 to 12",
      "the HLB is 12",
      "HLB = 10 to 12",
      "its density lies between 10 and 12",
      "the desired HLB should be at least 10",
      "the HLB of PEG-40 at 25 °C ranges from 10 to 12",
      "the HLB is measured and is then 10 to 12",
      "the oil has an HLB of 10 to 12",
      "an HLB of about 10 to 12 is chosen",
    ] {
      for (name, _) in named_measures {
        sentence = "{opening.replace("_", name)}{link} {clause}"
        expect (sentence, read(sentence)) == (sentence, read(clause))
      }
    }
  }
}

test "a named measure reaches its range as long as no other subject comes" {
  wording = each(
    "The _ is adjusted with soda and lime to",
    "The _ is adjusted with the acid and the base to",
    "The _ is adjusted with soda and a diluted acid to",
    "The _ is adjusted and kept at",
    "The _ is adjusted and maintained at a level of",
    "The _ is adjusted, and thus must finally be",
    "The _ is measured and it is",
    "The _ is measured and has a value of",
    "The _ is adjusted so that the value is",
    "The _ is adjusted, if soda is used, to",
    "The _ of the gel and the cream is",
    "The _ of the clear, aqueous gel is",
    "The _, when the gel is fresh, is",
    "The _ that the gel has is",
    "It is clear, and the _ of the gel or the cream is",
    "Soda is added and the _ is",
    "The _ is adjusted and the final _ is",
  )
  for (name, measure) in named_measures {
    expect read("{wording.replace("_", name)} 10 to 12") == "[10,12] {measure}"
  }
}

test "a measure that's named in an opening phrase doesn't reach the sentence's subject" {
  expect read("{each("At this pH", "After adjusting the pH")}, the HLB is 10 to 12")
    == "[10,12] bare"
}

// Ways for a sentence to go on, none of which gives the same thing another amount.
const sequels: List<Str> = [
  ".",
  " glycerol.",
  " of the gel.",
  " poly-L-lysine.",
  " poly 4-vinylphenol.",
  " jelly and 3 g salt.",
  " highly purified 2-propanol.",
  " commonly used solvents with 3 g salt.",
  " specifically modified starch.",
  " 1,3-butanediol.",
  " 316 steel.",
  " relative to the total weight.",
  " relative to a total of 3 g.",
  " depending on the use.",
  " measured at 3 Pa.",
  " throughout.",
  " typically.",
  " preferably for 3 hours.",
  " initially, and is then dried.",
  " than that.",
  ", and is clear.",
]

// The bars of this amount's kind that leave out the value.
fn bars_without(value: Int, amount: Str, sentence: Str) -> List<Text> {
  measure = find_all(amount)[0].measure
  point =
    Range.of(End { value: Fraction(value) }, End { value: Fraction(value) }) else panic("a point")
  find_all(sentence)
    .filter(found => found.measure == measure and ranges.relate(found.range, point) == :apart)
    .map(found => "{found.quote(sentence)}, of: {sentence}")
}

test "however its sentence goes on, no bar stops where \"or more\" or the like says it doesn't" {
  (suffix, beyond) = each(
    ("or more", 90),
    ("or greater", 90),
    ("or higher", 90),
    ("or above", 90),
    ("or over", 90),
    ("or beyond", 90),
    ("or even more", 90),
    ("or possibly still higher", 90),
    ("or, if desired, a little more", 90),
    ("(or more)", 90),
    ("or less", 1),
    ("or lower", 1),
    ("or below", 1),
    ("or under", 1),
    ("or much less", 1),
  )
  openings: List<Str> = if beyond > 10 { ["", "1 to ", "up to ", "9 ± "] } else { ["", "9 ± "] }
  for opening in openings {
    for amount in ["2 wt%", "2 wt% glycerol", "2 wt% of polysorbate 80", "2 °C"] {
      for sequel in sequels {
        sentence = "It has {opening}{amount} {suffix}{sequel}"
        expect bars_without(beyond, amount, sentence) == []
      }
    }
  }
}

test "\"and higher\" and the like aren't lost either" {
  suffix = each("and higher", "and more", "and above", "and over", "and up", "or hotter")
  for opening in ["", "8 to "] {
    for sequel in sequels {
      // After a temperature, "and above 316 steel" reads just like "and above 50 psi".
      amounts_before: List<Str> = if sequel == " 316 steel." {
        ["10 wt%"]
      } else {
        ["10 wt%", "10 °C"]
      }

      for amount in amounts_before {
        expect bars_without(90, amount, "It is at {opening}{amount} {suffix}{sequel}") == []
      }
    }
  }

  expect read("It is at 10 °C and above 50 psi.") == "[10,10] temperature; (50,) psi"
}

expect read("5% or more than 8%") == "[5,5] share; (8,) share"
expect not has_point("5% or more than 5%")

test "\"or more preferably\" and the like bring in another amount" {
  adverb = each("preferably", "particularly", "typically", "specifically", "suitably", "usually")
  for link in [" or more", ", or more", " or even more", " and more", ", and still more"] {
    for lead in ["", ",", " from", " in the range of", " in an amount of"] {
      for name in ["", " glycerol"] {
        sentence = "It has 5 to 20 wt%{name}{link} {adverb}{lead} 10 to 12 wt% glycerol."
        expect (sentence, read(sentence)) == (sentence, "[5,20] weight_share; [10,12] weight_share")
      }
    }

    expect read("It has 5 wt%{link} {adverb} about 8 wt%.")
      == "[5,5] weight_share; ~[8,8] weight_share"
  }
}

test "a comparative that's about something else leaves a range its bar" {
  rest = each(
    "glycerol and one or more dyes",
    "glycerol and three or more dyes",
    "glycerol and more water",
    "glycerol or more preferably sorbitol",
    "glycerol, and more preferably the gel is clear",
    "ethanol or higher fatty alcohols",
    "of a trihydric or higher polyol",
    "glycerol at room temperature or above",
    "glycerol, for equal or better stability",
    "glycerol and is stirred for a day or longer",
    "glycerol, in air or under nitrogen",
    "glycerol. It may be softer or more fluid",
  )
  expect read("It has 8 to 12 wt% {rest}.") == "[8,12] weight_share"
}

// The names in each row are of different ingredients, however alike they look.
const lookalikes: List<List<Str>> = [
  ["component (a)", "component (b)", "component (A)", "component (1)", "component (a')"],
  ["component a", "component [b]", "component 2", "component (a1)", "component"],
  ["(a)", "(b)", "(i)", "(ii)"],
  ["silicon", "silicon carbide", "silicon based resin", "silicon-containing resin"],
  ["starch", "modified starch", "starch grafted with acrylate", "starch and sugar"],
  ["PEG", "PEG 400", "PEG-40", "PEG (Mw 200)", "PEG (Mw 600)"],
  ["silica", "silica (10 nm)", "silica (500 nm)", "silica gel", "silica + alumina"],
  ["a polymer", "another polymer", "a further polymer", "a second polymer"],
  ["resin", "resin composition", "mixture (a)", "mixture (b)"],
  ["a resin having acid groups", "a resin having amine groups", "a resin"],
  ["said resin", "said filler", "at least one oil", "one or more salts"],
  ["Co", "CO", "In", "As", "Be"],
  ["glycerol", "2-propanol", "1,3-butanediol", "C18 alcohol"],
  ["ethylene propylene copolymer", "propylene ethylene copolymer", "poly(ethylene glycol)"],
]

// In each of these, _ is the first limit's ingredient and # is the second's.
const limit_pairs: List<Str> = [
  "at least 10 wt% _ and at most 12 wt% #",
  "at most 12 wt% of _, but more than 10 wt% of #",
  "not less than 10 wt% of _ and not more than 12 wt% of #",
  "10 wt% or more of _ and 12 wt% or less of #",
  "10 wt% _ or more and 12 wt% # or less",
  "at least 10 g _ and at most 12 g #",
  "at least 10 wt% of _ and at most 12 wt%, based on the blend, of #",
  "at least 10 wt% (dry) of _ and at most 12 wt% (dry) of #",
  "from 10 wt% of _ up to 12 wt% of #",
  "from 10 wt% of _ to 12 wt% of #",
  "between 10 wt% of _ and 12 wt% of #",
]

fn is_joined(sentence: Str) -> Bool {
  quotes(sentence).any(quote => quote.contains("10 ") and quote.contains("12 "))
}

test "limits on two differently named ingredients never make one range" {
  names = each(lookalikes)
  var sentences = List<Text>()
  for first in names {
    for second in names.filter(name => name != first) {
      sentences.extend(limit_pairs.map(frame => frame.replace("_", first).replace("#", second)))
    }
  }

  expect sentences.filter(sentence => is_joined("It has {sentence}.")) == []
}

test "an ingredient that's named before its limit counts too" {
  opening = each(
    "a solids content of",
    "silicon at",
    "silicon in an amount of",
    "Si:",
    "a content of component (a) of",
  )
  for unit in ["wt%", "parts by weight", "g/L"] {
    expect not is_joined("It has {opening} at least 10 {unit} and less than 12 {unit} of water.")
  }

  for ending in ["", " of the gel", " of the total weight", " relative to the gel", " in water"] {
    expect read("It has {opening} at least 10 wt% and at most 12 wt%{ending}.")
      == "[10,12] weight_share"
  }
}

test "limits on one ingredient still make one range, however the sentence goes on" {
  name = each("glycerol", "component (a)", "silicon carbide", "PEG-40", "said resin", "(1)")
  for frame in limit_pairs {
    for ending in [".", " relative to the gel.", " in all.", " and is clear.", ", by weight."] {
      sentence = "It has {frame.replace("_", name).replace("#", name)}{ending}"
      expect [sentence].filter(each => not is_joined(each)) == []
    }
  }
}

test "limits that may be on one ingredient aren't drawn apart" {
  ending = each("gives a clear gel", "mixed with water", "(USP)", "is added")
  expect read("At least 10 wt% glycerol and at most 12 wt% glycerol {ending}.") is ""
    | "[10,12] weight_share"
}

test "no word that marks a limit is taken for part of the unit before it" {
  opening =
    each("Tween 80 Content", "Grade 2 standard", "It has 5 mg/tablet", "At 50 Shore", "At 45°")
  marks = marker_nouns
    + marker_phrases
    + fixed_prefixes.flat_map(each => each.2)
    + ["lower than", "never above", "cannot exceed"]
  for mark in marks {
    for sentence in ["{opening} {mark} 12 wt%", "{opening} {mark.upper_ascii()} 12 wt%"] {
      expect [sentence].filter(each => read(each).contains("[12,12]")) == []
    }
  }
}

test "everyday wording that only looks like a suffix, a name or a unit keeps its bar" {
  (sentence, meant) = each(
    ("It is stirred at 80 °C and later filtered", "[80,80] temperature"),
    ("With 5 to 9% glycerol the film is clear and softer", "[5,9] share"),
    ("It has 5 to 9% of an alkyl or lower alkoxy silane", "[5,9] share"),
    ("from 20 °C (room temperature) to 80 °C (reflux)", "[20,80] temperature"),
    ("Between 5% glycerol and 9% glycerol gives good results", "[5,9] share"),
    ("The filler is 5% or more and 9% or less because it cracks otherwise", "[5,9] share"),
    ("The filler is at least 5% and at most 9% (dry basis)", "[5,9] share"),
    ("A filler content of at least 5% and at most 9% is suitable", "[5,9] share"),
    ("C: 5% or more and 9% or less Si: 1%", "[5,9] share; [1,1] share"),
    ("Add 2 equiv NaH", "[2,2] equiv"),
    ("a 2 m gauge length", "[2,2] length"),
  )
  expect read(sentence) == meant
}
