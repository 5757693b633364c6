import ./samples { pick }
import ./wordings { bars, glycerol, has_point, read }

// In each of these, _ is a limit or one end of a range.
const limit_clauses: List<Str> = [
  "it is added up to a concentration of _",
  "it is added up to a C12 alcohol content of _",
  "it should not exceed a level of _",
  "it is kept below a total content of _",
  "it is less than a level of _",
  "it is at least, as a rule, _",
  "it is ≤ roughly _",
  "it is limited to _",
  "it is present from _",
  "it is present from _ upwards",
  "it is present from a level of _",
  "it is present from a trace to _",
  "it is present from _ to saturation",
  "it is present at _ up to saturation",
  "it lies between _ and the solubility",
  "it lies between the solubility and _",
  "its range begins at _",
  "the upper limit of the glycerol content is preferably _",
  "the lower limit of the glycerol, sorbitol and xylitol content is _",
  "the upper limit of polysorbate 80 is _",
  "the upper limit is not particularly limited, but from the viewpoint of cost is _",
  "the upper limit, based on the total weight of the gel, is _",
  "the upper limit is, when the gel is used on skin, _",
  "the maximum content is _, more preferably _, and in some embodiments _",
  "the maximum for ethanol is _, and that of glycerol is _",
  "the minimum content (dry basis) is _",
  "as a maximum, the gel contains _",
  "_ is the upper limit",
  "_ glycerol, which is the maximum, is added",
  "it has _ glycerol at most",
  "it has _ (max.)",
  "it has _ of a glycerol that is used in the trade or less",
  "_ must not be exceeded",
  "it has _ or even less",
  "it has _ at the very most",
  "it has _ to roughly _",
  "it has _ to, for example, _",
  "it has more glycerol than a level of _",
]

// In each of these, _ is a single value, whatever other words are near it.
const value_clauses: List<Str> = [
  "the gel has _ glycerol",
  "glycerol is present at _",
  "Example 1 has _ glycerol and at least one oil",
  "at least one polyol is present at _",
  "the gel has _ glycerol with one or more of the oils",
  "the gel has _ ethanol or lower alcohols",
  "the gel is prepared from _ glycerol",
  "glycerol from Sigma is used at a level of _",
  "the gel described above has _ glycerol",
  "the gel has _ glycerol for maximum stability",
  "the gel has _ glycerol at room temperature or below",
  "the gel has _ glycerol to limit drying",
  "the gel has _ glycerol, which is within the claimed range",
  "a range of gels was made with _ glycerol",
  "apart from _ glycerol, the gel is water",
  "the gel is softer than the control at _ glycerol",
  "the gel has _ of a polyol, including but not limited to glycerol",
]

const amounts: List<Str> = ["12 wt%", "about 12% by weight", "12 °C", "12 mg/kg", "pH 12"]

fn capitalized(passage: Str) -> Text {
  passage.split_text(". ").map(part => part.first_bytes(1).upper_ascii() + part[1..]).join(". ")
}

test "a limit is never a point, and a value beside it still is" (choices: [u8; 4], is_first: Bool) {
  limit = pick(limit_clauses, choices[0]).replace("_", pick(amounts, choices[1]))
  expect not has_point("{limit}.")

  value = pick(value_clauses, choices[2]).replace("_", "7 wt%")
  link = pick([". ", "; "], choices[3])
  sentence = if is_first { "{value}{link}{limit}." } else { "{limit}{link}{value}." }
  expect read(capitalized(sentence)) == "[7,7] weight_share"
}

test "a limit's words reach no further than its own clause" {
  passage = each(
    "The maximum temperature is 80 °C, and the gel has 7 wt% glycerol",
    "The maximum water content is 80 wt%, and glycerol is present at 7 wt%",
    "There is no upper limit on water, but Example 1 has 7 wt% glycerol",
    "The upper limit is 20 wt%, but 7 wt% glycerol was used in Example 1",
    "To limit drying, the gel contains 7 wt% glycerol",
    "Within this range, 7 wt% is preferred",
    "Glycerol is 7 wt%, although the upper limit is not critical",
    "Glycerol is 7 wt% and the upper limit is 12 wt%",
    "It is heated up to a temperature of 80 °C with 7 wt% glycerol",
    "7 wt% glycerol is heated to a maximum temperature of 80 °C",
    "It has 12 wt% ethanol at most, and 7 wt% glycerol",
    "It has at least 5, 10 or 15 wt% ethanol and 7 wt% glycerol",
  )
  expect read(passage) == "[7,7] weight_share"
}

test "a range in an ingredient's name doesn't use up a limit's words" {
  expect read("the upper limit of C8-C18 alcohols is {each(amounts)}") == "[8,18] carbon"
}

test "a range uses up the words that introduce it" {
  opening = each("from", "in the range of", "ranging from", "within a range of from")
  expect read("It is {opening} 5 to 20 wt%, preferably 12 wt%.")
    == "[5,20] weight_share; [12,12] weight_share"
  expect read("12 wt% glycerol, at a pH {opening} 5 to 7") == "[12,12] weight_share; [5,7] acidity"
  expect read("over a period of 1 min under a pressure of 5 Pa or under argon")
    == "[60,60] duration; [5,5] pressure"
}

test "a limit isn't drawn as a single value" {
  expect bars(glycerol, "The gel contains 12 wt% glycerol or less") == "overlaps"
  expect bars(glycerol, "The gel contains 8 wt% or over of glycerol") == "overlaps"
  expect bars(glycerol, "Glycerol is added up to a concentration of 12 wt%") == ""
  expect bars(glycerol, "The upper limit of the glycerol content is preferably 12 wt%") == ""
  expect bars(glycerol, "The maximum glycerol content is 12 wt%") == ""
}

test "a real single value is still a point" {
  expect bars(glycerol, "Glycerol is present at 12 wt%") == "point inside"
  expect bars(glycerol, "Glycerol is present at 5 to 20 wt%, preferably 12 wt%")
    == "broader, point inside"
  expect bars(glycerol, "Example 1 has 12 wt% glycerol and water to 100 wt%")
    == "point inside, point outside"
}
