import ./samples { pick }
import ./wordings { Ends, bars, quotes, read }

test "an inequality has both its ends, whichever way it's written" (
  ends: Ends,
  is_included: [Bool; 2],
  is_falling: Bool,
  choices: [u8; 5],
) {
  (space, unit) = (pick([" ", ""], choices[0]), pick(["", " wt%", "° C.", " psi"], choices[1]))
  measure = pick(["bare", "weight_share", "temperature", "psi"], choices[1])
  letter = pick(["x", "a", "m", "δ", "x+y", "1-x", "a/(a+b)", "D50", "the content"], choices[2])
  (strict, loose) = if is_falling { (">", ["≥", "≧", ">="]) } else { ("<", ["≤", "≦", "<="]) }
  signs = is_included.map(included => if included { pick(loose, choices[3]) } else { strict })
  parts = ["{ends.low}{unit}", signs[0], letter, signs[1], "{ends.high()}{unit}"]
  wording = (if is_falling { parts.reversed() } else { parts[..] }).join(space)

  sentence = pick(["_", "LixCoO2 (_) is used", "Here _ holds", "So _, as a rule"], choices[4])
    .replace("_", wording)
  open = if is_included[0] { "[" } else { "(" }
  close = if is_included[1] { "]" } else { ")" }
  expect read(sentence) == "{open}{ends.low},{ends.high()}{close} {measure}"
  expect quotes(sentence) == [wording.trim_suffix(".")]
}

test "an inequality with an end that can't be read isn't drawn" {
  wording = each(
    "1/3 ≤ x ≤ 0.9",
    "a ≤ x ≤ 1.1",
    "8 wt% ≤ x ≤ y",
    "0 ≤ x ≤ 1+y",
    "0 < x < y < 1",
    "0.9 ≤ x, y ≤ 1.1",
    "0.9 ≤ x ≥ 1.1",
    "1.1 < x < 0.9",
    "8 wt% ≤ x ≤ 20 vol%",
  )
  expect read(wording) == ""
}

test "each inequality has its own subject" {
  expect read("0<x<1, 2≤y≤3 and z>4") == "(0,1) bare; [2,3] bare; (4,) bare"
  expect read("5 ≤ pH ≤ 7 and 0 < x < 1") == "[5,7] acidity; (0,1) bare"
  expect read("The pH x satisfies 5 ≤ x ≤ 7") == "[5,7] acidity"
  expect read("Tween 20 < 5 wt%, at 25 °C >99% pure")
    == "[0,5) weight_share; [25,25] temperature; (99,) share"
}

test "a letter between two limits is one range" {
  (passage, expected) = each(
    ("The oxide has 0 < x < 1", "overlaps"),
    ("The oxide has 0.95 ≤ x ≤ 1.05", "inside"),
    ("The oxide has 0<x≤0.9", "touches"),
    ("The oxide has 0 < x < 0.9", "outside"),
    ("The oxide has 1.1 ≥ x ≥ 0.9", "same"),
    ("In the oxide, x is 0.5", "point outside"),
  )
  expect bars("LixCoO2 where 0.9 ≤ x ≤ 1.1", passage) == expected
  expect bars("5 to 15 wt% glycerol", "The glycerol content x satisfies 8 wt% ≤ x ≤ 20 wt%")
    == "overlaps"
}
