import ./samples { pick }
import ./wordings { Ends, bars, glycerol, read }

const lower_limits: List<Str> = [
  "glycerol is at least _",
  "the glycerol content is _ or more",
  "the gel has more than _ glycerol",
  "the lower limit of glycerol is _",
  "glycerol is at least 0.5 wt%, preferably at least _",
  "glycerol is at least _ at 25 °C",
  "glycerol is at least 0.2, 0.5 or _",
  "glycerol is present from _",
]

const upper_limits: List<Str> = [
  " and at most _",
  ", and preferably _ or less",
  " but must not be more than _",
  " but should not be allowed to exceed _",
  " but is kept below _",
  " and, from the viewpoint of stickiness, less than _",
  ", with an upper limit of _",
  ", and the glycerol content is ≤ _",
  " and up to a concentration of _",
  " and at most 50 wt%, more preferably at most _",
]

test "a range that's drawn has both the ends that its sentence gives" (
  ends: Ends,
  choices: [u8; 2],
) {
  sentence = pick(lower_limits, choices[0]).replace("_", "{ends.low} wt%")
    + pick(upper_limits, choices[1]).replace("_", "{ends.high()} wt%")
  for found in read(sentence).split_text("; ") {
    if found is "" | "[25,25] temperature" { continue }
    expect found.starts_with("[{ends.low},") or found.starts_with("({ends.low},")
    expect found[3..].starts_with("{ends.high()}") or found[3..].starts_with("50")
  }
}

test "an end that isn't a number, or is given apart, still counts" {
  wording = each(
    "from room temperature up to 80 °C",
    "from a trace to less than 12 wt%",
    "from at least 8 wt% to saturation",
    "above 60 °C but below the boiling point",
    "x > 0, y > 0, x < 1 and y < 1",
    "0.9 ≤ x and x ≤ 1.1",
  )
  expect read(wording) == ""
}

test "the limits of different things are each drawn" {
  wording = each(
    "Glycerol is at least 5% and ethanol is at most 9%",
    "Glycerol is at least 5% of the gel, and the ethanol, if present, is at most 9% of the gel",
    "The gel has at least 5% sodium chloride and preferably at most 9% sodium sulfate",
    "It has 5% glycerol or more and 9% ethanol or less",
    "It has at least 5% glycerol with an ethanol content of at most 9%",
    "The yield is at least 5%. The loss is at most 9%",
    "It has at least 5% glycerol and at least one oil, at up to 9%",
  )
  expect read(wording) == "[5,) share; [0,9] share"
  expect read("x ≥ 1 and y ≤ 2") == "[1,) bare; (,2] bare"
  expect read("at least 5%, preferably at least 8%") == "[5,) share; [8,) share"
}

test "a range isn't drawn without one of its ends" {
  expect bars("at least 5 wt% glycerol, with an upper limit of 15 wt%", "Glycerol is 30 wt%")
    == "not one claimed bar"
  expect bars(glycerol, "Glycerol is at least 8 wt%, and preferably at most 12 wt%") == ""
}
