import ./wordings { Ends, bars, framed, glycerol, read }

// --- Any range ---

test "ranges with two ends" {
  for wording in [
    "5 to 15 wt%",
    "5-15 wt.%",
    "5 – 15% by weight",
    "from 5 wt% up to 15 wt%",
    "between 5 and 15 weight percent",
    "at least 5 but not more than 15 wt%",
    "10 ± 5 wt%",
    "5 wt% or more and 15 wt% or less",
    "at most 15 wt%, and at least 5 wt%",
    "50,000 ppm to 15 wt%",
  ] {
    expect read("water and {wording} of glycerol.") == "[5,15] weight_share"
  }

  expect read("more than 0 to less than 2 mM") == "(0,0.002) molarity"
  expect read("from about 5% to about 15%") == "~[5,15] share"
  expect read("−20 to -5 °C") == "[-20,-5] temperature"
  expect read("5°C-10°C") == "[5,10] temperature"
  expect read("a ratio of 10:1 to 1:4") == "[0.25,10] ratio"
  expect read("C8-C18, C₁₂ or C10-14 alkyl") == "[8,18] carbon; [12,12] carbon; [10,14] carbon"
  expect read("8 to 18 carbon atoms at 5 psi to 9 psi") == "[8,18] carbon; [5,9] psi"
}

test "ranges with one end" {
  expect read("up to 5 wt%") == "[0,5] weight_share"
  expect read("<5 wt%") == "[0,5) weight_share"
  expect read("does not contain more than 5 wt%") == "[0,5] weight_share"
  expect read("less than or equal to 5 °C") == "(,5] temperature"
  expect read("equal to or greater than 95 mol%") == "[95,100] mole_share"
  expect read("no less than about 300%") == "~[300,) share"
  expect read("6 or more carbons") == "[6,) carbon"
  expect read("below 5 °C and above 40 °C") == "(,5) temperature; (40,) temperature"
  expect read("5% or more preferably 8%") == "[5,5] share; [8,8] share"
}

test "a quantity knows where its wording is" {
  sentence = "It has ≥ 5 % (w/w) salt."
  expect find_all(sentence).map(found => Text(sentence[found.start..found.end])) == ["≥ 5 % (w/w)"]
}

const pieces: List<Str> = [
  "5", "10", "0.5", " ", " ", "-", " to ", " and ", "between ", "not ", "less than ", " or more",
  "wt%", "°C", "pH", "C", ":", "±", "/", "(", ")", ".", "about ", "x", "^", "salt", ", ", " or ",
  "<", "≥", " from ", " maximum ", " is ", " up to ", "; ", " preferably ", " higher", " Shore",
  " A", " square", "°", " at", " of ", " at least ", " at most ", "Ω", "M",
]

test "any wording gives quantities in order, that don't overlap" (choices: List<u8>) {
  sentence = choices.map(choice => pieces[Int(choice) % pieces.size]).join("")
  var end = 0
  for found in find_all(sentence) {
    expect end <= found.start < found.end <= sentence.size
    end = found.end
  }
}

test "everyday wording that only looks like a suffix, a name or a unit keeps its bar" {
  (sentence, meant) = each(
    ("It is stirred at 80 °C and later filtered", "[80,80] temperature"),
    ("With 5 to 9% glycerol the film is clear and softer", "[5,9] share"),
    ("It has 5 to 9% of an alkyl or lower alkoxy silane", "[5,9] share"),
    ("from 20 °C (room temperature) to 80 °C (reflux)", "[20,80] temperature"),
    ("Between 5% glycerol and 9% glycerol gives good results", "[5,9] share"),
    ("The filler is 5% or more and 9% or less because it cracks otherwise", "[5,9] share"),
    ("The filler is at least 5% and at most 9% (dry basis)", "[5,9] share"),
    ("A filler content of at least 5% and at most 9% is suitable", "[5,9] share"),
    ("C: 5% or more and 9% or less Si: 1%", "[5,9] share; [1,1] share"),
    ("Add 2 equiv NaH", "[2,2] equiv"),
    ("a 2 m gauge length", "[2,2] length"),
  )
  expect read(sentence) == meant
}

// --- Numbers that aren't amounts ---

test "names, references and unclear wording give no range" {
  for wording in [
    "PEG-40 oil",
    "1,3-butanediol",
    "H2O2",
    "C12H25",
    "claims 1 to 3",
    "10-3 M",
    "1/2 wt%",
    "5 to 12 500 ppm",
    "12 500 to 20,000 ppm",
    "1:2:3",
    "1:0",
    "100 °C ± 5%",
    "from 5 to more than 50 wt%",
    "-5 wt%",
    "less than 0 wt%",
    "compound 2a",
  ] {
    expect (wording, read(wording)) == (wording, "")
  }
}

test "the words that lead up to a range don't change it" (ends: Ends, frame: u8) {
  (wording, _) = framed(ends, "{ends.low} wt%", "{ends.high()} wt%", "[0", frame)
  leads =
    vocabulary.references.map(word => "In this {word}") + ["For example", "Such as", "Preferably"]
  for lead in leads { expect read("{lead} {wording} is used") == read(wording) }

  expect read("It takes for example {ends.low} to {ends.high()} s")
    == "[{ends.low},{ends.high()}] duration"
}

expect read("The yield for Example 3 rose, as in Table 2 - 5 wt%") == ""

test "\"for example\" doesn't make a range the number of an example" {
  expect bars(glycerol, "It has glycerol, for example 8 to 12 wt%") == "inside"
  expect bars(glycerol, "It has glycerol, for example 8 wt% or more and 12 wt% or less") == "inside"
}
