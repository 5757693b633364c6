import ./samples { pick }
import ./wordings { Ends, bars, framed, read }

// The frames with two ends, whose first words say that a limit is coming.
type Opened = u8 where it is 0 | 1 | 4

test "an aside changes nothing about a range" (ends: Ends, frame: Opened, choices: [u8; 2]) {
  aside = pick(
    [
      ", based on the total weight of the composition,",
      ", relative to the total of (A) and (B),",
      ", based on 100 wt% of the gel,",
      " based on the total weight of the final composition",
      " (on a dry basis)",
      " [measured at 25 °C (77 °F)]",
      " of water-soluble PEG-40",
      " glycerol (USP), by dry weight,",
    ],
    choices[0],
  )
  (wording, interval) = framed(ends, "{ends.low} wt%{aside}", "{ends.high()} wt%", "[0", frame)
  ending = pick([".", ", based on the gel.", " in all. It is clear."], choices[1])
  expect read("It has {wording}{ending}") == "{interval} weight_share"
}

test "a restatement in brackets gets no bar" (ends: Ends, frame: u8, style: u8) {
  restated = [ends.low, ends.high()].map(degrees => {
    pick(["_° C. (#° F.)", "_ °C (about # °F)", "_°C [i.e., # K]"], style)
      .replace("_", "{degrees}")
      .replace("#", "{degrees + 40}")
  })

  (wording, interval) = framed(ends, restated[0], restated[1], "(", frame)
  expect read("It is kept {wording} all night.") == "{interval} temperature"
}

test "brackets that restate nothing keep their bars" {
  expect read("70 to 90° C. (158 to 194° F.)") == "[70,90] temperature"
  expect read("at 70° C. (158° F.)") == "[70,70] temperature"
  expect read("from 50 psi (345 kPa) to 99 psi (683 kPa)") == "[50,99] psi"
  expect read("at least 50 psi (345 kPa)") == "[50,) psi"
  expect read("at 50 psi (3 Pa)") == "[50,50] psi; [3,3] pressure"
  expect read("at least 500 cP (25 °C)") == "[500,) viscosity; [25,25] temperature"
  expect read("5 to 20 wt% (e.g. 12 wt%)") == "[5,20] weight_share; [12,12] weight_share"
  expect read("8 wt%, based on the gel, to 20 wt%") == "[8,20] weight_share"
  expect read("from 8, based on the gel, to 20 wt%") == "[8,20] weight_share"
  expect read("from 0 wt% (exclusive) to 5 wt%") == ""
}

test "separate amounts aren't joined across an aside" {
  expect read("Add 5 g, with stirring, to 100 g of water") == "[5,5] mass; [100,100] mass"
  expect read("Add 5 g (dry) to 100 g of water") == "[5,5] mass; [100,100] mass"
  expect read("2% salt, gum, water to 100%") == "[2,2] share; [100,100] share"
  expect read("2% salt, gum, up to 9% oil") == "[2,2] share; [0,9] share"
  expect read("2% salt (NaCl) with up to 9% oil") == "[2,2] share; [0,9] share"
  expect read("at least 2% salt and at most 9% oil") == "[2,) share; [0,9] share"
  expect read("at least 2% of (A) and at most 9% of (B)") == "[2,) share; [0,9] share"
  expect read("It was at 70° C. Heat it to 90° C.") == "[70,70] temperature; [90,90] temperature"
}

test "an aside doesn't split a range" {
  heated = "It is heated at from 70° C. (158° F.) to 90° C. (194° F.)"
  expect bars("heating at 60 to 80 °C", heated) == "overlaps"
  based = "Glycerol is present from 8 wt%, based on the total weight of the composition, to 20 wt%"
  expect bars("5 to 15 wt% glycerol", based) == "overlaps"
}
