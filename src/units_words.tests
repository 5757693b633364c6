import ./claimed_ranges
import ./wordings { bars, glycerol }

test "the word after a unit isn't run into it" {
  expect bars("0.1 to 1 M salt", "The salt is 0.5 M in ethanol") == "point inside"
  expect bars("stirring for 1 to 9 min", "The salt is 5 M in water, in a pipe 5 m in length") == ""
}

test "a dash or a slash after a unit needn't make it another one" {
  expect bars("0.1 to 3 h", "It takes {each("0.5 h-1 h", "30 min-2 hours", "0.5h-3h")}") == "inside"
  expect bars("0.1 to 3 psi", "It is at 0.5 psi-2 psi") == "inside"
  expect bars("0.1 to 3 wt%", "It has 5000 ppm-1 wt%") == "inside"
  expect bars("1 to 9 g", "Add 5 g {each("laureth-2", "IL-2", "omega-3")}") == "point inside"
  expect bars("60 to 90 °C", "It cures at 80 °C/2 h") == "point inside"
}

test "a unit isn't taken for one that measures something else" {
  expect bars(glycerol, "It has 10% {each("m/v", "weight by volume", "(v/w)")} glycerol") == ""
  expect bars(glycerol, "Glycerol is 10%. Volume is lost on drying") == "point inside"
  expect bars("drying below 30 °C", "It has a molecular weight of 10K to 50K") == ""
  expect bars("a film of 1 to 20 mm", "The film is dried at 10 mm Hg") == ""
  expect bars("a pressure of 1 to 20 Pa", "Its viscosity is 10 Pa⋅s") == ""
  expect bars("0.001 to 1 wt% silica", "It expands by 50 ppm/°C") == ""
}

test "a unit that isn't in the table still meets its usual spellings" {
  (claimed, disclosed) = each(
    ("rpm", "RPM"),
    ("mL/min", "ml per min"),
    ("lb", "lbs"),
    ("mg kg-1", "mg kg⁻¹"),
    ("mg/100 ml", "mg per 100 mL"),
  )
  expect bars("1 to 9 {claimed}", "It is 5 {disclosed}") == "point inside"
}

test "what follows a whole unit, and how a word is spelled, don't make it another" {
  (claimed, disclosed) = each(
    ("phr silica", "phr carbon black"),
    ("psi", "psi nitrogen"),
    ("Torr", "torr argon"),
    ("mesh", "Mesh sieve"),
    ("parts", "Parts A"),
    ("months", "month later"),
    ("carbon atoms", "carbons"),
    ("degrees", "degree angle"),
    ("mmol", "mmol L-lysine"),
    ("g", "g m-xylene"),
    ("g", "g absolute ethanol"),
    ("g", "g second polymer"),
    ("mm", "mm thick"),
    ("wt%", "wt% micron sized silica"),
    ("parts by volume", "parts by volume glycerol"),
    ("mg/kg", "mg/kg body weight"),
    ("Shore A", "shore A hardness"),
    ("atomic %", "atomic percent boron"),
    ("square meters per gram", "square metres/gram"),
  )
  expect bars("4 to 6 {claimed}", "It has 5 {disclosed}.") == "point inside"
}

test "an amount isn't found inside a range of another unit that's spelled much like it" {
  (claimed, disclosed) = each(
    ("mW", "MW"),
    ("mHz", "MHz"),
    ("meV", "MeV"),
    ("mPa", "Mpa"),
    ("mbar", "Mbar"),
    ("g/L", "Mg/L"),
    ("ms", "mS"),
    ("ns", "N"),
    ("mm/min", "mM/min"),
    ("mg", "mg kg-1"),
    ("g", "g L⁻¹"),
    ("g cm-3", "g m-3"),
    ("°C", "°C min-1"),
    ("cm", "cm-1"),
    ("g", "g/10 min"),
    ("mg/10 mL", "mg/100 mL"),
    ("g per 1 kg", "g per 100 g"),
  )
  expect bars("0.001 to 9 {claimed}", "It is 5 {disclosed} in all") == ""
  expect bars("0.001 to 9 {disclosed}", "It is 5 {disclosed} in all") == "point inside"
}

test "an amount isn't compared with a range in a unit that only begins or looks the same" {
  (claimed, disclosed) = each(
    ("1 to 10 MΩ", "5 mΩ"),
    ("1 to 10 Mrad", "5 mrad"),
    ("40 to 60 Shore A", "50 Shore D"),
    ("60 to 90 degree Celsius", "70 degree Fahrenheit"),
    ("1 to 10 atomic % boron", "5 atomic ppm boron"),
    ("200 to 400 square meters per gram", "300 square centimeters per gram"),
  )
  expect bars(claimed, "It has {disclosed}.") == ""
}

expect bars("1 to 10 MΩ", "It has 5 MΩ.") == "point inside"

test "a prefix's capital counts before any unit, and in any part of a compound" {
  root = each(
    "Ω",
    "ohm",
    "ohms",
    "Ohm",
    "rad",
    "rads",
    "mol",
    "bar",
    "Bar",
    "torr",
    "bit",
    "gauss",
    "eq",
    "eV",
    "ev",
    "Hz",
    "hz",
    "Sv",
    "amp",
    "J",
    "W",
    "rayl",
    "osm",
  )
  for (large, small) in [("M", "m"), ("P", "p")] {
    for frame in ["_", "_/cm", "_·cm", "_ cm", "g/_", "J per _"] {
      (ours, theirs) = (frame.replace("_", large + root), frame.replace("_", small + root))
      expect (ours, bars("4 to 6 {ours}", "It has 5 {theirs}.")) == (ours, "")
      expect (ours, bars("4 to 6 {ours}", "It has 5 {ours}.")) == (ours, "point inside")
    }
  }
}

// No two units in a row are the same size, or else they measure different things.
const different_units: List<List<Str>> = [
  ["Shore A", "Shore D", "Shore OO", "Shore 00", "Shore", "Shore hardness C"],
  ["Shore-A", "Shore-D", "Shore (B)", "Shore (C)"],
  ["Rockwell B", "Rockwell C", "Asker C", "Asker F"],
  ["Saybolt Universal seconds", "Saybolt Furol seconds"],
  ["degree Celsius", "degree Fahrenheit", "degrees Brix", "degrees Baumé", "degrees", "deg. Plato"],
  ["° Brix", "° API", "°Bé", "°dH", "degree F", "degree C"],
  ["atomic %", "atomic ppm", "atomic ppb", "atomic mass units"],
  ["at%", "at. ppm", "dry wt%", "dry vol%", "% by area", "% by number", "wt%"],
  ["square meters", "square centimeters", "square feet", "sq. m", "sq. cm", "cubic feet"],
  ["square meters per gram", "square meters per kilogram", "cubic meters per gram"],
  ["g per square meter", "g per square foot", "g per cubic meter", "g/sq ft", "g/sq m"],
  ["fluid ounces", "fluid drams", "US gallons", "US pints", "metric tons", "metric carats"],
  ["ohm", "ohm cm", "ohm m", "Ω cm", "Ω m", "ohm-inches", "ohm-meters", "ohms per square"],
  ["watt hours", "watt seconds", "newton meters", "newton centimeters", "N m", "N"],
  ["milli ohms", "milli amps", "kilo volts", "kilo watts"],
  ["kg", "kg force", "kg cm", "kg m", "pounds", "pounds force"],
  ["Pa", "Pa seconds", "Pa m1/2", "meters", "meters squared", "meters cubed"],
  ["psi gauge", "psi absolute", "bar gauge", "bar absolute", "bar(g)", "dB(A)", "dB(C)"],
  ["inches", "inches of water", "inches of mercury", "mm", "mm of mercury", "V AC", "V DC"],
  ["molar", "molar equivalents", "mole fraction", "mole ratio", "mol"],
  ["weight fraction", "weight ratio", "weight parts", "long tons", "foot candles", "foot pounds"],
  ["points Shore A", "points Shore D", "pounds per square inch gauge", "pounds per square inch"],
  ["g/mL", "g/ML", "μg", "μG", "G/L", "g/L", "cal", "Cal"],
]

test "units that differ in a later word are never taken for one, and each is quoted whole" {
  row = each(different_units)
  for claimed in row {
    wording = "4 to 6 {claimed}"
    expect claimed_ranges.in_wording(wording).map(each => each.name.words) == [wording]
    for ending in [".", " after curing.", " in all.", ", as a rule."] {
      passages = row.map(disclosed => "It has 5 {disclosed}{ending}")
      expect (
        wording,
        passages.filter(passage => not bars(wording, passage) is "" | "point outside"),
      ) == (wording, ["It has 5 {claimed}{ending}"])
    }
  }
}
