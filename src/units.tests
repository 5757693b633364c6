// Reads text that's a number and a unit, and nothing else.
fn amount(written: Str) -> (Measure, Fraction) {
  text = Tokens(written)
  (value, next) = text.number(0) else panic("{written} has no number")
  (unit, end) = read_unit(text, next) else panic("{written} has no unit")
  expect end == text.all.size
  (unit.measure, unit.to_base(value))
}

fn measure_of(written: Str) -> Measure? { read_unit(Tokens("5 {written}"), 1)?.0.measure }

test "conversions are exact" {
  equal_amounts: List<List<Str>> = [
    ["1 wt%", "1 wt. %", "1 wt.-%", "1% by weight", "1 % (w/w)", "1 Weight Percent", "10000 ppmw"],
    ["0.05%", "500 ppm", "500000 ppb", "0.05 per cent"],
    ["2 vol%", "2% v/v"],
    ["3 mol %", "3 mole percent"],
    ["0.9% w/v", "9 g/L", "9 mg/mL", "9000 µg/ml", "0.009 g/cm³"],
    ["0.15 M", "150 mM", "150000 μM", "0.15 mol/L"],
    ["37 °C", "37° C", "37ºC", "37℃", "98.6 °F", "310.15 K"],
    ["0.002 mm", "2 µm", "2000 nm"],
    ["1.5 h", "90 minutes", "5400 s", "0.0625 days"],
    ["1 atm", "1.01325 bar", "101.325 kPa", "0.101325 MPa", "1013.25 mbar", "101325 Pa"],
    ["2500 cP", "2500 mPa·s", "2500 mPa.s", "2.5 Pa s"],
    ["0.002 kg", "2 g", "2000 mg", "2000000 mcg"],
    ["0.002 L", "2 mL", "2000 µL"],
    ["20 kDa", "20,000 g/mol"],
  ]
  var measures = List<Measure>()
  for group in equal_amounts {
    (measure, value) = amount(group[0])
    expect not measures.has(measure)
    measures.push(measure)
    for written in group {
      expect amount(written).0 == measure and amount(written).1.compare(value) == 0
    }
  }
}

test "a compound unit isn't taken for its first part" {
  expect amount("5 °C/min").0 == :other("°C/min")
  expect amount("5 mg per kg").0 == amount("5 mg/kg").0
  expect amount("5 m²/g").0 == :other("m2/g") and amount("5 m2/g").0 == :other("m2/g")
  expect read_unit(Tokens("Mg"), 0) is none and read_unit(Tokens("glycerol"), 0) is none
}

test "no word of grammar changes the unit before it" {
  for spelling, unit in known_units {
    for word in ["in", "a", "as", "at", "an", "is", "it", "of", "on", "or", "to", "by", "and"] {
      expect read_unit(Tokens("{spelling} {word} water"), 0) == (unit, Tokens(spelling).all.size)
    }
  }
}

test "percentages of different things aren't compared" {
  expect not can_compare(:weight_share, :volume_share)
  expect not can_compare(:share, :mass_per_volume)
  expect can_compare(:share, :mole_share) and can_compare(:weight_share, :share)
}

test "no unit with more to it is taken for the unit alone" {
  rest = each(
    "/(m2·day)",
    " / (kg h)",
    "/°C",
    "^2",
    "^-1",
    "½",
    "1/2",
    "*h",
    "⋅h",
    "∙h",
    "•h",
    " dm-3",
    " dL⁻¹",
    " mmol-1",
    " KOH/g",
    " salt/kg",
  )
  for spelling, unit in known_units {
    taken = measure_of(spelling + rest)
    expect (spelling, taken is some(measure) and can_compare(measure, unit.measure))
      != (spelling, true)
  }
}

test "a percentage of one thing in another is of just those two, or is unknown" {
  bases: List<(Str, Str)> = [
    ("w", "mass"),
    ("wt", "mass"),
    ("weight", "mass"),
    ("m", "mass"),
    ("mass", "mass"),
    ("v", "volume"),
    ("vol", "volume"),
    ("volume", "volume"),
    ("mol", "moles"),
  ]
  frame = each("% _/#", "% (_/#)", "percent _/#", "% _ by #", "% _ in #", "% by _ per #")
  for (part, part_is) in bases {
    for (whole, whole_is) in bases {
      written = frame.replace("_", part).replace("#", whole)
      meant: Measure? = match (part_is, whole_is) {
        ("mass", "mass") => :weight_share
        ("volume", "volume") => :volume_share
        ("moles", "moles") => :mole_share
        ("mass", "volume") => :mass_per_volume
        else => none
      }

      taken = measure_of(written)
      if taken is not some(:other(_)) { expect "{written}: {[taken]}" == "{written}: {[meant]}" }
    }
  }
}

test "the next sentence doesn't change the unit before it" {
  for spelling, unit in known_units {
    for word in ["Weight", "Volume", "Mass", "Molar", "M", "Percent"] {
      expect (spelling, measure_of("{spelling}. {word} is")) == (spelling, unit.measure)
    }
  }
}

test "a share that says what it's by is of that kind, however small its parts are" {
  wholes: List<(Str, Int)> = [
    ("%", 100),
    ("percent", 100),
    ("ppm", 1_000_000),
    ("parts per million", 1_000_000),
    ("ppb", 1_000_000_000),
    ("parts per billion", 1_000_000_000),
  ]
  bases: List<(Measure, List<Str>)> = [
    (:weight_share, ["wt", "weight", "mass"]),
    (:volume_share, ["vol", "volume"]),
    (:mole_share, ["mol", "mole", "moles", "molar"]),
  ]
  frame = each("_ by #", "_ (by #)", "_ #", "_ (#)", "# _", "#-_", "_ on a # basis")
  for (sign, whole) in wholes {
    for (measure, words) in bases {
      for word in words {
        written = "{whole} {frame.replace("_", sign).replace("#", word)}"
        expect (written, read_unit(Tokens(written), 1)?.0.measure) == (written, measure)
        expect amount(written).1.compare(Fraction(100)) == 0
      }
    }

    expect measure_of("{sign} (mol/mol)") == :mole_share
  }
}
