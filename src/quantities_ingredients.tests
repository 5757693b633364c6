import ./wordings { bars, quotes, read }

// The names in each row are of different ingredients, however alike they look.
const lookalikes: List<List<Str>> = [
  ["component (a)", "component (b)", "component (A)", "component (1)", "component (a')"],
  ["component a", "component [b]", "component 2", "component (a1)", "component"],
  ["(a)", "(b)", "(i)", "(ii)"],
  ["silicon", "silicon carbide", "silicon based resin", "silicon-containing resin"],
  ["starch", "modified starch", "starch grafted with acrylate", "starch and sugar"],
  ["PEG", "PEG 400", "PEG-40", "PEG (Mw 200)", "PEG (Mw 600)"],
  ["silica", "silica (10 nm)", "silica (500 nm)", "silica gel", "silica + alumina"],
  ["a polymer", "another polymer", "a further polymer", "a second polymer"],
  ["resin", "resin composition", "mixture (a)", "mixture (b)"],
  ["a resin having acid groups", "a resin having amine groups", "a resin"],
  ["said resin", "said filler", "at least one oil", "one or more salts"],
  ["Co", "CO", "In", "As", "Be"],
  ["glycerol", "2-propanol", "1,3-butanediol", "C18 alcohol"],
  ["ethylene propylene copolymer", "propylene ethylene copolymer", "poly(ethylene glycol)"],
]

// In each of these, _ is the first limit's ingredient and # is the second's.
const limit_pairs: List<Str> = [
  "at least 10 wt% _ and at most 12 wt% #",
  "at most 12 wt% of _, but more than 10 wt% of #",
  "not less than 10 wt% of _ and not more than 12 wt% of #",
  "10 wt% or more of _ and 12 wt% or less of #",
  "10 wt% _ or more and 12 wt% # or less",
  "at least 10 g _ and at most 12 g #",
  "at least 10 wt% of _ and at most 12 wt%, based on the blend, of #",
  "at least 10 wt% (dry) of _ and at most 12 wt% (dry) of #",
  "from 10 wt% of _ up to 12 wt% of #",
  "from 10 wt% of _ to 12 wt% of #",
  "between 10 wt% of _ and 12 wt% of #",
]

fn is_joined(sentence: Str) -> Bool {
  quotes(sentence).any(quote => quote.contains("10 ") and quote.contains("12 "))
}

test "limits on two differently named ingredients never make one range" {
  names = each(lookalikes)
  var sentences = List<Text>()
  for first in names {
    for second in names.filter(name => name != first) {
      sentences.extend(limit_pairs.map(frame => frame.replace("_", first).replace("#", second)))
    }
  }

  expect sentences.filter(sentence => is_joined("It has {sentence}.")) == []
}

test "an ingredient that's named before its limit counts too" {
  opening = each(
    "a solids content of",
    "silicon at",
    "silicon in an amount of",
    "Si:",
    "a content of component (a) of",
  )
  for unit in ["wt%", "parts by weight", "g/L"] {
    expect not is_joined("It has {opening} at least 10 {unit} and less than 12 {unit} of water.")
  }

  for ending in ["", " of the gel", " of the total weight", " relative to the gel", " in water"] {
    expect read("It has {opening} at least 10 wt% and at most 12 wt%{ending}.")
      == "[10,12] weight_share"
  }
}

test "limits on one ingredient still make one range, however the sentence goes on" {
  name = each("glycerol", "component (a)", "silicon carbide", "PEG-40", "said resin", "(1)")
  for frame in limit_pairs {
    for ending in [".", " relative to the gel.", " in all.", " and is clear.", ", by weight."] {
      sentence = "It has {frame.replace("_", name).replace("#", name)}{ending}"
      expect [sentence].filter(each => not is_joined(each)) == []
    }
  }
}

test "limits that may be on one ingredient aren't drawn apart" {
  ending = each("gives a clear gel", "mixed with water", "(USP)", "is added")
  expect read("At least 10 wt% glycerol and at most 12 wt% glycerol {ending}.") is ""
    | "[10,12] weight_share"
}

test "limits on two labeled components aren't one range" {
  claimed = "8 to 14 wt% of component (a)"
  passage = "The blend has at least 10 wt% of component (_) and at most 12 wt% of component (#)."
  (first, second) = each(("a", "b"), ("1", "2"))
  expect bars(claimed, passage.replace("_", first).replace("#", second)) == "overlaps, overlaps"

  for whole in [
    passage.replace("_", first).replace("#", first),
    "The blend has at least 10 wt% and at most 12 wt% of component (a).",
  ] {
    expect bars(claimed, whole) == "inside" and bars("10 to 12 wt%", whole) == "same"
  }
}

test "two limits are one bar, two or none, as their names are the same, different or in doubt" {
  (name, expected) = each(
    ("Glycerol", "inside"),
    ("of the glycerol", "inside"),
    ("glycerol stearate", "overlaps, overlaps"),
    ("glycerol blend", ""),
  )
  passage = "The gel has at least 9 wt% glycerol and at most 12 wt% {name}."
  expect bars("8 to 14 wt% glycerol", passage) == expected
}
