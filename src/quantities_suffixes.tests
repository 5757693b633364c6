import ./wordings { bars, has_point, read }

// Ways for a sentence to go on, none of which gives the same thing another amount.
const sequels: List<Str> = [
  ".",
  " glycerol.",
  " of the gel.",
  " poly-L-lysine.",
  " poly 4-vinylphenol.",
  " jelly and 3 g salt.",
  " highly purified 2-propanol.",
  " commonly used solvents with 3 g salt.",
  " specifically modified starch.",
  " 1,3-butanediol.",
  " 316 steel.",
  " relative to the total weight.",
  " relative to a total of 3 g.",
  " depending on the use.",
  " measured at 3 Pa.",
  " throughout.",
  " typically.",
  " preferably for 3 hours.",
  " initially, and is then dried.",
  " than that.",
  ", and is clear.",
]

// The bars of this amount's kind that leave out the value.
fn bars_without(value: Int, amount: Str, sentence: Str) -> List<Text> {
  measure = find_all(amount)[0].measure
  point =
    Range.of(End { value: Fraction(value) }, End { value: Fraction(value) }) else panic("a point")
  find_all(sentence)
    .filter(found => found.measure == measure and ranges.relate(found.range, point) == :apart)
    .map(found => "{found.quote(sentence)}, of: {sentence}")
}

test "however its sentence goes on, no bar stops where \"or more\" or the like says it doesn't" {
  (suffix, beyond) = each(
    ("or more", 90),
    ("or greater", 90),
    ("or higher", 90),
    ("or above", 90),
    ("or over", 90),
    ("or beyond", 90),
    ("or even more", 90),
    ("or possibly still higher", 90),
    ("or, if desired, a little more", 90),
    ("(or more)", 90),
    ("or less", 1),
    ("or lower", 1),
    ("or below", 1),
    ("or under", 1),
    ("or much less", 1),
  )
  openings: List<Str> = if beyond > 10 { ["", "1 to ", "up to ", "9 ± "] } else { ["", "9 ± "] }
  for opening in openings {
    for amount in ["2 wt%", "2 wt% glycerol", "2 wt% of polysorbate 80", "2 °C"] {
      for sequel in sequels {
        sentence = "It has {opening}{amount} {suffix}{sequel}"
        expect bars_without(beyond, amount, sentence) == []
      }
    }
  }
}

test "\"and higher\" and the like aren't lost either" {
  suffix = each("and higher", "and more", "and above", "and over", "and up", "or hotter")
  for opening in ["", "8 to "] {
    for sequel in sequels {
      // After a temperature, "and above 316 steel" reads just like "and above 50 psi".
      amounts_before: List<Str> = if sequel == " 316 steel." {
        ["10 wt%"]
      } else {
        ["10 wt%", "10 °C"]
      }

      for amount in amounts_before {
        expect bars_without(90, amount, "It is at {opening}{amount} {suffix}{sequel}") == []
      }
    }
  }

  expect read("It is at 10 °C and above 50 psi.") == "[10,10] temperature; (50,) psi"
}

expect read("5% or more than 8%") == "[5,5] share; (8,) share"
expect not has_point("5% or more than 5%")

test "\"or more preferably\" and the like bring in another amount" {
  adverb = each("preferably", "particularly", "typically", "specifically", "suitably", "usually")
  for link in [" or more", ", or more", " or even more", " and more", ", and still more"] {
    for lead in ["", ",", " from", " in the range of", " in an amount of"] {
      for name in ["", " glycerol"] {
        sentence = "It has 5 to 20 wt%{name}{link} {adverb}{lead} 10 to 12 wt% glycerol."
        expect (sentence, read(sentence)) == (sentence, "[5,20] weight_share; [10,12] weight_share")
      }
    }

    expect read("It has 5 wt%{link} {adverb} about 8 wt%.")
      == "[5,5] weight_share; ~[8,8] weight_share"
  }
}

test "a comparative that's about something else leaves a range its bar" {
  rest = each(
    "glycerol and one or more dyes",
    "glycerol and three or more dyes",
    "glycerol and more water",
    "glycerol or more preferably sorbitol",
    "glycerol, and more preferably the gel is clear",
    "ethanol or higher fatty alcohols",
    "of a trihydric or higher polyol",
    "glycerol at room temperature or above",
    "glycerol, for equal or better stability",
    "glycerol and is stirred for a day or longer",
    "glycerol, in air or under nitrogen",
    "glycerol. It may be softer or more fluid",
  )
  expect read("It has 8 to 12 wt% {rest}.") == "[8,12] weight_share"
}

test "\"or more\" is a limit before any ingredient" {
  claimed = "8 to 14 wt% poly(vinyl alcohol)"
  rest = each(
    "or more poly(vinyl alcohol)",
    "or more finely divided silica",
    "or more partially hydrolyzed PVA",
    "or greater poly(ethylene glycol)",
  )
  expect bars(claimed, "The film has 10 wt% {rest}.") == "overlaps"
  expect bars("10 to 100 wt%", "The film has 10 wt% {rest}.") == "same"
  expect bars("10 wt% {rest}", "The film has 20 wt% poly(vinyl alcohol).") == "point inside"
}

test "\"or higher\" after an ingredient is a limit, though the sentence goes on" {
  rest = each("or higher relative to the total weight", "or lower depending on the use")
  expect bars("8 to 14 wt% glycerol", "The gel has 10 wt% glycerol {rest}.") == "overlaps"
}

test "\"or more\" needn't be about the amount before it" {
  claimed = "8 to 14 wt% glycerol"
  expect bars(claimed, "The gel has 5 to 20 wt% or more preferably 10 to 12 wt% glycerol.")
    == "broader, inside"
  expect bars(claimed, "The gel has 10 wt% glycerol and one or more dyes.") == "point inside"
}

test "only a plain comparative is drawn as a limit, and any other takes the bar away" {
  expect bars("a size of 10 to 50 nm", "The size is 20 nm or smaller.") == "overlaps"
  expect bars("a size of 10 to 50 nm", "The size is 20 nm or finer.") == ""
}

test "after an ingredient, \"and up\" is about its amount, but \"and better\" needn't be" {
  claimed = "8 to 14 wt% glycerol"
  expect bars(claimed, "The gel has 10 wt% glycerol and up.") == ""
  expect bars(claimed, "The gel has 10 wt% glycerol and better stability.") == "point inside"
}
