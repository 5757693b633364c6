import ./samples { pick }
import ./wordings { Ends, bars, framed, read }

const named_measures: List<(Str, Str)> = [("pH", "acidity"), ("molecular weight", "molar_mass")]

test "a measure can be named before its numbers" {
  expect read("pH 7 buffer, or pH<4") == "[7,7] acidity; [0,4) acidity"
  expect read("The pH of the final lotion is 5 to 6, preferably 5.5, and its HLB is 12.")
    == "[5,6] acidity; [5.5,5.5] acidity; [12,12] bare"
  expect read("The pH was set as in Example 3 for polysorbate 80. It took 4 to 5.") == "[4,5] bare"
  expect read("a molecular weight of 10,000 to 50,000") == "[10000,50000] molar_mass"
}

test "naming pH before a number changes nothing about its range" (ends: Ends, choices: [u8; 4]) {
  labels: List<Str> = ["pH ", "pH", "a pH of ", "a pH value of ", "pH = "]
  low = "{pick(labels, choices[0])}{ends.low}"
  high = "{pick(labels + [""], choices[1])}{ends.high()}"
  (wording, interval) = framed(ends, low, high, "[0", choices[2])
  ending = pick([".", " throughout.", " with citric acid."], choices[3])
  if wording.contains("pH") {
    expect read("It is kept {wording}{ending}") == "{interval} acidity"
  }

  expect read("The pH is {wording}.") == "{interval} acidity"
}

test "a clause with its own subject reads as it would alone, whatever was named before it" {
  opening = each(
    "The _ is adjusted",
    "The _ of the gel was raised with soda",
    "The _ rises",
    "The gel has a high _",
    "Soda is added to raise the _ of the gel",
  )
  for link in [" and", ", and", ",", " but", " while", ", whereas", " so that", " until", " or"] {
    for clause in [
      "the HLB is 10 to 12",
      "the HLB is 12",
      "HLB = 10 to 12",
      "its density lies between 10 and 12",
      "the desired HLB should be at least 10",
      "the HLB of PEG-40 at 25 °C ranges from 10 to 12",
      "the HLB is measured and is then 10 to 12",
      "the oil has an HLB of 10 to 12",
      "an HLB of about 10 to 12 is chosen",
    ] {
      for (name, _) in named_measures {
        sentence = "{opening.replace("_", name)}{link} {clause}"
        expect (sentence, read(sentence)) == (sentence, read(clause))
      }
    }
  }
}

test "a named measure reaches its range as long as no other subject comes" {
  wording = each(
    "The _ is adjusted with soda and lime to",
    "The _ is adjusted with the acid and the base to",
    "The _ is adjusted with soda and a diluted acid to",
    "The _ is adjusted and kept at",
    "The _ is adjusted and maintained at a level of",
    "The _ is adjusted, and thus must finally be",
    "The _ is measured and it is",
    "The _ is measured and has a value of",
    "The _ is adjusted so that the value is",
    "The _ is adjusted, if soda is used, to",
    "The _ of the gel and the cream is",
    "The _ of the clear, aqueous gel is",
    "The _, when the gel is fresh, is",
    "The _ that the gel has is",
    "It is clear, and the _ of the gel or the cream is",
    "Soda is added and the _ is",
    "The _ is adjusted and the final _ is",
  )
  for (name, measure) in named_measures {
    expect read("{wording.replace("_", name)} 10 to 12") == "[10,12] {measure}"
  }
}

test "a measure that's named in an opening phrase doesn't reach the sentence's subject" {
  expect read("{each("At this pH", "After adjusting the pH")}, the HLB is 10 to 12")
    == "[10,12] bare"
}

test "pH may come before each number" {
  (passage, expected) = each(
    ("It is buffered from pH 6 to pH 8", "overlaps"),
    ("It is buffered between pH 6 and pH 8", "overlaps"),
    ("It is kept below pH 6", "overlaps"),
    ("It is kept above pH 7", "outside"),
  )
  expect bars("a pH of 5 to 7", passage) == expected
  expect bars("from pH 5 to pH 7", "The pH is 6") == "point inside"
}

test "another quantity isn't taken for a pH" {
  other = "The pH is adjusted and the HLB is 10 to 12"
  expect bars("a pH of 9 to 13", other) == "" and bars("an HLB of 9 to 13", other) == "inside"
  for passage in [
    "The pH is adjusted with soda and is then 10 to 12",
    "The pH of the gel, at 25 °C, is 10 to 12",
  ] {
    expect bars("a pH of 9 to 13", passage) == "inside"
  }
}
