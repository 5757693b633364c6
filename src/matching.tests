fn suggested(wording: Str, paragraphs: [Str], synonyms: [Text] = []) -> List<Size> {
  documents = [Document("d", paragraphs.join("\n\n"))]
  index = Index(documents)
  query = index.query(Feature { name: "1.1", owner: 0, wording, synonyms })
  index.suggest([query], documents, 0)[0].map(each => each.passage)
}

expect terms("The Sulphates, thickened with 5 crèmes").map(term => term.text)
  == ["sulfate", "thicken", "creme"]

test "a passage needs the feature's own words, and not just its units or boilerplate" {
  paragraphs = ["It comprises 5 to 15 wt% of sand.", "Glycerol is added.", "Sulfites are not."]
  expect suggested("comprising 5 to 15 wt% of glycerol", paragraphs) == [1]
  expect suggested("a sulfate", paragraphs).is_empty()
  expect suggested("wherein it is", paragraphs).is_empty()
}

test "an ingredient that's named within a range is searched for" {
  paragraphs = ["Sand is 8 wt%.", "Glycerol is added."]
  expect suggested("from 5 wt% glycerol to 15 wt%", paragraphs) == [1]
}

test "wherever a feature names its subject, that's searched for, and its amounts aren't" {
  (wording, subject) = each(
    ("5 through 15 wt% glycerol", "glycerol"),
    ("glycerol in excess of 5 percent by weight", "glycerol"),
    ("between 5 wt% glycerol and 15 wt%", "glycerol"),
    ("from 5 wt% (50,000 ppm) of glycerol to 15 wt%", "glycerol"),
    ("12 wt% glycerol or less", "glycerol"),
    ("at least 5 wt% glycerol but at most 15 wt%", "glycerol"),
    ("5 wt% ≤ glycerol ≤ 15 wt%", "glycerol"),
    ("from 5 wt%, 6 wt% or 7 wt% to 15 wt% glycerol", "glycerol"),
    ("between pH 5 and pH 7", "ph"),
    ("below pH 6", "ph"),
    ("8 to 18 carbons", "carbon"),
  )
  feature = Feature { name: "1.1", owner: 0, wording, synonyms: [] }
  expect search_terms(feature)[0].keys() == [subject]
}

test "a rare word counts for more than a common one" {
  paragraphs = ["Sodium chloride.", "Sodium oleate.", "Sodium citrate.", "A benzoate salt."]
  expect suggested("sodium benzoate", paragraphs) == [3, 0, 1, 2]
}

test "a contained range comes before an overlapping one, and that before one that's apart" {
  paragraphs = ["Glycerol is 30 wt%.", "Glycerol is 10 to 20 wt%.", "Glycerol is 8 wt%."]
  expect suggested("5 to 15 wt% glycerol", paragraphs) == [2, 1, 0]
}

test "a synonym finds what the wording doesn't" {
  paragraphs = ["Water.", "SLES is the surfactant."]
  expect suggested("sodium laureth sulfate", paragraphs).is_empty()
  expect suggested("sodium laureth sulfate", paragraphs, ["sles"]) == [1]
}

test "only the best few of many passages are suggested" {
  paragraphs = List.filled_by(40, at => "Glycerol, batch {at}.")
  expect suggested("glycerol", paragraphs.map(text => text[..])) == [0, 1, 2, 3, 4]
}

// What a passage says of the feature's amount, and what that's worth.
table Amount | words: Str     | worth: Int {
  unstated   | "some"         | 0
  apart      | "30 wt%"       | 0
  unlike     | "10 vol%"      | 0
  overlap    | "12 to 20 wt%" | 20
  contained  | "10 wt%"       | 40
}

type RunSize = Int where 1 <= it <= 40

// Paragraphs in a row that differ only in a word that isn't searched for.
type Run { amount: Amount, has_both_words: Bool, size: RunSize }

test "wherever they stand, the five best passages by words and ranges are suggested" (
  runs: [Run; 4],
) {
  var paragraphs = List<Text>(), worths = List<Int>()
  for run in runs {
    name = if run.has_both_words { "sodium benzoate" } else { "benzoate" }
    for _ in 0..run.size {
      paragraphs.push("Batch B{paragraphs.size} has {run.amount.words} {name}.")
      worths.push(run.amount.worth)
    }
  }

  documents = [Document("d", paragraphs.join("\n\n"))]
  index = Index(documents)
  wording = "8 to 14 wt% sodium benzoate"
  query = index.query(Feature { name: "1.1", owner: 0, wording, synonyms: [] })
  all = index.rank(query, 0)
    .filter(each => each.score >= 25)
    .map(each => Match { ..each, score: each.score + worths[each.passage] })
    .sorted_by(each => -each.score)
  expect index.suggest([query], documents, 0)[0]
    == all.first_items(5).filter(each => 2 * each.score >= all[0].score)
}
