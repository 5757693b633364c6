fn worded(wording: Str) -> Feature { Feature { name: "1.1", owner: 0, wording, synonyms: [] } }

test "a digit outside the ranges and the mentions may hide a range, until she gives her own" {
  feature = worded(
    each(
      "a gel with a maximum water content of 2 wt%",
      "5 to 10 wt% glycerol and vitamin B3",
      "½ wt% salt",
      "the gel of claim 1, 5 to almost 10% oil",
      "the gel of claim 1 and 2-propanol",
    )
  )
  expect may_hide_one(feature)
  expect not may_hide_one(Feature { ..feature, ranges: each(List<Text>(), ["at most 2 wt%"]) })
}

test "other digits, and numbers in words, hide nothing" {
  expect not may_hide_one(
    worded(
      each(
        "heating at 60 to 80 °C for 1 to 2 hours",
        "the product of claim 1 or claim 2, with oil",
        "the gel of claims 1 to 3/2, 4a or 10, with 5 cm3 of oil",
        "at most two percent of water",
      )
    )
  )
}

test "ranges with the same words have different names" {
  expect of(worded("1 to 3 wt% betaine, 5 wt% salt and 1 to 3 wt% zinc")).map(each => each.name)
    == [
      Name { words: "1 to 3 wt%", nth: 1, count: 2 },
      Name { words: "5 wt%" },
      Name { words: "1 to 3 wt%", nth: 2, count: 2 },
    ]
}
