fn relations(wording: Str, passage: Str) -> List<List<Relation>> {
  compare(wording, passage).map(each => each.disclosed.map(disclosed => disclosed.relation))
}

test "each claimed range meets the passage's ranges of its own kind" {
  wording = "5 to 15 wt% glycerol at 20 to 37 °C"
  passage = "Use 10–20 wt%, preferably 12 wt%, or 8 vol%, at 98.6 °F to 120 °F."
  expect relations(wording, passage) == [[:overlaps, :inside], [:touches]]
  expect relations(wording, "Use glycerol.") == [[], []]
  expect relations("a polysorbate 80 surfactant", "Use 5 wt%.").is_empty()
}

test "ends that floats would get wrong are compared exactly" {
  expect relations("0.07 to 0.29%", "700 to 2900 ppm") == [[:same]]
  expect relations("a ratio of 1:3 to 1:1", "0.3333333333333333:1 to 1:2") == [[:overlaps]]
  expect relations("less than 5 wt%", "1 to 5 wt%") == [[:overlaps]]
  expect relations("up to 5 wt%", "1 to 5 wt%") == [[:inside]]
}

test "what the numbers don't settle is pointed out" {
  warnings = compare("5 to 15 wt%", "6 wt%, about 7 wt% or 8%")
    .flat_map(each => each.disclosed.map(disclosed => cautions(each.claimed, disclosed.quantity)))
  expect warnings
    == [[], ["\"about\" is taken as exact"], ["only one side says by weight, volume or moles"]]
}
