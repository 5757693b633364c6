import ./wordings { bars }

fn compare_texts(wording: Str, passage: Str) -> List<Comparison> {
  compare(claimed_ranges.in_wording(wording), passage)
}

fn relations(wording: Str, passage: Str) -> List<List<Relation>> {
  compare_texts(wording, passage).map(each => each.disclosed.map(disclosed => disclosed.relation))
}

fn warnings(wording: Str, passage: Str) -> List<Text> {
  compare_texts(wording, passage).flat_map(
    each => each.disclosed.flat_map(found => cautions(each.claimed.quantity, found.quantity))
  )
}

fn chosen_words(wording: Str, passage: Str, choice: Choice) -> Text {
  compare(claimed_ranges.in_wording(wording), passage, [choice])
    .map(
      each => each.chosen.map(found => found.quote(passage) + found.following(passage)) else "none"
    )
    .join(", ")
}

test "each claimed range meets the passage's ranges of its own kind" {
  wording = "5 to 15 wt% glycerol at 20 to 37 °C"
  passage = "Use 10–20 wt%, preferably 12 wt%, or 8 vol%, at 98.6 °F to 120 °F."
  expect relations(wording, passage) == [[:overlaps, :inside], [:touches]]
  expect relations(wording, "Use glycerol.") == [[], []]
  expect relations("a polysorbate 80 surfactant", "Use 5 wt%.").is_empty()
}

test "ends that floats would get wrong are compared exactly" {
  expect relations("0.07 to 0.29%", "700 to 2900 ppm") == [[:same]]
  expect relations("a ratio of 1:3 to 1:1", "0.3333333333333333:1 to 1:2") == [[:overlaps]]
  expect relations("less than 5 wt%", "1 to 5 wt%") == [[:overlaps]]
  expect relations("up to 5 wt%", "1 to 5 wt%") == [[:inside]]
}

// Words a range whose ends are in tenths of a percent by weight.
fn worded(low: Int, high: Int, style: Int) -> Text {
  (a, b) = ("{low / 10}.{low % 10}", "{high / 10}.{high % 10}")
  match style {
    0 => "{a} to {b} wt%"
    1 => "{a}–{b}% by weight"
    2 => "between {a} wt. % and {b} wt. %"
    3 => "not less than {a} and not more than {b} mass%"
    4 => "from {low * 1000} ppm to {b}% (w/w)"
    else => "{a.replace(".", ",")} wt% or more but {b.replace(".", ",")} wt% or less"
  }
}

type Tenths = Int where 0 <= it <= 12

test "however two ranges are worded, an overlap is never taken for containment" (
  first: [Tenths; 2],
  second: [Tenths; 2],
  styles: [u8; 2],
) {
  (claimed, disclosed) = (first.sorted(), second.sorted())
  wording = "salt at {worded(claimed[0], claimed[1], styles[0] % 6)}"
  passage = "The salt is {worded(disclosed[0], disclosed[1], styles[1] % 6)} of the gel."
  [[relation]] = relations(wording, passage) else panic("each has one range")
  expect (relation is :same | :inside)
    == (claimed[0] <= disclosed[0] and disclosed[1] <= claimed[1])
  expect (relation is :apart) == (disclosed[1] < claimed[0] or claimed[1] < disclosed[0])
}

test "what the numbers don't settle is pointed out" {
  warnings = compare_texts("5 to 15 wt%", "6 wt%, about 7 wt% or 8%").flat_map(
    each => each.disclosed.map(disclosed => cautions(each.claimed.quantity, disclosed.quantity))
  )
  expect warnings
    == [[], ["\"about\" is taken as exact"], ["only one side says by weight, volume or moles"]]
}

test "ppm by mole is compared as a percentage by moles is" {
  (by_weight, by_moles) = ("0.01 to 0.05 wt% water", "0.01 to 0.05 mol% water")
  passage = "It has 200 to 300 ppm by mole of water"
  expect bars(by_weight, passage) == ""
  expect bars(by_moles, passage) == "inside" and warnings(by_moles, passage).is_empty()

  plain = "It has 200 to 300 ppm of water"
  for wording in [by_weight, by_moles] {
    expect bars(wording, plain) == "inside"
    expect warnings(wording, plain) == ["only one side says by weight, volume or moles"]
  }
}

test "a choice is of one place in the passage, for one claimed range" {
  choice = Choice {
    claimed: claimed_ranges.Name { words: "1 to 3 wt%", nth: 2, count: 2 },
    words: "2 wt%",
    start: 15,
  }

  passage = "2 wt% salt and 2 wt% zinc"
  expect chosen_words("1 to 3 wt% salt and 1 to 3 wt% zinc", passage, choice) == "none, 2 wt% zinc"
  expect chosen_words("1 to 2 wt% salt and 1 to 3 wt% zinc", passage, choice) == "none, none"
}

test "a choice that can't be found or compared doesn't count" {
  (words, start) =
    each(("7", some(Size(2))), ("6", some(Size(3))), ("7 wt%", none), ("pH 7 or 8", none))
  choice = Choice { claimed: claimed_ranges.Name { words: "5 to 9" }, words, start }
  expect chosen_words("a pH of 5 to 9", "pH 7", choice) == "none"
  expect chosen_words("a pH of 5 to 9", "pH 7", Choice { ..choice, words: "7", start: 3 }) == "7"
  expect chosen_words("an HLB of 5 to 9", "pH 7", Choice { ..choice, words: "7", start: 3 })
    == "none"
}
