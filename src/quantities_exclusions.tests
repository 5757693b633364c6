import ./wordings { bars, quotes, read }

test "no bar takes in an end that its sentence excludes" {
  (range, end) = each(
    ("5% or less", 0),
    ("up to 5 wt%", 0),
    ("0 to 5%", 0),
    ("0 to 5%", 5),
    ("between 2 and 5 wt%", 2),
    ("at least 2%", 2),
    ("at most 5 °C", 0),
  )
  point = Range.of(End { value: Fraction(end) }, End { value: Fraction(end) }) else panic("a point")
  for name in ["", " Si", " of silicon"] {
    for exclusion in [
      " (excluding _)",
      " (not including _%)",
      " (exclusive of _)",
      " (_ is not included)",
      " [_ excluded]",
      " (except _)",
      " (but not _)",
      " (exclusive)",
      " (not inclusive)",
      ", excluding _,",
      " but not including _",
      ", exclusive of the end points,",
    ] {
      sentence = "It has {range}{name}{exclusion.replace("_", "{end}")} in all."
      wrong = find_all(sentence).filter(found => ranges.relate(found.range, point) != :apart)
      expect wrong.map(found => "{found.quote(sentence)}, of: {sentence}") == []
    }
  }
}

test "a range keeps its bar if zero is excluded, or something that's no end" {
  expect read("Si: {each("0.5% or less", "0 to 0.5%")} (excluding 0%), Mn: 1%")
    == "(0,0.5] share; [1,1] share"
  expect quotes("up to 5% Si, not including 0%, and Mn") == ["up to 5% Si, not including 0%"]
  expect read("1 to 5% solids{each(" (excluding water)", ", exclusive of water,")}")
    == "[1,5] share"
}

test "an end that's excluded afterwards isn't drawn as included" {
  expect bars("0.5% or less (excluding 0%) of Si", "It has 0 to 0.3% Si") == "overlaps"
  expect bars("0% Si", "It has Si: 0.5% or less (not including 0%)") == "outside"
  expect bars("5 to 10 wt% (exclusive) glycerol", "It has 10 wt% glycerol") == "not one claimed bar"
}
