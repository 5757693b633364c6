import ./wordings { bars, expect_right_or_absent, fragments, glycerol, read }

test "whatever joins its ends, a range is drawn whole or not at all" {
  joiner = each(
    "to",
    "thru",
    "~",
    "˜",
    "∼",
    "〜",
    "―",
    "─",
    "--",
    "÷",
    "…",
    "...",
    "→",
    "\u{ad}",
    "to almost",
    "to approx",
    "to just under",
    "to slightly less than",
    "to very nearly",
    "to some",
  )
  for low in ["5", "5°", "5 °C", "5° C.", "(5)", "(-5 °C)"] {
    for space in [" ", ""] {
      if space == "" and joiner.starts_with("t") { continue }
      expect fragments("It is {low}{space}{joiner}{space}80° C. here", "5", "80") == []
    }
  }
}

test "a range with an end that can't be read isn't drawn" {
  end = each("twelve", "one hour", "one half", "1/2", "2/3 hours", "twenty-four hours", "overnight")
  for frame in ["_ to #", "_ - #", "_ to about #", "from _ to #", "at least _ and at most #"] {
    expect read("It takes " + frame.replace("_", end).replace("#", "80 hours")) == ""
    expect read("It takes " + frame.replace("_", "5 min").replace("#", end)) == ""
  }
}

test "a range that runs on into another isn't drawn" {
  expect read(each("5 to 10 to 20", "5-10-20", "5 ± 1 to 10 ± 1")) == ""
}

test "\"to\" beside a value needn't make it an end" {
  sentence = each(
    "It is heated to 80 °C",
    "It is kept at 80 °C to remove water",
    "It is kept at 80 °C to completely dry one side",
    "Raise the temperature to about 80 °C",
    "Heat the two phases to 80 °C",
    "Heat the gel of Example 3 slowly to 80 °C",
  )
  expect read(sentence).trim_prefix("~") == "[80,80] temperature"
}

test "a time in two units is one time" {
  time = each("1 h 30 min", "1 hour and 30 minutes")
  expect_right_or_absent("for {time}", "[5400,5400] duration")
  expect_right_or_absent("for 30 min to {time}", "[1800,5400] duration")
  expect_right_or_absent("for {time} to 3 h", "[5400,10800] duration")
  expect read("for 30 min and 1 h") == "[1800,1800] duration; [3600,3600] duration"
}

test "an end isn't drawn alone because the rest of its range is oddly written" {
  heating = "heating at 25 to 85 °C"
  expect bars(heating, "It is heated at 20° to 30° C.") == "overlaps"
  expect bars(glycerol, "It has 2˜10 wt % glycerol") == "overlaps"
  expect bars(glycerol, "It has 2 to almost 10 wt% glycerol") == ""
  expect bars(heating, "It is heated at 80 °C to reflux") == ""
  expect bars("below 90 °C", "It is kept above room temperature and below 80 °C") == ""
}

test "part of a number isn't taken for the whole of it" {
  expect bars("4 to 6 wt% glycerol", "It has 0·5 wt% glycerol") == ""
  expect bars("10 to 40 °C", "It is kept at from − 20 to 30 °C") == ""
  expect bars("0.5 to 1 h", "It is stirred for 30 minutes to 1 hour 30 minutes") == ""
  expect bars("a ratio of 1:2 to 10:1", "The ratio is 1:2-10") == ""
  expect bars("1 to 3 million Da", "It has 500,000 to 2 million Da") == "not one claimed bar"
  expect bars("1000000 to 3000000 Da", "It has 500,000 to 2 million Da") == "overlaps"
}
