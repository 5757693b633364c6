import ./samples { pick }
import ./wordings { bars, glycerol, read }

type Count = Int where 1 <= it <= 3

// Such as "6, 7 or 8 wt%".
fn alternatives(first: Int, count: Count, style: u8) -> Text {
  hedge = pick(["", "", "about "], style)
  unit = pick([" wt%", ""], style)
  items = List.filled_by(count - 1, at => "{hedge}{first + at}{unit}")
  last = "{hedge}{first + count - 1} wt%"
  if count == 1 { last } else { items.join(", ") + pick([" or ", ", or "], style / 6) + last }
}

test "a range with a choice of ends is drawn only if there's one of each" (
  counts: [Count; 2],
  choices: [u8; 3],
) {
  wording = pick(["from _ to #", "between _ and #", "_ to #", "from _ up to #"], choices[0])
    .replace("_", alternatives(6, counts[0], choices[1]))
    .replace("#", alternatives(20, counts[1], choices[2]))
  whole = if counts == [1, 1] { "[6,20] weight_share; " } else { "" }
  expect read("It has {wording} glycerol and 2 wt% salt.").replace("~", "")
    == "{whole}[2,2] weight_share"
}

test "a list of whole ranges, or of values, is still drawn" {
  expect read("from 1 to 9%, 2 to 8%, or 3-7%") == "[1,9] share; [2,8] share; [3,7] share"
  expect read("at 1%, 2% or 3%") == "[1,1] share; [2,2] share; [3,3] share"
  expect read("salt at 1%, 2 to 8% oil, 3% gum") == "[1,1] share; [2,8] share; [3,3] share"
  expect read("from 1 to 9%, preferably to 8%") == "[1,9] share"
  expect read("8%, preferably 10%, to 20%") == ""
  expect read("from 6% salt to 20% salt or 12% salt") == ""
  expect read("6 to 20% salt or 12% sugar") == "[6,20] share; [12,12] share"
  expect read("60 to 80 °C or 25 °C") == "[60,80] temperature; [25,25] temperature"
  expect read("1 to 5 g/to 8") == "[1,5] g/to"
  expect read("x<1, 2≤y≤3") == "(,1) bare; [2,3] bare"
}

test "alternative ends aren't drawn as values" {
  passage = "Glycerol is present from 6 wt%, 8 wt%, or 10 wt% to 20 wt%, 25 wt%, or 30 wt%"
  expect bars(glycerol, passage) == ""
  expect bars(glycerol, "Glycerol is present from 6 wt% to 20 wt%, 14 wt%, or 12 wt%") == ""
}
