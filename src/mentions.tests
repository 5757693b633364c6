// Those of some labels that meet each mention in the wording.
fn met_by(wording: Str) -> Text {
  labels: List<Str> = ["1", "2", "3", "3a", "3a/2", "3b", "3/2", "3/21", "4", "30"]
  find_all(wording)
    .map(mention => labels.filter(label => mention.is_met_by(label)).join(" "))
    .join("; ")
}

test "a number is met by itself and by its forms" {
  expect met_by("the gel of claim 3") == "3 3a 3a/2 3b 3/2 3/21"
  expect met_by("the gel of claim 3A, in the tube of claim 3/2.") == "3a 3a/2; 3/2"
  expect met_by("claims 3a to 3b") == "3a 3a/2 3b"
  expect met_by("claim 1(b), claim2's oil or claim 04.1") == "1; 2; 4"
  expect met_by("claims 4-99999999999999999999999") == "4 30"
}

test "the words after a list don't shorten it, and a number after it doesn't lengthen it" {
  expect met_by("the gel of {each("claim 1 or 2", "claims 1 to 2")} heated in oil") == "1 2"
  expect met_by("heating the gel of {each("claim 1 or 2", "claims 1-2")} to 30 °C") == "1 2"
  expect met_by("heating the gel of claims 1 to 2 to about 30 °C") == "1 2"
  expect met_by("giving the gel of claims 1 and 2 to a patient") == "1 2"
  expect met_by("adding the gel of claim 1 to {each("4 mL", "4 parts")} of water") == "1"
}

test "claims that are offered as alternatives are one mention" {
  expect met_by("Claim 1{each(" or", ", or", " and/or")} {each("claim", "claim no.")} 2") == "1 2"
  expect met_by("claim 1, claim 2{each("", ",")} or claim 4") == "1 2 4"
  expect met_by("claims 1 to 2 or claim 30, and 4 wt% oil") == "1 2 30"
}

test "claims that are joined in any other way are a mention each" {
  expect met_by("claim 1{each(" and", ",", ", and", " or the paste of")} claim 2") == "1; 2"
  expect met_by("claim 1, claim 2 and claim 4") == "1; 2; 4"
  expect met_by("claim 1 or claim 2{each(" and", ",")} claim 4") == "1 2; 4"
  expect met_by("claim 1 and claim 2 or claim 4") == "1; 2 4"
}

test "any claim meets a mention of the preceding ones, unless they're numbered too" {
  all = "1 2 3 3a 3a/2 3b 3/2 3/21 4 30"
  expect met_by("{each("any preceding claim", "the Previous Claims")}, with oil") == all
  expect met_by("the preceding claims 1 or 4") == "{all}; 1 4"
}

expect met_by("to reclaim 2 kg, as claimed 3 times in a claim, 4 in all") == ""

test "any wording can be read" (wording: Text) { _ = met_by("claims 1{wording}") }
