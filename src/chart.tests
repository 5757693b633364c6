import ./samples

fn chart_of(case: Case, answers: [(Size, Size, Size, Verdict)], unmatched: [Record] = []) -> Text {
  var given = Verdicts.new()
  for (feature, document, passage, verdict) in answers {
    given.set(Question { feature, document, passage }, verdict)
  }

  markdown(case, given, unmatched)
}

test "a whole chart" {
  answers: List<(Size, Size, Size, Verdict)> = [
    (0, 1, 1, :discloses),
    (1, 1, 0, :discloses),
    (0, 0, 0, :partly),
    (2, 0, 1, :does_not),
  ]
  expect chart_of(samples.gel_case(), answers) == "# Claim chart\n\n{preface}\n\n" + """
    ## Documents

    - D1 abel.txt
    - D2 baker.txt

    ## Claims

    | Claim | Finding | D1 | D2 |
    |---|---|---|---|
    | Claim 1 | Fully covered by D2 (unstated: 1.1) | 0/2 | 2/2 |
    | Claim 2, with all of claim 1 | Not covered: 2.1 unfound | 0/3 | 2/3 |
    | Claim 3, with all of claim 2 | Not covered: 2.1, 3.1 unfound | 0/4 | 2/4 |

    ## What remains unfound

    - 2.1 a pH of 5 to 6
      - Needed by claims 2 and 3. 1 passage rejected. 1 likely passage not yet judged.
    - 3.1 menthol
      - Needed by claim 3. The word search found no likely passage.

    ## Features

    | Feature | D1 | D2 |
    |---|---|---|
    | 1.1 5 to 15 wt% glycerol | only in part | confirmed (unstated) |
    | 1.2 a xanthan thickener | no likely passage | confirmed |
    | 2.1 a pH of 5 to 6 | rejected | not yet judged |
    | 3.1 menthol | no likely passage | no likely passage |

    ## D1 abel.txt

    Fully covers no claim. No confirmed passage for 1.1, 1.2, 2.1, 3.1.

    ### 1.1 5 to 15 wt% glycerol

    [0001], line 1: **only in part**

    > “Glycerol is 8 wt%.”

    - “8 wt%” is contained in the claimed 5 to 15 wt%

    ## D2 baker.txt

    Fully covers claim 1. No confirmed passage for 2.1, 3.1.

    ### 1.1 5 to 15 wt% glycerol

    [0011], line 2: **confirmed**

    > “It has 10 to 20 wt% glycerol.”

    - “10 to 20 wt% glycerol” overlaps, but isn't contained in, the claimed 5 to 15 wt%

    ### 1.2 a xanthan thickener

    [0010], line 1: **confirmed**

    > “Xanthan thickens the gel.”

    """
}

test "features that are spread over two documents don't cover a claim" {
  chart = chart_of(samples.gel_case(), [(0, 0, 0, :discloses), (1, 1, 0, :discloses)])
  expect chart.contains(
    "| Claim 1 | Not covered: every feature is found, but not in one document |"
  )
  expect not chart.contains("Fully covered")
}

test "verdicts that no longer count are listed" {
  stale = Record {
    claim_label: "1",
    feature: "oil",
    document: "c",
    passage: "Oil.",
    verdict: :discloses,
  }

  expect chart_of(samples.gel_case(), [], [stale]).ends_with("- Claim 1, “oil”, in c: confirmed\n")
}

test "other people's words can't break a table or add markup" {
  case = samples.case_of("Claim 1\n- salt | <b>*ice*", [("a\n# b", "[salt](x) \x1b[2J")])
  chart = chart_of(case, [(0, 0, 0, :discloses)])
  expect chart.contains(`| 1.1 salt \| \<b>\*ice\* | confirmed |`) and chart.contains(`\[salt](x)`)
  expect not chart.contains("\x1b") and not chart.contains("\n# b")
}

test "the chart quotes both ends of a range, and lists no limit as a value" {
  passage = "The oxide has 0 < x < 1. It is fired from 70° C. (158° F.) to 90° C. (194° F.), "
    + "and the maximum drying temperature is 75 °C."
  case =
    samples.case_of("Claim 1\n- an oxide, 0.9 ≤ x ≤ 1.1, fired at 60 to 80 °C", [("a", passage)])
  overlaps = "overlaps, but isn't contained in, the claimed"
  expect chart_of(case, [(0, 0, 0, :discloses)]).lines().filter(line => line.starts_with("- “"))
    == [
      "- “0 \\< x \\< 1” {overlaps} 0.9 ≤ x ≤ 1.1 (neither has a unit)",
      "- “70° C. (158° F.) to 90° C. (194° F.)” {overlaps} 60 to 80 °C",
    ]
}

test "escaping loses no character of a quotation" (text: Text) {
  var shown = "", is_escaped = false
  for char in escape(text).chars {
    is_escaped = char == '\\' and not is_escaped
    if not is_escaped { shown.push_char(char) }
  }

  expect shown.char_list()
    == text.char_list().map(char => if char.is_unsafe_to_print() { '\u{fffd}' } else { char })
}

test "the chart quotes each range from its first word to its last" {
  wordings: List<Str> = [
    "_-# wt%",
    "about _% by weight to about #% by weight",
    "between _ wt% of the gel and # wt%",
    "_ wt%, based on the total weight of the composition, to # wt%",
    "at most # wt% and at least _ wt%",
    "_ wt% ≤ x ≤ # wt%",
  ]
  claimed = each(wordings).replace("_", "5").replace("#", "15")
  disclosed = each(wordings).replace("_", "8").replace("#", "20")
  case = samples.case_of("Claim 1\n- glycerol at {claimed}", [("a", "Glycerol is {disclosed}.")])
  expect chart_of(case, [(0, 0, 0, each(Verdict.discloses, Verdict.partly))])
    .contains("\n- “{disclosed}” overlaps, but isn't contained in, the claimed {claimed}")
}

// The lines below the quotation, once the only passage is confirmed for the only feature.
fn listed(feature: Str, passage: Str, choices: [Choice] = []) -> List<Text> {
  var given = Verdicts.new()
  given.set(Question { feature: 0, document: 0, passage: 0 }, :discloses, choices)
  chart = markdown(samples.case_of("Claim 1\n- {feature}", [("a", passage)]), given, [])
  chart.lines().filter(line => line.starts_with("- “")).map(line => Text(line))
}

test "her own ranges replace those of the wording, and are marked" {
  expect listed("5 to 9 wt% salt\n  range: at most 2 wt%; pH 5 to 6", "Salt is 1 wt%, at pH 7.")
    == [
      "- “1 wt%” is contained in the claimed at most 2 wt% (entered by the examiner)",
      "- “7” is outside the claimed pH 5 to 6 (entered by the examiner)",
    ]
  expect listed("5 to 9 wt% salt\n  range: none", "Salt is 1 wt%.").is_empty()
}

test "a claimed range with a choice lists only that one" {
  passage = "It has 11 wt% SLES and 2.5 wt% betaine, and is made at 20 °C or 30 °C."
  choice = samples.choice("1 to 3 wt%", passage, "2.5 wt%")
  expect listed("1 to 3 wt% betaine at 20 to 25 °C", passage, [choice]) == [
    "- “2.5 wt% betaine” is contained in the claimed 1 to 3 wt% — relied on",
    "- “20 °C” is contained in the claimed 20 to 25 °C",
    "- “30 °C” is outside the claimed 20 to 25 °C",
  ]
}

test "a range that she typed is marked, and escaped" {
  choice = samples.choice("12 carbon", "A lauryl group.", "12 carbon *atoms*")
  expect listed("12 carbon atoms", "A lauryl group.", [choice]) == [
    `- “12 carbon \*atoms\*” is the same as the claimed 12 carbon — relied on, as entered by the examiner`,
  ]
}
