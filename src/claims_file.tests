import ./samples { pick }

fn feature_names(application: Application, at: Size) -> List<Text> {
  application.claims[at].features.keys().map(feature => application.features[feature].name)
}

fn mistake(text: Str) -> (Int, Problem)? {
  _ = parse(text) catch e { return (e.line, e.problem) }
  none
}

test "a claim inherits through every generation, and from several parents" {
  application = parse("""
    Claim 1
    - water
    - salt
    Claim 2 depends on 1
    - sugar
    claim 3 depends on claim 1.
    - lemon
    Claim 4 depends on claims 2, and 3:
    - ice
    Claim 5
    - sand
    """)
  expect feature_names(application, 1) == ["1.1", "1.2", "2.1"]
  expect feature_names(application, 2) == ["1.1", "1.2", "3.1"]
  expect feature_names(application, 3) == ["1.1", "1.2", "2.1", "3.1", "4.1"]
  expect feature_names(application, 4) == ["5.1"]
  expect application.name_claims(application.claims_with(0)) == "claims 1, 2, 3 and 4"
  expect application.heading(3) == "Claim 4, with all of claims 2 and 3"
}

test "a feature can wrap, and have synonyms" {
  application = parse(
    "\u{feff}# Filed 2026\r\nClaim 1\r\n- ice\r\nClaim 4/2 depends on 1\r\n- the salt of\r\n  claim 1,  at\r\n"
      + "  -5 °C\r\n  Also: NaCl; 1,2-diol;\r\n"
  )
  expect application.features[1..] == [
    claims.Feature {
      name: "4/2.1",
      owner: 1,
      wording: "the salt of claim 1, at -5 °C",
      synonyms: ["nacl", "1,2-diol"],
    },
  ]
}

test "each mistake is refused, with its line" {
  first = "Claim 1\n- water\n"
  expect mistake("\n# nothing\n") == (1, :no_claims)
  expect mistake("- water") == (1, :unknown_line)
  expect mistake("Claim 1\n  water") == (2, :unknown_line)
  expect mistake(first + "and salt") == (3, :unknown_line)
  expect mistake(first + "  Also:\n\n# ice\n  brine") == (6, :late_wording)
  expect mistake(first + "-") == (3, :empty_feature)
  expect mistake(first + "- water") == (1, :repeated_feature)
  expect mistake(first + "Claim 1\n- salt") == (3, :repeated_claim)
  expect mistake(first + "Claim 2 depends on 1") == (3, :no_features)
  expect mistake(first + "Claim 2 depends on 2\n- salt") == (3, :unknown_parent)
  expect mistake(first + "Claim 2 depends on claim\n- salt") == (3, :bad_heading)
  expect mistake(first + "Claim 2 depends on 1, with salt\n- ice") == (3, :bad_heading)
  expect mistake(first + "Claim 3 depends on 1 or 2\n- ice") == (3, :alternatives)
}

test "a mark after a claim's own number withdraws just that claim" {
  mark = each(" (withdrawn)", " (Withdrawn)", "  (WITHDRAWN),", "(withdrawn)")
  application = parse(
    "Claim 1\n- a gel\nClaim 2{mark}.\n- salt\nClaim 3a{mark} depends on 1 and 2\n- ice\n"
      + "Claim 4 depends on 3a\n- the gel of\n  claim 2 (withdrawn)"
  )
  expect application.claims.map(each => each.is_withdrawn) == [false, true, true, false]
  expect feature_names(application, 3) == ["1.1", "2.1", "3a.1", "4.1"]
}

test "a mark anywhere else in a heading is refused" {
  (heading, problem) = each(
    ("Claim 2 withdrawn", Problem.misplaced_mark),
    ("Claim 2 withdrawn depends on 1", Problem.misplaced_mark),
    ("Claim 2 depends on 1 (withdrawn)", Problem.misplaced_mark),
    ("Claim 2 depends on (Withdrawn) 1", Problem.misplaced_mark),
    ("Claim 2 (withdrawn) (withdrawn)", Problem.misplaced_mark),
    ("Claim 2 (withdrawn) depends on 1(withdrawn)", Problem.misplaced_mark),
    ("Claim (withdrawn) 2", Problem.bad_heading),
    ("Claim (withdrawn)", Problem.bad_heading),
    ("Claim 2 (withdrawn) 1", Problem.bad_heading),
    ("Claim 2 (canceled)", Problem.bad_heading),
    ("(withdrawn) Claim 2", Problem.unknown_line),
  )
  expect mistake("Claim 1\n- water\n{heading}\n- salt") == (3, problem)
}

test "a withdrawn claim is checked like any other" {
  first = "Claim 1\n- water\n"
  expect mistake(first + "Claim 1 (withdrawn)\n- salt") == (3, :repeated_claim)
  expect mistake(first + "Claim 2 (withdrawn)") == (3, :no_features)
  expect mistake(first + "Claim 2 (withdrawn) depends on 3\n- salt") == (3, :unknown_parent)
  expect mistake(first + "Claim 2 (withdrawn)\n- the water of claim 1") == (4, :unmet_mention)
  expect mistake(first + "Claim 2 (withdrawn)\n- salt\n  range: some") == (5, :bad_range)
}

test "a file is refused if every claim is withdrawn" {
  first = "Claim 1 (withdrawn)\n- water\n"
  expect mistake(first + each("", "Claim 2 (withdrawn)\n- salt")) == (1, :all_withdrawn)
  expect mistake(first + "Claim 2 depends on 1\n- salt") is none
}

test "a heading that was indented by mistake doesn't become part of a feature" {
  application =
    parse("Claim 1\n- water\n  {each("Claim", "claim", "CLAIM")} 2 depends on 1\n  - salt")
  expect application.claims.size == 2 and feature_names(application, 1) == ["1.1", "2.1"]
}

test "a feature isn't lost in a comment or a synonym that ends with an unusual break" {
  line = each("# Amended", "  also: brine", "  range: 5 wt%")
  end = each("\r", "\x0b", "\x0c", "\u{85}", "\u{2028}", "\u{2029}")
  expect mistake("Claim 1\n- salt\n{line}{end}- ice") == (3, :hidden_line)
  expect parse("Claim 1\n- salt\n{line}{end}\n- ice").features.size == 2
}

test "a wrapped line of names doesn't become part of the feature" {
  expect mistake("Claim 1\n- a gel\n  also: jelly;\n  paste")?.0 == 4
  feature = parse("Claim 1\n- a gel\n  with glycerol\n  also: jelly\n  also: paste").features[0]
  expect feature.wording == "a gel with glycerol" and feature.synonyms == ["jelly", "paste"]
}

fn given_ranges(lines: Str) -> List<Text>? {
  feature = parse("Claim 1\n- 5 wt% salt\n{lines}\n- ice\n  range: 3 g").features[0]
  expect feature.wording == "5 wt% salt"
  feature.ranges
}

test "a feature can have her own ranges, or none" {
  expect given_ranges("  also: brine") is none
  expect given_ranges("  range: {each("none", "None")}")?.size == 0
  expect given_ranges("  Range: 1 to 5 mM;  pH 7")?.join("|") == "1 to 5 mM|pH 7"
  expect given_ranges("  range: 5 mM;\n  also: brine\n  range: pH 7")?.join("|") == "5 mM|pH 7"
}

test "a line of ranges that can't be read, or is out of place, is refused" {
  first = "Claim 1\n- water\n"
  ranges = each("", ";", "some", "1.5", "1 g and 2 g", "1 g; 2", "1 g of B3", "none; 1 g")
  expect mistake("{first}  range: {ranges}") == (3, :bad_range)
  expect mistake("{first}  range: none\n  range: 1 g") == (4, :bad_range)
  expect mistake("{first}  range: 1 g\n  range: none") == (4, :bad_range)
  expect mistake("{first}  range: 1 g\n  and salt") == (4, :late_wording)
  expect mistake("{first}range: 1 g") == (3, :unknown_line)
  expect mistake("Claim 1\n  range: 1 g\n- water") == (2, :unknown_line)
}

test "any text is read or refused" (text: Text) { _ = mistake("Claim 1\n{text}") }

// A claim to write out. Each bit of `parents` picks an earlier claim, and `layouts` has a byte for
// each feature.
type Planned { parents: u8, style: u8, layouts: Layouts }
type Layouts = List<u8> where 1 <= it.size <= 4
type Plan = List<Planned> where 1 <= it.size <= 8

fn written_heading(label: Int, parents: [Int], style: u8) -> Text {
  opening = pick(["Claim ", "claim ", "CLAIM  ", "  Claim ", "\n# Claim 9\nClaim\u{a0}"], style)
  if parents.is_empty() { return "{opening}{label}" }

  list =
    parents.map(parent => "{parent}").join(pick([" and ", ", ", ",", ", and claim "], style / 5))
  "{opening}{label} depends on {pick(["_", "claims _.", "_:"], style / 20).replace("_", list)}"
}

const feature_layouts: List<Str> = [
  "- _ of claim one",
  "\t-  _ of\n\tclaim one",
  "- _\n\n# - ice\n  of claim one",
  "- _ of claim one\n  also: brine; ice",
  "- _ of\n  claim one\n  range: 5 wt%\n  also: ice",
  "- _\n  of\n  claim one\n  also: brine\n  also: ice",
]

test "however the claims are laid out, each has all its features" (plan: Plan, is_crlf: Bool) {
  var text = "", expected = List<Set<Text>>()
  for at, planned in plan {
    parents =
      List.filled_by(at, each => each + 1).filter(n => ((planned.parents >> (n - 1)) & 1) == 1)
    text.add("{written_heading(at + 1, parents, planned.style)}\n")

    var wordings = Set<Text>()
    for parent in parents { wordings.add_all(expected[parent - 1]) }
    for index, layout in planned.layouts {
      text.add(pick(feature_layouts, layout).replace("_", "salt {at}/{index}") + "\n")
      _ = wordings.add("salt {at}/{index} of claim one")
    }

    expected.push(wordings)
  }

  application = parse(if is_crlf { text.replace("\n", "\r\n") } else { text })
  read = application.claims.map(each => {
    Set.of(each.features.map(feature => application.features[feature].wording))
  })

  expect read == expected
}

const two_claims = "Claim 1\n- a gel\nClaim 2 depends on 1\n- salt\n"

test "a feature that mentions a claim is refused unless its own claim includes that one" {
  third = each(
    "Claim 3 depends on 1\n- the gel of Claim 2, with oil",
    "Claim 3 depends on 1\n- the gel of claim 1 and the salt of claim 2",
    "Claim 3\n- the gel of any one of the preceding claims, with oil",
    "Claim 3\n- a tube of the gel according to\n  claim 1",
  )
  expect mistake(two_claims + third)?.0 == 6
}

test "a mention that's met adds nothing to what the heading gives" {
  (later, expected) = each(
    ("Claim 3 depends on 2\n- the gel of claim 1, with oil", "1.1 2.1 3.1"),
    ("Claim 3 depends on 1\n- the gel of any one of claims 1 to 2, with oil", "1.1 3.1"),
    (
      "Claim 3/2 depends on 2\n- the gel of claim 1 or 2, with oil\n"
        + "Claim 4 depends on 3/2\n- the gel of claim 3, with wax",
      "1.1 2.1 3/2.1 4.1",
    ),
    ("Claim 3\n- a process to reclaim 2 kg of solvent", "3.1"),
  )
  application = parse(two_claims + later)
  expect feature_names(application, application.claims.size - 1).join(" ") == expected
}

test "either of two claims will do after an or, but not after an and" {
  text = "Claim 1\n- a gel\nClaim 2\n- a paste\nClaim 3/1 depends on 1\n"
    + "- the product of claim 1 or claim 2, with oil"
  expect feature_names(parse(text), 2) == ["1.1", "3/1.1"]
  expect mistake(text.replace(" or ", " and ")) == (6, :unmet_mention)
}

// Words a mention of claims, from the first of these numbers on. Returns those that it takes in.
fn written_mention(first: Int, last: Int, style: u8) -> (Text, List<Int>) {
  word = pick(["claim ", "Claims ", "CLAIM ", "claim(s) ", "claim no. "], style / 4)
  match style % 4 {
    0 => ("{word}{first}", [first])
    1 => (
      "{word}{first}{pick([" or ", " and ", ", ", ",", ", or ", " and/or "], style / 20)}{last}",
      [first, last],
    )
    2 => (
      "{word}{first}{pick([" to ", "-", " – ", " through "], style / 20)}{last}",
      List.filled_by(last - first + 1, at => first + at),
    )
    else => ("{word}{first}, 98-99 or\n  {last}", [first, last])
  }
}

// The number in each of these isn't a claim's.
const after_mentions: List<Str> = [
  "",
  ", with _ oils",
  ", _ wt% oil",
  " and _ to 9.5% oil",
  " and _ drops of oil",
  " and _-propanol",
  " and _,3-butanediol",
  " and _ or more oils",
  " or _ g of oil",
  ", _:1 in oil",
  " and _ to about 20% oil",
  " and _.5 of oil",
]

type Number = Int where 1 <= it <= 12

test "a file opens exactly when a feature's claim includes one of those that it mentions" (
  parents: [Number; 12],
  suffixes: [u8; 12],
  ends: [Number; 2],
  styles: [u8; 2],
) {
  // Each claim has one parent, or none if the number that was drawn isn't an earlier one.
  labels = List.filled_by(12, at => "{at + 1}{pick(["", "a", "/2"], suffixes[at])}")
  var text = ""
  for at, label in labels[..11] {
    link = if parents[at] <= at { " depends on {labels[parents[at] - 1]}" } else { "" }
    text.add("Claim {label}{link}\n- salt\n")
  }

  var included = List<Int>(), number = 12
  while parents[number - 1] < number {
    number = parents[number - 1]
    included.push(number)
  }

  link = if included.first() is some(parent) { " depends on {labels[parent - 1]}" } else { "" }
  (mention, mentioned) = written_mention(min(ends[0], ends[1]), max(ends[0], ends[1]), styles[0])
  rest = pick(after_mentions, styles[1]).replace("_", "{parents[11]}")
  text.add("Claim {labels[11]}{link}\n- ice\n- the gel\n  of {mention}{rest}")
  is_met = mentioned.any(each => included.has(each))
  expect (text, mistake(text)?.0) == (text, if is_met { none } else { some(25) })
}
