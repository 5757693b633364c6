// Reads claims.txt:
//
//     Claim 1
//     - 5 to 15 wt% sodium laureth sulfate
//       also: SLES; sodium lauryl ether sulfate
//
//     Claim 2 (withdrawn) depends on 1
//     - a maximum water content of 2 wt%
//       range: at most 2 wt%
//
// A line that isn't understood is refused, since a limitation that was skipped could make a claim
// look covered.
part claims_file_meaning

import unicode
import ./claims { Application, Claim, NewFeature }
import ./entered
import ./mentions { Mention }
import ./prose

pub table Problem  | message: Str {
  no_claims        | "there are no claims. Begin with a line such as \"Claim 1\""
  all_withdrawn    | "every claim is withdrawn, so there's nothing to examine"
  unknown_line     | "expected \"Claim 1\", \"- a feature\", or an indented line that continues one"
  bad_heading      | "expected only \"Claim 2\" or \"Claim 2 depends on 1\", with the features below"
  misplaced_mark   | "\"(withdrawn)\" goes straight after the claim's own number, as in \"Claim 4 (withdrawn) depends on 3\""
  alternatives     | "write each alternative as its own claim, such as \"Claim 4/2 depends on 2\""
  repeated_claim   | "there's already a claim with this number"
  unknown_parent   | "a claim can depend only on claims above it"
  no_features      | "this claim has no features of its own"
  empty_feature    | "this feature is empty"
  repeated_feature | "this claim has the same feature twice"
  hidden_line      | "this line has a break of an unusual kind within it. Type the break again"
  late_wording     | "a feature's wording goes before \"also:\" and \"range:\", and each line of names or ranges begins with that word"
  bad_range        | "expected ranges with semicolons between them, each with no digit left over, as in \"range: at most 2 wt%; pH 5 to 7\", or else only \"range: none\""
  unmet_mention    | "this feature mentions a claim that its own claim doesn't include. Add \"depends on\" to the heading, or else write out the part that you mean"
}

pub data Mistake { line: Int, problem: Problem }

// A line with single spaces between its words. A comment has no text, like a blank line.
type Line { text: Text, is_indented: Bool }

pub fn parse(text: Str) -> Application {
  claim if succeeds { says_the_same(result, lines_of(text)) }
  claim if succeeds {
    any each in result.claims { not each.is_withdrawn }
  }

  claim if succeeds {
    every feature in result.features {
      every mention in mentions.find_all(feature.wording) {
        includes_one(result, feature.owner, mention)
      }
    }
  }

  if prose.lines(text).find_where(may_hide_line) is some(at) {
    fail Mistake { line: at + 1, problem: :hidden_line }
  }

  lines = lines_of(text)
  application = read_claims(lines)
  if find_unmet_mention(application) is some(feature) {
    fail Mistake { line: first_lines(lines)[feature], problem: :unmet_mention }
  }

  if application.claims.all(each => each.is_withdrawn) {
    fail Mistake { line: 1, problem: :all_withdrawn }
  }

  application
}

// Returns a feature that mentions claims of which its own claim includes none. That claim could be
// called covered without their features.
fn find_unmet_mention(application: Application) -> Size? {
  claim (result is none) == every feature in application.features {
    every mention in mentions.find_all(feature.wording) {
      includes_one(application, feature.owner, mention)
    }
  }

  application.features.find_where(feature => {
    own = application.claims[feature.owner]
    mentions.find_all(feature.wording).any(mention => {
      not application.claims[..feature.owner].any(earlier => {
        mention.is_met_by(earlier.label) and own.features.has_all(earlier.features)
      })
    })
  })
}

// The number of the line on which each feature begins.
fn first_lines(lines: [Line]) -> List<Int> {
  List
    .filled_by(lines.size, at => at + 1)
    .filter(number => lines[number - 1].text.starts_with("- "))
}

// An editor may show what follows one of these breaks as a line of its own. If that were a feature,
// it would be lost as part of the comment, the synonyms or the ranges before it.
fn may_hide_line(written: Str) -> Bool {
  line = unicode.trim(written).lower_ascii()
  (written.starts_with("#") or line.starts_with("also:") or line.starts_with("range:"))
    and line.chars.any(char => char is '\r' | '\x0b' | '\x0c' | '\u{85}' | '\u{2028}' | '\u{2029}')
}

fn lines_of(text: Str) -> List<Line> {
  claim result.size == prose.lines(text).size
  claim every at, written in prose.lines(text) {
    written.starts_with("#") or result[at].text == prose.one_line(written)
  }

  prose.lines(text).map(written => {
    line = if written.starts_with("#") { "" } else { prose.one_line(written) }
    Line { text: line, is_indented: not written.starts_with(line.first_chars(1)) }
  })
}

fn read_claims(lines: [Line]) -> Application {
  claim if succeeds { says_the_same(result, lines) }

  starts = find_headings(lines)
  for at, line in lines[..starts.first() else lines.size] {
    if not line.text.is_empty() { fail Mistake { line: at + 1, problem: :unknown_line } }
  }

  if starts.is_empty() { fail Mistake { line: 1, problem: :no_claims } }

  var application = Application.new()
  for at, start in starts {
    invariant application.claims.size == at
    invariant every done in 0..at { states(application, done, section(lines, starts, done)) }

    read_claim(edit application, lines[start..starts.get(at + 1) else lines.size], start + 1)
  }

  application
}

fn find_headings(lines: [Line]) -> List<Size> {
  claim result == heading_positions(lines)

  var found = List<Size>()
  for at, line in lines {
    if is_heading(line) { found.push(at) }
  }

  found
}

// An indented line may begin with "claim" only because a feature wrapped there.
fn is_heading(line: Line) -> Bool {
  lower = line.text.lower_ascii()
  may_be_wrapped = line.is_indented and not line.text.starts_with("Claim ")
  lower.starts_with("claim ") and (not may_be_wrapped or lower.contains(" depends on "))
}

// Reads a heading, which is on line number `first`, and the lines up to the next one.
fn read_claim(edit application: Application, lines: [Line], first: Int) {
  require not lines.is_empty()

  claim if succeeds {
    application.claims.size == old application.claims.size + 1
      and states(application, old application.claims.size, lines)
  }

  claim if succeeds {
    every at in 0..old application.claims.size {
      identical(application.claims[at], (old application).claims[at])
    }
  }

  claim (old application).features.is_prefix_of(application.features)

  heading = read_heading(application, lines[0].text) catch problem {
    fail Mistake { line: first, problem }
  }

  features = read_features(lines[1..], first + 1)
  if features.is_empty() { fail Mistake { line: first, problem: :no_features } }

  // A saved verdict names its feature by the claim and the wording, so those have to be unique.
  if Set.of(features.map(feature => feature.wording)).size < features.size {
    fail Mistake { line: first, problem: :repeated_feature }
  }

  // allow(slow-guard): a claim has only a few parents.
  application.add_claim(heading.label, heading.is_withdrawn, heading.parents, features)
}

type Heading { label: Text, is_withdrawn: Bool, parents: List<Size> }

fn read_heading(application: Application, heading: Str) -> Heading {
  claim if succeeds {
    is_headed(application.claims, result.label, result.parents, heading_words(heading))
      and is_marked(result.is_withdrawn, heading_words(heading))
      and every each in application.claims { each.label != result.label }
  }

  lower = heading.lower_ascii().replace(",", " ").replace("(", " (")
  words = lower.trim_end_chars(ascii_set(".:")).words().list()
  [_, label, ..] = words else fail Problem.bad_heading
  is_withdrawn = words is [_, _, "(withdrawn)", ..]
  rest = words[if is_withdrawn { 3 } else { 2 }..]
  if rest.any(word => word is "(withdrawn)" | "withdrawn") { fail Problem.misplaced_mark }
  if not is_label(label) { fail Problem.bad_heading }

  parent_words = match rest {
    [] => rest
    ["depends", "on", _, ..] => rest[2..]
    else => fail Problem.bad_heading
  }

  if application.find_claim(label) is not none { fail Problem.repeated_claim }
  if parent_words.any(word => word is "or" | "any" | "and/or") { fail Problem.alternatives }

  var parents = List<Size>()
  for word in parent_words {
    if word is "claim" | "claims" | "and" { continue }
    if not is_label(word) { fail Problem.bad_heading }
    parents.push_unique(application.find_claim(word) else fail Problem.unknown_parent)
  }

  if parents.is_empty() and not parent_words.is_empty() { fail Problem.bad_heading }
  Heading { label, is_withdrawn, parents }
}

// Such as "4", "4a" or "4/2".
fn is_label(word: Str) -> Bool {
  word.get(0) is some('0'..='9')
    and word.bytes.all(byte => byte.is_digit() or byte.is_letter() or byte == '/')
}

fn read_features(lines: [Line], first: Int) -> List<NewFeature> {
  claim if succeeds { has_wordings(result, wordings(lines)) }
  claim if succeeds { has_notes_last(lines) }

  var features = List<NewFeature>(), has_notes = false
  for at, line in lines {
    invariant has_wordings(features, wordings(lines[..at]))
    invariant has_notes_last(lines[..at]) and has_notes == ends_in_notes(lines[..at])

    add_line(edit features, edit has_notes, line) catch problem {
      fail Mistake { line: first + at, problem }
    }
  }

  features
}

// The latest feature `has_notes` once it has had a "range:" or an "also:", even an empty one.
fn add_line(edit features: List<NewFeature>, edit has_notes: Bool, line: Line) {
  if line.text.is_empty() { return }
  if line.text == "-" { fail Problem.empty_feature }
  if line.text.strip_prefix("- ") is some(wording) {
    has_notes = false
    return features.push(NewFeature { wording })
  }

  if not line.is_indented or features.is_empty() { fail Problem.unknown_line }

  edit feature = features[features.size - 1]
  if line.text.lower_ascii().strip_prefix("also:") is some(names) {
    has_notes = true
    feature.synonyms.append(items_of(names))
  } else if line.text.lower_ascii().starts_with("range:") {
    has_notes = true

    // The capitals stay, since mM isn't mm.
    feature.ranges = with_ranges(feature.ranges, items_of(line.text["range:".size..]))
  } else if has_notes {
    fail Problem.late_wording
  } else {
    feature.wording.add(" {line.text}")
  }
}

fn items_of(list: Str) -> List<Text> {
  list.split(';').filter_map(item => if item.is_blank() { none } else { Text(item.trim()) })
}

// Adds a `range:` line to the feature's earlier ones. "None" can't be given along with any other.
fn with_ranges(earlier: List<Text>?, added: [Text]) -> List<Text> {
  if earlier is none and added is [only] and only.equals_no_case_ascii("none") { return [] }
  if added.is_empty() or earlier?.is_empty() == true { fail Problem.bad_range }
  for range in added {
    _ = entered.read_range(range) catch _ { fail Problem.bad_range }
  }

  (earlier else []) + added
}
