// Reads claims.txt:
//
//     Claim 1
//     - 5 to 15 wt% sodium laureth sulfate
//       also: SLES; sodium lauryl ether sulfate
//
//     Claim 2 depends on 1
//     - a pH of 5 to 6
//
// A line that isn't understood is refused, since a limitation that was skipped could make a claim
// look covered.
import ./claims { Application, NewFeature }
import ./prose

pub table Problem  | message: Str {
  no_claims        | "there are no claims. Begin with a line such as \"Claim 1\""
  unknown_line     | "expected \"Claim 1\", \"- a feature\", or an indented line that continues one"
  bad_heading      | "expected only \"Claim 2\" or \"Claim 2 depends on 1\", with the features below"
  alternatives     | "write each alternative as its own claim, such as \"Claim 4/2 depends on 2\""
  repeated_claim   | "there's already a claim with this number"
  unknown_parent   | "a claim can depend only on claims above it"
  no_features      | "this claim has no features of its own"
  empty_feature    | "this feature is empty"
  repeated_feature | "this claim has the same feature twice"
}

pub data Mistake { line: Int, problem: Problem }

// A claim whose features are still being read.
type Draft { line: Int, label: Text, parents: List<Size>, features: List<NewFeature> = [] }

pub fn parse(text: Str) -> Application {
  var application = Application.new(), draft: Draft? = none
  for index, written in prose.lines(text) {
    line = prose.one_line(written)
    if line.is_empty() or written.starts_with("#") { continue }

    is_indented = not written.starts_with(line.first_chars(1))
    if is_heading(line, is_indented) {
      if draft is some(finished) { add_draft(edit application, finished) }
      draft = read_heading(application, line, index + 1)
    } else {
      edit current = draft else fail Mistake { line: index + 1, problem: :unknown_line }
      current.add_line(line, is_indented) catch problem {
        fail Mistake { line: index + 1, problem }
      }
    }
  }

  add_draft(edit application, draft else fail Mistake { line: 1, problem: :no_claims })
  application
}

// An indented line may begin with "claim" only because a feature wrapped there.
fn is_heading(line: Str, is_indented: Bool) -> Bool {
  if is_indented { line.starts_with("Claim ") } else { line.lower_ascii().starts_with("claim ") }
}

fn read_heading(application: Application, heading: Str, line: Int) -> Draft {
  lower = heading.lower_ascii().replace(",", " ")
  words = lower.trim_end_chars(ascii_set(".:")).words().list()
  (label, parent_words) = match words {
    [_, label] if is_label(label) => (label, words[2..])
    [_, label, "depends", "on", _, ..] if is_label(label) => (label, words[4..])
    else => fail Mistake { line, problem: :bad_heading }
  }

  if application.find_claim(label) is not none { fail Mistake { line, problem: :repeated_claim } }
  if parent_words.any(word => word is "or" | "any" | "and/or") {
    fail Mistake { line, problem: :alternatives }
  }

  var parents = List<Size>()
  for word in parent_words {
    if word is "claim" | "claims" | "and" { continue }
    if not is_label(word) { fail Mistake { line, problem: :bad_heading } }
    parent = application.find_claim(word) else fail Mistake { line, problem: :unknown_parent }
    parents.push_unique(parent)
  }

  if parents.is_empty() and not parent_words.is_empty() {
    fail Mistake { line, problem: :bad_heading }
  }

  Draft { line, label, parents }
}

// Such as "4", "4a" or "4/2".
fn is_label(word: Str) -> Bool {
  word.get(0) is some('0'..='9')
    and word.bytes.all(byte => byte.is_digit() or byte.is_letter() or byte == '/')
}

fn Draft.add_line(edit self, line: Str, is_indented: Bool) {
  if line == "-" { fail Problem.empty_feature }
  if line.strip_prefix("- ") is some(wording) { return @features.push(NewFeature { wording }) }
  if not is_indented or @features.is_empty() { fail Problem.unknown_line }

  edit feature = @features[@features.size - 1]
  if line.lower_ascii().strip_prefix("also:") is some(names) {
    feature.synonyms.append(names.split(';').filter_map(name => {
      if name.is_blank() { none } else { Text(name.trim()) }
    }))
  } else {
    feature.wording.add(" {line}")
  }
}

fn add_draft(edit application: Application, draft: Draft) {
  if draft.features.is_empty() { fail Mistake { line: draft.line, problem: :no_features } }

  // A saved verdict names its feature by the claim and the wording, so those have to be unique.
  if Set.of(draft.features.map(feature => feature.wording)).size < draft.features.size {
    fail Mistake { line: draft.line, problem: :repeated_feature }
  }

  // allow(slow-guard): a claim has only a few parents.
  application.add_claim(draft.label, draft.parents, draft.features)
}
