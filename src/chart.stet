// chart.md: what each document covers, and what remains unfound.
import ./case { Case, tag }
import ./comparison { Disclosed }
import ./coverage
import ./findings
import ./quantities { Quantity }
import ./verdicts { Question, Verdict, Verdicts }
import ./verdicts_file { Record }

pub fn markdown(case: Case, verdicts: Verdicts, unmatched: [Record]) -> Text {
  blocks = ["# Claim chart", preface]
    + summary(case, verdicts)
    + unfound(case, verdicts)
    + grid(case, verdicts)
    + List.filled_by(case.documents.size, at => evidence(case, verdicts, at).join("\n\n"))
    + not_counted(unmatched)
  blocks.join("\n\n") + "\n"
}

const preface: Text = """
  Every verdict here is the examiner's. A claim is fully covered only if one document has confirmed
  passages for all of its features, including inherited ones. Below a quotation are all its ranges
  of the feature's kind, even those of other ingredients. This file is rewritten at each sitting.
  """

fn summary(case: Case, verdicts: Verdicts) -> List<Text> {
  var rows: List<List<Text>> = [["Claim", "Finding"] + tags(case)]
  for at, finding in findings.for_claims(case, verdicts) {
    tallies =
      List.filled_by(case.documents.size, document => findings.tally(case, verdicts, at, document))
    rows.push([case.application.heading(at), finding.describe(case)] + tallies)
  }

  titles = List.filled_by(case.documents.size, document => "- {escape(case.title(document))}")
  ["## Documents", titles.join("\n"), "## Claims", table_of(rows)]
}

fn unfound(case: Case, verdicts: Verdicts) -> List<Text> {
  items = coverage.unfound(case.application, verdicts, case.documents.size).map(feature => {
    needed_by = case.application.name_claims(case.application.claims_with(feature))
    "- {feature_line(case, feature)}\n  - Needed by {needed_by}. {search_so_far(case, verdicts, feature)}"
  })

  body = if items.is_empty() {
    "Each feature is confirmed in some document."
  } else {
    items.join("\n")
  }

  ["## What remains unfound", body]
}

// Tells a feature that she has looked for in vain from one that she hasn't got to.
fn search_so_far(case: Case, verdicts: Verdicts, feature: Size) -> Text {
  var in_part = List<Text>(), rejected = 0, unjudged = 0
  for document in 0..case.documents.size {
    if not verdicts.passages(feature, document, :partly).is_empty() { in_part.push(tag(document)) }
    rejected += verdicts.passages(feature, document, :does_not).size
    unjudged += findings.unjudged(case, verdicts, feature, document)
  }

  var remarks = List<Text>()
  if not in_part.is_empty() {
    remarks.push("Disclosed only in part by {in_part.join(", ")}.")
  }

  if rejected > 0 {
    remarks.push("{rejected.with_noun("passage", "passages")} rejected.")
  }

  if unjudged > 0 {
    remarks.push("{unjudged.with_noun("likely passage", "likely passages")} not yet judged.")
  }

  if remarks.is_empty() { "The word search found no likely passage." } else { remarks.join(" ") }
}

fn grid(case: Case, verdicts: Verdicts) -> List<Text> {
  var rows: List<List<Text>> = [["Feature"] + tags(case)]
  for feature in 0..case.application.features.size {
    rows.push(
      [feature_line(case, feature)] + List.filled_by(case.documents.size, document => {
        Text(findings.mark(case, verdicts, feature, document).label)
      })
    )
  }

  ["## Features", table_of(rows)]
}

// One document's section, which quotes each passage that she accepted in whole or in part.
fn evidence(case: Case, verdicts: Verdicts, document: Size) -> List<Text> {
  application = case.application
  var covered = List<Size>(), lacking = List<Size>(), quotations = List<Text>()
  for at in 0..application.claims.size {
    if coverage.is_covered(application, verdicts, at, document) { covered.push(at) }
  }

  for feature in 0..application.features.size {
    if not verdicts.is_confirmed(feature, document) { lacking.push(feature) }
    quoted = [Verdict.discloses, Verdict.partly].flat_map(verdict => {
      verdicts.passages(feature, document, verdict)
        .flat_map(passage => quotation(case, Question { feature, document, passage }, verdict))
    })

    if not quoted.is_empty() {
      quotations.append(["### {feature_line(case, feature)}"] + quoted)
    }
  }

  var standing = "Fully covers {application.name_claims(covered)}."
  if not lacking.is_empty() {
    standing.add(" No confirmed passage for {findings.feature_names(case, lacking)}.")
  }

  ["## {escape(case.title(document))}", standing] + quotations
}

fn quotation(case: Case, question: Question, verdict: Verdict) -> List<Text> {
  wording = case.feature(question).wording
  passage = case.passage(question)
  lines = range_lines(wording, passage.text)
  blocks: List<Text> = ["{passage.place()}: **{verdict.label}**", "> “{escape(passage.text)}”"]
  if lines.is_empty() { blocks } else { blocks + [lines.join("\n")] }
}

fn range_lines(wording: Str, passage: Str) -> List<Text> {
  claim every line in result {
    any each in comparison.compare(wording, passage) {
      any found in each.disclosed {
        line == range_line(each.claimed, found, wording, passage)
          and comparison.is_told_truly(found, each.claimed)
      }
    }
  }

  claim every each in comparison.compare(wording, passage) {
    every found in each.disclosed {
      result.has(range_line(each.claimed, found, wording, passage))
    }
  }

  comparison.compare(wording, passage).flat_map(each => {
    each.disclosed.map(found => range_line(each.claimed, found, wording, passage))
  })
}

fn range_line(claimed: Quantity, found: Disclosed, wording: Str, passage: Str) -> Text {
  // Both ranges are quoted whole, with the disclosed one first, as the relation's words need.
  claim result.starts_with(
    "- “{escape(found.quantity.quote(passage) + found.quantity.following(passage))}” {found.relation.label} the claimed {escape(claimed.quote(wording))}"
  )

  ours = escape(found.quantity.quote(passage) + found.quantity.following(passage))
  cautions = comparison.cautions(claimed, found.quantity).map(caution => " ({caution})").join("")
  "- “{ours}” {found.relation.label} the claimed {escape(claimed.quote(wording))}{cautions}"
}

fn not_counted(unmatched: [Record]) -> List<Text> {
  if unmatched.is_empty() { return [] }

  items = unmatched.map(record => {
    escape(
      "- Claim {record.claim_label}, “{record.feature}”, in {record.document}: {record.verdict.label}"
    )
  })

  [
    "## Verdicts that aren't counted",
    "The feature, the passage or the document has changed or gone since these were given.",
    items.join("\n"),
  ]
}

fn tags(case: Case) -> List<Text> {
  List.filled_by(case.documents.size, document => tag(document))
}

fn feature_line(case: Case, at: Size) -> Text {
  feature = case.application.features[at]
  "{feature.name} {escape(feature.wording)}"
}

// The first row has the headings.
fn table_of(rows: [List<Text>]) -> Text {
  lines = rows.map(cells => "| {cells.join(" | ")} |")
  ([lines[0], "|{"---|".repeat(rows[0].size)}"] + lines[1..]).join("\n")
}

// Keeps a document's words from being read as Markdown, or as commands by a terminal.
fn escape(text: Str) -> Text {
  var escaped = ""
  for char in text.chars {
    if char is '\\' | '`' | '*' | '_' | '[' | '<' | '|' | '~' | '&' | '$' { escaped.push('\\') }
    escaped.push_char(if char.is_unsafe_to_print() { '\u{fffd}' } else { char })
  }

  escaped
}
