// chart.md: what each document covers, and what remains unfound.
part chart_lemmas

import ./case { Case, tag }
import ./claimed_ranges { Claimed }
import ./claims { is_needed }
import ./comparison { Comparison, Disclosed }
import ./coverage
import ./findings { Finding }
import ./verdicts { Choice, Question, Verdict, Verdicts }
import ./verdicts_file { Record }

pub fn markdown(case: Case, verdicts: Verdicts, unmatched: [Record]) -> Text {
  // No claim's finding, unfound feature or document's summary is left out.
  claim every at, finding in findings.for_claims(case, verdicts) {
    says(result, table_line(claim_row(case, verdicts, at, finding)))
  }

  claim every feature: Size {
    if findings.is_unfound(case, verdicts, feature) {
      says(result, unfound_item(case, verdicts, feature))
    }
  }

  claim every document in 0..case.documents.size {
    says(result, coverage_summary(case, verdicts, document))
  }

  // Nor is any passage that she confirmed for a pending claim, or the ranges that go with it.
  claim every question: Question {
    if case.has(question)
        and is_needed(case.application.claims, question.feature)
        and verdicts.get(question) == some(:discloses) {
      every block in quotation(case, verdicts, question, :discloses) { says(result, block) }
    }
  }

  sections = List.filled_by(case.documents.size, at => document_section(case, verdicts, at))
  blocks = ["# Claim chart", preface]
    + summary(case, verdicts)
    + unfound(case, verdicts)
    + grid(case, verdicts)
    + sections
    + not_counted(verdicts_file.worth_a_warning(case, unmatched))
  prove every document in 0..case.documents.size {
    blocks.has(document_section(case, verdicts, document))
  }

  joined(blocks, "\n\n", ending: "\n")
}

const preface: Text = """
  Every verdict here is the examiner's. A claim is fully covered only if one document has confirmed
  passages for all of its features, including inherited ones. A grade in brackets says how the ranges
  that she chose lie against the claimed ones. Below a quotation is the range that she chose, or else
  all its ranges of the claimed kind, even those of other ingredients. This file is rewritten at each
  sitting.
  """

fn summary(case: Case, verdicts: Verdicts) -> List<Text> {
  claim every at, finding in findings.for_claims(case, verdicts) {
    any block in result {
      says(block, table_line(claim_row(case, verdicts, at, finding)))
    }
  }

  found = findings.for_claims(case, verdicts)
  rows = List.filled_by(found.size, at => claim_row(case, verdicts, at, found[at]))
  titles = List.filled_by(case.documents.size, document => "- {escape(case.title(document))}")
  [
    "## Documents",
    titles.join("\n"),
    "## Claims",
    table_of(["Claim", "Finding"] + tags(case), rows),
  ]
}

fn claim_row(case: Case, verdicts: Verdicts, at: Size, finding: Finding) -> List<Text> {
  claim result.size == case.documents.size + 2
  claim result[0] == case.application.heading(at) and result[1] == finding.describe(case)
  claim every document in 0..case.documents.size {
    result[document + 2] == findings.tally(case, verdicts, at, document)
  }

  tallies =
    List.filled_by(case.documents.size, document => findings.tally(case, verdicts, at, document))
  [case.application.heading(at), finding.describe(case)] + tallies
}

fn unfound(case: Case, verdicts: Verdicts) -> List<Text> {
  claim every feature: Size {
    if findings.is_unfound(case, verdicts, feature) {
      any block in result { says(block, unfound_item(case, verdicts, feature)) }
    }
  }

  claim result.has("Each feature is confirmed in some document.")
    == every feature: Size { not findings.is_unfound(case, verdicts, feature) }

  items = unfound_items(case, verdicts)
  body = if items.is_empty() {
    "Each feature is confirmed in some document."
  } else {
    joined(items, "\n")
  }

  ["## What remains unfound", body]
}

fn unfound_items(case: Case, verdicts: Verdicts) -> List<Text> {
  // No other feature is called unfound.
  claim every item in result {
    any feature: Size {
      findings.is_unfound(case, verdicts, feature) and item == unfound_item(case, verdicts, feature)
    }
  }

  coverage.unfound(case.application, verdicts, case.documents.size)
    .map(feature => unfound_item(case, verdicts, feature))
}

fn unfound_item(case: Case, verdicts: Verdicts, feature: Size) -> Text {
  claim result.starts_with("- {feature_line(case, feature)}\n")

  needed_by = case.application.name_claims(case.application.claims_with(feature))
  "- {feature_line(case, feature)}\n  - Needed by {needed_by}. {search_so_far(case, verdicts, feature)}"
}

// Tells a feature that she has looked for in vain from one that she hasn't got to.
fn search_so_far(case: Case, verdicts: Verdicts, feature: Size) -> Text {
  var in_part = List<Text>(), rejected = 0, unjudged = 0
  for document in 0..case.documents.size {
    if not verdicts.passages(feature, document, :partly).is_empty() { in_part.push(tag(document)) }
    rejected += verdicts.passages(feature, document, :does_not).size
    unjudged += findings.unjudged(case, verdicts, feature, document)
  }

  var remarks = List<Text>()
  if not in_part.is_empty() {
    remarks.push("Disclosed only in part by {in_part.join(", ")}.")
  }

  if rejected > 0 {
    remarks.push("{rejected.with_noun("passage", "passages")} rejected.")
  }

  if unjudged > 0 {
    remarks.push("{unjudged.with_noun("likely passage", "likely passages")} not yet judged.")
  }

  if remarks.is_empty() { "The word search found no likely passage." } else { remarks.join(" ") }
}

fn grid(case: Case, verdicts: Verdicts) -> List<Text> {
  rows = needed_features(case).map(at => feature_row(case, verdicts, at))
  ["## Features", table_of(["Feature"] + tags(case), rows)]
}

fn feature_row(case: Case, verdicts: Verdicts, feature: Size) -> List<Text> {
  claim result.size == case.documents.size + 1 and result[0] == feature_line(case, feature)
  claim every document in 0..case.documents.size {
    result[document + 1].starts_with("confirmed")
      == verdicts.has_confirmed_passage(feature, document)
  }

  [feature_line(case, feature)] + List.filled_by(case.documents.size, document => {
    findings.mark_words(case, verdicts, feature, document)
  })
}

// One document's section, which quotes each passage that she accepted in whole or in part.
fn document_section(case: Case, verdicts: Verdicts, document: Size) -> Text {
  claim says(result, coverage_summary(case, verdicts, document))
  claim every question: Question {
    if question.document == document
        and case.has(question)
        and is_needed(case.application.claims, question.feature)
        and verdicts.get(question) == some(:discloses) {
      every block in quotation(case, verdicts, question, :discloses) { says(result, block) }
    }
  }

  var quotations = List<Text>()
  for feature in 0..case.application.features.size {
    invariant every question: Question {
      if question.document == document
          and question.feature < feature
          and case.has(question)
          and is_needed(case.application.claims, question.feature)
          and verdicts.get(question) == some(:discloses) {
        every block in quotation(case, verdicts, question, :discloses) { quotations.has(block) }
      }
    }

    if not case.application.needed.has(feature) { continue }

    quoted = quotations_for(case, verdicts, feature, document, :discloses)
      + quotations_for(case, verdicts, feature, document, :partly)
    if not quoted.is_empty() {
      quotations.append(["### {feature_line(case, feature)}"] + quoted)
    }
  }

  heading = "## {escape(case.title(document))}"
  joined([heading, coverage_summary(case, verdicts, document)] + quotations, "\n\n")
}

// What one document covers, and what it lacks.
fn coverage_summary(case: Case, verdicts: Verdicts, document: Size) -> Text {
  claim result.starts_with(
    "Fully covers {case.application.name_claims(coverage.covered_by(case.application, verdicts, document))}."
  )

  covered = coverage.covered_by(case.application, verdicts, document)
  lacking = needed_features(case).filter(feature => not verdicts.is_confirmed(feature, document))

  var text = "Fully covers {case.application.name_claims(covered)}."
  if not lacking.is_empty() {
    text.add(" No confirmed passage for {findings.feature_names(case, lacking)}.")
  }

  text
}

fn quotations_for(
  case: Case,
  verdicts: Verdicts,
  feature: Size,
  document: Size,
  verdict: Verdict,
) -> List<Text> {
  claim every question: Question {
    if question.feature == feature
        and question.document == document
        and verdicts.get(question) == verdict {
      every block in quotation(case, verdicts, question, verdict) { result.has(block) }
    }
  }

  verdicts.passages(feature, document, verdict).flat_map(
    passage => quotation(case, verdicts, Question { feature, document, passage }, verdict)
  )
}

fn quotation(case: Case, verdicts: Verdicts, question: Question, verdict: Verdict) -> List<Text> {
  claim every line in range_lines(
    case.claimed[question.feature],
    case.passage(question).text,
    verdicts.choices(question),
  ) {
    any block in result { says(block, line) }
  }

  passage = case.passage(question)
  lines = range_lines(case.claimed[question.feature], passage.text, verdicts.choices(question))
  blocks: List<Text> = ["{passage.place()}: **{verdict.label}**", "> “{escape(passage.text)}”"]
  if lines.is_empty() { blocks } else { blocks + [joined(lines, "\n")] }
}

fn range_lines(claimed: [Claimed], passage: Str, choices: [Choice]) -> List<Text> {
  claim every line in result {
    any each in comparison.compare(claimed, passage, choices) { lines_for(each, passage).has(line) }
  }

  claim every each in comparison.compare(claimed, passage, choices) {
    every line in lines_for(each, passage) { result.has(line) }
  }

  comparison.compare(claimed, passage, choices).flat_map(each => lines_for(each, passage))
}

// Lists the range that she chose, or else all that could be compared.
fn lines_for(compared: Comparison, passage: Str) -> List<Text> {
  claim if compared.chosen is some(found) {
    result.size == 1
      and result[0].starts_with("{range_line(compared.claimed, found, passage)} — relied on")
  } else {
    result.size == compared.disclosed.size and every at, found in compared.disclosed {
      result[at] == range_line(compared.claimed, found, passage)
    }
  }

  found = compared.chosen
    else return compared.disclosed.map(each => range_line(compared.claimed, each, passage))
  source = if found.typed is none { "" } else { ", as entered by the examiner" }
  ["{range_line(compared.claimed, found, passage)} — relied on{source}"]
}

fn range_line(claimed: Claimed, found: Disclosed, passage: Str) -> Text {
  proved require comparison.is_told_truly(found, claimed.quantity)

  // Both ranges are quoted whole, with the disclosed one first, as the relation's words need.
  claim result.starts_with(
    "- “{escape(found.quote(passage) + found.following(passage))}” {found.relation.label} the claimed {escape(claimed.name.words)}"
  )

  ours = escape(found.quote(passage) + found.following(passage))
  cautions =
    comparison.cautions(claimed.quantity, found.quantity).map(caution => " ({caution})").join("")
  source = if claimed.is_entered { " (entered by the examiner)" } else { "" }
  "- “{ours}” {found.relation.label} the claimed {escape(claimed.name.words)}{source}{cautions}"
}

fn not_counted(unmatched: [Record]) -> List<Text> {
  if unmatched.is_empty() { return [] }

  items = unmatched.map(record => {
    escape(
      "- Claim {record.claim_label}, “{record.feature}”, in {record.document}: {record.verdict.label}"
    )
  })

  [
    "## Verdicts that aren't counted",
    "The feature, the passage or the document has changed or gone since these were given.",
    items.join("\n"),
  ]
}

fn needed_features(case: Case) -> List<Size> {
  claim every feature: Size {
    result.has(feature) == is_needed(case.application.claims, feature)
  }

  case.application.needed.keys().sorted()
}

fn tags(case: Case) -> List<Text> {
  List.filled_by(case.documents.size, document => tag(document))
}

fn feature_line(case: Case, at: Size) -> Text {
  feature = case.application.features[at]
  "{feature.name} {escape(feature.wording)}"
}

fn table_of(headings: [Text], rows: [List<Text>]) -> Text {
  claim every cells in rows { says(result, table_line(cells)) }

  lines: List<Text> =
    [table_line(headings), "|{"---|".repeat(headings.size)}"] + rows.map(cells => table_line(cells))
  joined(lines, "\n")
}

fn table_line(cells: [Text]) -> Text { "| {cells.join(" | ")} |" }

// Keeps a document's words from being read as Markdown, or as commands by a terminal.
fn escape(text: Str) -> Text {
  var escaped = ""
  for char in text.chars {
    if char is '\\' | '`' | '*' | '_' | '[' | '<' | '|' | '~' | '&' | '$' { escaped.push('\\') }
    escaped.push_char(if char.is_unsafe_to_print() { '\u{fffd}' } else { char })
  }

  escaped
}
