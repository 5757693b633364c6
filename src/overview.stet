// The chart on the screen: a row for each claim and needed feature, and a column for each document.
import unicode
import extra/term_ui as ui
import extra/tui { Run, Style }
import ./case { tag }
import ./claims { Application }
import ./coverage
import ./findings { Finding, Mark }
import ./grades { Grade }
import ./review { Review }
import ./styles

pub data Cursor { row: Size = 0, document: Size = 0 }

type Row = heading(Size) | feature(Size)

const cell_columns = 8
const min_wording_columns = 36
const max_finding_rows = 6

table style_of(mark: Mark) -> Style {
  :confirmed => styles.good
  :partly    => styles.doubtful
  :waiting   => styles.claimed
  :rejected  => styles.bad
  :nothing   => styles.muted
}

fn rows_of(application: Application) -> List<Row> {
  var rows = List<Row>()
  for at, each in application.claims {
    rows.push(:heading(at))
    for feature in each.own {
      if application.needed.has(feature) { rows.push(:feature(feature)) }
    }
  }

  rows
}

// Returns none on a claim's own row.
pub fn Cursor.feature(self, application: Application) -> Size? {
  if rows_of(application)[@row] is :feature(at) { at } else { none }
}

pub fn show(review: Review, edit cursor: Cursor) {
  case = review.case
  rows = rows_of(case.application)
  claim_findings = review.claim_findings
  ui.with_size((columns, _) => {
    // The documents are shown a page at a time.
    per_page = max(1, (columns - min_wording_columns) / cell_columns)
    first = cursor.document - cursor.document % per_page
    shown = List.filled_by(min(per_page, case.documents.size - first), at => Size(first + at))

    more = if shown.size < case.documents.size {
      "{shown.size} of {case.documents.size} documents"
    } else {
      ""
    }

    headings = shown.map(document => cell(tag(document), false, styles.strong))

    // The list keeps its last column for a scroll bar.
    ui.column(width: :fixed(max(columns - 1, 0)), () => show_line(more, styles.muted, headings))
    selected = cursor
    cursor.row = ui.list("rows", rows.size, cursor.row, at => {
      show_row(
        review,
        rows[at],
        claim_findings,
        shown,
        if at == selected.row { selected.document } else { none },
      )
    })
  })

  show_details(review, rows[cursor.row], claim_findings, cursor.document)
  if ui.is_pressed(:left) and cursor.document > 0 { cursor.document -= 1 }
  if ui.is_pressed(:right) and cursor.document + 1 < case.documents.size { cursor.document += 1 }
}

fn show_row(review: Review, row: Row, claim_findings: [Finding], shown: [Size], selected: Size?) {
  proved require findings.are_right(review.case, review.verdicts, claim_findings)

  // Each cell is about its own row and column.
  claim before show_line(_, _, cells) {
    cells.size == shown.size and every column, document in shown {
      cells[column].text == cell_text(
        match row {
          :heading(at) =>
            findings.claim_cell(review.case, review.verdicts, at, claim_findings[at], document)
          :feature(at) => Text(findings.mark(review.case, review.verdicts, at, document).symbol)
        },
        selected == document,
      )
    }
  }

  case = review.case
  match row {
    :heading(at) => {
      style = Style {
        ..if claim_findings[at] is :covered(_) { styles.good } else { Style {} },
        bold: true,
      }

      show_line(case.application.heading(at), style, shown.map(document => {
        is_covered = coverage.is_covered(case.application, review.verdicts, at, document)
        text = findings.claim_cell(case, review.verdicts, at, claim_findings[at], document)
        cell(text, selected == document, if is_covered { style } else { Style {} })
      }))
    }
    :feature(at) => {
      feature = case.application.features[at]
      show_line("  {feature.name} {feature.wording}", Style {}, shown.map(document => {
        mark = findings.mark(case, review.verdicts, at, document)
        cell(mark.symbol, selected == document, style_of(mark))
      }))
    }
  }
}

fn cell(text: Str, is_selected: Bool, style: Style) -> Run {
  Run { text: cell_text(text, is_selected), style }
}

fn cell_text(text: Str, is_selected: Bool) -> Text {
  unicode.center(if is_selected { "[{text}]" } else { text }, cell_columns)
}

fn show_line(text: Str, style: Style, take cells: List<Run>) {
  ui.row(() => {
    ui.label(text, style: style, width: :fill)
    ui.styled_text(cells, wraps: false, width: :fixed(Size(cells.size * cell_columns)))
  })
}

fn show_details(review: Review, row: Row, claim_findings: [Finding], document: Size) {
  proved require findings.are_right(review.case, review.verdicts, claim_findings)

  claim if row is :heading(at) {
    any ui.text(text, _, _, _) returned _ { text == "{claim_findings[at].describe(review.case)}." }
  }

  case = review.case
  height: ui.Length = if row is :heading(_) { :auto } else { :fixed(4) }
  ui.panel(case.title(document), height: height, padding: (1, 0), () => {
    match row {
      :heading(at) => {
        ui.column(
          height: :at_most(max_finding_rows),
          () => ui.text("{claim_findings[at].describe(case)}."),
        )
        ui.label(remark(review, at, claim_findings[at], document))
      }
      :feature(at) => {
        mark = findings.mark_words(case, review.verdicts, at, document)
        ui.text("{mark}: {case.application.features[at].wording}")
      }
    }
  })

  ui.styled_text(
    Mark.all.map(mark => Run { text: "{mark.symbol} {mark.label}  ", style: style_of(mark) }),
    wraps: false,
  )
  ui.label(Grade.all.map(grade => "FULL{grade.symbol} {grade.name}").join("  "))
}

// What the document lacks, or else its own part of a finding that may be too long to show in full.
fn remark(review: Review, at: Size, found: Finding, document: Size) -> Text {
  if found is :withdrawn { return "" }

  case = review.case
  if found.citation(document) is some(cited) {
    is_one_of_many = found is :covered(all) and all.size > 1
    return if is_one_of_many and cited.graded is not none {
      "This column: {cited.describe(case)}."
    } else {
      ""
    }
  }

  missing = coverage.missing(case.application, review.verdicts, at, document)
  "{tag(document)} has no confirmed passage for {findings.feature_names(case, missing)}."
}
