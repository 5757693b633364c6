// The feature's ranges, drawn against the passage's.
import extra/term_ui as ui
import extra/tui { Run, Style, StyledRange }
import ./bars
import ./comparison { Comparison, Disclosed }
import ./quantities { Quantity }
import ./ranges { Relation }
import ./styles

// More bars than this are drawn in groups, each under the claimed one.
const group_size = 4
const label_columns = 9
const frame_columns = 5  // The panel's border and padding, and the scroll bar's column.

table style_of(relation: Relation) -> Style {
  :same or :inside                    => styles.good
  :surrounds or :overlaps or :touches => styles.doubtful
  :apart                              => styles.bad
}

// Marks the passage's ranges in the colors of their bars.
pub fn highlights(comparisons: [Comparison]) -> List<StyledRange> {
  comparisons.flat_map(each => each.disclosed.map(found => StyledRange {
    start: found.quantity.start,
    end: found.quantity.end,
    style: Style { ..style_of(found.relation), underline: true },
  }))
}

pub fn show(comparisons: [Comparison], wording: Str, passage: Str, columns: Size) {
  if comparisons.is_empty() { return }

  ui.panel("Ranges", padding: (1, 0), () => {
    for each in comparisons {
      if each.disclosed.is_empty() {
        ui.text(nothing_to_compare(each.claimed.quote(wording)), style: styles.muted)
      }

      for group in each.disclosed.chunks(group_size) {
        show_group(each.claimed, group, wording, passage, columns)
      }

      cautions =
        Set.of(each.disclosed.flat_map(found => comparison.cautions(each.claimed, found.quantity)))
      if not cautions.is_empty() {
        ui.text("Careful: {cautions.keys().join("; ")}.", style: styles.doubtful)
      }
    }
  })
}

fn nothing_to_compare(claimed: Str) -> Text {
  "No number in the passage was read as comparable with {claimed}."
}

fn show_group(claimed: Quantity, group: [Disclosed], wording: Str, passage: Str, columns: Size) {
  proved require every found in group { comparison.is_told_truly(found, claimed) }

  // Each bar has a word that's true of the range that it quotes.
  claim before show_bar(label, _, quantity, source, _, _) {
    if label == "claimed" {
      quantity == claimed and source == wording
    } else {
      ranges.is_true_of(label, quantity.range, claimed.range) and source == passage
    }
  }

  // And it's that range's own bar, on the one axis that the group shares.
  claim before show_bar(_, bar, quantity, _, _, _) {
    last bars.draw(all, room) returned _ and bars.shows(bar, quantity.range, all, room)
  }

  claim bars.draw.calls.size <= 1

  width = max(bars.min_width(group_size + 1), columns * 2 / 5)
  rows = bars.draw([claimed.range] + group.map(found => found.quantity.range), width)
  show_bar("claimed", rows[0], claimed, wording, styles.claimed, columns)
  for at, found in group {
    style = style_of(found.relation)
    show_bar(found.relation.word, rows[at + 1], found.quantity, passage, style, columns)
  }
}

// The quoted words are all that gives a bar's ends, so they go below it if they don't fit beside
// it.
fn show_bar(label: Str, bar: [Char], quantity: Quantity, source: Str, style: Style, columns: Size) {
  // The label is drawn, and so is all of the quotation.
  claim any ui.styled_text(runs, _, _, _, _) returned _ {
    runs.first()?.text == label.pad_end(label_columns)
  }

  claim any ui.styled_text(runs, _, _, _, _) returned _ {
    any run in runs { run.text == quantity.quote(source) }
  }

  drawing = [Run { text: label.pad_end(label_columns), style }]
    + bar.map(char => Run { text: "{char}", style: if char == '┊' { styles.muted } else { style } })
    + [Run { text: " ", style }]
  quote = Run { text: quantity.quote(source), style }
  following = Run { text: quantity.following(source), style: styles.muted }

  // The ellipsis of a line that's cut takes one column.
  if tui.row_width(drawing + [quote]) < columns - frame_columns {
    ui.styled_text(drawing + [quote, following], wraps: false)
  } else {
    ui.styled_text(drawing, wraps: false)
    ui.row(() => {
      ui.label(" ".repeat(label_columns))
      ui.styled_text([quote, following], width: :fill)
    })
  }
}
