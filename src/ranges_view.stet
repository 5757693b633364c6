// The feature's ranges, drawn against the passage's.
import extra/term_ui as ui
import extra/tui { Run, Style, StyledRange }
import ./bars
import ./comparison { Comparison, Disclosed }
import ./quantities { Quantity }
import ./ranges { Relation }
import ./styles

// More bars than this are drawn in groups, each under the claimed one.
const group_size = 4
const label_columns = 9

table style_of(relation: Relation) -> Style {
  :same or :inside                    => styles.good
  :surrounds or :overlaps or :touches => styles.doubtful
  :apart                              => styles.bad
}

// Marks the passage's ranges in the colors of their bars.
pub fn highlights(comparisons: [Comparison]) -> List<StyledRange> {
  comparisons.flat_map(each => each.disclosed.map(found => StyledRange {
    start: found.quantity.start,
    end: found.quantity.end,
    style: Style { ..style_of(found.relation), underline: true },
  }))
}

pub fn show(comparisons: [Comparison], wording: Str, passage: Str, columns: Size) {
  if comparisons.is_empty() { return }

  width = max(bars.min_width(group_size + 1), columns * 2 / 5)
  ui.panel("Ranges", padding: (1, 0), () => {
    for each in comparisons {
      if each.disclosed.is_empty() {
        ui.text(nothing_to_compare(each.claimed.quote(wording)), style: styles.muted)
      }

      for group in each.disclosed.chunks(group_size) {
        show_group(each.claimed, group, wording, passage, width)
      }

      cautions =
        Set.of(each.disclosed.flat_map(found => comparison.cautions(each.claimed, found.quantity)))
      if not cautions.is_empty() {
        ui.text("Careful: {cautions.keys().join("; ")}.", style: styles.doubtful)
      }
    }
  })
}

fn nothing_to_compare(claimed: Str) -> Text {
  "No number in the passage was read as comparable with {claimed}."
}

fn show_group(claimed: Quantity, group: [Disclosed], wording: Str, passage: Str, width: Size) {
  rows = bars.draw([claimed.range] + group.map(found => found.quantity.range), width)
  show_bar("claimed", rows[0], claimed, wording, styles.claimed)
  for at, found in group {
    show_bar(found.relation.word, rows[at + 1], found.quantity, passage, style_of(found.relation))
  }
}

fn show_bar(label: Str, bar: [Char], quantity: Quantity, source: Str, style: Style) {
  var runs = [Run { text: label.pad_end(label_columns), style }]
    + bar.map(char => Run { text: "{char}", style: if char == '┊' { styles.muted } else { style } })

  runs.push(Run { text: " {quantity.quote(source)}", style })
  runs.push(Run { text: quantity.following(source), style: styles.muted })
  ui.styled_text(runs, wraps: false)
}
