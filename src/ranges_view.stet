// The feature's ranges, drawn against the passage's.
import extra/term_ui as ui
import extra/tui { Run, Style, StyledRange }
import ./bars
import ./claimed_ranges { Claimed }
import ./comparison { Comparison, Disclosed }
import ./ranges { Fit, Range }
import ./styles

// More bars than this are drawn in groups, each under the claimed one.
const group_size = 4
const label_columns = 9
pub const frame_columns = 5  // A panel's border and padding, and the scroll bar's column.

table style_of(fit: Fit) -> Style {
  :contained   => styles.good
  :overlapping => styles.doubtful
  :outside     => styles.bad
}

// Marks the passage's ranges in the colors of their bars.
pub fn highlights(comparisons: [Comparison]) -> List<StyledRange> {
  comparisons.flat_map(each => each.disclosed.map(found => highlight(found)))
}

pub fn highlight(found: Disclosed) -> StyledRange {
  StyledRange {
    start: found.quantity.start,
    end: found.quantity.end,
    style: Style { ..style_of(found.relation.fit), underline: true },
  }
}

pub fn show(comparisons: [Comparison], passage: Str, columns: Size) {
  if comparisons.is_empty() { return }

  ui.panel("Ranges", padding: (1, 0), () => {
    for each in comparisons {
      all = each.bars()
      if all.is_empty() {
        ui.text(nothing_to_compare(each.claimed.name.words), style: styles.muted)
      }

      for group in all.chunks(group_size) {
        show_group(each.claimed, group, each.chosen, each.chosen is not none, passage, columns)
      }

      if each.chosen is some(found) {
        caption = disclosed_caption(found, passage)
        ui.text(
          "{pointer(true)}relied on: {caption.quote}{caption.following}",
          style: styles.strong,
        )
      }

      cautions =
        Set.of(all.flat_map(found => comparison.cautions(each.claimed.quantity, found.quantity)))
      if not cautions.is_empty() {
        ui.text("Careful: {cautions.keys().join("; ")}.", style: styles.doubtful)
      }
    }
  })
}

// Shows just the group of bars that has the one at `pointed`, or else the first group.
pub fn show_options(compared: Comparison, pointed: Size?, passage: Str, columns: Size) {
  all = compared.bars()
  if all.is_empty() {
    return ui.text(nothing_to_compare(compared.claimed.name.words), style: styles.muted)
  }

  first = (pointed else 0) / group_size * group_size
  group = all[first..].first_items(group_size)
  show_group(compared.claimed, group, pointed.map(at => all[at]), true, passage, columns)
  if group.size < all.size {
    ui.label("  Bars {first + 1} to {first + group.size} of {all.size}", style: styles.muted)
  }
}

fn nothing_to_compare(claimed: Str) -> Text {
  "No number in the passage was read as comparable with {claimed}."
}

pub fn pointer(is_marked: Bool) -> Str {
  if is_marked { "▶ " } else { "  " }
}

// The group `has_margin` if it leaves room for a pointer to the bar that's `marked`.
fn show_group(
  claimed: Claimed,
  group: [Disclosed],
  marked: Disclosed?,
  has_margin: Bool,
  passage: Str,
  columns: Size,
) {
  proved require every found in group { comparison.is_told_truly(found, claimed.quantity) }

  // Each bar has a word that's true of the range that it quotes.
  claim before show_bar(_, label, _, caption, _, _) {
    if label == "claimed" {
      caption.range == claimed.quantity.range and caption.quote == claimed.name.words
    } else {
      ranges.is_true_of(label, caption.range, claimed.quantity.range) and any found in group {
        caption.range == found.quantity.range and caption.quote == found.quote(passage)
      }
    }
  }

  // And it's that range's own bar, on the one axis that the group shares.
  claim before show_bar(_, _, bar, caption, _, _) {
    last bars.draw(all, room) returned _ and bars.shows(bar, caption.range, all, room)
  }

  claim bars.draw.calls.size <= 1

  width = max(bars.min_width(group_size + 1), columns * 2 / 5)
  rows = bars.draw([claimed.quantity.range] + group.map(found => found.quantity.range), width)
  margin: Str = if has_margin { pointer(false) } else { "" }
  show_bar(margin, "claimed", rows[0], claimed_caption(claimed), styles.claimed, columns)
  for at, found in group {
    style = style_of(found.relation.fit)
    mark = if marked == found { pointer(true) } else { margin }
    show_bar(
      mark,
      found.relation.word,
      rows[at + 1],
      disclosed_caption(found, passage),
      style,
      columns,
    )
  }
}

// A range, and the words that go beside its bar.
type Caption { range: Range, quote: Text, following: Text }

const entered_note = " (entered by the examiner)"

fn claimed_caption(claimed: Claimed) -> Caption {
  following: Text = if claimed.is_entered { entered_note } else { claimed.following }
  Caption { range: claimed.quantity.range, quote: claimed.name.words, following }
}

fn disclosed_caption(found: Disclosed, passage: Str) -> Caption {
  following: Text = if found.typed is none { found.following(passage) } else { entered_note }
  Caption { range: found.quantity.range, quote: found.quote(passage), following }
}

// The quoted words are all that gives a bar's ends, so they go below it if they don't fit beside
// it.
fn show_bar(margin: Str, label: Str, bar: [Char], caption: Caption, style: Style, columns: Size) {
  // The label is drawn, and so is all of the quotation.
  claim any ui.styled_text(runs, _, _, _, _) returned _ {
    runs.first()?.text == margin + label.pad_end(label_columns)
  }

  claim any ui.styled_text(runs, _, _, _, _) returned _ {
    any run in runs { run.text == caption.quote }
  }

  drawing = [Run { text: margin + label.pad_end(label_columns), style }]
    + bar.map(char => Run { text: "{char}", style: if char == '┊' { styles.muted } else { style } })
    + [Run { text: " ", style }]
  quote = Run { text: caption.quote, style }
  following = Run { text: caption.following, style: styles.muted }

  // The ellipsis of a line that's cut takes one column.
  if tui.row_width(drawing + [quote]) < columns - frame_columns {
    ui.styled_text(drawing + [quote, following], wraps: false)
  } else {
    ui.styled_text(drawing, wraps: false)
    ui.row(() => {
      ui.label(" ".repeat(margin.char_count() + label_columns))
      ui.styled_text([quote, following], width: :fill)
    })
  }
}
