// What a bar shows.
part of bars

// The row is this range's bar, on the axis that all these ranges share.
pub spec fn shows(row: [Char], range: Range, all: [Range], width: Size) -> Bool {
  is_bar(row, range, Axis(all, width))
}

// It runs from one end's column to the other's, or to the edge where there's no limit.
spec fn is_bar(row: [Char], range: Range, axis: Axis) -> Bool {
  row.size == axis.width and any from in 0..row.size {
    any to in from..row.size {
      (if range.low is some(low) { is_placed(axis, low, from) } else { from == 0 })
        and (if range.high is some(high) { is_placed(axis, high, to) } else { to == row.size - 1 })
        and (every column, char in row { is_ink(char) == (from <= column <= to) })
        and if from == to {
          row[from] == '●'
        } else {
          opens(row[from], range.low) and closes(row[to], range.high)
        }
    }
  }
}

spec fn is_ink(char: Char) -> Bool { char is not ' ' | '┊' }

spec fn opens(char: Char, low: End?) -> Bool {
  end = low else return char == '←'
  char == if end.is_included { '[' } else { '(' }
}

spec fn closes(char: Char, high: End?) -> Bool {
  end = high else return char == '→'
  char == if end.is_included { ']' } else { ')' }
}

spec fn is_placed(axis: Axis, end: End, column: Int) -> Bool {
  any at, value in axis.values { axis.columns[at] == column and not differ(value, end.value) }
}

spec fn differ(a: Fraction, b: Fraction) -> Bool {
  is_below(a.point(), b.point()) or is_below(b.point(), a.point())
}

spec fn is_rising(values: [Fraction]) -> Bool {
  every later in 0..values.size {
    every at in 0..later { is_below(values[at].point(), values[later].point()) }
  }
}

// The harm that must never happen: an end that sticks out, by however little, is drawn level with
// the claimed one or inside it, or two ends that differ are drawn as one point.
proof fn ends_are_in_exact_order(axis: Axis, a: End, a_column: Int, b: End, b_column: Int) {
  require is_placed(axis, a, a_column) and is_placed(axis, b, b_column)

  claim (a_column < b_column) == is_below(a.value.point(), b.value.point())

  (x, y) = (a.value.point(), b.value.point())
  prove every ours in axis.values {
    every theirs in axis.values {
      if not differ(ours, a.value) and not differ(theirs, b.value) {
        is_below(ours.point(), theirs.point()) == is_below(x, y)
      }
    }
  }
}
