// Draws ranges as bars on one axis. The scale bends where it must, so that ends which differ, by
// however little, never share a column. An overlap therefore can't look like containment.
part bars_meaning

import ./fraction { Fraction, is_below }
import ./ranges { End, Range }

// The columns on each side for a range with no limit to run into.
const margin = 2

// Room for a column between any two ends of this many ranges.
pub fn min_width(count: Size) -> Size { 4 * count + 2 * margin }

// Returns a row for each range. The ends of the first are marked in the others' empty columns.
pub fn draw(all: [Range], width: Size) -> List<List<Char>> {
  require not all.is_empty(), width >= min_width(all.size)

  claim result.size == all.size and every at, row in result { shows(row, all[at], all, width) }

  axis = Axis(all, width)
  var empty = List.filled(width, ' ')
  for end in ends(all[0]) {
    invariant empty.size == width and every char in empty { not is_ink(char) }

    empty[axis.column(end)] = '┊'
  }

  all.map(range => bar(range, axis, empty))
}

fn bar(range: Range, axis: Axis, empty: [Char]) -> List<Char> {
  proved require empty.size == axis.width and every char in empty { not is_ink(char) }

  claim is_bar(result, range, axis)

  var row = copy empty
  from = range.low.map(end => axis.column(end)) else 0
  to = range.high.map(end => axis.column(end)) else axis.width - 1
  if range.low is some(low) and range.high is some(high) {
    proof ends_are_in_exact_order(axis, high, to, low, from)
  }

  for column in from..to { row[column] = '━' }
  row[from] = end_mark(range.low, '[', '(', '←')
  row[to] = if from == to { '●' } else { end_mark(range.high, ']', ')', '→') }
  row
}

fn end_mark(end: End?, included: Char, excluded: Char, unlimited: Char) -> Char {
  limit = end else return unlimited
  if limit.is_included { included } else { excluded }
}

fn ends(range: Range) -> List<End> { [range.low, range.high].filter_map(end => end) }

// The different values that ends have, in rising order, and the column of each.
type Axis { width: Size, values: List<Fraction>, columns: List<Int> }
  claim @values.size == @columns.size and is_rising(@values)
  claim every later in 0..@columns.size {
    every at in 0..later { @columns[at] < @columns[later] }
  }
  claim @width >= 2 and every column in @columns { 0 < column < @width - 1 }

fn Axis.new(all: [Range], width: Size) -> Axis {
  require width >= min_width(all.size)

  claim result.width == width

  values = distinct_values(all.flat_map(range => ends(range)))
  last_column = width - 1 - margin
  var columns = List<Int>()
  for at, value in values {
    invariant columns.size == at
    invariant every later in 0..at {
      every done in 0..later { columns[done] < columns[later] }
    }

    invariant every column in columns { margin <= column <= last_column }

    to_scale = F64(margin) + position(value, values) * F64(last_column - margin)
    earliest = columns.last().map(previous => previous + 2) else margin
    latest = last_column - 2 * (values.size - 1 - at)
    columns.push(to_scale.round().to_int_clamped(earliest, latest))
  }

  Axis { width, values, columns }
}

fn distinct_values(all: [End]) -> List<Fraction> {
  claim is_rising(result)

  var values = List<Fraction>()
  for end in all { add_in_order(edit values, end.value) }

  values
}

fn add_in_order(edit values: List<Fraction>, added: Fraction) {
  proved require is_rising(values)

  claim is_rising(values)

  at = values.find_where(value => value.compare(added) >= 0) else values.size
  if at < values.size and values[at].compare(added) == 0 { return }

  prove every later in at..values.size { is_below(added.point(), values[later].point()) }

  values.insert(at, added)
}

// From 0 for the least of the values to 1 for the greatest. A lone value is in the middle.
fn position(value: Fraction, values: [Fraction]) -> F64 {
  share = value.minus(values[0]).over(values[values.size - 1].minus(values[0])) else return 0.5
  share.to_float() else panic("it's between 0 and 1")
}

fn Axis.column(self, end: End) -> Int {
  claim is_placed(self, end, result)

  @columns[
    @values.find_where(value => value.compare(end.value) == 0) else panic("it's on the axis")
  ]
}
