// Draws ranges as bars on one axis. The scale bends where it must, so that ends which differ, by
// however little, never share a column. An overlap therefore can't look like containment.
import ./fraction { Fraction }
import ./ranges { End, Range }

// The columns on each side for a range with no limit to run into.
const margin = 2

// Room for a column between any two ends of this many ranges.
pub fn min_width(count: Size) -> Size { 4 * count + 2 * margin }

// Returns a row for each range. The ends of the first are marked in the others' empty columns.
pub fn draw(all: [Range], width: Size) -> List<List<Char>> {
  require not all.is_empty(), width >= min_width(all.size)

  axis = Axis(all, width)
  var empty = List.filled(width, ' ')
  for end in ends(all[0]) { empty[axis.column(end)] = '┊' }

  all.map(range => {
    var row = copy empty
    from = range.low.map(end => axis.column(end)) else 0
    to = range.high.map(end => axis.column(end)) else width - 1
    for column in from..to { row[column] = '━' }
    row[from] = end_mark(range.low, '[', '(', '←')
    row[to] = if from == to { '●' } else { end_mark(range.high, ']', ')', '→') }
    row
  })
}

fn end_mark(end: End?, included: Char, excluded: Char, unlimited: Char) -> Char {
  limit = end else return unlimited
  if limit.is_included { included } else { excluded }
}

fn ends(range: Range) -> List<End> { [range.low, range.high].filter_map(end => end) }

// The different values that ends have, in rising order, and the column of each.
type Axis { values: List<Fraction>, columns: List<Int> }

fn Axis.new(all: [Range], width: Size) -> Axis {
  var values = List<Fraction>()
  for end in all.flat_map(range => ends(range)) {
    if not values.any(value => value.compare(end.value) == 0) { values.push(end.value) }
  }

  values.sort_with((a, b) => a.compare(b) < 0)
  last_column = width - 1 - margin
  var columns = List<Int>()
  for at, value in values {
    to_scale = F64(margin) + position(value, values) * F64(last_column - margin)
    earliest = columns.last().map(previous => previous + 2) else margin
    latest = last_column - 2 * (values.size - 1 - at)
    columns.push(to_scale.round().to_int_clamped(earliest, latest))
  }

  Axis { values, columns }
}

// From 0 for the least of the values to 1 for the greatest. A lone value is in the middle.
fn position(value: Fraction, values: [Fraction]) -> F64 {
  share = value.minus(values[0]).over(values[values.size - 1].minus(values[0])) else return 0.5
  share.to_float() else panic("it's between 0 and 1")
}

fn Axis.column(self, end: End) -> Int {
  @columns[
    @values.find_where(value => value.compare(end.value) == 0) else panic("it's on the axis")
  ]
}
