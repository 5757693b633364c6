import ./quantities

fn drawn(sentence: Str, width: Size) -> List<Text> {
  all = quantities.find_all(sentence).map(quantity => quantity.range)
  draw(all, width).map(row => row.map(char => "{char}").join(""))
}

test "bars are to scale, and show what kind of end they have" {
  expect drawn("5 to 15 °C; 10 to less than 20 °C; 0 °C; above 15 °C", 25) == [
    "       [━━━━━━━━━]       ",
    "       ┊    [━━━━━━━━━)  ",
    "  ●    ┊         ┊       ",
    "       ┊         (━━━━━━→",
  ]
}

test "a range that sticks out by a hair is seen to" {
  expect drawn("5 to 1000%; 5 to 1000.0001%", 14) == ["  [━━━━━━]    ", "  [━━━━━━━━]  "]
}

test "ends are drawn in their exact order" (pairs: [(Int, u8); 3], extra_width: u8) {
  spans = pairs.map(((low, size)) => (Fraction(low), Fraction(low).plus(Fraction(Int(size), 7))))
  all = spans.map(((low, high)) => {
    Range.of(End { value: low }, End { value: high }) else panic("low is below high")
  })

  var placed = List<(Fraction, Int)>()
  for at, row in draw(all, min_width(3) + Int(extra_width)) {
    placed.push((spans[at].0, row.find_where(char => char is '[' | '●') else panic("no low end")))
    placed.push((spans[at].1, row.find_where(char => char is ']' | '●') else panic("no high end")))
  }

  for (a, a_column) in placed {
    for (b, b_column) in placed { expect a.compare(b) == (a_column - b_column).sign() }
  }
}
