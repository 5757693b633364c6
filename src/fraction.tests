fn number(decimal: Str) -> Fraction { Fraction.read(decimal) else panic("that's a number") }

test "decimals are exact" {
  expect number("0.1").plus(number(".2")).compare(number("0.30")) == 0
  expect number("1.000000000000000000000000000001").compare(Fraction(1)) == 1
  expect number("-2.5").compare(Fraction(-5, 2)) == 0
  expect number("1.5").times_ten_to(-3).compare(number("0.0015")) == 0
  expect Fraction(1).minus(Fraction(1, 3)).over(Fraction(2))?.compare(Fraction(1, 3)) == 0
  expect Fraction(1).over(Fraction(0)) is none and Fraction.read("1.2.3") is none
}
