// Exact numbers of any size. Nothing is rounded when a unit is converted or two ends are compared.
import big { Integer }

// It isn't kept in lowest terms, so compare two with `compare`, and not with `==`.
pub type Fraction { pub readonly numerator: Integer, pub readonly denominator: Integer }
  claim @denominator.value() > 0

// Any rational number n/d, for claims.
pub spec data Point { n: Int, d: Int }

pub spec fn is_below(a: Point, b: Point) -> Bool { a.n * b.d < b.n * a.d }

pub spec fn is_equal(a: Point, b: Point) -> Bool { a.n * b.d == b.n * a.d }

pub spec fn sum_of(a: Point, b: Point) -> Point { Point { n: a.n * b.d + b.n * a.d, d: a.d * b.d } }

pub spec fn product_of(a: Point, b: Point) -> Point { Point { n: a.n * b.n, d: a.d * b.d } }

pub spec fn Fraction.point(self) -> Point {
  Point { n: @numerator.value(), d: @denominator.value() }
}

pub fn Fraction.new(numerator: Int, denominator: Int = 1) -> Fraction {
  require denominator > 0

  claim result.point() == Point { n: numerator, d: denominator }

  Fraction { numerator: Integer.from_int(numerator), denominator: Integer.from_int(denominator) }
}

// Reads digits with an optional sign and decimal point, such as "-0.25".
pub fn Fraction.read(decimal: Str) -> Fraction? {
  (whole, after_point) = decimal.cut('.')
  places = after_point else ""
  digits = try Integer.parse_decimal(whole + places)
  Fraction { numerator: digits, denominator: Integer.from_int(1) }.times_ten_to(-places.size)
}

// Returns -1, 0 or 1, as this is less than, equal to or greater than `other`.
pub fn Fraction.compare(self, other: Fraction) -> Int {
  claim (result < 0) == is_below(@point(), other.point())
  claim (result > 0) == is_below(other.point(), @point())

  @numerator.mul(other.denominator).compare(other.numerator.mul(@denominator))
}

pub fn Fraction.plus(self, other: Fraction) -> Fraction {
  claim result.point() == sum_of(@point(), other.point())

  Fraction {
    numerator: @numerator.mul(other.denominator).add(other.numerator.mul(@denominator)),
    denominator: @denominator.mul(other.denominator),
  }
}

pub fn Fraction.minus(self, other: Fraction) -> Fraction {
  claim is_equal(sum_of(result.point(), other.point()), @point())

  @plus(other.times(Fraction(-1)))
}

pub fn Fraction.times(self, other: Fraction) -> Fraction {
  claim result.point() == product_of(@point(), other.point())

  Fraction {
    numerator: @numerator.mul(other.numerator),
    denominator: @denominator.mul(other.denominator),
  }
}

// Returns none unless the divisor is above zero.
pub fn Fraction.over(self, divisor: Fraction) -> Fraction? {
  claim (result is not none) == (divisor.point().n > 0)
  claim if result is some(quotient) {
    is_equal(product_of(quotient.point(), divisor.point()), @point())
  }

  if divisor.numerator.compare(Integer.from_int(0)) <= 0 { return none }
  @times(Fraction { numerator: divisor.denominator, denominator: divisor.numerator })
}

pub fn Fraction.times_ten_to(self, exponent: Int) -> Fraction {
  power = Fraction {
    numerator: Integer.from_int(10).pow(Size(exponent.abs())),
    denominator: Integer.from_int(1),
  }

  if exponent >= 0 { @times(power) } else { @over(power) else panic("a power of ten is positive") }
}

// For drawing only. Returns none if it's too large.
pub fn Fraction.to_float(self) -> F64? { @numerator.divide_to_float(@denominator) }
