// What each spelling means, worked out from the SI prefixes and the units' definitions. A wrong
// factor could make an overlap look like containment, so every row of the table has to agree with
// this. Keep it apart from the table, or one slip would change both.
part of units

const misdefined: List<Text> = known_units.keys().filter(spelling => not is_as_defined(spelling))
const is_table_right: Bool = misdefined.is_empty()

pub proof fn every_unit_is_as_defined() { claim is_table_right }

// A conversion is a straight line, so two points settle it.
fn is_as_defined(spelling: Str) -> Bool {
  unit = known_units.get(spelling) else return false
  if water_on_scale(spelling.lower_ascii()) is some((freezes, boils)) {
    return unit.measure == :temperature
      and gives(unit, freezes, Fraction(0))
      and gives(unit, boils, Fraction(100))
  }

  (measure, size) =
    as_share(spelling) else as_quotient(spelling) else as_multiple(spelling) else return false
  unit.measure == measure
    and gives(unit, Fraction(0), Fraction(0))
    and gives(unit, Fraction(1), size)
}

fn gives(unit: Unit, value: Fraction, expected: Fraction) -> Bool {
  unit.to_base(value).compare(expected) == 0
}

// Where water freezes and boils.
fn water_on_scale(spelling: Str) -> (Fraction, Fraction)? {
  match spelling.trim_prefix("°").trim_prefix("degrees").trim_prefix("deg") {
    "c" | "celsius" | "centigrade" => (Fraction(0), Fraction(100))
    "f" | "fahrenheit" => (Fraction(32), Fraction(212))
    "k" | "kelvin" => (Fraction(27315, 100), Fraction(37315, 100))
    else => none
  }
}

// A measure, and how many of its base unit one of this unit is.
type Definition = (Measure, Fraction)

const wholes: List<(Str, Int)> = [
  ("%", 100),
  ("percent", 100),
  ("ppm", 1_000_000),
  ("partspermillion", 1_000_000),
  ("ppb", 1_000_000_000),
  ("partsperbillion", 1_000_000_000),
]

fn as_share(spelling: Str) -> Definition? {
  (sign, whole) = try wholes.first_where(each => spelling.contains(each.0))
  percent = Fraction(100, whole)
  match spelling.replace(sign, "").trim_prefix("by").trim_prefix("ona").trim_suffix("basis") {
    "" => (:share, percent)
    "w" | "wt" | "weight" | "mass" | "w/w" | "wt/wt" | "m/m" => (:weight_share, percent)
    "v" | "vol" | "volume" | "v/v" => (:volume_share, percent)
    "mol" | "mole" | "moles" | "molar" | "mol/mol" => (:mole_share, percent)
    // It's grams in each millilitre.
    "w/v" | "m/v" | "wt/vol" | "weight/volume" => (:mass_per_volume, Fraction(1000, whole))
    else => none
  }
}

fn as_quotient(spelling: Str) -> Definition? {
  (above, some(below)) = spelling.replace("per", "/").cut('/') else return none
  (top, bottom) = (try as_multiple(above), try as_multiple(below))
  size = try top.1.over(bottom.1)
  match (top.0, bottom.0) {
    (:mass, :volume) => (:mass_per_volume, size)
    (:other("mole"), :volume) => (:molarity, size)
    (:mass, :other("mole")) => (:molar_mass, size)
    else => none
  }
}

// Each prefix, with its power of ten.
const prefixes: List<(Str, Int)> = [
  ("", 0),
  ("M", 6),
  ("k", 3),
  ("h", 2),
  ("c", -2),
  ("centi", -2),
  ("m", -3),
  ("milli", -3),
  ("μ", -6),
  ("u", -6),
  ("mc", -6),
  ("micro", -6),
  ("n", -9),
  ("nano", -9),
]

fn as_multiple(spelling: Str) -> Definition? {
  for (prefix, power) in prefixes {
    (measure, size) = as_root(spelling.strip_prefix(prefix) else continue) else continue
    return (measure, size.times_ten_to(if spelling.ends_with("3") { 3 * power } else { power }))
  }

  none
}

fn as_root(spelling: Str) -> Definition? {
  one = Fraction(1)
  match spelling {
    "m" | "meters" | "metres" => (:length, one)
    "micron" | "microns" => (:length, one.times_ten_to(-6))
    "g" | "gram" | "grams" => (:mass, one)
    "L" | "l" | "liter" | "liters" | "litre" | "litres" => (:volume, one)
    // A litre is a cube with sides of a tenth of a metre.
    "m3" => (:volume, Fraction(10 * 10 * 10))
    "cc" => (:volume, Fraction(1, 10 * 10 * 10))
    "mol" | "moles" => (:other("mole"), one)
    "M" | "molar" => (:molarity, one)
    "Da" | "da" | "dalton" | "daltons" => (:molar_mass, one)
    "s" | "sec" | "second" | "seconds" => (:duration, one)
    "min" | "mins" | "minute" | "minutes" => (:duration, Fraction(60))
    "h" | "hr" | "hrs" | "hour" | "hours" => (:duration, Fraction(60 * 60))
    "day" | "days" => (:duration, Fraction(24 * 60 * 60))
    "Pa" | "pa" => (:pressure, one)
    "bar" | "bars" => (:pressure, one.times_ten_to(5))
    "atm" => (:pressure, Fraction(101_325))
    // Viscosity is kept in centipoise, and a pascal second is ten poise.
    "P" | "p" | "ps" | "poise" => (:viscosity, Fraction(100))
    "Pas" | "Pa·s" | "Pasec" | "Pa·sec" => (:viscosity, Fraction(10 * 100))
    "pbw" | "partbyweight" | "partsbyweight" | "partbymass" | "partsbymass" =>
      (:parts_by_weight, one)
    else => none
  }
}

expect misdefined == []
