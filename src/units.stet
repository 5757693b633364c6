// The units that ranges are written in, and which of them can be compared.
part units_definitions
part units_words

import ./fraction { Fraction, is_below, product_of, sum_of }
import ./prose
import ./tokens { Token, Tokens }
import ./vocabulary

// What a number measures. Each has one base unit, which the table below converts to.
pub type Measure =
  | share  // a percentage or ppm that doesn't say of what
  | weight_share
  | volume_share
  | mole_share
  | mass_per_volume
  | molarity
  | parts_by_weight
  | temperature
  | acidity
  | length
  | duration
  | pressure
  | viscosity
  | mass
  | volume
  | molar_mass
  | ratio
  | bare         // a number with no unit
  | other(Text)  // a unit or a noun that isn't in the table

// A value in this unit is `(value + offset) * factor` in the base unit.
pub data Unit { measure: Measure, factor: Fraction = Fraction(1), offset: Fraction = Fraction(0) }

pub fn Unit.to_base(self, value: Fraction) -> Fraction {
  claim result.point() == product_of(sum_of(value.point(), @offset.point()), @factor.point())

  value.plus(@offset).times(@factor)
}

// The harm that must never happen: converting two ends swaps them, or makes them the same.
pub proof fn converting_keeps_order(unit: Unit, a: Fraction, b: Fraction) {
  require unit.factor.point().n > 0

  claim is_below(unit.to_base(a).point(), unit.to_base(b).point()) == is_below(a.point(), b.point())

  // The gap between the two is only multiplied by a positive number.
  (x, y, offset, factor) = (a.point(), b.point(), unit.offset.point(), unit.factor.point())
  (p, q) = (product_of(sum_of(x, offset), factor), product_of(sum_of(y, offset), factor))
  scale = offset.d * offset.d * factor.n * factor.d
  prove scale > 0
  prove q.n * p.d - p.n * q.d == (y.n * x.d - x.n * y.d) * scale
}

// Spellings are run together, with no spaces, points, hyphens or parentheses.
const known_units = unit_table()

// A measure, a factor, and the spellings that have them.
type Row = (Measure, Text, Text)

fn unit_table() -> Map<Text, Unit> {
  rows: List<Row> = [
    (:weight_share, "0.0001", "ppmw"),
    (:volume_share, "0.0001", "ppmv"),
    (:mass_per_volume, "1000", "g/ml g/cm3 g/cc kg/l"),
    (:mass_per_volume, "10", share_spellings("% percent", "", "w/v m/v wt/vol weight/volume")),
    (:mass_per_volume, "1", "g/l mg/ml kg/m3 gramsperliter gramsperlitre"),
    (:mass_per_volume, "0.001", "mg/l μg/ml ug/ml mcg/ml"),
    (:mass_per_volume, "0.000001", "μg/l ug/l ng/ml"),
    (:molarity, "1", "M mol/l molar molesperliter molesperlitre"),
    (:molarity, "0.001", "mM mmol/l millimolar"),
    (:molarity, "0.000001", "μM uM μmol/l micromolar"),
    (:molarity, "0.000000001", "nM nmol/l nanomolar"),
    (:parts_by_weight, "1", "pbw partbyweight partsbyweight partbymass partsbymass"),
    (:temperature, "1", "°C °c degc degreesc degreescelsius degreescentigrade"),
    (:length, "1", "m"),
    (:length, "0.01", "cm"),
    (:length, "0.001", "mm"),
    (:length, "0.000001", "μm um micron microns micrometers micrometres"),
    (:length, "0.000000001", "nm nanometers nanometres"),
    (:duration, "1", "s sec second seconds"),
    (:duration, "60", "min mins minute minutes"),
    (:duration, "3600", "h hr hrs hour hours"),
    (:duration, "86400", "day days"),
    (:pressure, "1", "Pa"),
    (:pressure, "100", "hpa mbar"),
    (:pressure, "1000", "kpa"),
    (:pressure, "100000", "bar bars"),
    (:pressure, "101325", "atm"),
    (:pressure, "1000000", "MPa"),
    (:viscosity, "1", "cP cp cps centipoise mPas mPa·s mPasec mPa·sec"),
    (:viscosity, "1000", "Pas Pa·s Pasec Pa·sec"),
    (:mass, "1000", "kg"),
    (:mass, "1", "g gram grams"),
    (:mass, "0.001", "mg"),
    (:mass, "0.000001", "μg ug mcg"),
    (:volume, "1", "L l liter liters litre litres"),
    (:volume, "0.001", "mL ml cc cm3"),
    (:volume, "0.000001", "μL μl uL ul"),
    (:molar_mass, "1", "Da dalton daltons g/mol"),
    (:molar_mass, "1000", "kda kg/mol"),
  ]

  var units = Map<Text, Unit>()
  for (measure, decimal, spellings) in share_rows() + rows {
    factor = Fraction.read(decimal) else panic("each factor is a decimal")
    for spelling in spellings.words() { units[spelling] = Unit { measure, factor } }
  }

  for spelling in ["°F", "°f", "degf", "degreesf", "degreesfahrenheit"] {
    units[spelling] = Unit { measure: :temperature, factor: Fraction(5, 9), offset: Fraction(-32) }
  }

  for spelling in ["K", "kelvin"] {
    units[spelling] = Unit { measure: :temperature, offset: Fraction(-27315, 100) }
  }

  units
}

// Each size of share may be plain, or say what it's by.
fn share_rows() -> List<Row> {
  sizes: List<(Str, Str)> = [
    ("1", "% percent"),
    ("0.0001", "ppm partspermillion"),
    ("0.0000001", "ppb partsperbillion"),
  ]

  var rows = List<Row>()
  for (factor, signs) in sizes {
    rows.push((:share, factor, signs))
    rows.push((:weight_share, factor, share_spellings(signs, "wt weight mass", "w/w wt/wt m/m")))
    rows.push((:volume_share, factor, share_spellings(signs, "vol volume", "v/v")))
    rows.push((:mole_share, factor, share_spellings(signs, "mol mole moles molar", "mol/mol")))
  }

  rows
}

// Makes "wt%", "ppm by mole", "percent (w/w)" and the like.
fn share_spellings(signs: Str, bases: Str, ratios: Str) -> Text {
  var spellings = ""
  for sign in signs.words() {
    for basis in bases.words() {
      spellings.add(" {basis}{sign} {sign}{basis} {sign}by{basis} {sign}ona{basis}basis")
    }

    for ratio in ratios.words() { spellings.add(" {ratio}{sign} {sign}{ratio}") }
  }

  spellings
}

// "percent (wt./vol.)" and "parts per million on a molar basis" are the longest.
const max_unit_tokens = 7

// Reads a unit, and returns the position after it. A compound unit that isn't in the table, such as
// "°C/min", is never taken for its first part.
pub fn read_unit(text: Tokens, at: Int) -> (Unit, Int)? {
  claim if result is some((_, after)) { after > at }

  (unit, end) = try find_longest(text, at)
  if unit.measure == :share
      and (after_bases(text, end) else text.after_any(end, other_bases)) is some(next) {
    return other_unit(text, at, next, is_known: true)
  }

  if end_of_compound(text, end, true) == end {
    (unit, end)
  } else {
    other_unit(text, at, end, is_known: true)
  }
}

const other_bases: List<Str> = [
  "by area", "by number", "by count", "by intensity", "by atom", "by atoms", "atomic",
]

// The longest of the table's spellings that begins at `at`, and the position after it.
fn find_longest(text: Tokens, at: Int) -> (Unit, Int)? {
  claim if result is some((_, after)) { after > at }

  var spelling = "", found: (Unit, Int)? = none, is_in_parentheses = false
  for next in at..at + max_unit_tokens {
    token = text.all.get(next) else break
    if found is not none and begins_sentence(text, next) { break }
    if next > at and token.text is "." | "-" | "(" {
      is_in_parentheses = is_in_parentheses or token.text == "("
      continue
    }

    spelling.add(token.text)

    // "5 M in water" isn't five minutes.
    if find_unit(spelling) is some(unit) and not prose.is_filler(token.lower) {
      is_closed = is_in_parentheses and text.word(next + 1) == ")"
      found = (unit, if is_closed { next + 2 } else { next + 1 })
    }
  }

  found
}

fn begins_sentence(text: Tokens, at: Int) -> Bool {
  text.word(at - 1) == "."
    and not text.is_glued(at)
    and text.all.get(at)?.text.get(0) is some('A'..='Z')
}

// Skips the "(v/w)" that says what a percentage is of.
fn after_bases(text: Tokens, start: Int) -> Int? {
  claim if result is some(end) { end > start }

  at = text.after_any(start, ["(", "by"]) else start
  is_link = text.word(at + 1) is "/" | "by" | "in" | "per"
  if not (is_basis(text, at) and is_link and is_basis(text, at + 2)) { return none }
  if text.word(start) == "(" { text.after(at + 3, ")") else at + 3 } else { at + 3 }
}

// The m of "m-xylene" isn't one.
fn is_basis(text: Tokens, at: Int) -> Bool {
  text.word(at) is "w" | "wt" | "weight" | "m" | "mass" | "v" | "vol" | "volume" | "mol" | "mole"
    and text.word(at + 1) != "-"
}

// Reads a word that isn't in the table as a unit of its own, as in "5 psi" or "12 carbon atoms".
pub fn read_noun(text: Tokens, at: Int) -> (Unit, Int)? {
  if text.word(at) == "at" {
    // The "at" of "5 at%" or "5 at. ppm" is short for atomic.
    (unit, end) = try find_longest(text, text.after_any(at + 1, [". -", ".", "-"]) else at + 1)
    return if unit.measure == :share { other_unit(text, at, end, is_known: true) } else { none }
  }

  if not text.is_kind(at, :word) or prose.is_filler(text.word(at)) { return none }
  other_unit(text, at, at + 1)
}

// Its first part `is_known` if that's in the table.
fn other_unit(
  text: Tokens,
  start: Int,
  first_part_end: Int,
  is_known: Bool = false,
) -> (Unit, Int) {
  end = end_of_compound(text, first_part_end, is_known)
  (Unit { measure: :other(unit_name(text, start, end)) }, end)
}

// Case matters in a short symbol: mM isn't mm, and Mg is magnesium.
fn find_unit(spelling: Str) -> Unit? {
  if known_units.get(spelling) is some(unit) { return unit }
  if spelling.size <= 2 { return none }

  lower = spelling.lower_ascii()
  unit = try known_units.get(lower)

  // The M of "Mbar" or "g/ML" may be mega or a capital of milli, and the G of "G/L" or "μG" no
  // gram.
  may_be_mega = any at in 0..spelling.size {
    spelling[at] == 'M'
      and (at == 0 or spelling[at - 1] == '/')
      and known_units.has(lower[at + 1..])
  }

  is_doubtful = may_be_mega or spelling.starts_with("G/") or spelling == "μG"
  if is_doubtful { Unit { measure: :other(spelling) } } else { unit }
}

// Skips what would make the unit before `at` into another one, such as "/kg", "²" or "gauge".
fn end_of_compound(text: Tokens, at: Int, is_known: Bool) -> Int {
  claim result >= at

  var end = at
  while (after_factor(text, end)
        else after_power(text, end)
        else after_qualifier(text, end)
        else after_later_word(text, end, is_known and end == at))
      is some(next) {
    end = next
  }

  end
}

// Skips "/kg", "·s", "/°C", "/(m²·day)", "/10 min" or the "KOH/g" of "mg KOH/g".
fn after_factor(text: Tokens, at: Int) -> Int? {
  claim if result is some(end) { end > at }

  // The K of "Na/K" is potassium.
  is_named = text.is_kind(at, :word) and not prose.is_filler(text.word(at))
  if is_named
      and text.word(at + 1) == "/"
      and is_symbol(text, at + 2)
      and text.word(at + 2) != "k" {
    return at + 3
  }

  is_times = text.word(at) is "*" | "•" and text.is_glued(at) and text.is_glued(at + 1)
  if not is_times and not text.word(at) is "/" | "per" | "·" { return none }

  if text.is_kind(at + 1, :word) { return at + 2 }
  if text.word(at + 1) == "°" and text.is_kind(at + 2, :word) { return at + 3 }
  if text.word(at + 1) == "(" {
    for close in at + 2..at + 2 + max_unit_tokens {
      if text.word(close) == ")" { return close + 1 }
    }

    return at + 2
  }

  is_amount = text.is_kind(at + 1, :numeral) and is_symbol(text, at - 1) and is_symbol(text, at + 2)
  if is_amount { at + 3 } else { none }
}

// Skips "²", "^2", the "L-1" of "g L-1", or the "-1" of "1700 cm-1" but not of "0.5 h-1 h".
fn after_power(text: Tokens, at: Int) -> Int? {
  claim if result is some(end) { end > at }

  if text.is_glued(at) {
    if text.after(at, "1 / 2") is not none { return at + 3 }
    if text.is_kind(at, :superscript) or text.is_kind(at, :numeral) { return at + 1 }
    if text.after_any(at, ["^ -", "^"]) is some(digits) and text.is_kind(digits, :numeral) {
      return digits + 1
    }
  }

  if after_reciprocal(text, at) is some(next) { return next }
  next = try after_reciprocal(text, at - 1)
  if is_symbol(text, next) { none } else { next }
}

// Skips the rest of "mm Hg", "cm H2O", "mg%", "parts by volume" or "% weight in volume".
fn after_qualifier(text: Tokens, at: Int) -> Int? {
  claim if result is some(end) { end >= at }

  before = text.word(at - 1)
  if before is "mm" | "cm" { return text.after_any(at, ["hg", "h 2 o"]) }
  if text.word(at) == "%" and text.is_glued(at) { return at + 1 }

  takes_basis = is_basis(text, at - 1) or before is "part" | "parts"
  if takes_basis and text.word(at) is "by" | "in" and is_basis(text, at + 1) {
    at + 2
  } else {
    none
  }
}

// If there's a unit with a negative power at `at`, returns the position after it.
fn after_reciprocal(text: Tokens, at: Int) -> Int? {
  claim if result is some(end) { end > at + 1 }

  if not text.word(at + 1).starts_with("-")
      or not text.is_glued(at + 1)
      or not is_symbol(text, at) {
    return none
  }

  if text.is_kind(at + 1, :superscript) { return at + 2 }
  if text.is_glued(at + 2) and text.word(at + 2) is "1" | "2" | "3" { at + 3 } else { none }
}

// Whether this one token is a unit that a compound can be made of.
fn is_symbol(text: Tokens, at: Int) -> Bool {
  token = text.all.get(at) else return false
  token.text is "mol" | "mmol" | "μmol" | "dm" | "dL" | "dl" | "ng"
    or find_unit(token.text)?.measure.is_share() == false
}

pub fn Measure.is_share(self) -> Bool {
  self is :share | :weight_share | :volume_share | :mole_share
}

pub fn Measure.can_be_negative(self) -> Bool { self is :temperature | :bare | :other(_) }

// Weight and volume percentages are never compared, since that would take a density.
pub fn can_compare(first: Measure, second: Measure) -> Bool {
  first == second
    or (first == :share and second.is_share())
    or (second == :share and first.is_share())
}

// Whether they may measure one thing, even if there's no converting between them. An unknown unit
// may measure anything.
pub fn may_be_alike(first: Measure, second: Measure) -> Bool {
  claim if can_compare(first, second) or first is :other(_) or second is :other(_) { result }

  first == second
    or first is :other(_) | :bare
    or second is :other(_) | :bare
    or (is_concentration(first) and is_concentration(second))
}

pub fn is_concentration(measure: Measure) -> Bool {
  measure.is_share() or measure is :mass_per_volume | :molarity | :parts_by_weight
}
