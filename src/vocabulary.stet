// The English words that the range reader knows. Those of units are in units and units_words, and
// prose has the fillers.
//
// Single words are a `word_set`. Phrases are a list for `Tokens.after_any`, with a space between
// each token and the next, and there a phrase comes before any shorter one that it begins with.
import ./prose { word_set }

// --- Verbs ---

pub const copulas = word_set("is are was were be")

// These say what something has in it.
pub const containing_verbs = word_set("""
  has have had contains contain contained comprises comprise comprised includes include included
  uses used
  """)

// These are sure enough to end an aside or complete a clause.
pub const verbs = copulas.union(containing_verbs)

// These are no part of a subject's name.
pub const helping_verbs = word_set("must shall will would do does never kept")

// These may be the verb of a clause about a pH or the like, though some are nouns too.
pub const measuring_verbs = word_set("""
  should may can set held brought ranges lies lay varies reaches remains stays becomes equals rises
  falls drops increases decreases
  """)

// These follow an ingredient, as in "5% glycerol gives".
const result_verbs = word_set("""
  gives provides yields leads results allows ensures improves makes produces
  """)

// --- Other words of grammar ---

// These link clauses, though less surely than "and" or "but".
pub const conjunctions = word_set("or so that until when if because since")

pub const determiners = word_set("the a an its their")
pub const linking_adverbs = word_set("thus therefore hence still now again often")

// After "more", these usually bring in another amount. "Finely" and "poly" don't.
pub const preference_adverbs = word_set("""
  preferably preferentially particularly especially specifically typically usually commonly
  generally normally frequently likely suitably desirably advantageously beneficially favorably
  favourably ideally optimally conveniently appropriately practically precisely exactly narrowly
  importantly
  """)

// --- Names ---

// Words that could be said of any ingredient.
pub const generic_words = word_set("""
  composition formulation mixture weight mass content concentration level proportion embodiment
  embodiments aspect some other another still yet
  """)

// Words that carry a sentence on after an amount or its ingredient, and aren't part of a name.
pub const trailing_words = result_verbs.union(word_set("""
  relative depending compared measured calculated determined expressed dissolved dispersed per
  throughout during if unless until overall altogether inclusive respectively because since so
  without
  """))

// What may come between an amount and its name.
pub const name_openings: List<Str> = [
  "of", "the", "said", "total", "each", "is", "being", "at least one", "one or more", "two or more",
  "by dry weight", "by weight",
]

// What leads from a name to its amount, as in "silicon in an amount of".
pub const amount_links = word_set("""
  : is are was were be must should present used at in an amount content concentration level
  """)

// A word that ends in one of these makes another ingredient, as in "silicon carbide".
pub const chemical_endings = word_set("ide ate ite ol ane ene acid oil ester ether")

// --- Numbers and ranges ---

// The number after one of these is no amount.
pub const references = word_set("""
  claim example table fig figure step formula paragraph sample page
  """)

pub const hedges: List<Str> = ["about", "approximately", "approx .", "around", "ca .", "~", "≈"]
pub const ph_labels: List<Str> = ["a ph value of", "a ph of", "ph value of", "ph of", "ph =", "ph"]

// These join the two ends of a range.
pub const range_words: List<Str> = ["to", "up to", "through", "thru", "-", "~"]

// These part the items of a list.
pub const separators: List<Str> = [", or", "or", ","]

// Any other symbol between two numbers may be a sign for "to".
pub const parting_symbols =
  word_set(`, ; : . ( ) [ ] { } | + = & / * • · " ' “ ” ‘ ’ @ # % ° ± × < > ≤ ≥ ≦ ≧ ⩽ ⩾ ®`)

// These may stand for an end that has no digits.
pub const ends_in_words = word_set("""
  zero one two three four five six seven eight nine ten eleven twelve thirteen fourteen fifteen
  sixteen seventeen eighteen nineteen twenty thirty forty fifty sixty seventy eighty ninety hundred
  half reflux boiling melting room ambient rt overnight saturation trace
  """)

pub const exclusions: List<Str> = [
  "excluding", "excluded", "excludes", "exclusive", "except", "not including", "not included",
  "not include", "not inclusive",
]

// --- Limits before a number ---

// Which end of a range a number is.
pub table Side | opposite: Side {
  exact        | :exact
  lower        | :upper
  upper        | :lower
}

// Each row has a side, whether the limit itself is included, and the phrases that say so.
pub const fixed_prefixes: List<(Side, Bool, List<Str>)> = [
  (
    :lower,
    true,
    [
      "at least", "a minimum of", "minimum", "min .", "as low as", "as little as", "at or above",
      "≥", "≧", "⩾", "> =",
    ],
  ),
  (
    :upper,
    true,
    [
      "at most", "a maximum of", "maximum", "max .", "max", "as high as", "as much as",
      "at or below", "≤", "≦", "⩽", "< =",
    ],
  ),
  (
    :upper,
    false,
    ["up to but not including", "up to , but not including ,", "below", "under", "<"],
  ),
  (:upper, true, ["up to and including", "up to"]),
  (:lower, false, ["above", "over", "in excess of", "exceeding", "exceeds", "exceed", ">"]),
]

// These turn a limit round, as in "not more than".
pub const denials: List<Str> = ["no", "not", "never", "cannot", "without", "neither", "nor"]

// One of these may come between a denial and its limit.
pub const denial_links: List<Str> = ["be", "to", "contain", "comprise", "include", "have"]

// --- Comparatives, as in "more than" and "or more" ---

// These are plainly about an amount.
const more_words = word_set("more greater higher larger longer above")
const less_words = word_set("less fewer lower smaller shorter below")

// These count only in "or thicker" and the like.
const rising_words = word_set("""
  over beyond up upward upwards thereabove better bigger thicker wider deeper faster hotter warmer
  coarser heavier stronger harder denser purer older later
  """)
const falling_words = word_set("""
  under lesser worse thinner narrower slower colder cooler finer lighter weaker softer earlier
  """)

// The side that a word such as "more" or "lower" limits.
pub fn side_of(word: Str) -> Side? {
  if more_words.has(word) { :lower } else if less_words.has(word) { :upper } else { none }
}

// The same, for any comparative.
pub fn comparative_side(word: Str) -> Side? {
  if rising_words.has(word) { return :lower }
  if falling_words.has(word) { :upper } else { side_of(word) }
}

// These may come between "or" and the comparative, as may any word that ends in "ly".
pub const softeners = word_set("""
  , even much far still yet somewhat a little bit perhaps sometimes if desired needed necessary
  """)

// The softeners that only say by how much.
pub const degree_adverbs = word_set("even much slightly somewhat")

// What may come between "or more preferably" and its amount.
pub const amount_leads = word_set("""
  , from within in at of a an the is still yet range ranges ranging amount concentration level
  """)

// As in "ethanol or lower alcohols".
pub const chemical_classes = word_set("""
  alcohol alkanol alkyl alkoxy alkane olefin hydrocarbon homolog homologue oligomer aliphatic fatty
  """)

// As in "25 °C or under argon".
pub const settings = word_set("""
  a an air argon nitrogen helium hydrogen oxygen inert vacuum pressure reduced atmospheric ambient
  normal reflux stirring agitation cooling heating night time
  """)

// "Or more" is about these themselves, as it is about a number in words.
pub const standards = word_set("""
  temperature pressure point minute hour day week month year equal same similar comparable
  equivalent at -
  """)

// So is a word with one of these endings, as in "a trihydric or higher polyol".
pub const valence_endings = word_set("valent hydric functional")

// --- Words that mark a limit or an end anywhere in their clause ---

pub const marker_nouns: List<Str> = [
  "limit", "limits", "limited to", "restricted to", "capped at", "maximum", "maximal", "maximally",
  "max", "minimum", "minimal", "minimally", "min", "highest", "lowest", "threshold", "ceiling",
  "upper end", "lower end", "high end", "low end", "upper bound", "lower bound", "exceeded",
]

pub const marker_phrases: List<Str> = [
  "range", "ranges", "ranged", "ranging", "at least", "at most", "at the least", "at the most",
  "at the very least", "at the very most",
  "upward", "upwards", "downward", "downwards", "onward", "onwards", "±", "plus or",
]

// These come before a number, as the prefixes do.
pub const marker_leads: List<Str> = ["% to", "room temperature to", "ambient temperature to"]

// These have so many senses that they count only where they lead straight to the number.
pub const prepositions = word_set("from between above below over under beyond within than")

// "A gel made from 12% glycerol" is no range.
pub const sources = word_set("""
  made prepared obtained formed produced derived cast selected chosen apart aside
  """)

// Phrases with a marker in them that limit no number.
pub const idioms: List<Str> = [
  "at least one",
  "at least two",
  "at least a portion",
  "at least part",
  "at least partly",
  "at least partially",
  "one or more",
  "two or more",
  "more than one",
  "not limited to",
  "for maximum",
  "for minimum",
  "wide range",
  "broad range",
  "in this range",
  "within this range",
  "the claimed range",
  "temperature or below",
  "temperature or lower",
  "temperature or above",
  "temperature or higher",
]

// The words that begin a limit, a marker or a range's second end, apart from the fillers.
pub const limit_openings = find_limit_openings()

fn find_limit_openings() -> Set<Text> {
  prefixes = fixed_prefixes.flat_map(((_, _, phrases)) => phrases)
  phrases = prefixes + denials + range_words + marker_nouns + marker_phrases
  openings = phrases.map(phrase => Text(phrase.cut(' ').0)) + prepositions.keys()
  Set.of(openings.filter(word => word[0].is_letter() and not prose.is_filler(word)))
}
