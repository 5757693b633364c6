// An application's claims, their features, and what each claim inherits. Claims and features are
// known by their positions in the application's lists.

// `synonyms` are other names to search the documents for. They aren't part of the claim.
// `ranges` are the examiner's own, if she has replaced those that are read in the wording.
pub data Feature {
  name: Text,
  owner: Size,
  wording: Text,
  synonyms: List<Text>,
  ranges: List<Text>? = none,
}

// `own` are the features that the claim adds, and `features` has those and all that it inherits.
pub data Claim {
  label: Text,
  is_withdrawn: Bool,
  parents: List<Size>,
  own: List<Size>,
  features: Set<Size>,
}

pub type Application {
  pub readonly claims: List<Claim> = [],
  pub readonly features: List<Feature> = [],
  // The features to examine. A withdrawn claim's are among them if a pending claim inherits them.
  pub readonly needed: Set<Size> = Set(),
}
  claim every feature: Size { @needed.has(feature) == is_needed(@claims, feature) }
  // A claim depends only on earlier claims, and always adds something.
  claim every at in 0..@claims.size {
    not @claims[at].own.is_empty() and every parent in @claims[at].parents { parent < at }
  }
  // A claim has its own features and all those of its parents, and no others.
  claim every at in 0..@claims.size { inherits_exactly(@claims, @claims[at]) }
  // Each feature is one claim's own, so the chart can't leave it out or look for one that's gone.
  claim every at, each in @claims {
    every feature in each.own { feature < @features.size and @features[feature].owner == at }
  }
  claim every at, each in @features {
    each.owner < @claims.size and @claims[each.owner].own.has(at)
  }
  claim every each in @claims {
    every feature in each.features { feature < @features.size }
  }
  // A claim's label and a wording name one feature at most, which a saved verdict relies on.
  claim every later in 0..@claims.size {
    every at in 0..later { @claims[at].label != @claims[later].label }
  }
  claim every later in 0..@features.size {
    every at in 0..later {
      @features[at].owner != @features[later].owner
        or @features[at].wording != @features[later].wording
    }
  }

// There's such a claim, and it isn't withdrawn.
pub spec fn is_pending(claims: [Claim], at: Int) -> Bool {
  claims.get(at) is some(found) and not found.is_withdrawn
}

// Some pending claim has the feature, as its own or by inheritance.
pub spec fn is_needed(claims: [Claim], feature: Size) -> Bool {
  any each in claims { not each.is_withdrawn and each.features.has(feature) }
}

pub spec fn inherits_exactly(claims: [Claim], child: Claim) -> Bool {
  every feature: Size {
    child.features.has(feature)
      == (child.own.has(feature) or any parent in child.parents {
        parent < claims.size and claims[parent].features.has(feature)
      })
  }
}

pub data NewFeature { wording: Text, synonyms: List<Text> = [], ranges: List<Text>? = none }

pub spec fn are_distinct(added: [NewFeature]) -> Bool {
  every later in 0..added.size {
    every at in 0..later { added[at].wording != added[later].wording }
  }
}

pub fn Application.new() -> Application { Application {} }

pub fn Application.add_claim(
  edit self,
  label: Str,
  is_withdrawn: Bool,
  parents: [Size],
  added: [NewFeature],
) {
  require not added.is_empty()
  require every parent in parents { parent < @claims.size }
  proved require every each in @claims { each.label != label }
  proved require are_distinct(added)

  // No parent or feature is dropped, which would make the claim too easy to cover.
  claim @claims.last() is some(newest)
    and newest.label == label
    and newest.is_withdrawn == is_withdrawn
    and newest.parents == parents
    and newest.own.size == added.size
    and every at, feature in newest.own { @features[feature].wording == added[at].wording }

  // The earlier claims and their features stay as they were.
  claim @claims.size == old @claims.size + 1
    and identical(@claims[..@claims.size - 1], old @claims[..])
  claim (old @features).is_prefix_of(@features)

  own = List.filled_by(added.size, at => Size(@features.size + at))
  child = Claim {
    label,
    is_withdrawn,
    parents,
    own,
    features: with_inherited(@claims, parents, own),
  }

  @features.append(List.filled_by(added.size, at => Feature {
    name: "{label}.{at + 1}",
    owner: @claims.size,
    wording: added[at].wording,
    synonyms: added[at].synonyms,
    ranges: added[at].ranges,
  }))

  if not is_withdrawn { @needed.add_all(child.features) }
  @claims.push(child)
}

// Returns the parents' features, and then `own`.
fn with_inherited(claims: [Claim], parents: [Size], own: [Size]) -> Set<Size> {
  require every parent in parents { parent < claims.size }

  claim every feature: Size {
    result.has(feature)
      == (own.has(feature) or any parent in parents { claims[parent].features.has(feature) })
  }

  var features = Set<Size>()
  for at, parent in parents {
    invariant every feature: Size {
      features.has(feature) == any done in parents[..at] { claims[done].features.has(feature) }
    }

    features.add_all(claims[parent].features)
  }

  features.extend(own)
  features
}

pub fn Application.find_claim(self, label: Str) -> Size? {
  @claims.find_where(each => each.label == label)
}

// Returns the pending claims that state this feature or inherit it.
pub fn Application.claims_with(self, feature: Size) -> List<Size> {
  claim every at: Size {
    result.has(at) == (is_pending(@claims, at) and @claims[at].features.has(feature))
  }

  var found = List<Size>()
  for at, each in @claims {
    if not each.is_withdrawn and each.features.has(feature) { found.push(at) }
  }

  found
}

// Words a list of claims, as in "claim 1" or "claims 1, 2 and 4".
pub fn Application.name_claims(self, claims: [Size]) -> Text {
  labels = claims.map(at => @claims[at].label)
  last = labels.last() else return "no claim"
  if labels.size == 1 { return "claim {last}" }
  "claims {labels[..labels.size - 1].join(", ")} and {last}"
}

// Such as "Claim 3, with all of claims 1 and 2".
pub fn Application.heading(self, at: Size) -> Text {
  each = @claims[at]
  if each.parents.is_empty() { return "Claim {each.label}" }
  "Claim {each.label}, with all of {@name_claims(each.parents)}"
}
