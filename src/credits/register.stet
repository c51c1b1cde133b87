// The schemes and the farms' standing under each. It decides what credit a delivery earns.
import time { Date }
import ./farms { Certificate, Shortcoming, Standing, Withdrawal }
import ./papers { Papers, Period, is_withdrawn, lies_within }
import ./problem { Problem }
import ./schemes { Scheme }
import ./stock { Label, Lot, Origin, all_last, credit_in }
import ./weights {
  Amount, Kg, Weight, Yield, as_whole, exact, is_within, whole_yield, within_is_exact,
}

pub type Register {
  pub readonly schemes: Map<Text, Scheme> = Map(),
  standings: Map<(Text, Text), Standing> = Map(),  // The key is a farm and a scheme.
  // Each farm that has a certificate, by its name in lower case.
  spellings: Map<Text, Text> = Map(),
  pub readonly papers: ProofOnly<Papers> = proof_only(Papers { certificates: [], notices: [] }),
}
  // Each standing has just the certificates and notices that name its farm and its scheme.
  claim every farm: Text, scheme: Text {
    agrees(@standings.get((farm, scheme)), @papers, farm, scheme)
  }

  // No certificate lies within another, whichever of them came first.
  claim every i, inner in @papers.certificates {
    every j, outer in @papers.certificates { i == j or not lies_within(inner, outer) }
  }

  // No farm is certified under two spellings that differ only in their capitals.
  claim every certificate in @papers.certificates { not @papers.respells(certificate.farm) }
  claim every certificate in @papers.certificates {
    @spellings.get(certificate.farm.lower_ascii()) == certificate.farm
  }

  claim every lower, farm in @spellings {
    lower == farm.lower_ascii()
      and @papers.certificates.any(certificate => certificate.farm == farm)
  }

spec fn agrees(standing: Standing?, papers: Papers, farm: Text, scheme: Text) -> Bool {
  (every day: Date {
    (standing is some(own) and own.covers(day)) == papers.covers(farm, scheme, day)
      and (standing is some(own) and own.is_withdrawn(day))
        == is_withdrawn(papers.notices, farm, scheme, day)
  })
    and (every certificate: Certificate {
      (standing is some(own) and own.has(certificate))
        == (papers.certificates.has(certificate)
          and certificate.farm == farm
          and certificate.scheme == scheme)
    })
    and every period: Period {
      (if standing is some(own) { own.approved_kg(period) } else { 0 })
        == papers.approved_kg(farm, scheme, period)
    }
}

pub fn Register.new() -> Register { Register {} }

// How much has been counted toward the certificates that have any day in `period`.
pub spec fn Register.used_kg(self, farm: Text, scheme: Text, period: Period) -> Kg {
  claim result <= @papers.approved_kg(farm, scheme, period)

  used_of(@standings.get((farm, scheme)), period)
}

pub spec fn Register.used_since(
  self,
  earlier: Register,
  farm: Text,
  scheme: Text,
  period: Period,
) -> Kg {
  @used_kg(farm, scheme, period) - earlier.used_kg(farm, scheme, period)
}

spec fn used_of(standing: Standing?, period: Period) -> Kg {
  if standing is some(own) { own.used_kg(period) } else { 0 }
}

// Whether a farm is certified for a harvest, with this much whole shrimp left of its volume.
pub spec fn Register.has_room(self, origin: Origin, scheme: Text, kg: Kg) -> Bool {
  @schemes.has(scheme)
    and @papers.certifies(origin.farm, scheme, origin.harvested)
    and @standings.get((origin.farm, scheme)) is some(standing)
    and standing.has_room(origin.harvested, kg)
}

pub fn Register.add_scheme(edit self, scheme: Scheme) {
  if @schemes.has(scheme.name) { fail Problem.duplicate_scheme(scheme.name) }
  @schemes[scheme.name] = scheme
}

pub fn Register.require_scheme(self, name: Str) {
  if not @schemes.has(name) { fail Problem.unknown_scheme(name) }
}

// The schemes that these lots are credit under, in the order of their table.
pub fn Register.schemes_of(self, lots: [Lot]) -> List<Text> {
  claim every scheme: Text { result.has(scheme) == lots.any(lot => lot.serves(scheme)) }

  names = Set.of(lots.flat_map(lot => lot.labels).map(label => label.scheme))
  table = @schemes.keys()
  names.keys().sorted_by(name => table.find(name) else panic("every label is for a known scheme"))
}

pub fn Register.certify(edit self, certificate: Certificate) {
  claim succeeds
    == (@schemes.has(certificate.scheme)
      and not (old @papers).respells(certificate.farm)
      and not (old @papers).nests_with(certificate))
  claim if fails { identical(self, old self) }
  claim if succeeds {
    @papers.certificates == (old @papers).certificates + [certificate]
      and @papers.notices == (old @papers).notices
  }

  claim every farm: Text, scheme: Text, period: Period {
    @used_kg(farm, scheme, period) == (old self).used_kg(farm, scheme, period)
  }

  @require_scheme(certificate.scheme)

  // The other spelling would earn its own volume, and outlast the farm's withdrawal.
  lower = certificate.farm.lower_ascii()
  if @spellings.get(lower) is some(earlier) and earlier != certificate.farm {
    fail Problem.respelled_farm(earlier, certificate.farm)
  }

  @standings.get_or_insert((certificate.farm, certificate.scheme), Standing.new())
    .certify(certificate)
  @spellings[lower] = certificate.farm
  @papers = proof_only(Papers { ..@papers, certificates: @papers.certificates + [certificate] })
}

pub fn Register.withdraw(edit self, notice: Withdrawal) {
  claim if fails { identical(self, old self) }
  claim if succeeds {
    @papers.notices == (old @papers).notices + [notice]
      and @papers.certificates == (old @papers).certificates
  }

  claim every farm: Text, scheme: Text, period: Period {
    @used_kg(farm, scheme, period) == (old self).used_kg(farm, scheme, period)
  }

  // A notice that's ignored because of a misspelled farm would leave its credit in place.
  @require_scheme(notice.scheme)
  edit standing = @standings.get((notice.farm, notice.scheme))
    else fail Problem.never_certified(notice.farm, notice.scheme)
  standing.withdraw(notice)
  @papers = proof_only(Papers { ..@papers, notices: @papers.notices + [notice] })
}

// The part of a delivery that earned nothing under a scheme. There's no scheme if the farm has no
// certificates at all.
pub data Unearned { scheme: Text?, kg: Amount, shortcoming: Shortcoming }

pub data Earnings { lots: List<Lot>, unearned: List<Unearned> }

// Counts a delivery toward its farm's certificates, and returns the credit that it earns.
pub fn Register.admit(
  edit self,
  origin: Origin,
  delivered: Date,
  kg: Weight,
  yield: Yield,
) -> Earnings {
  // However many schemes a farm has, a delivery earns no more than it weighs.
  claim credit_in(result.lots, none) <= kg
  claim all_last(result.lots, delivered)

  // It earns under a scheme only if its own farm was certified under it for that harvest.
  claim every lot in result.lots {
    lot.origin == origin and every label in lot.labels {
      @papers.certifies(origin.farm, label.scheme, origin.harvested)
    }
  }

  // If it was, and has the volume left, all of it earns.
  claim every name: Text {
    if (old self).has_room(origin, name, as_whole(kg, yield)) { credit_in(result.lots, name) == kg }
  }

  // What a scheme gets comes out of that farm's volume under it, and no volume ever comes back.
  claim @papers == old @papers
  claim every farm: Text, name: Text, period: Period {
    @used_since(old self, farm, name, period) >= 0
  }

  claim every name: Text, period: Period {
    if period.has(origin.harvested) {
      exact(credit_in(result.lots, name), yield)
        <= exact(@used_since(old self, origin.farm, name, period), whole_yield)
    }
  } by {
    within_is_exact(
      credit_in(result.lots, name),
      yield,
      @used_since(old self, origin.farm, name, period),
      whole_yield,
    )
  }

  var allowances = List<Allowance>(), unearned = List<Unearned>()
  for name, scheme in @schemes {
    invariant every farm: Text, other: Text {
      agrees(@standings.get((farm, other)), @papers, farm, other)
    }

    invariant every farm: Text, other: Text, period: Period {
      used_of(@standings.get((farm, other)), period)
        >= used_of((old @standings).get((farm, other)), period)
    }

    invariant every allowance in allowances {
      allowance.kg <= kg and allowance.label.last_day >= delivered
    }

    invariant every allowance in allowances {
      if allowance.kg > 0 {
        @papers.certifies(origin.farm, allowance.label.scheme, origin.harvested)
      }
    }

    invariant every allowance in allowances {
      every period: Period {
        if period.has(origin.harvested) {
          is_within(
            allowance.kg,
            yield,
            used_of(@standings.get((origin.farm, allowance.label.scheme)), period)
              - used_of((old @standings).get((origin.farm, allowance.label.scheme)), period),
            whole_yield,
          )
        }
      }
    }

    invariant every other, _ in @schemes {
      if _rest.has(other) {
        identical(@standings.get((origin.farm, other)), (old @standings).get((origin.farm, other)))
      } else if (old self).has_room(origin, other, as_whole(kg, yield)) {
        allowances.any(allowance => allowance.label.scheme == other and allowance.kg == kg)
      }
    }

    edit standing = @standings.get((origin.farm, name)) else continue
    eligible = standing.admit(origin.harvested, kg, yield)
    label = Label { scheme: name, last_day: scheme.lifetime.last_day(delivered) }
    allowances.push(Allowance { label, kg: eligible.kg })
    if eligible.shortcoming is some(shortcoming) {
      unearned.push(Unearned { scheme: name, kg: kg - eligible.kg, shortcoming })
    }
  }

  if allowances.is_empty() {
    unearned.push(Unearned { scheme: none, kg, shortcoming: :not_certified })
  }

  Earnings { lots: layer(origin, allowances), unearned }
}

// The first `kg` of a delivery are eligible for `label`.
data Allowance { label: Label, kg: Amount }

spec fn fits_an_allowance(kg: Kg, allowances: [Allowance], scheme: Text?) -> Bool {
  kg == 0 or any allowance in allowances {
    (scheme is none or allowance.label.scheme == scheme) and kg <= allowance.kg
  }
}

// Cuts a delivery into lots wherever an allowance ends. The allowances overlap, and aren't laid end
// to end: two schemes that each approve 60 kg of a farm's harvest are speaking of the same 60 kg.
fn layer(origin: Origin, allowances: [Allowance]) -> List<Lot> {
  // No scheme gets more than its allowance, and together they get no more than the largest.
  claim every scheme: Text? {
    fits_an_allowance(credit_in(result, scheme), allowances, scheme)
  }

  claim every allowance in allowances { credit_in(result, allowance.label.scheme) >= allowance.kg }
  claim every lot in result {
    lot.origin == origin and every label in lot.labels {
      any allowance in allowances { allowance.label == label and allowance.kg > 0 }
    }
  }

  claim every date: Date {
    if allowances.all(allowance => allowance.label.last_day >= date) { all_last(result, date) }
  }

  var lots = List<Lot>(), bottom: Kg = 0
  loop {
    invariant bottom >= 0 and every scheme: Text? { credit_in(lots, scheme) <= bottom }
    invariant every allowance in allowances {
      credit_in(lots, allowance.label.scheme) >= min(allowance.kg, bottom)
    }

    above = allowances.filter(allowance => allowance.kg > bottom)
    lowest = above.min_by(allowance => allowance.kg) else return lots
    lots.push(Lot {
      origin,
      labels: above.map(allowance => allowance.label),
      kg: lowest.kg - bottom,
    })

    bottom = lowest.kg
  }
}
