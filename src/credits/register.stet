// The schemes and the farms' standing under each. It decides what credit a delivery earns.
import time { Date }
import ./farms { Certificate, Shortcoming, Standing, Withdrawal }
import ./problem { Problem }
import ./schemes { Scheme }
import ./stock { Label, Lot, Origin, all_last, credit_in }
import ./weights { Amount, Kg, Weight, Yield }

pub type Register {
  pub readonly schemes: Map<Text, Scheme> = Map(),
  standings: Map<(Text, Text), Standing> = Map(),  // The key is a farm and a scheme.
}

pub fn Register.new() -> Register { Register {} }

spec fn Register.certifies(self, farm: Text, scheme: Text, harvested: Date) -> Bool {
  @standings.get((farm, scheme)) is some(standing) and standing.certifies(harvested)
}

pub fn Register.add_scheme(edit self, scheme: Scheme) {
  if @schemes.has(scheme.name) { fail Problem.duplicate_scheme(scheme.name) }
  @schemes[scheme.name] = scheme
}

pub fn Register.require_scheme(self, name: Str) {
  if not @schemes.has(name) { fail Problem.unknown_scheme(name) }
}

pub fn Register.certify(edit self, certificate: Certificate) {
  @require_scheme(certificate.scheme)
  @standings.get_or_insert((certificate.farm, certificate.scheme), Standing.new())
    .certify(certificate)
}

pub fn Register.withdraw(edit self, notice: Withdrawal) {
  claim if fails { identical(self, old self) }

  // A notice that's ignored because of a misspelled farm would leave its credit in place.
  @require_scheme(notice.scheme)
  edit standing = @standings.get((notice.farm, notice.scheme))
    else fail Problem.never_certified(notice.farm, notice.scheme)
  standing.withdraw(notice)
}

// The part of a delivery that earned nothing under a scheme. There's no scheme if the farm has no
// certificates at all.
pub data Unearned { scheme: Text?, kg: Amount, shortcoming: Shortcoming }

pub data Earnings { lots: List<Lot>, unearned: List<Unearned> }

// Counts a delivery toward its farm's certificates, and returns the credit that it earns.
pub fn Register.admit(
  edit self,
  origin: Origin,
  delivered: Date,
  kg: Weight,
  yield: Yield,
) -> Earnings {
  // However many schemes a farm has, a delivery earns no more than it weighs.
  claim credit_in(result.lots, none) <= kg
  claim all_last(result.lots, delivered)

  // It earns under a scheme only if its own farm was certified under it for that harvest.
  claim every name: Text {
    if credit_in(result.lots, name) > 0 {
      (old self).certifies(origin.farm, name, origin.harvested)
    }
  }

  var shares = List<Share>(), unearned = List<Unearned>()
  for name, scheme in @schemes {
    invariant every share in shares { share.kg <= kg and share.label.last_day >= delivered }
    invariant every share in shares {
      if share.kg > 0 {
        (old self).certifies(origin.farm, share.label.scheme, origin.harvested)
      }
    }

    invariant every other, _ in @schemes {
      if _rest.has(other) {
        identical(@standings.get((origin.farm, other)), (old @standings).get((origin.farm, other)))
      }
    }

    edit standing = @standings.get((origin.farm, name)) else continue
    eligible = standing.admit(origin.harvested, kg, yield)
    label = Label { scheme: name, last_day: scheme.lifetime.last_day(delivered) }
    shares.push(Share { label, kg: eligible.kg })
    if eligible.shortcoming is some(shortcoming) {
      unearned.push(Unearned { scheme: name, kg: kg - eligible.kg, shortcoming })
    }
  }

  if shares.is_empty() {
    unearned.push(Unearned { scheme: none, kg, shortcoming: :not_certified })
  }

  Earnings { lots: layer(origin, shares), unearned }
}

// The first `kg` of a delivery are eligible for `label`.
data Share { label: Label, kg: Amount }

spec fn fits_a_share(kg: Kg, shares: [Share], scheme: Text?) -> Bool {
  kg == 0 or any share in shares {
    (scheme is none or share.label.scheme == scheme) and kg <= share.kg
  }
}

// Cuts a delivery into lots wherever a share ends. The shares overlap, and aren't laid end to end:
// two schemes that each approve 60 kg of a farm's harvest are speaking of the same 60 kg.
fn layer(origin: Origin, shares: [Share]) -> List<Lot> {
  // No scheme gets more than its share, and together they get no more than the largest.
  claim every scheme: Text? { fits_a_share(credit_in(result, scheme), shares, scheme) }
  claim every date: Date {
    if shares.all(share => share.label.last_day >= date) { all_last(result, date) }
  }

  var lots = List<Lot>(), bottom: Kg = 0
  loop {
    invariant bottom >= 0 and every scheme: Text? { credit_in(lots, scheme) <= bottom }

    above = shares.filter(share => share.kg > bottom)
    lowest = above.min_by(share => share.kg) else return lots
    lots.push(Lot { origin, labels: above.map(share => share.label), kg: lowest.kg - bottom })
    bottom = lowest.kg
  }
}
