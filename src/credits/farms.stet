// Farm certificates, and how much of a harvest is eligible under them.
import csv
import time { Date }
import ./forms { Name }
import ./papers { Period }
import ./problem { Problem }
import ./weights { Amount, Kg, Weight, Yield, as_whole, is_within, needed_for, whole_yield, worth }

// Approves up to `approved_kg` of whole shrimp, harvested from `first_day` through `last_day`.
pub data Certificate {
  farm: Name,
  scheme: Name,
  first_day: Date,
  last_day: Date,
  approved_kg: Weight,
} where first_day <= last_day, "the last day is before the first"

pub Certificate is csv.Csv

// Whether every day of one is also a day of the other.
fn are_nested(a: Certificate, b: Certificate) -> Bool {
  a.first_day <= b.first_day and b.last_day <= a.last_day
    or b.first_day <= a.first_day and a.last_day <= b.last_day
}

// A notice, received on `date`, that a farm's harvests from `first_day` through `last_day` aren't
// certified after all. With a last day it's a suspension, and without one it's for good.
pub data Withdrawal {
  id: Text,
  date: Date,
  farm: Name,
  scheme: Name,
  first_day: Date,
  last_day: Date? = none,
} where first_day <= (last_day else first_day), "the last day is before the first"

pub Withdrawal is csv.Csv

pub fn Withdrawal.covers(self, harvested: Date) -> Bool {
  claim result == (harvested >= @first_day and not (@last_day is some(last) and harvested > last))

  @first_day <= harvested <= (@last_day else harvested)
}

// Why some or all of a harvest earns nothing.
pub type Shortcoming = not_certified | withdrawn | over_volume

// How much of a harvest is eligible under one scheme, and if that isn't all of it, why not.
pub data Eligibility { kg: Amount, shortcoming: Shortcoming? }

// A certificate, and how much of its volume has been delivered, as whole shrimp.
type Quota { certificate: Certificate, used_kg: Kg }
  claim 0 <= @used_kg <= @certificate.approved_kg

fn Quota.covers(self, harvested: Date) -> Bool {
  @certificate.first_day <= harvested <= @certificate.last_day
}

// Counts a delivery toward the volume, and returns as much of it as fits.
fn Quota.admit(edit self, kg: Weight, yield: Yield) -> Amount {
  // Every gram that earns credit is paid for out of the approved volume.
  claim result <= kg and is_within(result, yield, @used_kg - old @used_kg, whole_yield)

  // Nothing that fits is turned away.
  spec room = (old @certificate).approved_kg - old @used_kg
  claim result == kg or not is_within(result + 0.001, yield, room, whole_yield)
  claim @certificate == old @certificate

  left = @certificate.approved_kg - @used_kg
  @used_kg += min(needed_for(kg, yield, whole_yield), left)
  min(kg, worth(left, whole_yield, yield))
}

// One farm's certificates and withdrawals under one scheme.
pub type Standing { quotas: List<Quota> = [], withdrawals: List<Withdrawal> = [] }

pub fn Standing.new() -> Standing { Standing {} }

pub spec fn Standing.has(self, certificate: Certificate) -> Bool {
  @quotas.any(quota => quota.certificate == certificate)
}

pub spec fn Standing.covers(self, harvested: Date) -> Bool {
  @quotas.any(quota => quota.certificate.first_day <= harvested <= quota.certificate.last_day)
}

pub spec fn Standing.is_withdrawn(self, harvested: Date) -> Bool {
  @withdrawals.any(withdrawal => withdrawal.covers(harvested))
}

pub spec fn Standing.certifies(self, harvested: Date) -> Bool {
  @covers(harvested) and not @is_withdrawn(harvested)
}

// The volume of the certificates that have any day in `period`.
pub spec fn Standing.approved_kg(self, period: Period) -> Kg {
  @quotas.sum(quota => if period.meets(quota.certificate) {
    quota.certificate.approved_kg
  } else {
    0
  })
}

// How much of that volume has been delivered.
pub spec fn Standing.used_kg(self, period: Period) -> Kg {
  claim 0 <= result <= @approved_kg(period)

  @quotas.sum(quota => if period.meets(quota.certificate) { quota.used_kg } else { 0 })
}

// Whether each certificate that covers a harvest has this much whole shrimp left of its volume.
pub spec fn Standing.has_room(self, harvested: Date, kg: Kg) -> Bool {
  every quota in @quotas {
    if quota.certificate.first_day <= harvested <= quota.certificate.last_day {
      quota.used_kg + kg <= quota.certificate.approved_kg
    }
  }
}

// Whether it has the same certificates and withdrawals as `earlier`, and no volume has come back.
pub spec fn Standing.follows(self, earlier: Standing) -> Bool {
  (every day: Date {
    @covers(day) == earlier.covers(day) and @is_withdrawn(day) == earlier.is_withdrawn(day)
  })
    and (every certificate: Certificate { @has(certificate) == earlier.has(certificate) })
    and every period: Period {
      @approved_kg(period) == earlier.approved_kg(period)
        and @used_kg(period) >= earlier.used_kg(period)
    }
}

pub fn Standing.certify(edit self, certificate: Certificate) {
  claim fails == any other: Certificate { (old self).has(other) and are_nested(other, certificate) }
  claim if fails { identical(self, old self) }
  claim if succeeds {
    every other: Certificate {
      @has(other) == ((old self).has(other) or other == certificate)
    }
  }

  claim if succeeds {
    every period: Period {
      @approved_kg(period)
        == (old self).approved_kg(period)
          + if period.meets(certificate) { certificate.approved_kg } else { 0 }
    }
  }

  claim if succeeds {
    every day: Date {
      @covers(day)
        == ((old self).covers(day) or certificate.first_day <= day <= certificate.last_day)
    }
  }

  claim every period: Period { @used_kg(period) == (old self).used_kg(period) }

  // There's no telling whether such a certificate restates the other's volume or adds to it.
  if @quotas.first_where(quota => are_nested(quota.certificate, certificate)) is some(quota) {
    fail Problem.nested_certificates(quota.certificate, certificate)
  }

  @quotas.push(Quota { certificate, used_kg: 0 })
}

pub fn Standing.withdraw(edit self, withdrawal: Withdrawal) { @withdrawals.push(withdrawal) }

// Counts a delivery toward the certificate that covers its harvest, and says how much is eligible.
pub fn Standing.admit(edit self, harvested: Date, kg: Weight, yield: Yield) -> Eligibility {
  claim result.kg <= kg
  claim (result.shortcoming is not none) or result.kg == kg

  claim if result.kg > 0 { (old self).certifies(harvested) }
  claim if (old self).certifies(harvested) and (old self).has_room(harvested, as_whole(kg, yield)) {
    result.kg == kg
  }

  // Whatever it earns comes out of the volume of a certificate that covers the harvest.
  claim @follows(old self)
  claim every period: Period {
    if period.has(harvested) {
      is_within(result.kg, yield, @used_kg(period) - (old self).used_kg(period), whole_yield)
    }
  }

  at = @governing(harvested) else return Eligibility { kg: 0, shortcoming: :not_certified }

  // A withdrawn harvest uses up volume too, as it would have if the notice had come later.
  admitted = @quotas[at].admit(kg, yield)
  if @withdrawals.any(withdrawal => withdrawal.covers(harvested)) {
    return Eligibility { kg: 0, shortcoming: :withdrawn }
  }

  Eligibility { kg: admitted, shortcoming: if admitted < kg { :over_volume } else { none } }
}

// Where a renewal overlaps a certificate, a harvest counts only toward the one that began last.
fn Standing.governing(self, harvested: Date) -> Size? {
  at = try @quotas.find_max_by(quota => (quota.covers(harvested), quota.certificate.first_day))
  if @quotas[at].covers(harvested) { at } else { none }
}
