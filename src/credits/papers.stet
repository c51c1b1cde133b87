// The certificates and withdrawal notices, just as they were handed in. Claims judge the register
// by these. They exist only in proofs, and cost nothing at run time.
import time { Date }
import ./events { Event }
import ./farms { Certificate, Withdrawal }
import ./weights { Kg }

pub data Period { first_day: Date, last_day: Date }

pub spec fn Period.has(self, day: Date) -> Bool { @first_day <= day <= @last_day }

pub spec fn Period.meets(self, certificate: Certificate) -> Bool {
  certificate.first_day <= @last_day and @first_day <= certificate.last_day
}

// Whether they're of one farm and scheme, and every day of `inner` is also a day of `outer`.
pub spec fn lies_within(inner: Certificate, outer: Certificate) -> Bool {
  inner.farm == outer.farm
    and inner.scheme == outer.scheme
    and outer.first_day <= inner.first_day
    and inner.last_day <= outer.last_day
}

pub spec data Papers { certificates: [Certificate], notices: [Withdrawal] }

pub spec fn Papers.after(self, event: Event) -> Papers {
  if event is :withdrawal(notice) { Papers { ..self, notices: @notices + [notice] } } else { self }
}

// Whether this certificate lies within one of these, or one of these lies within it.
pub spec fn Papers.nests_with(self, certificate: Certificate) -> Bool {
  @certificates.any(other => lies_within(certificate, other) or lies_within(other, certificate))
}

// Whether one of these has a farm that differs from this one only in the case of the letters A to
// Z.
pub spec fn Papers.respells(self, farm: Text) -> Bool {
  @certificates.any(other => other.farm != farm and other.farm.lower_ascii() == farm.lower_ascii())
}

pub spec fn Papers.covers(self, farm: Text, scheme: Text, harvested: Date) -> Bool {
  any certificate in @certificates {
    certificate.farm == farm
      and certificate.scheme == scheme
      and certificate.first_day <= harvested <= certificate.last_day
  }
}

pub spec fn is_withdrawn(notices: [Withdrawal], farm: Text, scheme: Text, harvested: Date) -> Bool {
  any notice in notices {
    notice.farm == farm and notice.scheme == scheme and notice.covers(harvested)
  }
}

pub spec fn Papers.certifies(self, farm: Text, scheme: Text, harvested: Date) -> Bool {
  @covers(farm, scheme, harvested) and not is_withdrawn(@notices, farm, scheme, harvested)
}

// The volume of a farm's certificates under a scheme that have any day in `period`.
pub spec fn Papers.approved_kg(self, farm: Text, scheme: Text, period: Period) -> Kg {
  @certificates.sum(certificate => {
    if certificate.farm == farm and certificate.scheme == scheme and period.meets(certificate) {
      certificate.approved_kg
    } else {
      0
    }
  })
}
