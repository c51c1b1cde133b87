// Which certificates a ledger accepts, in whatever order they're entered.
import ./farms { Certificate }
import ./samples { certificate, sample_ledger }
import ./setups { Grower }
import ./small_world { Days, date_of }

fn scheme_of(is_asc: Bool) -> Str {
  if is_asc { "ASC" } else { "BAP" }
}

// A row of certificates.csv, for day `first` and the `more` days after it.
data Entered { grower: Grower, is_asc: Bool, first: Days, more: Days }

fn Entered.days(self) -> Set<Int> { Set.of(List.filled_by(@more + 1, at => @first + at)) }

fn Entered.certificate(self) -> Certificate {
  certificate(@grower.name, scheme_of(@is_asc), 1, date_of(@first), date_of(@first + @more))
}

test "a certificate is refused exactly when its days include another's, or are among them" (
  rows: List<Entered>,
) {
  var ledger = sample_ledger(), accepted = List<Entered>()
  for row in rows {
    is_reissue = accepted.any(other => {
      (other.grower, other.is_asc) == (row.grower, row.is_asc)
        and (other.days().has_all(row.days()) or row.days().has_all(other.days()))
    })

    if is_reissue {
      expect ledger.add_certificate(row.certificate()) fails :nested_certificates(_, _)
    } else {
      ledger.add_certificate(row.certificate())
      accepted.push(row)
    }
  }
}

// Spellings that differ only in the letters A to Z have the same `farm`.
table Spelling | text: Str | farm: Int {
  title        | "Ca Mau"  | 0
  lower        | "ca mau"  | 0
  upper        | "CA MAU"  | 0
  joined       | "CaMau"   | 1
  accent       | "Cà Mau"  | 2
  accent_lower | "cà mau"  | 2
  accent_upper | "CÀ MAU"  | 3
}

test "no farm is certified under two spellings, whatever their schemes and dates" (
  rows: List<(Spelling, Bool)>,
) {
  var ledger = sample_ledger(), accepted = List<Spelling>()
  for at, (spelling, is_asc) in rows {
    row = certificate(spelling.text, scheme_of(is_asc), 1, date_of(at), date_of(at))
    var is_refused = false
    ledger.add_certificate(row) catch _ { is_refused = true }
    expect is_refused == accepted.any(other => other != spelling and other.farm == spelling.farm)
    if not is_refused { accepted.push(spelling) }
  }
}
