// The sales that a return can name, and how much of each has come back.
import time { Date }
import ./accounts { Cover }
import ./events { Return, Sale }
import ./problem { Problem }
import ./weights { Amount, Kg }

pub type Shipment {
  pub readonly sale: Sale,
  pub readonly cover: Cover,
  pub readonly returned_kg: Amount = 0,
  pub readonly repeated_on: Date? = none,  // The date of the next sale that has the same id.
}
  claim @returned_kg <= @sale.kg

pub type Shipments {
  // Only the first sale with an id is kept, since a return could never single out a later one.
  pub readonly by_id: Map<Text, Shipment> = Map(),
}
  claim every id, shipment in @by_id { shipment.sale.id == id }

pub fn Shipments.new() -> Shipments { Shipments {} }

pub spec fn Shipments.sale_of(self, id: Text) -> Sale? {
  if @by_id.get(id) is some(shipment) { shipment.sale } else { none }
}

pub spec fn Shipments.returned_of(self, id: Text) -> Kg {
  if @by_id.get(id) is some(shipment) { shipment.returned_kg } else { 0 }
}

// Sales have to be added in order of date.
pub fn Shipments.add(edit self, sale: Sale, take cover: Cover) {
  claim every id: Text {
    @returned_of(id) == (old self).returned_of(id)
      and @sale_of(id)
        == if id == sale.id and (old self).sale_of(id) is none {
          sale
        } else {
          (old self).sale_of(id)
        }
  }

  if edit @by_id.get(sale.id) is some(first) {
    first.repeated_on = first.repeated_on else sale.date
  } else {
    @by_id[sale.id] = Shipment { sale, cover }
  }
}

// Counts a return against its sale.
pub fn Shipments.count_return(edit self, returned: Return) {
  claim if fails { identical(self, old self) }
  claim if succeeds {
    @sale_of(returned.sale) is some(sale) and sale.date < returned.date
  }

  claim if succeeds {
    every id: Text {
      @sale_of(id) == (old self).sale_of(id)
        and @returned_of(id)
          == (old self).returned_of(id) + if id == returned.sale { returned.kg } else { 0 }
    }
  }

  (id, date) = (returned.sale, returned.date)
  edit shipment = @by_id.get(id) else fail Problem.no_earlier_sale(id, date)
  if shipment.sale.date >= date { fail Problem.no_earlier_sale(id, date) }
  if (shipment.repeated_on else date) < date { fail Problem.several_sales(id, date) }

  left_kg = shipment.sale.kg - shipment.returned_kg
  if returned.kg > left_kg { fail Problem.returned_too_much(id, left_kg) }
  shipment.returned_kg += returned.kg
}
