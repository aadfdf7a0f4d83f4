// Chooses the cheapest units that take a customer's list.
import ./items { Item }
import ./layouts { Placement }
import ./trials { Defeat, Measurements, is_explained, takes_everything, try_unit }

pub data Candidate { id: Int, monthly_cents: Int, measurements: Measurements }

pub data Fit { unit: Candidate, layout: List<Placement> }
pub data Miss { unit: Candidate, defeats: List<Defeat> }
pub data Shortlist { fits: List<Fit>, misses: List<Miss> }

// Returns up to `wanted` fits, and the misses that the customer would ask about. Both are in order
// of price, and then of id.
pub fn choose(units: [Candidate], items: [Item], wanted: Size) -> Shortlist {
  claim never panics
  claim terminates
  claim every fit in result.fits {
    units.has(fit.unit) and takes_everything(fit.unit.measurements, items, fit.layout)
  }

  claim every miss in result.misses {
    units.has(miss.unit) and is_explained(miss.unit.measurements, items, miss.defeats)
  }

  claim every fit in result.fits { try_unit(fit.unit.measurements, items) == :fits(fit.layout) }
  claim every miss in result.misses {
    try_unit(miss.unit.measurements, items) == :defeated(miss.defeats)
  }

  claim result.fits.size <= wanted and is_cheapest_first(result.fits)

  // No unit comes twice, and both lists are in order.
  claim if have_own_ids(units) { result.is_in_order() }

  // A unit that fits is only passed over if there are enough fits without it, none of them dearer.
  claim every unit in units {
    result.mentions(unit)
      or try_unit(unit.measurements, items) is :defeated(_)
      or (result.fits.size == wanted and every fit in result.fits { not precedes(unit, fit.unit) })
  }

  // Only the misses that would have saved money are listed.
  claim if result.fits.last() is some(dearest) {
    every miss in result.misses { miss.unit.monthly_cents < dearest.unit.monthly_cents }
  }

  // Nobody is offered a unit without hearing about each one that costs less.
  claim every unit in units {
    if any fit in result.fits { unit.monthly_cents < fit.unit.monthly_cents } {
      result.mentions(unit)
    }
  }

  // Nobody is turned away without hearing about every unit.
  claim if wanted > 0 and result.fits.is_empty() {
    every unit in units { result.mentions(unit) }
  }

  var found = Shortlist { fits: [], misses: [] }
  by_price = units.sorted_by(unit => (unit.monthly_cents, unit.id))
  for at, unit in by_price {
    invariant every tried in by_price[..at] { found.mentions(tried) }
    invariant every fit in found.fits { by_price[..at].has(fit.unit) }
    invariant every miss in found.misses { by_price[..at].has(miss.unit) }
    invariant if have_own_ids(units) { found.is_in_order() }

    if found.fits.size == wanted { break }
    match try_unit(unit.measurements, items) {
      :fits(layout) => found.fits.push(Fit { unit, layout })
      :defeated(defeats) => found.misses.push(Miss { unit, defeats })
    }
  }

  if found.fits.last() is some(dearest) {
    found.misses.retain(miss => miss.unit.monthly_cents < dearest.unit.monthly_cents)
  }

  found
}

spec fn is_cheapest_first(fits: [Fit]) -> Bool {
  every j, later in fits {
    every i in 0..j { fits[i].unit.monthly_cents <= later.unit.monthly_cents }
  }
}

pub spec fn have_own_ids(units: [Candidate]) -> Bool {
  every j, later in units {
    every i in 0..j { units[i].id != later.id }
  }
}

spec fn precedes(a: Candidate, b: Candidate) -> Bool {
  a.monthly_cents < b.monthly_cents or (a.monthly_cents == b.monthly_cents and a.id < b.id)
}

spec fn Shortlist.is_in_order(self) -> Bool {
  fits_are = every j, later in @fits {
    every i in 0..j { precedes(@fits[i].unit, later.unit) }
  }

  fits_are and every j, later in @misses {
    every i in 0..j { precedes(@misses[i].unit, later.unit) }
  }
}

spec fn Shortlist.mentions(self, unit: Candidate) -> Bool {
  (any fit in @fits { fit.unit == unit }) or any miss in @misses { miss.unit == unit }
}
