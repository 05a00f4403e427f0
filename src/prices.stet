// Checks that a claim is priced in full, or not at all.
import ./case { Cents, Charge, Failure }
import ./problem { Problem }

// Returns the price of each claimed item in order, or none if the case has no prices.
pub fn claimed_prices(failures: [Failure]) -> List<Cents>? {
  var is_priced = false
  for failure in failures {
    for charge in Charge.all {
      if failure.price(charge) is none { continue }
      if not failure.charges.has(charge) { fail Problem.price_not_claimed(failure.part, charge) }
      is_priced = true
    }
  }

  if not is_priced { return none }

  var prices = List<Cents>()
  for failure in failures {
    for charge in failure.charges {
      prices.push(failure.price(charge) else fail Problem.price_missing(failure.part, charge))
    }
  }

  prices
}
