// Checks that a claim is priced in full, or not at all.
import ./bill_promises { given_prices }
import ./case { Cents, Charge, Failure }
import ./problem { Problem }

// Returns the price of each claimed item in order, or none if the case has no prices.
pub fn claimed_prices(failures: [Failure]) -> List<Cents>? {
  claim if succeeds {
    match result {
      some(prices) =>
        not prices.is_empty() and prices.map(price => some(price)) == given_prices(failures)
      none => every price in given_prices(failures) { price is none }
    }
  }

  for failure in failures {
    for charge in Charge.all {
      if failure.price(charge) is not none and not failure.charges.has(charge) {
        fail Problem.price_not_claimed(failure.part, charge)
      }
    }
  }

  is_priced =
    failures.any(failure => failure.charges.any(charge => failure.price(charge) is not none))
  if not is_priced { return none }

  var prices = List<Cents>()
  for at, failure in failures {
    invariant prices.map(price => some(price)) == given_prices(failures[..at])

    prices.append(prices_for(failure))
  }

  prices
}

fn prices_for(failure: Failure) -> List<Cents> {
  claim if succeeds { result.map(price => some(price)) == given_prices([failure]) }

  failure.charges.map(
    charge => failure.price(charge) else fail Problem.price_missing(failure.part, charge)
  )
}
