import ./case { Prices }
import ./helpers { engine_repair, priced_repair }

test "the prices are in the order that the items are claimed" {
  var failures = priced_repair().breakdown.failures
  expect claimed_prices(failures) == [90_000, 30_000, 12_001, 60_000, 4000]

  failures[0].charges = [:labor, :parts]
  expect claimed_prices(failures) == [30_000, 90_000, 12_001, 60_000, 4000]
}

test "a case has no prices until an item has one, even of 0" {
  var failures = engine_repair().breakdown.failures
  expect claimed_prices(failures) is none
  expect claimed_prices([]) is none

  failures[2].prices = Prices {}
  expect claimed_prices(failures) is none

  failures[2].prices = Prices { parts: 0 }
  expect claimed_prices(failures) fails :price_missing("pump", :parts)
}

test "once an item has a price, every claimed item needs one" {
  var failures = priced_repair().breakdown.failures
  failures[1].prices = Prices { parts: 12_001 }
  expect claimed_prices(failures) fails :price_missing("gasket", :labor)
}

test "a failure with nothing claimed needs no prices" {
  var failures = priced_repair().breakdown.failures
  failures[0].charges = []
  failures[0].prices = none
  expect claimed_prices(failures) == [12_001, 60_000, 4000]
}

test "a charge that isn't claimed can't have a price, even if it's the only one" {
  var failures = each(priced_repair(), engine_repair()).breakdown.failures
  failures[2].prices = Prices { parts: failures[2].price(:parts), labor: 0 }
  expect claimed_prices(failures) fails :price_not_claimed("belt", :labor)
}
