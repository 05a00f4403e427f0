# Warranty Coverage Finder

When a machine breaks down, its service desk may face a factory warranty, extended plans and guarantees on
replacement parts. This program says which of them pays for each failed part, for parts and labor separately.
If none does, it says why, and if the answer depends on a record that's missing, it asks for that record. Given
prices, it also splits the bill between the payers and the customer. It's a library in Stet, with a small command.

## A first case

You describe one breakdown in a JSON file, which is called a *case*. It has the machine, the *terms* that might
pay, and the parts that failed. A term is one warranty, plan or guarantee. This case is examples/small.json. An
engine's pump failed after 14 months and 1,400 hours, and the warranty pays for labor only in the first year.

```json
{
  "machine": {
    "in_service": "2025-01-01",
    "parts": [{"id": "engine"}, {"id": "pump", "parent": "engine"}],
    "readings": [{"date": "2026-03-01", "usage": 1400}]
  },
  "terms": [
    {
      "id": "factory",
      "payer": "Acme",
      "kind": {"factory": {"covers": ["engine"]}},
      "parts": {"months": 24, "usage": 2000},
      "labor": {"months": 12}
    }
  ],
  "breakdown": {"date": "2026-03-01", "failures": [{"part": "pump", "cause": "defect"}]}
}
```

Build the command, and run it on that case:

```sh
stet build
tmp/main examples/small.json
```

It answers:

```text
pump, parts: covered by factory, and Acme pays
pump, labor: excluded
  factory reached its age limit of 12 months on 2026-01-01
```

Add `--json` to get the answer as JSON. With no file, the command reads the case from standard input.

The command exits with 0 for any decision, 1 for a case that's malformed or contradicts itself, 2 for a
wrong option or a file that can't be read, 3 if the output was lost, and 141 if its reader went away.

## Reading the answer

An *item* is one charge, parts or labor, for one failed part. Each item gets one of four verdicts.

| Verdict | |
|-|-|
| `covered` | A term pays for it. No other verdict has a payer |
| `pending` | A term may pay for it, once the missing records are supplied |
| `excluded` | Every term that applies to it has a reason not to pay |
| `no_term` | No term applies to it |

Guarantees are asked first, then the factory warranty, and then plans. The first term that covers an item pays,
and each one before it that applies says why it doesn't.

The program never guesses what the meter read between two readings. If the readings don't settle a limit, it asks
for one, and it asks for a missing service in the same way. [A larger case](examples/loader.json), with all three
kinds of term, gets [a report](examples/loader.txt) that ends:

    transmission, labor: pending, until records are supplied
      factory reached its age limit of 12 months on 2025-09-01
      powertrain-plan needs a record of transmission fluid between 2024-09-01 and 2026-05-20

    Missing records:
      a record of transmission fluid between 2024-09-01 and 2026-05-20

In JSON, a missing record is one of these:

| Record | |
|-|-|
| `meter_reading` | The reading for a `date` |
| `service` | A service of a `task`, between `after` and `before`. If some are recorded between those days, but too few, `on_record` counts them |
| `one_of_services` | The same, with `tasks`, when the readings show that a service is missing but not of which task |

## Writing a case

A case has a `machine`, its `terms` and a `breakdown`. Dates look like `2026-12-14`, and usage is a whole
number in any one unit. A field in brackets may be left out, and an unknown one is refused.

| Machine | |
|-|-|
| `in_service` | The day that it was delivered. If it had been used before then, give that day's reading |
| `parts` | The tree, as a list of `id` and [`parent`] |
| [`readings`] | Each has a `date` and a `usage` |
| [`resales`] | The days on which it changed owners |
| [`replacements`] | Each has an `id`, a `part`, a `date` and a `source`, which is `genuine` or `aftermarket`. A new assembly replaces all that's in it |
| [`services`] | Each has a `task` and a `date` |
| [`services_complete`] | Whether every service that was done is in `services`. The default is false |

| Term | |
|-|-|
| `id`, `payer` | Its name, and who pays under it. If either is empty or only white space, the case is refused |
| `kind` | `factory`, with `covers`; `extended`, with `covers`, `bought` and `counts_from` (`new` or `purchase`); or `guarantee`, with a `replacement`'s id. A plan covers from the day after it's bought. The first two cover genuine replacements, and others too with [`covers_aftermarket`] |
| [`parts`], [`labor`] | That charge's limits, [`months`] and [`usage`]. A limit that's left out or `null` doesn't apply, so `{}` has none. A charge that's left out isn't paid |
| [`excludes`] | Parts that it never pays for. Here and in `covers`, an assembly includes what's in it, and the nearest mention wins |
| [`causes`] | Any of `defect`, `wear`, `accident` and `misuse`. The default is just `defect` |
| [`resulting_damage`] | What it pays for when a failure that it covers does damage: `not_covered` (the default), `own_parts`, or `any_part` that it doesn't exclude |
| [`transferable`] | Whether it survives a resale. The default is false |
| [`maintenance`] | Each has a `task`, the `part` that it protects, and an `interval` of [`months`] and [`usage`] |
| [`deductible`] | What it takes off, once for the whole repair. The default is 0 |
| [`percent`] | How much of the rest it pays, as a whole number from 1 to 100. The default is 100 |
| [`customer_max`] | The most that its deductible and its copay come to, for the whole repair. If it's left out or `null`, there's none |
| [`cap`] | The `total` that it pays in its life, and what was `used` before this breakdown |

| Breakdown | |
|-|-|
| `date` | The day that the parts failed |
| `failures` | Each has a `part`, a `cause`, [`charges`], which are `parts` and `labor` by default, and [`prices`] for just those, as in `{"parts": 90000, "labor": 30000}`. A cause is one of the four above, or `{"damage_from": "PART"}` |
| [`fitted_earlier_that_day`] | The ids of that day's replacements that came before the failure. The others are its repairs |

[NOTES.md](NOTES.md) has the finer rules, and the choices that were made where the spec is silent.

## Maintenance

A term can require that a task, such as an oil change, is done at some interval. If the services on record leave a
gap, the term asks for the missing record, and the item is pending unless another term covers it.

The meter has one value a day, so it can't show when in a day a service was done. An interval that runs from one
day to the very next is therefore always in time, whatever the meter reads, and needs no reading. That goes for a
schedule's first and last intervals too, but not for a term's own usage limit.

Service records have two limits:
- Services of one task on one day count as one, and one on the day of the breakdown counts as part of the
  repair. If it came before the failure, enter it under the day before, with the meter at that service as that
  day's reading.
- A long gap asks for "a record" though it may take several, so ask the customer for all that they have
  between those days.

### When a service was late

A service that was late or skipped looks like one whose record is missing. Set `services_complete` once the
customer has confirmed that every service that was done is in `services`. A term that would have asked for a
service then excludes the item, and asks for nothing on it, not even a reading:

    pump, parts: excluded
      factory requires oil, which wasn't done in time between 2025-01-01 and 2025-06-01

In JSON that's `maintenance_lapsed`, with `tasks`, `after` and `before`. If there are several tasks, one of
them was late. If a service may have been in time, the term still asks for the readings that would show it.

Before you set it:
- Check that each service's `task` is worded as the term's is. Capitals and white space at either end don't
  matter, but any other difference makes it another task. `Oil` counts as `oil` and `oil change` doesn't, so
  a service that was in time can look skipped. The Turkish `İ` and `ı` don't count as `i` and `I`.
- If the payer allows some grace, enter that as a longer interval. Oil that's due every 500 hours, with 50
  hours' grace, has an interval of 550.
- If the machine had been used before delivery, give that day's reading. Otherwise the first interval may
  count from zero, and a service that was in time can look late.

## Prices and the bill

Amounts are entered as whole cents, from 0 to 100,000,000,000. Give every claimed item a price, or none of
them. [The priced example](examples/priced.json) gets [this report](examples/priced.txt), which ends:

    Bill:
      Acme pays 900.00
        factory: price 900.00, deductible 0.00, copay 0.00, over cap 0.00, pays 900.00
      Shield pays 736.00
        plan: price 1020.01, deductible 100.00, copay 184.01, over cap 0.00, pays 736.00, cap left 4264.00
      The customer pays 324.01
        100.00 deductible under plan
        184.01 copay under plan
        40.00 for what no term covers
      Total: 1960.01

A term adds up the prices of the items that it's the payer of, takes off its deductible, and pays its
percent of the rest, rounded down to a cent, or what's left of its cap if that's less. An item's share is
what it adds to that figure, in the order claimed. The customer pays the rest of the item, which never passes
to a later term, and the whole of an item that's excluded or has no term.

A pending item's price is undecided, and uses no deductible, `customer_max` or cap. While any record is
missing, the bill is provisional, even if nothing is undecided, since the record could move an item to an
earlier term.

### Caps and a `customer_max`

A term whose cap was used up before this breakdown has ended, with or without prices, and later terms are asked.
In JSON that's `cap_reached`, with `total`. A term whose cap runs out during the repair keeps its items, and the
customer pays the rest. Nothing is remembered between cases, so add what a term pays to its `used` for the next one.

If a term has a `customer_max`, its deductible and its copay together come to no more than that, once for the
whole repair. The copay is cut first, and the term pays the difference. Its line says how much less the
customer pays than without it. Here the example's plan has a `customer_max` of 20000:

    plan: price 1020.01, deductible 100.00, copay 100.00, over cap 0.00, saved 84.01, pays 820.01, cap left 4179.99

A term still pays no more than is left of its cap. What's over the cap is the customer's, on top of the
`customer_max`, and doesn't count as saved. So `saved` is 0 if the term would have used up its cap anyway.

### When another term may pay the rest

If a covered item leaves the customer anything to pay, each later term that covers it, or waits for a record
on it, is named at the end of the item, in the order that terms are asked. There may be a claim to make there.
Here the example's factory warranty has one cent of its cap left:

    pump, parts: covered by factory, and Acme pays 0.01 of 900.00
      the customer pays 899.99
      plan may also cover it

That only informs. Those terms' records aren't asked for, the item keeps its one payer, and no amount changes.
In JSON it's the outcome's `may_also_cover`, a list of term ids, which is left out when there are none.

### The bill in JSON

All figures are in cents. Each item's outcome has `amounts`: its `price`, and the shares `payer`, `customer` and
`undecided`. The decision has a `bill`. A case with no prices has neither.

| Bill | |
|-|-|
| `terms` | Each term that's the payer of an item, in the order that they're asked. It has `term`, `payer`, `price`, `deductible` and `copay` (what the percent leaves) as they were really taken, `over_cap`, `saved` if it has a `customer_max`, `pays` and, if it has a cap, `cap_left` after this repair |
| `payers` | Each `payer` once, in that order, with what it `pays` under all its terms |
| `customer` | Each term's `deductible`, `copay` and `over_cap`. The rest of it is for what no term covers |
| `undecided`, `total` | The price of the pending items, and of all the items |
| `provisional` | Whether a record is missing |

## The library

`warranty.decide` takes a `Case` (src/case.stet) and returns a `Decision` (src/decision.stet), or fails with
a `Problem` (src/problem.stet). It reads no file and no clock. Add this folder to your program with
`stet add FOLDER desk/warranty`, and then:

```stet
import json
import desk/warranty { Case }

pub fn print_bills(source: Str) {
  decision = warranty.decide(json.decode_strict<Case>(source))
  for outcome in decision.outcomes {
    if outcome.verdict is :covered(cover) {
      Console.print("bill {cover.payer} for {outcome.part} ({outcome.charge})")
    }
  }
}
```

If the case has prices, `decision.bill` and each `outcome.amounts` hold the same figures as the JSON, and
`bill.not_covered()` is the part of the customer's total that no term covers. `outcome.may_also_cover` holds
the same ids as the JSON, and is empty when there are none.

## What's proved, and what's only tested

The compiler proves that each item gets one verdict, that nobody pays under a term that doesn't qualify, and that
the money adds up. Whether maintenance is judged rightly, and which term pays when several could, are only tested.

### Proved

These hold for every decision that `decide` returns. They're claimed in src/coverage.stet, in words that
src/promises.stet and src/bill_promises.stet define from the case as it was given.

These are proved of who pays:
- Each claimed item gets exactly one verdict, in order, with at most one payer, and nothing else gets one. An
  assembly and a part inside it count as different items.
- A case gets no decision if it repeats an item, or if a term's id or payer is blank.
- A payer is named only under one of its own terms, and only if that term qualifies for the item.

A term qualifies if all of these hold:
- It pays that charge, has begun, and wasn't ended by a resale or by a cap that was already used up. A plan
  was bought before the day of the breakdown.
- The dates and readings show that it had reached neither its age limit nor its usage limit.
- It doesn't exclude the part.
- If the part failed by itself, the term lists that cause, and the part is its own. A part is a term's own if
  the term covers it or an assembly around it, and allows an aftermarket part if this is one. A guarantee's own
  part is the one that it was given with, and no earlier or later one.
- If another part damaged it, the term's clause is `any_part`, or it's `own_parts` and the part is its own. The
  term also qualifies for the failure that did the damage, and so on back to the first.

These are proved of who is turned away:
- If a term qualifies and requires no maintenance, the item is covered.
- If a term qualifies, or might once a missing reading is supplied, the item is covered or pending. The one
  exception is a history that's said to be complete: a term that requires maintenance may then exclude the
  item for a lapse, or exclude damage because of the failure that did it.
- An item is pending only if a term qualifies or might, and that term names at least one record.
- An excluded item is given a reason, and gets one from each term that covers or excludes its part. An item is
  `no_term` only if there's no such term.
- A lapse is named only if the history is said to be complete. If it is, no service record is asked for.

These are proved of the money:
- Each item has the price that the case gave it. Either every item has amounts and there's a bill, or no item
  has a price and there's neither.
- Each price is exactly the payer's share, plus the customer's, plus what's undecided, and none is negative.
  Only a covered item has a payer's share. All of a pending item is undecided, and none of any other.
- A payer's share is worked out as "Prices and the bill" says, so the deductible is taken once. A term never
  pays more than is left of its cap.
- A term's deductible and copay never add up to more than its `customer_max`. The items that it pays for
  cost the customer no more than that, unless they use up its cap.
- A `customer_max` never makes a term pay less for the same items. How much more it pays is `saved`, which only
  a term with a `customer_max` has.
- The bill has one line for each term that's the payer of an item, and one for each of their payers. What
  each pays is the sum of its items' shares, and a term's other figures follow from its items' prices. The
  customer's total, what's undecided and the whole are the sums of the items' too.
- The bill is provisional if `missing_records` has a record in it, and not otherwise. What goes into that list
  is only tested.

These are proved of later terms:
- If a covered item costs the customer anything, `may_also_cover` has each term after its payer that qualifies
  or might. The one exception is a term that requires maintenance, in a history that's said to be complete.
- Every term in that list comes after the payer, and qualifies or might. For any other item the list is empty.

### Only tested

The proofs stop there, and say nothing of a case that's refused. These are only tested:
- That a sound case gets a decision. That one which contradicts itself, or prices a charge that isn't claimed,
  is refused with the reason.
- Which term pays when several could. Two steps of that are proved: the terms are put in the order that they're
  asked, and the first that's found to cover an item pays. The order of the bill's lines isn't.
- Maintenance: that a gap holds an item, or excludes it if the history is complete, and that a full record
  doesn't. That a lapse is named only if a service was overdue however the meter ran, and that saying that
  the history is complete never changes who pays. That a task's capitals and the white space around it never
  change the answer, and that a task that's on record for every day never holds an item or turns it away.
- That in a complete history, a later term is left out of `may_also_cover` just if its maintenance lapsed. That
  the list is in order, and has each term once.
- That each record that's asked for is needed, and that each one that's needed is in `missing_records`. So it's
  only tested that a bill is provisional while an item is pending, or could still move to an earlier term.
- That the reason given for an exclusion is true.
- Whether damage to a part that no term mentions is `excluded` or `no_term`.
- That prices and a `customer_max` never change a verdict, and that the order of the failures never changes
  the bill.
- The customer's figure for what no term covers.
- Reading and printing.

Besides the examples, thousands of random cases, with dates around the ends of months, are compared with a
model that tries every way that the meter could have run. It checks who pays, each exclusion, and each record
that's asked for. It also checks that supplying the records closes the gaps that were named, and that a term
asks for readings alone only if some values for them would get the item covered. Other cases follow an owner
who does every service in time, and who must be paid. Cases are decided again with their tasks typed
differently, and with a service on every day. Priced cases are compared with a slow model of the bill and of
the later terms, and decided again without their prices, without each `customer_max` and in another order.
Every call also checks that a failure is judged before the damage that it did.

## How long it takes

Time and memory grow with the number of failures times the number of terms, and with how deep in the tree the
failed parts are. Time also grows with the services that the terms require, and memory with the records that are
missing. A gap that many tasks share is slow to work out.

These cases are far larger than a real machine's, and larger ones can take longer still. slow/timings.py measured
each of them with `--json`, on one core. When the machine was busy, they took up to half as long again.

| Case | Time |
|-|-|
| 100,000 parts, 2,000 failures and 500 terms | 0.4 s |
| The same, if every term turns every item away | 1.3 s, with 1 GB of memory |
| The same, if every term checks 360 services for every failure | 8.5 s |
| 300 failures and 20 terms that each check 360 services, with none of their readings | 2.7 s, with 1.4 GB of memory |
| 30 failures and one term, whose 50 tasks have 200 services each and share a gap | 2.4 s |
| The same, with 200 tasks | 88 s |

## Working on it

`stet test` runs the tests, and `stet prove` proves the claims. `decide`, in src/coverage.stet, goes through the
steps below. A file's longer proofs are beside it, in a file whose name ends in `_proof`.

| Step | Code in src/ | Tests in src/ |
|-|-|-|
| Check the case | facts.stet, prices.stet | facts.tests, prices.tests |
| Have each term rule on each failure | reviews.stet, eligibility.stet, limits.stet | eligibility.tests, limits.tests, caps.tests |
| Judge maintenance, as part of that | maintenance.stet | maintenance.tests, and the files that it lists |
| Give each item its verdict | verdicts.stet | verdicts.tests |
| Make the bill | billing.stet | billing.tests |
| Name the later terms | later_terms.stet | later_terms.tests |

The slow models are in src/model*.tests. The scripts in test/ try the built command and the library from outside.
