# Notes

## Open questions about the spec
- Should the readings at the ends of a gap still be asked for with it, if only a service on every day could fill
  it? With grease due every 10 hours, a service at 8 on the 2nd, 20 on the meter on the 3rd and a failure on the
  4th, the desk is asked for the missing grease and for the 4th's reading. Grease on the 3rd settles it alone, so
  read strictly, rule 6 forbids asking for that reading. For now a gap's readings are always asked for with it,
  and one that isn't needed never holds an item once the services are supplied.

## Rules that must always hold
1. Every item that I claim gets exactly one verdict, and at most one payer.
2. Nobody pays under a term that has reached its age limit or its usage limit, for that charge, or
   whose cap is used up.
3. Damage from another part is paid only by a term that says so, and that covers the failure which
   caused it.
4. If a term covers my item, I'm not turned away, and if I am turned away, I'm told why.
5. A guarantee pays only for the part that it was given with, and not for an earlier or a later one.
   If its clause is `any_part`, it also pays for the damage that this part's failure does to others.
6. Nothing is guessed. Where a missing record could change the answer, I'm asked for it, and I'm not
   asked for one that couldn't.
7. I'm turned away for maintenance only if I said that the history is complete, and a service was
   overdue however the meter ran.
8. Saying that the history is complete never changes who pays, and I'm then never asked for a service
   record.
9. No plan pays for a breakdown on or before the day that it was bought.
10. Each item's price is exactly its one payer's share, plus the customer's, plus what's undecided. None
    is negative, and the bill's figures are the sums of the items'.
11. No term pays more than is left of its cap, even under a `customer_max`, or takes its deductible more
    than once.
12. Prices never change a verdict, and the order of the failures never changes the bill.
13. The deductible and the copay that I pay under a term never add up to more than its `customer_max`.
14. A `customer_max` never changes a verdict, and never makes me pay more.
15. The capitals in a service's task, and the white space around it, never change the answer.
16. If a covered item costs me anything, I'm told of every later term that covers it, and of none that
    excludes it.
17. A task that's on record for every day never holds up my item, or turns it away.

## Other rules that a user would notice
- When several terms cover an item, a replacement part's guarantee pays, then the factory warranty, then
  an extended plan. Among terms of one kind, it's the one that's listed first.
- An assembly and a part inside it are separate items, like two lines on a work order. Each is judged
  alone, and an assembly is paid whole, whatever is excluded or was replaced inside it. If both are claimed,
  both can be paid, with no warning.
- An assembly isn't held to the maintenance of a part inside it.
- A failure has one cause, which the technician names.
- Damage has to be covered by the same term as its cause, for the same charge, and at every link of a
  chain. That term needn't be the one that pays for the cause.
- The limit itself isn't covered. Twelve months from 10 March end as the next 10 March begins, and a
  limit of 2,000 hours ends when the meter reaches 2,000.
- A month from 31 January ends as 1 March begins, and so does a year from 29 February.
- When both limits have passed, the usage limit is named only if the readings show that it came first.
- A term that has several exclusions names one: the part, the charge, the start, a resale, the limits,
  a cap that's used up, the cause or lapsed maintenance, in that order. Under a clause for damage to any
  part, a damaged part is named only if the term excludes it.
- A term applies to a part that it covers or excludes, and to damage from a failure that it covers or
  waits on. With a clause for any part, it applies to damage from any failure that it applies to. An
  item is `no_term` only if no term applies.
- The meter has one value for each day, and starts from zero. Two different readings for one day are
  refused, and so is a meter that goes down, so convert a replaced meter's readings to totals first.
- No term begins before the machine goes into service.
- A plan covers breakdowns from the day after it was bought, or from delivery if that's later, and
  "doesn't begin until" names that day. If it was bought on 9999-12-31, it's excluded as `never_begins`.
- Whose plan it is, its maintenance schedule and limits that count from its purchase all go by the day
  that it was bought, or by delivery if that's later.
- The day of a sale counts as the buyer's. Owners have no names, so buying a machine back doesn't
  revive a term.
- If a part and its assembly are replaced on one day, the part's own replacement stands. If one part
  is replaced twice in a day, the replacement that's listed last stands.
- A replacement on the day of the breakdown is its repair, unless it's in `fitted_earlier_that_day`.
- A missing record doesn't deny an item, which is pending, with no payer, until it's supplied. If a later
  term covers the item without that record, the later term pays, and the record is still named, since it
  could move the bill.
- Under rule 6, a record is asked for if it could change the answer of one term that's asked before the
  payer, on one of its limits or intervals. So when two terms wait, both name their records, even if the
  first would pay whenever the second could.
- Tasks are compared by Unicode's rules for capitals, so `ß` matches `SS`, but the Turkish `İ` and `ı` don't
  match `i` and `I`. An accented letter is the same letter whether it was typed as one character or two.
- An answer spells a task as the term does, so two terms that spell it differently each name their own record.
- The names of parts, terms and payers have to match exactly.
- A service on the day or at the usage when it's due is in time.
- Usage before delivery doesn't count toward the first service, though it counts toward the usage limit
  of a term that counts from new. Such a term takes the meter at delivery to be zero, without asking,
  unless a reading from that day or earlier shows usage. That holds under rule 7 too, so a lapse that
  depends on that zero doesn't ask for the reading either.
- A missing service is placed in the shortest run of recorded services that's sure to lack one. The
  readings on that run's days are asked for with it, and may show another gap once they're known. Where
  an interval has a usage, a service that's supplied needs its day's reading too, unless the intervals on
  both sides of it are of one day. No run includes an interval of one day.
- If no one task is sure to lack a service, but their records can't all be complete, a further record
  of one of them is asked for. Only tasks whose records could close that gap are named. If there are
  several such gaps, one is named, and the readings that are asked for show the rest.
- A maintenance schedule runs from when the term began (for a plan, see above) or the failed part was
  fitted, whichever is later. It matters only to a defect or wear, and to the damage that those do.
- Damage is held only for its cause's records, and never for the damaged part's own maintenance.
- With `services_complete`, a term that would have asked for a service, or for one of several, excludes
  the item as `maintenance_lapsed`, and asks for nothing on it, not even readings. The tasks and days are
  those of the first service record that it would have named, going by the order of its `maintenance`,
  and then by date. A term that would have asked only for readings still asks for them.
- A service whose task no term requires is ignored, and a lapse doesn't mention it.
- Damage from a failure whose maintenance lapsed is like damage from any that the term doesn't cover.
- A cap is used up only by what was `used` before this breakdown, so a cap of 0 always is. One that runs
  out during the repair ends no cover: the term keeps its items, and the customer pays the rest.
- Where a cap cuts what a term pays, its `customer_max` still cuts the deductible and the copay, and the rest is
  billed to the customer as `over_cap`.
- `saved` is how much less the customer really pays, after the cap. It's 0 if the term would have used up
  its cap anyway, however much the deductible and the copay were cut.
- Rule 14 is about what I pay for the repair, and under each term. A `customer_max` can spend a cap on earlier
  items, so my share of a later one can rise, though never by more than the earlier ones fell.
- `may_also_cover` goes by the customer's share of that item, so the order of the failures, which decides where
  a deductible or a cap falls, can change which items have it. A later term is named whatever it would pay.
- Under rule 8, who pays is an item's payer. A complete history can turn a pending item into an excluded
  one, and its price is then the customer's.
- A price for a charge that isn't claimed is refused even if no claimed item has one, and is named before
  a price that's missing. A `prices` that's empty or `null` gives no price.
