# Notes

## Rules that must always hold
1. Every item that I claim gets exactly one verdict, and at most one payer.
2. Nobody pays under a term that has reached its age limit or its usage limit, for that charge, or whose cap
   was used up before this breakdown, as a cap of 0 always is.
3. Damage from another part is paid only by a term that says so, and that covers the failure which caused it,
   for the same charge and at every link of a chain. That term needn't be the one that pays for the cause.
4. If a term covers my item, I'm not turned away, and if I am turned away, I'm told why.
5. A guarantee pays only for the part that it was given with, and not for an earlier or a later one. If its
   clause is `any_part`, it also pays for the damage that this part's failure does to others.
6. Nothing is guessed. I'm asked for a missing record if it could change the answer of a term that's asked
   before the payer, on one of that term's limits or intervals, and not otherwise.
   - Each term counts alone. If a later term covers the item without the record, that term pays, and the record
     is still named. When two terms wait, both name their records, even if the first would pay whenever the
     second could.
   - A gap's readings are always asked for with it, even if the services that fill it would need none. One that
     isn't needed never holds my item once those services are supplied.
   - One thing is assumed. A term that counts from new takes the meter at delivery to be zero, without asking,
     unless a reading from that day or earlier shows usage.
7. I'm turned away for maintenance only if I said that the history is complete, and a service was overdue
   however the meter ran, given rule 6's zero at delivery.
8. Saying that the history is complete never changes an item's payer, and I'm then never asked for a service
   record. It can turn a pending item into an excluded one, whose price is then mine.
9. No plan pays for a breakdown on or before the day that it was bought.
10. Each item's price is exactly its one payer's share, plus the customer's, plus what's undecided. None is
    negative, and the bill's figures are the sums of the items'.
11. No term pays more than is left of its cap, even under a `customer_max`, or takes its deductible more than
    once.
12. Prices never change a verdict, and the order of the failures never changes the bill.
13. The deductible and the copay that I pay under a term never add up to more than its `customer_max`, even
    where its cap cuts what it pays.
14. A `customer_max` never changes a verdict, and never makes me pay more, for the repair or under any term. It
    can spend a cap on earlier items, so my share of a later one can rise, but never by more than theirs fell.
15. The capitals in a service's task, and the white space around it, never change the answer. Capitals go by
    Unicode's rules, so `ß` matches `SS`. The exception is Turkish, whose `İ` and `ı` don't match `i` and `I`.
16. If a covered item costs me anything, I'm told of every later term that covers it, whatever that term would
    pay, and of none that excludes it. This goes by my share of that item, so the order of the failures can
    change which items name one.
17. A task that's on record for every day never holds up my item, or turns it away.

## Other rules that a user would notice

### Terms and limits
- Of several terms of one kind that cover an item, the one that's listed first pays.
- No term begins before delivery. A plan's owner, its maintenance schedule and limits that count from its
  purchase go by the day that it was bought, or by delivery if that's later.
- For a plan, "doesn't begin until" names the first day on which it covers a breakdown. One that was bought on
  9999-12-31 is excluded as `never_begins`.
- The limit itself isn't covered. Twelve months from 10 March end as the next 10 March begins, and 2,000 hours
  end when the meter reaches 2,000. A month from 31 January ends as 1 March begins, and so does a year from
  29 February.
- The day of a sale counts as the buyer's. Owners have no names, so buying a machine back doesn't revive a term.

### Parts
- An assembly and a part inside it are each judged alone. The assembly is paid whole, whatever inside it is
  excluded, was replaced or missed its maintenance. If both are claimed, both can be paid, with no warning.
- If a part and its assembly are replaced on one day, the part's own replacement stands. If one part is replaced
  twice in a day, the replacement that's listed last stands.

### Reasons
- A term applies to a part that it covers or excludes, and to damage from a failure that it covers or waits on.
  With a clause for any part, it applies to damage from any failure that it applies to. An item is `no_term`
  only if no term applies.
- A term that has several exclusions names one: the part, the charge, the start, a resale, the limits, a cap
  that's used up, the cause or lapsed maintenance, in that order. Under a clause for any part, a damaged part is
  named only if the term excludes it. When both limits have passed, the usage limit is named only if the
  readings show that it came first.

### Maintenance
- A schedule runs from when the term began or the failed part was fitted, whichever is later. Usage before
  delivery doesn't count toward the first service, though it counts toward a usage limit that counts from new.
- A service on the day or at the usage when it's due is in time.
- Maintenance matters only to a defect or wear, and to the damage that those do. Damage waits for its cause's
  records, and never for the damaged part's own. If its cause's maintenance lapsed, it's like damage from any
  failure that the term doesn't cover.
- A missing service is placed in the shortest run of recorded services that's sure to lack one, and no run
  includes an interval of one day. The readings on that run's days may show another gap once they're known.
  Where an interval has a usage, a service that's supplied needs its day's reading too, unless the intervals on
  both sides of it are of one day.
- `one_of_services` names only tasks whose records could close that gap. If there are several such gaps, one is
  named, and the readings that are asked for show the rest.
- A lapse has the tasks and days of the first service record that the term would have asked for, going by the
  order of its `maintenance`, and then by date.
- An answer spells a task as the term does, so two terms that spell it differently each name their own record.
  An accented letter is the same letter whether it was typed as one character or two.
- A service whose task no term requires is ignored, and a lapse doesn't mention it.

### Entering a case
- The meter starts from zero. Two different readings for one day are refused, and so is a meter that goes down,
  so convert a replaced meter's readings to totals first.
- The names of parts, terms and payers have to match exactly.
- A price for a charge that isn't claimed is refused even if no claimed item has one, and is named before a
  price that's missing. A `prices` that's empty or `null` gives no price.
