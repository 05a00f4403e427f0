# Notes

## Open questions about the spec
SPEC.md is a short brief. Each of these could change who pays, and the owner may want another answer.

- **Can an assembly and a part inside it both be claimed?** Yes, and each is judged alone. So the factory
  may pay for an engine while a guarantee pays for its pump, and it's left to the desk not to bill that
  pump twice. An assembly is also paid whole, whatever is excluded or was replaced inside it. The
  alternative is to refuse a claim for the parts of both.
- **Does a plan that's bought on the day of the breakdown cover it?** Yes, even though it may have been
  bought after the failure. The alternative is to begin a plan on the next day.
- **Is the limit itself still covered?** No. Twelve months from 10 March end as the next 10 March
  begins, and a limit of 2,000 hours ends when the meter reaches 2,000.
- **Who pays when several terms cover an item?** A replacement part's guarantee, then the factory
  warranty, then an extended plan. Among terms of one kind, the one that's listed first.
- **Does a missing record deny an item?** No. The item is pending, with no payer, until the record is
  supplied. If a later term covers it without that record, the later term pays, and the record is
  still named, since it could move the bill. A service that was really skipped or late leaves the
  item pending for good: waiving or denying it is left to the desk.
- **Must damage be covered by the same term as its cause?** Yes, for the same charge, and at every
  link of a chain. That term needn't be the one that pays for the cause.
- **Does rule 5 keep a guarantee from paying for damage to other parts?** No. If its own part fails
  and its clause is `any_part`, it pays for the damage, as rule 3 allows.
- **Under rule 6, which answer must a record be able to change?** That of one term that's asked before
  the payer, on one of its limits or intervals. So when two terms wait, both name their records, even
  if the first would pay whenever the second could.
- **Does usage before delivery count toward the first service?** No, though it counts toward the usage
  limit of a term that counts from new. Such a term takes the meter at delivery to be zero, without
  asking, unless a reading from that day or earlier shows usage. So a demonstrator's case needs one.
- **Did a replacement on the day of the breakdown come before it?** No, it's taken to be the repair,
  unless the case lists it in `fitted_earlier_that_day`.
- **Can a failure have two causes?** No. The technician names one.

## Rules that must always hold
1. Every item that I claim gets exactly one verdict, and at most one payer.
2. Nobody pays under a term that has reached its age limit or its usage limit, for that charge.
3. Damage from another part is paid only by a term that says so, and that covers the failure which
   caused it.
4. If a term covers my item, I'm not turned away, and if I am turned away, I'm told why.
5. A guarantee pays only for the part that it was given with, and not for an earlier or a later one.
6. Nothing is guessed. Where a missing record could change the answer, I'm asked for it, and I'm not
   asked for one that couldn't.

## Other rules that a user would notice
- A month from 31 January ends as 1 March begins, and so does a year from 29 February.
- When both limits have passed, the usage limit is named only if the readings show that it came first.
- A term that has several exclusions names one: the part, the charge, the start, a resale, the limits
  or the cause, in that order. Under a clause for damage to any part, a damaged part is named only if
  the term excludes it.
- A term applies to a part that it covers or excludes, and to damage from a failure that it covers or
  waits on. With a clause for any part, it applies to damage from any failure that it applies to. An
  item is `no_term` only if no term applies.
- The meter has one value for each day, and starts from zero. Two different readings for one day are
  refused, and so is a meter that goes down, so convert a replaced meter's readings to totals first.
- No term begins before the machine goes into service.
- The day of a sale counts as the buyer's. Owners have no names, so buying a machine back doesn't
  revive a term.
- If a part and its assembly are replaced on one day, the part's own replacement stands. If one part
  is replaced twice in a day, the replacement that's listed last stands.
- A service on the day or at the usage when it's due is in time.
- A missing service is placed in the shortest run of recorded services that's sure to lack one. The
  readings on that run's days are asked for with it, and may show another gap once they're known. Where
  an interval has a usage, a service that's supplied needs its day's reading too.
- If no one task is sure to lack a service, but their records can't all be complete, a further record
  of one of them is asked for. Only tasks whose records could close that gap are named. If there are
  several such gaps, one is named, and the readings that are asked for show the rest.
- A maintenance schedule runs from when the term began or the failed part was fitted, whichever is
  later. It matters only to a defect or wear, and to the damage that those do.
- Damage is held only for its cause's records, and never for the damaged part's own maintenance.
