# Notes

## Open questions about the spec
SPEC.md is a short brief. Each of these could change who pays, and the owner may want another answer.

- **Is the limit itself still covered?** No. Twelve months from 10 March end as the next 10 March
  begins, and a limit of 2,000 hours ends when the meter reaches 2,000.
- **Who pays when several terms cover an item?** A replacement part's guarantee, then the factory
  warranty, then an extended plan. Among terms of one kind, the one that's listed first.
- **Does a missing record deny an item?** No. The item is pending, with no payer, until the record is
  supplied. If a later term covers it without that record, the later term pays, and the record is
  still named, since it could move the bill.
- **Must damage be covered by the same term as its cause?** Yes, for the same charge, and at every
  link of a chain. That term needn't be the one that pays for the cause.
- **Can a failure have two causes?** No. The technician names one.

## Rules that must always hold
1. Every item that I claim gets exactly one verdict, and at most one payer.
2. Nobody pays under a term that has reached its age limit or its usage limit, for that charge.
3. Damage from another part is paid only by a term that says so, and that covers the failure which
   caused it.
4. If a term covers my item, I'm not turned away, and if I am turned away, I'm told why.
5. A guarantee pays only for the part that it was given with, and not for an earlier or a later one.
6. Nothing is guessed. Where a missing record could change the answer, I'm asked for it, and I'm not
   asked for one that couldn't.
