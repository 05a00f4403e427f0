# Reviews

## 2027-01-07, of 374e279: no bug found

### What was tried
- 40,000 random cases (about 119,000 items) through the built command, against a separate model of
  README.md and NOTES.md. They mixed all three kinds of term, replacements, resales, chains of damage, sparse
  readings, several schedules, caps and a `customer_max`. The two agreed on every payer, on which items are
  pending, on which terms wait and whether for a service, and on every share, `pays` and `saved`. The model
  didn't check which exclusion is named, or the days of a missing record.
- The ticket's seven cases, and README.md's library example from another program.
- Odd input: repeated and misspelled fields, `null`, amounts with a point, the largest limits, impossible
  dates, the years 0 and 9999, Unicode blanks and control characters in names, a byte-order mark, a case that's
  cut short or given twice, a folder, a full disk, and the program's own output.
- Size: a tree 100,000 deep, a priced chain of 100,000 failures, loops in both, and ten years of daily
  services each took under 2 s. When 500 terms all turn away 2,000 failures, `--json` takes 2.7 s and 1.3 GB.

### For the owner to decide
None of these breaks a written rule, but each could hurt a user. Cases 1 to 3 have `services_complete`, and a
factory warranty from 2025-01-01 that requires `oil` every 5,000 miles. The pump fails on 2025-09-01.

1. **A task that's spelled differently is a missed service.** `Oil` is on record for 2025-05-01 at 4,000, and
   the pump fails at 6,000. It's excluded, since oil "wasn't done in time". Nothing says that `Oil` matched no
   requirement, though a misspelled part is refused. Neither README.md nor NOTES.md warns of this. Should a
   lapse mention the tasks on record that no term requires?
2. **A service in time can be called late, since the meter has one value a day.** The meter reads 4,900 on
   2025-08-31. The oil is changed the next morning at 4,950, and the pump fails that evening at 5,200. Giving
   both of that day's readings is refused. With 5,200 alone the pump is excluded for a lapse, and without
   `services_complete` the desk is asked for an oil record that it has already entered. Should a service have
   its own reading?
3. **A machine that was used before delivery is turned away, and not asked for that day's reading.** It reads
   900 on 2025-01-02, has its oil changed at 5,500, and fails at 6,000. It's excluded for a lapse. With the 900
   dated 2025-01-01, Acme pays. README.md warns of this. Should a lapse that depends on a zero at delivery ask
   for the reading instead?

The rest start from examples/priced.json.

4. **A `customer_max` isn't the most that a covered repair costs** (the open question in NOTES.md). Give the
   plan a `customer_max` of 20000, and a `used` of 450000. Its items cost the customer 520.01, of which 320.01
   is over the cap. The ticket has the term pay "all the rest", and rule 11 forbids that.
5. **A first term that pays almost nothing keeps a later one from paying.** Give `factory` a cap with one cent
   left. Acme pays 0.01 of the pump's parts, and the customer pays 1224.00 in all. With that cent used too, the
   plan takes the item, and the customer pays 504.01. Likewise, with a deductible of 100000 on `factory`, the
   item is "covered", Acme pays 0.00, and the customer pays 1224.01. The owner has accepted that the rest of an
   item never passes on. Should the report say when a later term would have paid more?
6. **An assembly and a part inside it are both paid, with no warning.** Claim parts for the engine at 5000.00
   and for its pump at 900.00, and Acme pays 5900.00, even if the new engine comes with a pump. The owner has
   accepted that they're separate items. Should the report point out the overlap?

## 2027-01-07, of aa4df65: one bug

### What was tried
This looked where the review above didn't.
- 60,000 random cases through the built command, against a new model of README.md and NOTES.md. The two agreed
  on which exclusion is named, with its days and figures, and on each missing record, with its days and
  `on_record`. Half of the cases had tight schedules, which gave about 4,800 gaps that several tasks share.
- For the other half, the report's verdicts and totals matched the JSON, and shuffling or repeating readings,
  services and resales changed nothing. One round of the readings that were asked for left none to ask for. Where
  the machine was delivered unused, the payers were then those that a reading for every day gives, and so was
  any bill that wasn't provisional.
- Other ways to write a date, an amount, a cause or a kind, broken UTF-8, UTF-16, CRLF, a link, a slow pipe, and
  closed input and output. Each was read rightly, or refused with the right exit code.
- Many tasks that share a gap, with one reading and 30 failures. 20 tasks with 40 services each take 0.07 s, 50
  with 200 each take 3 s, and 200 with 200 each take 111 s. No real machine has the last, so it isn't listed as a
  bug, but README.md's "about ten seconds" isn't the worst that maintenance can take.

### The bug: the desk is asked for a service record that can't settle anything
A loader needs grease every 10 hours. One day it works 12, and is greased twice.

```json
{
  "machine": {
    "in_service": "2025-01-01",
    "parts": [{"id": "loader"}, {"id": "engine", "parent": "loader"}, {"id": "pump", "parent": "engine"}],
    "readings": [
      {"date": "2025-01-02", "usage": 8}, {"date": "2025-01-03", "usage": 20}, {"date": "2025-01-04", "usage": 28}
    ],
    "services": [
      {"task": "grease", "date": "2025-01-02"},
      {"task": "grease", "date": "2025-01-03"},
      {"task": "grease", "date": "2025-01-03"}
    ]
  },
  "terms": [{
    "id": "factory", "payer": "Acme", "kind": {"factory": {"covers": ["loader"]}}, "parts": {"months": 60},
    "maintenance": [{"task": "grease", "part": "engine", "interval": {"usage": 10}}]
  }],
  "breakdown": {"date": "2025-01-04", "failures": [{"part": "pump", "cause": "defect", "charges": ["parts"]}]}
}
```

**What it did:** the pump is pending, and "factory needs a record of grease between 2025-01-02 and 2025-01-03".
Both of those days have one already, and there's no day between them. It stays pending with every mix of 0, 1
or 2 services on each day from 1 to 5 January.

**The right answer** doesn't ask for that record. Rule 6 says "I'm not asked for one that couldn't" change the
answer, and NOTES.md says that an item is pending "until it's supplied". Whether the pump is then covered or
excluded depends on question 7. It takes an interval that's shorter than one day's use, but one such day holds
every later claim on that schedule. Question 2 above is related, but there a service on an earlier day would
close the gap. The test that supplying the records closes each gap leaves this case out, and README.md
doesn't say so.

### For the owner to decide
These are numbered on from the review above, and start from the case in the bug.

7. **Two services on one day count as one, so an owner who was never late can be turned away.** Add
   `services_complete`, and the pump is excluded, since grease "wasn't done in time". It may have been done at 8,
   14 and 20 hours. That follows from the meter's one value a day, but neither README.md nor NOTES.md says that
   the second service is dropped. Should a service have its own reading, as question 2 asks, or should README.md
   warn against intervals that short?
8. **Claiming the assembly around a part skips that part's maintenance.** Make the interval 12 months, with no
   services, `services_complete` and a breakdown on 2028-01-01. A defect of `engine` is excluded for the lapse, but
   one of `loader` is paid, with no warning. NOTES.md says that an assembly is paid "whatever is excluded or was
   replaced inside it", and doesn't mention maintenance. Should a lapse inside it count, or be pointed out?
9. **A long gap asks for "a record" when it needs several.** Make the interval 12 months, with no services and a
   breakdown on 2028-06-01. One record is asked for, though it takes at least three, so the desk may go back to
   the customer three times. Should the report say how many are needed at least?
