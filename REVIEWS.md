# Reviews

## 2027-01-07, of 374e279: no bug found

### What was tried
- 40,000 random cases (about 119,000 items) through the built command, against a separate model of
  README.md and NOTES.md. They mixed all three kinds of term, replacements, resales, chains of damage, sparse
  readings, several schedules, caps and a `customer_max`. The two agreed on every payer, on which items are
  pending, on which terms wait and whether for a service, and on every share, `pays` and `saved`. The model
  didn't check which exclusion is named, or the days of a missing record.
- The ticket's seven cases, and README.md's library example from another program.
- Odd input: repeated and misspelled fields, `null`, amounts with a point, the largest limits, impossible
  dates, the years 0 and 9999, Unicode blanks and control characters in names, a byte-order mark, a case that's
  cut short or given twice, a folder, a full disk, and the program's own output.
- Size: a tree 100,000 deep, a priced chain of 100,000 failures, loops in both, and ten years of daily
  services each took under 2 s. When 500 terms all turn away 2,000 failures, `--json` takes 2.7 s and 1.3 GB.

### For the owner to decide
None of these breaks a written rule, but each could hurt a user. Cases 1 to 3 have `services_complete`, and a
factory warranty from 2025-01-01 that requires `oil` every 5,000 miles. The pump fails on 2025-09-01.

1. **A task that's spelled differently is a missed service.** `Oil` is on record for 2025-05-01 at 4,000, and
   the pump fails at 6,000. It's excluded, since oil "wasn't done in time". Nothing says that `Oil` matched no
   requirement, though a misspelled part is refused. Neither README.md nor NOTES.md warns of this. Should a
   lapse mention the tasks on record that no term requires?
2. **A service in time can be called late, since the meter has one value a day.** The meter reads 4,900 on
   2025-08-31. The oil is changed the next morning at 4,950, and the pump fails that evening at 5,200. Giving
   both of that day's readings is refused. With 5,200 alone the pump is excluded for a lapse, and without
   `services_complete` the desk is asked for an oil record that it has already entered. Should a service have
   its own reading?
3. **A machine that was used before delivery is turned away, and not asked for that day's reading.** It reads
   900 on 2025-01-02, has its oil changed at 5,500, and fails at 6,000. It's excluded for a lapse. With the 900
   dated 2025-01-01, Acme pays. README.md warns of this. Should a lapse that depends on a zero at delivery ask
   for the reading instead?

The rest start from examples/priced.json.

4. **A `customer_max` isn't the most that a covered repair costs** (the open question in NOTES.md). Give the
   plan a `customer_max` of 20000, and a `used` of 450000. Its items cost the customer 520.01, of which 320.01
   is over the cap. The ticket has the term pay "all the rest", and rule 11 forbids that.
5. **A first term that pays almost nothing keeps a later one from paying.** Give `factory` a cap with one cent
   left. Acme pays 0.01 of the pump's parts, and the customer pays 1224.00 in all. With that cent used too, the
   plan takes the item, and the customer pays 504.01. Likewise, with a deductible of 100000 on `factory`, the
   item is "covered", Acme pays 0.00, and the customer pays 1224.01. The owner has accepted that the rest of an
   item never passes on. Should the report say when a later term would have paid more?
6. **An assembly and a part inside it are both paid, with no warning.** Claim parts for the engine at 5000.00
   and for its pump at 900.00, and Acme pays 5900.00, even if the new engine comes with a pump. The owner has
   accepted that they're separate items. Should the report point out the overlap?
