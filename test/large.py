#!/usr/bin/env python3
# Runs cases far larger than a real machine's through the built program, $PROGRAM.
import collections
import datetime
import json
import os
import subprocess
import time


def day(n):
    return str(datetime.date(2010, 1, 1) + datetime.timedelta(days=n))


def case_with(parts, failed, guaranteed):
    """Builds a case with 5,000 days of history, in which each failure damages the next part."""
    factory = {
        "id": "factory", "payer": "Acme", "kind": {"factory": {"covers": ["p0"]}},
        "parts": {"usage": 50_000}, "labor": {"months": 12}, "resulting_damage": "own_parts",
        "maintenance": [{"task": "oil", "part": "p0", "interval": {"months": 1, "usage": 80}}],
    }
    guarantees = [
        {"id": f"G{p}", "payer": "PartsCo", "kind": {"guarantee": {"replacement": f"R{p}"}},
         "parts": {"months": 12}}
        for p in guaranteed
    ]
    causes = ["defect"] + [{"damage_from": f"p{p}"} for p in failed[:-1]]
    failures = [{"part": f"p{p}", "cause": cause} for p, cause in zip(failed, causes)]
    return {
        "machine": {
            "in_service": day(0),
            "parts": parts,
            "readings": [{"date": day(n), "usage": 8 * n} for n in range(5001)],
            "services": [{"task": "oil", "date": day(n)} for n in range(0, 5000, 10)],
            "replacements": [
                {"id": f"R{p}", "part": f"p{p}", "date": day(100), "source": "genuine"}
                for p in guaranteed
            ],
        },
        "terms": [factory] + guarantees,
        "breakdown": {"date": day(5000), "failures": failures[::-1]},
    }


def tree(size, parent_of):
    return [{"id": "p0"}] + [{"id": f"p{p}", "parent": f"p{parent_of(p)}"} for p in range(1, size)]


def decide(name, case):
    source = json.dumps(case).encode()
    started = time.monotonic()
    run = subprocess.run(
        [os.environ["PROGRAM"], "--json"], input=source, stdout=subprocess.PIPE, check=True)
    print(f"{name}: {time.monotonic() - started:.1f} s")
    return json.loads(run.stdout)


def check(name, case):
    """The factory has to pay for every part, and nobody for labor."""
    decision = decide(name, case)
    count = len(case["breakdown"]["failures"])
    verdicts = collections.Counter(
        (outcome["charge"], json.dumps(outcome["verdict"])) for outcome in decision["outcomes"])
    assert verdicts == {
        ("parts", '{"covered": {"term": "factory", "payer": "Acme"}}'): count,
        ("labor", '"excluded"'): count,
    }, verdicts
    assert decision["missing_records"] == []


def check_gaps(parts):
    """The 51 intervals around each pair of readings allow 765 hours, and the meter gained 800.

    The first and the last interval are of one day and allow any usage, so those pairs have no gap.
    """
    case = case_with(parts, range(1, 21), [])
    case["breakdown"]["failures"] = [{"part": f"p{p}", "cause": "defect"} for p in range(1, 21)]
    case["machine"]["readings"] = [{"date": day(n), "usage": 8 * n} for n in range(0, 5001, 100)]
    case["machine"]["services"] = [{"task": "oil", "date": day(n)} for n in range(1, 5000, 2)]
    case["terms"][0]["maintenance"][0]["interval"] = {"usage": 15}
    decision = decide("a long schedule with few readings", case)

    gaps = [record["service"] for record in decision["missing_records"] if "service" in record]
    assert gaps == [
        {"task": "oil", "after": day(n - 1), "before": day(n + 101), "on_record": 50}
        for n in range(100, 4900, 100)
    ], gaps
    assert len(decision["missing_records"]) == len(gaps) + 2500

    case["machine"]["services_complete"] = True
    decision = decide("the same, as a complete history", case)
    lapse = {"maintenance_lapsed": {"tasks": ["oil"], "after": day(99), "before": day(201)}}
    rulings = [
        outcome["passed_over"][0]["ruling"]
        for outcome in decision["outcomes"] if outcome["charge"] == "parts"
    ]
    assert rulings == [{"excludes": lapse}] * 20, rulings
    assert decision["missing_records"] == []


def check_daily(parts):
    """The meter gains twice the interval each day, and each day's service is typed differently."""
    case = case_with(parts, range(1, 21), [])
    case["machine"]["services"] = [
        {"task": ["Oil", " OIL ", "oil"][n % 3], "date": day(n)} for n in range(1, 5000)]
    case["terms"][0]["maintenance"][0]["interval"] = {"usage": 4}
    check("a service on every day", case)


def check_later_terms(parts):
    """The factory leaves half of each part to the customer, and 499 plans cover them all."""
    case = case_with(parts, range(2000), [])
    case["terms"][0]["percent"] = 50
    plans = [f"plan{n}" for n in range(499)]
    kind = {"extended": {"covers": ["p0"], "bought": day(0), "counts_from": "new"}}
    case["terms"] += [
        {"id": plan, "payer": "Shield", "kind": kind, "parts": {}, "resulting_damage": "own_parts"}
        for plan in plans
    ]
    for failure in case["breakdown"]["failures"]:
        failure.update(charges=["parts"], prices={"parts": 100})
    decision = decide("many later terms", case)

    assert [outcome["may_also_cover"] for outcome in decision["outcomes"]] == [plans] * 2000
    assert decision["bill"]["payers"] == [{"payer": "Acme", "pays": 100_000}], decision["bill"]


def check_bill(parts):
    """Every item has the highest price. The factory pays 99% of the parts, after its deductible."""
    count, price = 50_000, 100_000_000_000
    case = case_with(parts, range(count), [])
    case["terms"][0].update(deductible=1, percent=99)
    for failure in case["breakdown"]["failures"]:
        failure["prices"] = {"parts": price, "labor": price}
    decision = decide("a long bill", case)

    pays = (count * price - 1) * 99 // 100
    assert sum(outcome["amounts"]["payer"] for outcome in decision["outcomes"]) == pays
    assert decision["bill"]["payers"] == [{"payer": "Acme", "pays": pays}], decision["bill"]
    assert decision["bill"]["customer"] == 2 * count * price - pays, decision["bill"]

    case["terms"][0]["customer_max"] = price
    decision = decide("the same, with the highest customer_max", case)
    limited = (count - 1) * price
    assert sum(outcome["amounts"]["payer"] for outcome in decision["outcomes"]) == limited
    assert decision["bill"]["terms"] == [{
        "term": "factory", "payer": "Acme", "price": count * price, "deductible": 1,
        "copay": price - 1, "over_cap": 0, "saved": limited - pays, "pays": limited,
    }], decision["bill"]


wide = tree(100_000, lambda p: (p - 1) // 10)
check("many terms", case_with(wide, range(98_000, 100_000), range(99_500, 100_000)))
check("a long chain of damage", case_with(wide, range(50_000), []))
check("a deep tree", case_with(tree(100_000, lambda p: p - 1), range(99_990, 100_000), []))
check_gaps(wide)
check_daily(wide)
check_later_terms(wide)
check_bill(wide)
