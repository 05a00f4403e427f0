#!/usr/bin/env python3
# Measures the cases in README.md's table of times. It takes a few minutes, so the gate doesn't run
# it. To run it: stet build && PROGRAM=tmp/main slow/timings.py
import datetime
import json
import os
import subprocess
import tempfile


def day(n):
    return str(datetime.date(2010, 1, 1) + datetime.timedelta(days=n))


def case_with(parts, failures, terms, last_day=3610, **wording):
    """Each part fails by a defect, and each term covers the whole machine."""
    tree = [{"id": "p0"}] + [{"id": f"p{p}", "parent": f"p{(p - 1) // 10}"} for p in range(1, parts)]
    term = {"payer": "Acme", "kind": {"factory": {"covers": ["p0"]}}, "parts": {}, "labor": {}}
    return {
        "machine": {"in_service": day(0), "parts": tree},
        "terms": [{**term, **wording, "id": f"t{n}"} for n in range(terms)],
        "breakdown": {
            "date": day(last_day),
            "failures": [{"part": f"p{p}", "cause": "defect"} for p in range(parts - failures, parts)],
        },
    }


def with_oil(parts, failures, terms, read_on):
    """The oil was changed every ten days, 360 times, and the meter was read on these days."""
    oil = {"task": "oil", "part": "p0", "interval": {"months": 1, "usage": 80}}
    case = case_with(parts, failures, terms, maintenance=[oil])
    case["machine"]["services"] = [{"task": "oil", "date": day(n)} for n in range(10, 3610, 10)]
    case["machine"]["readings"] = [{"date": day(n), "usage": 8 * n} for n in read_on]
    return case


def with_shared_gap(tasks):
    """Half of the tasks were done 200 times until day 400, and the others 200 times from then on."""
    maintenance = [{"task": f"k{n}", "part": "p0", "interval": {"usage": 100}} for n in range(tasks)]
    case = case_with(31, 30, 1, last_day=800, maintenance=maintenance)
    halves = [range(2, 401, 2), range(400, 800, 2)]
    case["machine"]["services"] = [
        {"task": f"k{n}", "date": day(done)} for n in range(tasks) for done in halves[n % 2]]
    case["machine"]["readings"] = [{"date": day(800), "usage": 201}]
    return case


def measure(name, case):
    with tempfile.TemporaryFile("w+") as source:
        json.dump(case, source)
        source.seek(0)
        run = subprocess.Popen(
            [os.environ["PROGRAM"], "--json"], stdin=source, stdout=subprocess.DEVNULL)
        _, status, usage = os.wait4(run.pid, 0)

    assert status == 0, name

    # A small figure for memory is this script's own, which the program's process starts with.
    seconds = usage.ru_utime + usage.ru_stime
    print(f"{name}: {seconds:.1f} s, {usage.ru_maxrss / 1024:.0f} MB", flush=True)


measure("many terms", case_with(100_000, 2000, 500))
measure("all of them refuse", case_with(100_000, 2000, 500, causes=["wear"]))
measure("all of them check services", with_oil(100_000, 2000, 500, range(0, 3611, 10)))
measure("services with no readings", with_oil(301, 300, 20, [3610]))
measure("50 tasks share a gap", with_shared_gap(50))
measure("200 tasks share a gap", with_shared_gap(200))
