#!/usr/bin/env python3
"""Runs the built server on the largest well: 5,000 samples and 60 ages, nearly all of them examined.

Eight clients order at once, and together they try to spend more than the budget. Then the team asks for
a second look at every result, and changes a depth. In another full well, it removes every sample at once.
"""
import time
import urllib.error
from concurrent.futures import ThreadPoolExecutor

from built_server import call, chosen, running, viewed

SAMPLES, BUDGET = 5000, 4990
EVERY_SAMPLE = [chosen(depth) for depth in range(SAMPLES)]
AGES = [f"Zone {number}" for number in range(60)]


def examine(well, depth):
    """Returns whether the order was accepted. Each age is 84 m thick."""
    try:
        call("orders/place", well_id=well, chosen=chosen(depth))
    except urllib.error.HTTPError as refusal:
        assert "no examinations left" in refusal.read().decode(), refusal
        return False
    finding = {"age": AGES[depth // 84], "note": ""}
    call("lab/report", well_id=well, seen=viewed(chosen(depth)), finding=finding)
    return True


def timed(export, **arguments):
    began = time.monotonic()
    result = call(export, **arguments)
    print(f"{export}: {time.monotonic() - began:.2f} s")
    return result


def check_largest_well(me):
    team = call("teams/add", terms={"name": "Skua", "budget": BUDGET})
    call("people/set_team", id=me, team_id={"was": None, "now": team})
    well = call("wells/add", details={"name": "Deep-1", "ages": AGES}, unit="metres")
    assert call("samples/add", well_id=well, depths=list(range(SAMPLES))) == SAMPLES

    with ThreadPoolExecutor(8) as clients:
        answers = clients.map(lambda depth: examine(well, depth), range(SAMPLES))
        dated = [depth for depth, is_accepted in enumerate(answers) if is_accepted]
    assert len(dated) == BUDGET, len(dated)

    shown = timed("wells/one", id=well)
    ranges = [boundary["range"] for boundary in shown["survey"]["boundaries"]]
    found = [(it["top"]["depth"], it["base"]["depth"]) for it in ranges]
    assert found == [(a, b) for a, b in zip(dated, dated[1:]) if a // 84 != b // 84], found

    # Changing the well has the rules look at every examination in it.
    renaming = {"was": shown["details"], "now": shown["details"] | {"name": "Deep-2"}}
    assert timed("wells/update", id=well, change=renaming)["name"] == "Deep-2"
    check_largest_hold(well, dated)


def check_largest_hold(well, dated):
    """Makes the top result the oldest, and asks about it and every conflict below it at once."""
    finding = {"age": AGES[-1], "note": "Older than it seemed."}
    call("lab/report", well_id=well, seen=viewed(chosen(dated[0]), reports=1), finding=finding)
    assert timed("second_looks/ask", well_id=well, all_chosen=EVERY_SAMPLE, note="?" * 1000) == BUDGET
    assert [queued["chosen"]["depth"] for queued in timed("lab/queue")] == dated
    assert timed("wells/one", id=well)["tally"]["second_looks"] == BUDGET

    timed("second_looks/withdraw", well_id=well, chosen=chosen(dated[1]))
    timed("lab/judge", well_id=well, seen=viewed(chosen(dated[0]), reports=2), verdict="reworked", note="Abraded.")
    tally = timed("wells/list")[0]["tally"]
    assert (tally["conflicts"], tally["second_looks"]) == (0, BUDGET - 2), tally

    # The well is full, and the last request is in the same press as all the others.
    timed("samples/change_depth", well_id=well, chosen=chosen(dated[-1]), to=0.5)
    assert [queued["chosen"]["depth"] for queued in call("lab/queue")] == dated[2:-1] + [0.5]


def check_largest_removal():
    well = call("wells/add", details={"name": "Deep-3", "ages": AGES}, unit="metres")
    call("samples/add", well_id=well, depths=list(range(SAMPLES)))
    timed("samples/remove", well_id=well, all_chosen=EVERY_SAMPLE)
    assert timed("samples/add", well_id=well, depths=list(range(SAMPLES))) == SAMPLES
    assert [sample["turnover"] for sample in timed("wells/one", id=well)["samples"]] == [1] * SAMPLES
    timed("wells/delete", seen={"id": well, "name": "Deep-3", "sample_count": SAMPLES})


with running() as manager:
    check_largest_well(manager)
    check_largest_removal()
