#!/usr/bin/env python3
"""Runs the built server on a store that the version before changes of depth saved.

In its one well, 100 m and 320 m are Pliocene, 250 m is Miocene, and 400 m is confirmed as Eocene.
The team asked about 250 m and 320 m in one press, the lab started on 320 m, and 170 m was ordered.
"""
import pathlib
import tarfile

from built_server import call, chosen, running, viewed

with tarfile.open(pathlib.Path(__file__).parent / "data/before_depth_changes.tar.gz") as saved:
    saved.extractall("data")


def queue():
    return [(it["chosen"]["depth"], it["note"], "started" in it) for it in call("lab/queue")]


with running():
    well = call("wells/list")[0]["id"]
    shown = call("wells/one", id=well)
    assert shown["tally"]["conflicts"] == 1 and shown["samples"][-1]["is_confirmed"], shown["tally"]
    assert not any(sample["depth_changes"] for sample in shown["samples"])
    assert queue() == [(250, "Caved?", False), (320, "Caved?", True), (170, "", False)], queue()
    call("samples/change_depth", well_id=well, chosen=chosen(320), to=230)

with running():
    assert queue() == [(250, "Caved?", False), (230, "Caved?", True), (170, "", False)], queue()
    assert [it.get("first_examined_as") for it in call("lab/queue")] == [None, 320, None]

    # The page sends back the time of the order as it was shown, which has to match the saved one.
    call("orders/place", well_id=well, chosen=chosen(330))
    samples = {sample["depth"]: sample for sample in call("wells/one", id=well)["samples"]}
    for depth, seen, age in [(230, 1, "Pliocene"), (330, 0, "Miocene")]:
        finding, ordered_at = {"age": age, "note": "Seen."}, samples[depth]["ordered"]["at"]
        sample = chosen(depth, samples[depth]["turnover"])
        call("lab/report", well_id=well, seen=viewed(sample, seen, ordered_at), finding=finding)

    assert call("wells/one", id=well)["tally"] == {
        "samples": 30, "examined": 5, "at_lab": 1, "conflicts": 0, "second_looks": 1,
    }
