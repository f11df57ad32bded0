#!/usr/bin/env python3
"""Runs the built server on a store that the version before second looks saved.

In its one well, 100 m is Oligocene, and 390 m and 400 m are Miocene. The lab had corrected 400 m
from Miocene to Miocene, with a note.
"""
import pathlib
import tarfile

from built_server import call, chosen, running, viewed

with tarfile.open(pathlib.Path(__file__).parent / "data/before_second_looks.tar.gz") as saved:
    saved.extractall("data")

with running():
    well = call("wells/list")[0]["id"]
    shown = call("wells/one", id=well)
    hold = shown["survey"]["bottom_hold"]
    assert (hold["older"]["depth"], hold["conflicts"]) == (100, [390, 400]), hold
    assert [report["note"] for report in shown["samples"][-1]["reports"]] == ["", "Looked again."]
    assert not any(sample["is_confirmed"] or sample.get("request") for sample in shown["samples"])
    assert call("lab/queue") == []

    call("lab/judge", well_id=well, seen=viewed(chosen(100), reports=1), verdict="reworked", note="Abraded.")
    shown = call("wells/one", id=well)
    assert not shown["is_on_hold"] and shown["tally"]["conflicts"] == 0, shown["tally"]
    assert shown["survey"]["boundaries"] == [] and shown["survey"]["next"]["depth"] == 110
