#!/usr/bin/env python3
"""Runs the built server on a store that was saved while names could differ by their spacing alone.

It has two teams called North Sea. The first has two wells called Skua 1, and each lists Late Miocene
twice. In the second well, an order was changed from 100 m to 105 m before its result, and another from
400 m to 350 m after. The team then asked about both.
"""
import pathlib
import tarfile
import urllib.error

from built_server import call, chosen, running, viewed

with tarfile.open(pathlib.Path(__file__).parent / "data/before_twin_names.tar.gz") as saved:
    saved.extractall("data")


def edit(export, id, was, **changes):
    return call(export, id=id, change={"was": was, "now": was | changes})


def refusal(export, id, was, **changes):
    try:
        edit(export, id, was, **changes)
    except urllib.error.HTTPError as error:
        return error.read().decode()
    return ""


with running():
    assert [(it["chosen"]["depth"], it.get("first_examined_as")) for it in call("lab/queue")] == [(105, None), (350, 400)]

    teams, wells = call("teams/list"), call("wells/list")
    assert sorted(team["terms"]["name"] for team in teams) == ["North  Sea", "North Sea"]
    assert sorted(well["name"] for well in wells) == ["Skua  1", "Skua 1"]
    for team in teams:
        terms = edit("teams/update", team["id"], team["terms"], budget=9)
        assert "Another team has that name" in refusal("teams/update", team["id"], terms, name="north sea")
    assert edit("teams/update", team["id"], terms, name="South Sea") == {"name": "South Sea", "budget": 9}

    for well in wells:
        id, ages = well["id"], well["ages"]
        assert ages[1:3] == ["Late Miocene", "Late\u00a0Miocene"], ages
        for depth, age in [(200, ages[1]), (300, ages[2])]:
            call("orders/place", well_id=id, chosen=chosen(depth))
            call("lab/report", well_id=id, seen=viewed(chosen(depth)), finding={"age": age, "note": ""})
        assert [sample["age"] for sample in call("wells/one", id=id)["samples"][1:3]] == [1, 2]

        # Both twins are results now, so neither can go, but the list can still be edited.
        details = edit("wells/update", id, {"name": well["name"], "ages": ages}, ages=ages + ["Eocene"])
        assert "on the list twice" in refusal("wells/update", id, details, ages=ages + ["Late  Miocene"])
        assert "already has a well" in refusal("wells/update", id, details, name="skua 1")
    assert edit("wells/update", id, details, name="Skua 2")["name"] == "Skua 2"
