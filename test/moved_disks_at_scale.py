#!/usr/bin/env python3
"""Runs the built server on the largest reports of strays, and the largest rescans."""
from harness import add_sealed_bins, running_server, timed


def a_report_that_lists_a_whole_log(crew):
    """A contractor sends every serial number that it has ever read, and an auditor strikes that."""
    loads = 20_000
    labels = add_sealed_bins("LOG", bins=loads, disks=1, handoffs=0)
    before = crew.totals()
    crew.fill("WRONG", [])
    serials = [f"{label}-0" for label in labels]
    with timed("a report on 20,000 loads"):
        report = crew.shred("WRONG", loads, serials)
    crew.expect_change(before, destroyed=loads, waiting=-loads)
    with timed("striking it"):
        crew.strike(report)
    assert crew.totals() == before

    crew.fill("HEAP", [])
    with timed("a rescan from 20,000 loads"):
        crew.rescan("HEAP", "SORTED", serials)
    assert crew.totals() == before


def the_most_strays(crew):
    """Half of them are scanned in after a handoff that needs just one of those."""
    early, late = ([f"{half}-{n}" for n in range(50_000)] for half in ["EARLY", "LATE"])
    crew.fill("HOST", ["HOST-1"])
    crew.fill("EARLY", early)
    high = crew.hand_off("HOST", 50_002)
    crew.fill("LATE", late)
    crew.hand_off("HOST", 100_001)
    with timed("a report of 100,000 strays"):
        crew.shred("HOST", 100_001, early + late)
    with timed("its conflict"):
        assert crew.get(f"/discrepancies/{high}")["in_doubt"] == 1
    with timed("correcting a stray"):
        crew.correct(late[0], "ANOTHER")
    assert crew.get("/disks/HOST-1")["status"] == "destroyed"


def the_largest_rescans(crew):
    """A bin loses a disk. The rest are rescanned, and then found again in a bin that isn't theirs."""
    serials = [f"RS-{n:013}" for n in range(100_000)]
    before = crew.totals()
    crew.fill("SHORT", serials)
    short = crew.hand_off("SHORT", 99_999)
    with timed("a rescan of 99,999"):
        crew.rescan("SHORT", "FRESH", serials[1:])
    crew.expect_change(before, waiting=99_999, in_doubt=1, missing=1)
    with timed("its shortfall"):
        assert crew.get(f"/discrepancies/{short}")["in_doubt"] == 1
    with timed("its group"):
        group = crew.get(f"/discrepancies/{short}/disks")
    assert [disk["serial"] for disk in group["items"]] == serials[:1]
    with timed("its old bin"):
        assert crew.get("/bins/SHORT")["strays"] == []
    with timed("its new bin's disks"):
        assert crew.get("/disks?bin=FRESH")["items"]

    crew.fill("OTHER", [])
    with timed("a rescan of 100,000 strays"):
        crew.rescan("OTHER", "LAST", serials)
    with timed("its strays"):
        assert len(crew.get("/bins/OTHER")["strays"]) == 100_000
    crew.expect_change(before, waiting=100_000)
    with timed("their report"):
        crew.shred("LAST", 100_000, serials[1:])
    with timed("correcting one"):
        crew.correct(serials[0], "RS-RIGHT")
    with timed("one disk"):
        disk = crew.get(f"/disks/{serials[1]}")
    assert disk["bins"] == ["SHORT", "FRESH", "LAST"]
    crew.expect_change(before, destroyed=100_000)


with running_server() as crew:
    a_report_that_lists_a_whole_log(crew)
    the_most_strays(crew)
    the_largest_rescans(crew)
