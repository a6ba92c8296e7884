#!/usr/bin/env python3
"""Runs the built server on the largest requests that it takes, and with many callers at once."""
import threading
from concurrent.futures import ThreadPoolExecutor

from harness import run_sql, running_server, timed


def many_callers_and_the_widest_merge(crew):
    """Eight crews fill 1000 bins of 10, and every hundredth loses a disk."""
    def fill_and_count(n):
        crew.fill(f"B{n}", [f"B{n}-{disk}" for disk in range(10)])
        crew.hand_off(f"B{n}", 9 if n % 100 == 0 else 10)

    with ThreadPoolExecutor(8) as pool:
        timed("1000 bins, 8 at a time", lambda: list(pool.map(fill_and_count, range(1000))))
    timed("a merge of 1000", lambda: crew.merge([f"B{n}" for n in range(1000)], "TRUCK"))
    timed("its report", lambda: crew.shred("TRUCK", 9990, [f"B{n}-0" for n in range(1000)]))
    assert crew.totals() == [9910, 0, 90, 10]


def the_largest_scan_and_report(crew):
    serials = [f"WD-{n:013}" for n in range(100_000)]
    timed("a scan of 100,000", lambda: crew.fill("HUGE", serials))
    short = timed("its handoff", lambda: crew.hand_off("HUGE", 99_999))
    assert crew.totals() == [9910, 0, 100_090, 11]

    report = timed("its report", lambda: crew.shred("HUGE", 99_999, serials[2:]))
    shown = timed("its shortfall", lambda: crew.get(f"/discrepancies/{short}"))
    assert (shown["missing"], shown["in_doubt"]) == (1, 2)
    group = timed("its group", lambda: crew.get(f"/discrepancies/{short}/disks"))
    assert sorted(disk["serial"] for disk in group["items"]) == serials[:2]
    assert timed("one disk", lambda: crew.get(f"/disks/{serials[2]}"))["basis"] == "scanned"
    assert timed("the disks in doubt", lambda: crew.get("/disks?status=in_doubt"))["items"]
    assert crew.totals() == [109_908, 0, 92, 11]

    timed("striking the report", lambda: crew.strike(report))
    assert crew.totals() == [9910, 0, 100_090, 11]


def slips_in_the_largest_bin(crew):
    """HUGE's report has been struck. Its handoff was true, and one of its scans was mistyped."""
    serials = [f"WD-{n:013}" for n in range(100_000)]
    timed("restoring it", lambda: crew.restore("HUGE"))
    timed("its next report", lambda: crew.shred("HUGE", 99_999, serials[3:] + ["WD-RIGHT"]))
    assert crew.totals() == [109_907, 0, 93, 12]
    timed("a correction", lambda: crew.correct(serials[2], "WD-RIGHT"))
    assert timed("its old number", lambda: crew.get(f"/disks/{serials[2]}"))["basis"] == "scanned"
    assert crew.totals() == [109_908, 0, 92, 11]


def the_most_strays(crew):
    """Half of them are scanned in after a handoff that needs just one of those."""
    early, late = ([f"{half}-{n}" for n in range(50_000)] for half in ["EARLY", "LATE"])
    crew.fill("HOST", ["HOST-1"])
    crew.fill("EARLY", early)
    high = crew.hand_off("HOST", 50_002)
    crew.fill("LATE", late)
    crew.hand_off("HOST", 100_001)
    timed("a report of 100,000 strays", lambda: crew.shred("HOST", 100_001, early + late))
    assert timed("its conflict", lambda: crew.get(f"/discrepancies/{high}"))["in_doubt"] == 1
    timed("correcting a stray", lambda: crew.correct(late[0], "ANOTHER"))
    assert crew.get("/disks/HOST-1")["status"] == "destroyed"


def the_largest_rescans(crew):
    """A bin loses a disk. The rest are rescanned, and then found again in a bin that isn't theirs."""
    serials = [f"RS-{n:013}" for n in range(100_000)]
    before = crew.totals()
    crew.fill("SHORT", serials)
    short = crew.hand_off("SHORT", 99_999)
    timed("a rescan of 99,999", lambda: crew.rescan("SHORT", "FRESH", serials[1:]))
    assert [now - was for now, was in zip(crew.totals(), before)] == [0, 99_999, 1, 1]
    assert timed("its shortfall", lambda: crew.get(f"/discrepancies/{short}"))["in_doubt"] == 1
    group = timed("its group", lambda: crew.get(f"/discrepancies/{short}/disks"))
    assert [disk["serial"] for disk in group["items"]] == serials[:1]
    assert timed("its old bin", lambda: crew.get("/bins/SHORT"))["strays"] == []
    assert timed("its new bin's disks", lambda: crew.get("/disks?bin=FRESH"))["items"]

    crew.fill("OTHER", [])
    timed("a rescan of 100,000 strays", lambda: crew.rescan("OTHER", "LAST", serials))
    assert len(timed("its strays", lambda: crew.get("/bins/OTHER"))["strays"]) == 100_000
    assert [now - was for now, was in zip(crew.totals(), before)] == [0, 100_000, 0, 0]
    timed("their report", lambda: crew.shred("LAST", 100_000, serials[1:]))
    timed("correcting one", lambda: crew.correct(serials[0], "RS-RIGHT"))
    disk = timed("one disk", lambda: crew.get(f"/disks/{serials[1]}"))
    assert disk["bins"] == ["SHORT", "FRESH", "LAST"]
    assert [now - was for now, was in zip(crew.totals(), before)] == [100_000, 0, 0, 0]


def a_large_bin_among_small_ones(crew):
    """A long change mustn't be starved by short ones, nor they by it."""
    is_done = threading.Event()

    def keep_shredding(worker):
        bins = 0
        while not is_done.is_set():
            label = f"S{worker}-{bins}"
            crew.fill(label, [f"{label}-a", f"{label}-b"])
            crew.shred(label, 1, [f"{label}-a"])
            bins += 1
        return bins

    serials = [f"ST-{n}" for n in range(30_000)]
    before = crew.totals()
    with ThreadPoolExecutor(8) as pool:
        workers = [pool.submit(keep_shredding, worker) for worker in range(8)]
        try:
            crew.fill("BUSY", serials)
            timed("a handoff among others", lambda: crew.hand_off("BUSY", 30_000))
            timed("a report among others", lambda: crew.shred("BUSY", 30_000, serials[::2]))
        finally:
            is_done.set()
    bins = sum(worker.result() for worker in workers)
    assert [now - was for now, was in zip(crew.totals(), before)] == [30_000 + bins, 0, bins, bins]


def a_report_that_bears_on_many_loads(crew):
    for n in range(200):
        crew.fill(f"L{n}", [f"L{n}-a", f"L{n}-b"])
        crew.shred(f"L{n}", 1, [])
    before = crew.totals()
    crew.fill("FOUND", [])
    timed("200 found disks", lambda: crew.shred("FOUND", 200, [f"L{n}-a" for n in range(200)]))
    assert [now - was for now, was in zip(crew.totals(), before)] == [400, 0, -400, -200]


def a_report_that_lists_a_whole_log(crew):
    """A contractor sends every serial number that it has ever read, and an auditor strikes that."""
    loads = 20_000
    run_sql(f"""
        insert into bin (label, state, opened_by)
        select 'LOG-' || n, 'open', 2 from generate_series(1, {loads}) n;
        insert into disk (serial, bin_id, scanned_by)
        select label, id, 2 from bin where label like 'LOG-%';
        update bin set state = 'sealed', sealed_by = 2, sealed_at = now() where label like 'LOG-%'
        """)
    before = crew.totals()
    crew.fill("WRONG", [])
    serials = [f"LOG-{n + 1}" for n in range(loads)]
    report = timed("a report on 20,000 loads", lambda: crew.shred("WRONG", loads, serials))
    assert [now - was for now, was in zip(crew.totals(), before)] == [loads, -loads, 0, 0]
    timed("striking it", lambda: crew.strike(report))
    assert crew.totals() == before

    crew.fill("HEAP", [])
    timed("a rescan from 20,000 loads", lambda: crew.rescan("HEAP", "SORTED", serials))
    assert crew.totals() == before


with running_server() as crew:
    many_callers_and_the_widest_merge(crew)
    the_largest_scan_and_report(crew)
    slips_in_the_largest_bin(crew)
    a_large_bin_among_small_ones(crew)
    a_report_that_bears_on_many_loads(crew)
    a_report_that_lists_a_whole_log(crew)
    the_most_strays(crew)
    the_largest_rescans(crew)
