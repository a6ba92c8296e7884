#!/usr/bin/env python3
"""Runs the built server on the largest requests that it takes, and with many callers at once."""
import threading
from concurrent.futures import ThreadPoolExecutor

from harness import running_server, timed


def many_callers_and_the_widest_merge(crew):
    """Eight crews fill 1000 bins of 10. Ten bins lose a disk, and nine of each go unread."""
    def fill_and_count(n):
        crew.fill(f"B{n}", [f"B{n}-{disk}" for disk in range(10)])
        crew.hand_off(f"B{n}", 9 if n % 100 == 0 else 10)

    before = crew.totals()
    with ThreadPoolExecutor(8) as pool:
        with timed("1000 bins, 8 at a time"):
            list(pool.map(fill_and_count, range(1000)))
    with timed("a merge of 1000"):
        crew.merge([f"B{n}" for n in range(1000)], "TRUCK")
    with timed("its report"):
        crew.shred("TRUCK", 9990, [f"B{n}-0" for n in range(1000)])
    crew.expect_change(before, destroyed=10_000 - 90, in_doubt=90, missing=10)


def the_largest_bin(crew):
    """It loses a disk. Its first report is struck, and its next shows that a scan was mistyped."""
    serials = [f"WD-{n:013}" for n in range(100_000)]
    before = crew.totals()
    with timed("a scan of 100,000"):
        crew.fill("HUGE", serials)
    with timed("its handoff"):
        short = crew.hand_off("HUGE", 99_999)
    crew.expect_change(before, in_doubt=100_000, missing=1)

    with timed("its report"):
        report = crew.shred("HUGE", 99_999, serials[2:])
    with timed("its shortfall"):
        shown = crew.get(f"/discrepancies/{short}")
    assert (shown["missing"], shown["in_doubt"]) == (1, 2)
    with timed("its group"):
        group = crew.get(f"/discrepancies/{short}/disks")
    assert sorted(disk["serial"] for disk in group["items"]) == serials[:2]
    with timed("one disk"):
        assert crew.get(f"/disks/{serials[2]}")["basis"] == "scanned"
    with timed("the disks in doubt"):
        assert crew.get("/disks?status=in_doubt")["items"]
    crew.expect_change(before, destroyed=99_998, in_doubt=2, missing=1)

    with timed("striking the report"):
        crew.strike(report)
    crew.expect_change(before, in_doubt=100_000, missing=1)

    with timed("restoring it"):
        crew.restore("HUGE")
    with timed("its next report"):
        crew.shred("HUGE", 99_999, serials[3:] + ["WD-RIGHT"])
    crew.expect_change(before, destroyed=99_997, in_doubt=3, missing=2)
    with timed("a correction"):
        crew.correct(serials[2], "WD-RIGHT")
    with timed("its old number"):
        assert crew.get(f"/disks/{serials[2]}")["basis"] == "scanned"
    crew.expect_change(before, destroyed=99_998, in_doubt=2, missing=1)


def a_large_bin_among_small_ones(crew):
    """A long change mustn't be starved by short ones, nor they by it."""
    is_done = threading.Event()

    def keep_shredding(worker):
        bins = 0
        while not is_done.is_set():
            label = f"S{worker}-{bins}"
            crew.fill(label, [f"{label}-a", f"{label}-b"])
            crew.shred(label, 1, [f"{label}-a"])
            bins += 1
        return bins

    serials = [f"ST-{n}" for n in range(30_000)]
    before = crew.totals()
    with ThreadPoolExecutor(8) as pool:
        workers = [pool.submit(keep_shredding, worker) for worker in range(8)]
        try:
            crew.fill("BUSY", serials)
            with timed("a handoff among others"):
                crew.hand_off("BUSY", 30_000)
            with timed("a report among others"):
                crew.shred("BUSY", 30_000, serials[::2])
        finally:
            is_done.set()
    bins = sum(worker.result() for worker in workers)
    crew.expect_change(before, destroyed=30_000 + bins, in_doubt=bins, missing=bins)


def a_report_that_bears_on_many_loads(crew):
    for n in range(200):
        crew.fill(f"L{n}", [f"L{n}-a", f"L{n}-b"])
        crew.shred(f"L{n}", 1, [])
    before = crew.totals()
    crew.fill("FOUND", [])
    with timed("200 found disks"):
        crew.shred("FOUND", 200, [f"L{n}-a" for n in range(200)])
    crew.expect_change(before, destroyed=400, in_doubt=-400, missing=-200)


with running_server() as crew:
    assert not any(crew.totals().values())
    many_callers_and_the_widest_merge(crew)
    the_largest_bin(crew)
    a_large_bin_among_small_ones(crew)
    a_report_that_bears_on_many_loads(crew)
