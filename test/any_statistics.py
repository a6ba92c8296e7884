#!/usr/bin/env python3
"""Whatever Postgres believes about its tables, no request takes longer than its size calls for.

Each run has a past, from which the statistics are taken, and then sends large loads through every
route. With a seed, tables are also analyzed at random along the way, as autovacuum might.
slow/every_past.py runs every past at full size.
"""
import random

from harness import (
    PROMPTLY, TABLES, add_one_rescanned_disk, add_sealed_bins, add_small_loads, run_sql,
    running_server, stop_autovacuum, timed,
)


def never_analyzed(crew, size):
    pass


def empty(crew, size):
    run_sql("vacuum analyze")


def one_disk(crew, size):
    add_one_rescanned_disk(crew)
    crew.shred("AGAIN", 1, ["ONE-1"])
    run_sql("analyze")


def one_bin_counted_often(crew, size):
    add_sealed_bins("OFTEN", bins=1, disks=60, handoffs=60)
    crew.strike(crew.shred("OFTEN0", 60, [f"OFTEN0-{n}" for n in range(60)]))
    run_sql("analyze")


def small_loads(crew, size):
    add_small_loads(crew, has_losses=True)
    run_sql("analyze")


def one_large_load(crew, size):
    serials = [f"LARGE-{n}" for n in range(size)]
    crew.fill("LARGE", serials)
    crew.rescan("LARGE", "LARGER", serials)
    crew.shred("LARGER", size, serials)
    run_sql("analyze")


def a_write_that_was_rolled_back(crew, size):
    """An analysis finds many pages and few rows, as it does while a first large write is running."""
    small_loads(crew, size)
    run_sql(f"""
        begin;
        insert into bin (label, state, opened_by) select n, 'open', 2 from generate_series(1, 2000) n;
        insert into disk (serial, bin_id, scanned_by) select n, 1, 2 from generate_series(1, {size}) n;
        insert into bin_count (bin_id, kind, counted, recorded_by) select id, 'handoff', 0, 3 from bin;
        insert into found_disk select count_id, id, 0, into_id
        from disk, (select * from rescan limit 1) as rescan where serial !~ 'SMALL';
        insert into reading select 1, serial, id from disk;
        rollback;
        analyze
        """)


PASTS = [
    never_analyzed,
    empty,
    one_disk,
    one_bin_counted_often,
    small_loads,
    one_large_load,
    a_write_that_was_rolled_back,
]


class Tour:
    """Sends requests, and checks that each is answered promptly."""

    def __init__(self, crew, seed):
        self.crew = crew
        self.rng = None if seed is None else random.Random(seed)

    def send(self, what, request, *arguments):
        if self.rng and self.rng.random() < 0.3:
            run_sql(f"analyze {self.rng.choice(TABLES)}")
        with timed(what, PROMPTLY):
            return request(*arguments)

    def get(self, path, status=None):
        return self.send(path, self.crew.get, path, status)

    def look_into(self, label, discrepancy, serial):
        self.get(f"/bins/{label}")
        self.get(f"/discrepancies/{discrepancy}")
        self.get(f"/discrepancies/{discrepancy}/disks")
        self.get(f"/disks/{serial}")
        for path in ["/discrepancies", "/summary", "/disks?status=in_doubt", f"/disks?bin={label}"]:
            self.get(path)

    def a_truck_of_many_bins(self, size):
        """It loses a disk, and is reported on by mistake. It's then rescanned, and loses another."""
        crew, each = self.crew, size // 1000
        labels = add_sealed_bins("B", bins=1000, disks=each, handoffs=8)
        serials = [f"{label}-{n}" for label in labels for n in range(each)]
        self.send("a merge", crew.merge, labels, "TRUCK")
        short = self.send("a handoff", crew.hand_off, "TRUCK", size - 1)
        report = self.send("a report", crew.shred, "TRUCK", size - 1, serials[size // 10:])
        self.look_into("TRUCK", short, serials[0])
        self.get("/bins/TRUCK/certificate", 409)
        self.send("a strike", crew.strike, report)
        self.send("a restoration", crew.restore, "TRUCK")

        self.send("a rescan", crew.rescan, "TRUCK", "FRESH", serials[1:])
        self.look_into("TRUCK", short, serials[0])
        report = self.send("a report", crew.shred, "FRESH", size - 2, serials[size // 2:])
        self.look_into("FRESH", report, serials[1])

    def a_bin_whose_disks_turn_up_elsewhere(self, size):
        """A rescan finds half, and a report reads the rest. Another report then reads them all."""
        crew, serials = self.crew, [f"HOME-{n}" for n in range(size)]
        self.send("a scan", crew.fill, "HOME", serials)
        for label in ["HEAP", "WRONG", "TWICE"]:
            crew.fill(label, [])
        self.send("a rescan of strays", crew.rescan, "HEAP", "SORTED", serials[::2])
        wrong = self.send("a report of strays", crew.shred, "WRONG", size // 2, serials[1::2])
        own = self.send("a report that reads none", crew.shred, "HOME", 1, [])
        self.get("/bins/HOME/certificate")
        self.send("a second reading", crew.shred, "TWICE", size, serials)
        self.look_into("HOME", own, serials[1])
        self.get("/bins/TWICE")
        self.send("a correction", crew.correct, serials[0], "RIGHT")
        self.send("a strike", crew.strike, wrong)

    def a_report_that_bears_on_many_loads(self, size):
        crew = self.crew
        labels = add_sealed_bins("L", bins=size // 10, disks=2, handoffs=2)
        crew.fill("LOG", [])
        read = [f"{label}-0" for label in labels]
        report = self.send("a report on many loads", crew.shred, "LOG", len(read), read)
        self.get("/bins/LOG")
        self.get("/discrepancies")
        self.send("a strike", crew.strike, report)


def run(past, size, seed=None):
    print(f"## {past.__name__}, seed {seed}", flush=True)
    with running_server() as crew:
        stop_autovacuum()
        past(crew, size)
        tour = Tour(crew, seed)
        tour.a_truck_of_many_bins(size)
        tour.a_bin_whose_disks_turn_up_elsewhere(size)
        tour.a_report_that_bears_on_many_loads(size)


if __name__ == "__main__":
    for past in [small_loads, one_large_load]:
        run(past, 30_000)
