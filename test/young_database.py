#!/usr/bin/env python3
"""Sends large loads to a database that has seen few. `analyze` stands for a wait for autovacuum."""
from harness import (
    PROMPTLY, add_one_rescanned_disk, add_sealed_bins, add_small_loads, run_sql, running_server,
    stop_autovacuum, timed,
)


def shred_a_truck(crew, truck, labels):
    read = [f"{label}-{n}" for label in labels for n in range(90)]
    with timed("a merge of 1000", PROMPTLY):
        crew.merge(labels, truck)
    with timed("its handoff", PROMPTLY):
        crew.hand_off(truck, 100_000)
    with timed("its report", PROMPTLY):
        crew.shred(truck, 100_000, read)
    with timed("the first load", PROMPTLY):
        crew.get("/bins/T")


def a_second_large_load(crew):
    labels = add_sealed_bins("B", bins=2000, disks=100, handoffs=8)
    run_sql("analyze bin, disk, bin_count")
    shred_a_truck(crew, "T", labels[:1000])
    run_sql("analyze")
    with timed("the first load", PROMPTLY):
        crew.get("/bins/T")
    shred_a_truck(crew, "U", labels[1000:])
    assert crew.totals() == {"destroyed": 200_000, "waiting": 0, "in_doubt": 0, "missing": 0}


def a_first_large_shortfall(crew):
    add_small_loads(crew, has_losses=False)
    run_sql("analyze")

    serials = [f"C-{n}" for n in range(100_000)]
    crew.fill("C", serials)
    with timed("a rescan of 100,000", PROMPTLY):
        crew.rescan("C", "D", serials)
    with timed("their report", PROMPTLY):
        report = crew.shred("D", 99_999, serials[:50_000])
    for query, size in [("", 1000), ("?limit=1", 1)]:
        with timed("its group", PROMPTLY):
            page = crew.get(f"/discrepancies/{report}/disks{query}")
        assert [disk["serial"] for disk in page["items"]] == serials[50_000:][:size]


def a_summary_after_only_disks_were_analyzed(crew):
    """Postgres then takes every disk's bin to be newer than any bin that there is."""
    add_one_rescanned_disk(crew)
    run_sql("analyze")
    labels = add_sealed_bins("B", bins=1000, disks=50, handoffs=0)
    run_sql("analyze disk")
    crew.rescan("B0", "FRESH", [f"{label}-{n}" for label in labels for n in range(50)])
    with timed("the summary", PROMPTLY):
        assert crew.get("/summary")["waiting"] == 50_001


for case in [a_second_large_load, a_first_large_shortfall, a_summary_after_only_disks_were_analyzed]:
    with running_server() as crew:
        stop_autovacuum()
        case(crew)
