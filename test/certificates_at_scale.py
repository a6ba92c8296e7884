#!/usr/bin/env python3
"""Asks the built server for the certificates of very large bins."""
import math
import random

from harness import add_sealed_bins, run_sql, running_server, stop_autovacuum, timed


def shuffled_serials(prefix, count=100_000):
    serials = [f"{prefix}-{n:013}" for n in range(count)]
    random.Random(1).shuffle(serials)
    return serials


def expect_certificate(crew, label, serials, limit=math.inf):
    with timed("its certificate", limit):
        certificate = crew.get(f"/bins/{label}/certificate")
    assert certificate["serials"] == sorted(serials) and certificate["disks"] == len(serials)


def plans_for_a_tiny_database(crew):
    """Leaves Postgres with statistics, and any plans that it keeps, that suit no later bin."""
    stop_autovacuum()
    crew.fill("TINY", ["TINY-1"])
    crew.shred("TINY", 1, [])
    run_sql("analyze")
    for _ in range(200):
        assert crew.get("/bins/TINY/certificate")["serials"] == ["TINY-1"]


def the_largest_report(crew):
    """Returns its time, which no certificate of 100,000 may reach.

    Its total is too high, so each disk is certified only by its own reading.
    """
    serials = shuffled_serials("RD")
    crew.fill("READ", serials)
    with timed("a report that reads 100,000") as report:
        crew.shred("READ", 100_001, serials)
    expect_certificate(crew, "READ", serials, limit=report.seconds)
    return report.seconds


def the_largest_rescan(crew, limit):
    serials = shuffled_serials("RS")
    crew.fill("OLD", serials)
    crew.rescan("OLD", "FRESH", serials)
    with timed("a report on 100,000 that were found"):
        crew.shred("FRESH", 100_000, [])
    expect_certificate(crew, "FRESH", serials, limit)


def a_refusal_and_then_a_certificate(crew, limit):
    serials = shuffled_serials("UN")
    crew.fill("UNREAD", serials)
    short = crew.shred("UNREAD", 99_999, [])
    with timed("a refusal for 100,000", limit):
        assert crew.get("/bins/UNREAD/certificate", status=409)["code"] == "in_doubt"
    crew.strike(short)
    with timed("a report that reads none"):
        crew.shred("UNREAD", 100_000, [])
    expect_certificate(crew, "UNREAD", serials, limit)


def disks_that_went_elsewhere(crew, limit):
    serials = shuffled_serials("EL")
    taken, read = serials[:10_000], serials[10_000:20_000]
    crew.fill("HOME", serials)
    crew.fill("HEAP", [])
    crew.rescan("HEAP", "SORTED", taken)
    crew.shred("SORTED", 20_000, read)
    crew.shred("HOME", 80_000, [])
    expect_certificate(crew, "HOME", serials[10_000:], limit)
    certificate = crew.get("/bins/HOME/certificate")
    assert [disk["serial"] for disk in certificate["taken_by_rescan"]] == sorted(taken)
    assert [reading["serial"] for reading in certificate["read_elsewhere"]] == sorted(read)


def a_million_disks_in_many_bins(crew):
    """Nothing limits a load. This one is more than a request's usual CPU time would allow."""
    labels = add_sealed_bins("P", bins=1000, disks=1000, handoffs=0)
    run_sql("analyze")
    crew.merge(labels, "TRUCK")
    with timed("a report on a million"):
        crew.shred("TRUCK", 1_000_000, [])
    expect_certificate(crew, "TRUCK", [f"{label}-{n}" for label in labels for n in range(1000)])
    expect_certificate(crew, "P7", [f"P7-{n}" for n in range(1000)])


with running_server() as crew:
    plans_for_a_tiny_database(crew)
    limit = the_largest_report(crew)
    the_largest_rescan(crew, limit)
    a_refusal_and_then_a_certificate(crew, limit)
    disks_that_went_elsewhere(crew, limit)
    a_million_disks_in_many_bins(crew)
