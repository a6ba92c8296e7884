#!/usr/bin/env python3
"""Sends writes a second apart, while many others wait behind a very large report."""
import time
from concurrent.futures import ThreadPoolExecutor
from datetime import datetime

from harness import call, running_server


def while_busy(crew, run, waiting, first, second):
    """Returns the two writes' results, and when each was sent."""
    large = [f"C{run}-{n}" for n in range(100_000)]
    crew.fill(f"C{run}", large)
    for label in [f"A{run}", f"B{run}"]:
        crew.fill(label, [f"{label}-{n}" for n in [1, 2, 3]])

    with ThreadPoolExecutor(waiting + 3) as pool:
        others = [pool.submit(crew.shred, f"C{run}", len(large), large)]
        time.sleep(0.3)
        for n in range(waiting):
            others.append(pool.submit(call, crew.technician, "POST", "/bins", {"label": f"N{run}-{n}"}))
        time.sleep(1)
        sent = [(pool.submit(first), time.time())]
        time.sleep(1)
        sent.append((pool.submit(second), time.time()))
    for other in others:
        other.result()
    return [(write.result(), at) for write, at in sent]


def expect_one_loss(crew, run, short):
    crew.shred(f"M{run}", 5, [])
    listed = [item for item in crew.get("/discrepancies")["items"] if item["bin"][1:] == str(run)]
    assert [(item["id"], item["missing"], item["in_doubt"]) for item in listed] == [(short, 1, 3)]
    assert crew.get(f"/bins/B{run}/certificate")["disks"] == 3


def two_handoffs(crew, run, waiting):
    a = f"A{run}"
    sent = while_busy(crew, run, waiting, lambda: crew.hand_off(a, 3), lambda: crew.hand_off(a, 2))
    crew.merge([a, f"B{run}"], f"M{run}")
    expect_one_loss(crew, run, short=sent[1][0])
    for count, (_, at) in zip(crew.get(f"/bins/{a}")["counts"], sent):
        late = datetime.fromisoformat(count["recorded_at"]).timestamp() - at
        assert abs(late) < 1, f"a handoff was recorded {late:.1f} s late"


def a_handoff_and_a_merge(crew, run, waiting):
    a, b = f"A{run}", f"B{run}"
    sent = while_busy(
        crew, run, waiting, lambda: crew.hand_off(a, 2), lambda: crew.merge([a, b], f"M{run}")
    )
    expect_one_loss(crew, run, short=sent[0][0])


with running_server() as crew:
    two_handoffs(crew, run=1, waiting=15)
    a_handoff_and_a_merge(crew, run=2, waiting=15)
    two_handoffs(crew, run=3, waiting=700)
