#!/usr/bin/env python3
"""Runs test/any_statistics.py with every past, at full size. AGENTS.md says how to start it."""
from any_statistics import PASTS, run

for seed, past in enumerate(PASTS):
    run(past, 100_000)
    run(past, 100_000, seed)
