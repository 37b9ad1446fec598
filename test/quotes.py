#!/usr/bin/env python3
"""Asks the built program for each screen that it quotes, up to the largest plan that it can compare."""
from program import EXAMPLE_ARTWORK_FILE, EXAMPLE_JOB_FILE, report_of, run
from reports import chosen_row, quoted_row


def asking_for(screens):
    return EXAMPLE_JOB_FILE, EXAMPLE_ARTWORK_FILE, screens, f"out-{screens}", "--least-gain", "0"


for screens in [1, 4, 14]:
    fewer, more = report_of(*asking_for(screens)), report_of(*asking_for(screens + 1))
    assert quoted_row(fewer) == chosen_row(more), fewer + more

assert more.endswith("One more screen would make too many mixtures to compare.\n"), more
assert run(*asking_for(16)).returncode == 1
