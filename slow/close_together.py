#!/usr/bin/env python3
"""Closes the doors of 32 buses at once, which can keep one machine's cores busy for over a minute.

Run it after `stet build`, as `PROGRAM=$PWD/tmp/main slow/close_together.py`.
"""
import os
import sys
import tempfile

sys.path.insert(0, os.path.join(os.path.dirname(os.path.abspath(__file__)), "..", "test"))
import trip

trip.MAX_WAIT_SECONDS = 300
with tempfile.TemporaryDirectory() as folder:
    os.chdir(folder)
    trip.most_buses_with_longest_names(close_together=True)
