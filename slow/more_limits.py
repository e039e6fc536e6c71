#!/usr/bin/env python3
"""The runs that would take a script in test/ over a minute. Set PROGRAM and PORT for it."""
import pathlib
import sys

sys.path.insert(0, str(pathlib.Path(__file__).resolve().parent.parent / "test"))
from backlogs import frozen_charts
from harness import run
from held_readings import one_after_another, while_reporting
from subscribing import after_an_outage

run([frozen_charts("256M", 10), after_an_outage(STET_MEMORY="512M")])
run([while_reporting("SUBs amid a flood of readings", 1_200, one_after_another, rate=1_000_000)])
