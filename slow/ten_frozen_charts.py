#!/usr/bin/env python3
"""The run that would take test/frozen_charts.py over a minute. Set PROGRAM and PORT for it."""
import pathlib
import sys

sys.path.insert(0, str(pathlib.Path(__file__).resolve().parent.parent / "test"))
from frozen_charts import frozen_charts
from harness import run

run([frozen_charts("256M", 10)])
