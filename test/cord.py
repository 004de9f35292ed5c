#!/usr/bin/env python3
# One long turn pads each line of the sheet, to 2 GB in all, which mustn't be held in memory.
import os, pathlib, resource, subprocess

torchon = (pathlib.Path(__file__).parent / "../grounds/torchon.lace").read_text()
pathlib.Path("cord").write_text(torchon + "edge " + "T" * 100_000)
command = [os.environ["PROGRAM"], *"cord out --pairs 19999 --repeats 1".split()]
with subprocess.Popen(command, stdout=subprocess.PIPE) as run:
    size = sum(len(line) for line in run.stdout)
assert run.returncode == 0 and size > 2_000_000_000

memory = 1024 * resource.getrusage(resource.RUSAGE_CHILDREN).ru_maxrss
assert memory < size, f"it took {memory:,} bytes"
