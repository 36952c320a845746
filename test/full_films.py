#!/usr/bin/env python3
"""Each film in films/ fits if it's shot by number, so the built program has to fit it whole."""
import os
import random
import subprocess
from pathlib import Path

for name, shuffles in [("haircut", 2), ("nine-days", 2), ("thirty-days", 0)]:
    settings, *scenes = (Path(__file__).parent / "films" / f"{name}.txt").read_text().split("scene ")
    for shuffle in range(shuffles + 1):
        text = "scene ".join([settings] + scenes)
        run = subprocess.run([os.environ["PROGRAM"], "-"], input=text, capture_output=True, text=True)
        assert run.returncode == 0, (name, shuffle, run.stderr or run.stdout.splitlines()[1])
        random.Random(shuffle).shuffle(scenes)
