#!/usr/bin/env python3
"""Counts the scenes that $PROGRAM loses from films that are known to fit whole."""
import os
import random
import re
import subprocess

FILMS = 12

# Lengths are in half hours. `lent` is the share of places that are lent only on the plan's days.
KINDS = {
    "9 days of 12h": dict(days=9, places=5, changes=4, longest=4, lent=0.7, day_length=24),
    "20 days of 11h": dict(days=20, places=10, changes=4, longest=8, lent=0.5, day_length=22),
    "20 days, with moves and nights": dict(days=20, places=10, changes=4, longest=6, lent=0.5, mixed=0.5),
    "30 days": dict(days=30, places=15, changes=3, longest=8, lent=0.3),
    "30 days, with many loans": dict(days=30, places=15, changes=5, longest=8, lent=0.7),
    "60 days": dict(days=60, places=25, changes=6, longest=8, lent=0.4),
}


def planted(rng, days, places, changes, longest, lent, day_length=20, mixed=0):
    """Writes down a plan's scenes, shuffled. `mixed` is a day's chance of a move, and of a night scene."""
    scenes, days_at = [], {}
    for day in range(1, days + 1):
        for left in [day_length // 2 - 1, day_length // 2] if rng.random() < mixed else [day_length]:
            place = rng.randrange(places)
            days_at.setdefault(place, []).append(str(day))
            while left:
                length = min(left, rng.randint(1, longest))
                left -= length
                is_past_sunset = day_length - left > 22
                scenes.append({
                    "place": [str(place)],
                    "length": [f"{30 * length}m"],
                    "light": ["any" if is_past_sunset else rng.choice(["day", "any"])],
                    "cast": rng.sample("ABCDEF", rng.randint(1, 3)),
                })
        if rng.random() < mixed:
            scenes[-1]["light"] = ["night"]

    for maker in rng.sample(range(len(scenes) // 5, len(scenes) * 4 // 5), changes):
        for at, scene in enumerate(scenes):
            if at == maker or rng.random() < 0.5:
                line = "before" if at < maker else "makes" if at == maker else "after"
                scene.setdefault(line, []).append(f"change {maker}")

    text = f"film Planted\ndays: {days}\ndaylight: 07:00-18:00\nmove cost: 50\n"
    text += "".join(f"actor {name}\nrate: {rng.choice([60, 100, 150])}\n" for name in "ABCDEF")
    for place, used in sorted(days_at.items()):
        text += f"place {place}\n" + (f"days: {', '.join(used)}\n" if rng.random() < lent else "")
    for at, scene in rng.sample(list(enumerate(scenes)), len(scenes)):
        text += f"scene {at}\n" + "".join(f"{key}: {', '.join(items)}\n" for key, items in scene.items())
    return text


def lost(text):
    run = subprocess.run([os.environ["PROGRAM"], "-"], input=text, capture_output=True, text=True)
    fitted, scenes = re.search(r"(\d+) of (\d+) scenes", run.stdout).groups()
    return int(scenes) - int(fitted)


for name, kind in KINDS.items():
    losses = [lost(planted(random.Random(seed), **kind)) for seed in range(FILMS)]
    print(f"{name}: {FILMS - losses.count(0)} of {FILMS} films lose scenes, {sum(losses)} in all", flush=True)
