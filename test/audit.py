#!/usr/bin/env python3
"""Gives made-up films to the built program, and audits what it prints against NOTES.md's rules."""
import os
import random
import re
import subprocess
from decimal import Decimal

HOURS, DAYLIGHT = (6 * 60, 26 * 60), (7 * 60, 18 * 60)
LONGEST_DAY, REST, MOVE_TIME, MOVE_COST = 11 * 60, 12 * 60, 45, 70
PLACES = ["Pier", "Flat", "Cafe", "Woods", "Church"]
DAY_OFF, CHURCH_DAYS = 4, (2, 7)
TIME = r"\d\d:\d\d(?:\+1)?"


def make_film(rng, days, scene_count):
    """Returns the rates, the scenes by label, and the file. Scene 0 is a fire."""
    rates = {f"Actor{n}": Decimal(rng.choice(["0", "62.50", "150", "1200"])) for n in range(8)}
    scenes = {
        str(n): {
            "place": rng.choice(PLACES[:4] if rng.random() < 0.9 else PLACES),
            "cast": rng.sample(sorted(rates), rng.randint(0, 3)),
            "length": rng.randint(20, 200),
            "light": rng.choice(["day", "day", "night", "any"]),
            "fire": "makes" if n == 0 else rng.choice(["before", "after"] + [None] * 8),
        }
        for n in range(scene_count)
    }
    text = f"film Audit\ndays: {days}\noff: {DAY_OFF}\nhours: 06:00-02:00\ndaylight: 07:00-18:00\n"
    text += f"longest day: 11h\nrest: 12h\nmove time: {MOVE_TIME}m\nmove cost: {MOVE_COST}\n"
    text += "".join(f"actor {name}\nrate: {rate}\n" for name, rate in rates.items())
    text += "".join(f"place {name}\n" for name in PLACES) + "days: 2, 7\n"
    for label, scene in scenes.items():
        text += f"scene {label}\nplace: {scene['place']}\ncast: {', '.join(scene['cast'])}\n"
        text += f"length: {scene['length']}m\nlight: {scene['light']}\n"
        text += f"{scene['fire']}: fire\n" if scene["fire"] else ""
    return rates, scenes, text


def minutes(time):
    return int(time[:2]) * 60 + int(time[3:5]) + (1440 if time.endswith("+1") else 0)


def audit_day(day, sheet, scenes):
    """Returns the day's scenes in order, and each actor's call and wrap."""
    rows = re.findall(rf"^  ({TIME})-({TIME}) +(\d+) ", sheet, re.M)
    calls, previous = {}, None
    for start, end, label in rows:
        start, end, scene = minutes(start), minutes(end), scenes[label]
        assert day != DAY_OFF and (scene["place"] != "Church" or day in CHURCH_DAYS)
        assert end - start == scene["length"] and HOURS[0] <= start and end <= HOURS[1]
        assert end - minutes(rows[0][0]) <= LONGEST_DAY
        assert scene["light"] != "day" or DAYLIGHT[0] <= start and end <= DAYLIGHT[1]
        assert scene["light"] != "night" or end <= DAYLIGHT[0] or start >= DAYLIGHT[1]
        if previous:
            assert start >= previous[0] + (MOVE_TIME if previous[1] != scene["place"] else 0)
        previous = (end, scene["place"])
        for actor in scene["cast"]:
            calls[actor] = (calls.get(actor, (start,))[0], end)

    printed = re.findall(rf"^  (Actor\d) +({TIME}) +({TIME})", sheet, re.M)
    assert {actor: (minutes(call), minutes(wrap)) for actor, call, wrap in printed} == calls
    return [label for _, _, label in rows], calls


def audit(seed, days, scene_count):
    """Returns how many scenes were left out."""
    rates, scenes, text = make_film(random.Random(seed), days, scene_count)
    run = subprocess.run([os.environ["PROGRAM"], "-"], input=text, capture_output=True, text=True)
    assert run.stderr == "", run.stderr
    sheets, ending = run.stdout.split("WHO WORKS, WHO WAITS")
    order, worked, rested_at = [], {actor: [] for actor in rates}, {}
    for day, sheet in enumerate(sheets.split("\nDAY ")[1:], 1):
        labels, calls = audit_day(day, sheet, scenes)
        order += labels
        for actor, (call, wrap) in calls.items():
            assert day * 1440 + call >= rested_at.get(actor, 0)
            rested_at[actor] = day * 1440 + wrap + REST
            worked[actor].append(day)

    left_out = re.findall(r"^  (\d+) ", ending.partition("NOT FITTING")[2], re.M)
    assert sorted(order + left_out) == sorted(scenes)
    assert run.returncode == (1 if left_out else 0)

    for label, scene in scenes.items():
        if scene["fire"] == "before" and "0" in order:
            assert label in order[: order.index("0")]
        if scene["fire"] == "after" and label in order:
            assert "0" in order[: order.index(label)]

    places = [scenes[label]["place"] for label in order]
    total = Decimal(MOVE_COST) * sum(a != b for a, b in zip(places, places[1:]))
    for actor, own in worked.items():
        paid = range(own[0], own[-1] + 1) if own else []
        marks = ["W" if day in own else "-" if day in paid else "." for day in range(1, days + 1)]
        counts = [str(n) for n in (len(own), len(paid) - len(own), len(paid))]
        pay = rates[actor] * len(paid)
        row = re.search(rf"^  {actor} (.*)", ending, re.M)[1].split()
        assert row == marks + counts + [f"{rates[actor]:,.2f}", f"{pay:,.2f}"]
        total += pay

    assert re.search(r"Total +(\S+)", ending)[1] == f"{total:,.2f}"
    return len(left_out)


assert audit(seed=1, days=10, scene_count=35) == 0
assert audit(seed=2, days=7, scene_count=50) > 0
audit(seed=3, days=999, scene_count=2000)  # the most days that a file may give
