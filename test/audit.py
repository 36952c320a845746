#!/usr/bin/env python3
"""Gives made-up films to the built program, and audits what it prints against NOTES.md's rules."""
import os
import random
import re
import subprocess
from decimal import Decimal
from types import SimpleNamespace as Record

DAY = 24 * 60
PLACES = ["Pier", "Flat", "Cafe", "Woods", "Church"]
TIME = r"\d\d:\d\d(?:\+\d)?"

# A window is its first minute and its end, which is past DAY if it runs past midnight.
ALL_DAY = (0, DAY)


def make_rates(rng):
    return {f"Actor{n}": Decimal(rng.choice(["0", "62.50", "150", "1200"])) for n in range(8)}


def make_scene(rng, rates):
    return Record(
        place=rng.choice(PLACES[:4] if rng.random() < 0.9 else PLACES),
        cast=rng.sample(sorted(rates), rng.randint(0, 3)),
        length=rng.randint(20, 200),
        light=rng.choice(["day", "day", "night", "any"]),
        changes={"makes": [], "before": [], "after": []},
    )


def usual_film(seed, days, scene_count):
    """A film with ordinary hours, in which scene 0 is a fire."""
    rng = random.Random(seed)
    rates, scenes = make_rates(rng), {}
    for n in range(scene_count):
        scene = scenes[str(n)] = make_scene(rng, rates)
        if line := "makes" if n == 0 else rng.choice(["before", "after"] + [None] * 8):
            scene.changes[line].append("fire")

    places = {name: Record(days=None, hours=ALL_DAY) for name in PLACES}
    places["Church"].days = [2, 7]
    return Record(
        days=days, off=[4], hours=(6 * 60, 26 * 60), daylight=(7 * 60, 18 * 60),
        longest_day=11 * 60, rest=12 * 60, move_time=45, move_cost=Decimal(70),
        rates=rates, places=places, scenes=scenes, crew_rest=None, done=0, record={}, make_up={},
    )


def varied_film(seed):
    """A small film with any hours, places that have their own, and several changes."""
    rng = random.Random(seed)
    days, rates = rng.randint(2, 7), make_rates(rng)

    def window(shortest):
        first = rng.randrange(DAY)
        return first, first + rng.randrange(shortest, DAY)

    def some_days(chance):
        return [day for day in range(1, days + 1) if rng.random() < chance]

    scenes = {str(n): make_scene(rng, rates) for n in range(rng.randint(6, 14))}

    # The changes follow one shuffled story, so they never go in a circle.
    story = rng.sample(list(scenes.values()), len(scenes))
    for name in ["fire", "haircut", "wrecked kitchen", "flood"]:
        made_at = rng.randrange(len(story))
        story[made_at].changes["makes"].append(name)
        for at, scene in enumerate(story):
            if at != made_at and rng.random() < 0.3:
                scene.changes["before" if at < made_at else "after"].append(name)

    places = {
        name: Record(days=some_days(0.85), hours=window(10 * 60) if rng.random() < 0.6 else ALL_DAY)
        for name in PLACES
    }
    return Record(
        days=days, off=some_days(0.15), hours=rng.choice([ALL_DAY, window(12 * 60)]),
        daylight=rng.choice([(rng.randint(240, 540), rng.randint(900, 1320)), window(6 * 60)]),
        longest_day=rng.randint(5 * 60, DAY), rest=rng.randint(8 * 60, DAY),
        move_time=rng.randint(0, 120), move_cost=Decimal(rng.choice(["0", "12.34", "500"])),
        rates=rates, places=places, scenes=scenes, done=0, record={}, make_up={},
        # The crew's rest hides the actors' unless it's shorter, so often there's none.
        crew_rest=rng.choice([0, None, rng.randint(0, DAY)]),
    )


def makers(film):
    return {name: label for label, scene in film.scenes.items() for name in scene.changes["makes"]}


def begun(film, seed, done):
    """Gives a film a record that could be true, but keeps none of a plan's rules."""
    rng, made_by, wrap = random.Random(seed), makers(film), 0
    film.done = done
    for day in range(1, done + 1):
        wrap = max(wrap - DAY, 0)
        for label in rng.sample(sorted(film.scenes), rng.randint(0, 4)):
            changes = film.scenes[label].changes
            start = wrap + rng.choice([0, rng.randrange(20 * 60)])
            end = start + rng.randint(1, 6 * 60)
            is_in_order = all(made_by[name] in film.record for name in changes["after"])
            is_too_late = any(made_by[name] in film.record for name in changes["before"])
            if is_in_order and not is_too_late and label not in film.record and end < 2 * DAY:
                film.record[label], wrap = (day, start, end), end
    return film


def with_make_up(film, seed):
    """Gives half of a film's actors a make-up line."""
    rng = random.Random(seed)
    for actor in rng.sample(sorted(film.rates), 4):
        film.make_up[actor] = rng.choice([0, 45, rng.randint(1, 3 * 60), rng.randint(1, DAY), DAY])
    return film


def file_text(film):
    def listed(items):
        return ", ".join(map(str, items))

    def hours(window):
        return "-".join(f"{at // 60:02}:{at % 60:02}" for at in (window[0], (window[1] - 1) % DAY + 1))

    def time(at):
        return f"{at // 60 % 24:02}:{at % 60:02}" + "+1" * (at // DAY)

    text = f"film Audit\ndays: {film.days}\noff: {listed(film.off)}\nhours: {hours(film.hours)}\n"
    text += f"daylight: {hours(film.daylight)}\nlongest day: {film.longest_day}m\nrest: {film.rest}m\n"
    text += f"move time: {film.move_time}m\nmove cost: {film.move_cost}\n"
    text += "" if film.crew_rest is None else f"crew rest: {film.crew_rest}m\n"
    text += f"done: {film.done}\n" if film.done else ""
    for name, rate in film.rates.items():
        text += f"actor {name}\nrate: {rate}\n"
        text += f"make-up: {film.make_up[name]}m\n" if name in film.make_up else ""
    for name, place in film.places.items():
        text += f"place {name}\nhours: {hours(place.hours)}\n"
        text += "" if place.days is None else f"days: {listed(place.days)}\n"
    for label, scene in film.scenes.items():
        text += f"scene {label}\nplace: {scene.place}\ncast: {listed(scene.cast)}\n"
        text += f"length: {scene.length}m\nlight: {scene.light}\n"
        text += "".join(f"{line}: {listed(names)}\n" for line, names in scene.changes.items() if names)
        if label in film.record:
            day, start, end = film.record[label]
            text += f"shot: {day}, {time(start)}-{time(end)}\n"
    return text


def minutes(time):
    return int(time[:2]) * 60 + int(time[3:5]) + DAY * int(time[5:] or 0)


def is_open(window, minute):
    return any(window[0] <= minute % DAY + shift < window[1] for shift in (0, DAY))


def is_lent(film, place, day, start, end):
    """Whether one of the place's loans holds the whole scene. Times count from `day`'s midnight."""
    opens, closes = place.hours
    if place.days is None:
        return True
    if place.hours == ALL_DAY or (opens < film.daylight[0] and start >= DAY + opens):
        return day in place.days
    midnights = [(lent - day) * DAY for lent in place.days]
    return any(midnight + opens <= start and end <= midnight + closes for midnight in midnights)


def audit_calls(film, on_set, sheet):
    """`on_set` has the start of each actor's first scene that day, and the end of their last."""
    has_make_up = any(film.make_up.get(actor, 0) > 0 for actor in on_set)
    assert ("On set" in sheet) == has_make_up
    rows = re.findall(r"^  (Actor\d) (.*)", sheet, re.M)
    assert [actor for actor, _ in rows] == sorted(on_set)
    for actor, row in rows:
        start, wrap = on_set[actor]
        call = start - film.make_up.get(actor, 0)
        times = [minutes(cell) for cell in row.split() if ":" in cell]
        assert times == ([call, start, wrap] if has_make_up else [call, wrap])


def audit_day(film, day, sheet):
    """Returns the day's scenes in order, each with its start and end."""
    rows = re.findall(rf"^  ({TIME})-({TIME}) +(\d+) ", sheet, re.M)
    on_set, previous = {}, None
    for start, end, label in rows:
        start, end, scene = minutes(start), minutes(end), film.scenes[label]
        place = film.places[scene.place]
        assert day not in film.off and is_lent(film, place, day, start, end)
        assert end - start == scene.length and film.hours[0] <= start and end <= film.hours[1]
        assert end - minutes(rows[0][0]) <= film.longest_day
        for minute in range(start, end):
            assert is_open(place.hours, minute)
            assert scene.light in ("any", "day" if is_open(film.daylight, minute) else "night")
        if previous:
            assert start >= previous[0] + (film.move_time if previous[1] != scene.place else 0)
        previous = (end, scene.place)
        for actor in scene.cast:
            on_set[actor] = (on_set.get(actor, (start,))[0], end)

    audit_calls(film, on_set, sheet)
    crew = [tuple(map(minutes, times)) for times in re.findall(rf"Call ({TIME}), wrap ({TIME})", sheet)]
    assert crew == ([(minutes(rows[0][0]), minutes(rows[-1][1]))] if rows else [])
    return [(label, minutes(start), minutes(end)) for start, end, label in rows]


def audit_day_over(film, day, sheet):
    """Returns the same for a day that's over, from the record."""
    shots = [(label, start, end) for label, (on, start, end) in film.record.items() if on == day]
    labels = ", ".join(label for label, _, _ in shots)
    summary = f"shot {labels}" if shots else "day off" if day in film.off else "nothing shot"
    assert sheet.strip() == f"{day}: {summary}"
    return shots


def rushed(film, days):
    """Yields each rest or move that's cut short. `days` has each day's shots, from day 1."""
    crew_rest, crew_rested_at = film.rest if film.crew_rest is None else film.crew_rest, 0
    last_place, wrap, rested_at = None, 0, {}
    for day, shots in enumerate(days, 1):
        wraps = {}
        for label, start, end in shots:
            scene, start = film.scenes[label], day * DAY + start
            if day > film.done:
                if start < crew_rested_at:
                    yield label, "crew"
                for actor in scene.cast:
                    if start - film.make_up.get(actor, 0) < rested_at.get(actor, 0):
                        yield label, actor
                if start < wrap + (film.move_time if last_place not in (None, scene.place) else 0):
                    yield label, "move"
            last_place, wrap = scene.place, day * DAY + end
            wraps.update({actor: wrap for actor in scene.cast})
        if shots:
            crew_rested_at = wrap + crew_rest
        rested_at.update({actor: own_wrap + film.rest for actor, own_wrap in wraps.items()})


def audit_empty_days(film, days):
    """Without any one of the coming days that are empty, the days after it have to break a rule."""
    for empty in range(film.done + 1, film.days + 1):
        earlier, later = days[: empty - 1], days[empty:]
        if days[empty - 1] or not any(later):
            continue
        are_open = all(
            day not in film.off and is_lent(film, film.places[film.scenes[label].place], day, start, end)
            for day, shots in enumerate(later, empty)
            for label, start, end in shots
        )
        assert not are_open or any(rushed(film, earlier + later)), f"day {empty} is empty for nothing"


def audit_changes(film, order, ending):
    made_by = makers(film)
    too_late = dict(re.findall(r"^  (\d+) +too late, since (.*)", ending, re.M))
    for label, scene in film.scenes.items():
        spoiled = [name for name in made_by if name in scene.changes["before"] and made_by[name] in film.record]
        if spoiled and label not in film.record:
            assert label not in order
            assert too_late[label] == f'"{spoiled[0]}" was shot in {made_by[spoiled[0]]}'
        else:
            assert label not in too_late
        for name in scene.changes["before"]:
            if made_by[name] in order and made_by[name] not in film.record:
                assert label in order[: order.index(made_by[name])]
        for name in scene.changes["after"]:
            assert label not in order or made_by[name] in order[: order.index(label)]


def audit_cost(film, order, worked, ending):
    places = [film.scenes[label].place for label in order]
    total = film.move_cost * sum(a != b for a, b in zip(places, places[1:]))
    for actor, own in worked.items():
        paid = range(own[0], own[-1] + 1) if own else []
        marks = ["W" if day in own else "-" if day in paid else "." for day in range(1, film.days + 1)]
        counts = [str(n) for n in (len(own), len(paid) - len(own), len(paid))]
        pay = film.rates[actor] * len(paid)
        row = re.search(rf"^  {actor} (.*)", ending, re.M)[1].split()
        assert row == marks + counts + [f"{film.rates[actor]:,.2f}", f"{pay:,.2f}"]
        total += pay

    assert re.search(r"Total +(\S+)", ending)[1] == f"{total:,.2f}"


def audit(film):
    """Returns how many scenes were left out."""
    run = subprocess.run(
        [os.environ["PROGRAM"], "-"], input=file_text(film), capture_output=True, text=True
    )
    assert run.stderr == "", run.stderr
    sheets, ending = run.stdout.split("WHO WORKS, WHO WAITS")
    days, order, worked = [], [], {actor: [] for actor in film.rates}
    for day, sheet in enumerate(sheets.split("\nDAY ")[1:], 1):
        shots = audit_day(film, day, sheet) if day > film.done else audit_day_over(film, day, sheet)
        days.append(shots)
        order += [label for label, _, _ in shots]
        for actor in {actor for label, _, _ in shots for actor in film.scenes[label].cast}:
            worked[actor].append(day)

    left_out = re.findall(r"^  (\d+) ", ending.partition("NOT FITTING")[2], re.M)
    assert sorted(order + left_out) == sorted(film.scenes)
    assert run.returncode == (1 if left_out else 0)
    assert not list(rushed(film, days)), list(rushed(film, days))
    audit_empty_days(film, days)
    audit_changes(film, order, ending)
    audit_cost(film, order, worked, ending)
    return len(left_out)


def audit_varied(kind, seeds, limit, prepare):
    """Shooting nothing would keep every rule, so the share of unshot scenes left out has a limit."""
    unshot = left_out = 0
    for seed in seeds:
        print(f"film {seed}, {kind}", flush=True)
        film = prepare(varied_film(seed), seed)
        unshot += len(film.scenes) - len(film.record)
        left_out += audit(film)
    assert 0 < left_out < unshot * limit, f"{left_out} of {unshot} unshot scenes were left out"


assert audit(usual_film(seed=1, days=10, scene_count=35)) == 0
assert audit(usual_film(seed=2, days=7, scene_count=50)) > 0
audit(usual_film(seed=3, days=999, scene_count=2000))  # the most days that a file may give
audit(begun(usual_film(seed=3, days=999, scene_count=2000), seed=3, done=500))
audit(with_make_up(usual_film(seed=3, days=999, scene_count=2000), seed=3))

audit_varied("before the shoot", range(60), 1 / 2, lambda film, seed: film)
audit_varied("begun", range(60, 120), 2 / 3, lambda film, seed: begun(film, seed, 1 + seed % (film.days // 2)))
# Every other one of these shoots has begun.
audit_varied("with make-up", range(120, 180), 2 / 3, lambda film, seed: with_make_up(begun(film, seed, seed % 2), seed))
