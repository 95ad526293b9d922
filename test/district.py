#!/usr/bin/env python3
"""Has the built program, $PROGRAM, plan a whole district's cart, and follows its printed sheet.

Then it does the same with a plan that was made by hand, and trades parts in circles. Some of
each plan is then ticked off. Last, it corrects the model of a machine in those circles.
"""
import json
import os
import random
import re
import subprocess
import sys
import time

from terminal import read, start_program

MACHINES = int(sys.argv[1]) if len(sys.argv) > 1 else 1000
# Each kind has its minutes, its cover and its chance of being bad.
SLOTS = {
    "bottom cover": (3, None, 0.05),
    "battery": (1, "bottom cover", 0.2),
    "keyboard": (4, "battery", 0.35),
    "board": (8, "battery", 0.25),
    "bezel": (2, None, 0.1),
    "screen": (4, "bezel", 0.4),
}
MODELS = ["A", "B", "C"]  # They share screens, and nothing else.


def model_record(name):
    others = [other for other in MODELS if other != name]
    return {"name": name, "slots": [
        {"kind": kind, "minutes": minutes, "under": [cover] if cover else [],
         "also_fits": others if kind == "screen" else []}
        for kind, (minutes, cover, _) in SLOTS.items()
    ]}


def random_cart():
    """Returns each machine's model, and whether each of its parts is good."""
    rng = random.Random(1)
    models = {f"M{number}": rng.choice(MODELS) for number in range(MACHINES)}
    parts = {tag: {kind: rng.random() > SLOTS[kind][2] for kind in SLOTS} for tag in models}
    return models, parts


def random_trades(models, parts):
    """Deals out each model's parts again among its broken machines, and returns where each goes."""
    rng, moves = random.Random(2), {}
    for model in MODELS:
        broken = [tag for tag in models if models[tag] == model and not all(parts[tag].values())]
        for kind in SLOTS:
            for tag, target in zip(broken, rng.sample(broken, len(broken))):
                moves[tag, kind] = target
    return moves


def write_cart(models, parts, moves):
    machines = [
        {"tag": tag, "model": model, "parts": [
            {"kind": kind, "model": model, "condition": "good" if is_good else "bad",
             "move_to": {"machine": moves[tag, kind]} if (tag, kind) in moves else None}
            for kind, is_good in parts[tag].items()
        ]}
        for tag, model in models.items()
    ]
    with open("cart.json", "w") as file:
        json.dump({"models": list(map(model_record, MODELS)), "machines": machines, "bins": []}, file)


def most_possible(models, parts):
    """Each working machine holds one good part of each kind, so the scarcest kind sets the limit."""
    def good(model, kind):
        return sum(parts[tag][kind] for tag in models if models[tag] == model)

    but_for_screens = sum(min(good(m, kind) for kind in SLOTS if kind != "screen") for m in MODELS)
    return min(but_for_screens, sum(good(model, "screen") for model in MODELS))


def type_on_terminal(*turns):
    """Starts the program, types each turn's keys and waits for its text, and then quits."""
    with start_program() as (program, keyboard):
        for keys, expected in [(b"", b"M0"), *turns]:
            start = time.monotonic()
            os.write(keyboard, keys)
            read(keyboard, 120, expected)
            print(f"{keys}: {time.monotonic() - start:.2f} s")
        os.write(keyboard, b"q")
        assert program.wait(60) == 0


def print_sheet():
    return subprocess.check_output([os.environ["PROGRAM"], "--print", "cart.json"], text=True)


def follow(sheet, parts):
    """Does what each line says to `parts`, and returns the minutes that it took."""
    working = {tag for tag in parts if all(parts[tag].values())}
    opened, tray, minutes, most_open = set(), {}, 0, 0
    aside = {}  # has an entry for each machine that lies open
    summary, *sections = sheet.split("\n\n")
    for section in sections:
        heading, *steps, last = section.splitlines()
        if found := re.match(r"Open (\w+)", heading):
            tag = found[1]
            assert tag not in opened and tag not in working, heading
            opened.add(tag)
            aside[tag] = {}
            most_open = max(most_open, len(aside))
        else:
            tag = re.fullmatch(r"Go back to (\w+)", heading)[1]
            assert tag in aside, heading
        for line in steps:
            minutes += do_step(line, tag, parts[tag], aside[tag], tray)
        if last != f"  Leave {tag} open. It's waiting for parts.":
            assert not aside.pop(tag) and last.startswith(f"  Close {tag}."), last
    assert not tray and not aside
    room = re.findall(r"Make room for (\d+) open machines", summary)
    assert room == ([str(most_open)] if most_open > 1 else []), (room, most_open)
    return minutes


def do_step(line, tag, held, aside, tray):
    """Does one step on the machine `tag`, and returns its minutes."""
    if found := re.search(r"Take out the (?:bad )?(.+?) and (.+) \(", line):
        kind, where = found.groups()
        assert SLOTS[kind][1] not in held, line
        part = held.pop(kind)
        if where == "set it aside":
            aside[kind] = part
        elif "tray" in where:
            assert ("the bad " in line) != part, line
            tray[tag, kind, where.split()[-1]] = part
        else:
            assert not part and "Scrap" in where, line
    else:
        found = re.search(r"Put the (.+) back|Fit the (?:bad )?(.+) from (\w+),", line)
        kind = found[1] or found[2]
        assert kind not in held and SLOTS[kind][1] not in held, line
        held[kind] = aside.pop(kind) if found[1] else tray.pop((found[3], kind, tag))
        assert found[1] or ("the bad " in line) != held[kind], line
    return SLOTS[kind][0]


def machines_to_open(sheet):
    return re.findall(r"^Open (\w+) .*, (\d+) min in all$", sheet, re.M)


def check_suggested_plan():
    models, parts = random_cart()
    write_cart(models, parts, {})
    possible = most_possible(models, parts)
    type_on_terminal((b"S", b"turns it down"), (b"\r", b"Added"))
    sheet = print_sheet()
    minutes = follow(sheet, parts)
    whole = sum(len(held) == len(SLOTS) and all(held.values()) for held in parts.values())
    print(f"{whole} of {MACHINES} work after {minutes} min")
    assert whole == possible, possible
    assert f" {minutes} min of screwdriver time" in sheet and f" {whole} afterward" in sheet
    assert "Make room" not in sheet and "Leave" not in sheet

    for done in range(1, 6):
        type_on_terminal((b"3t", b"chooses"), (b"\r", b"Ticked"))
        assert machines_to_open(print_sheet()) == machines_to_open(sheet)[done:]


def check_traded_plan():
    models, parts = random_cart()
    moves = random_trades(models, parts)
    write_cart(models, parts, moves)
    planned = {tag: dict(held) for tag, held in parts.items()}
    for (tag, kind), target in moves.items():
        planned[target][kind] = parts[tag][kind]
    sheet = print_sheet()
    minutes = follow(sheet, parts)
    print(f"{sheet.count('Go back to')} returns to a machine in {minutes} min of trades")
    assert parts == planned and f" {minutes} min of screwdriver time" in sheet

    done = {re.search(r"Close (\w+)", sheet)[1]}
    while donors := {tag for (tag, _), target in moves.items() if target in done} - done:
        done |= donors
    type_on_terminal((b"3t", b"chooses"), (b"\r", b"waits"), (b"\r", b"Ticked"))
    print(f"{len(done)} machines ticked off together")
    left = [(tag, minutes) for tag, minutes in machines_to_open(sheet) if tag not in done]
    assert sorted(machines_to_open(print_sheet())) == sorted(left)


def check_corrected_model():
    models, parts = random_cart()
    moves = random_trades(models, parts)
    tag = next(tag for tag, _ in moves)
    other = next(name for name in MODELS if name != models[tag])
    write_cart(models, parts, moves)
    type_on_terminal((f"/{tag}\rM".encode(), b"really"), (f"{other}\r".encode(), b"Dropped"))

    with open("cart.json") as file:
        machines = json.load(file)["machines"]
    models[tag] = other
    assert [(one["tag"], one["model"]) for one in machines] == list(models.items())
    saved = {(one["tag"], part["kind"]): part for one in machines for part in one["parts"]}
    assert {spot: (part["model"], part["condition"] == "good") for spot, part in saved.items()} == {
        (tag, kind): (models[tag], parts[tag][kind]) for tag in models for kind in SLOTS
    }
    assert {spot: part["move_to"]["machine"] for spot, part in saved.items()
            if part.get("why") == "chosen"} == {
        (source, kind): target for (source, kind), target in moves.items()
        if source != target and (kind == "screen" or tag not in (source, target))
    }


check_suggested_plan()
check_traded_plan()
check_corrected_model()
