#!/usr/bin/env python3
"""Tells the built program, $PROGRAM, to end during a long search that follows a change."""
import json
import os
import random
import signal

from terminal import read, start_program


def slow_cart():
    """140 machines, and 20 models of 25 parts. Four fits in five are listed."""
    rng = random.Random(1)
    names, kinds = [f"Model {n}" for n in range(20)], [f"part {n}" for n in range(25)]
    models = [
        {"name": name, "slots": [
            {"kind": kind, "minutes": rng.randint(1, 9), "under": [kinds[at - 1]] if at else [],
             "also_fits": [other for other in names if other != name and rng.random() < 0.8]}
            for at, kind in enumerate(kinds)
        ]}
        for name in names
    ]
    machines = [
        {"tag": f"M{number}", "model": model, "parts": [
            {"kind": kind, "model": model, "condition": "bad" if rng.random() < 0.2 else "good"}
            for kind in kinds
        ]}
        for number, model in enumerate(rng.choices(names, k=140))
    ]
    return {"models": models, "machines": machines, "bins": []}


def end_during_search(ending, is_damaged):
    """Adds a bin and presses S. Returns what's written before the signal, and after it."""
    with open("cart.json", "w") as file:
        json.dump(slow_cart(), file)
    with start_program() as (program, keyboard):
        read(keyboard, 60, b"M0")
        if is_damaged:
            with open("cart.json", "w") as file:
                file.write("half an edit")
        os.write(keyboard, b"bShelf\r")
        read(keyboard, 60, b"Added")
        os.write(keyboard, b"S")
        before = read(keyboard, 2)
        assert b"turns it down" not in before, "the search is too quick for this test"
        program.send_signal(ending)
        after = read(keyboard, 60)
        program.wait(60)
        return before, after


for ending in [signal.SIGHUP, signal.SIGTERM, signal.SIGKILL]:
    end_during_search(ending, is_damaged=False)
    with open("cart.json") as file:
        assert "Shelf" in [one["name"] for one in json.load(file)["bins"]], ending

before, after = end_during_search(signal.SIGTERM, is_damaged=True)
assert b"Not saved" in before and b'"name": "Shelf"' in after
