#!/usr/bin/env python3
"""Tells the built program, $PROGRAM, to end during a long search that follows a change."""
import fcntl
import json
import os
import pty
import random
import select
import signal
import struct
import subprocess
import termios
import time


def slow_cart():
    """140 machines, and 20 models of 25 parts. Four fits in five are listed."""
    rng = random.Random(1)
    names, kinds = [f"Model {n}" for n in range(20)], [f"part {n}" for n in range(25)]
    models = [
        {"name": name, "slots": [
            {"kind": kind, "minutes": rng.randint(1, 9), "under": [kinds[at - 1]] if at else [],
             "also_fits": [other for other in names if other != name and rng.random() < 0.8]}
            for at, kind in enumerate(kinds)
        ]}
        for name in names
    ]
    machines = [
        {"tag": f"M{number}", "model": model, "parts": [
            {"kind": kind, "model": model, "condition": "bad" if rng.random() < 0.2 else "good"}
            for kind in kinds
        ]}
        for number, model in enumerate(rng.choices(names, k=140))
    ]
    return {"models": models, "machines": machines, "bins": []}


def read(keyboard, seconds, until=None):
    """Returns what the program writes in this time, or until it writes that text or ends."""
    deadline, output = time.monotonic() + seconds, b""
    while not (until and until in output):
        if not select.select([keyboard], [], [], max(deadline - time.monotonic(), 0))[0]:
            break
        try:
            output += os.read(keyboard, 65536)
        except OSError:
            break
    assert not until or until in output, f"no {until} in {output}"
    return output


def end_during_search(ending, is_damaged):
    """Adds a bin and presses S. Returns what's written before the signal, and after it."""
    with open("cart.json", "w") as file:
        json.dump(slow_cart(), file)
    keyboard, terminal = pty.openpty()
    fcntl.ioctl(terminal, termios.TIOCSWINSZ, struct.pack("4H", 24, 80, 0, 0))
    program = subprocess.Popen([os.environ["PROGRAM"], "cart.json"], stdin=terminal, stdout=terminal)
    os.close(terminal)
    try:
        read(keyboard, 60, b"M0")
        if is_damaged:
            with open("cart.json", "w") as file:
                file.write("half an edit")
        os.write(keyboard, b"bShelf\r")
        read(keyboard, 60, b"Added")
        os.write(keyboard, b"S")
        before = read(keyboard, 2)
        assert b"turns it down" not in before, "the search is too quick for this test"
        program.send_signal(ending)
        after = read(keyboard, 60)
        program.wait(60)
        return before, after
    finally:
        program.kill()
        os.close(keyboard)


for ending in [signal.SIGHUP, signal.SIGTERM, signal.SIGKILL]:
    end_during_search(ending, is_damaged=False)
    with open("cart.json") as file:
        assert "Shelf" in [one["name"] for one in json.load(file)["bins"]], ending

before, after = end_during_search(signal.SIGTERM, is_damaged=True)
assert b"Not saved" in before and b'"name": "Shelf"' in after
