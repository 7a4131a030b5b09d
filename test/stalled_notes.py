#!/usr/bin/env python3
# Types at the built program, $PROGRAM, in real time, while its standard error is really stalled.
import os
import pty
import re
import select
import signal
import subprocess
import time
from concurrent.futures import ThreadPoolExecutor
from contextlib import contextmanager

CTRL_D, CTRL_Q, CTRL_S = b"\x04", b"\x11", b"\x13"

NOTES = [
    "  > 2. Try for Ba",
    "  > Erased 2. Try for Ba",
    "  > 3. Try by Jone (Ba)",
    "  > 4. Try by Meli (Nadi)",
]
UPDATES = [
    "1st half kicks off. Ba 0, Nadi 0.",
    "Try by Jone (Ba). Ba take the lead. Ba 5, Nadi 0.",
    "Try by Meli (Nadi). The scores are level. Ba 5, Nadi 5.",
]


@contextmanager
def running(**streams):
    with subprocess.Popen([os.environ["PROGRAM"], "match", "--hold", "2s"], **streams) as process:
        try:
            yield process
        finally:
            process.kill()


def read_until(stream, text):
    taken = b""
    while text.encode() not in taken:
        assert select.select([stream], [], [], 30)[0], f"never got {text!r}, only {taken!r}"
        taken += os.read(stream, 65536).replace(b"\0", b"")
    return taken.decode()


def fill(pipe):
    while select.select([], [pipe], [], 0)[1]:
        os.write(pipe, b"\0" * select.PIPE_BUF)


# Types a match, and stalls the notes from just after the kick-off until 0:07. Returns the earliest
# and the latest match clock at which each standing entry can have been typed.
def play(keys, notes, stall, blank_lines=0):
    before_kick_off = time.monotonic()
    os.write(keys, b"K\n")
    read_until(notes, "1st half kicks off")
    after_kick_off = time.monotonic()
    stall()

    def type_after(seconds, line):
        time.sleep(seconds)
        earliest = time.monotonic() - after_kick_off
        os.write(keys, line)
        return earliest, time.monotonic() - before_kick_off

    type_after(0, b"AT\n" + b"\n" * blank_lines)
    type_after(0.5, b"U\n")
    first = type_after(0.5, b"A1T\n")
    second = type_after(2, b"B1T\n")
    time.sleep(4)
    return [(0, 0), first, second]


def check(printed, typed_at):
    assert re.findall(r"  > [^\r\n]*", printed) == NOTES, printed
    updates = re.findall(r"\[1st half, 0:(\d\d)\] ([^\r\n]*)", printed)
    assert [words for _, words in updates] == UPDATES, printed

    # A clock drops any part of a second, and a busy machine may take a second to deliver a line.
    for (clock, _), (earliest, latest) in zip(updates, typed_at):
        assert int(earliest) <= int(clock) <= latest + 1, (printed, typed_at)


def frozen_terminal(shows_updates):
    keyboard, terminal = pty.openpty()
    stdout = terminal if shows_updates else subprocess.PIPE
    with running(stdin=terminal, stdout=stdout, stderr=terminal) as process:
        typed_at = play(keyboard, keyboard, lambda: os.write(keyboard, CTRL_S))
        os.write(keyboard, CTRL_Q)
        screen = read_until(keyboard, UPDATES[-1] if shows_updates else NOTES[-1])
        os.write(keyboard, CTRL_D)
        piped = process.communicate(timeout=30)[0] or b""
        assert process.returncode == 0
        check(screen + "\n" + piped.decode(), typed_at)


def full_pipe(is_terminated=False, blank_lines=0):
    notes, pipe = os.pipe()
    with running(stdin=subprocess.PIPE, stdout=subprocess.PIPE, stderr=pipe) as process:
        typed_at = play(process.stdin.fileno(), notes, lambda: fill(pipe), blank_lines)
        if is_terminated:
            process.terminate()
            time.sleep(6)  # longer than an update may take after a signal
        screen = read_until(notes, NOTES[-1] + "\n")
        piped = process.communicate(timeout=30)[0]
        assert process.returncode == (-signal.SIGTERM if is_terminated else 0)
        assert screen.splitlines() == NOTES, screen
        check(screen + piped.decode(), typed_at)


with open("match", "w") as file:
    file.write("try T 5 Try\nteam A Ba\n1 Jone\nteam B Nadi\n1 Meli\n")

with ThreadPoolExecutor() as pool:
    runs = [
        pool.submit(frozen_terminal, shows_updates=False),
        pool.submit(frozen_terminal, shows_updates=True),
        pool.submit(full_pipe),
        pool.submit(full_pipe, blank_lines=20_000),
        pool.submit(full_pipe, is_terminated=True),
    ]
    for run in runs:
        run.result()
