"""Runs the program a step at a time, so that a script can act as a station at an exact moment.

A step is listing a folder, opening an export's file, or putting a draft in its place. Python names
each one on standard error, and waits until the script has added a byte to the run's gate file.
A script calls `start_stepping` once, before its first Run.
"""
import atexit
import itertools
import os
import signal
import subprocess
import tempfile

from altered import switch_to_copy
from lab import command_for

TOP = os.getcwd()

# This is added to the Python module.
PAUSE_AT_EACH_STEP = f"""
import sys
import time

gate, steps = f"{TOP}/gates/{{os.urandom(8).hex()}}", 0

def pause(event, arguments):
    global steps
    if event in ["os.listdir", "open", "os.rename"]:
        path = str(arguments[event == "os.rename"])
        if ".foreign/" not in path and (event != "open" or path.endswith(".csv")):
            steps += 1
            os.write(2, f"step\\t{{gate}}\\t{{event}} {{path}}\\n".encode())
            while not os.path.exists(gate) or os.path.getsize(gate) < steps:
                time.sleep(0.0005)

sys.addaudithook(pause)
"""


def start_stepping():
    """Switches to a copy of the program that pauses before each step."""
    os.mkdir(f"{TOP}/gates")
    switch_to_copy().alter_module(PAUSE_AT_EACH_STEP)
    # A run that never gets to its next step fails the script, and doesn't hang it.
    signal.signal(signal.SIGALRM, signal.default_int_handler)


class Run:
    """A run that's held before each step. `next` names the step, and is None if it isn't at one."""

    def __init__(self, *arguments, **options):
        self.process = subprocess.Popen(
            command_for(*arguments, **options), stdout=subprocess.PIPE, stderr=subprocess.PIPE, encoding="utf-8"
        )
        atexit.register(self.process.kill)
        self.errors, self.next, self.has_ended = "", None, False
        self.step()

    def step(self):
        """Lets it go on until its next step, its next message or its end."""
        if self.next:
            with open(self.gate, "a") as gate:
                gate.write(".")
        signal.alarm(120)
        line = self.process.stderr.readline()
        self.next, self.has_ended = None, not line
        if line.startswith("src/bench: step\t"):
            _, self.gate, self.next = line.rstrip().split("\t")
        else:
            self.errors += line

    def go_to(self, ending):
        """Holds it before the next step whose name ends like this."""
        while not (self.next and self.next.endswith(ending)):
            assert not self.has_ended, f"it never got to {ending}: {self.errors}"
            self.step()
        return self

    def finish(self):
        """Returns the exit code, the output and the errors."""
        while not self.has_ended:
            self.step()
        output, _ = self.process.communicate()
        return self.process.returncode, output, self.errors


def enter_new_lab():
    os.chdir(tempfile.mkdtemp(dir=TOP))


def at_each_step(start, skipping=()):
    """Yields a run that's held at each of its steps in turn. `start` fills a new lab and starts one.

    It leaves out the steps whose names end with one of `skipping`.
    """
    for count in itertools.count():
        enter_new_lab()
        run = start()
        for _ in range(count):
            run.step()
            while run.next and run.next.endswith(skipping):
                run.step()
        if not run.next:
            assert count > 0, "the run has no steps, as when start_stepping wasn't called"
            run.finish()
            return
        yield run
