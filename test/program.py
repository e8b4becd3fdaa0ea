"""Runs the built program, $PROGRAM, for the scripts in this folder."""

import json
import os
import subprocess
import time
from collections import namedtuple
from pathlib import Path

Result = namedtuple("Result", "exit_code lines seconds")


def run(menu, kitchen, *arguments, timeout=300):
    """Writes the two files and runs a command on them, which mustn't print an error."""
    Path("menu.json").write_text(json.dumps(menu))
    Path("kitchen.json").write_text(json.dumps(kitchen))
    command = [os.environ["PROGRAM"], *arguments, "--menu", "menu.json", "--kitchen", "kitchen.json"]
    start = time.monotonic()
    done = subprocess.run(command, capture_output=True, text=True, timeout=timeout)
    seconds = time.monotonic() - start
    assert done.stderr == "", done.stderr
    return Result(done.returncode, done.stdout.splitlines(), seconds)


def time_avoid(name, menu, kitchen):
    """Avoids all the kitchen's allergens with `--most 8`, and prints how long that took.

    Returns the first line of each dish's answer, such as "toast + no butter: yes".
    """
    # The limit leaves room for a slow machine. Trying every choice would take hours.
    result = run(menu, kitchen, "avoid", *kitchen["allergens"], "--most", "8", timeout=20)
    titles = [line for line in result.lines[:-1] if not line.startswith(" ")]
    yeses = sum(title.endswith(": yes") for title in titles)
    print(f"{result.seconds:.1f} s: {name} ({yeses} yes)", flush=True)
    assert result.exit_code == (0 if yeses else 1), (name, result.exit_code)
    return titles
