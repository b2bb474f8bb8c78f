#!/usr/bin/env python3
# Runs README.md's example on the built server, and expects the replies that it shows.
import datetime
import pathlib
import re
import subprocess

from driver import run_tests, serving

README = (pathlib.Path(__file__).resolve().parent.parent / "README.md").read_text()
SHOWN_ON = datetime.date(2027, 1, 7)


def blocks(language):
    return re.findall(rf"^```{language}\n(.*?)^```", README, re.MULTILINE | re.DOTALL)


def replies_as_of(today):
    """Returns the replies that are shown, each on one line, with their dates moved along to `today`."""
    replies = re.sub(r"\n +", "", "".join(blocks("json")))
    return re.sub(r"\d{4}-\d\d-\d\d", lambda day: str(today + (datetime.date.fromisoformat(day[0]) - SHOWN_ON)), replies)


def test_example_runs_as_shown():
    start, *commands = blocks("sh")
    tokens = dict(re.findall(r"^export (\w+)=(.*)", start, re.MULTILINE))
    today = datetime.datetime.now(datetime.timezone.utc).date()
    with serving(**tokens):
        printed = subprocess.run(["sh", "-ec", "".join(commands)], stdout=subprocess.PIPE, text=True, timeout=60, check=True)
    assert printed.stdout == replies_as_of(today), printed.stdout


run_tests(test_example_runs_as_shown)
