#!/usr/bin/env python3
# Starts and stops the built server in the ways that the scenes' simulated machine can't.
import contextlib
import datetime
import itertools
import os
import pathlib
import resource
import shutil
import socket
import subprocess

from driver import PORT, SETTINGS, TEAMS, call, run_tests, serving

TAKE_OVER = {"STET_TAKE_OVER": f"127.0.0.1:{PORT}"}


def launch(settings, open_files=None):
    """Starts the server without waiting for it. Its first line of output is "ready", if it gets that far."""

    def limit_files():
        if open_files:
            resource.setrlimit(resource.RLIMIT_NOFILE, (open_files, open_files))

    with open("server.log", "a") as log:
        return subprocess.Popen(
            [os.environ["PROGRAM"]], env={**SETTINGS, **settings}, stdout=subprocess.PIPE, stderr=log, preexec_fn=limit_files
        )


def serves(settings, open_files=None):
    """Returns whether this start gets as far as serving, and ends it."""
    with launch(settings, open_files) as server:
        is_ready = server.stdout.readline() == f"ready {PORT}\n".encode()
        server.kill()
    return is_ready


def run_to_exit(settings):
    """Runs a start that's expected to be refused."""
    return subprocess.run([os.environ["PROGRAM"]], env={**SETTINGS, **settings}, capture_output=True, timeout=60)


def port_taken():
    return socket.create_server(("127.0.0.1", PORT))


def plan():
    return call("SUPPORT", "GET", "/plan")


def warn_oak(days_ago):
    """Leaves mpeg2 waiting only for oak's notice, and returns the day of the warning."""
    today = datetime.date.fromisoformat(plan()["today"])
    call("ENGINEER", "PUT", "/models/oak", {"plays": [{"format": "mpeg2", "delivery": "hls"}]}, 201)
    call("ENGINEER", "PUT", "/retirements/format/mpeg2", {"wanted_on": str(today)}, 201)
    for weeks_ago in range(1, 5):
        week = today - datetime.timedelta(days=today.weekday(), weeks=weeks_ago)
        call("ANALYST", "POST", "/counts", {"week": str(week), "counts": [{"model": "oak", "viewers": 5}]})
    sent_on = today - datetime.timedelta(days=days_ago)
    call("SUPPORT", "POST", "/warnings", {"sent_on": str(sent_on), "models": ["oak"]})
    return sent_on


def test_refuses_shared_token():
    for first, second in itertools.combinations(TEAMS, 2):
        ended = run_to_exit({f"{second}_TOKENS": SETTINGS[f"{first}_TOKENS"]})
        assert ended.returncode == 2 and f"{second}_TOKENS".encode() in ended.stderr, ended


def test_refused_start_changes_no_term():
    """The scenes can't try this refusal, which comes from the runtime."""
    ended = run_to_exit({"NOTICE_DAYS": "1", "STET_CORES": "none"})
    assert ended.returncode != 0 and b"STET_CORES" in ended.stderr, ended
    with serving():
        assert plan()["terms"]["notice_days"] == 90


def test_start_that_cant_listen_shortens_no_notice():
    with serving():
        notice_ends = warn_oak(days_ago=10) + datetime.timedelta(days=90)

    for obstacle, settings, open_files in [(port_taken, TAKE_OVER, None), (contextlib.nullcontext, {"STET_CORES": "4"}, 12)]:
        with obstacle():
            assert not serves({"NOTICE_DAYS": "1", **settings}, open_files)
        with serving():
            assert plan()["terms"]["notice_days"] == 90, (settings, open_files)
            assert plan()["retirements"][0]["earliest_on"] == str(notice_ends)
            call("ENGINEER", "POST", "/retirements/format/mpeg2/complete", status=409)

    for settings in {"NOTICE_DAYS": "1"}, {}:
        with serving(**settings):
            assert plan()["terms"]["notice_days"] == 1


def test_terms_are_those_of_the_last_start_that_served():
    """Each limit on open files stops a start at a later step, as when just some of its cores are listening."""
    expected = {"notice_days": 90, "low_weeks": 4, "low_viewers": 100}
    with serving():
        assert plan()["terms"] == expected

    outcomes = set()
    ways = itertools.product(range(4, 36), ["1", "4"], [{}, TAKE_OVER], [contextlib.nullcontext, port_taken])
    for number, (open_files, cores, take_over, obstacle) in enumerate(ways):
        given = {"notice_days": 1 + number, "low_weeks": 1 + number % 104, "low_viewers": number}
        settings = {**{term.upper(): str(value) for term, value in given.items()}, **take_over, "STET_CORES": cores}
        with obstacle():
            has_served = serves(settings, open_files)
        outcomes.add(has_served)
        if has_served:
            expected = given
        with serving():
            assert plan()["terms"] == expected, (settings, open_files, obstacle.__name__)

    assert outcomes == {True, False}


def test_backup_is_restored_whole_or_refused():
    """This follows README.md, after a crash."""
    data = pathlib.Path(SETTINGS["DATA"])
    with serving(NOTICE_DAYS="180"):
        warning = {"sent_on": str(warn_oak(days_ago=1)), "models": ["oak"], "not_before": "2999-01-01"}
        call("SUPPORT", "POST", "/warnings", warning)
    with serving() as server:
        call("SUPPORT", "POST", "/warnings", {**warning, "not_before": "2999-12-31"})
        server.terminate()
        assert server.wait(30) == 0
    shutil.copytree(data, "backup")

    data.rename("data.old")
    assert not serves({"DATA_THERE": "1"})

    shutil.rmtree(data, ignore_errors=True)
    shutil.copytree("backup", data)
    with serving(DATA_THERE="1"):
        assert plan()["terms"]["notice_days"] == 180 and plan()["retirements"][0]["earliest_on"] == "2999-12-31"

    shutil.rmtree(data)
    shutil.copytree("backup", data)
    journal = max([data / "state.0", data / "state.1"], key=lambda file: file.stat().st_size)
    journal.write_bytes(journal.read_bytes().rstrip(b"\0")[:-120])
    assert not serves({"DATA_THERE": "1"})


run_tests(
    test_refuses_shared_token,
    test_refused_start_changes_no_term,
    test_start_that_cant_listen_shortens_no_notice,
    test_terms_are_those_of_the_last_start_that_served,
    test_backup_is_restored_whole_or_refused,
)
