#!/usr/bin/env python3
# Asks the built server for many plans, reports and trials at once. Run `stet build` first, and leave
# the machine otherwise idle. To run just some of the tests, give a word from their names.
import contextlib
import os
import pathlib
import random
import sys
import tempfile
import time
from concurrent.futures import ThreadPoolExecutor

PROJECT = pathlib.Path(__file__).resolve().parent.parent
sys.path.append(str(PROJECT / "test"))
os.environ.setdefault("PROGRAM", str(PROJECT / "tmp/main"))
os.environ.setdefault("PORT", "8099")

from driver import SETTINGS, run_tests, send, serving
from large_data import LAST, MODELS, name, plan_retirements, plays, put_models, serving_full_data

PLAN = ("GET", "/plan")
REPORT = ("GET", f"/plan/{LAST}")
TRIAL = ("POST", "/changes/try", {})
HEALTH = ("GET", "/healthz")


def ask(request):
    return send("SUPPORT", *request)


def ask_alone(request):
    reply = ask(request)
    assert reply.status == 200, reply
    return reply


@contextlib.contextmanager
def asking_at_once(requests):
    """Gives a future for each request's reply, and waits for them all as the block ends."""
    with ThreadPoolExecutor(len(requests)) as pool:
        yield [pool.submit(ask, request) for request in requests]


def expect_as_alone_or_late(reply, alone):
    is_as_alone = (reply.status, reply.text) == (alone.status, alone.text)
    is_late = reply.status == 504 and reply.seconds >= 30
    assert is_as_alone or is_late, (reply.status, reply.text[:200], reply.seconds)


def expect_crowd_answered(request, count, alone):
    with asking_at_once([request] * count) as futures:
        replies = [future.result() for future in futures]
    answered = sum(reply.status == 200 for reply in replies)
    print(f"{answered} of {count} got 200, in {max(reply.seconds for reply in replies):.1f} s")
    for reply in replies:
        expect_as_alone_or_late(reply, alone)


def expect_prompt_answers_until_done(futures):
    counts = {"week": "2026-08-17", "counts": [{"model": MODELS[2], "viewers": 5}]}
    while not all(future.done() for future in futures):
        saved, health = send("ANALYST", "POST", "/counts", counts), ask(HEALTH)
        assert (saved.status, saved.text) == (200, b'{"saved":1}') and saved.seconds < 1, saved
        assert health.status == 200 and health.seconds < 1, health
        time.sleep(0.2)


def test_24_plans_at_once_in_ten_rounds():
    with serving_full_data():
        alone = ask_alone(PLAN)
    for _ in range(10):
        with serving():
            expect_crowd_answered(PLAN, 24, alone)


def test_40_plans_at_once_and_then_one():
    with serving_full_data():
        alone = ask_alone(PLAN)
        expect_crowd_answered(PLAN, 40, alone)
        assert ask_alone(PLAN).text == alone.text


def test_24_trials_at_once_and_then_48_reports():
    with serving_full_data():
        for request, count in (TRIAL, 24), (REPORT, 48):
            expect_crowd_answered(request, count, ask_alone(request))


def test_writes_and_health_are_prompt_during_24_plans():
    with serving_full_data(), asking_at_once([PLAN] * 24) as futures:
        expect_prompt_answers_until_done(futures)


def draw_records(draw):
    """Either the models' lists differ, or they're all alike and one retirement strands every model."""
    plays_of, retired = draw.choice([(plays, range(100)), (lambda _: plays(36), range(36, 100))])
    put_models(range(draw.randint(4000, 5000)), plays_of)
    plan_retirements(retired)


def test_any_crowd_is_answered_as_if_alone():
    """Draws the records, and how many of which requests are sent. SEED repeats a run's draws."""
    seed = int(os.environ.get("SEED", random.randrange(1 << 32)))
    print(f"SEED={seed}")
    draw = random.Random(seed)

    # None of these looks at the counts that are saved meanwhile, since their week is long past.
    large_set = {"models": [{"model": MODELS[number], "plays": plays(number + 1)} for number in range(400)]}
    faulty_set = {"withdraw": [{"kind": "format", "name": "unplanned"}]}
    kinds = [
        [PLAN],
        [REPORT, ("GET", f"/plan/format/{name('f', 50)}"), ("GET", "/plan/format/unplanned")],
        [TRIAL, ("POST", "/changes/try", large_set), ("POST", "/changes/try", faulty_set)],
    ]
    for number in range(4):
        SETTINGS["DATA"] = f"drawn-{number}"
        with serving():
            draw_records(draw)
        for requests in kinds + [sum(kinds, [])]:
            with serving():
                alone = [ask(request) for request in requests]
                assert alone[0].status == 200 and all(reply.status < 500 for reply in alone)
                crowd = draw.choices(range(len(requests)), k=draw.randint(20, 48))
                with asking_at_once([requests[at] for at in crowd]) as futures:
                    expect_prompt_answers_until_done(futures)
            for at, future in zip(crowd, futures):
                expect_as_alone_or_late(future.result(), alone[at])


def test_one_that_the_server_has_no_room_for_is_refused():
    """These are the limits that README.md gives: too many at once, and too little memory."""
    with serving_full_data():
        alone = ask_alone(REPORT)
    for count, settings, refusals in [(200, {}, []), (300, {}, [503]), (100, {"STET_MEMORY": "512M"}, [503, 507])]:
        with serving(**settings):
            with asking_at_once([REPORT] * count) as futures:
                replies = [future.result() for future in futures]
            accepted = [reply for reply in replies if reply.status not in refusals]
            assert accepted and (len(accepted) < count) == bool(refusals), (count, settings, len(accepted))
            for reply in accepted:
                expect_as_alone_or_late(reply, alone)
            assert ask_alone(REPORT).text == alone.text


def test_sigterm_lets_running_ones_finish():
    with serving_full_data() as server:
        ask_alone(HEALTH)
        with asking_at_once([PLAN, REPORT, TRIAL]) as futures:
            time.sleep(0.3)
            server.terminate()
        assert [future.result().status for future in futures] == [200] * 3 and server.wait(30) == 0


TESTS = [
    test_24_plans_at_once_in_ten_rounds,
    test_40_plans_at_once_and_then_one,
    test_24_trials_at_once_and_then_48_reports,
    test_writes_and_health_are_prompt_during_24_plans,
    test_any_crowd_is_answered_as_if_alone,
    test_one_that_the_server_has_no_room_for_is_refused,
    test_sigterm_lets_running_ones_finish,
]

with tempfile.TemporaryDirectory() as folder:
    os.chdir(folder)
    run_tests(*[test for test in TESTS if all(word in test.__name__ for word in sys.argv[1:])])
