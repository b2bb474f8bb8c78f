#!/usr/bin/env python3
# Asks the built server for a report again and again as its data grows. A request whose work ends
# close to the CPU limit of 250 ms can be stopped where a larger one isn't, and which size that is
# depends on the machine.
from driver import call, run_tests, serving
from large_data import LAST, MODELS, plan_retirements, put_models


def test_a_report_is_answered_at_every_size():
    with serving():
        size = 100
        put_models(range(size))
        plan_retirements()
        while size < len(MODELS):
            added = range(size, min(size + size // 10, len(MODELS)))
            put_models(added)
            size = added.stop

            # A model is stranded if it plays the last delivery method, which is number 99.
            expected = [MODELS[number] for number in range(size) if number % 100 >= 36]
            assert [one["model"] for one in call("SUPPORT", "GET", f"/plan/{LAST}")["stranded"]] == expected


def test_a_report_that_takes_about_250_ms_is_answered_every_time():
    with serving():
        put_models(range(2000))
        plan_retirements()
        for _ in range(50):
            assert len(call("SUPPORT", "GET", f"/plan/{LAST}")["stranded"]) == 1280


run_tests(test_a_report_is_answered_at_every_size, test_a_report_that_takes_about_250_ms_is_answered_every_time)
