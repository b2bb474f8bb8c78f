#!/usr/bin/env python3
# Asks the built server for a report again and again as its data grows. A request whose work ends
# close to the CPU limit of 250 ms can be stopped where a larger one isn't, and which size that is
# depends on the machine.
from driver import call, run_tests, serving
from large_data import LAST, MODELS, plan_retirements, put_models


def test_a_report_is_answered_at_every_size():
    with serving():
        size = 100
        put_models(range(size))
        plan_retirements()
        while size < len(MODELS):
            added = range(size, min(size + size // 10, len(MODELS)))
            put_models(added)
            size = added.stop

            # A model is stranded if it plays the last delivery method, which is number 99.
            expected = [MODELS[number] for number in range(size) if number % 100 >= 36]
            assert [one["model"] for one in call("SUPPORT", "GET", f"/plan/{LAST}")["stranded"]] == expected


run_tests(test_a_report_is_answered_at_every_size)
