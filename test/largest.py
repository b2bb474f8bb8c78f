#!/usr/bin/env python3
# Runs the built server at its limits, over a real socket: 5,000 models of 64 combinations each, and
# 200 retirements, with the longest names.
import datetime
import os

from driver import call, run_tests, serving
from large_data import LAST, MODELS, name, plan_retirements, plays, put_models, serving_full_data

LOW_WEEKS = int(os.environ.get("LOW_WEEKS", 4))


def days_ago(days):
    return datetime.datetime.now(datetime.timezone.utc).date() - datetime.timedelta(days=days)


def make_ready():
    """Gives every model a full run and full notice."""
    today = days_ago(0)
    monday = today - datetime.timedelta(days=today.weekday())
    counts = [{"model": model, "viewers": 1} for model in MODELS]
    for weeks_ago in range(1, LOW_WEEKS + 1):
        week = monday - datetime.timedelta(weeks=weeks_ago)
        call("ANALYST", "POST", "/counts", {"week": str(week), "counts": counts})
    call("SUPPORT", "POST", "/warnings", {"sent_on": str(today), "models": MODELS, "not_before": str(today)})
    call("SUPPORT", "POST", "/warnings", {"sent_on": "2019-01-01", "models": MODELS, "confirmed": True})


def try_and_save(changes, status=200, size=0):
    tried = call("SUPPORT", "POST", "/changes/try", changes, status, size)
    assert call("ENGINEER", "POST", "/changes", changes, status, size) == tried
    return tried


def test_largest_reports():
    with serving_full_data():
        plan = call("SUPPORT", "GET", "/plan")
        assert try_and_save({}) == {"plan": plan, "affected": []}
        assert len(plan["retirements"]) == 200 and len(plan["warnings_due"]) == 5000
        assert sum(retirement["is_cleared"] for retirement in plan["retirements"]) == 63
        assert len(call("SUPPORT", "GET", f"/plan/{LAST}")["stranded"]) == 3200
        assert len(call("SUPPORT", "GET", "/models?limit=200")["models"]) > 0


def test_largest_reply():
    """One retirement strands every model, together with both retirements of each other combination."""
    with serving():
        put_models(range(len(MODELS)), lambda _: plays(36))
        plan_retirements(range(36, 100))
        stranded = call("SUPPORT", "GET", f"/plan/{LAST}")["stranded"]
        assert [len(model["together_with"]) for model in stranded] == [126] * 5000


def test_largest_batches_clear_the_plan_and_outlast_a_kill():
    with serving_full_data():
        call("ENGINEER", "POST", f"/retirements/{LAST}/complete", status=409)
        make_ready()
    with serving():
        plan = call("SUPPORT", "GET", "/plan")
        assert plan["warnings_due"] == [] and all(retirement["is_cleared"] for retirement in plan["retirements"])
        call("ENGINEER", "POST", f"/retirements/{LAST}/complete")


def test_largest_move():
    """One request moves every model's warning, in a body of 1 MiB."""
    wrong, right = str(days_ago(23)), str(days_ago(2))

    def expect_moved():
        for model in MODELS[0], MODELS[-1]:
            days = [warning["sent_on"] for warning in call("SUPPORT", "GET", f"/models/{model}/warnings")["warnings"]]
            assert right in days and wrong not in days

    with serving_full_data():
        make_ready()
        call("SUPPORT", "POST", "/warnings", {"sent_on": wrong, "models": MODELS})
        move = {"from": wrong, "to": right, "models": MODELS}
        refused = call("SUPPORT", "POST", "/warnings/move", {**move, "models": MODELS + ["one-more"]}, 400)
        assert refused["field"] == "models[5000]"
        assert call("SUPPORT", "POST", "/warnings/move", move, size=1 << 20) == {"moved": 5000}
        expect_moved()
    with serving():
        expect_moved()


def test_largest_withdrawal():
    """Sparing one combination lapses the warnings of every model that plays it."""
    with serving_full_data():
        make_ready()
        call("ENGINEER", "POST", f"/retirements/{LAST}/complete")
        call("ENGINEER", "DELETE", f"/retirements/format/{name('f', 0)}", status=204)
        sparing = f"/retirements/delivery/{name('d', 0)}"
        assert "3200 models would lose" in call("ENGINEER", "DELETE", sparing, status=409)["message"]
        call("ENGINEER", "DELETE", f"{sparing}?confirmed=true", status=204)
        assert call("SUPPORT", "GET", f"/models/{MODELS[0]}/warnings")["warnings"][0]["has_lapsed"]


def test_largest_set():
    """It replaces as many lists as will fit in 4 MiB, and spares the models that play one combination."""
    changes = {
        "models": [{"model": MODELS[number], "plays": plays(number + 1)} for number in range(400)],
        "withdraw": [{"kind": kind, "name": name(kind[0], 50)} for kind in ["format", "delivery"]],
    }
    with serving_full_data() as server:
        make_ready()
        call("ENGINEER", "POST", f"/retirements/{LAST}/complete")
        assert "3200 models would lose" in call("ENGINEER", "POST", "/changes", changes, 409)["message"]
        affected = try_and_save({**changes, "confirmed": True}, size=4 << 20)["affected"]
        assert len(affected) == 3200 and all(model["warnings_lapse"] for model in affected)

        server.terminate()
        assert server.wait(30) == 0


def test_one_more_model_is_refused_alone_and_in_a_set():
    with serving_full_data():
        refused = call("ENGINEER", "PUT", "/models/one-more", {"plays": plays(0)}, 409)
        assert try_and_save({"models": [{"model": "one-more", "plays": plays(0)}]}, 409) == refused


def test_sets_beyond_the_limits():
    with serving():
        models = [{"model": f"m{n}", "plays": [{"format": f"f{n}", "delivery": "d"}]} for n in range(55_000)]
        assert "5,000 models" in try_and_save({"models": models}, 409)["message"]
        models = [{"model": f"m{n}", "plays": [{"format": f"f{n}-{i}", "delivery": "d"} for i in range(64)]} for n in range(550)]
        retire = [{"kind": "format", "name": one["format"], "wanted_on": "2020-01-01"} for model in models for one in model["plays"]]
        assert "200 retirements" in try_and_save({"models": models, "retire": retire}, 409)["message"]


run_tests(
    test_largest_reports,
    test_largest_reply,
    test_largest_batches_clear_the_plan_and_outlast_a_kill,
    test_largest_move,
    test_largest_withdrawal,
    test_largest_set,
    test_one_more_model_is_refused_alone_and_in_a_set,
    test_sets_beyond_the_limits,
)
