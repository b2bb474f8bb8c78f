#!/usr/bin/env python3
# Runs the built server at its limits, over a real socket: 5,000 models of 64 combinations each, and
# 200 retirements, with the longest names.
import datetime
import itertools
import os
import subprocess
from concurrent.futures import ThreadPoolExecutor

from driver import SETTINGS, TEAMS, call, start

LOW_WEEKS = int(os.environ.get("LOW_WEEKS", 4))


def name(prefix, number):
    return f"{prefix}{number:04}".rjust(63, "_").rjust(64, "x")


def plays(model):
    """No two share a format or a delivery method, so it takes 64 retirements to strand the model."""
    numbers = [(model + i) % 100 for i in range(64)]
    return [{"format": name("f", n), "delivery": name("d", n)} for n in numbers]


def test_refuses_shared_token():
    for first, second in itertools.combinations(TEAMS, 2):
        settings = {**SETTINGS, f"{second}_TOKENS": SETTINGS[f"{first}_TOKENS"]}
        ended = subprocess.run([os.environ["PROGRAM"]], env=settings, capture_output=True, timeout=60)
        assert ended.returncode == 2 and f"{second}_TOKENS".encode() in ended.stderr, ended


def test_refused_start_changes_no_term():
    """The scenes can't try this refusal, which comes from the runtime."""
    settings = {**SETTINGS, "NOTICE_DAYS": "1", "STET_CORES": "none"}
    ended = subprocess.run([os.environ["PROGRAM"]], env=settings, capture_output=True, timeout=60)
    assert ended.returncode != 0 and b"STET_CORES" in ended.stderr, ended
    server = start()
    try:
        assert call("SUPPORT", "GET", "/plan")["terms"]["notice_days"] == 90
    finally:
        server.kill()
        server.wait()


def fill():
    def put_model(number):
        call("ENGINEER", "PUT", f"/models/{MODELS[number]}", {"plays": plays(number)}, 201)

    with ThreadPoolExecutor(8) as pool:
        list(pool.map(put_model, range(len(MODELS))))
    call("ENGINEER", "PUT", "/models/one-more", {"plays": plays(0)}, 409)

    # The formats go first, so each delivery method can strand every model that uses it.
    for kind, wanted_on in [("format", "2020-01-01"), ("delivery", "2020-01-02")]:
        for number in range(100):
            call("ENGINEER", "PUT", f"/retirements/{kind}/{name(kind[0], number)}", {"wanted_on": wanted_on}, 201)


def make_ready():
    today = datetime.date.fromisoformat(call("SUPPORT", "GET", "/plan")["today"])
    monday = today - datetime.timedelta(days=today.weekday())
    counts = [{"model": model, "viewers": 1} for model in MODELS]
    for weeks_ago in range(1, LOW_WEEKS + 1):
        week = monday - datetime.timedelta(weeks=weeks_ago)
        call("ANALYST", "POST", "/counts", {"week": str(week), "counts": counts})
    call("SUPPORT", "POST", "/warnings", {"sent_on": str(today), "models": MODELS, "not_before": str(today)})
    call("SUPPORT", "POST", "/warnings", {"sent_on": "2019-01-01", "models": MODELS, "confirmed": True})


def test_largest_move():
    """One request moves every model's warning, in a body of 1 MiB."""
    today = datetime.date.fromisoformat(call("SUPPORT", "GET", "/plan")["today"])
    wrong, right = (str(today - datetime.timedelta(days=days)) for days in [23, 2])
    call("SUPPORT", "POST", "/warnings", {"sent_on": wrong, "models": MODELS})
    move = {"from": wrong, "to": right, "models": MODELS}
    refused = call("SUPPORT", "POST", "/warnings/move", {**move, "models": MODELS + ["one-more"]}, 400)
    assert refused["field"] == "models[5000]"
    assert call("SUPPORT", "POST", "/warnings/move", move, size=1 << 20) == {"moved": 5000}
    for model in MODELS[0], MODELS[-1]:
        days = [warning["sent_on"] for warning in call("SUPPORT", "GET", f"/models/{model}/warnings")["warnings"]]
        assert right in days and wrong not in days


def try_and_save(changes, status=200, size=0):
    tried = call("SUPPORT", "POST", "/changes/try", changes, status, size)
    assert call("ENGINEER", "POST", "/changes", changes, status, size) == tried
    return tried


def test_sets_beyond_the_limits():
    models = [{"model": f"m{n}", "plays": [{"format": f"f{n}", "delivery": "d"}]} for n in range(55_000)]
    assert "5,000 models" in try_and_save({"models": models}, 409)["message"]
    models = [{"model": f"m{n}", "plays": [{"format": f"f{n}-{i}", "delivery": "d"} for i in range(64)]} for n in range(550)]
    retire = [{"kind": "format", "name": one["format"], "wanted_on": "2020-01-01"} for model in models for one in model["plays"]]
    assert "200 retirements" in try_and_save({"models": models, "retire": retire}, 409)["message"]


def test_largest_set():
    """It replaces as many lists as will fit in 4 MiB, and spares the models that play one combination."""
    changes = {
        "models": [{"model": MODELS[number], "plays": plays(number + 1)} for number in range(400)],
        "withdraw": [{"kind": kind, "name": name(kind[0], 50)} for kind in ["format", "delivery"]],
    }
    refused = call("ENGINEER", "POST", "/changes", changes, 409)
    affected = try_and_save({**changes, "confirmed": True}, size=4 << 20)["affected"]
    assert len(affected) > 1000 and all(model["warnings_lapse"] for model in affected)
    assert f"{len(affected)} models would lose" in refused["message"]

    # The limit is the same as on PUT /models/:model.
    one_more = try_and_save({"models": [{"model": "one-more", "plays": plays(0)}]}, 409)
    assert one_more == call("ENGINEER", "PUT", "/models/one-more", {"plays": plays(0)}, 409)


MODELS = [name("m", number) for number in range(5000)]
LAST = f"delivery/{name('d', 99)}"

test_refuses_shared_token()
test_refused_start_changes_no_term()
server = start()
try:
    test_sets_beyond_the_limits()
    fill()
    plan = call("SUPPORT", "GET", "/plan")
    assert try_and_save({}) == {"plan": plan, "affected": []}
    assert len(plan["warnings_due"]) == 5000
    assert sum(retirement["is_cleared"] for retirement in plan["retirements"]) == 63
    assert len(call("SUPPORT", "GET", f"/plan/{LAST}")["stranded"]) == 3200
    assert len(call("SUPPORT", "GET", "/models?limit=200")["models"]) > 0
    call("ENGINEER", "POST", f"/retirements/{LAST}/complete", status=409)
    make_ready()
    test_largest_move()

    # It's all really on the disk.
    server.kill()
    server.wait()
    server = start()
    plan = call("SUPPORT", "GET", "/plan")
    assert plan["warnings_due"] == [] and all(retirement["is_cleared"] for retirement in plan["retirements"])
    call("ENGINEER", "POST", f"/retirements/{LAST}/complete")

    # Sparing one combination lapses the warnings of every model that plays it.
    call("ENGINEER", "DELETE", f"/retirements/format/{name('f', 0)}", status=204)
    sparing = f"/retirements/delivery/{name('d', 0)}"
    assert "3200 models would lose" in call("ENGINEER", "DELETE", sparing, status=409)["message"]
    call("ENGINEER", "DELETE", f"{sparing}?confirmed=true", status=204)
    assert call("SUPPORT", "GET", f"/models/{MODELS[0]}/warnings")["warnings"][0]["has_lapsed"]
    test_largest_set()

    server.terminate()
    assert server.wait(30) == 0
finally:
    server.kill()
