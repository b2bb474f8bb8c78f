# The models and retirements that fill the server to its limits, with the longest names.
import functools
import shutil
from concurrent.futures import ThreadPoolExecutor

from driver import SETTINGS, call, serving


def name(prefix, number):
    return f"{prefix}{number:04}".rjust(63, "_").rjust(64, "x")


MODELS = [name("m", number) for number in range(5000)]
LAST = f"delivery/{name('d', 99)}"  # the last retirement in the plan


def plays(model):
    """No two share a format or a delivery method, so it takes 64 retirements to strand the model."""
    numbers = [(model + i) % 100 for i in range(64)]
    return [{"format": name("f", n), "delivery": name("d", n)} for n in numbers]


def put_models(numbers, plays_of=plays):
    def put_model(number):
        call("ENGINEER", "PUT", f"/models/{MODELS[number]}", {"plays": plays_of(number)}, 201)

    with ThreadPoolExecutor(8) as pool:
        list(pool.map(put_model, numbers))


def plan_retirements(numbers=range(100)):
    """The formats go first, so each delivery method can strand every model that uses it."""
    for kind, wanted_on in [("format", "2020-01-01"), ("delivery", "2020-01-02")]:
        for number in numbers:
            call("ENGINEER", "PUT", f"/retirements/{kind}/{name(kind[0], number)}", {"wanted_on": wanted_on}, 201)


@functools.cache
def full_data():
    """Returns a data folder that has all of the models and retirements, and no counts or warnings."""
    with serving(DATA="full"):
        put_models(range(len(MODELS)))
        plan_retirements()
    return "full"


def serving_full_data():
    """Runs the server on the test's own copy of `full_data`."""
    shutil.copytree(full_data(), SETTINGS["DATA"])
    return serving()
