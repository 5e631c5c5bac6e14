#!/usr/bin/env python3
"""Tries the built server, with real sockets and files, on the largest inputs that it allows."""
import decimal
import json
import os
import subprocess
import time
import urllib.error
import urllib.request


class Server:
    def __init__(self):
        self.headers = {"Content-Type": "application/json"}
        self.start()

    def start(self):
        self.process = subprocess.Popen([os.environ["PROGRAM"]], stdout=subprocess.PIPE)
        assert self.process.stdout.readline(), "the server didn't start"

    def call(self, method, path, body=None, timeout=30):
        data = None if body is None else json.dumps(body).encode()
        request = urllib.request.Request(os.environ["URL"] + path, data, self.headers, method=method)
        began = time.monotonic()
        with urllib.request.urlopen(request, timeout=timeout) as response:
            reply = response.read()
        print(f"{method} {path}: {len(reply)} bytes in {time.monotonic() - began:.3f} s")
        return json.loads(reply, parse_float=decimal.Decimal)

    def join(self, name):
        token = self.call("POST", "/join", {"name": name, "password": "a long password"})["token"]
        self.headers["Authorization"] = f"Bearer {token}"


def names(kind, count):
    return [f"{kind} {number}".ljust(60, "x") for number in range(count)]


SEASONS, FOODS = names("season", 12), names("food", 200)
MEASURES, ANIMALS = names("measure", 20), names("animal", 20)
CROPS, PRODUCE = FOODS[:100], FOODS[100:]

# Every list is as long as it may be, and every figure is the one that makes the totals largest.
LARGEST_SURVEY = {
    "title": "x" * 200,
    "currency": "x" * 60,
    "kcal_per_person_day": 5000,
    "staple": FOODS[0],
    "seasons": [{"name": name, "days": 30 + at % 2} for at, name in enumerate(SEASONS)],
    "foods": [
        {
            "name": name,
            "kcal_per_kg": 500 if name == FOODS[0] else 9500,
            "from_animals": name in PRODUCE,
            "kg_per_measure": {measure: 1000 for measure in MEASURES},
            "price_per_kg": [10**6] * 12,
        }
        for name in FOODS
    ],
    "animals": [{"name": name, "price_per_head": [10**9] * 12} for name in ANIMALS],
}


def largest_sections(event, herd_event, amount, food_count):
    """Full sections, in which each line has the same event, spread over some of the foods."""

    def lines(foods, **fields):
        return [
            {
                "food": foods[-1 - at % food_count],
                "season": SEASONS[at % 12],
                "amount": amount,
                "measure": MEASURES[-1],
                **fields,
            }
            for at in range(300)
        ]

    def sums(kind):
        cash = amount and 10**12
        return [{"season": SEASONS[at % 12], "kind": kind, "cash": cash} for at in range(300)]

    changes = [{"season": SEASONS[at % 12], "event": herd_event, "heads": amount} for at in range(100)]
    herds = [
        {"animal": name, "at_start": amount, "changes": changes, "at_end": amount} for name in ANIMALS
    ]
    return {
        "household": {"people": 100},
        "crops": {"food": lines(CROPS, event=event)},
        "animals": {"herds": herds, "food": lines(PRODUCE, event=event)},
        "work": {"cash_at_start": 10**12, "earnings": sums("trade"), "food": lines(CROPS)},
        "purchases": {"cash_at_end": 10**12, "expenses": sums("school"), "food": lines(CROPS)},
    }


def selling_sections():
    """A household that has the most to lose, and the most animals that it could sell."""
    sections = largest_sections("sold", "sold", 10_000, food_count=100)
    for herd in sections["animals"]["herds"]:
        herd["changes"] = [
            {"season": SEASONS[at // 2 % 12], "event": ["born", "sold"][at % 2], "heads": 10_000}
            for at in range(100)
        ]
    return sections


def worst_scenario(animal_price_fall):
    return {
        "yield_loss": dict.fromkeys(FOODS, 100),
        "received_loss": dict.fromkeys(FOODS, 100),
        "price_rise": dict.fromkeys(FOODS, 1000),
        "earnings_loss": {"trade": 100},
        "animal_price_fall": dict.fromkeys(ANIMALS, animal_price_fall),
        "spending_cut": {"school": 100},
        "sell_down_to": dict.fromkeys(ANIMALS, 0),
    }


def worst_results(server, path):
    return server.call("GET", f"{path}/results?harvest_loss=100&price_rise=1000")


def check_outlook(server, path, animal_price_fall):
    """Returns how many animals are sold."""
    outlook = server.call("POST", f"{path}/outlook", worst_scenario(animal_price_fall))
    for period in outlook["seasons"] + [outlook["year"]]:
        parts = [period[name] for name in ["from_spending", "from_savings", "from_animals", "deficit"]]
        assert min(parts) >= 0 and sum(parts) == period["cash_needed"] > 0
    return sum(outlook["year"]["animals_sold"].values())


def interview(server, survey, sections):
    """Answers every section and one follow-up, and returns the interview's path."""
    path = f"{survey}/interviews/" + server.call("POST", f"{survey}/interviews")["id"]
    for name, body in sections.items():
        reply = server.call("PUT", f"{path}/{name}", body)
    server.call("POST", f"{path}/follow-ups", {"gap": reply["next"]["id"], "outcome": "unexplained"})
    assert server.call("GET", path)["next"]["id"] != reply["next"]["id"]
    return path


def check_totals(totals, own, count):
    """The survey has `count` households, each with the outlook `own`."""
    assert (totals["households"], totals["people"]) == (count, own["people"] * count)
    ids = [item["id"] for item in totals["with_gaps"]]
    assert totals["verdict"] == own["verdict"] != "adds_up" and len(ids) == count
    assert totals["with_gaps"] == [{"id": each, "verdict": own["verdict"]} for each in sorted(set(ids))]
    assert len(totals["seasons"]) == len(own["seasons"])

    # 5% of a person's 5,000 kcal a day is half a kg of the staple, at a million per kg.
    is_short = [
        period["deficit"] > own["people"] * season["days"] * 500_000
        for period, season in zip(own["seasons"], LARGEST_SURVEY["seasons"])
    ]
    for total, period, is_counted in zip(
        totals["seasons"] + [totals["year"]], own["seasons"] + [own["year"]], is_short + [any(is_short)]
    ):
        short = count if is_counted else 0
        assert total == {
            **{name: period[name] * count for name in period.keys() - {"name", "animals_sold"}},
            "name": period["name"],
            "animals_sold": {name: heads * count for name, heads in period["animals_sold"].items()},
            "households_in_deficit": short,
            "people_in_deficit": own["people"] * short,
        }


def check_largest_totals(server):
    """Two households with the most to lose are given exactly, and three are too much."""
    survey = "/surveys/" + server.call("POST", "/surveys", LARGEST_SURVEY)["id"]
    scenario = worst_scenario(animal_price_fall=99)
    for count in [1, 2]:
        path = interview(server, survey, selling_sections())
        own = server.call("POST", f"{path}/outlook", scenario)
        check_totals(server.call("POST", f"{survey}/outlook", scenario), own, count)

    interview(server, survey, selling_sections())
    try:
        server.call("POST", f"{survey}/outlook", scenario)
        assert False, "a total that's too large wasn't refused"
    except urllib.error.HTTPError as refusal:
        assert refusal.code == 409 and json.load(refusal)["error"] == "too_large"


def check_empty_join_code():
    settings = {**os.environ, "JOIN_CODE": ""}
    refused = subprocess.run([os.environ["PROGRAM"]], env=settings, capture_output=True, timeout=30)
    assert refused.returncode == 2 and b"at least 12 characters" in refused.stderr


def main():
    check_empty_join_code()
    server = Server()
    try:
        server.join("sue")
        survey = "/surveys/" + server.call("POST", "/surveys", LARGEST_SURVEY)["id"]
        results = {}
        for sections, verdict in [
            (largest_sections("sold", "sold", 10_000, food_count=1), "has_gaps"),
            (largest_sections("produced", "bought", 10_000, food_count=100), "has_gaps"),
            (largest_sections("sold", "sold", None, food_count=100), "incomplete"),
        ]:
            path = interview(server, survey, sections)
            results[path] = worst_results(server, path)
            assert results[path]["verdict"] == verdict
            assert check_outlook(server, path, animal_price_fall=100) == 0
        server.call("PUT", survey, LARGEST_SURVEY)

        # The interviews are really on the disk.
        server.process.kill()
        server.process.wait()
        server.start()
        assert len(server.call("GET", survey)["foods"]) == 200
        assert len(server.call("GET", f"{survey}/interviews")["items"]) == 3
        for path, before in results.items():
            assert worst_results(server, path) == before

        path = interview(server, survey, selling_sections())
        assert check_outlook(server, path, animal_price_fall=99) == 20 * 10_000
        check_largest_totals(server)

        server.process.terminate()
        assert server.process.wait(10) == 0, "the server didn't stop cleanly"
    finally:
        server.process.kill()


if __name__ == "__main__":
    main()
