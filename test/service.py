#!/usr/bin/env python3
"""Tries the built server, with real sockets and files."""
import json
import os
import subprocess
import time
import urllib.request


class Server:
    def __init__(self):
        self.headers = {"Content-Type": "application/json"}
        self.start()

    def start(self):
        self.process = subprocess.Popen([os.environ["PROGRAM"]], stdout=subprocess.PIPE)
        assert self.process.stdout.readline(), "the server didn't start"

    def call(self, method, path, body=None):
        data = None if body is None else json.dumps(body).encode()
        request = urllib.request.Request(os.environ["URL"] + path, data, self.headers, method=method)
        began = time.monotonic()
        with urllib.request.urlopen(request, timeout=30) as response:
            reply = response.read()
        print(f"{method} {path}: {len(reply)} bytes in {time.monotonic() - began:.3f} s")
        return json.loads(reply)

    def join(self, name):
        token = self.call("POST", "/join", {"name": name, "password": "a long password"})["token"]
        self.headers["Authorization"] = f"Bearer {token}"


def names(kind, count):
    return [f"{kind} {number}".ljust(60, "x") for number in range(count)]


SEASONS, FOODS = names("season", 12), names("food", 200)
MEASURES, ANIMALS = names("measure", 20), names("animal", 20)
CROPS, PRODUCE = FOODS[:100], FOODS[100:]

# Every list is as long as it may be, and every figure is the one that makes the totals largest.
LARGEST_SURVEY = {
    "title": "x" * 200,
    "currency": "x" * 60,
    "kcal_per_person_day": 5000,
    "staple": FOODS[0],
    "seasons": [{"name": name, "days": 30 + at % 2} for at, name in enumerate(SEASONS)],
    "foods": [
        {
            "name": name,
            "kcal_per_kg": 500 if name == FOODS[0] else 9500,
            "from_animals": name in PRODUCE,
            "kg_per_measure": {measure: 1000 for measure in MEASURES},
            "price_per_kg": [10**6] * 12,
        }
        for name in FOODS
    ],
    "animals": [{"name": name, "price_per_head": [10**9] * 12} for name in ANIMALS],
}


def main():
    server = Server()
    try:
        server.join("sue")
        server.call("POST", "/surveys", LARGEST_SURVEY)

        server.process.terminate()
        assert server.process.wait(10) == 0, "the server didn't stop cleanly"
    finally:
        server.process.kill()


main()
