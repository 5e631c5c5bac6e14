#!/usr/bin/env python3
"""Adds up the outlook for 10,000 of the longest interviews, which outlasts a request's usual time.

Run it after `stet build`. It takes about five minutes, and 8 GB each of memory and disk.
"""
import concurrent.futures
import contextlib
import os
import pathlib
import sys
import tempfile

PROJECT = pathlib.Path(__file__).resolve().parent.parent
sys.path.insert(0, str(PROJECT / "test"))
sys.dont_write_bytecode = True
import service

COUNT = 10_000


def with_small_figures(said):
    """The same lines, with figures whose totals aren't too large to give."""
    if isinstance(said, list):
        return [with_small_figures(line) for line in said]
    if isinstance(said, dict):
        return {
            name: 1 if name in ["amount", "heads", "cash"] else with_small_figures(value)
            for name, value in said.items()
        }
    return said


def check_full_survey(server):
    server.join("sue")
    survey = "/surveys/" + server.call("POST", "/surveys", service.LARGEST_SURVEY)["id"]
    sections = with_small_figures(service.selling_sections())

    def interview(_):
        path = f"{survey}/interviews/" + server.call("POST", f"{survey}/interviews")["id"]
        for name, body in sections.items():
            server.call("PUT", f"{path}/{name}", body)
        return path

    with contextlib.redirect_stdout(None), concurrent.futures.ThreadPoolExecutor(4) as pool:
        paths = list(pool.map(interview, range(COUNT)))

    scenario = service.worst_scenario(animal_price_fall=99)
    own = server.call("POST", f"{paths[0]}/outlook", scenario)
    service.check_totals(server.call("POST", f"{survey}/outlook", scenario, timeout=600), own, COUNT)


def main():
    with tempfile.TemporaryDirectory() as folder:
        port = os.environ.setdefault("PORT", "8123")
        os.environ.update(PROGRAM=str(PROJECT / "tmp/main"), URL=f"http://127.0.0.1:{port}", DATA=folder)
        server = service.Server()
        try:
            check_full_survey(server)
        finally:
            server.process.kill()
            server.process.wait()


main()
