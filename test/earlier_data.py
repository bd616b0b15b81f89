#!/usr/bin/env python3
"""Starts the built server on data that was saved by the last release before presses were kept.

On 9 January 2027 one driver pressed to join, and in the next minute another pressed to join and
that they'd got in. The first got in a minute later. With four pressed times, that would be firm.
"""
import gzip
import pathlib

from built_server import run_server, signed_in


def unpack(folder):
    pathlib.Path(folder).mkdir(mode=0o700)
    for packed in (pathlib.Path(__file__).parent / "saved_before_presses").iterdir():
        pathlib.Path(folder, packed.stem).write_bytes(gzip.decompress(packed.read_bytes()))


def check(_read_log):
    office = signed_in("secretary@example.com")
    setup = office.call("port/setup")
    assert (setup["port"]["name"], setup["allowance"]) == ("Tema", 15)

    trips = office.call("review/week", until="2027-01-09")["trips"]
    assert [trip["presses"] for trip in trips] == [{"joined": False, "ended": False}] * 2

    evidence = office.call("evidence/report", to="2027-01-09")
    assert (evidence["all_overtakings"], evidence["firm_overtakings"]) == (1, 0)


run_server(check, unpack)
