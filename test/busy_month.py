#!/usr/bin/env python3
"""Reports a busy month to the built server, and checks its evidence against a count made here.

The month is nearly as far back as a driver may report, and some trucks in it are never seen to get in.
It has well over a million overtakings.
"""
import collections
import datetime
import itertools
import math
import random
import re
import time

from built_server import PASSWORD, Client, run_server, signed_in, wait_for

DAYS, DRIVERS, FORGETFUL, TRIPS_EACH = 29, 500, 60, 28

Trip = collections.namedtuple("Trip", "driver gate load joined entered")


def invite_drivers(office, read_log):
    """With SMTP=log, the server prints each invitation's link."""
    emails = [f"driver{number}@example.com" for number in range(DRIVERS)]
    for email in emails:
        office.call("people/invite", name=email, email=email, role="driver")

    def all_codes():
        codes = set(re.findall(r"/reset#([\w-]+)", read_log()))
        return codes if len(codes) == DRIVERS else None

    for code in wait_for("the invitations", all_codes):
        Client().call("reset/set_password", code=code, password=PASSWORD)
    return [signed_in(email) for email in emails]


def make_trips(gates, loads):
    """Times are in minutes since 1970. Each driver's trips fall in slots that don't overlap."""
    chance = random.Random(1)
    start = int(time.time()) // 60 - DAYS * 1440
    slot = DAYS * 1440 // (TRIPS_EACH + 1)
    trips = [Trip(driver, gates[0], loads[0], start + driver, None) for driver in range(FORGETFUL)]
    for driver in range(FORGETFUL, DRIVERS):
        offset = chance.randrange(slot)
        for number in range(TRIPS_EACH):
            joined = start + offset + number * slot
            entered = joined + chance.randrange(slot)
            [gate] = chance.choices(gates, weights=[9, 1])
            trips.append(Trip(driver, gate, chance.choice(loads), joined, entered))
    return trips


def typed(trip):
    report = {"gate_id": trip.gate, "load_id": trip.load}
    report["outcome"] = "entered" if trip.entered else "waiting"
    for name, minute in [("joined", trip.joined), ("ended", trip.entered)]:
        if minute:
            moment = datetime.datetime.fromtimestamp(minute * 60, datetime.timezone.utc)
            report[f"{name}_on"], report[f"{name}_at"] = f"{moment:%F}", f"{moment:%H:%M}"
    return report


def count_overtakings(trips):
    """Counts them by the passing truck's load and the hour that it got in."""
    counts = collections.Counter()
    for gate in {trip.gate for trip in trips}:
        line = sorted((trip for trip in trips if trip.gate == gate), key=lambda trip: trip.joined)
        for place, passer in enumerate(line):
            if passer.entered:
                counts[passer.load, passer.entered // 60 % 24] += sum(
                    (not other.entered or passer.entered < other.entered) and other.joined < passer.joined
                    for other in line[:place]
                )
    return counts


def count_firm(trips, still_here, allowance):
    """The same, for the firm ones. Every time is typed, and `still_here` is by driver."""
    counts = collections.Counter()
    line = sorted(trips, key=lambda trip: trip.joined)
    for place, passed in enumerate(line):
        latest_join = passed.joined + allowance
        sure_until = passed.entered - allowance if passed.entered else still_here.get(passed.driver, 0)
        counts.update(
            (passer.load, passer.entered // 60 % 24)
            for passer in itertools.takewhile(lambda trip: trip.joined < sure_until, line[place:])
            if passer.joined - allowance > latest_join
            and passer.entered
            and passer.entered + allowance < sure_until
            and passer.gate == passed.gate
        )
    return counts


def count_drivers(trips, still_here, allowance):
    """With no allowance, and every waiting truck still here, this goes by all overtakings."""
    overtaken = set()
    line = sorted(trips, key=lambda trip: trip.joined)
    for place, passed in enumerate(line):
        sure_until = passed.entered - allowance if passed.entered else still_here.get(passed.driver, 0)
        if any(
            passer.gate == passed.gate
            and passer.joined - allowance > passed.joined + allowance
            and passer.entered
            and passer.entered + allowance < sure_until
            for passer in itertools.takewhile(lambda trip: trip.joined < sure_until, line[place:])
        ):
            overtaken.add(passed.driver)
    return {"all": len({trip.driver for trip in trips}), "passed": len(overtaken)}


def timed(client, export, **arguments):
    began = time.monotonic()
    result = client.call(export, **arguments)
    seconds = time.monotonic() - began
    print(f"{export}: {seconds * 1000:.0f} ms")
    assert seconds < 10, export
    return result


def check_month(read_log):
    office = signed_in("secretary@example.com")
    for name in ["East", "West"]:
        office.call("port/add", list="gates", name=name)
    for name in ["Cocoa", "Reefer", "Empty", "Cement"]:
        office.call("port/add", list="loads", name=name)
    setup = office.call("port/setup")
    gates, loads = ([item["id"] for item in setup[name]] for name in ["gates", "loads"])

    drivers, trips = invite_drivers(office, read_log), make_trips(gates, loads)
    for trip in trips:
        drivers[trip.driver].call("reporting/add", typed=typed(trip))

    evidence = timed(drivers[-1], "evidence/report", **{"from": "2000-01-01"})
    expected = count_overtakings(trips)
    assert evidence["totals"]["trips"] == len(trips)
    assert evidence["overdue"] == FORGETFUL
    assert evidence["totals"]["times_passed"] == sum(expected.values())
    for load in evidence["loads"]:
        assert load["passes"]["by_hour"] == [expected[load["id"], hour] for hour in range(24)]

    assert "drivers" not in evidence
    told = timed(office, "evidence/report", **{"from": "2000-01-01"})
    assert told["drivers"] == count_drivers(trips, dict.fromkeys(range(FORGETFUL), math.inf), allowance=0)

    # Half of those who are still waiting say so.
    still_here = {}
    for number, driver in enumerate(drivers[: FORGETFUL // 2]):
        driver.call("reporting/still_here", id=driver.call("my_trips/present")["current"]["truck"]["id"])
        still_here[number] = driver.call("my_trips/present")["current"]["presses"]["still_here"]

    evidence = timed(drivers[-1], "evidence/report", basis="firm", **{"from": "2000-01-01"})
    firm = count_firm(trips, still_here, allowance=15)
    assert evidence["overdue"] == FORGETFUL
    assert evidence["all_overtakings"] == sum(expected.values())
    assert evidence["firm_overtakings"] == evidence["totals"]["times_passed"] == sum(firm.values())
    for load in evidence["loads"]:
        assert load["passes"]["by_hour"] == [firm[load["id"], hour] for hour in range(24)]

    told = timed(office, "evidence/report", basis="firm", **{"from": "2000-01-01"})
    assert told["drivers"] == count_drivers(trips, still_here, allowance=15)

    print(f"{len(trips)} trips, {sum(expected.values())} overtakings, {sum(firm.values())} firm")
    timed(drivers[-1], "lines/on_day", gate=gates[0])
    timed(drivers[0], "my_trips/present")
    timed(drivers[-1], "my_trips/history", page=1)
    timed(office, "review/week")

    # The forgetful drivers say at last that they got in, after four weeks.
    for trip in trips[:FORGETFUL]:
        driver, ended = drivers[trip.driver], trip._replace(entered=trip.joined + 28 * 1440)
        trip_id = driver.call("my_trips/present")["current"]["truck"]["id"]
        change = {"was": typed(trip), "now": typed(ended)}
        driver.call("reporting/correct", id=trip_id, typed=change, confirmed=ended.entered - ended.joined)
    assert timed(office, "review/to_check", page=1)["total"] == FORGETFUL


run_server(check_month)
