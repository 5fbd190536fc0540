#!/usr/bin/env python3
"""Tries the built server over real sockets. PROGRAM is its path, and PORT is a free port.

The large batches are cut down to a few ships unless LARGEST_SHIPS says how many to send.
"""
import itertools
import json
import math
import os
import random
import socket
import struct
import subprocess
import time
from datetime import datetime, timedelta
from decimal import Decimal
from fractions import Fraction
from pathlib import Path

PORT = int(os.environ["PORT"])
LARGEST_SHIPS = int(os.environ.get("LARGEST_SHIPS", 8))


class Broker:
    def __init__(self, port=PORT):
        self.socket = socket.create_connection(("127.0.0.1", port), timeout=120)
        self.lines = self.socket.makefile("rb")

    def send(self, command):
        self.socket.sendall(json.dumps(command).encode() + b"\n")

    def receive(self):
        return json.loads(self.lines.readline(), parse_float=Decimal)

    def start(self, request):
        self.send(request)
        assert self.receive() == {"type": "started", "ships": len(request["ships"])}

    def finish(self, request):
        """Reads the rest of a batch, checks what arrived, and returns its summary."""
        reports = []
        while (message := self.receive())["type"] != "closed":
            reports.append(message)
        check_batch(request, reports, message)
        return message

    def hang_up(self):
        self.lines.close()
        self.socket.close()


def check_batch(request, reports, summary):
    ships = {ship["name"]: ship for ship in request["ships"]}
    assert sorted(report["ship"] for report in reports) == sorted(ships)
    for kind in ["unsuitable", "canceled"]:
        assert summary[kind] == sorted(each["ship"] for each in reports if each["type"] == kind)
    assert not any("reason" in each for each in reports if each["type"] == "canceled")

    estimates = [report for report in reports if report["type"] == "estimated"]
    assert summary["ranking"] == [
        {"ship": each["ship"], **{key: each["accounts"][key] for key in ["daily_earnings", "profit"]}}
        for each in sorted(estimates, key=rank)
    ]
    for estimate in estimates:
        check_estimate(request, ships[estimate["ship"]], estimate)


def rank(estimate):
    accounts = estimate["accounts"]
    loses = accounts["profit"] < 0
    return loses, -accounts["profit" if loses else "daily_earnings"], estimate["ship"]


def check_estimate(request, ship, estimate):
    accounts = estimate["accounts"]
    assert sum(item["amount"] for item in accounts["items"]) == accounts["profit"]
    fuel_paid_for = sum(item["tonnes"] for item in accounts["items"] if "fuel" in item["kind"])
    assert fuel_paid_for == sum(call["sea_fuel"] + call["port_fuel"] for call in estimate["calls"])

    window = request["cargo"]["loading_window"]
    depths = {port["name"]: port["depth"] for port in request["ports"]}
    fuel_first = {port["name"] for port in request["ports"] if port.get("fuel_first")}
    assert estimate["calls"][-1]["fuel_bought"] == 0
    for call in estimate["calls"]:
        fuel = call["fuel_on_arrival"] + (call["fuel_bought"] if call["port"] in fuel_first else 0)
        assert min(call["fuel_on_arrival"], fuel - call["port_fuel"]) >= ship["fuel_reserve"]
        assert fuel <= ship["fuel_capacity"]
        assert max(call["draft_on_arrival"], call["draft_on_departure"]) <= depths[call["port"]]
        assert call["purpose"] != "load" or window["opens"] <= call["starts"] <= window["closes"]
    check_terms(request["cargo"], ship, estimate)


def check_terms(cargo, ship, estimate):
    tonnes = estimate["cargo_tonnes"]
    if "stowage_factor" in cargo:
        assert tonnes <= estimate["hold_tonnes"] == ship["hold_capacity"] // Fraction(str(cargo["stowage_factor"]))
    else:
        assert "hold_tonnes" not in estimate

    handling = []
    for call in estimate["calls"]:
        if (work := call["purpose"]) in ["load", "discharge"]:
            rate = cargo.get(f"{work}_tonnes_per_day")
            hours = cargo[f"{work}_hours"] + (math.ceil(Fraction(tonnes * 24, rate)) if rate else 0)
            starts, departs = [datetime.strptime(call[key], "%Y-%m-%dT%H:%M:%SZ") for key in ["starts", "departs"]]
            assert departs - starts == timedelta(hours=hours)
            if cost := cargo.get(f"{work}_cost_per_tonne"):
                handling.append((call["port"], -Decimal(str(cost)) * tonnes))
    items = estimate["accounts"]["items"]
    assert handling == [(item["port"], item["amount"]) for item in items if item["kind"] == "cargo_handling"]


def inquiry(ships, speeds, fuel_ports, closes, min_tonnes, name_size=0):
    """A batch in which every port has a distance to every other."""
    dice = random.Random(1)
    start, load, discharge = [name.ljust(name_size) for name in ["Open", "Load", "Discharge"]]
    ports = [{"name": name, "depth": 13, "fuel_price": 480} for name in [start, load, discharge]]
    ports += [
        {"name": f"Fuel {i}".ljust(name_size), "depth": dice.randint(12, 20), "dues": dice.randint(2000, 9000),
         "fuel_price": dice.randint(500, 700), "fuel_stop_hours": 12}
        for i in range(fuel_ports)
    ]
    return {
        "type": "estimate",
        "cargo": {
            "min_tonnes": min_tonnes, "max_tonnes": 90000, "freight_per_tonne": 31.75,
            "commission_percent": 3.75, "load_port": load, "discharge_port": discharge,
            "loading_window": {"opens": "2027-02-10T00:00:00Z", "closes": closes},
            "load_hours": 96, "discharge_hours": 72,
        },
        "ports": ports,
        "distances": [
            {"from": a["name"], "to": b["name"], "miles": dice.randint(2000, 5000)}
            for a, b in itertools.combinations(ports, 2)
        ],
        "ships": [
            {
                "name": f"Ship {i}", "open_port": start,
                "open_at": f"2027-02-{dice.randint(1, 12):02}T06:00:00Z",
                "deadweight": dice.randint(50000, 82000), "stores": 500, "summer_draft": 13.5,
                "ballast_draft": 7, "tonnes_per_cm": 62.5, "fuel_capacity": 4000, "fuel_reserve": 150,
                "fuel_aboard": dice.randint(200, 500), "fuel_aboard_price": 560.25, "port_fuel_per_day": 3,
                "speeds": [
                    {"knots": 10 + k / 2, "ballast_fuel_per_day": 14 + 2 * k, "laden_fuel_per_day": 17 + 2.5 * k}
                    for k in range(speeds)
                ],
            }
            for i in range(ships)
        ],
    }


def forty_ships():
    return inquiry(ships=40, speeds=5, fuel_ports=4, closes="2027-02-17T00:00:00Z", min_tonnes=55000)


def largest(ships):
    """The most speeds and fuel stops, on ordinary terms. `knife_edge` takes far longer.

    No plan is ruled out early, and cheap fuel at the load port competes with the cargo.
    """
    request = inquiry(
        ships, speeds=12, fuel_ports=12, closes="2028-01-01T00:00:00Z", min_tonnes=1, name_size=100
    )

    # With 200 ships, these bring the line close to its limit.
    others = [str(i) for i in range(6000)]
    request["ports"] += [{"name": name, "depth": 9} for name in others]
    request["distances"] += [
        {"from": others[i], "to": others[i - step], "miles": 9} for step in [1, 2] for i in range(6000)
    ]
    return request


def with_rates(request, load=8000, discharge=8000):
    request["cargo"].update(
        load_tonnes_per_day=load, load_hours=0, discharge_tonnes_per_day=discharge, discharge_hours=0
    )
    return request


def with_every_term(request):
    request["cargo"].update(stowage_factor=1.36, load_cost_per_tonne=1.25, discharge_cost_per_tonne=2)
    for ship in request["ships"]:
        ship["hold_capacity"] = ship["deadweight"] * 5 // 4
    return with_rates(request)


def with_fuel_first(request):
    for port in request["ports"]:
        if "fuel_price" in port:
            port["fuel_first"] = True
    return request


def close_race(ships, speeds, fuel_ports, min_tonnes):
    """Every plan works, and all are so alike that few can be passed over."""
    request = inquiry(ships, speeds, fuel_ports, closes="2028-01-01T00:00:00Z", min_tonnes=min_tonnes)
    for port in request["ports"]:
        port.update(depth=20, dues=0, fuel_price=480)
        if "fuel_stop_hours" in port:
            port["fuel_stop_hours"] = 1
    for distance in request["distances"]:
        stops = sum(distance[end].startswith("Fuel") for end in ["from", "to"])
        distance["miles"] = [4000, 2000, 5][stops]
    for ship in request["ships"]:
        ship.update(deadweight=95000, fuel_aboard=4000, fuel_aboard_price=480)
        for k, speed in enumerate(ship["speeds"]):
            speed.update(knots=(1200 + k) / 100, ballast_fuel_per_day=20, laden_fuel_per_day=20)
    return request


def knife_edge(ships):
    """The worst terms: each stay takes nearly 10,000 hours, and a tonne earns just what its port fuel costs.

    Most plans tie, since she burns nothing at sea, and her stops in ballast only shorten her wait.
    """
    request = with_rates(close_race(ships, speeds=12, fuel_ports=12, min_tonnes=1), load=217, discharge=223)
    request["cargo"]["freight_per_tonne"] = 13.6
    for port in request["ports"][3:]:
        port["fuel_stop_hours"] = 8
    for ship in request["ships"]:
        ship["open_at"] = "2027-01-01T00:00:00Z"
        for speed in ship["speeds"]:
            speed.update(ballast_fuel_per_day=0, laden_fuel_per_day=0)
    return request


def coastal(ships):
    """A voyage of 650 miles, with twelve fuel stops along the way."""
    miles = {"Dakar": 0, "Santos": 325, "Qingdao": 650, **{f"F{k}": 50 * k for k in range(1, 13)}}
    request = json.loads((Path(__file__).parent.parent / "examples/soybeans.json").read_text())
    request["cargo"]["min_tonnes"] = 30000
    request["ports"][3:] = [
        {"name": f"F{k}", "depth": 20, "dues": 4000, "fuel_price": 500 + 10 * k, "fuel_stop_hours": 12}
        for k in range(1, 13)
    ]
    request["distances"] = [
        {"from": a, "to": b, "miles": abs(miles[a] - miles[b])} for a, b in itertools.combinations(miles, 2)
    ]
    speeds = [
        {"knots": 10 + k / 2, "ballast_fuel_per_day": 15 + 2 * k, "laden_fuel_per_day": 20 + 2 * k}
        for k in range(12)
    ]
    aurora = {**request["ships"][0], "open_at": "2027-02-09T00:00:00Z", "speeds": speeds}
    request["ships"] = [{**aurora, "name": f"Ship {i}"} for i in range(ships)]
    return request


def start_server(port, **settings):
    command = [os.environ["PROGRAM"], "--listen", f"127.0.0.1:{port}"]
    process = subprocess.Popen(command, stdout=subprocess.PIPE, env={**os.environ, **settings})
    assert process.stdout.readline().startswith(b"listening on")
    return process


def timed_ranking(request):
    """Runs a batch in which every ship should be ranked, and returns the ranking and its seconds."""
    broker, began = Broker(), time.monotonic()
    broker.start(request)
    ranking = broker.finish(request)["ranking"]
    assert len(ranking) == len(request["ships"])
    return ranking, time.monotonic() - began


def cpu_seconds():
    with open(f"/proc/{server.pid}/stat") as stat:
        user, system = stat.read().rpartition(")")[2].split()[11:13]
    return (int(user) + int(system)) / os.sysconf("SC_CLK_TCK")


def expect_work_to_stop(within):
    """The server is idle for a whole second, which begins within that many seconds."""
    if not os.path.isdir("/proc"):
        return print("skipped: a process's CPU time is read from /proc")

    time.sleep(0.5)
    for _ in range(within):
        before = cpu_seconds()
        time.sleep(1)
        if cpu_seconds() - before < 0.05:
            return
    raise AssertionError("her batch is still running")


def expect_forty_ships_to_overtake(large_batches, request=forty_ships()):
    """All forty are far less work than one ship of those batches, so they should finish first."""
    rivals = [Broker() for _ in large_batches]
    broker = Broker()
    for rival, batch in zip(rivals, large_batches):
        rival.start(batch)
    broker.start(request)
    assert not broker.finish(request)["canceled"]

    for rival in rivals:
        rival.send({"type": "cancel_batch"})
    finished = [len(rival.finish(batch)["ranking"]) for rival, batch in zip(rivals, large_batches)]
    assert not any(finished), f"she waited while the others got {finished} ships estimated"


def many_brokers_rank_forty_ships():
    request = forty_ships()
    brokers = [Broker() for _ in range(20)]
    for broker in brokers:
        broker.start(request)
    summaries = [broker.finish(request) for broker in brokers]
    assert summaries[0]["ranking"] and summaries[0]["unsuitable"] and not summaries[0]["canceled"]
    assert all(summary == summaries[0] for summary in summaries)


def rates_add_little_to_forty_ships():
    """The range of cargo has 45 lengths of stay, so trying them all would take 45 times as long."""
    request = close_race(ships=40, speeds=5, fuel_ports=4, min_tonnes=50000)
    request["cargo"]["max_tonnes"] = 65000
    _, without = timed_ranking(request)
    _, seconds = timed_ranking(with_rates(request))
    assert seconds < max(1, 5 * without)


def rates_add_little_on_a_short_voyage():
    ships = min(LARGEST_SHIPS, 40)
    ranking, without = timed_ranking(coastal(ships))
    assert all(each["daily_earnings"] == Decimal("240382.41") for each in ranking)
    for rate, daily_earnings in [(1000, "16107.11"), (3000, "50014.48"), (8000, "126399.49")]:
        ranking, seconds = timed_ranking(with_rates(coastal(ships), rate, rate))
        assert all(each["daily_earnings"] == Decimal(daily_earnings) for each in ranking)
        assert seconds <= 5 * without, f"at {rate} tonnes a day, it took {seconds / without:.0f} times as long"


def a_broker_who_stops_sending_still_hears_everything():
    request = forty_ships()
    broker = Broker()
    broker.start(request)
    broker.socket.shutdown(socket.SHUT_WR)
    assert not broker.finish(request)["canceled"]
    assert broker.lines.read() == b""


def a_broker_who_stops_sending_is_sent_spaces_while_she_waits():
    request, broker = knife_edge(1), Broker()
    broker.start(request)
    broker.socket.shutdown(socket.SHUT_WR)
    assert broker.lines.read(3) == b"   "
    broker.hang_up()
    expect_work_to_stop(within=15)


def a_last_line_needs_no_newline():
    def broker_who_ends_with(text):
        broker = Broker()
        broker.socket.sendall(text.encode())
        broker.socket.shutdown(socket.SHUT_WR)
        return broker

    request = forty_ships()
    broker = broker_who_ends_with(json.dumps(request).rjust(1 << 20))
    assert broker.receive() == {"type": "started", "ships": 40}
    assert not broker.finish(request)["canceled"]
    assert broker.lines.read() == b""

    refusal = b'{"type":"refused","reason":"that line isn\'t JSON"}\n'
    assert broker_who_ends_with(json.dumps(request)[:50]).lines.read() == refusal
    assert broker_who_ends_with("  ").lines.read() == b""


def the_largest_batch_finishes():
    for terms, request in [
        ("no terms", largest(LARGEST_SHIPS)),
        ("every term", with_every_term(largest(LARGEST_SHIPS))),
        ("every term and fuel_first", with_fuel_first(with_every_term(largest(LARGEST_SHIPS)))),
    ]:
        _, seconds = timed_ranking(request)
        print(f"the largest batch, with {terms}: {seconds:.2f} s", flush=True)


def the_largest_batch_can_be_canceled():
    request = largest(200)
    broker = Broker()
    broker.start(request)
    time.sleep(0.2)
    broker.send({"type": "cancel_ship", "ship": "Ship 199"})
    broker.send({"type": "cancel_batch"})
    assert "Ship 199" in broker.finish(request)["canceled"]


def a_cancel_is_prompt_on_the_worst_terms():
    """Her next batch can't start until the canceled estimates have stopped."""
    broker, worst, request = Broker(), knife_edge(200), forty_ships()
    broker.start(worst)
    time.sleep(0.5)
    began = time.monotonic()
    broker.send({"type": "cancel_batch"})
    assert len(broker.finish(worst)["canceled"]) == 200
    broker.start(request)
    assert time.monotonic() - began < 2
    assert not broker.finish(request)["canceled"]


def a_reset_connection_stops_its_batch():
    broker = Broker()
    broker.start(largest(200))
    broker.socket.setsockopt(socket.SOL_SOCKET, socket.SO_LINGER, struct.pack("ii", 1, 0))
    broker.hang_up()
    expect_work_to_stop(within=1)


def an_ordinary_close_stops_a_batch_on_the_worst_terms():
    broker = Broker()
    broker.start(knife_edge(40))
    broker.hang_up()
    expect_work_to_stop(within=15)


def forty_ships_overtake_the_largest_batches():
    expect_forty_ships_to_overtake([largest(200)] * 4)


def forty_ships_overtake_batches_on_the_worst_terms():
    """One route of those batches takes several seconds, so a turn has to end partway through it."""
    began = time.monotonic()
    expect_forty_ships_to_overtake([knife_edge(200)] * 4, with_every_term(forty_ships()))
    assert time.monotonic() - began < 20


def forty_ships_overtake_any_crowd_of_large_batches():
    dice = random.Random(2)
    for crowd in [6, 10, 20]:
        expect_forty_ships_to_overtake([
            inquiry(
                ships=dice.randint(8, 200), speeds=dice.randint(10, 12), fuel_ports=dice.randint(11, 12),
                closes="2028-01-01T00:00:00Z", min_tonnes=dice.randint(1, 40000),
            )
            for _ in range(crowd)
        ])


def a_full_server_says_so():
    """256 MB is room for four connections."""
    small = start_server(PORT + 1, STET_MEMORY="256M")
    try:
        request, brokers = forty_ships(), [Broker(PORT + 1) for _ in range(4)]
        for broker in brokers:
            broker.start(request)
        assert Broker(PORT + 1).receive() == {"type": "refused", "reason": "the server is full"}
        assert not any(broker.finish(request)["canceled"] for broker in brokers)
    finally:
        small.kill()


def a_shutdown_closes_running_batches():
    request = largest(200)
    talker, listener = Broker(), Broker()
    talker.start(request)
    listener.start(request)
    listener.socket.shutdown(socket.SHUT_WR)
    time.sleep(0.2)
    server.terminate()
    assert talker.finish(request)["canceled"] and listener.finish(request)["canceled"]
    assert server.wait(10) == 0


server = start_server(PORT)
try:
    for check in [
        many_brokers_rank_forty_ships,
        rates_add_little_to_forty_ships,
        rates_add_little_on_a_short_voyage,
        a_broker_who_stops_sending_still_hears_everything,
        a_broker_who_stops_sending_is_sent_spaces_while_she_waits,
        a_last_line_needs_no_newline,
        the_largest_batch_finishes,
        the_largest_batch_can_be_canceled,
        a_cancel_is_prompt_on_the_worst_terms,
        a_reset_connection_stops_its_batch,
        an_ordinary_close_stops_a_batch_on_the_worst_terms,
        forty_ships_overtake_the_largest_batches,
        forty_ships_overtake_batches_on_the_worst_terms,
        forty_ships_overtake_any_crowd_of_large_batches,
        a_full_server_says_so,
        a_shutdown_closes_running_batches,
    ]:
        began = time.monotonic()
        check()
        print(f"{check.__name__}: {time.monotonic() - began:.2f} s", flush=True)
finally:
    server.kill()
