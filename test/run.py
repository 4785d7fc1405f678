#!/usr/bin/env python3
"""Runs the built server, whose path is in PROGRAM, on real sockets, with a day of readings.

    run.py [HOMES]
"""
import concurrent.futures
import os
import pathlib
import random
import socket
import subprocess
import sys
import time

sys.dont_write_bytecode = True
sys.path.insert(0, str(pathlib.Path(__file__).resolve().parent.parent / "demo"))
from hillside import Engineer, populate

PORT = int(os.environ["PORT"])
TOKEN = "a-long-token-for-the-test"
HOMES = int(sys.argv[1]) if len(sys.argv) > 1 else 500
HOMES_ON_PHASE = {"a": 25, "b": 15, "c": 10}
STARTED = time.monotonic()


def done(step):
    print(f"{time.monotonic() - STARTED:6.1f} s  {step}", flush=True)


def start_server():
    address = f"127.0.0.1:{PORT}"
    server = subprocess.Popen(
        [os.environ["PROGRAM"], "--listen", address, "--meters", address],
        env={**os.environ, "ENGINEERS": f"ana:{TOKEN}"},
        stdout=subprocess.PIPE,
    )
    assert server.stdout.readline().startswith(b"listening")
    return server


def send_junk():
    rng = random.Random(1)
    with socket.socket(type=socket.SOCK_DGRAM) as stranger:
        for size in [0, 1, 1400, 1401, 9000] * 20:
            stranger.sendto(rng.randbytes(size), ("127.0.0.1", PORT))


def fetch(name):
    return [line.split() for line in Engineer(PORT, TOKEN).report(name)]


def check_moves(truth, loads, moves):
    watts_on = {wire: int(watts) for wire, watts, _, _ in loads}
    for home, source, target, watts in moves:
        assert source == truth[home] and source[:-1] == target[:-1]
        watts_on[source] -= int(watts)
        watts_on[target] += int(watts)
    for transformer in {wire[:-1] for wire in truth.values()}:
        phases = [watts_on[transformer + phase] for phase in "abc"]
        assert max(phases) - min(phases) <= 0.1 * sum(phases) / 3, (transformer, phases)


def expected_visits(wiring, skipped):
    """Each wire has one verified home, so it gets one line. This leaves out the watts."""
    inferred = {}
    for home, wire, how in wiring:
        if how == "inferred":
            inferred.setdefault(wire, []).append(home)
    return sorted(
        [min(set(homes) - skipped), "unchecked", str(len(homes)), "0"] for homes in inferred.values()
    )


server = start_server()
try:
    transformers = range(HOMES // sum(HOMES_ON_PHASE.values()))
    plan = {f"t{n}/{phase}": count for n in transformers for phase, count in HOMES_ON_PHASE.items()}
    engineer = Engineer(PORT, TOKEN)

    # A little under a day, so that no reading leaves the window between two reports.
    truth = populate(engineer, PORT, plan, minutes=1420)
    engineer.ask("RECORD casa-01 t0/a")
    engineer.ask("RECORD casa-02 t0/b")
    engineer.ask("SKIP casa-01")
    done(f"sent the readings of {len(truth)} homes")

    server.kill()
    server.wait()
    server = start_server()
    done("restarted after a kill")

    send_junk()
    wiring = fetch("WIRING")
    assert sorted((home, wire) for home, wire, _ in wiring) == sorted(truth.items())
    done("got the true wiring")

    visits = fetch("VISITS")
    watts = [int(line.pop(2)) for line in visits]
    assert watts == sorted(watts, reverse=True)
    assert sorted(visits) == expected_visits(wiring, skipped={"casa-01"})
    done("got the visits, with the mark from before the kill")

    with concurrent.futures.ThreadPoolExecutor(4) as pool:
        groups, suspects, loads, moves = pool.map(fetch, ["GROUPS", "SUSPECTS", "LOADS", "MOVES"])
    assert sorted((home, wire) for wire, *homes in groups for home in homes) == sorted(truth.items())
    assert suspects == [["casa-02", "t0/a", "inferred", "recorded", "t0/b"]]
    check_moves(truth, loads, moves)
    done("got four more reports at once")

    on_t1 = [move for move in moves if move[1].startswith("t1/")]
    assert on_t1 and fetch("MOVES t1") == on_t1
    done("got one transformer's moves")

    # Phase a is so much the heaviest that none of its moves needs another wire's.
    off_a = [move for move in on_t1 if move[1] == "t1/a"]
    assert off_a and fetch("MOVES t1/a") == off_a
    done("got one wire's moves")

    server.terminate()
    assert server.wait(30) == 0
finally:
    server.kill()
