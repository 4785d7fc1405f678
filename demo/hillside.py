#!/usr/bin/env python3
"""Plays a hillside of meters and an engineer, against a new server on this machine.

    hillside.py PORT TOKEN

The server has to use PORT for both --listen and --meters.
"""
import hmac
import itertools
import random
import socket
import sys
import time

READINGS_PER_DATAGRAM = 50
DATAGRAMS_IN_FLIGHT = 200


class Engineer:
    def __init__(self, port, token):
        self.socket = socket.create_connection(("127.0.0.1", port), timeout=300)
        self.replies = self.socket.makefile()
        self.ask(f"AUTH {token}")

    def ask(self, request):
        """Returns what follows the reply's OK."""
        self.socket.sendall(f"{request}\n".encode())
        reply = self.replies.readline().strip()
        if not reply.startswith("OK"):
            raise RuntimeError(f"{request.split()[0]} got {reply!r}")
        return reply[3:]

    def report(self, name):
        return [self.replies.readline().strip() for _ in range(int(self.ask(name)))]


def sign(key, text):
    return f"{hmac.new(key.encode(), text.encode(), 'sha256').hexdigest()} {text}".encode()


def deliver(port, datagrams):
    """Sends each datagram until it's acknowledged, as a meter should."""
    datagrams = iter(datagrams)
    with socket.socket(type=socket.SOCK_DGRAM) as meter:
        meter.connect(("127.0.0.1", port))
        meter.settimeout(1)
        while batch := list(itertools.islice(datagrams, DATAGRAMS_IN_FLIGHT)):
            deliver_batch(meter, {datagram[:8]: datagram for datagram in batch})


def deliver_batch(meter, waiting):
    for _ in range(30):
        for datagram in waiting.values():
            meter.send(datagram)
        try:
            while waiting:
                status, tag, *_ = meter.recv(100).split()
                if status == b"OK":
                    waiting.pop(tag, None)
            return
        except socket.timeout:
            continue
    raise RuntimeError("the server isn't acknowledging readings")


def simulate_wire(rng, home_count, supply):
    """Returns each home's readings. A home's current lowers the voltage of all who share its cable."""
    readings = [[] for _ in range(home_count)]
    for seconds, source in supply:
        amps = [4 * rng.random() + (35 if rng.random() < 0.03 else 0) for _ in readings]
        flow = sum(amps)
        line = source - 0.04 * flow
        for own, drawn in zip(readings, amps):
            line -= 0.1 / home_count * flow
            flow -= drawn
            volts = line - 0.03 * drawn + rng.uniform(-0.15, 0.15)
            own.append(f"{seconds} {volts:.1f} {drawn * volts:.0f}")
    return readings


def populate(engineer, port, homes_on_wire, minutes):
    """Adds the homes, sends their readings, and verifies one on each wire. Returns the true wiring."""
    rng = random.Random(1)
    now = int(time.time())
    supply = [(now - 60 * age, rng.gauss(130, 0.2)) for age in reversed(range(minutes))]
    truth, datagrams = {}, []
    for wire, home_count in homes_on_wire.items():
        for position, readings in enumerate(simulate_wire(rng, home_count, supply)):
            home = f"casa-{len(truth) + 1:02}"
            truth[home] = wire
            key = engineer.ask(f"ADD {home}")
            if position == home_count // 2:
                engineer.ask(f"VERIFY {home} {wire}")
            for at in range(0, minutes, READINGS_PER_DATAGRAM):
                datagrams.append(sign(key, " ".join([home, *readings[at:at + READINGS_PER_DATAGRAM]])))
    deliver(port, datagrams)
    return truth


def main(port, token):
    engineer = Engineer(port, token)
    populate(engineer, port, {"t1/a": 6, "t1/b": 4, "t1/c": 2}, minutes=360)
    engineer.ask("ADD casa-nova")
    engineer.ask("RECORD casa-02 t1/c")
    for name in ["WIRING", "GROUPS", "SUSPECTS", "LOADS", "MOVES", "VISITS"]:
        print(name, *engineer.report(name), sep="\n  ")


if __name__ == "__main__":
    if len(sys.argv) != 3:
        sys.exit(__doc__)
    main(int(sys.argv[1]), sys.argv[2])
