#!/usr/bin/env python3
"""Talks to the built server over real sockets. The test runner sets PROGRAM and PORT."""
import os
import socket
import subprocess
import time

PORT = int(os.environ["PORT"])


class Client:
    def __init__(self):
        self.socket = socket.create_connection(("127.0.0.1", PORT), timeout=30)
        self.input = self.socket.makefile()

    def read(self):
        """Returns the lines of one message."""
        first = self.input.readline().rstrip("\n")
        count = int(first.partition(" lines=")[2] or 0)
        return [first] + [self.input.readline().rstrip("\n") for _ in range(count)]

    def ask(self, line):
        self.socket.sendall(line.encode() + b"\n")
        return self.read()

    def do(self, line):
        reply = self.ask(line)
        assert reply[0].startswith("ok"), (line, reply)
        return reply


def rows(board, kind):
    """Returns the fields of each line of that kind, by the name of its tray."""
    lines = [line.split() for line in board if line.startswith(kind + " ")]
    return {words[1]: dict(word.split("=") for word in words[2:]) for words in lines}


def cook_dinner():
    """Does whatever the board says until the oven is empty, and then cleans it."""
    chef = Client()
    chef.do("add hen heat=160-190 humidity=20-60 thickness=30 probe=74 hold=2m")
    chef.do("add roots heat=160-220 humidity=0-60 thickness=20 time=15m")
    chef.do("add fish heat=70-90 humidity=80-100 thickness=20 probe=55 hold=30 serve=20m")
    chef.do("serve 1h hen roots")

    served = []
    deadline = time.monotonic() + 60
    while len(served) < 3:
        assert time.monotonic() < deadline, served
        board = chef.do("status")
        done = [name for name, row in rows(board, "inside").items() if row["state"] == "done"]
        due = [name for name, row in rows(board, "waiting").items() if row["load_in"] == "0"]
        if done or due:
            chef.do("open")
            for name in done:
                assert chef.do(f"unload {name}")[0].startswith("ok state=done")
            for name in due:
                while (reply := chef.ask(f"load {name}")[0]).startswith("no too-hot"):
                    pass
                assert reply.startswith("ok shelf="), reply
            chef.do("close")
            served += done
        time.sleep(0.005)

    assert served[0] == "fish" and sorted(served[1:]) == ["hen", "roots"], served
    chef.do("clean")


def crowd_the_kitchen():
    """Fills the oven and the rack with the slowest dishes, while 200 displays watch."""
    chef = Client()
    chef.do("open")
    for i in range(6):
        chef.do(f"add ox-{i} heat=100 humidity=0 thickness=200 start=-40 probe=99 hold=24h")
        chef.do(f"load ox-{i}")
    chef.do("close")
    for i in range(100):
        fields = f"heat={200 + i} humidity={i} thickness=200 start=-40 time=24h serve=24h"
        chef.do(f"add {i:032} {fields}")

    displays = [Client() for _ in range(200)]
    for display in displays:
        display.do("watch")
    for display in displays:
        assert display.read()[0] == "board lines=107"

    started = time.monotonic()
    for _ in range(10):
        chef.do(f"serve 23h {0:032}")
        assert len(chef.do("status")) == 108
    each = (time.monotonic() - started) / 20
    print(f"a command in the fullest kitchen takes {each * 1000:.0f} ms")
    assert each < 1

    started = time.monotonic()
    for i in range(6):
        chef.do(f"target ox-{i} 98")
    each = (time.monotonic() - started) / 6
    print(f"a new target in the fullest kitchen takes {each * 1000:.0f} ms")
    assert each < 1


def crowd_the_plan():
    """Fills the rack with trays that change the setting, beside the slowest dishes, already late."""
    chef = Client()
    chef.do("open")
    for i in range(3):
        fields = "heat=100-102 humidity=0-10 thickness=200 start=-40 probe=99 hold=24h serve=1h"
        chef.do(f"add ox-{i} {fields}")
        chef.do(f"load ox-{i}")

    slowest = 0
    for i in range(100):
        accepts = "heat=101-102 humidity=10" if i >= 97 else "heat=100-101 humidity=0-10"
        started = time.monotonic()
        chef.do(f"add {i} {accepts} thickness={i + 1} time=5m" + (" serve=1m" if i >= 97 else ""))
        slowest = max(slowest, time.monotonic() - started)

    waiting = rows(chef.do("status"), "waiting")
    assert sorted(name for name, row in waiting.items() if row["load_in"] == "0") == ["97", "98", "99"]
    print(f"an add that holds back the most trays takes {slowest * 1000:.0f} ms")
    assert slowest < 2


def crowd_the_search():
    """Plans 100 trays that don't keep and can't all be in time."""
    chef = Client()
    slowest = 0
    for i in range(100):
        fields = f"heat={60 + 2 * i}-{70 + 2 * i} humidity=0-{i} thickness={i + 1} probe=55 hold=5m"
        started = time.monotonic()
        chef.do(f"add {i} {fields} keeps={1 + i % 30}m serve={600 + i % 7}m")
        slowest = max(slowest, time.monotonic() - started)

    waiting = rows(chef.do("status"), "waiting")
    assert [row["stale"] for row in waiting.values()] == ["0"] * 100
    print(f"an add among trays that don't keep takes {slowest * 1000:.0f} ms")
    assert slowest < 2

    slowest = 0
    for i in range(100):
        started = time.monotonic()
        chef.do(f"target {i} {min(59 + 2 * i, 99)}")
        slowest = max(slowest, time.monotonic() - started)

    waiting = rows(chef.do("status"), "waiting")
    assert [row["stale"] for row in waiting.values()] == ["0"] * 100
    print(f"a new target among them takes {slowest * 1000:.0f} ms")
    assert slowest < 2


def crowd_the_pass():
    """Fills the pass, and sends it all at once."""
    chef = Client()
    fields = "heat=30 humidity=0 thickness=1 start=30 time=1 keeps=24h"
    names = [str(i) for i in range(100)]
    for name in names:
        for line in [f"add {name} {fields}", "open", f"load {name}", "close"]:
            chef.do(line)
        while rows(chef.do("status"), "inside")[name]["state"] != "done":
            pass
        chef.do("open")
        chef.do(f"unload {name}")

    assert list(rows(chef.do("status"), "pass")) == names
    assert chef.ask(f"add more {fields}")[0].startswith("no rack-full")
    chef.do("send " + " ".join(names))
    assert len(chef.do("status")) == 2


def run(scenario, speed):
    command = [os.environ["PROGRAM"], "--listen", f"127.0.0.1:{PORT}", "--speed", str(speed)]
    server = subprocess.Popen(command, stdout=subprocess.PIPE)
    try:
        assert server.stdout.readline().startswith(b"listening on")
        scenario()
        server.terminate()
        assert server.wait(10) == 0
    finally:
        server.kill()


run(cook_dinner, speed=1000)
run(crowd_the_kitchen, speed=1)
run(crowd_the_plan, speed=1)
run(crowd_the_search, speed=1)
run(crowd_the_pass, speed=1000)
