#!/usr/bin/env python3
"""Talks to the built server over real sockets. The test runner sets PROGRAM and PORT."""
import os
import socket
import subprocess

PORT = int(os.environ["PORT"])


class Client:
    def __init__(self):
        self.socket = socket.create_connection(("127.0.0.1", PORT), timeout=30)
        self.input = self.socket.makefile()

    def read(self):
        """Returns the lines of one message."""
        first = self.input.readline().rstrip("\n")
        count = int(first.partition(" lines=")[2] or 0)
        return [first] + [self.input.readline().rstrip("\n") for _ in range(count)]

    def ask(self, line):
        self.socket.sendall(line.encode() + b"\n")
        return self.read()

    def do(self, line):
        reply = self.ask(line)
        assert reply[0].startswith("ok"), (line, reply)
        return reply


def cook_dinner():
    chef = Client()
    chef.do("add hen heat=160-190 humidity=20-60 thickness=30 probe=74 hold=2m")
    assert any(line.startswith("waiting hen") for line in Client().do("status"))


command = [os.environ["PROGRAM"], "--listen", f"127.0.0.1:{PORT}"]
server = subprocess.Popen(command, stdout=subprocess.PIPE)
try:
    assert server.stdout.readline().startswith(b"listening on")
    cook_dinner()
    server.terminate()
    assert server.wait(10) == 0
finally:
    server.kill()
