#!/usr/bin/env python3
"""Tries the built server over real sockets. PROGRAM is its path, and PORT is a free port."""
import json
import os
import socket
import subprocess

PORT = int(os.environ["PORT"])


class Broker:
    def __init__(self):
        self.socket = socket.create_connection(("127.0.0.1", PORT), timeout=120)
        self.lines = self.socket.makefile("rb")

    def send(self, command):
        self.socket.sendall(json.dumps(command).encode() + b"\n")

    def receive(self):
        return json.loads(self.lines.readline())


def answers_many_brokers():
    brokers = [Broker() for _ in range(100)]
    for broker in brokers:
        broker.send({"type": "cancel_batch"})
    assert all(broker.receive()["reason"] == "no batch is running" for broker in brokers)


server = subprocess.Popen(
    [os.environ["PROGRAM"], "--listen", f"127.0.0.1:{PORT}"], stdout=subprocess.PIPE
)
try:
    assert server.stdout.readline().startswith(b"listening on")
    answers_many_brokers()
    server.terminate()
    assert server.wait(10) == 0
finally:
    server.kill()
