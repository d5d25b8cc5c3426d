#!/usr/bin/env python3
"""Plays the built server over real sockets."""
import os
import socket
import subprocess

PORT = int(os.environ["PORT"])


class Player:
    def __init__(self):
        self.socket = socket.create_connection(("127.0.0.1", PORT), timeout=60)
        self.lines = self.socket.makefile("r")

    def say(self, line):
        self.socket.sendall(line.encode() + b"\n")

    def read_until(self, text):
        """Returns all that arrives, up to the end of the first line that has `text`."""
        seen = ""
        for line in self.lines:
            seen += line
            if text in line:
                return seen
        raise AssertionError(f"the server hung up before {text!r}, after:\n{seen}")


def visit():
    player = Player()
    player.read_until("THE BIGGER LOBSTER")
    player.say("quit")
    player.read_until("Drive safely.")


command = [os.environ["PROGRAM"], "--listen", f"127.0.0.1:{PORT}"]
server = subprocess.Popen(command, stdout=subprocess.PIPE, text=True)
try:
    assert server.stdout.readline().startswith("listening on")
    visit()
    server.terminate()
    assert server.wait(10) == 0
finally:
    server.kill()
