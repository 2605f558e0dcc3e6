"""Helpers for the scripts that run the built server."""
import os
import socket
import subprocess
import time

PORT = int(os.environ["PORT"])
TOKEN = os.urandom(16).hex()
MARKER = f"end-{os.urandom(6).hex()}"
SECONDS_TO_REPLY = 10


def start():
    server = subprocess.Popen(
        [os.environ["PROGRAM"], "--listen", f"127.0.0.1:{PORT}"],
        env={**os.environ, "ADMINS": f"ada:{TOKEN}"},
        stdout=subprocess.PIPE,
    )
    assert server.stdout.readline().startswith(b"listening")
    return server


class Console:
    def __init__(self):
        self.socket = socket.create_connection(("127.0.0.1", PORT), timeout=300)
        self.lines = self.socket.makefile("r")
        self.read_reply()
        self.ask(f"login {TOKEN}", "ok hello")

    def read_reply(self):
        reply = [self.lines.readline()]
        while reply[-1].startswith(" "):
            reply.append(self.lines.readline())
        return reply

    def ask(self, text, expected):
        began = time.monotonic()
        self.socket.sendall(f"{text}\n".encode())
        reply = self.read_reply()
        print(f"{time.monotonic() - began:6.2f} s  {reply[-1][:70].strip()}", flush=True)
        assert reply[-1].startswith(expected), expected
        return reply

    def ask_in_time(self, text, expected):
        began = time.monotonic()
        reply = self.ask(text, expected)
        assert time.monotonic() - began < SECONDS_TO_REPLY, text
        return reply

    def paste(self, command, lines, expected):
        self.ask(f"{command} {MARKER}", "ok paste")
        self.ask("\n".join([*lines, MARKER]), expected)


def confirmation_in(reply):
    """Returns the command that a request for confirmation ends with."""
    return f"confirm {reply[-1].split()[-1]}"


def longest_name(n):
    name = f"{n:063}.{'b' * 63}.{'c' * 63}.{'d' * 49}.bad.example"
    assert len(name) == 253
    return name


def longest_follow(n, user=""):
    return f"{n % 500:064} {user:u>64}@{longest_name(n)}"
