#!/usr/bin/env python3
"""Opens more waits than the daemon has room for, under real limits on open files."""
import collections
import contextlib
import functools
import os
import subprocess
import tempfile

import helpers
from helpers import PROGRAM, Daemon, allow_most_open_files, connect, eventually, request_line

# However many are waiting, every other command is answered promptly.
consent = functools.partial(helpers.consent, timeout=5)


def run(name, *command):
    consent("permit", "Mere", "--recording", "story", "--use", "teaching", "--again")
    consent("run", name, "--use", "teaching", "--input", "story", "--", *command)


def start_jobs():
    with open("story.wav", "w") as file:
        file.write("he kōrero\n")
    consent("add", "story", "story.wav", "--speaker", "Mere")
    run("done", "cat", "story")
    consent("wait", "done")
    run("long", "sleep", "60")


def others_are_answered():
    assert consent("wait", "done") == "done is ready\n"
    assert "long\tpending" in consent("list")
    assert "stopped\tjob 1\tlong\n" in consent("withdraw", "Mere")
    run("next", "sleep", "0.5")
    assert consent("wait", "next") == "next is ready\n"


def real_clients(count, room):
    errors = open("errors", "a")
    clients = [subprocess.Popen([PROGRAM, "wait", "long"], stderr=errors) for _ in range(count)]
    try:
        consent("copies")
        codes = lambda: collections.Counter(client.poll() for client in clients)
        eventually("the rest are turned away", lambda: codes() == {None: room, 3: count - room})
        assert open("errors").read().count("too many are waiting") == count - room

        others_are_answered()
        eventually("the waits are answered", lambda: codes() == {1: room, 3: count - room})
    finally:
        for client in clients:
            client.kill()
            client.wait()


def bare_connections(count, room):
    """These cost less than a process each."""
    with contextlib.ExitStack() as stack:
        line = request_line(request="wait", name="long")
        connections = [stack.enter_context(connect(line)) for _ in range(count)]
        others_are_answered()

        replies = collections.Counter(connection.recv(1000) for connection in connections)
        assert replies == {
            b'{"refused":"permission for long was withdrawn"}\n': room,
            b'{"failed":"too many are waiting, so try again later"}\n': count - room,
        }, replies


def crowd(open_files, clients, count, room, memory="2G"):
    with tempfile.TemporaryDirectory(dir=".") as data, Daemon(data, open_files=open_files, memory=memory):
        start_jobs()
        clients(count, room)


most_files = allow_most_open_files()

crowd(1024, real_clients, count=1100, room=256)
if most_files < 20_000:
    with open(os.environ["SKIP_FILE"], "w") as reason:
        reason.write("the larger crowds need a limit of 20,000 open files")
else:
    crowd(20_000, bare_connections, count=15_000, room=5000)
    crowd(20_000, bare_connections, count=15_000, room=512, memory="128M")
